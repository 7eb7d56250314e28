// What has changed between an earlier revision of a ship and today's.
import ./estimate { Item }
import ./load { Load, Vector }
import ./ship { Piece, Ship }

// A ship whose items can be found by their ids.
pub type Revision { pub readonly ship: Frozen<Ship>, positions: Map<Text, Size> }

fn Revision.new(take ship: Frozen<Ship>) -> Revision {
  var positions = Map<Text, Size>()
  for at, item in ship.estimate.items {
    if positions.put(item.id, at) is not none { panic("a file that repeats an id is refused") }
  }

  Revision { ship, positions }
}

pub fn Revision.position(self, id: Str) -> Size? { @positions.get(id) }

// Returns what counts under this id, which is the item or its rest.
pub fn Revision.counted(self, id: Str) -> read Item? {
  at = try @position(id)
  if @ship.standings[at] == :counted { @ship.estimate.items[at] } else { @ship.rests.get(at) }
}

fn has_changed(earlier: Revision, today: Revision, id: Str) -> Bool {
  before = earlier.counted(id) else return today.counted(id) is not none
  after = today.counted(id) else return true
  before.kg != after.kg
    or before.basis != after.basis
    or before.system != after.system
    or before.run != after.run
}

// Each id has a number here. That's its position in today's estimate, or if it's gone, its earlier
// position counted on from the end of today's.
pub type Comparison {
  pub readonly earlier: Revision,
  pub readonly today: Revision,
  // The earlier pieces of whatever has changed, with their loads negated, and then today's. A
  // piece's `item` is the number of the id whose row it's in.
  pub readonly pieces: List<Piece>,
  // The row that takes away each earlier item, if any does.
  losses: List<Size?>,
}

pub fn Comparison.new(
  take earlier_ship: Frozen<Ship>,
  take today_ship: Frozen<Ship>,
) -> Comparison {
  (earlier, today) = (Revision.new(earlier_ship), Revision.new(today_ship))
  losses = List.filled_by(earlier.ship.estimate.items.size, at => row_for_loss(earlier, today, at))
  is_changed = today.ship.estimate.items.map(item => has_changed(earlier, today, item.id))
  var pieces = earlier.ship.pieces.filter_map(piece => {
    Piece { ..piece, item: try losses[piece.item], load: Load {}.minus(piece.load) }
  })

  pieces.append(today.ship.pieces.filter(piece => is_changed[piece.item]))
  Comparison { earlier, today, pieces, losses }
}

// A part that's now replaced goes in its assembly's row, unless that would blame an assembly that
// hasn't changed.
fn row_for_loss(earlier: Revision, today: Revision, at: Size) -> Size? {
  id = earlier.ship.estimate.items[at].id
  if earlier.counted(id) is none or not has_changed(earlier, today, id) { return none }
  now = today.position(id) else return today.ship.estimate.items.size + at
  if today.ship.standings[now] is :replaced(by)
      and has_changed(earlier, today, today.ship.estimate.items[by].id) {
    by
  } else {
    now
  }
}

pub fn Comparison.effect(self, change: Load) -> Vector? {
  change.effect(@earlier.ship.total, @today.ship.total)
}

pub fn Comparison.id(self, number: Size) -> Str {
  items = @today.ship.estimate.items
  if number < items.size {
    items[number].id
  } else {
    @earlier.ship.estimate.items[number - items.size].id
  }
}

pub fn Comparison.name(self, number: Size) -> Str {
  id = @id(number)
  (@today.counted(id) else @earlier.counted(id) else panic("what has a row counts somewhere")).name
}

pub type Status = new | gone | changed

pub fn Comparison.status(self, number: Size) -> Status {
  id = @id(number)
  if @earlier.position(id) is none { return :new }
  if @today.position(id) is none { :gone } else { :changed }
}

// Returns the earlier positions of the parts that counted then, and are taken away in this
// assembly's row.
pub fn Comparison.newly_replaced(self, assembly: Size) -> List<Size> {
  var parts = List<Size>()
  for at, row in @losses {
    if row == assembly and @earlier.ship.estimate.items[at].id != @id(assembly) { parts.push(at) }
  }

  parts
}
