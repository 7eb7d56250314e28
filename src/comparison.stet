// What has changed between an earlier revision of a ship and today's.
part proofs/comparison

import ./estimate { Estimate, Item, Standing }
import ./proofs/lemmas
import ./load { Load, Measure, Vector }
import ./rounding
import ./ship { ItemKey, Piece, Ship, amount_from, amount_of, counted_amount, counts }

// The same id counts in both estimates, with the same mass, basis, system and ends.
pub spec fn is_same(one: Estimate, at: Int, other: Estimate, other_at: Int) -> Bool {
  counts(one, at)
    and counts(other, other_at)
    and one.items[at].id == other.items[other_at].id
    and one.counted_kg(at) == other.counted_kg(other_at)
    and one.items[at].basis == other.items[other_at].basis
    and one.items[at].system == other.items[other_at].system
    and one.items[at].run == other.items[other_at].run
}

pub spec fn is_unchanged(one: Estimate, at: Int, other: Estimate) -> Bool {
  any other_at in 0..other.items.size { is_same(one, at, other, other_at) }
}

// The earlier item at `at` is taken away in this row. That's its own, unless it's now replaced by
// an assembly that has changed.
pub spec fn is_taken_away_in(earlier: Estimate, at: Int, today: Estimate, row: ItemKey) -> Bool {
  id = earlier.items.get(at)?.id else return false
  now = today.items.find_where(item => item.id == id) else return row is :earlier(own) and own == at
  :today(holder) = row else return false
  if holder != now {
    return holder < today.items.size
      and today.stands(now, :replaced(holder))
      and not is_unchanged(today, holder, earlier)
  }

  every by in 0..today.items.size {
    if today.stands(now, :replaced(by)) { is_unchanged(today, by, earlier) }
  }
}

// A ship whose items can be found by their ids.
pub type Revision { pub readonly ship: Frozen<Ship>, positions: Map<Text, Size> }
  claim every at, item in @ship.estimate.items { @positions.get(item.id) == at }
  claim every id, at in @positions { @ship.estimate.items.get(at)?.id == id }

fn Revision.new(take ship: Frozen<Ship>) -> Revision {
  claim identical(result.ship, old ship)

  var positions = Map<Text, Size>()
  for at, item in ship.estimate.items {
    if positions.put(item.id, at) is not none { panic("a file that repeats an id is refused") }
  }

  Revision { ship, positions }
}

pub fn Revision.position(self, id: Str) -> Size? { @positions.get(id) }

// Returns what counts under this id, which is the item or its rest.
pub fn Revision.counted(self, id: Str) -> read Item? {
  spec estimate = @ship.estimate
  claim (result is not none) == (@position(id) is some(at) and counts(estimate, at))
  claim if result is some(item) and @position(id) is some(at) {
    item.kg == estimate.counted_kg(at)
      and item.basis == estimate.items[at].basis
      and item.system == estimate.items[at].system
      and item.run == estimate.items[at].run
  }

  at = try @position(id)
  if @ship.standings[at] == :counted {
    proof lemmas.counts_in_full(estimate, at)
  }

  if @ship.standings[at] == :counted { @ship.estimate.items[at] } else { @ship.rests.get(at) }
}

fn has_changed(earlier: Revision, today: Revision, id: Str) -> Bool {
  spec one = earlier.ship.estimate
  spec other = today.ship.estimate
  claim if earlier.position(id) is some(at) and counts(one, at) {
    result == not is_unchanged(one, at, other)
  }

  claim if today.position(id) is some(at) and counts(other, at) {
    result == not is_unchanged(other, at, one)
  }

  before = earlier.counted(id) else return today.counted(id) is not none
  after = today.counted(id) else return true
  before.kg != after.kg
    or before.basis != after.basis
    or before.system != after.system
    or before.run != after.run
}

// A row goes by its item's key today, or by its earlier key if it's gone.
pub type Comparison {
  pub readonly earlier: Revision,
  pub readonly today: Revision,
  // The earlier pieces of whatever has changed, with their loads negated, and then today's.
  pub readonly pieces: List<Piece>,
  // The row that takes away each earlier item, if any does.
  taken_in: List<ItemKey?>,
}
  claim every measure: Measure {
    amount_of(@pieces, measure)
      == @today.ship.total.amount(measure) - @earlier.ship.total.amount(measure)
  }
  claim @taken_in.size == @earlier.ship.estimate.items.size and every at, row in @taken_in {
    is_right_row(@earlier.ship.estimate, at, @today.ship.estimate, row)
  }
  claim are_changes(
    @pieces,
    taken_away(@earlier.ship.pieces, @taken_in),
    @taken_in,
    added(@today.ship.value, @earlier.ship.estimate),
  )
  claim rounding.keeps_items_whole(@pieces) and rounding.is_even(@pieces)

// An earlier item is taken away just if it counted and has changed.
spec fn is_right_row(earlier: Estimate, at: Int, today: Estimate, row: ItemKey?) -> Bool {
  (row is not none) == (counts(earlier, at) and not is_unchanged(earlier, at, today))
    and if row is some(key) { is_taken_away_in(earlier, at, today, key) }
}

// The pieces undo each of `before` in turn, and then come those of `after`, but for which of an
// item's shares have its odd kilograms.
spec fn are_changes(
  pieces: [Piece],
  before: [Piece],
  taken_in: [ItemKey?],
  after: [Piece],
) -> Bool {
  pieces.size == before.size + after.size
    and (every at, piece in before { undoes(pieces[at], piece, taken_in) })
    and every at, piece in after { rounding.is_same_but_for_kg(pieces[before.size + at], piece) }
}

spec fn undoes(negated: Piece, piece: Piece, taken_in: [ItemKey?]) -> Bool {
  piece.item < taken_in.size
    and negated.item == piece.item
    and negated.taken_away_in is some(row)
    and taken_in[piece.item] == row
    and negated.system == piece.system
    and negated.compartment == piece.compartment
    and negated.basis == piece.basis
    and every measure: Measure {
      measure == :kg or negated.load.amount(measure) == -piece.load.amount(measure)
    }
}

spec fn taken_away(pieces: [Piece], taken_in: [ItemKey?]) -> List<Piece> {
  pieces.filter(piece => piece.item < taken_in.size and taken_in[piece.item] is not none)
}

spec fn added(today: Ship, earlier: Estimate) -> List<Piece> {
  today.pieces.filter(piece => not is_unchanged(today.estimate, piece.item, earlier))
}

pub fn Comparison.new(
  take earlier_ship: Frozen<Ship>,
  take today_ship: Frozen<Ship>,
) -> Comparison {
  claim identical(result.earlier.ship, old earlier_ship)
    and identical(result.today.ship, old today_ship)

  (earlier, today) = (Revision.new(earlier_ship), Revision.new(today_ship))
  taken_in =
    List.filled_by(earlier.ship.estimate.items.size, at => row_taking_away(earlier, today, at))
  is_changed = changed_today(earlier, today)
  var pieces = take_away(earlier.ship.pieces, taken_in)
  additions = today.ship.pieces.filter(piece => is_changed[piece.item])
  prove identical(additions, added(today.ship.value, earlier.ship.estimate)) by {
    changed_pieces_are_added(earlier, today, is_changed)
  }

  proof changes_add_up(earlier, today, taken_in)
  proof changed_items_are_whole(earlier, today, taken_in)
  pieces.append(additions)

  // In their own ships, these were only even along with the pieces that haven't changed.
  rounding.even_out(edit pieces)
  Comparison { earlier, today, pieces, taken_in }
}

fn changed_today(earlier: Revision, today: Revision) -> List<Bool> {
  spec estimate = today.ship.estimate
  claim result.size == estimate.items.size and every at, is_changed in result {
    if counts(estimate, at) {
      is_changed == not is_unchanged(estimate, at, earlier.ship.estimate)
    }
  }

  today.ship.estimate.items.map(item => has_changed(earlier, today, item.id))
}

fn take_away(pieces: [Piece], taken_in: [ItemKey?]) -> List<Piece> {
  proved require every piece in pieces { piece.taken_away_in is none and piece.load.is_rounded() }
  claim every piece in result { piece.load.is_rounded() }
  claim loses_the_opposite(result, taken_away(pieces, taken_in))
  claim result.size == taken_away(pieces, taken_in).size
    and every at, piece in taken_away(pieces, taken_in) { undoes(result[at], piece, taken_in) }

  claim every measure: Measure {
    amount_of(result, measure) == -amount_of(taken_away(pieces, taken_in), measure)
  }

  var negated = List<Piece>()
  for done, piece in pieces {
    spec so_far = taken_away(pieces[..done], taken_in)

    invariant loses_the_opposite(negated, so_far)
    invariant negated.size == so_far.size
      and every at, undone in so_far { undoes(negated[at], undone, taken_in) }
    invariant every measure: Measure { amount_of(negated, measure) == -amount_of(so_far, measure) }

    row = taken_in[piece.item] else continue
    negated.push(Piece { ..piece, load: Load {}.minus(piece.load), taken_away_in: row })
  }

  negated
}

// A part that's now replaced goes in its assembly's row, unless that would blame an assembly that
// hasn't changed.
fn row_taking_away(earlier: Revision, today: Revision, at: Size) -> ItemKey? {
  claim is_right_row(earlier.ship.estimate, at, today.ship.estimate, result)

  id = earlier.ship.estimate.items[at].id
  if earlier.counted(id) is none or not has_changed(earlier, today, id) { return none }
  now = today.position(id) else return :earlier(at)
  proof one_item_replaces(today.ship.estimate, now, today.ship.standings[now])
  if today.ship.standings[now] is :replaced(by)
      and has_changed(earlier, today, today.ship.estimate.items[by].id) {
    :today(by)
  } else {
    :today(now)
  }
}

pub fn Comparison.effect(self, change: Load) -> Vector? {
  change.effect(@earlier.ship.total, @today.ship.total)
}

pub fn Comparison.id(self, key: ItemKey) -> Str {
  match key {
    :today(at) => @today.ship.estimate.items[at].id
    :earlier(at) => @earlier.ship.estimate.items[at].id
  }
}

pub fn Comparison.name(self, key: ItemKey) -> Str {
  id = @id(key)
  (@today.counted(id) else @earlier.counted(id) else panic("what has a row counts somewhere")).name
}

// Returns the pieces that are taken away for the earlier item at this position, as they were then.
pub fn Comparison.taken_away_for(self, at: Size) -> List<Piece> {
  @pieces
    .filter(piece => piece.source() == :earlier(at))
    .map(piece => Piece { ..piece, load: Load {}.minus(piece.load) })
}

// Returns the pieces that are added for today's item at this position.
pub fn Comparison.added_for(self, at: Size) -> List<Piece> {
  @pieces.filter(piece => piece.source() == :today(at))
}

pub type Status = new | gone | changed

pub fn Comparison.status(self, key: ItemKey) -> Status {
  id = @id(key)
  if @earlier.position(id) is none { return :new }
  if @today.position(id) is none { :gone } else { :changed }
}

// Returns the earlier positions of the parts that counted then, and are taken away in this
// assembly's row.
pub fn Comparison.newly_replaced(self, assembly: ItemKey) -> List<Size> {
  var parts = List<Size>()
  for at, row in @taken_in {
    if row == assembly and @earlier.ship.estimate.items[at].id != @id(assembly) { parts.push(at) }
  }

  parts
}

// Every piece of an item that has changed is taken away in the right row, or added in its own.
pub proof fn every_change_is_accounted_for(compared: Comparison) {
  spec earlier = compared.earlier.ship.estimate
  spec today = compared.today.ship.estimate
  claim every piece in compared.today.ship.pieces {
    is_unchanged(today, piece.item, earlier)
      or any addition in compared.pieces { rounding.is_same_but_for_kg(addition, piece) }
  }

  claim every piece in compared.earlier.ship.pieces {
    is_unchanged(earlier, piece.item, today) or any negated in compared.pieces {
      undoes(negated, piece, compared.taken_in)
        and is_taken_away_in(earlier, piece.item, today, negated.row())
    }
  }
}

// No row belongs to an unchanged item, or to one that counts in neither revision.
pub proof fn nothing_unchanged_is_blamed(compared: Comparison, piece: Piece) {
  require compared.pieces.has(piece)

  spec earlier = compared.earlier.ship.estimate
  spec today = compared.today.ship.estimate
  spec id = match piece.row() {
    :today(at) => today.items.get(at)?.id
    :earlier(at) => earlier.items.get(at)?.id
  }

  claim every at, item in earlier.items {
    if item.id == id { not is_unchanged(earlier, at, today) }
  }

  claim (any at, item in earlier.items { item.id == id and counts(earlier, at) })
    or (piece.row() is :today(now) and counts(today, now))
}
