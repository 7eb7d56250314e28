// The model of two revisions of a ship, and of what has changed between them.
import ./comparison { Comparison }
import ./estimate { Basis }
import ./listing { Query }
import ./model { Counted, Line, Mass, Name, Share, Sketch, Spot, Triple, per_axis, spot }
import ./ship { Piece, Ship }

// With another id, a part is gone and a new one has taken its place.
pub type Edit =
  | kg(Mass)
  | basis(Basis)
  | system((Name, Name?))
  | start(Spot)
  | end(Spot?)
  | parent(u8?)
  | name
  | id
  | drop_last

// Each edit picks a part, by counting round them.
pub data Plan { sketch: Sketch, edits: List<(u8, Edit)>, is_backward: Bool }

// A part has the same number in both sketches, and its id and name may be different today.
// The shares that are `taken_away` are negative.
pub data History {
  earlier: Sketch,
  today: Sketch,
  new_ids: Set<Int>,
  new_names: Set<Int>,
  taken_away: List<Share> = [],
  added: List<Share> = [],
}

pub fn Plan.history(self) -> History {
  var edited = copy @sketch, new_ids = Set<Int>(), new_names = Set<Int>()
  for (choice, change) in @edits {
    if edited.parts.is_empty() { break }
    var parts = List.filled_by(edited.parts.size, at => edited.parts[at])
    at = Int(choice) % parts.size
    match change {
      :kg(kg) => parts[at].kg = kg
      :basis(basis) => parts[at].basis = basis
      :system(system) => parts[at].system = system
      :start(start) => parts[at].start = start
      :end(end) => parts[at].end = end
      :parent(parent) => parts[at].parent = parent
      :name | :id => new_names.add(at)
      :drop_last => parts.truncate(parts.size - 1)
    }

    if change is :id { new_ids.add(at) }

    // Such a file is refused.
    if not model.has_weightless_assembly(parts) { edited.parts = parts }
  }

  (earlier, today) = if @is_backward { (edited, @sketch) } else { (@sketch, edited) }
  var history = History { earlier, today, new_ids, new_names }
  history.find_changes()
  history
}

pub fn History.comparison(self) -> Comparison {
  Comparison.new(Frozen.of(@earlier.ship()), Frozen.of(@today_ship()))
}

fn kg_in(pieces: [Piece], room: [Text]) -> Int {
  pieces.filter(piece => piece.compartment == room).sum(piece => piece.load.kg)
}

// The odd kilograms are where the program put them, once that's checked.
fn History.find_changes(edit self) {
  compared = @comparison()
  @taken_away = @earlier.unrounded_shares()
    .filter(share => not @is_unchanged(share.of.id))
    .map(share => {
      at = compared.earlier.position("{share.of.id}") else panic("it's in the file")
      Share {
        ..share,
        of: Counted { ..share.of, kg: -share.of.kg },
        whole_kg: -kg_in(compared.taken_away_for(at), share.room),
        moment: per_axis(axis => -share.moment[axis]),
      }
    })

  @added = @today_shares().filter(share => not @is_unchanged(share.of.id)).map(share => {
    at = compared.today.position(@id_today(share.of.id)) else panic("it's in the file")
    Share { ..share, whole_kg: kg_in(compared.added_for(at), share.room) }
  })

  for shares in [@taken_away, @added] { model.check_rounding(shares, share => share.of.id) }
  model.check_rounding(@taken_away + @added, share => Int(share.basis))
}

pub fn History.id_today(self, part: Int) -> Text {
  if @new_ids.has(part) { "{part}n" } else { "{part}" }
}

pub fn History.name_today(self, part: Int, name: Str) -> Text {
  if @new_names.has(part) { "{name.trim_suffix(model.name_of(part))}n{part.hex(1)}" } else { name }
}

pub fn History.today_rows(self) -> List<Text> {
  var rows = @today.item_rows()
  for at in 0..rows.size {
    var cells = rows[at].split(',').map(cell => Text(cell))
    (cells[0], cells[1]) = (@id_today(at), @name_today(at, cells[1]))
    if @today.parent_of(at) is some(parent) { cells[3] = @id_today(parent) }
    rows[at] = cells.join(",")
  }

  rows
}

pub fn History.today_ship(self) -> Ship { @today.ship_from(@today_rows().reversed()) }

pub fn History.today_shares(self) -> List<Share> {
  @today.shares().map(share => {
    Share { ..share, of: Counted { ..share.of, name: @name_today(share.of.id, share.of.name) } }
  })
}

pub fn History.is_in_both(self, part: Int) -> Bool {
  part < min(@earlier.parts.size, @today.parts.size) and not @new_ids.has(part)
}

pub fn counted_of(sketch: Sketch, part: Int) -> Counted? {
  sketch.counted().first_where(counted => counted.id == part)
}

// Spells out all that's compared of a part that counts.
fn facts_of(sketch: Sketch, part: Int) -> Text? {
  kg = (try counted_of(sketch, part)).kg
  (basis, system) = (sketch.parts[part].basis, model.names(sketch.parts[part].system))
  "{kg} {basis.name} {system} {sketch.ends(sketch.parts[part])}"
}

fn History.is_unchanged(self, part: Int) -> Bool {
  @is_in_both(part) and facts_of(@earlier, part) == facts_of(@today, part)
}

// Returns what counts today in the row that takes away an earlier part.
pub fn History.heir_of(self, part: Int) -> Counted? {
  if not @is_in_both(part) { return none }
  heir = try @today.counted().first_where(counted => {
    is_weighed = @today.parts[counted.id].basis == :weighed
    counted.id == part or (is_weighed and @today.parts_in(counted.id).has(part))
  })

  if @is_unchanged(heir.id) { return none }
  Counted { ..heir, name: @name_today(heir.id, heir.name) }
}

// Each share has the number and the name of the row that it's in.
pub fn History.changes(self) -> List<Share> {
  in_rows = @taken_away.map(share => {
    Share { ..share, of: Counted { ..(@heir_of(share.of.id) else share.of), kg: share.of.kg } }
  })

  in_rows + @added
}

// In meters.
fn History.effect_of(self, shares: [Share]) -> Triple? {
  center = try model.center_of(@earlier.unrounded_shares())
  kg_today = F64(@today.counted().sum(counted => counted.kg))
  if kg_today == 0.0 { return none }
  kg = F64(model.micrograms(shares)) / 1e9
  per_axis(axis => (shares.sum(share => share.moment[axis]) - kg * center[axis]) / kg_today)
}

// A row of changes has its effect for a shift.
fn History.as_change(self, line: Line) -> Line {
  Line { ..line, center: none, shift: @effect_of(line.shares), status: @status_of(line) }
}

pub fn History.lines(self, query: Query) -> List<Line> {
  model.lines_of(@changes(), query).map(line => @as_change(line))
}

pub fn History.total(self, query: Query) -> Line { @as_change(model.total_of(@changes(), query)) }

fn History.status_of(self, line: Line) -> Text {
  if line.is_group {
    return Set.of(line.shares.map(share => share.of.name)).size.with_noun("item", "items")
  }

  part = line.shares[0].of.id
  if @is_in_both(part) { return "changed" }
  is_today =
    counted_of(@today, part) is some(counted) and @name_today(part, counted.name) == line.name
  if is_today { "new" } else { "gone" }
}

// The crowded ship's outer assembly is weighed, its cable moves and is renamed, an assembly gets a
// rest, and its mast is replaced by another.
pub fn refitted(zoom: model.Zoom = 0) -> Plan {
  Plan {
    sketch: model.crowded(zoom),
    edits: [
      (0, :basis(:weighed)),
      (5, :end(spot(-1700, 900, 450))),
      (5, :system((:a, :b))),
      (5, :name),
      (6, :kg(1900)),
      (9, :id),
      (9, :kg(3100)),
    ],
    is_backward: false,
  }
}

// The crowded ship's mast is moved into an assembly that was already weighed.
pub fn tidied() -> Plan {
  Plan { sketch: model.crowded(), edits: [(9, :parent(2))], is_backward: false }
}
