// A plain model of a ship in floats, for the model_*.tests files to compare the program with. It
// shares no calculation with the program, which gets the same ship as two files. Where the rules
// leave a choice, as they do for odd kilograms, it checks the program's choice and then follows it.
import ./estimate { Basis, Percent }
import ./fixtures
import ./listing { Query, Ranking }
import ./ship { Ship }

// Whole meters, and some millimeters that are ignored on the grid.
type Cell = Int where -2 <= it <= 2
type Extra = Int where 0 <= it < 1000
pub type Spot = [(Cell, Extra); 3]

pub type Mass = Int where 0 <= it <= 5000
pub type Name = a | b

// `parent` picks an earlier part, by counting round them. A compact part has no `end`.
pub data Part {
  system: (Name, Name?),
  kg: Mass,
  basis: Basis,
  start: Spot,
  end: Spot?,
  parent: u8?,
}

// The corners may come in either order, and the box reaches a meter beyond the higher.
pub data Space { route: (Name, Name?), corners: (Spot, Spot) }

type Parts = List<Part> where it.size <= 12 and not has_weightless_assembly(it)

// Such a ship is refused, which model_files.tests checks.
pub fn has_weightless_assembly(parts: [Part]) -> Bool {
  any at in 1..parts.size {
    parts[at].parent is some(choice)
      and parts[Int(choice) % at].basis == :weighed
      and parts[Int(choice) % at].kg == 0
  }
}

// Every length is multiplied by this power of ten, for figures that are wider than their headings.
pub type Zoom = Int where 0 <= it <= 3

// On the grid, parts often lie in walls and pass through corners. The margin is optional so that
// plenty of ships are drawn without one.
pub data Sketch {
  parts: Parts,
  spaces: List<Space>,
  is_on_grid: Bool,
  zoom: Zoom,
  margin: Percent? = none,
}

pub fn Sketch.percent(self) -> Percent { @margin else 0 }

// A part's own figure, with any margin. `round` takes a half up.
pub fn Sketch.figure(self, id: Int) -> Int {
  part = @parts[id]
  if part.basis != :guessed { return part.kg }
  part.kg + ((F64(part.kg * @percent()) / 100.0).round().to_int() else panic("it's in range"))
}

pub type Triple = [F64; 3]

pub fn per_axis(figure: fn(Int) -> F64) -> Triple { [figure(0), figure(1), figure(2)] }

pub fn Sketch.millimeters(self, spot: Spot) -> Triple {
  per_axis(axis => {
    F64((spot[axis].0 * 1000 + if @is_on_grid { 0 } else { spot[axis].1 }) * 10.pow(@zoom))
  })
}

pub fn Sketch.ends(self, part: Part) -> (Triple, Triple) {
  (@millimeters(part.start), @millimeters(part.end else part.start))
}

fn Sketch.box(self, space: Space) -> (Triple, Triple) {
  (one, other) = (@millimeters(space.corners.0), @millimeters(space.corners.1))
  (
    per_axis(axis => min(one[axis], other[axis])),
    per_axis(axis => max(one[axis], other[axis]) + F64(1000 * 10.pow(@zoom))),
  )
}

pub fn names(route: (Name, Name?)) -> List<Text> {
  if route.1 is some(second) { [route.0.name, second.name] } else { [route.0.name] }
}

// The names are in a different order from the ids, and from their character codes.
const part_names: List<Text> = ["pq", "10", "Z", "9", "Pq", "09", "9a", "_1", "b2", "8B", "B", "p"]

pub fn name_of(part: Int) -> Text { part_names[part] }

// Splits a name into runs of digits, and single characters.
fn tokens_in(name: Str) -> List<Text> {
  var tokens = List<Text>()
  for char in name.chars {
    if not (char.is_digit() and tokens.last() is some(last) and last[0].is_digit()) {
      tokens.push("")
    }

    tokens[tokens.size - 1].push_char(char.lower_ascii())
  }

  tokens
}

pub fn is_earlier_name(one: Str, other: Str) -> Bool {
  (ones, others) = (tokens_in(one), tokens_in(other))
  for at in 0..min(ones.size, others.size) {
    are_numbers = ones[at][0].is_digit() and others[at][0].is_digit()
    width = if are_numbers { max(ones[at].size, others[at].size) } else { 0 }
    (left, right) = (ones[at].pad_start(width, '0'), others[at].pad_start(width, '0'))
    if left != right { return left < right }
  }

  if ones.size != others.size { ones.size < others.size } else { one < other }
}

pub fn Sketch.parent_of(self, part: Int) -> Int? {
  if part == 0 { none } else { @parts[part].parent.map(choice => Int(choice) % part) }
}

// Returns the parts in an assembly, at any depth.
pub fn Sketch.parts_in(self, assembly: Int) -> List<Int> {
  var parts = List<Int>()
  for at in 0..@parts.size {
    if @parent_of(at) == assembly { parts.append([at] + @parts_in(at)) }
  }

  parts
}

// Returns each part's row of the items file.
pub fn Sketch.item_rows(self, id_prefix: Str = "") -> List<Text> {
  List.filled_by(@parts.size, id => {
    part = @parts[id]
    parent: Text = if @parent_of(id) is some(assembly) { "{id_prefix}{assembly}" } else { "" }
    (start, end) = @ends(part)
    "{id_prefix}{id},{name_of(id)},{names(part.system).join(">")},{parent},"
      + "{part.kg},{part.basis.name},"
      + [start, end].flat_map(point => point.map(length => "{length / 1000.0}")).join(",")
  })
}

pub fn Sketch.ship_from(self, item_rows: [Text]) -> Ship {
  var rooms = ""
  for space in @spaces {
    (low, high) = @box(space)
    rooms.add(names(space.route).join(">"))
    for axis in 0..3 { rooms.add(",{low[axis] / 1000.0},{high[axis] / 1000.0}") }
    rooms.add("\n")
  }

  fixtures.ship_of(item_rows.join("\n"), @percent(), rooms)
}

// Parts come before their assemblies in the file.
pub fn Sketch.ship(self) -> Ship { @ship_from(@item_rows().reversed()) }

// A part that counts, in full or as its rest.
pub data Counted { id: Int, name: Text, kg: Int, is_rest: Bool = false }

// Goes down from an assembly until it meets a weighing, or runs out of parts.
pub fn Sketch.counted_in(self, assembly: Int) -> List<Counted> {
  var below = List<Counted>()
  for at in 0..@parts.size {
    if @parent_of(at) == assembly { below.append(@counted_in(at)) }
  }

  (name, part) = (name_of(assembly), @parts[assembly])
  if below.is_empty() or part.basis == :weighed {
    return [Counted { id: assembly, name, kg: @figure(assembly) }]
  }

  kg = @figure(assembly) - below.sum(counted => counted.kg)
  if kg > 0 {
    below.push(Counted { id: assembly, name: "Rest of {name}", kg, is_rest: true })
  }

  below
}

pub fn Sketch.counted(self) -> List<Counted> {
  var counted = List<Counted>()
  for top in 0..@parts.size {
    if @parent_of(top) is none { counted.append(@counted_in(top)) }
  }

  counted
}

// What a part has in one compartment. `moment` is in kilograms times meters.
pub data Share {
  of: Counted,
  basis: Basis,
  system: List<Text>,
  room: List<Text>,
  billionths: Int = 0,
  whole_kg: Int = 0,
  moment: Triple = [0.0, 0.0, 0.0],
}

fn Sketch.room_at(self, point: Triple) -> List<Text> {
  for space in @spaces {
    (low, high) = @box(space)
    if [0, 1, 2].all(axis => low[axis] <= point[axis] <= high[axis]) { return names(space.route) }
  }

  ["(in no compartment)"]
}

// Cuts a line at the plane of every wall, to the nearest billionth of its length.
fn Sketch.cuts(self, start: Triple, end: Triple) -> List<Int> {
  var cuts = Set.of([0, 1_000_000_000])
  for space in @spaces {
    (low, high) = @box(space)
    for axis in 0..3 {
      for plane in [low[axis], high[axis]] {
        cut = (plane - start[axis]) * 1e9 / (end[axis] - start[axis])
        if 0.0 < cut < 1e9 { cuts.add(cut.round().to_int() else panic("it's in range")) }
      }
    }
  }

  cuts.keys().sorted()
}

// Looks where the middle of each length between two cuts is.
fn Sketch.shares_of(self, counted: Counted) -> List<Share> {
  part = @parts[counted.id]
  (start, end) = @ends(part)
  cuts = @cuts(start, end)
  var by_room = Map<List<Text>, Share>()
  for at in 1..cuts.size {
    (length, middle) = (cuts[at] - cuts[at - 1], F64(cuts[at] + cuts[at - 1]) / 2e9)
    point = per_axis(axis => start[axis] + (end[axis] - start[axis]) * middle)
    room = @room_at(point)
    edit share = by_room.get_or_insert(room, Share {
      of: counted,
      basis: part.basis,
      system: names(part.system),
      room,
    })

    share.billionths += length
    for axis in 0..3 {
      share.moment[axis] += F64(counted.kg * length) / 1e9 * point[axis] / 1000.0
    }
  }

  by_room.values()
}

// These have no whole kilograms yet.
pub fn Sketch.unrounded_shares(self) -> List<Share> {
  @counted().flat_map(counted => @shares_of(counted))
}

pub fn Sketch.shares(self) -> List<Share> {
  ship = @ship()
  var shares = @unrounded_shares()
  for edit share in shares {
    share.whole_kg = ship.pieces
      .filter(
        piece => ship.item(piece.item).id == "{share.of.id}" and piece.compartment == share.room
      )
      .sum(piece => piece.load.kg)
  }

  check_rounding(shares, share => share.of.id)
  check_rounding(shares, share => Int(share.basis))
  shares
}

// The shares that have the same key are within a kilogram, in the whole ship and at each level of
// compartment.
pub fn check_rounding(shares: [Share], key: fn(Share) -> Int) {
  var excess = Map<(Int, List<Text>), Int>()
  for share in shares {
    for level in 0..=share.room.size {
      excess.get_or_insert((key(share), copy share.room[..level]), 0) += share.whole_kg
          * 1_000_000_000
        - micrograms([share])
    }
  }

  expect excess.all((_, amount) => amount.abs() < 1_000_000_000)
}

pub fn whole_kg(shares: [Share]) -> Int { shares.sum(share => share.whole_kg) }

// The mass before it's rounded.
pub fn micrograms(shares: [Share]) -> Int { shares.sum(share => share.of.kg * share.billionths) }

pub fn micrograms_with(shares: [Share], basis: Basis) -> Int {
  micrograms(shares.filter(share => share.basis == basis))
}

pub fn center_of(shares: [Share]) -> Triple? {
  kg = shares.sum(share => F64(share.of.kg * share.billionths) / 1e9)
  if kg == 0.0 { return none }
  per_axis(axis => shares.sum(share => share.moment[axis]) / kg)
}

// What a row should say. Its center and its shift are in meters. Only a change has a status.
pub data Line {
  name: Text,
  is_group: Bool,
  shares: List<Share>,
  center: Triple?,
  shift: Triple?,
  status: Text? = none,
}

fn line_of(name: Str, is_group: Bool, ship: [Share], has: fn(Share) -> Bool) -> Line {
  shares = ship.filter(share => has(share))
  var shift: Triple? = none
  if center_of(ship) is some(before)
      and center_of(ship.filter(share => not has(share))) is some(after) {
    shift = per_axis(axis => after[axis] - before[axis])
  }

  Line { name, is_group, shares, center: center_of(shares), shift }
}

// Returns the name of the row that a share is in and whether that's a group, or none if this screen
// leaves it out.
fn row_of(share: Share, query: Query) -> (Text, Bool)? {
  is_wanted = match query.filter {
    :everything => true
    :unweighed => share.basis != :weighed
    else => share.basis.name == query.filter.name
  }

  route = if query.way == :system { share.system } else { share.room }
  if not is_wanted or route.first_items(query.route.size) != query.route { return none }
  if query.is_flat or route == query.route {
    (share.of.name, false)
  } else {
    (route[query.route.size], true)
  }
}

// Returns a screen's rows, in no special order.
pub fn lines_of(ship: [Share], query: Query) -> List<Line> {
  Set.of(ship.filter_map(share => row_of(share, query)))
    .keys()
    .map(row => line_of(row.0, row.1, ship, share => row_of(share, query) == row))
}

pub fn total_of(ship: [Share], query: Query) -> Line {
  line_of("Total", true, ship, share => row_of(share, query) is not none)
}

pub fn Line.pull(self) -> F64? {
  @shift.map(shift => shift.sum(length => length * length).sqrt())
}

// Shifts within a micrometer, which is the finest that's shown, may come in either order.
pub fn Line.may_precede(self, next: Line, ranking: Ranking) -> Bool {
  (above, below) = match ranking {
    :by_name => return is_earlier_name(@name, next.name)
    :mass => {
      (kg, next_kg) = (whole_kg(@shares).abs(), whole_kg(next.shares).abs())
      return kg > next_kg or (kg == next_kg and is_earlier_name(@name, next.name))
    }
    :pull => (@pull(), next.pull())
    :lengthwise => (@shift.map(shift => shift[0].abs()), next.shift.map(shift => shift[0].abs()))
    :sideways => (@shift.map(shift => shift[1].abs()), next.shift.map(shift => shift[1].abs()))
    :vertical => (@shift.map(shift => shift[2].abs()), next.shift.map(shift => shift[2].abs()))
  }

  (below else F64.infinity()) <= (above else F64.infinity()) + 1e-6
}

// It has every kind of row, for the tests that mustn't depend on what's generated. The parts are a
// long assembly with a rest, its part with a rest, a weighing inside that with parts at two depths,
// a light cable, an assembly that its part outweighs, a part with no mass, and a heavy mast.
pub fn crowded(zoom: Zoom = 0, percent: Percent? = none) -> Sketch {
  Sketch {
    parts: [
      part((:a, none), 4321, :calculated, spot(-1900, -700, 130), spot(2875, 1210, 940)),
      part((:a, :b), 1500, :guessed, spot(-250, 1333, 2100), none, parent: 0),
      part((:b, :a), 700, :weighed, spot(420, -1100, -600), spot(420, 2047, -600), parent: 1),
      part((:b, :b), 900, :weighed, spot(0, 0, 0), none, parent: 2),
      part((:a, :a), 30, :guessed, spot(10, 20, 30), none, parent: 3),
      part((:b, none), 1, :guessed, spot(2900, 250, 300), spot(-1800, 250, 450)),
      part((:a, :a), 100, :guessed, spot(0, 0, 0), none),
      part((:a, :a), 1250, :calculated, spot(1500, -1750, 800), none, parent: 6),
      part((:b, :b), 0, :guessed, spot(-1000, 0, 500), none),
      part((:b, :a), 2600, :guessed, spot(2250, 300, 2950), none),
    ],
    spaces: [
      Space { route: (:a, :a), corners: (spot(-500, -300, 0), spot(-400, 0, 0)) },
      Space { route: (:a, :b), corners: (spot(-1500, -1250, -1000), spot(250, 700, 125)) },
      Space { route: (:b, none), corners: (spot(1250, -2000, -1000), spot(1600, 1000, 500)) },
    ],
    is_on_grid: false,
    zoom,
    margin: percent,
  }
}

fn part(
  system: (Name, Name?),
  kg: Mass,
  basis: Basis,
  start: Spot,
  end: Spot?,
  parent: u8? = none,
) -> Part {
  Part { system, kg, basis, start, end, parent }
}

pub fn spot(x: Int, y: Int, z: Int) -> Spot { [coordinate(x), coordinate(y), coordinate(z)] }

fn coordinate(millimeters: Int) -> (Cell, Extra) {
  (millimeters.floor_div(1000), millimeters.floor_mod(1000))
}
