// Checks every screen of generated ships against a plain model in floats, from the files onward.
import ./listing { Filter, Query, Row, Way }
import ./estimate { Basis }
import ./load { Vector }
import ./sheets
import ./ship { Ship }

type Cell = Int where 0 <= it <= 4
type Spot = (Cell, Cell, Cell)
type Mass = Int where 0 <= it <= 5000
type Name = a | b

// `parent` picks an earlier part, by counting round them.
data Part { system: (Name, Name?), kg: Mass, basis: Basis, start: Spot, end: Spot, parent: u8? }
data Space { route: (Name, Name?), low: Spot, size: Spot }

// A twelfth of a part. On this grid, no wall cuts one.
data Grain { part: Int, basis: Basis, system: List<Text>, room: List<Text>, kg: F64, at: [F64; 3] }

fn names(route: (Name, Name?)) -> List<Text> {
  if route.1 is some(second) { [route.0.name, second.name] } else { [route.0.name] }
}

fn parent_of(parts: [Part], at: Int) -> Int? {
  if at == 0 { none } else { parts[at].parent.map(choice => Int(choice) % at) }
}

fn ship_from_files(parts: [Part], spaces: [Space]) -> Ship {
  var items = "id,name,system,part_of,kg,basis,x,y,z,x2,y2,z2\n"
  for at, part in reverse parts {
    parent: Text = if parent_of(parts, at) is some(id) { "{id}" } else { "" }
    items.add("{at},part,{names(part.system).join(">")},{parent},{part.kg},{part.basis.name},")
    items.add(
      "{part.start.0},{part.start.1},{part.start.2},{part.end.0},{part.end.1},{part.end.2}\n"
    )
  }

  var rooms = "compartment,x_min,x_max,y_min,y_max,z_min,z_max\n"
  for space in spaces {
    (low, size) = (floats(space.low), floats(space.size))
    rooms.add(names(space.route).join(">"))
    for axis in 0..3 { rooms.add(",{low[axis]},{low[axis] + size[axis] + 1.0}") }
    rooms.add("\n")
  }

  Ship.new(sheets.read_estimate(items), sheets.read_layout(rooms))
}

fn per_axis(figure: fn(Int) -> F64) -> [F64; 3] { [figure(0), figure(1), figure(2)] }

fn floats(spot: Spot) -> [F64; 3] { [F64(spot.0), F64(spot.1), F64(spot.2)] }

// Goes down from an assembly until it meets a weighing, or runs out of parts. Returns each part
// that counts, with the kilograms that it counts for.
fn counted_in(parts: [Part], assembly: Int) -> List<(Int, Int)> {
  var below = List<(Int, Int)>()
  for at in 0..parts.size {
    if parent_of(parts, at) == assembly { below.append(counted_in(parts, at)) }
  }

  own_kg: Int = parts[assembly].kg
  if below.is_empty() or parts[assembly].basis == :weighed { return [(assembly, own_kg)] }

  rest = own_kg - below.sum(((_, kg)) => kg)
  if rest > 0 { below.push((assembly, rest)) }
  below
}

fn grains_of(parts: [Part], spaces: [Space]) -> List<Grain> {
  var grains = List<Grain>()
  for top in 0..parts.size {
    if parent_of(parts, top) is not none { continue }
    for (id, kg) in counted_in(parts, top) {
      part = parts[id]
      (start, end) = (floats(part.start), floats(part.end))
      for twelfth in 0..12 {
        at = per_axis(axis => start[axis] + (end[axis] - start[axis]) * (F64(twelfth) + 0.5) / 12.0)
        found = spaces.first_where(space => [0, 1, 2].all(axis => {
          0.0 <= at[axis] - floats(space.low)[axis] <= floats(space.size)[axis] + 1.0
        }))

        room: List<Text> = if found is some(space) {
          names(space.route)
        } else {
          ["(in no compartment)"]
        }

        grains.push(Grain {
          part: id,
          basis: part.basis,
          system: names(part.system),
          room,
          kg: F64(kg) / 12.0,
          at,
        })
      }
    }
  }

  grains
}

fn center_of(grains: [Grain]) -> [F64; 3]? {
  kg = grains.sum(grain => grain.kg)
  if kg == 0.0 { return none }
  per_axis(axis => grains.sum(grain => grain.kg * grain.at[axis]) / kg)
}

// They agree to a micrometer, which is the finest that's shown.
fn agree(found: Vector?, expected: [F64; 3]?) -> Bool {
  (some(vector), some(meters)) = (found, expected) else return found is none and expected is none
  [0, 1, 2].all(
    axis => (F64([vector.x, vector.y, vector.z][axis]) / 1e9 - meters[axis]).abs() < 1e-6
  )
}

// Returns the name of the row that a grain is in, or none if this screen leaves it out.
fn row_name(grain: Grain, query: Query) -> Text? {
  is_wanted = match query.filter {
    :everything => true
    :unweighed => grain.basis != :weighed
    else => grain.basis.name == query.filter.name
  }

  route = if query.way == :system { grain.system } else { grain.room }
  if not is_wanted or route.first_items(query.route.size) != query.route { return none }
  if query.is_flat or route == query.route { "{grain.part}" } else { route[query.route.size] }
}

fn check_screens(ship: Ship, grains: [Grain], query: Query) {
  var listed = List<Text>(), last_pull = F64.infinity()
  for row in query.rows(ship) {
    name: Text = match row.subject {
      :group(group) => group
      :item(at) => ship.estimate.items[at].id
    }

    listed.push(name)
    inside = grains.filter(grain => row_name(grain, query) == name)
    expect agree(row.center, center_of(inside))

    // Each share of a divided part may be rounded by less than a kilogram.
    shares = Set.of(inside.map(grain => (grain.part, grain.room))).size
    expect (F64(row.load.kg) - inside.sum(grain => grain.kg)).abs()
      < if query.way == :system { 1e-6 } else { F64(shares) }
    expect row.mix.total() == row.load.kg

    shift = shift_between(grains, grains.filter(grain => row_name(grain, query) != name))
    expect agree(row.shift, shift)
    pull = if shift is some(meters) {
      meters.sum(length => length * length).sqrt()
    } else {
      F64.infinity()
    }

    expect pull <= last_pull + 1e-6
    last_pull = pull

    if row.subject is :group(group) { check_screens(ship, grains, query.inside(group)) }
  }

  expect listed.sorted()
    == Set.of(grains.filter_map(grain => row_name(grain, query))).keys().sorted()
}

fn shift_between(whole: [Grain], rest: [Grain]) -> [F64; 3]? {
  (before, after) = (try center_of(whole), try center_of(rest))
  per_axis(axis => after[axis] - before[axis])
}

type Parts = List<Part> where it.size <= 12

test "every screen agrees with the model" (
  parts: Parts,
  spaces: List<Space>,
  filter: Filter,
  is_flat: Bool,
) {
  ship = ship_from_files(parts, spaces)
  grains = grains_of(parts, spaces)
  expect F64(ship.total.kg) == grains.sum(grain => grain.kg).round()
  for way in Way.all { check_screens(ship, grains, Query { way, filter, is_flat }) }
}

test "adding a row never makes the ship lighter" (parts: Parts, spaces: List<Space>) {
  masses = List.filled_by(parts.size + 1, rows => ship_from_files(parts[..rows], spaces).total.kg)
  expect masses.is_sorted()
}
