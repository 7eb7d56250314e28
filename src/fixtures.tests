// The ships that the tests share. Most are small enough to work out by hand.
import ./browser { Browser }
import ./comparison { Comparison }
import ./estimate { Basis, Estimate, Item, Percent }
import ./layout { Layout, Room, Route }
import ./listing { Query, Row }
import ./load { Kilograms }
import ./margin
import ./sheets
import ./ship { Ship }
import ./space { Bounds, Point, Run }

pub fn point(x: Int, y: Int, z: Int) -> Point { Point { x: x * 1000, y: y * 1000, z: z * 1000 } }

fn item(
  name: Str,
  system: Route,
  kg: Kilograms,
  basis: Basis,
  run: Run,
  assembly: Size? = none,
) -> Item {
  Item { id: name.upper_ascii(), name, system, kg, basis, run, assembly }
}

fn room(compartment: Route, aft: Int, forward: Int) -> Room {
  Room { compartment, bounds: Bounds { low: point(aft, -4, 0), high: point(forward, 4, 5) } }
}

// It weighs 10,000 kg, and balances at x = 14.3 m, y = 0.1 m and z = 2.2 m.
pub fn barge() -> Ship {
  items = [
    item("Plating", ["Hull"], 6000, :calculated, Run {
      start: point(0, 0, 1),
      end: point(30, 0, 1),
    }),
    item("Mast", ["Hull", "Topside"], 1000, :guessed, Run.at(point(28, 0, 11))),
    item("Engine", ["Machinery"], 2000, :weighed, Run.at(point(5, 2, 1))),
    item("Block", ["Machinery"], 1500, :guessed, Run.at(point(5, 2, 1)), 2),
    item("Starter", ["Electrical"], 300, :calculated, Run.at(point(4, 2, 1)), 2),
    item("Pipe", ["Machinery", "Fuel"], 1000, :guessed, Run {
      start: point(5, -3, 3),
      end: point(25, -3, 3),
    }),
  ]
  rooms = [
    room(["Engine room"], 0, 10),
    room(["Holds", "Aft hold"], 10, 20),
    room(["Holds", "Fore hold"], 20, 30),
  ]
  Ship.new(Estimate { items }, Layout { rooms })
}

pub const item_header = "id,name,system,part_of,kg,basis,x,y,z,x2,y2,z2\n"
pub const room_header = "compartment,x_min,x_max,y_min,y_max,z_min,z_max\n"

pub fn estimate_of(rows: Str) -> Estimate { sheets.read_draft("{item_header}{rows}").estimate() }

const aft_and_fore = "Aft,0,10,-5,5,0,5\nFore,10,30,-5,5,0,5"

// Reads the rows of an items file, for a ship with two compartments unless others are given.
pub fn ship_of(rows: Str, percent: Percent = 0, rooms: Str = aft_and_fore) -> Ship {
  Ship.new(
    margin.add(estimate_of(rows), percent) else panic("it's within the limit"),
    sheets.read_layout("{room_header}{rooms}"),
  )
}

// The whole files in sample/.
pub const sample_earlier: Str = embed "../sample/earlier.csv"
pub const sample_items: Str = embed "../sample/items.csv"
pub const sample_rooms: Str = embed "../sample/compartments.csv"

pub fn sample(items: Str = sample_items, percent: Percent = 0) -> Ship {
  ship_of(items.trim_prefix(item_header), percent, sample_rooms.trim_prefix(room_header))
}

// Only one of its engine's parts has been listed so far.
pub fn tug() -> Ship {
  ship_of("""
    H,Hull,Hull,,100000,calculated,10,0,2,,,
    E,Engine,Propulsion,,8000,calculated,5,0,1,,,
    S,Starter,Electrical,E,90,weighed,5,0,1,,,
    """)
}

// It weighs 15,800 tonnes, and its cabins together pull thousands of times harder than each does.
pub fn liner() -> Ship {
  var rows = "H,Hull steel,Hull,,14000000,calculated,0,0,11,220,0,11\n"
  for cabin in 1..=2000 {
    y = if cabin % 2 == 1 { 12 } else { -12 }
    rows.add("{cabin},Cabin {cabin},Accommodation,,900,guessed,30,{y},31,,,\n")
  }

  ship_of(rows)
}

pub const hull = "H,Hull,Hull,,90000,calculated,12,0,2,,,"

// An earlier revision, of 100,000 kg at x = 11.6 m, y = 0 and z = 1.96 m.
pub const trawler = """
  H,Hull,Hull,,90000,calculated,12,0,2,,,
  W,Winch,Deck,,2000,guessed,20,0,4,,,
  E,Engine,Propulsion,,8000,guessed,5,0,1,,,
  B,Block,Propulsion,E,7000,calculated,5,0,1,,,
  S,Starter,Electrical,E,100,guessed,5,0,1,,,
  """

// It has the trawler's mass and center, and the only guess that counts is its winch.
pub const drifter = """
  H,Hull,Hull,,90000,calculated,12,0,2,,,
  W,Winch,Deck,,2000,guessed,20,0,4,,,
  E,Engine,Propulsion,,8000,weighed,5,0,1,,,
  S,Starter,Electrical,E,100,guessed,5,0,1,,,
  """

// A whole file, with three ditto marks and an inch mark.
pub const valves = """
  id,name,system,maker,part_of,kg,basis,x,y,z,x2,y2,z2
  V1,Sea chest,Piping,Acme,,300,weighed,4,0,1,,,
  V2,Strainer,",Brown,,500,weighed,6,0,1,,,
  V3,Gate valve 6",",",,700,weighed,20,0,1,,,
  """

// Each new row takes the place of the one with its id, or else goes at the end. An id by itself
// deletes its row.
pub fn revised(rows: Str, new_rows: [Text]) -> Text {
  var lines = rows.lines().map(line => Text(line))
  for row in new_rows {
    if lines.find_where(line => line.cut(',').0 == row.cut(',').0) is some(at) {
      lines[at] = row
    } else {
      lines.push(row)
    }
  }

  lines.filter(line => line.contains(",")).join("\n")
}

pub const crane_for_winch = revised(trawler, ["W", "C,Crane,Deck,,3000,guessed,25,2,5,,,"])
pub const winch_moved = revised(trawler, ["W,Winch,Mooring,,2000,guessed,5,0,4,,,"])
pub const engine_weighed = revised(trawler, ["E,Engine,Propulsion,,8300,weighed,5,0,1,,,"])

pub fn comparison_of(earlier: Str, today: Str) -> Comparison {
  Comparison.new(Frozen.of(ship_of(earlier)), Frozen.of(ship_of(today)))
}

pub fn browser_of(today: Str, earlier: Str? = none, percent: Percent = 0) -> Browser {
  Browser.new(ship_of(today, percent), earlier.map(rows => ship_of(rows, percent)))
}

// Returns each row's name and kilograms. A group's name ends in a slash.
pub fn listed(ship: Ship, query: Query) -> List<Text> {
  query.rows(ship).map(row => {
    "{row.subject.name(ship)}{if row.subject is :group(_) { "/" } else { "" }} {row.load.kg}"
  })
}

pub fn rows_in(browser: Browser) -> List<Row> {
  :ordinary(rows, _) = browser.shown.rows else panic("it shows the changes")
  rows.value
}

pub fn total_in(browser: Browser) -> Row {
  :ordinary(_, total) = browser.shown.rows else panic("it shows the changes")
  total
}
