import random
import ./changes
import ./comparison { Comparison }
import ./fixtures { comparison_of, hull, listed, ship_of }
import ./listing { Filter, Query }
import ./load { Load }
import ./ship { Ship }

const by_room = Query { way: :compartment, ranking: :by_name }

// Returns the lines for each number from 1 to `last`.
fn numbered(last: Int, lines: fn(Int) -> Text) -> Text {
  List.filled_by(last, at => lines(at + 1)).join("\n")
}

fn check_masses(ship: Ship, rows: [Text], total_kg: Int, query: Query = by_room) {
  expect listed(ship, query) == rows and query.total(ship).load.kg == total_kg
}

fn risers(from: Str, to: Str) -> Ship {
  ship_of(
    numbered(100, n => "R{n},Riser {n},Electrical,,3,guessed,{n}.5,0,{from},,,{to}"),
    rooms: numbered(100, n => {
      "Deck 1 > Cabin {n},{n},{n + 1},-5,5,0,3\nDeck 2 > Cabin {n},{n},{n + 1},-5,5,3,6"
    }),
  )
}

test "a deck has its part of the risers, though each is in a cabin of its own" {
  check_masses(each(risers("2", "4"), risers("4", "2")), ["Deck 1/ 150", "Deck 2/ 150"], 300)
  check_masses(risers("1.8", "3.8"), ["Deck 1/ 180", "Deck 2/ 120"], 300)
}

fn bays() -> Text {
  numbered(100, n => "{if n <= 50 { "Aft" } else { "Fore" }} > Bay {n},{n - 1},{n},-5,5,0,5")
}

test "a cable through a hundred bays is half in the first fifty" {
  ship = ship_of("C,Cable,Electrical,,50,guessed,0,0,3,100,,", rooms: bays())
  check_masses(ship, ["Aft/ 25", "Fore/ 25"], 50)
}

test "so is each of two such cables" {
  ship =
    ship_of(numbered(2, n => "{n},Cable {n},Electrical,,50,guessed,0,0,3,100,,"), rooms: bays())
  aft = Query { ..by_room.inside("Aft"), is_flat: true }
  check_masses(ship, ["Cable 1 25", "Cable 2 25"], 50, aft)
}

fn lone_cable(kg: Int, from: Int, to: Int) -> Ship {
  rooms = "Aft,0,10,-5,5,0,5\nMid,10,20,-5,5,0,5\nPeak,20,30,-5,5,0,5"
  ship_of("C,Cable,S,,{kg},guessed,{from},0,1,{to},,", rooms: rooms)
}

test "a lone cable's shares are still at their nearest kilograms" {
  check_masses(lone_cable(1, from: 7, to: 23), ["Aft/ 0", "Mid/ 1", "Peak/ 0"], 1)
  check_masses(lone_cable(10, from: 7, to: 24), ["Aft/ 2", "Mid/ 6", "Peak/ 2"], 10)

  // These shares would be whole, but for the cut to a billionth of the length.
  check_masses(lone_cable(170, from: 22, to: 5), ["Aft/ 50", "Mid/ 100", "Peak/ 20"], 170)
}

test "the check refuses a kilogram too many of one basis, in a cabin or only in its deck" {
  var pieces = copy risers("2", "4").pieces
  expect check_even(pieces)
  for edit piece in pieces {
    piece.load.kg = if piece.compartment[0] == "Deck 1" { 2 } else { 1 }
  }

  expect not check_even(pieces)

  var mixed =
    copy ship_of("H,Hull,Hull,,90,weighed,1,0,1,,,\nM,Mast,Hull,,9,guessed,1,0,1,,,").pieces
  (mixed[0].load.kg, mixed[1].load.kg) = (91, 8)
  expect not check_even(mixed)
}

fn changed_masses(compared: Comparison, query: Query = by_room) -> List<Text> {
  (changes.rows(query, compared) + [changes.total(query, compared)]).map(
    row => "{row.name(compared)} {row.load.kg}"
  )
}

test "five cables take turns at the odd kilogram, in a ship and among its changes" {
  rows = numbered(5, n => "C{n},Cable {n},Electrical,,3,guessed,5,0,3,15,,")
  in_aft: List<Text> = ["Cable 1 2", "Cable 2 1", "Cable 3 2", "Cable 4 1", "Cable 5 2"]
  check_masses(ship_of(rows), ["Aft/ 8", "Fore/ 7"], 15)
  check_masses(ship_of(rows), in_aft, 8, by_room.inside("Aft"))
  expect changed_masses(comparison_of(hull, rows), by_room.inside("Aft")) == in_aft + ["Total 8"]
}

fn power_cable(n: Int) -> Text { "P{n},Power {n},Electrical,,3,guessed,5,0,3,15,," }

fn cables(data_basis: Str) -> Text {
  numbered(1000, n => "{power_cable(n)}\nD{n},Data {n},Electrical,,3,{data_basis},5,0,3,15,,")
}

test "a new basis for a thousand cables moves no mass" {
  compared = comparison_of(cables("guessed"), cables("calculated"))
  expect changed_masses(compared) == ["Aft 0", "Fore 0", "Total 0"]
  expect changed_masses(compared, Query { ..by_room, filter: :guessed })
    == ["Aft -1500", "Fore -1500", "Total -3000"]
}

test "a thousand new cables add as much to each compartment" {
  compared = comparison_of(numbered(1000, n => power_cable(n)), cables("guessed"))
  expect changed_masses(compared) == ["Aft 1500", "Fore 1500", "Total 3000"]
  expect changes.total(by_room, compared).items == 1000
}

// Three decks of four zones of three rooms. A zone also has some space that's in none of its rooms.
fn decks() -> Text {
  numbered(12, n => {
    (zone, x, z) = ("Deck {n % 3} > Zone {n % 4}", n % 4 * 10, n % 3 * 3)
    rooms =
      numbered(3, room => "{zone} > Room {room},{x},{x + 10},{room * 2},{room * 2 + 2},{z},{z + 3}")
    "{rooms}\n{zone},{x},{x + 10},0,10,{z},{z + 3}"
  })
}

// The cables follow a few routes, since those that are alike are the likeliest to round alike.
fn cable_rows(count: Int, edit rng: random.Rng) -> List<Text> {
  routes = List.filled_by(1 + rng.below(20), _ => {
    [0, 1].map(_ => "{rng.below(44)},{rng.below(11)},{rng.below(10)}").join(",")
  })

  List.filled_by(count, id => {
    "{id},Cable {id},System {id % 2},,{rng.below(9)},{rng.choice(Basis.all)?.name else ""},"
      + routes[rng.below(routes.size)]
  })
}

fn is_within(load: Load, kg: Int) -> Bool {
  (load.micrograms - i128(load.kg) * 1_000_000_000).abs() < kg * 1_000_000_000
}

fn bases_in(filter: Filter) -> Int { Basis.all.count(basis => filter.admits(basis)) }

fn check_compartments(ship: Ship, query: Query) {
  expect Query { ..query, is_flat: true }.rows(ship).all(row => is_within(row.load, 1))
  for row in query.rows(ship) {
    :group(name) = row.subject else continue
    expect is_within(row.load, bases_in(query.filter))
    check_compartments(ship, query.inside(name))
  }
}

test "at every level, each item and each basis is within a kilogram" (
  count: u8,
  filter: Filter,
  seed: u64,
) {
  var rng = random.new(seed)
  ship = ship_of(cable_rows(count, edit rng).join("\n"), rooms: decks())
  check_compartments(ship, Query { ..by_room, filter })
}

type Revise = keep | drop | kg | basis | deck | into_assembly

// Each cable is revised by one of these, going round them. The assembly is new, and is weighed.
fn revised_cables(rows: [Text], revisions: [Revise]) -> Text {
  var revised: List<Text> = ["A,Assembly,System 0,,5,weighed,1,1,1,30,9,8"]
  for at, row in rows {
    var cells = row.split(',').map(cell => Text(cell))
    match revisions[at % revisions.size] {
      :keep => {}
      :drop => continue
      :kg => cells[4].add("1")
      :basis => cells[5] = if cells[5] == "guessed" { "calculated" } else { "guessed" }
      :deck => cells[8] = "4"
      :into_assembly => cells[3] = "A"
    }

    revised.push(cells.join(","))
  }

  revised.join("\n")
}

fn compared_in_decks(earlier: Str, today: Str) -> Comparison {
  Comparison.new(
    Frozen.of(ship_of(earlier, rooms: decks())),
    Frozen.of(ship_of(today, rooms: decks())),
  )
}

// An item has a row here only in the compartments that its shares are directly in.
fn check_changes(compared: Comparison, query: Query) {
  for row in changes.rows(query, compared) {
    expect is_within(row.load, bases_in(query.filter))
    if row.subject is :group(name) { check_changes(compared, query.inside(name)) }
  }
}

test "at every level, a change is within a kilogram of each basis, whichever items have changed" (
  count: u8,
  revisions: [Revise; 5],
  filter: Filter,
  seed: u64,
) {
  var rng = random.new(seed)
  rows = cable_rows(count, edit rng)
  (before, after) = (rows.join("\n"), revised_cables(rows, revisions))
  compared = each(compared_in_decks(before, after), compared_in_decks(after, before))
  check_changes(compared, Query { ..by_room, filter })
  expect changes.rows(Query { filter }, compared).all(row => row.load.lost_to_rounding() == 0)
}

fn check_no_change(compared: Comparison, query: Query) {
  for row in changes.rows(query, compared) {
    expect row.load.kg == 0
    if row.subject is :group(name) { check_no_change(compared, query.inside(name)) }
  }
}

test "when some guesses are only calculated now, no row shows any mass" (count: u8, seed: u64) {
  var rng = random.new(seed)
  rows = cable_rows(count, edit rng)
  today =
    rows.map(row => if rng.below(2) == 0 { row.replace("guessed", "calculated") } else { row })
  check_no_change(compared_in_decks(rows.join("\n"), today.join("\n")), by_room)
}
