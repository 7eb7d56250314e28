import random
import ./fixtures { ship_of }
import ./listing { Filter, Query }
import ./load { Load }
import ./ship { Ship }

const by_room = Query { way: :compartment, ranking: :by_name }

// Returns the lines for each number from 1 to `last`.
fn numbered(last: Int, lines: fn(Int) -> Text) -> Text {
  List.filled_by(last, at => lines(at + 1)).join("\n")
}

fn masses(ship: Ship, query: Query = by_room) -> List<Text> {
  (query.rows(ship) + [query.total(ship)]).map(row => "{row.subject.name(ship)} {row.load.kg}")
}

fn risers(from: Str, to: Str) -> Ship {
  ship_of(
    numbered(100, n => "R{n},Riser {n},Electrical,,3,guessed,{n}.5,0,{from},,,{to}"),
    rooms: numbered(100, n => {
      "Deck 1 > Cabin {n},{n},{n + 1},-5,5,0,3\nDeck 2 > Cabin {n},{n},{n + 1},-5,5,3,6"
    }),
  )
}

test "a deck has its part of the risers, though each is in a cabin of its own" {
  expect masses(each(risers("2", "4"), risers("4", "2")))
    == ["Deck 1 150", "Deck 2 150", "Total 300"]
  expect masses(risers("1.8", "3.8")) == ["Deck 1 180", "Deck 2 120", "Total 300"]
}

fn bays() -> Text {
  numbered(100, n => "{if n <= 50 { "Aft" } else { "Fore" }} > Bay {n},{n - 1},{n},-5,5,0,5")
}

test "a cable through a hundred bays is half in the first fifty" {
  ship = ship_of("C,Cable,Electrical,,50,guessed,0,0,3,100,,", rooms: bays())
  expect masses(ship) == ["Aft 25", "Fore 25", "Total 50"]
}

test "so is each of two such cables" {
  ship =
    ship_of(numbered(2, n => "{n},Cable {n},Electrical,,50,guessed,0,0,3,100,,"), rooms: bays())
  expect masses(ship, Query { ..by_room.inside("Aft"), is_flat: true })
    == ["Cable 1 25", "Cable 2 25", "Total 50"]
}

// Three decks of four zones of three rooms. A zone also has some space that's in none of its rooms.
fn decks() -> Text {
  numbered(12, n => {
    (zone, x, z) = ("Deck {n % 3} > Zone {n % 4}", n % 4 * 10, n % 3 * 3)
    rooms =
      numbered(3, room => "{zone} > Room {room},{x},{x + 10},{room * 2},{room * 2 + 2},{z},{z + 3}")
    "{rooms}\n{zone},{x},{x + 10},0,10,{z},{z + 3}"
  })
}

// The cables follow a few routes, since those that are alike are the likeliest to round alike.
fn cable_rows(count: Int, edit rng: random.Rng) -> List<Text> {
  routes = List.filled_by(1 + rng.below(20), _ => {
    [0, 1].map(_ => "{rng.below(44)},{rng.below(11)},{rng.below(10)}").join(",")
  })

  List.filled_by(count, id => {
    "{id},Cable {id},System {id % 2},,{rng.below(9)},{rng.choice(Basis.all)?.name else ""},"
      + routes[rng.below(routes.size)]
  })
}

fn is_within(load: Load, kg: Int) -> Bool {
  (load.micrograms - i128(load.kg) * 1_000_000_000).abs() < kg * 1_000_000_000
}

fn bases_in(filter: Filter) -> Int { Basis.all.count(basis => filter.admits(basis)) }

fn check_compartments(ship: Ship, query: Query) {
  expect Query { ..query, is_flat: true }.rows(ship).all(row => is_within(row.load, 1))
  for row in query.rows(ship) {
    :group(name) = row.subject else continue
    expect is_within(row.load, bases_in(query.filter))
    check_compartments(ship, query.inside(name))
  }
}

test "at every level, each item and each basis is within a kilogram" (
  count: u8,
  filter: Filter,
  seed: u64,
) {
  var rng = random.new(seed)
  ship = ship_of(cable_rows(count, edit rng).join("\n"), rooms: decks())
  check_compartments(ship, Query { ..by_room, filter })
}
