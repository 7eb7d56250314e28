import ./fixtures { ship_of }
import ./listing { Query }
import ./ship { Ship }

const by_room = Query { way: :compartment, ranking: :by_name }

// Returns the lines for each number from 1 to `last`.
fn numbered(last: Int, lines: fn(Int) -> Text) -> Text {
  List.filled_by(last, at => lines(at + 1)).join("\n")
}

fn masses(ship: Ship, query: Query = by_room) -> List<Text> {
  (query.rows(ship) + [query.total(ship)]).map(row => "{row.subject.name(ship)} {row.load.kg}")
}

fn risers(from: Str, to: Str) -> Ship {
  ship_of(
    numbered(100, n => "R{n},Riser {n},Electrical,,3,guessed,{n}.5,0,{from},,,{to}"),
    rooms: numbered(100, n => {
      "Deck 1 > Cabin {n},{n},{n + 1},-5,5,0,3\nDeck 2 > Cabin {n},{n},{n + 1},-5,5,3,6"
    }),
  )
}

test "a deck has its part of the risers, though each is in a cabin of its own" {
  expect masses(each(risers("2", "4"), risers("4", "2")))
    == ["Deck 1 150", "Deck 2 150", "Total 300"]
  expect masses(risers("1.8", "3.8")) == ["Deck 1 180", "Deck 2 120", "Total 300"]
}

fn bays() -> Text {
  numbered(100, n => "{if n <= 50 { "Aft" } else { "Fore" }} > Bay {n},{n - 1},{n},-5,5,0,5")
}

test "a cable through a hundred bays is half in the first fifty" {
  ship = ship_of("C,Cable,Electrical,,50,guessed,0,0,3,100,,", rooms: bays())
  expect masses(ship) == ["Aft 25", "Fore 25", "Total 50"]
}

test "so is each of two such cables" {
  ship =
    ship_of(numbered(2, n => "{n},Cable {n},Electrical,,50,guessed,0,0,3,100,,"), rooms: bays())
  expect masses(ship, Query { ..by_room.inside("Aft"), is_flat: true })
    == ["Cable 1 25", "Cable 2 25", "Total 50"]
}
