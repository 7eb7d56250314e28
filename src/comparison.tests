import ./fixtures { comparison_of, crane_for_winch, engine_weighed, revised, trawler }

// Gives each piece's row, its status, its system and its kilograms.
fn pieces_between(earlier: Str, today: Str) -> List<Text> {
  compared = comparison_of(earlier, today)
  compared.pieces.map(piece => {
    "{compared.name(piece.row())} {compared.status(piece.row()).name}: {piece.system[0]} {piece.load.kg}"
  })
}

test "an id that's in only one file is new or gone" {
  expect pieces_between(trawler, crane_for_winch)
    == ["Winch gone: Deck -2000", "Crane new: Deck 3000"]
}

test "a mass, a basis, a system and either end are each a change" {
  winch = each(
    "W,Winch,Deck,,2001,guessed,20,0,4,,,",
    "W,Winch,Deck,,2000,weighed,20,0,4,,,",
    "W,Winch,Deck > Aft,,2000,guessed,20,0,4,,,",
    "W,Winch,Deck,,2000,guessed,20,0.001,4,20,0,4",
    "W,Winch,Deck,,2000,guessed,20,0,4,,,4.001",
  )
  expect pieces_between(trawler, revised(trawler, [winch]))
    == ["Winch changed: Deck -2000", "Winch changed: Deck {winch.split(',').list()[4]}"]
}

test "a name, the order of rows and an assembly that only adds up are no change" {
  today =
    revised(trawler, ["W,Capstan,Deck,G,2000,guessed,20,0,4,,,", "G,Gear,Deck,,0,guessed,0,0,0,,,"])
  expect pieces_between(trawler, today.lines().reversed().join("\n")) == []
}

test "a rest is unchanged while as much is left, whatever its assembly's figure" {
  today = revised(trawler, [
    "E,Engine,Propulsion,,8050,guessed,5,0,1,,,",
    "S,Starter,Electrical,E,150,guessed,5,0,1,,,",
  ])
  expect pieces_between(trawler, today)
    == ["Starter changed: Electrical -100", "Starter changed: Electrical 150"]
}

test "a weighing takes its parts away in its own row, and under their systems" {
  expect pieces_between(trawler, engine_weighed) == [
    "Engine changed: Propulsion -900",
    "Engine changed: Propulsion -7000",
    "Engine changed: Electrical -100",
    "Engine changed: Propulsion 8300",
  ]
}

test "parts that count again have rows of their own" {
  expect pieces_between(engine_weighed, trawler) == [
    "Rest of Engine changed: Propulsion -8300",
    "Rest of Engine changed: Propulsion 900",
    "Block changed: Propulsion 7000",
    "Starter changed: Electrical 100",
  ]
}

test "what no longer counts keeps the name that it counted under" {
  today = revised(trawler, ["E,Motor,Propulsion,,0,guessed,5,0,1,,,"])
  expect pieces_between(trawler, today) == ["Rest of Engine changed: Propulsion -900"]
}

test "an unchanged assembly isn't blamed for a part that was moved into it" {
  today = revised(engine_weighed, ["W,Winch,Deck,E,2000,guessed,20,0,4,,,"])
  expect pieces_between(engine_weighed, today) == ["Winch changed: Deck -2000"]
}

test "a newly replaced part is one that counted before, and is still in the file" {
  compared =
    comparison_of(trawler, revised(engine_weighed, ["S", "N,Nut,Hull,E,1,guessed,0,0,0,,,"]))
  engine = compared.today.position("E") else panic("it's in the file")
  expect compared.newly_replaced(:today(engine)).map(at => compared.earlier.ship.item(at).name)
    == ["Block"]
}
