import ./figures
import ./fixtures { comparison_of, crane_for_winch, engine_weighed, revised, trawler, winch_moved }
import ./listing { Way }
import ./space { Axis }

const items = Query { is_flat: true }
const by_room = Query { way: :compartment }

// Gives the name, the word or the count, the kilograms and the effects in millimeters.
fn described(row: Change, compared: Comparison) -> Text {
  word: Text = if row.subject is :item(key) { compared.status(key).name } else { "({row.items})" }

  effects = Axis.all.map(axis => {
    row.effect.map(effect => figures.signed_millimeters(effect.along(axis), 2)) else "-"
  })

  "{row.name(compared)} {word} {row.load.kg} {effects.join(" ")}"
}

fn listed(query: Query, today: Str, earlier: Str = trawler) -> List<Text> {
  compared = comparison_of(earlier, today)
  rows(query, compared).map(row => described(row, compared))
}

test "a crane takes the winch's place" {
  expect listed(Query {}, crane_for_winch) == ["Deck (2) 1000 +231.68 +59.41 +49.90"]
  expect listed(Query { route: ["Deck"] }, crane_for_winch)
    == ["Crane new 3000 +398.02 +59.41 +90.30", "Winch gone -2000 -166.34 0.00 -40.40"]

  compared = comparison_of(trawler, crane_for_winch)
  expect described(total(Query { way: each(Way.all) }, compared), compared)
    == "Total (2) 1000 +231.68 +59.41 +49.90"
}

test "an item that moves leaves one group and joins another, and is one row of the list" {
  (loss, gain) = ("(1) -2000 -168.00 0.00 -40.80", "(1) 2000 -132.00 0.00 +40.80")
  expect listed(Query { ranking: each(:pull, :mass) }, winch_moved)
    == ["Deck {loss}", "Mooring {gain}"]
  expect listed(by_room, winch_moved) == ["Fore {loss}", "Aft {gain}"]
  expect listed(items, winch_moved) == ["Winch changed 0 -300.00 0.00 0.00"]
}

test "a weighing is one net figure, and is its parts' loss in their own systems" {
  expect listed(items, engine_weighed) == ["Engine changed 300 -19.74 0.00 -2.87"]
  expect listed(Query {}, engine_weighed)
    == ["Propulsion (1) 400 -26.32 0.00 -3.83", "Electrical (1) -100 +6.58 0.00 +0.96"]
  expect listed(Query { route: ["Propulsion"] }, engine_weighed)
    == ["Engine changed 400 -26.32 0.00 -3.83"]
  expect listed(Query { route: ["Electrical"] }, engine_weighed)
    == ["Engine changed -100 +6.58 0.00 +0.96"]
}

test "a filter takes each share by the basis that it had in its own revision" {
  guesses = Query { ..items, filter: :guessed }
  expect listed(guesses, engine_weighed) == ["Engine changed -1000 +65.80 0.00 +9.57"]
  expect listed(Query { ..items, filter: :weighed }, engine_weighed)
    == ["Engine changed 8300 -546.16 0.00 -79.44"]

  winch_weighed = revised(trawler, ["W,Winch,Deck,,2000,weighed,20,0,4,,,"])
  expect listed(items, winch_weighed) == ["Winch changed 0 0.00 0.00 0.00"]
  expect listed(guesses, winch_weighed) == ["Winch changed -2000 -168.00 0.00 -40.80"]
}

test "a heavier part comes out of its assembly's rest, and is no change inside a weighing" {
  block = "B,Block,Propulsion,E,7500,calculated,5,0,1,,,"
  expect listed(Query {}, revised(trawler, [block])) == ["Propulsion (2) 0 0.00 0.00 0.00"]
  expect listed(Query { route: ["Propulsion"] }, revised(trawler, [block]))
    == ["Block changed 500 -33.00 0.00 -4.80", "Rest of Engine changed -500 +33.00 0.00 +4.80"]
  expect listed(Query {}, revised(engine_weighed, [block]), engine_weighed) == []
}

test "an unchanged cable isn't listed, though its odd kilogram falls differently" {
  first = "C1,Cable 1,Electrical,,1,guessed,5,0,3,15,,"
  second = "C2,Cable 2,Electrical,,1,guessed,5,0,3,15,,"
  earlier = revised(trawler, [first, second])
  swapped = revised(trawler, [second, first, "W,Capstan,Deck,,2000,guessed,20,0,4,,,"])
  expect listed(Query { way: each(Way.all) }, swapped, earlier) == []

  today = revised(earlier, ["C1"])
  expect listed(by_room, today, earlier)
    == ["Aft (1) -1 +0.02 0.00 -0.01", "Fore (1) 0 0.00 0.00 -0.01"]
  expect listed(by_room.inside("Aft"), today, earlier) == ["Cable 1 gone -1 +0.02 0.00 -0.01"]
  expect listed(by_room.inside("Fore"), today, earlier) == ["Cable 1 gone 0 0.00 0.00 -0.01"]
}

test "a compartment is listed if a changed pipe crosses it, even with the same share" {
  earlier = revised(trawler, ["P,Pipe,Piping,,400,calculated,5,0,3,15,,"])
  today = revised(trawler, ["P,Pipe,Piping,,800,calculated,5,0,3,25,,"])
  expect listed(by_room, today, earlier)
    == ["Fore (1) 400 +33.36 0.00 +4.11", "Aft (1) 0 0.00 0.00 0.00"]
}

test "if either ship has no mass there are no effects, and rows go by name" {
  expect listed(items, trawler, earlier: "") == [
    "Block new 7000 - - -",
    "Hull new 90000 - - -",
    "Rest of Engine new 900 - - -",
    "Starter new 100 - - -",
    "Winch new 2000 - - -",
  ]
  expect listed(Query { ranking: :mass }, "").first_items(2)
    == ["Hull (1) -90000 - - -", "Propulsion (2) -7900 - - -"]
}

test "effects that are too long to square in an i128 still rank by their pull" {
  earlier = """
    A,Aft,S,,300000000000,guessed,-10000,0,0,,,
    F,Fore,S,,600000000000,guessed,10000,0,0,,,
    M,Mast,S,,100000000000,guessed,0,0,10000,,,
    """
  names = listed(items, "B,Bolt,S,,1,guessed,0,0,0,,,", earlier).map(row => Text(row.cut(' ').0))
  expect names == ["Fore", "Aft", "Mast", "Bolt"]
}
