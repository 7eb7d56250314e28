import ./fixtures { comparison_of, crane_for_winch, engine_weighed, revised, trawler }
import ./listing { Query }

fn card_of(name: Str, today: Str, earlier: Str = trawler) -> List<Text> {
  compared = comparison_of(earlier, today)
  rows = changes.rows(Query { is_flat: true }, compared)
  some(:item(key)) =
    rows.first_where(row => row.name(compared) == name)?.subject else panic("it has no row")
  card(compared, key)
}

test "a weighing's card has its earlier rest, and the parts that it replaces" {
  expect card_of("Engine", engine_weighed) == [
    "Id        E",
    "",
    "Earlier: Rest of Engine",
    "System    Propulsion",
    "Mass      900 kg, guessed",
    "Assembly  8,000 kg, by its own figure",
    "Parts     7,100 kg, counted separately",
    "At        x 5.000  y 0.000  z 1.000 m",
    "Shares    900 kg  Aft",
    "",
    "Today: Engine",
    "System    Propulsion",
    "Mass      8,300 kg, weighed",
    "At        x 5.000  y 0.000  z 1.000 m",
    "Shares    8,300 kg  Aft",
    "",
    "It newly replaces these parts, which counted for:",
    "  7,000 kg  Block (B), calculated",
    "    100 kg  Starter (S), guessed",
  ]
}

test "a long item's card has its shares in each revision" {
  earlier = "P,Pipe,Piping,,400,calculated,5,0,3,15,,"
  card = card_of("Pipe", "P,Pipe,Piping,,1600,calculated,5,0,3,25,,", earlier)
  expect card[7..9] == ["Shares    200 kg  Aft", "          200 kg  Fore"]
  expect card.last_items(2) == ["Shares      400 kg  Aft", "          1,200 kg  Fore"]
}

test "a card says why an item doesn't count in one revision" {
  expect card_of("Crane", crane_for_winch)[2] == "Earlier: not in the file"
  expect card_of("Winch", crane_for_winch).last() == "Today: not in the file"
  expect card_of("Block", trawler, engine_weighed)[2] == "Earlier: replaced by Engine (E), weighed"
  expect card_of("Rest of Engine", revised(trawler, ["E,Engine,Propulsion,,0,guessed,5,0,1,,,"]))
      .last()
    == "Today: counted only through its parts"
}

test "a newly replaced assembly is listed with what it counted for, and not its own figure" {
  today = revised(trawler, [
    "M,Module,Hull,,9000,weighed,5,0,1,,,",
    "E,Engine,Propulsion,M,8000,guessed,5,0,1,,,",
  ])
  expect card_of("Module", today).has("    900 kg  Rest of Engine (E), guessed")
}
