// The screens of a ship that has an earlier revision.
import ./browser { Browser }
import ./fixtures {
  browser_of, crane_for_winch, engine_weighed, hull, revised, trawler, winch_moved,
}
import ./screens { card_after, down, frame_after, left, lines_after, lines_of }

fn since_trawler(today: Str) -> Browser { browser_of(today, earlier: trawler) }

test "c shows the changes, and the whole ship's on the second line" {
  lines = lines_after("c", since_trawler(crane_for_winch))
  expect lines[0] == lines_after("", since_trawler(crane_for_winch))[0]
  expect lines[1] == "Change +1,000 kg LCG +231.7 TCG +59.41 VCG +49.90 mm"
  expect lines[3..8] == [
    "Changes by system ranked by pull",
    "Effect on ship, mm",
    "Name kg Status LCG TCG VCG",
    "▸ Deck +1,000 2 items +231.7 +59.4 +49.9",
    "",
  ]
  expect lines.has("Total +1,000 2 items +231.7 +59.4 +49.9")
  expect lines[21..23] == [
    "Deck: adds 1,000 kg, from 2 items",
    "It moves the ship's center 231.7 mm forward, 59.41 mm port, 49.90 mm up",
  ]
}

test "c inside a group shows that group in the other table" {
  expect lines_after("c\r", since_trawler(crane_for_winch))[6..8]
    == ["Crane +3,000 new +398.0 +59.4 +90.3", "Winch -2,000 gone -166.3 0.0 -40.4"]

  lines = lines_after("c\rc", since_trawler(crane_for_winch))
  expect lines[3] == "By system > Deck ranked by pull" and lines[7] == ""
  expect lines[6].starts_with("Crane 3,000 guessed 25.00 2.00 5.00")
}

test "c keeps the view, the place, the filter, the ranking and the list of items" {
  expect lines_after("cv\rgri", since_trawler(winch_moved))[3]
    == "Changes by compartment > Fore guesses only 1 item by LCG shift"
  expect lines_after("cv\rgric", since_trawler(winch_moved))[3]
    == "By compartment > Fore guesses only 0 items by LCG shift"
}

test "a system that's gone has nothing to show in the ordinary table, and Left leaves it" {
  expect lines_after("c\rc", since_trawler(winch_moved)).has("Nothing to show here.")
  expect lines_after("c\rc{left}", since_trawler(winch_moved))
    == lines_after("", since_trawler(winch_moved))
}

test "the second line is the same under any filter and in any group" {
  expect lines_after("c{each("", "ig", "iffff", "\r", "v\r")}", since_trawler(engine_weighed))[1]
    == "Change +300 kg LCG -19.74 TCG 0.000 VCG -2.871 mm"
}

test "with no earlier mass, every effect is a dash" {
  lines = lines_after("ci", browser_of(trawler, earlier: ""))
  expect lines[1] == "Change +100,000 kg LCG - TCG - VCG - mm"
  expect lines[6..11].all(line => line.ends_with(" new - - -"))
  expect lines.has("Total +100,000 5 items - - -")
  expect lines[22] == "There's no effect to give, since one revision has no mass"
}

test "the line below the table says how an item has changed" {
  lines_below = [
    ("ci", crane_for_winch, trawler),
    ("ci{down}", crane_for_winch, trawler),
    ("ci", winch_moved, trawler),
    ("ci", engine_weighed, trawler),
    ("ci{down}", trawler, engine_weighed),
    ("ci", revised(trawler, ["E,Engine,Propulsion,,0,guessed,5,0,1,,,"]), trawler),
    ("ci", revised(engine_weighed, ["W,Winch,Deck,E,2000,guessed,20,0,4,,,"]), engine_weighed),
  ].map(((keys, today, earlier)) => lines_after(keys, browser_of(today, earlier))[21])

  expect lines_below == [
    "Crane: adds 3,000 kg, new in this revision",
    "Winch: takes away 2,000 kg, gone from this revision",
    "Winch: no net change in mass, differs in system and position",
    "Engine: adds 300 kg, differs in mass and basis, newly replaces 2 parts",
    "Block: adds 7,000 kg, didn't count before",
    "Rest of Engine: takes away 900 kg, now only its parts count",
    "Winch: takes away 2,000 kg, now replaced by Engine",
  ]
}

test "Enter opens a change's card, which fits on the screen, and c does nothing there" {
  screen = frame_after("ci\r", since_trawler(engine_weighed)).text()
  expect ["╭ Engine ─", "900 kg, guessed", "7,000 kg  Block", "100 kg  Starter"].all(
    text => screen.contains(text)
  )
  expect lines_after("ci\rc{left}", since_trawler(engine_weighed))
    == lines_after("ci", since_trawler(engine_weighed))
}

test "a pipe that's gone has a row and a card, even if today's file has no rows" {
  earlier = "P,Pipe,Piping,,400,calculated,5,0,3,25,,\n{hull}"
  expect lines_after("ci", browser_of(hull, earlier))[6..8]
    == ["Pipe -400 gone -13.27 0.00 -4.42", ""]

  card = card_after("ci", browser_of(hull, earlier))
  expect card.last_items(4) == ["Shares 100 kg Aft", "300 kg Fore", "", "Today: not in the file"]

  all_gone = browser_of("", earlier)
  expect lines_after("ci", all_gone)[6..9]
    == ["Hull -90,000 gone - - -", "Pipe -400 gone - - -", ""]
  expect card_after("ci{down}", all_gone) == card
}

test "a weighing takes away a long part and its margin in each compartment, as one item" {
  earlier =
    revised(hull, ["M,Module,Outfit,,0,guessed,5,0,1,,,", "P,Pipe,Piping,M,400,guessed,5,0,3,25,,"])
  browser = browser_of(revised(earlier, ["M,Module,Outfit,,450,weighed,5,0,1,,,"]), earlier, 10)
  lines = lines_after("cv", browser)
  expect lines[6].starts_with("▸ Aft +340 1 item -29.41 ")
  expect lines[7].starts_with("▸ Fore -330 1 item -20.01 ")
  expect lines[19].starts_with("Total +10 1 item -49.42 ")

  guesses = lines_after("cvg", browser)
  expect guesses[6].starts_with("▸ Fore -330 ") and guesses[7].starts_with("▸ Aft -110 ")
  expect guesses[19].starts_with("Total -440 ")
}

test "two revisions that are the same have no change to show" {
  lines = lines_after("c", browser_of(hull, earlier: hull))
  expect lines[1] == "Change 0 kg LCG 0.000 TCG 0.000 VCG 0.000 mm"
  expect lines[6] == "Nothing to show here." and lines[19].starts_with("Total 0 0 items ")
}

test "without an earlier revision, c does nothing and isn't offered" {
  lines = lines_after("{down}c", browser_of(trawler))
  expect lines == lines_after(down, browser_of(trawler))
  expect lines[23] == "enter open left back v view i items r rank g guesses f filter q quit"
}

test "the ordinary table is the same with an earlier revision" {
  (keys, width) = (each("", "v\r", "ig"), each(80, 85, 86, 120))
  expect lines_of(frame_after("cc{keys}", since_trawler(winch_moved), width))[..23]
    == lines_of(frame_after(keys, browser_of(winch_moved), width))[..23]
}

test "the help has every key on one line from 80 columns" {
  keys = each("", "c")
  expect lines_after(keys, since_trawler(winch_moved), width: each(80, 85))[23]
    == "enter open left back v view i list r rank g guess f filter c diff q quit"
  expect lines_after(keys, since_trawler(winch_moved), width: 86)[23]
    == "enter open left back v view i items r rank g guesses f filter c changes q quit"
}

// Returns the headings and the first row.
fn crane_at(width: Int) -> List<Text> {
  lines_after("ci", since_trawler(crane_for_winch), width)[5..7]
}

test "a narrow table gives up the status, then decimals, and then columns" {
  expect crane_at(50) == ["Name kg Status LCG TCG VCG", "Crane +3,000 new +398.0 +59.4 +90.3"]
  expect crane_at(49) == ["Name kg LCG TCG VCG", "Crane +3,000 +398.0 +59.4 +90.3"]
  expect crane_at(40) == ["Name kg LCG TCG VCG", "Crane +3,000 +398 +59 +90"]
  expect crane_at(34) == ["Name kg LCG VCG", "Crane +3,000 +398 +90"]
  expect crane_at(30) == ["Name kg VCG", "Crane +3,000 +90.3"]
  expect crane_at(24) == ["Name kg", "Crane +3,000"]
}

test "names get the room that the centers had" {
  today = revised(trawler, ["W,{"n".repeat(100)},Deck,,9000,guessed,20,0,4,,,"])
  width = each(80, 100, 140)
  [ordinary, changed] = ["girrrr", "cgirrrr"].map(keys => {
    lines_of(frame_after(keys, since_trawler(today), width))[6].count("nn")
  }) else panic("there are two")

  expect 2 * (changed - ordinary) >= 16
}

test "the longest effects that the files allow are shown whole, with their bars" {
  earlier = """
    A,Aft,S,,999999999999,guessed,-10000,-10000,-10000,,,
    F,Fore,S,,1,guessed,10000,10000,10000,,,
    """
  today = "F,Fore,S,,1,guessed,10000,10000,10000,,,"
  expect lines_after("ci", browser_of(today, earlier))[6]
    == "Aft -999,999,999,999 gone +20,000,000 +20,000,000 +20,000,000"

  halves = """
    A,Aft,S,,500000000000,guessed,-10000,0,0,,,
    F,Fore,S,,500000000000,guessed,10000,0,0,,,
    """
  expect lines_after("ci", browser_of("B,Bolt,S,,1,guessed,0,0,0,,,", halves), 160)[6]
    == "Aft -500,000,000,000 gone +5,000,000,000,000,000,000 0 0 {"━".repeat(16)}"
}
