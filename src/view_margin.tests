// The screens of a ship whose guesses have a margin.
import extra/term_ui as ui
import ./browser { Browser }
import ./estimate { Percent }
import ./fixtures { drifter, revised, ship_of }
import ./model_screens { render, squeezed }

const winch_weighed = revised(drifter, ["W,Winch,Deck,,2100,weighed,20,0,4,,,"])

// Returns the screen's lines, with single spaces between their words.
fn lines_after(
  keys: Str,
  today: Str = drifter,
  earlier: Str? = none,
  margin: Percent = 10,
  width: Int = 80,
) -> List<Text> {
  var browser = Browser.new(ship_of(today, margin), earlier.map(rows => ship_of(rows, margin)))
  var session = ui.Session.new((width, 24))
  session.send_keys(keys)
  render(edit session, edit browser).text().lines().map(line => squeezed(line))
}

test "the figures go by the heavier masses, and the screen says so" {
  lines = lines_after("")
  expect lines[0] == "Whole ship 100,200 kg LCG 11.617 TCG 0.000 VCG 1.964 m"
  expect lines[2] == "── margin 10% {"─".repeat(66)}"
  expect lines.has("▸ Deck 2,200 100% 20.00 0.00 4.00 -188 0 -46")
  expect lines_after("gi")[22] == "Without it the ship balances 188.2 mm aft, 45.70 mm down"
}

test "a margin of 100 doubles a guess" {
  expect lines_after("", margin: 100)[..2] == [
    "Whole ship 102,000 kg LCG 11.765 TCG 0.000 VCG 2.000 m",
    "4% guessed 88% calculated 8% weighed",
  ]
}

test "with a margin of 0, the rule is plain" {
  expect lines_after(each("", "c"), earlier: drifter, margin: 0)[2] == "─".repeat(80)
}

test "weighing a guess takes away its margin too" {
  lines = lines_after("ci", winch_weighed, drifter)
  expect lines[2].contains(" margin 10% ")
  expect lines[6..8] == ["Winch -100 changed -8.375 0.000 -2.034", ""]
  expect lines_after("cig", winch_weighed, drifter)[6..8]
    == ["Winch -2,200 changed -184.2 0.0 -44.7", ""]
}

test "a margin isn't a change" {
  expect lines_after("ci", drifter, drifter).has("Nothing to show here.")
}

// It has no guesses, so its figures are the same with any margin.
test "nothing gives way to the margin, even beside the longest figures and names" {
  today = "A,{"n".repeat(99)},{"s".repeat(99)},,1000000000000,calculated,-10000,-10000,-10000,,,"
  earlier = "B,Bolt,S,,1,weighed,10000,10000,10000,,,"
  (keys, width) = (each("", "\rffi", "c", "c\rffi"), each(80, 81, 86, 140))
  var lines = lines_after(keys, today, earlier, 100, width)
  expect lines[2] == "── margin 100% {"─".repeat(width - 15)}"

  lines[2] = "─".repeat(width)
  expect lines == lines_after(keys, today, earlier, 0, width)
}

test "the margin is shown whole or not at all" {
  rule = lines_after("", margin: 100, width: each(1..80))[2]
  expect rule.contains("margin 100%") or not rule.contains("1")
}

// Returns the lines of the card that these keys open.
fn card_after(keys: Str, today: Str = drifter, earlier: Str? = none) -> List<Text> {
  lines_after("{keys}\r", today, earlier)
    .filter(line => line.starts_with("│"))
    .map(line => Text(line.trim_prefix("│").trim_suffix("│").trim()))
}

test "a guess's card gives the mass in the file too" {
  expect card_after("gi")[2..4]
    == ["Mass 2,200 kg, guessed", "In file 2,000 kg, before the margin of 10%"]
  expect card_after("gi", "L,Lamp,Lights,,4,guessed,5,0,1,,,")[2..4]
    == ["Mass 4 kg, guessed", "In file 4 kg, before the margin of 10%"]
}

test "a rest's card gives its assembly's mass in the file" {
  expect card_after(
    "gi",
    "E,Engine,D,,8000,guessed,5,0,1,,,\nB,Block,D,E,7000,weighed,5,0,1,,,",
  )[2..6]
    == [
      "Mass 1,800 kg, guessed",
      "Assembly 8,800 kg, by its own figure",
      "In file 8,000 kg, before the margin of 10%",
      "Parts 7,000 kg, counted separately",
    ]
}

test "a guess that doesn't count is on a card as it was written" {
  engine = card_after("iffff")
  expect engine.has("100 kg Starter (S), guessed") and not engine.any(line => line.contains("file"))
  expect card_after("i", "E,Engine,D,,8000,guessed,5,0,1,,,\nB,Block,D,E,9000,weighed,5,0,1,,,")
      .last()
    == "8,000 kg Engine (E), guessed"
}

test "a change's card gives the mass in each revision's file" {
  card = card_after("ci", revised(drifter, ["W,Winch,Deck,,3000,guessed,20,0,4,,,"]), drifter)
  expect card.filter(line => line.starts_with("Mass") or line.starts_with("In file")) == [
    "Mass 2,200 kg, guessed",
    "In file 2,000 kg, before the margin of 10%",
    "Mass 3,300 kg, guessed",
    "In file 3,000 kg, before the margin of 10%",
  ]
}
