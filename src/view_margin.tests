// The screens of a ship whose guesses have a margin.
import ./fixtures { browser_of, drifter, revised }
import ./screens { card_after, lines_after }

const winch_weighed = revised(drifter, ["W,Winch,Deck,,2100,weighed,20,0,4,,,"])

test "the figures go by the heavier masses, and the screen says so" {
  browser = browser_of(drifter, percent: 10)
  lines = lines_after("", browser)
  expect lines[0] == "Whole ship 100,200 kg LCG 11.617 TCG 0.000 VCG 1.964 m"
  expect lines[2] == "── margin 10% {"─".repeat(66)}"
  expect lines.has("▸ Deck 2,200 100% 20.00 0.00 4.00 -188 0 -46")
  expect lines_after("gi", browser)[22]
    == "Without it the ship balances 188.2 mm aft, 45.70 mm down"
}

test "a margin of 100 doubles a guess" {
  expect lines_after("", browser_of(drifter, percent: 100))[..2] == [
    "Whole ship 102,000 kg LCG 11.765 TCG 0.000 VCG 2.000 m",
    "4% guessed 88% calculated 8% weighed",
  ]
}

test "with a margin of 0, the rule is plain" {
  expect lines_after(each("", "c"), browser_of(drifter, drifter, 0))[2] == "─".repeat(80)
}

test "weighing a guess takes away its margin too" {
  browser = browser_of(winch_weighed, drifter, 10)
  lines = lines_after("ci", browser)
  expect lines[2].contains(" margin 10% ")
  expect lines[6..8] == ["Winch -100 changed -8.375 0.000 -2.034", ""]
  expect lines_after("cig", browser)[6..8] == ["Winch -2,200 changed -184.2 0.0 -44.7", ""]
}

test "a margin isn't a change" {
  expect lines_after("ci", browser_of(drifter, drifter, 10)).has("Nothing to show here.")
}

// It has no guesses, so its figures are the same with any margin.
test "nothing gives way to the margin, even beside the longest figures and names" {
  today = "A,{"n".repeat(99)},{"s".repeat(99)},,1000000000000,calculated,-10000,-10000,-10000,,,"
  earlier = "B,Bolt,S,,1,weighed,10000,10000,10000,,,"
  (keys, width) = (each("", "\rffi", "c", "c\rffi"), each(80, 81, 86, 140))
  var lines = lines_after(keys, browser_of(today, earlier, 100), width)
  expect lines[2] == "── margin 100% {"─".repeat(width - 15)}"

  lines[2] = "─".repeat(width)
  expect lines == lines_after(keys, browser_of(today, earlier, 0), width)
}

test "the margin is shown whole or not at all" {
  rule = lines_after("", browser_of(drifter, percent: 100), width: each(1..80))[2]
  expect rule.contains("margin 100%") or not rule.contains("1")
}

test "a guess's card gives the mass in the file too" {
  expect card_after("gi", browser_of(drifter, percent: 10))[2..4]
    == ["Mass 2,200 kg, guessed", "In file 2,000 kg, before the margin of 10%"]
  expect card_after("gi", browser_of("L,Lamp,Lights,,4,guessed,5,0,1,,,", percent: 10))[2..4]
    == ["Mass 4 kg, guessed", "In file 4 kg, before the margin of 10%"]
}

test "a rest's card gives its assembly's mass in the file" {
  rows = "E,Engine,D,,8000,guessed,5,0,1,,,\nB,Block,D,E,7000,weighed,5,0,1,,,"
  expect card_after("gi", browser_of(rows, percent: 10))[2..6] == [
    "Mass 1,800 kg, guessed",
    "Assembly 8,800 kg, by its own figure",
    "In file 8,000 kg, before the margin of 10%",
    "Parts 7,000 kg, counted separately",
  ]
}

test "a guess that doesn't count is on a card as it was written" {
  engine = card_after("iffff", browser_of(drifter, percent: 10))
  expect engine.has("100 kg Starter (S), guessed") and not engine.any(line => line.contains("file"))
  rows = "E,Engine,D,,8000,guessed,5,0,1,,,\nB,Block,D,E,9000,weighed,5,0,1,,,"
  expect card_after("i", browser_of(rows, percent: 10)).last() == "8,000 kg Engine (E), guessed"
}

test "a change's card gives the mass in each revision's file" {
  today = revised(drifter, ["W,Winch,Deck,,3000,guessed,20,0,4,,,"])
  card = card_after("ci", browser_of(today, drifter, 10))
  expect card.filter(line => line.starts_with("Mass") or line.starts_with("In file")) == [
    "Mass 2,200 kg, guessed",
    "In file 2,000 kg, before the margin of 10%",
    "Mass 3,300 kg, guessed",
    "In file 3,000 kg, before the margin of 10%",
  ]
}
