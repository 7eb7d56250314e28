// How numbers are written on the screen.

// How many digits follow the point.
pub type Places = Int where 0 <= it <= 3

// `unit` is in nanometers. A figure that rounds to zero has no sign.
fn decimal(nanometers: i128, unit: Int, places: Places, plus_sign: Str) -> Text {
  scale = 10.pow(places)
  rounded = nanometers.mul_div(scale, unit, :half_up) else panic("the unit is above the scale")
  sign = if rounded < 0 { "-" } else if rounded > 0 { plus_sign } else { "" }
  fraction = if places == 0 { "" } else { ".{Int(rounded.abs() % scale).zero_pad(places)}" }
  "{sign}{with_commas(rounded.abs() / scale)}{fraction}"
}

fn with_commas(whole: i128) -> Text {
  if whole < 1000 { return "{whole}" }
  "{with_commas(whole / 1000)},{Int(whole % 1000).zero_pad(3)}"
}

pub fn meters(nanometers: i128, places: Places) -> Text {
  decimal(nanometers, 1_000_000_000, places, "")
}

pub fn millimeters(nanometers: i128, places: Places) -> Text {
  decimal(nanometers, 1_000_000, places, "")
}

pub fn signed_millimeters(nanometers: i128, places: Places) -> Text {
  decimal(nanometers, 1_000_000, places, "+")
}

pub fn signed_kilograms(kg: Int) -> Text { "{if kg > 0 { "+" } else { "" }}{kg.with_commas()}" }

// Returns the places that give a number of millimeters about four digits.
pub fn places_for(nanometers: i128) -> Places {
  match nanometers.abs() / 1_000_000 {
    0..=9 => 3
    10..=99 => 2
    100..=999 => 1
    else => 0
  }
}

// Only none is 0% and only all is 100%, so that the last few guesses aren't rounded out of sight.
pub fn percent(part: i128, whole: i128) -> Text {
  require 0 <= part <= whole

  if part == 0 { return "0%" }
  if part == whole { return "100%" }
  match (part * 100).div_round(whole, :half_up) else never {
    0 => "<1%"
    100 => ">99%"
    rounded => "{rounded}%"
  }
}

test "lengths are rounded to their places" {
  expect meters(14_305_000_000, 2) == "14.31" and meters(-50_000_000, 3) == "-0.050"
  expect signed_millimeters(1_234_567_000, 0) == "+1,235" and millimeters(4500, 3) == "0.005"
}

test "a length can have more millimeters than an Int holds" {
  expect signed_millimeters(-20_000_000_000_000_000_007_000_000, 0) == "-20,000,000,000,000,000,007"
}

test "a figure that rounds to zero has no sign" {
  expect signed_millimeters(each(-400, 0, 400), 3) == "0.000"
}

test "smaller shifts get more places" {
  expect [0, -12_000_000, 999_000_000, 1_000_000_000].map(size => places_for(size)) == [3, 2, 1, 0]
}

test "a percentage doesn't round to none or all" {
  expect [0, 1, 335, 999, 1000].map(part => percent(part, 1000))
    == ["0%", "<1%", "34%", ">99%", "100%"]
  expect percent(0, 0) == "0%"
}
