// Checks that no number or unit is shown in part, on generated ships and screens of any size.
import unicode
import ./browser { Browser }
import ./estimate { Basis, Percent }
import ./figures { Places }
import ./fixtures { liner, rows_in, sample, sample_earlier, ship_of, total_in }
import ./load { Vector }
import ./screens { Screen, down, end, frame_after, lines_of }
import ./ship { Ship }
import ./space { Axis }

// An ellipsis stays with a number that it touches, so that `Cabin 1…` isn't taken for Cabin 1.
fn numbers_in(line: Str) -> List<Text> {
  unicode
    .split_where(line, char => not (char.is_digit() or "+-<>,./%…".contains("{char}")))
    .filter(word => word.bytes.any(byte => byte.is_digit()))
    .map(word => Text(word.trim_suffix(",")))
}

// Returns each number that's followed by a unit, or by the start of one, along with that.
fn quantities_in(line: Str) -> List<Text> {
  words = line.words().list()
  var quantities = List<Text>()
  for at in 1..words.size {
    unit = unicode.split_prefix_where(words[at], char => unicode.is_letter(char)).0
    if unit is "m" | "mm" | "k" | "kg" and numbers_in(words[at - 1]).last() is some(number) {
      quantities.push("{number} {unit}")
    }
  }

  quantities
}

fn figures_in(line: Str) -> List<Text> { numbers_in(line) + quantities_in(line) }

fn roundings(vector: Vector?, write: fn(i128, Places) -> Text) -> List<Text> {
  known = vector else return []
  Axis.all.flat_map(axis => List.filled_by(4, places => write(known.along(axis), places)))
}

// Returns the figures that there are to show: those on a screen with room for everything, those in
// the names and on the card, and the table's figures rounded to any number of places.
fn whole_figures(browser: Browser) -> Set<Text> {
  var uncovered = copy browser
  uncovered.close_card()
  var texts = lines_of(frame_after("", uncovered, width: 300))
  if browser.card is some(card) { texts.extend(card.lines.value) }
  match browser.shown.rows {
    :ordinary(rows, total) => for row in rows.value + [total] {
      texts.push(row.subject.name(browser.shown.ship.value))
      texts.append(roundings(row.center, figures.meters))
      texts.append(roundings(row.shift, figures.signed_millimeters))
    }
    :changes(rows, total) => for row in rows.value + [total] {
      texts.push(row.name(browser.shown.compared()))
      texts.append(roundings(row.effect, figures.signed_millimeters))
    }
  }

  Set.of(texts.flat_map(text => figures_in(text)).filter(figure => not figure.contains("…")))
}

fn check_numbers(
  take ship: Ship,
  keys: Str,
  widths: [Int],
  height: Int,
  take earlier: Ship? = none,
) {
  var screen = Screen.new(Browser.new(ship, earlier))
  _ = screen.draw(keys)
  whole = whole_figures(screen.browser)
  for width in widths {
    screen.session.resize((width, height))
    lines = lines_of(screen.draw())
    expect lines.filter(line => figures_in(line).any(figure => not whole.has(figure))) == []
  }
}

test "no number is cut short among a large ship's cabins, from 40 to 79 columns" {
  // The cabins with the longest numbers are at the end.
  check_numbers(liner(), each("{down}\r", "{down}\r{end}"), List.filled_by(40, at => 40 + at), 24)
}

table Name | text: Str {
  plain    | "Mast"
  numbered | "Cabin 1000"
  sized    | "1250.5 mm hose with a 3/4 inch coupling for frames 117-123 on deck 10"
  unspaced | "Pump(10456)Motor(20567)Bearing(30678)Seal(40789)"
  wide     | "客室1024号"
}

test "no number is cut on a card or in its title, at any width" {
  name = each(Name.all).text
  ship = ship_of("1234567,{name},{name},,987654321,guessed,-1234.567,0,1,,,")
  check_numbers(ship, "i\r", List.filled_by(81, width => width), 40)
}

table Press | keys: Str {
  open      | "\r"
  down      | down
  way       | "v"
  items     | "i"
  filter    | "f"
}

// Dividing by a power of ten makes a figure as likely to be short as long.
type Shortening = Int where 0 <= it <= 10
type Kilograms = Int where 0 <= it <= 100_000_000_000
type Millimeters = Int where -10_000_000 <= it <= 10_000_000
type Position = (Millimeters, Shortening)

data Part {
  name: Name,
  system: Name,
  kg: (Kilograms, Shortening),
  basis: Basis,
  at: [Position; 3],
  is_in_previous: Bool,
}

type Parts = List<Part> where it.size <= 8
type Presses = List<Press> where it.size <= 5
type Width = Int where 0 <= it <= 140
type Height = Int where 0 <= it <= 26

fn ship_with(parts: [Part], margin: Percent = 0) -> Ship {
  var rows = "", may_be_in_previous = false
  for at, part in parts {
    assembly: Text = if may_be_in_previous and part.is_in_previous { "233-{at - 1}" } else { "" }
    kg = part.kg.0 / 10.pow(part.kg.1)
    position = part.at.map(((length, power)) => "{length / 10.pow(power / 2)}e-3").join(",")
    rows.add("233-{at},{part.name.text},{part.system.text},{assembly},{kg},{part.basis.name},")
    rows.add("{position},,,\n")

    // An assembly that's weighed at 0 kg would be refused.
    may_be_in_previous = part.basis != :weighed or kg > 0
  }

  ship_of(rows, margin)
}

test "no number is shown in part, whatever the ship, the keys and the screen" (
  parts: Parts,
  presses: Presses,
  widths: [Width; 4],
  height: Height,
) {
  check_numbers(ship_with(parts), presses.map(press => press.keys).join(""), widths, height)
}

test "no number is shown in part on a card or beside it" (
  parts: Parts,
  widths: [Width; 4],
  height: Height,
) {
  check_numbers(ship_with(parts), each("i\r", "i\r{end}"), widths, height)
}

test "no number is shown in part among the changes, or on their cards" (
  revisions: (Parts, Parts),
  presses: Presses,
  widths: [Width; 4],
  height: Height,
) {
  keys = each(presses.map(press => press.keys).join(""), "i\r")
  check_numbers(ship_with(revisions.0), "c{keys}", widths, height, ship_with(revisions.1))
}

test "the ellipsis that ends a short screen doesn't touch the margin" {
  check_numbers(ship_with([], each(1, 10, 100)), "", List.filled_by(20, width => width), 3)
}

fn last_line(take today: Ship, take earlier: Ship, keys: Str, width: Int, height: Int) -> Text {
  lines_of(frame_after(keys, Browser.new(today, earlier), width, height))[height - 1]
}

test "the ellipsis that ends a short screen doesn't cut a unit" {
  expect last_line(sample(), sample(sample_earlier), "c", 61, 2)
    == "Change      +5,350 kg   LCG -71.56  TCG +51.38  VCG +96.55 ……"
}

fn last_line_of_sample(height: Int) -> Text {
  last_line(sample(percent: 10), sample(sample_earlier, 10), "ci", 80, height)
}

test "a short screen ends where it runs out, with an ellipsis in its last cell" {
  (height, start) = each(
    (1, "Whole ship  253,160 kg   LCG 20.084  TCG -0.038  VCG 3.218 m"),
    (2, "Change      +4,130 kg   LCG -59.34  TCG +51.68  VCG +87.56 mm"),
    (3, "── margin 10% ──"),
    (4, "Changes by system"),
    (7, "Deck crane: adds 4,840 kg, new in this revision"),
    (8, "It moves the ship's center 136.6 mm aft, 66.72 mm port, 81.62 mm up"),
  )
  line = last_line_of_sample(height)
  expect line.starts_with(start) and line.ends_with("…") and line.char_count() == 80
}

test "a screen of nine rows has room for the help" {
  line = last_line_of_sample(9)
  expect line.starts_with("enter open") and not line.contains("…")
}

const loose_pump = """
  H,Hull,Hull,,90000,calculated,12,0,2,,,
  M,Module 150,Hull,,500,weighed,1,0,1,,,
  P,Pump,Hull,,90,guessed,1,0,1,,,
  """

const fitted_pump = loose_pump.replace("Pump,Hull,", "Pump,Hull,M")

test "the ellipsis that ends a short screen doesn't cut a number in a name" {
  expect last_line(ship_of(fitted_pump), ship_of(loose_pump), "ci", 50, 7)
    == "Pump: takes away 90 kg, now replaced by Module … …"
}

// A figure only meets the last cell at one or two widths, so this tries them all.
test "no number is shown in part on any short screen of the sample" {
  (keys, height) = (each("", "gi", "v\r", "c", "ci", "ci\r"), each(1..=13))
  widths = List.filled_by(101, width => width)
  check_numbers(sample(), keys, widths, height, sample(sample_earlier))
}

test "no number is shown in part on a short screen whose last line just fills it" (
  revisions: (Parts, Parts),
  margin: Percent,
  presses: Presses,
) {
  (keys, height) = (each("", "c") + presses.map(press => press.keys).join(""), each(1..=8))
  today = ship_with(revisions.0.first_items(5), margin)
  earlier = ship_with(revisions.1.first_items(5), margin)
  full =
    unicode.display_width(last_line(today, earlier, keys, 300, height).trim_suffix("…").trim_end())
  check_numbers(today, keys, [max(full - 1, 0), full, full + 1], height, earlier)
}

// Five parts stay within the limit on a file's masses, even if they're all doubled.
test "no number is shown in part with a margin" (
  parts: Parts,
  margin: Percent,
  widths: [Width; 4],
  height: Height,
) {
  check_numbers(ship_with(parts.first_items(5), margin), each("", "gi\r"), widths, height)
}

fn cells_in(line: Str) -> List<Text> {
  line.words()
    .filter(word => not word.chars.any(char => "━╸┃".contains("{char}")))
    .map(word => Text(word))
}

// Leaving every figure out would pass the tests above.
test "each row and the total have a figure under each heading" (
  parts: Parts,
  press: Press,
  width: Width,
) {
  var screen = Screen.new(Browser.new(ship_with(parts)), 20 + width, 30)
  _ = screen.draw(press.keys)
  screen.browser.close_card()
  lines = lines_of(screen.draw())
  browser = screen.browser
  headings = cells_in(lines[5]).filter(heading => heading != "Name" and heading != "Pull")
  expect headings.all(heading => ["kg", "Guessed", "LCG", "TCG", "VCG"].has(heading))
  if 20 + width >= 80 {
    expect headings[0] == "kg" and headings.last_items(3) == ["LCG", "TCG", "VCG"]
  }

  total = lines.first_where(line => line.starts_with("  Total")) else panic("there's a total")
  for at, row in rows_in(browser) + [total_in(browser)] {
    cells = cells_in(if at < rows_in(browser).size { lines[6 + at] } else { total })
    for column, cell in cells.last_items(headings.size) {
      expect match headings[column] {
        "kg" => cell == row.load.kg.with_commas()
        "Guessed" => cell.ends_with("%") or ["guessed", "calc.", "weighed"].has(cell)
        else => cell == "-" or cell.replace(",", "").to_float() is not none
      }
    }
  }
}
