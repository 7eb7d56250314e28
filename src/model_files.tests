// Writes generated ships as untidy files, and checks that each row is read, or else refused.
import random
import ./fixtures { item_header, room_header }
import ./model { Sketch }
import ./sheets { Mistake }
import ./space { Point }

const columns = headings_in(item_header)
const room_columns = headings_in(room_header)

fn headings_in(header: Str) -> List<Text> { header.trim().split(',').map(cell => Text(cell)) }

// `lines` has the line that each row starts on.
data File { text: Text, lines: List<Int> }

// Shuffles the rows and the columns, and adds blank rows, spaces and remarks with line breaks.
fn untidy(header: [Text], rows: [List<Text>], seed: u64) -> File {
  var rng = random.new(seed)
  var row_order = List.filled_by(rows.size, at => at), order = List.filled_by(header.size, at => at)
  rng.shuffle(edit row_order)
  rng.shuffle(edit order)
  newline = ["\n", "\r\n"][rng.below(2)]
  var text = "{order.map(at => header[at]).join(",")},remark{newline}"
  var lines = List.filled(rows.size, 0)
  for row in row_order {
    if rng.below(3) == 0 { text.add(",".repeat(rng.below(16)) + newline) }
    lines[row] = text.count("\n") + 1
    for at in order {
      text.add("{" ".repeat(rng.below(2))}{rows[row][at]}{" ".repeat(rng.below(2))},")
    }

    text.add("\"{"see, below{newline}".repeat(rng.below(3))}\"{newline}")
  }

  File { text, lines }
}

fn cells_of(rows: [Text]) -> List<List<Text>> {
  rows.map(row => row.split(',').map(cell => Text(cell)))
}

fn millimeters(point: Point) -> model.Triple { [F64(point.x), F64(point.y), F64(point.z)] }

test "every row is read as it was written, whatever the order" (sketch: Sketch, seed: u64) {
  items =
    sheets.read_draft(untidy(columns, cells_of(sketch.item_rows()), seed).text).estimate().items
  expect items.size == sketch.parts.size
  for id, part in sketch.parts {
    item = items.first_where(found => found.id == "{id}") else panic("part {id} is missing")
    expect item.name == model.name_of(id) and item.system == model.names(part.system)
    expect item.kg == part.kg and item.basis == part.basis
    expect (millimeters(item.run.start), millimeters(item.run.end)) == sketch.ends(part)
    expect item.assembly.map(at => items[at].id) == sketch.parent_of(id).map(parent => "{parent}")
  }
}

fn mistakes_for(column: Str) -> List<Text> {
  match column {
    "id" | "name" => [""]
    "system" | "compartment" => ["", ">", "a >", "> a", "a >> b"]
    "part_of" => ["nothing"]
    "kg" => ["", "-1", "0.5", "1 000", "12 kg", "1000000000001"]
    "basis" => ["", "guess", "weighed?"]
    "x2" | "y2" | "z2" => ["1 m", "-", "nan", "-10000.001", "10000.001"]
    else => ["", "1 m", "-", "nan", "-10000.001", "10000.001"]
  }
}

test "a mistake in any cell of an item is refused, with its line and its column" (seed: u64) {
  var rows = cells_of(model.crowded().item_rows())
  row = random.new(seed).below(rows.size)
  for at, column in columns {
    for mistake in mistakes_for(column) {
      right = replace(edit rows[row][at], mistake)
      file = untidy(columns, rows, seed)
      expect refusal(() => _ = sheets.read_draft(file.text).estimate())
        .starts_with("{file.lines[row]}: {column} is ")
      rows[row][at] = right
    }
  }
}

type Thousands = Int where 0 <= it <= 999
type Zeros = Int where 0 <= it <= 6

// Returns the mass that's read, or none if the file is refused.
fn mass_from(cell: Str) -> Int? {
  text = "{columns.join(",")}\nE,Engine,Drive,,\"{cell}\",weighed,5,0,1,,,"
  sheets.read_draft(text).estimate().items[0].kg catch _ { none }
}

test "a mass is never misread, however its thousands are marked" (groups: [Thousands; 3]) {
  kg = (groups[0] * 1000 + each(0, groups[1])) * 1000 + each(0, groups[2])
  for mass in [kg, kg / 1000] {
    for mark in [".", ",", " ", "'", "\u{a0}"] {
      read = mass_from(" {mass.with_commas().replace(",", mark)} ")
      expect read is none or read == mass
    }
  }
}

test "a mass may end in a point and any number of zeros but three" (kg: u32, zeros: Zeros) {
  expect mass_from("{kg}.{"0".repeat(zeros)}") == if zeros == 3 { none } else { some(Int(kg)) }
}

test "a mistake in any cell of a compartment is refused, with its line and its column" (seed: u64) {
  var rows = cells_of(["Aft,0,9,-4,4,0,5", "Hold,9,20,-4,4,0,5", "Peak,20,30,-2,2,1,5"])
  row = random.new(seed).below(rows.size)
  for at, column in room_columns {
    for mistake in mistakes_for(column) {
      right = replace(edit rows[row][at], mistake)
      file = untidy(room_columns, rows, seed)
      expect refusal(() => _ = sheets.read_layout(file.text))
        .starts_with("{file.lines[row]}: {column} is ")
      rows[row][at] = right
    }
  }
}

test "an id that's repeated anywhere is refused on its later line" (seed: u64, one: u8, other: u8) {
  var rows = cells_of(model.crowded().item_rows())
  original = Int(one) % rows.size
  var repeat = copy rows[Int(other) % rows.size]
  repeat[0] = rows[original][0]
  rows.push(repeat)
  file = untidy(columns, rows, seed)
  (first, second) = (file.lines[original], file.lines[rows.size - 1])
  expect refusal(() => _ = sheets.read_draft(file.text).estimate())
    == "{max(first, second)}: the id {original} is already used on line {min(first, second)}"
}

test "an assembly that's put inside any of its own parts is refused, on a line of the circle" (
  sketch: Sketch,
  seed: u64,
) {
  for assembly in 0..sketch.parts.size {
    for part in [assembly] + sketch.parts_in(assembly) {
      var rows = cells_of(sketch.item_rows())
      rows[assembly][3] = "{part}"
      file = untidy(columns, rows, seed)
      circle = ([assembly] + sketch.parts_in(assembly)).filter(
        id => id == part or sketch.parts_in(id).has(part)
      )
      expect circle
        .map(id => "{file.lines[id]}: following part_of from {id} leads back to {id}")
        .has(refusal(() => _ = sheets.read_draft(file.text).estimate()))
    }
  }
}

test "of the items that are weighed at 0 kg, the first in the file that has parts is refused" (
  drawn: Sketch,
  are_emptied: [Bool; 12],
  seed: u64,
) {
  sketch = each(drawn, model.crowded())
  var rows = cells_of(sketch.item_rows())
  emptied = List.filled_by(rows.size, id => id).filter(id => are_emptied[id])
  for id in emptied { (rows[id][4], rows[id][5]) = ("0", "weighed") }
  file = untidy(columns, rows, seed)
  outcome = refusal(() => _ = sheets.read_draft(file.text).estimate())
  assemblies = emptied.filter(id => not sketch.parts_in(id).is_empty())
  if assemblies.min_by(id => file.lines[id]) is some(first) {
    expect outcome.starts_with("{file.lines[first]}: {first} is weighed at 0 kg")
  } else {
    expect outcome == "accepted"
  }
}

fn refusal(read: fn() fails Mistake) -> Text {
  read() catch e { return "{e.line}: {e.message}" }
  "accepted"
}

type Sheet = items | compartments

// The header, and then five rows.
fn Sheet.cells(self) -> List<List<Text>> {
  if self == :items {
    return [columns] + cells_of(model.crowded().item_rows()[..5])
  }

  [room_columns] + cells_of(List.filled_by(5, at => "Hold {at},{at},{at + 1},-4,4,0,5"))
}

// Puts three ignored columns side by side, anywhere among the others. Returns the first of them.
fn add_notes(edit rows: List<List<Text>>, place: u8) -> Int {
  first = Int(place) % (rows[0].size + 1)
  for edit row in rows {
    for note in 0..3 { row.insert(first, "note {note}") }
  }

  first
}

table Newline | text: Str {
  lf          | "\n"
  crlf        | "\r\n"
}

// Returns how many rows were read, or else the mistake.
fn Sheet.outcome(self, rows: [List<Text>], newline: Newline) -> Text {
  text = rows.map(row => row.join(",") + newline.text).join("")
  {
    size = match self {
      :items => sheets.read_draft(text).estimate().items.size
      :compartments => sheets.read_layout(text).rooms.size
    }

    "{size} rows"
  } catch e {
    "{e.line}: {e.message}"
  }
}

fn joined_at(line: Int) -> Text {
  "{line}: a stray quote or a ditto mark may have joined rows, starting with this one"
}

test "no row is swallowed by quotes in any column of any two lines, the header's too" (
  sheet: Sheet,
  place: u8,
  newline: Newline,
  are_dittos: Bool,
) {
  var rows = sheet.cells()
  _ = add_notes(edit rows, place)
  for column in 0..rows[0].size {
    for last in 1..rows.size {
      for first in 0..last {
        var marked = copy rows
        marked[first][column] = if are_dittos { `"` } else { `"` + rows[first][column] }
        marked[last][column] = if are_dittos { `"` } else { rows[last][column] + `"` }
        expect sheet.outcome(marked, newline) == joined_at(first + 1)
      }
    }
  }
}

// Bit 0 is the first of the three ignored columns.
fn add_dittos(edit row: List<Text>, first: Int, bits: Int) {
  for at in 0..3 {
    if (bits >> at) % 2 == 1 { row[first + at] = `"` }
  }
}

test "no row is swallowed, however many ditto marks each of three rows has" (
  sheet: Sheet,
  place: u8,
  newline: Newline,
  has_quoted_name: Bool,
) {
  var rows = sheet.cells()
  if has_quoted_name { rows[2][0] = `"Pipe, 50 mm"` }
  first = add_notes(edit rows, place)
  for bits in 1..512 {
    var marked = copy rows
    for row in 0..3 { add_dittos(edit marked[2 + row], first, bits >> (3 * row)) }
    expect not sheet.outcome(marked, newline).ends_with(" rows")
  }
}

// What may happen to a cell of a file that's typed by hand.
type Slip = ditto(Padding) | inch_mark | quoted | left_out

table Padding | text: Str {
  nothing     | ""
  spaces      | "  "
  tab         | "\t"
  no_break    | "\u{a0}"
}

// This doesn't ask which cells are mistakes, only that a file which loads has every row.
test "no row is lost to a ditto mark, whatever else is wrong with the rows" (
  sheet: Sheet,
  place: u8,
  newline: Newline,
  padding: Padding,
  slips: [Slip?; 6],
) {
  var rows = sheet.cells()
  first = add_notes(edit rows, place)
  for at, slip in reverse slips {
    edit row = rows[2 + at / 3]
    column = first + at % 3
    match slip else continue {
      :ditto(after) => row[column] = `"` + after.text
      :inch_mark => row[column].add(`"`)
      :quoted => row[column] = `"Pipe, 50 mm"`
      :left_out => _ = row.remove(column)
    }
  }

  closing_mark = each(`"`, `6"`)
  for column in 0..rows[2].size {
    for closing in 0..rows[3].size {
      var marked = copy rows
      marked[2][column] = `"` + padding.text
      marked[3][closing] = closing_mark
      outcome = sheet.outcome(marked, newline)
      expect outcome == "5 rows" or not outcome.ends_with(" rows")
    }
  }
}

type Commas = Int where 0 <= it <= 16
type Breaks = Int where 0 <= it <= 2

fn note_with(commas: Commas, breaks: Breaks, newline: Newline, edit rng: random.Rng) -> Text {
  var pieces = List.filled(commas, Text(",")) + List.filled(breaks, Text(newline.text))
  pieces.append(["and", `""`, " "])
  rng.shuffle(edit pieces)
  pieces.join("")
}

test "a note with a line break loads unless it begins like a ditto mark or has too many commas" (
  sheet: Sheet,
  place: u8,
  newline: Newline,
  notes: [(Commas, Breaks); 3],
  seed: u64,
) {
  var rows = sheet.cells(), rng = random.new(seed), is_mistake = false
  (first, row) = (add_notes(edit rows, place), 1 + rng.below(5))
  header_commas = rows[0].join(",").count(",")
  start = each("see", "")
  for at, (commas, breaks) in notes {
    note = start + note_with(commas, breaks, newline, edit rng)
    rows[row][first + at] = "\"{note}\""
    is_ditto = [",", newline.text].any(edge => note.trim_prefix(" ").starts_with(edge))
    if breaks > 0 and (is_ditto or commas >= header_commas) { is_mistake = true }
  }

  expect sheet.outcome(rows, newline) == if is_mistake { joined_at(row + 1) } else { "5 rows" }
}
