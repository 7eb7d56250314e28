// Reads the two CSV files: the estimate's items, and the compartments.
import csv
import unicode
import ./estimate { Basis, Estimate, Item }
import ./layout { Layout, Room, Route }
import ./load { Kilograms, max_kg }
import ./space { Bounds, Millimeters, Point, Run, max_millimeters }

pub data Mistake { line: Size, message: Text }

// Even those that may be left blank have to be there. Otherwise a misspelled `part_of` would be
// ignored, and every part would be added to its assembly.
const item_columns: List<Text> = [
  "id", "name", "system", "part_of", "kg", "basis", "x", "y", "z", "x2", "y2", "z2",
]

const room_columns: List<Text> = [
  "compartment", "x_min", "x_max", "y_min", "y_max", "z_min", "z_max",
]

type Meters = Decimal(3)
type WholeNumber = Decimal(0)

pub fn text_of(file: [u8]) -> Str {
  if file.utf8() is some(text) { return text }
  at = file.split('\n').list().find_where(line => line.utf8() is none)
    else panic("no character has a line break inside it")
  fail Mistake { line: at + 1, message: "it isn't UTF-8 text" }
}

// One row of a file, with a cell for each name.
type Record { line: Size, names: [Text], cells: [Text] }

// The header is matched here, since `csv.named_reader` would refuse a blank row of another length.
fn for_each_record(text: Str, columns: [Text], handle: fn(Record) fails Mistake) {
  {
    var reader = csv.reader(text, ',')
    header: List<Text> = if next_row(edit reader) { reader.row } else { [] }
    refuse_joined_rows(header, reader.line, header.size)
    names = header.map(name => unicode.trim(name).lower_ascii())
    titled = names.filter(name => not name.is_empty())
    if Set.of(titled).size < titled.size {
      fail csv.ParseError { line: reader.line, kind: :duplicate_column }
    }

    if columns.first_where(column => not names.has(column)) is some(missing) {
      fail Mistake { line: reader.line, message: "there's no column called {missing}" }
    }

    while next_row(edit reader) {
      refuse_joined_rows(reader.row, reader.line, header.size)
      if reader.row.size != names.size {
        fail csv.ParseError { line: reader.line, kind: :wrong_cell_count }
      }

      handle(Record { line: reader.line, names, cells: reader.row })
    }
  } catch csv.ParseError(e) {
    fail Mistake { line: e.line, message: "{e.kind.message()}" }
  }
}

const line_breaks = ascii_set("\r\n")

fn has_line_break(cell: Str) -> Bool { cell.find_in(line_breaks) is not none }

// Goes to the next row that isn't blank, and returns false if there's none.
fn next_row(edit reader: csv.Reader) -> Bool {
  while reader.next() {
    if reader.row.any(cell => not cell.is_blank() or has_line_break(cell)) { return true }
  }

  false
}

// Quotes in two rows make one valid cell of all that's between them, which has the end of one row
// and the start of another. `width` is the number of cells in the header.
fn refuse_joined_rows(cells: [Text], line: Size, width: Int) {
  broken = cells.filter(cell => has_line_break(cell))
  if broken.any(cell => may_follow_ditto(cell) or cell.count(",") >= width - 1) {
    fail Mistake {
      line,
      message: "a stray quote or a ditto mark may have joined rows, starting with this one",
    }
  }
}

// A ditto mark is alone in its cell, so after any spaces comes a comma or the end of its line.
fn may_follow_ditto(text: Str) -> Bool {
  (spaces, rest) = unicode.split_prefix_where(text, char => char.is_space())
  has_line_break(spaces) or rest.starts_with(",")
}

fn Record.mistake(self, message: Text) -> Mistake { Mistake { line: @line, message } }

fn Record.cell(self, column: Str) -> Str {
  at = @names.find_where(name => name == column) else panic("the columns were checked")
  unicode.trim(@cells[at])
}

fn Record.misfit(self, column: Str, expected: Str) -> Mistake {
  cell = @cell(column)
  found = if cell.is_empty() { "blank" } else { "\"{cell}\"" }
  @mistake("{column} is {found}, but should be {expected}")
}

// A spreadsheet's cell may hold tabs and line breaks, which would break up the table's columns.
fn Record.one_line(self, column: Str) -> Text {
  unicode
    .split_where(@cell(column), char => char.is_space() or char.is_unsafe_to_print())
    .filter(word => not word.is_empty())
    .join(" ")
}

fn Record.text(self, column: Str) -> Text {
  text = @one_line(column)
  if text.is_empty() { fail @mistake("{column} is blank") }
  text
}

fn Record.route(self, column: Str) -> Route {
  route: Route = @text(column).split('>').map(name => Text(unicode.trim(name)))
  if route.any(name => name.is_empty()) { fail @misfit(column, "names with > between them") }
  route
}

fn Record.kilograms(self, column: Str) -> Kilograms {
  cell = @cell(column)
  if cell.cut_last('.').1 is some(end)
      and end.size == 3
      and end.bytes.all(byte => byte.is_digit()) {
    fail @mistake(
      "{column} is \"{cell}\", whose point may mark decimals or thousands. "
        + "Write the kilograms without a point"
    )
  }

  number = WholeNumber.read(cell) else fail @misfit(column, "a whole number")
  Kilograms.of(number.units) else fail @misfit(column, "from 0 to {max_kg.with_commas()}")
}

fn Record.coordinate(self, column: Str) -> Millimeters {
  number = @cell(column).to_float() else fail @misfit(column, "a number of meters")
  if Meters.from_float(number, :half_even) is some(meters)
      and Millimeters.of(meters.units) is some(found) {
    return found
  }

  fail @misfit(column, "within {(max_millimeters / 1000).with_commas()} meters of the origin")
}

fn Record.point(self, x: Str, y: Str, z: Str) -> Point {
  Point { x: @coordinate(x), y: @coordinate(y), z: @coordinate(z) }
}

pub fn read_layout(text: Str) -> Layout {
  var rooms = List<Room>()
  for_each_record(text, room_columns, record => {
    compartment = record.route("compartment")
    low = record.point("x_min", "y_min", "z_min")
    high = record.point("x_max", "y_max", "z_max")
    if not (low.x < high.x and low.y < high.y and low.z < high.z) {
      fail record.mistake("each minimum should be less than its maximum")
    }

    rooms.push(Room { compartment, bounds: Bounds { low, high } })
  })

  Layout { rooms }
}

// An item whose assembly is still only an id.
data Entry { line: Size, item: Item, part_of: Text }

fn Record.entry(self) -> Entry {
  // A pipe that runs along one axis only needs that coordinate of its far end.
  end = Point { x: @far("x"), y: @far("y"), z: @far("z") }
  item = Item {
    id: @text("id"),
    name: @text("name"),
    system: @route("system"),
    kg: @kilograms("kg"),
    basis: Basis.from_name(@cell("basis").lower_ascii())
      else fail @misfit("basis", "guessed, calculated or weighed"),
    run: Run { start: @point("x", "y", "z"), end },
  }

  Entry { line: @line, item, part_of: @one_line("part_of") }
}

fn Record.far(self, column: Str) -> Millimeters {
  if @cell("{column}2").is_empty() { @coordinate(column) } else { @coordinate("{column}2") }
}

// The items that were read, with each assembly before its parts, and the rows that they came from.
pub type Draft { items: List<Item>, entries: Map<Text, Entry> }

pub fn read_draft(text: Str) -> Draft {
  var entries = Map<Text, Entry>(), kg = 0
  for_each_record(text, item_columns, record => {
    entry = record.entry()
    if entries.get(entry.item.id) is some(earlier) {
      fail record.mistake("the id {entry.item.id} is already used on line {earlier.line}")
    }

    kg += entry.item.kg
    if kg > max_kg {
      fail record.mistake("the masses add up to more than {max_kg.with_commas()} kg")
    }

    entries[entry.item.id] = entry
  })

  Draft { items: link_assemblies(entries), entries }
}

// Refuses an assembly that's weighed at 0 kg. That's a step of its own, since it's looked for after
// every other mistake in both files.
pub fn Draft.estimate(take self) -> Estimate {
  weightless = @items
    .filter_map(item => item.assembly)
    .filter(at => @items[at].basis == :weighed and @items[at].kg == 0)
  if weightless.min_by(at => @entries[@items[at].id].line) is some(first) {
    id = @items[first].id
    fail Mistake {
      line: @entries[id].line,
      message: "{id} is weighed at 0 kg, which would take its parts off the ship. "
        + "Enter the mass that was weighed, or change its basis so that its parts count",
    }
  }

  // allow(slow-guard): it runs once, as the ship is loaded
  Estimate { items: take @items }
}

// Orders the items so that each assembly comes before its parts.
fn link_assemblies(entries: Map<Text, Entry>) -> List<Item> {
  var items = List<Item>(), waiting = Map<Text, List<Item>>()
  for _, entry in entries {
    if entry.part_of.is_empty() {
      items.push(entry.item)
    } else if entries.has(entry.part_of) {
      waiting.get_or_insert(entry.part_of, []).push(entry.item)
    } else {
      fail Mistake {
        line: entry.line,
        message: "part_of is {entry.part_of}, but no item has that id",
      }
    }
  }

  var at: Size = 0
  while at < items.size {
    if waiting.swap_remove(items[at].id) is some(parts) {
      for part in parts { items.push(Item { ..part, assembly: at }) }
    }

    at += 1
  }

  if waiting.keys().first() is some(id) { fail circle_above(id, entries) }
  items
}

// Going up from an assembly that was never reached leads round in a circle.
fn circle_above(start: Str, entries: Map<Text, Entry>) -> Mistake {
  var seen = Set<Text>(), id = Text(start)
  while not seen.has(id) {
    seen.add(id)
    id = entries[id].part_of
  }

  Mistake { line: entries[id].line, message: "following part_of from {id} leads back to {id}" }
}
