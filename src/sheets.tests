import ./fixtures { item_header, point, room_header, ship_of, valves }
import ./ship { Ship }

fn refusal(rows: Str, header: Str = item_header) -> Text {
  _ = read_draft("{header}{rows}").estimate() catch e { return "{e.line}: {e.message}" }
  "accepted"
}

test "an item is read with its system, its basis and both of its ends" {
  expect read_draft(
    "{item_header}P1,\"Pipe, 50 mm\",Fuel > F/O transfer,,120,guessed,1,-2,3,9,,4\n"
  ).estimate().items
    == [
      Item {
        id: "P1",
        name: "Pipe, 50 mm",
        system: ["Fuel", "F/O transfer"],
        kg: 120,
        basis: :guessed,
        run: Run { start: point(1, -2, 3), end: point(9, -2, 4) },
      },
    ]
}

test "a spreadsheet's export is read as it comes" {
  text = "\u{feff}Z2,Y2,X2,Z,Y,X, Basis ,KG,Part_Of,System,Name,ID,Remark,,\r\n"
    + ",,,0.0004,-1.23456,1e1, Weighed ,12.0,,Hull,Keel,1,checked,,\r\n,,,,,,,,,,,,,,\r\n"
  [item] = read_draft(text).estimate().items else panic("there's one item")
  expect item.kg == 12 and item.basis == :weighed
  expect item.run == Run.at(Point { x: 10_000, y: -1235, z: 0 })
}

test "tabs, line breaks and escapes in a name become single spaces" {
  row = "A,\"Fire\r\n  main\t\x1b[31m\",Sea  water,,1,guessed,0,0,0,,,"
  [item] = read_draft("{item_header}{row}").estimate().items else panic("there's one item")
  expect item.name == "Fire main [31m" and item.system == ["Sea water"]
}

test "a part may be listed before its assembly" {
  rows = "C,c,S,B,1,guessed,0,0,0,,,\nB,b,S,A,1,guessed,0,0,0,,,\nA,a,S,,1,weighed,0,0,0,,,\n"
  expect read_draft("{item_header}{rows}").estimate().items.map(item => (item.id, item.assembly))
    == [("A", none), ("B", 0), ("C", 1)]
}

test "spaces inside an id and a part_of count as one, but case matters" {
  (id, part_of) = (each("A 1", "A \t 1"), each("A 1", "A  1", "\"A\r\n1\""))
  rows = "{id},a,S,,1,weighed,0,0,0,,,\nB,b,S,{part_of},1,guessed,0,0,0,,,\n"
  expect read_draft("{item_header}{rows}").estimate().items.map(item => (item.id, item.assembly))
    == [("A 1", none), ("B", 0)]
  expect refusal("{rows}A   1,a,S,,1,guessed,0,0,0,,,").ends_with("A 1 is already used on line 2")
  expect refusal("{rows}C,c,S,a 1,1,guessed,0,0,0,,,").ends_with("no item has that id")
}

test "a cell that doesn't fit is refused, with its line" {
  expect refusal("\nA,a,S,,0.4,guessed,0,0,0,,,") == `3: kg is "0.4", but should be a whole number`
  expect refusal("A,a,S,,,guessed,0,0,0,,,") == "2: kg is blank, but should be a whole number"
  expect refusal("A,a,S,,-1,guessed,0,0,0,,,")
    == `2: kg is "-1", but should be from 0 to 1,000,000,000,000`
  expect refusal("A,a,S,,1,hoped,0,0,0,,,")
    == `2: basis is "hoped", but should be guessed, calculated or weighed`
  expect refusal("A,a,S,,1,guessed,0,,0,,,") == "2: y is blank, but should be a number of meters"
  expect refusal("A,a,S,,1,guessed,0,0,0,,,top")
    == `2: z2 is "top", but should be a number of meters`
  expect refusal("A,a,S,,1,guessed,10000.001,0,0,,,")
    == `2: x is "10000.001", but should be within 10,000 meters of the origin`
  expect refusal("A,a,S,,1,guessed,{each("nan", "inf", "1e999")},0,0,,,").starts_with("2: x is")
  expect refusal("A,a,S >,,1,guessed,0,0,0,,,")
    == `2: system is "S >", but should be names with > between them`
  expect refusal("A, ,S,,1,guessed,0,0,0,,,") == "2: name is blank"
  expect refusal("A,a,S,,1,guessed,0,0,0").starts_with("2: ")
}

test "a misspelled column is refused" {
  expect refusal("", header: item_header.replace("part_of", "partof"))
    == "1: there's no column called part_of"
  expect refusal("", header: "") == "1: there's no column called id"
}

test "a no-break space around a heading is ignored, as it is around a cell" {
  row = "A,a,S,,1\u{a0},guessed,0,0,0,,,"
  expect refusal(row, header: item_header.replace("kg", "kg\u{a0}")) == "accepted"
  expect refusal("{row},7", header: item_header.replace("\n", ",kg\u{a0}\n"))
    == "1: two columns have the same name"
}

test "a blank row is passed over, however many cells it has" {
  blank = each("", "  ", ", ,", ",".repeat(20))
  text = "{blank}\n{item_header}{blank}\nA,a,S,,1,guessed,0,0,0,,,\n{blank}"
  expect read_draft(text).estimate().items.size == 1
  expect refusal("{blank}\nA,a,S,,,guessed,0,0,0,,,").starts_with("3: kg is blank")
}

test "a repeated column is refused, and so is a row with too few cells or too many" {
  expect refusal("", header: item_header.replace("\n", each(",kg\n", ", KG\n")))
    == "1: two columns have the same name"
  expect refusal("A,a,S,,1,guessed,0,0,0{each(",,", ",,,,")}")
    == "2: a row has a different number of cells than the header"
}

test "an id that's repeated or unknown is refused" {
  expect refusal("A,a,S,,1,guessed,0,0,0,,,\nA,a,S,,1,guessed,0,0,0,,,")
    == "3: the id A is already used on line 2"
  expect refusal("A,a,S,B,1,guessed,0,0,0,,,") == "2: part_of is B, but no item has that id"
}

test "an assembly that's inside itself is refused" {
  expect refusal("A,a,S,A,1,weighed,0,0,0,,,") == "2: following part_of from A leads back to A"
  rows = ["D,d,S,C", "C,c,S,B", "B,b,S,A", "A,a,S,B"].map(start => "{start},1,guessed,0,0,0,,,\n")
  expect refusal(rows.join("")) == "4: following part_of from B leads back to B"
}

test "the masses may add up to the limit and no more" {
  most = "A,a,S,,1000000000000,guessed,0,0,0,,,\n"
  expect refusal(most) == "accepted"
  expect refusal("{most}B,b,S,,1,guessed,0,0,0,,,")
    == "3: the masses add up to more than 1,000,000,000,000 kg"
}

// On each axis, one is flat and one is inside out.
const empty_boxes = [
  "9,9,0,1,0,1", "9,0,0,1,0,1", "0,1,1,1,0,1", "0,1,2,1,0,1", "0,1,0,1,1,1", "0,1,0,1,2,1",
]

test "compartments are read in order, and a box needs a volume" {
  expect read_layout("{room_header}Holds > No. 1,0,10,-4,4,1,5\n").rooms == [
    Room {
      compartment: ["Holds", "No. 1"],
      bounds: Bounds { low: point(0, -4, 1), high: point(10, 4, 5) },
    },
  ]
  expect read_layout("{room_header}Hold,{each(empty_boxes)}\n") fails Mistake {
    line: 2,
    message: "each minimum should be less than its maximum",
  }
}

test "no cells make a reader panic" (cells: [Text; 12]) {
  _ = refusal(cells.join(","))
  _ = read_layout("{room_header}{cells[..7].join(",")}") catch _ { return }
}

const hull = "H,Hull,Hull,,100000,calculated,10,0,2,,,"
const joined = "a stray quote or a ditto mark may have joined rows, starting with this one"

fn pumps_and_winches(second_system: Str, last_system: Str) -> List<Text> {
  [
    hull,
    "P1,Pump 1,Piping,,400,guessed,5,0,1,,,",
    "P2,Pump 2,{second_system},,500,guessed,6,0,1,,,",
    "W,Winch,Deck,,3000,weighed,7,0,4,,,",
    "C,Capstan,{last_system},,600,guessed,7,0,4,,,",
  ]
}

test "rows that two ditto marks have joined are refused, on the line of the first" {
  var rows = pumps_and_winches(`"`, `"`)
  if each(false, true) { _ = rows.remove(3) }
  newline = each("\n", "\r\n")
  expect refusal(rows.join(newline), header: item_header.replace("\n", newline)) == "4: {joined}"
  expect ship_of(pumps_and_winches("Piping", "Deck").join(newline)).total.kg == 104_500
}

// Three pumps, on lines 3 to 5, each with more cells after its position.
fn pumps_with(headings: Str, notes: [Str; 3]) -> Text {
  var text = "{item_header.trim()},{headings}\n{hull}{",".repeat(headings.count(",") + 1)}\n"
  for at, note in notes {
    text.add("P{at},Pump,Piping,,{400 + 100 * at},guessed,5,0,1,,,,{note}\n")
  }

  text
}

fn kg_in(text: Str) -> Int { read_draft(text).estimate().items.sum(item => item.kg) }

test "ditto marks are refused in a column that's ignored" {
  expect refusal(pumps_with("note", ["new", `"`, `"`]), header: "") == "4: {joined}"
}

test "a note with a line break may have fewer commas than the header, and any other may have more" {
  (eleven, twenty) = ("so,".repeat(11), "so,".repeat(20))
  expect kg_in(pumps_with("note", ["\"{eleven}\non\"", "\"{twenty}\"", ""])) == 101_500
  expect refusal(pumps_with("note", ["\"{eleven}\non,\"", "\"{twenty}\"", ""]), header: "")
    == "3: {joined}"
}

test "ditto marks are refused among the compartments" {
  rows = "Aft,0,10,-5,5,0,5\nFore,10,30,-5,5,0,5\n\",30,40,-5,5,0,5\n\",40,50,-5,5,0,5\n"
  expect read_layout("{room_header}{rows}") fails Mistake { line: 4, message: joined }
}

test "a CR by itself is a line break too" {
  expect refusal(pumps_and_winches(`"`, `"`)[2..].join("\r")) == "2: {joined}"
}

// The first two marks make a cell of one comma, so the cell with the line break is two short.
test "ditto marks are refused in three columns at once" {
  notes = ["yard,Ann,May", `",","`, `",","`]
  expect refusal(pumps_with("source,by,date", notes), header: "") == "4: {joined}"
}

test "real notes load even if their row has two lines with as many commas as the header" {
  note = "\"first\n{"so,".repeat(13)}on\""
  expect kg_in(pumps_with("source,by,date", ["\"yard, aft\",{note},", ",,", ",,"])) == 101_500
}

test "the valves load once their ditto marks are spelled out" {
  text = valves
    .replace(`Strainer,"`, "Strainer,Piping")
    .replace(`Gate valve 6",","`, `"Gate valve 6""",Piping,Brown`)
  total = Ship.new(read_draft(text).estimate(), Layout { rooms: [] }).total
  expect total.kg == 1500 and total.center()?.x == 12_133_333_333
}

test "a ditto mark is refused in a row that's short of cells" {
  rows = "A,\"{each("", " ")},Piping,,500,guessed,1,0,4\nB,\",Piping,,700,guessed,1,0,4,,,"
  expect refusal(rows) == "2: {joined}"
}

fn hull_with_note(note: Str) -> Text {
  "{item_header.trim()},note\nH,Hull,Hull,,90000,calculated,12,0,2,,,,\"{note}\"\n"
}

test "a note may have a line break or begin with a comma, but can't begin with a line break" {
  expect kg_in(hull_with_note(each("Dry, unpainted\nSee drawing 4", ", see drawing 4"))) == 90_000
  expect refusal(hull_with_note("\nSee drawing 4"), header: "") == "2: {joined}"
}

test "two ditto marks are refused even if their rows have nothing else" {
  expect refusal("{hull}\n,,\"\n\",,") == "3: {joined}"
  expect refusal("", header: "\"\n\"") == "1: {joined}"
}

const engine = "E,Engine,Propulsion,,0,weighed,5,0,1,,,"
const block = "B,Block,Propulsion,E,7000,calculated,5,0,1,,,"

const weightless = "E is weighed at 0 kg, which would take its parts off the ship. "
  + "Enter the mass that was weighed, or change its basis so that its parts count"

test "an assembly that's weighed at 0 kg is refused, on its own line" {
  part = block.replace("7000", each("7000", "0"))
  expect refusal("{hull}\n{engine}\n{part}") == "3: {weightless}"
  expect refusal("{hull}\n{part}\n{engine}") == "4: {weightless}"
}

test "an assembly that's weighed at 0 kg is refused inside another weighed one" {
  module = "M,Module,Propulsion,,9000,weighed,5,0,1,,,"
  expect refusal("{hull}\n{engine.replace(",,0,", ",M,0,")}\n{block}\n{module}")
    == "3: {weightless}"
}

test "an assembly may be 0 kg unless it's weighed, and a weighed item if it has no parts" {
  expect ship_of("{hull}\n{engine.replace("weighed", "calculated")}\n{block}").total.kg == 107_000
  expect ship_of("{hull}\n{engine}").total.kg == 100_000
}

test "a weighed assembly still replaces weighed parts that come to more" {
  rows = [hull, engine.replace(",,0,", ",,6990,"), block.replace("calculated", "weighed")]
  expect ship_of(rows.join("\n")).total.kg == 106_990
}

test "any other mistake is reported before an assembly that's weighed at 0 kg" {
  cells = each("nothing,1", "X,1", ",heavy")
  expect refusal("{hull}\n{engine}\n{block}\nX,x,S,{cells},guessed,0,0,0,,,").starts_with("5: ")
}
