// What there is to say about one row, or one item, in words.
import ./estimate { Basis, Item }
import ./figures
import ./listing { Row }
import ./load { Vector }
import ./ship { Piece, Ship }
import ./space { Axis, Point }

// Says how much of the ship a row is, and how well that's known.
pub fn summary(ship: Ship, row: Row) -> Text {
  share = figures.percent(row.load.micrograms, ship.total.micrograms)
  known: Text = match row.subject {
    :group(_) => Basis.all
      .filter(basis => row.mix.micrograms(basis) > 0)
      .map(basis => ", {figures.percent(row.mix.micrograms(basis), row.mix.total())} {basis.name}")
      .join("")
    :item(at) => item_summary(ship, at, row.load.kg)
  }

  "{share} of the ship{known}"
}

fn item_summary(ship: Ship, at: Size, kg_here: Int) -> Text {
  item = ship.item(at)
  var text = ", {item.basis.name}"
  if kg_here != item.kg {
    text.add(", {kg_here.with_commas()} of its {item.kg.with_commas()} kg")
  }

  parts = ship.standings.count(standing => standing == :replaced(at))
  if parts > 0 { text.add(", replaces {parts.with_noun("part", "parts")}") }
  text
}

table direction(axis: Axis, is_positive: Bool) -> Str {
  :x | true  => "forward"
  :x | false => "aft"
  :y | true  => "port"
  :y | false => "starboard"
  :z | true  => "up"
  :z | false => "down"
}

// Half of the last place that's shown.
const least_shown_nanometers = 500

// This just fits in 80 columns if no figure has more than four digits.
pub fn shift_sentence(shift: Vector?) -> Text {
  known = shift else return "Without it there would be no mass left to balance"
  moves = movement(known) else return "Without it the ship's center moves less than 0.001 mm"
  "Without it the ship balances {moves}"
}

// Puts a movement into a sailor's words, or returns none if it's too small to show.
pub fn movement(shift: Vector) -> Text? {
  moves = Axis.all.filter(axis => shift.along(axis).abs() >= least_shown_nanometers).map(axis => {
    length = shift.along(axis)
    "{figures.millimeters(length.abs(), figures.places_for(length))} mm {direction(axis, length > 0)}"
  })

  if moves.is_empty() { none } else { moves.join(", ") }
}

// Returns the lines of the card for a counted item.
pub fn card(ship: Ship, at: Size) -> List<Text> {
  var lines = ["Id        {ship.item(at).id}"] + facts(ship, at)
  add_section(
    edit lines,
    "In these compartments:",
    shares(ship.pieces.filter(piece => piece.item == at)),
  )
  add_section(
    edit lines,
    "It replaces these parts, which aren't counted:",
    replaced_parts(ship, at),
  )
  add_section(
    edit lines,
    "It counts toward these unweighed assemblies, and a rest makes up each one:",
    assemblies_around(ship, at, with_rest: true),
  )
  add_section(
    edit lines,
    "It's in these unweighed assemblies, whose own figures aren't counted:",
    assemblies_around(ship, at, with_rest: false),
  )
  lines
}

// Returns the lines that give a counted item's system, mass, basis and position.
pub fn facts(ship: Ship, at: Size) -> List<Text> {
  item = ship.item(at)
  var lines: List<Text> = [
    "System    {item.system.join(" > ")}",
    "Mass      {item.kg.with_commas()} kg, {item.basis.name}",
  ]
  own_kg = ship.estimate.items[at].kg
  if ship.rests.has(at) {
    lines.push("Assembly  {own_kg.with_commas()} kg, by its own figure")
  }

  if item.bare_kg is some(kg) {
    lines.push("In file   {kg.with_commas()} kg, before the margin of {ship.estimate.margin}%")
  }

  if ship.rests.has(at) {
    lines.push("Parts     {(own_kg - item.kg).with_commas()} kg, counted separately")
  }

  if item.run.start == item.run.end {
    lines.push("At        {point_text(item.run.start)}")
  } else {
    lines.append(["From      {point_text(item.run.start)}", "To        {point_text(item.run.end)}"])
  }

  lines
}

pub fn shares(pieces: [Piece]) -> List<Entry> {
  pieces.map(piece => (piece.load.kg, piece.compartment.join(" > ")))
}

fn point_text(point: Point) -> Text {
  Axis.all.map(axis => "{axis.name} {figures.meters(point.along(axis) * 1_000_000, 3)}").join("  ")
    + " m"
}

// A mass, and what has it.
pub type Entry = (Int, Text)

pub fn add_section(edit lines: List<Text>, heading: Str, entries: [Entry]) {
  if entries.is_empty() { return }
  lines.append(["", heading])
  for line in aligned(entries) { lines.push("  {line}") }
}

pub fn aligned(entries: [Entry]) -> List<Text> {
  width = entries.map(((kg, _)) => kg.with_commas().size).max() else return []
  entries.map(((kg, label)) => "{kg.with_commas().pad_start(width)} kg  {label}")
}

pub fn label_of(item: Item) -> Text { "{item.name} ({item.id}), {item.basis.name}" }

fn replaced_parts(ship: Ship, assembly: Size) -> List<Entry> {
  var entries = List<Entry>()
  for at, part in ship.estimate.items {
    if ship.standings[at] != :replaced(assembly) { continue }
    var label = label_of(part)
    if part.assembly is some(parent) and parent != assembly {
      label.add(", in {ship.estimate.items[parent].id}")
    }

    entries.push((part.kg, label))
  }

  entries
}

fn assemblies_around(ship: Ship, part: Size, with_rest: Bool) -> List<Entry> {
  var entries = List<Entry>(), at = part
  while ship.estimate.items[at].assembly is some(assembly) {
    at = assembly
    if ship.rests.has(at) != with_rest { continue }

    // A figure that isn't counted has no margin.
    item = ship.estimate.items[at]
    entries.push((if with_rest { item.kg } else { item.written_kg() }, label_of(item)))
  }

  entries
}
