// Checks the card of everything that counts on generated ships against the model.
import ./details
import ./model { Counted, Sketch, Triple }

fn meters_text(millimeters: F64) -> Text {
  size = millimeters.abs().to_int() else panic("it's in range")
  "{if millimeters < 0.0 { "-" } else { "" }}{(size / 1000).with_commas()}.{(size % 1000).zero_pad(3)}"
}

fn point_text(point: Triple) -> Text {
  "x {meters_text(point[0])} y {meters_text(point[1])} z {meters_text(point[2])} m"
}

// Only a figure that counts has a margin.
fn entry_for(sketch: Sketch, id: Int) -> Text {
  part = sketch.parts[id]
  kg = if sketch.counted().any(counted => counted.id == id) { sketch.figure(id) } else { part.kg }
  "{kg.with_commas()} kg {model.name_of(id)} ({id}), {part.basis.name}"
}

pub fn top_of_card(sketch: Sketch, counted: Counted) -> List<Text> {
  part = sketch.parts[counted.id]
  var lines: List<Text> = [
    "Id {counted.id}",
    "System {model.names(part.system).join(" > ")}",
    "Mass {counted.kg.with_commas()} kg, {part.basis.name}",
  ]
  if counted.is_rest {
    lines.push("Assembly {sketch.figure(counted.id).with_commas()} kg, by its own figure")
  }

  if part.basis == :guessed and sketch.percent() > 0 {
    lines.push("In file {part.kg.with_commas()} kg, before the margin of {sketch.percent()}%")
  }

  if counted.is_rest {
    inside = sketch.counted_in(counted.id).filter(inner => inner.id != counted.id)
    lines.push("Parts {inside.sum(inner => inner.kg).with_commas()} kg, counted separately")
  }

  (start, end) = sketch.ends(part)
  if start == end { return lines + ["At {point_text(start)}"] }
  lines + ["From {point_text(start)}", "To {point_text(end)}"]
}

fn replaced_by(sketch: Sketch, id: Int) -> List<Text> {
  if sketch.parts[id].basis != :weighed { return [] }
  sketch.parts_in(id).map(part => {
    parent = sketch.parent_of(part) else panic("it's in an assembly")
    if parent == id { entry_for(sketch, part) } else { "{entry_for(sketch, part)}, in {parent}" }
  })
}

// An assembly comes before its parts, so going backward finds the innermost first.
fn assemblies_around(sketch: Sketch, id: Int, with_rest: Bool) -> List<Text> {
  var entries = List<Text>()
  for assembly in reverse 0..id {
    has_rest = sketch.counted().any(counted => counted.id == assembly)
    if sketch.parts_in(assembly).has(id) and has_rest == with_rest {
      entries.push(entry_for(sketch, assembly))
    }
  }

  entries
}

// Returns the lines below the heading that starts with these words.
fn section(sections: [List<Text>], heading: Str) -> List<Text> {
  found = sections.first_where(lines => lines[0].starts_with(heading)) else return []
  expect found.size > 1
  found[1..]
}

fn check_cards(sketch: Sketch) {
  ship = sketch.ship()
  for counted in sketch.counted() {
    id = counted.id
    at = ship.estimate.items.find_where(item => item.id == "{id}") else panic("it was read")
    card = details.card(ship, at).map(line => line.words().list().join(" ")).join("\n")
    sections = card.split_text("\n\n").map(text => text.lines().map(line => Text(line)))
    expect sections[0] == top_of_card(sketch, counted)
    expect section(sections, "In these compartments")
      == sketch.shares()
        .filter(share => share.of.id == id)
        .map(share => "{share.whole_kg.with_commas()} kg {share.room.join(" > ")}")
    expect section(sections, "It replaces").sorted() == replaced_by(sketch, id).sorted()
    expect section(sections, "It counts toward") == assemblies_around(sketch, id, with_rest: true)
    expect section(sections, "It's in these") == assemblies_around(sketch, id, with_rest: false)
  }
}

test "every card agrees with the model" (sketch: Sketch) { check_cards(sketch) }

test "the cards of a crowded ship agree with the model" {
  check_cards(model.crowded(percent: each(0, 10)))
}
