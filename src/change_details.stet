// What there is to say about one change, in words.
import ./changes { Change }
import ./comparison { Comparison, Revision }
import ./details
import ./estimate { Item }
import ./load { Vector }
import ./ship { ItemKey, Piece }

// Says what a row does to the ship's mass, and why.
pub fn summary(compared: Comparison, row: Change) -> Text {
  kg = row.load.kg
  mass: Text = match kg.sign() {
    1 => "adds {kg.with_commas()} kg"
    -1 => "takes away {kg.abs().with_commas()} kg"
    else => "no net change in mass"
  }

  :item(key) = row.subject else return "{mass}, from {row.items_text()}"
  var text = "{mass}, {reason(compared, compared.id(key))}"
  parts = compared.newly_replaced(key).size
  if parts > 0 {
    text.add(", newly replaces {parts.with_noun("part", "parts")}")
  }

  text
}

fn reason(compared: Comparison, id: Str) -> Text {
  if compared.earlier.position(id) is none { return "new in this revision" }
  at = compared.today.position(id) else return "gone from this revision"
  before = compared.earlier.counted(id) else return "didn't count before"
  if compared.today.counted(id) is some(after) { return "differs in {differences(before, after)}" }
  ship = compared.today.ship
  if ship.standings[at] is :replaced(by) {
    "now replaced by {ship.item(by).name}"
  } else {
    "now only its parts count"
  }
}

fn differences(before: Item, after: Item) -> Text {
  var words = List<Text>()
  if before.kg != after.kg { words.push("mass") }
  if before.basis != after.basis { words.push("basis") }
  if before.system != after.system { words.push("system") }
  if before.run != after.run { words.push("position") }
  last = words.pop() else panic("an unchanged item has no row")
  if words.is_empty() { last } else { "{words.join(", ")} and {last}" }
}

pub fn effect_sentence(effect: Vector?) -> Text {
  known = effect else return "There's no effect to give, since one revision has no mass"
  "It moves the ship's center {details.movement(known) else "less than 0.001 mm"}"
}

// Returns the lines of the card for an item that has changed.
pub fn card(compared: Comparison, key: ItemKey) -> List<Text> {
  id = compared.id(key)
  var lines: List<Text> = ["Id        {id}"]
  lines.append(revision_lines("Earlier", compared.earlier, id, at => compared.taken_away_for(at)))
  lines.append(revision_lines("Today", compared.today, id, at => compared.added_for(at)))
  parts: List<details.Entry> = compared.newly_replaced(key).map(at => {
    part = compared.earlier.ship.item(at)
    (part.kg, details.label_of(part))
  })

  details.add_section(edit lines, "It newly replaces these parts, which counted for:", parts)
  lines
}

// The shares are those of the table of changes, whose odd kilograms may not be the ship's.
fn revision_lines(
  heading: Str,
  revision: Revision,
  id: Str,
  pieces_of: fn(Size) -> List<Piece>,
) -> List<Text> {
  ship = revision.ship.value
  at = revision.position(id) else return ["", "{heading}: not in the file"]
  if ship.standings[at] is :replaced(by) {
    return ["", "{heading}: replaced by {details.label_of(ship.item(by))}"]
  }

  item = revision.counted(id) else return ["", "{heading}: counted only through its parts"]
  var lines = ["", "{heading}: {item.name}"] + details.facts(ship, at)
  for index, share in details.aligned(details.shares(pieces_of(at))) {
    lines.push("{if index == 0 { "Shares    " } else { "          " }}{share}")
  }

  lines
}
