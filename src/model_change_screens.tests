// Presses keys on generated revisions, and checks both tables and the cards of changes against the
// model.
import ./browser { Browser }
import ./change_details
import ./changes
import ./listing { Query }
import ./model { Line, Share, Sketch, whole_kg }
import ./model_cards { top_of_card }
import ./model_history { History, Plan, counted_of, refitted, tidied }
import ./model_screens { Place, Press, Presses, Width }
import ./screens { Screen, squeezed }

// It has room for every part to be both gone and new, even if the help for keys wraps.
const height = 44

// This goes by the two ships' centers, and not by any effect.
fn check_second_line(drawn: Str, history: History) {
  (earlier, today) = (history.earlier.shares(), history.today.shares())
  kg = whole_kg(today) - whole_kg(earlier)
  words = drawn.words().list()
  expect words[..3].join(" ") == "Change {if kg > 0 { "+" } else { "" }}{kg.with_commas()} kg"
  var moved: model.Triple? = none
  if (model.center_of(earlier), model.center_of(today)) is (some(before), some(after)) {
    moved = model.per_axis(axis => after[axis] - before[axis])
  }

  for axis, heading in ["LCG", "TCG", "VCG"] {
    expect words[3 + 2 * axis] == heading
    model_screens.check_length(words[4 + 2 * axis], moved, axis, is_shift: true)
  }
}

fn check_summary(drawn: Str, line: Line) {
  kg = whole_kg(line.shares)
  verb = if kg > 0 { "adds" } else { "takes away" }
  mass: Text = if kg == 0 { "no net change in mass" } else { "{verb} {kg.abs().with_commas()} kg" }
  expect drawn.starts_with("{line.name}: {mass}, ")
  if line.is_group {
    expect drawn.trim_end().ends_with(", from {line.status else ""}")
  }
}

fn check_rows(screen: [Str], history: History, place: Place) -> List<Line> {
  query = place.query
  if not place.is_on_changes {
    return model_screens.check_table(screen, history.today_shares(), query)
  }

  model_screens.check_rows(screen, history.lines(query), history.total(query), query.ranking)
}

fn check_around_table(screen: [Str], history: History, place: Place, ranked: [Line], width: Int) {
  model_screens.check_margin(screen, history.today)
  if width < model_screens.uncut_width { return }
  model_screens.check_place_line(screen[3], place, ranked.size)
  if not place.is_on_changes { return }
  check_second_line(screen[1], history)
  if ranked.get(place.selected) is some(line) {
    check_summary(screen[height - 3], line)
    model_screens.check_sentence(screen[height - 2], line.shift, no_mass: "has no mass")
  }
}

// The presses start from the table of changes.
fn check_changes(history: History, presses: [Press], width: Width) {
  model_screens.check_presses(
    Screen.new(Browser.new(history.today_ship(), history.earlier.ship()), width, height),
    [Press.changes] + presses,
    can_compare: true,
    check_listed: (screen, place) => check_rows(screen, history, place),
    check_others: (screen, place, ranked) => {
      check_around_table(screen, history, place, ranked, width)
    },
  )
}

test "whatever is pressed, both tables are the model's" (
  plan: Plan,
  presses: Presses,
  width: Width,
) {
  check_changes(each(plan, refitted()).history(), presses, each(width, 120))
}

test "a crowded ship's changes are right at every width, however long they are" {
  history = refitted(zoom: each(0, 3)).history()
  for width in 20..=140 { check_changes(history, [:items], width) }
}

test "a tour of a crowded ship's changes, under every filter and ranking" {
  presses = model_screens.tour(in_group: [:changes, :changes], on_card: :changes)
  check_changes(refitted().history(), presses, each(120, 48))
}

// Returns what a card says of a part in one revision, below its heading.
fn revision_lines(sketch: Sketch, changed: [Share], part: Int, is_in_file: Bool) -> List<Text> {
  counted = counted_of(sketch, part) else return []
  if not is_in_file { return [] }
  var shares = changed
    .filter(share => share.of.id == part)
    .map(share => "{share.whole_kg.abs().with_commas()} kg {share.room.join(" > ")}")
  shares[0] = "Shares {shares[0]}"
  top_of_card(sketch, counted)[1..] + shares
}

fn check_card(card: [Text], line: Line, history: History) {
  text = card.map(drawn => squeezed(drawn)).join("\n")
  sections = text.split_text("\n\n").map(section => section.lines().map(drawn => Text(drawn)))
  part = line.shares[0].of.id
  expect sections[0]
    == ["Id {if line.status == "gone" { "{part}" } else { history.id_today(part) }}"]
  expect sections[1][0].starts_with("Earlier: ") and sections[2][0].starts_with("Today: ")
  expect sections[1][1..]
    == revision_lines(history.earlier, history.taken_away, part, line.status != "new")
  expect sections[2][1..]
    == revision_lines(history.today, history.added, part, line.status != "gone")

  replaced = history.earlier.counted()
    .filter(counted => counted.id != part and history.heir_of(counted.id)?.name == line.name)
    .map(counted => {
      basis = history.earlier.parts[counted.id].basis
      "{counted.kg.with_commas()} kg {counted.name} ({counted.id}), {basis.name}"
    })

  expect sections[3..].flat_map(section => copy section[1..]).sorted() == replaced.sorted()
}

test "every card of a change agrees with the model" (plan: Plan, is_backward: Bool) {
  history = Plan { ..each(plan, refitted(), tidied()), is_backward }.history()
  compared = history.comparison()
  query = Query { is_flat: true }
  lines = history.lines(query)
  for row in changes.rows(query, compared) {
    :item(key) = row.subject else panic("the list only has items")
    line =
      lines.first_where(each => each.name == row.name(compared)) else panic("it's in the model")
    check_card(change_details.card(compared, key), line, history)
  }
}
