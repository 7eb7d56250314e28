// What the screen shows, and what each key does.
import unicode
import extra/term_ui as ui
import extra/tui { Run, Style }
import ./browser { Browser }
import ./comparison { Comparison }
import ./estimate { Basis, Percent }
import ./figures
import ./lines { Cursor }
import ./listing { Mix }
import ./load { Load, Vector }
import ./row_table
import ./tables { Description, Table }

const max_page_lines = 20

// The help for every key needs this many columns, unless its words are shortened.
const full_help_width = 86
const bold = Style { bold: true }
const flagged = Style { color: :yellow, reverse: true }

pub fn show(edit browser: Browser) {
  ui.with_size((width, height) => show_within(edit browser, width, height))
}

fn show_within(edit browser: Browser, width: Size, height: Size) {
  var cursor = Cursor.new(width, height)
  cursor.line(ship_line(browser.shown.ship.total))
  cursor.line(match browser.shown.kind() {
    :ordinary => mix_line(browser.ship_mix)
    :changes => change_line(browser.shown.compared())
  })

  margin = browser.shown.ship.estimate.margin
  if margin == 0 { cursor.separator() } else { cursor.line(margin_rule(margin, width)) }
  cursor.line(place_line(browser.shown, width))
  cursor.fill(() => row_table.show(edit browser, width))
  cursor.separator()
  for line in selection_lines(browser) { cursor.line(line) }
  ui.key_help()

  can_compare = browser.can_compare()
  (items, guesses, changes) = if can_compare and width < full_help_width {
    ("list", "guess", "diff")
  } else {
    ("items", "guesses", "changes")
  }

  if ui.is_pressed(:enter, help: "open") or ui.is_pressed(:right) { browser.descend() }
  if is_going_back() { browser.ascend() }
  if ui.is_pressed(:char('v'), help: "view") { browser.switch_way() }
  if ui.is_pressed(:char('i'), help: items) { browser.toggle_flat() }
  if ui.is_pressed(:char('r'), help: "rank") { browser.next_ranking() }
  if ui.is_pressed(:char('g'), help: guesses) { browser.toggle_guesses() }
  if ui.is_pressed(:char('f'), help: "filter") { browser.next_filter() }
  if can_compare and ui.is_pressed(:char('c'), help: changes) { browser.switch_table() }
  if ui.is_pressed(:char('q'), help: "quit") { ui.quit() }
  if browser.card is some(card) and page(card.title, card.lines.value, width) {
    browser.close_card()
  }
}

fn is_going_back() -> Bool {
  ui.is_pressed(:left, help: "back") or ui.is_pressed(:backspace) or ui.is_pressed(:escape)
}

// Shows some lines in front of the table, and returns true when the user has finished with them.
fn page(title: Str, body: [Text], width: Size) -> Bool {
  var is_done = false
  lines.dialog(title, width, min(body.size, max_page_lines) + 2, inside => {
    // The last column is for the scroll bar.
    ui.scroll_list("lines", body.size, at => lines.paragraph(body[at], inside - 1))
    is_done = is_going_back() or ui.is_pressed(:enter)
    if ui.is_pressed(:char('q'), help: "quit") { ui.quit() }
  })

  is_done
}

// They're blank if there are no rows, so that the table stays the same height.
fn selection_lines(browser: Browser) -> List<List<Run>> {
  Description { name, summary, sentence } =
    browser.shown.description(browser.selected) else return [[], []]
  [[Run { text: name, style: bold }, Run { text: ": {summary}" }], [Run { text: sentence }]]
}

fn center_text(center: Vector?) -> Text {
  known = center else return "no center of gravity"
  "LCG {figures.meters(known.x, 3)}  TCG {figures.meters(known.y, 3)}  VCG {figures.meters(known.z, 3)} m"
}

fn ship_line(total: Load) -> List<Run> {
  text = "Whole ship  {total.kg.with_commas()} kg   {center_text(total.center())}"
  [Run { text, style: bold }]
}

fn mix_line(mix: Mix) -> List<Run> {
  runs = Basis.all.map(basis => Run {
    text: "{figures.percent(mix.micrograms(basis), mix.total())} {basis.name}   ",
    style: row_table.basis_style(basis),
  })

  [Run { text: " ".repeat(12) }] + runs
}

fn effect_text(nanometers: i128?) -> Text {
  length = nanometers else return "-"
  figures.signed_millimeters(length, figures.places_for(length))
}

fn change_line(compared: Comparison) -> List<Run> {
  change = compared.today.ship.total.minus(compared.earlier.ship.total)
  effect = compared.effect(change)
  (x, y, z) = (effect_text(effect?.x), effect_text(effect?.y), effect_text(effect?.z))
  text = "Change      {figures.signed_kilograms(change.kg)} kg   LCG {x}  TCG {y}  VCG {z} mm"
  [Run { text, style: Style { color: :magenta, bold: true } }]
}

// The margin is named in the rule, since long figures or names can fill any other line.
fn margin_rule(margin: Percent, width: Int) -> List<Run> {
  label = " margin {margin}% "
  after = max(width - 2 - label.size, 0)
  [rule(2), Run { text: label, style: flagged }, rule(after)]
}

fn rule(length: Int) -> Run { Run { text: "─".repeat(length), style: Style { dim: true } } }

// A long route is cut at its start, so that the filter is never pushed off the screen.
fn place_line(shown: Table, width: Int) -> List<Run> {
  query = shown.query
  filter = if query.filter == :everything { "" } else { " {query.filter.title} " }
  heading = if shown.kind() == :changes { "Changes by" } else { "By" }
  route = (["{heading} {query.way.name}"] + query.route).join(" > ")
  listed = if query.is_flat { shown.size().with_noun("item", "items") } else { "ranked" }
  ranking = "{listed} by {query.ranking.title}"
  room = width - filter.size - ranking.size - 2
  [
    Run { text: unicode.pad_end(lines.cut_start(route, room), room + 1), style: bold },
    Run { text: filter, style: flagged },
    Run { text: " {ranking}" },
  ]
}
