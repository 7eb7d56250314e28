// What the screen shows, and what each key does.
import unicode
import extra/term_ui as ui
import extra/tui { Run, Style }
import ./browser { Browser }
import ./comparison { Comparison }
import ./estimate { Basis, Percent }
import ./figures
import ./lines
import ./listing { Mix }
import ./load { Vector }
import ./row_table
import ./tables { Description }

const max_page_lines = 20

// The help for every key needs this many columns, unless its words are shortened.
const full_help_width = 86
const bold = Style { bold: true }
const flagged = Style { color: :yellow, reverse: true }

pub fn show(edit browser: Browser) {
  ui.with_size((width, height) => show_within(edit browser, width, height))
}

// A screen that's too short for everything gives the table one row, and ends where it runs out.
fn show_within(edit browser: Browser, width: Size, height: Size) {
  ship_line(browser, width, is_last: height == 1)
  match browser.shown.kind() {
    :ordinary => mix_line(browser.ship_mix, width, is_last: height == 2)
    :changes => change_line(browser.shown.compared(), width, is_last: height == 2)
  }

  margin_rule(browser.shown.ship.estimate.margin, width, is_last: height == 3)
  place_line(browser, width, is_last: height == 4)
  ui.column(height: :fill, () => row_table.show(edit browser, width))
  ui.separator()
  selection_lines(browser, width, rows_left: height - 6)
  ui.key_help()

  can_compare = browser.can_compare()
  (items, guesses, changes) = if can_compare and width < full_help_width {
    ("list", "guess", "diff")
  } else {
    ("items", "guesses", "changes")
  }

  if ui.is_pressed(:enter, help: "open") or ui.is_pressed(:right) { browser.descend() }
  if is_going_back() { browser.ascend() }
  if ui.is_pressed(:char('v'), help: "view") { browser.switch_way() }
  if ui.is_pressed(:char('i'), help: items) { browser.toggle_flat() }
  if ui.is_pressed(:char('r'), help: "rank") { browser.next_ranking() }
  if ui.is_pressed(:char('g'), help: guesses) { browser.toggle_guesses() }
  if ui.is_pressed(:char('f'), help: "filter") { browser.next_filter() }
  if can_compare and ui.is_pressed(:char('c'), help: changes) { browser.switch_table() }
  if ui.is_pressed(:char('q'), help: "quit") { ui.quit() }
  if browser.card is some(card) and page(card.title, card.lines.value, width) {
    browser.close_card()
  }
}

fn is_going_back() -> Bool {
  ui.is_pressed(:left, help: "back") or ui.is_pressed(:backspace) or ui.is_pressed(:escape)
}

// Shows some lines in front of the table, and returns true when the user has finished with them.
fn page(title: Str, body: [Text], width: Size) -> Bool {
  var is_done = false
  lines.dialog(title, width, min(body.size, max_page_lines) + 2, inside => {
    // The last column is for the scroll bar.
    ui.scroll_list("lines", body.size, at => lines.paragraph(body[at], inside - 1))
    is_done = is_going_back() or ui.is_pressed(:enter)
    if ui.is_pressed(:char('q'), help: "quit") { ui.quit() }
  })

  is_done
}

fn selection_lines(browser: Browser, width: Int, rows_left: Int) {
  ui.column(
    height: :fixed(2),
    () => if browser.shown.description(browser.selected)
        is some(Description { name, summary, sentence }) {
      runs = [Run { text: name, style: bold }, Run { text: ": {summary}" }]
      lines.show(runs, width, is_last: rows_left == 1)
      lines.label(sentence, width, is_last: rows_left == 2)
    },
  )
}

fn center_text(center: Vector?) -> Text {
  known = center else return "no center of gravity"
  "LCG {figures.meters(known.x, 3)}  TCG {figures.meters(known.y, 3)}  VCG {figures.meters(known.z, 3)} m"
}

fn ship_line(browser: Browser, width: Int, is_last: Bool) {
  total = browser.shown.ship.total
  lines.label(
    "Whole ship  {total.kg.with_commas()} kg   {center_text(total.center())}",
    width,
    bold,
    is_last,
  )
}

fn mix_line(mix: Mix, width: Int, is_last: Bool) {
  runs = Basis.all.map(basis => Run {
    text: "{figures.percent(mix.micrograms(basis), mix.total())} {basis.name}   ",
    style: row_table.basis_style(basis),
  })

  lines.show([Run { text: " ".repeat(12) }] + runs, width, is_last)
}

fn effect_text(nanometers: i128?) -> Text {
  length = nanometers else return "-"
  figures.signed_millimeters(length, figures.places_for(length))
}

fn change_line(compared: Comparison, width: Int, is_last: Bool) {
  change = compared.today.ship.total.minus(compared.earlier.ship.total)
  effect = compared.effect(change)
  (x, y, z) = (effect_text(effect?.x), effect_text(effect?.y), effect_text(effect?.z))
  lines.label(
    "Change      {figures.signed_kilograms(change.kg)} kg   LCG {x}  TCG {y}  VCG {z} mm",
    width,
    Style { color: :magenta, bold: true },
    is_last,
  )
}

// The margin is named in the rule, since long figures or names can fill any other line.
fn margin_rule(margin: Percent, width: Int, is_last: Bool) {
  if margin == 0 { return ui.separator() }
  label = " margin {margin}% "
  after = max(width - 2 - label.size, 0)
  lines.show([rule(2), Run { text: label, style: flagged }, rule(after)], width, is_last)
}

fn rule(length: Int) -> Run { Run { text: "─".repeat(length), style: Style { dim: true } } }

// A long route is cut at its start, so that the filter is never pushed off the screen.
fn place_line(browser: Browser, width: Int, is_last: Bool) {
  query = browser.query()
  filter = if query.filter == :everything { "" } else { " {query.filter.title} " }
  heading = if browser.shown.kind() == :changes { "Changes by" } else { "By" }
  route = (["{heading} {query.way.name}"] + query.route).join(" > ")
  listed = if query.is_flat { browser.shown.size().with_noun("item", "items") } else { "ranked" }
  ranking = "{listed} by {query.ranking.title}"
  room = width - filter.size - ranking.size - 2
  runs = [
    Run { text: unicode.pad_end(lines.cut_start(route, room), room + 1), style: bold },
    Run { text: filter, style: flagged },
    Run { text: " {ranking}" },
  ]
  lines.show(runs, width, is_last)
}
