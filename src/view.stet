// What the screen shows, and what each key does.
import unicode
import extra/term_ui as ui
import extra/tui { Run, Style }
import ./browser { Browser }
import ./details
import ./estimate { Basis }
import ./figures
import ./listing { Mix }
import ./load { Vector }
import ./row_table

const max_page_lines = 20
const bold = Style { bold: true }

pub fn show(edit browser: Browser) {
  ship_line(browser)
  mix_line(browser.ship_mix)
  ui.separator()
  place_line(browser)
  row_table.show(edit browser)
  ui.separator()
  selection_lines(browser)
  ui.key_help()

  if ui.is_pressed(:enter, help: "open") or ui.is_pressed(:right) { browser.descend() }
  if is_going_back() { browser.ascend() }
  if ui.is_pressed(:char('v'), help: "view") { browser.switch_way() }
  if ui.is_pressed(:char('i'), help: "items") { browser.toggle_flat() }
  if ui.is_pressed(:char('r'), help: "rank") { browser.next_ranking() }
  if ui.is_pressed(:char('g'), help: "guesses") { browser.toggle_guesses() }
  if ui.is_pressed(:char('f'), help: "filter") { browser.next_filter() }
  if ui.is_pressed(:char('q'), help: "quit") { ui.quit() }
  if browser.card is some(card) and page(card.title, card.lines.value) { browser.close_card() }
}

fn is_going_back() -> Bool {
  ui.is_pressed(:left, help: "back") or ui.is_pressed(:backspace) or ui.is_pressed(:escape)
}

// Shows some lines in front of the table, and returns true when the user has finished with them.
fn page(title: Str, lines: [Text]) -> Bool {
  var is_done = false
  ui.dialog(
    "page",
    title,
    width: :fixed(78),
    height: :fixed(min(lines.size, max_page_lines) + 2),
    () => {
      ui.scroll_list("lines", lines.size, at => ui.text(lines[at]))
      is_done = is_going_back() or ui.is_pressed(:enter)
      if ui.is_pressed(:char('q'), help: "quit") { ui.quit() }
    },
  )

  is_done
}

fn selection_lines(browser: Browser) {
  ui.column(height: :fixed(2), () => {
    row = browser.selected_row() else return
    name = Run { text: row.subject.name(browser.ship.value), style: bold }
    ui.styled_text(
      [name, Run { text: ": {details.summary(browser.ship.value, row)}" }],
      wraps: false,
    )
    ui.label(details.shift_sentence(row.shift))
  })
}

fn center_text(center: Vector?) -> Text {
  known = center else return "no center of gravity"
  "LCG {figures.meters(known.x, 3)}  TCG {figures.meters(known.y, 3)}  VCG {figures.meters(known.z, 3)} m"
}

fn ship_line(browser: Browser) {
  total = browser.ship.total
  ui.label("Whole ship  {total.kg.with_commas()} kg   {center_text(total.center())}", style: bold)
}

fn mix_line(mix: Mix) {
  runs = Basis.all.map(basis => Run {
    text: "{figures.percent(mix.kg(basis), mix.total())} {basis.name}   ",
    style: row_table.basis_style(basis),
  })

  ui.styled_text([Run { text: " ".repeat(12) }] + runs, wraps: false)
}

// A long route is cut at its start, so that the filter is never pushed off the screen.
fn place_line(browser: Browser) {
  query = browser.query
  filter = if query.filter == :everything { "" } else { " {query.filter.title} " }
  route = (["By {query.way.name}"] + query.route).join(" > ")
  listed = if query.is_flat { browser.rows.value.size.with_noun("item", "items") } else { "ranked" }
  ranking = "{listed} by {query.ranking.title}"
  ui.with_size(height: :fixed(1), (width, _) => ui.row(gap: 1, () => {
    ui.label(
      unicode.truncate_start(route, width - filter.size - ranking.size - 2),
      style: bold,
      width: :fill,
    )
    ui.label(filter, style: Style { color: :yellow, reverse: true })
    ui.label(ranking)
  }))
}
