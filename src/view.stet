// What the screen shows, and what each key does.
import unicode
import extra/term_ui as ui
import extra/tui { Run, Style }
import ./browser { Browser }
import ./estimate { Basis }
import ./figures
import ./listing { Mix }
import ./load { Vector }
import ./row_table

const bold = Style { bold: true }

pub fn show(edit browser: Browser) {
  ship_line(browser)
  mix_line(browser.ship_mix)
  ui.separator()
  place_line(browser)
  row_table.show(edit browser)
  ui.separator()
  ui.key_help()

  if ui.is_pressed(:enter, help: "open") or ui.is_pressed(:right) { browser.descend() }
  if ui.is_pressed(:left, help: "back") or ui.is_pressed(:backspace) or ui.is_pressed(:escape) {
    browser.ascend()
  }

  if ui.is_pressed(:char('v'), help: "view") { browser.switch_way() }
  if ui.is_pressed(:char('i'), help: "items") { browser.toggle_flat() }
  if ui.is_pressed(:char('r'), help: "rank") { browser.next_ranking() }
  if ui.is_pressed(:char('g'), help: "guesses") { browser.toggle_guesses() }
  if ui.is_pressed(:char('f'), help: "filter") { browser.next_filter() }
  if ui.is_pressed(:char('q'), help: "quit") { ui.quit() }
}

fn center_text(center: Vector?) -> Text {
  known = center else return "no center of gravity"
  "LCG {figures.meters(known.x, 3)}  TCG {figures.meters(known.y, 3)}  VCG {figures.meters(known.z, 3)} m"
}

fn ship_line(browser: Browser) {
  total = browser.ship.total
  ui.label("Whole ship  {total.kg.with_commas()} kg   {center_text(total.center())}", style: bold)
}

fn mix_line(mix: Mix) {
  runs = Basis.all.map(basis => Run {
    text: "{figures.percent(mix.kg(basis), mix.total())} {basis.name}   ",
    style: row_table.basis_style(basis),
  })

  ui.styled_text([Run { text: " ".repeat(12) }] + runs, wraps: false)
}

// A long route is cut at its start, so that the filter is never pushed off the screen.
fn place_line(browser: Browser) {
  query = browser.query
  filter = if query.filter == :everything { "" } else { " {query.filter.title} " }
  route = (["By {query.way.name}"] + query.route).join(" > ")
  listed = if query.is_flat { browser.rows.value.size.with_noun("item", "items") } else { "ranked" }
  ranking = "{listed} by {query.ranking.title}"
  ui.with_size(height: :fixed(1), (width, _) => ui.row(gap: 1, () => {
    ui.label(
      unicode.truncate_start(route, width - filter.size - ranking.size - 2),
      style: bold,
      width: :fill,
    )
    ui.label(filter, style: Style { color: :yellow, reverse: true })
    ui.label(ranking)
  }))
}
