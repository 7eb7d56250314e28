// What the screen shows, and what each key does.
import extra/term_ui as ui
import extra/tui { Run, Style }
import ./browser { Browser }
import ./figures
import ./load { Vector }
import ./row_table

const bold = Style { bold: true }

pub fn show(edit browser: Browser) {
  ship_line(browser)
  ui.separator()
  place_line(browser)
  row_table.show(edit browser)
  ui.separator()
  ui.key_help()

  if ui.is_pressed(:enter, help: "open") or ui.is_pressed(:right) { browser.descend() }
  if ui.is_pressed(:left, help: "back") or ui.is_pressed(:backspace) or ui.is_pressed(:escape) {
    browser.ascend()
  }

  if ui.is_pressed(:char('v'), help: "view") { browser.switch_way() }
  if ui.is_pressed(:char('q'), help: "quit") { ui.quit() }
}

fn center_text(center: Vector?) -> Text {
  known = center else return "no center of gravity"
  "LCG {figures.meters(known.x, 3)}  TCG {figures.meters(known.y, 3)}  VCG {figures.meters(known.z, 3)} m"
}

fn ship_line(browser: Browser) {
  total = browser.ship.total
  ui.label("Whole ship  {total.kg.with_commas()} kg   {center_text(total.center())}", style: bold)
}

fn place_line(browser: Browser) {
  ui.label((["By {browser.query.way.name}"] + browser.query.route).join(" > "), style: bold)
}
