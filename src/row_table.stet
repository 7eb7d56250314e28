// The table of rows, with its headings and its total.
import unicode
import extra/term_ui as ui
import extra/tui { Run, Style }
import ./browser { Browser }
import ./estimate { Basis }
import ./figures { Places }
import ./listing { Row }
import ./load { Vector }
import ./ship { Ship }
import ./space { Axis }

const muted = Style { dim: true }
const axis_titles = ["LCG", "TCG", "VCG"]
const center_places = 2
const guessed_width = 7
const min_name_width = 10
const max_name_width = 48

pub table basis_style(basis: Basis) -> Style {
  :guessed    => Style { color: :yellow }
  :calculated => Style { color: :cyan }
  :weighed    => Style { color: :green }
}

// The figures get the widths that they need, and the names get what's left.
data Columns { name: Int, kg: Int, center: List<Int>, shift: List<Int>, shift_places: Places }

fn Columns.fitting(browser: Browser, width: Int) -> Columns {
  shifts = largest(browser, row => row.shift)
  centers = largest(browser, row => row.center)
  shift_places = figures.places_for(max(shifts.x, max(shifts.y, shifts.z)))
  var columns = Columns {
    name: 0,
    kg: max(browser.ship.total.kg.with_commas().size, 2),
    center: Axis.all.map(axis => figures.meters(-centers.along(axis), center_places).size),
    shift: Axis.all.map(
      axis => max(figures.signed_millimeters(shifts.along(axis), shift_places).size, 6)
    ),
    shift_places,
  }

  spare = width - tui.row_width(columns.cells(browser.ship.value, browser.total))
  columns.name = spare.clamp(min_name_width, max_name_width)
  columns
}

// Returns the largest magnitude on each axis.
fn largest(browser: Browser, vector_of: fn(Row) -> Vector?) -> Vector {
  var most = Vector { x: 0, y: 0, z: 0 }
  for at in 0..=browser.rows.value.size {
    vector = vector_of(browser.rows.value.get(at) else browser.total) else continue
    most = Vector {
      x: max(most.x, vector.x.abs()),
      y: max(most.y, vector.y.abs()),
      z: max(most.z, vector.z.abs()),
    }
  }

  most
}

pub fn show(edit browser: Browser) {
  ui.with_size((width, _) => {
    // The last two columns are for the scroll bar.
    columns = Columns.fitting(browser, width - 2)
    headings(columns)
    if browser.rows.value.is_empty() { ui.label("  Nothing to show here.", style: muted) }
    selected = ui.list("rows", browser.rows.value.size, browser.selected, at => {
      ui.styled_text(columns.cells(browser.ship.value, browser.rows.value[at]), wraps: false)
    })

    browser.select(selected)

    var total = columns.cells(browser.ship.value, browser.total)
    total[0].text = unicode.fit("  Total", columns.name)
    for edit cell in total { cell.style.bold = true }
    ui.styled_text(total, wraps: false)
  })
}

fn headings(columns: Columns) {
  left =
    unicode.fit("  Name", columns.name) + right("kg", columns.kg) + right("Guessed", guessed_width)
  centers =
    " " + Axis.all.map(axis => right(axis_titles[Int(axis)], columns.center[Int(axis)])).join("")
  shifts =
    " " + Axis.all.map(axis => right(axis_titles[Int(axis)], columns.shift[Int(axis)])).join("")
  captions =
    right("Its own center, m", centers.size - 1) + right("Shift without it, mm", shifts.size - 1)
  ui.label(" ".repeat(left.char_count()) + captions, style: muted)
  ui.label(left + centers + shifts, style: Style { underline: true })
}

fn right(text: Str, width: Int) -> Text { " {text.pad_start(width)}" }

fn Columns.cells(self, ship: Ship, row: Row) -> List<Run> {
  marker = if row.subject is :group(_) { "▸" } else { " " }
  (guessed, basis) = guessed_cell(ship, row)
  [
    Run { text: unicode.fit("{marker} {row.subject.name(ship)}", @name) },
    Run { text: right(row.load.kg.with_commas(), @kg) },
    Run { text: right(guessed, guessed_width), style: basis },
    Run { text: triple(row.center, @center, length => figures.meters(length, center_places)) },
    Run {
      text: triple(row.shift, @shift, length => figures.signed_millimeters(length, @shift_places)),
    },
  ]
}

fn guessed_cell(ship: Ship, row: Row) -> (Text, Style) {
  if row.subject is :item(at) {
    basis = ship.estimate.items[at].basis
    return (if basis == :calculated { "calc." } else { basis.name }, basis_style(basis))
  }

  style = if row.mix.guessed > 0 { basis_style(:guessed) } else { muted }
  (figures.percent(row.mix.guessed, row.load.kg), style)
}

fn triple(vector: Vector?, widths: [Int], write: fn(Int) -> Text) -> Text {
  var text = " "
  for axis in Axis.all {
    figure: Text = if vector is some(known) { write(known.along(axis)) } else { "-" }
    text.add(right(figure, widths[Int(axis)]))
  }

  text
}
