// The table of rows, with its headings and its total.
import extra/term_ui as ui
import extra/tui { Run, Style }
import ./browser { Browser }
import ./estimate { Basis }
import ./figures { Places }
import ./lines
import ./listing { Row }
import ./load { Vector }
import ./ship { Ship }
import ./space { Axis }

const muted = Style { dim: true }
const axis_titles = ["LCG", "TCG", "VCG"]
const center_places = 2
const guessed_width = 7
const min_shift_width = 6
const min_name_width = 10
const max_name_width = 48

// The bars only appear once the names have this much room.
const roomy_name_width = 28
const bar_width = 16

pub table basis_style(basis: Basis) -> Style {
  :guessed    => Style { color: :yellow }
  :calculated => Style { color: :cyan }
  :weighed    => Style { color: :green }
}

// The figures get the widths that they need, and the names get what's left.
data Columns {
  name: Int = 0,
  kg: Int,
  center: List<Int>,
  shift: List<Int>,
  shift_places: Places,
  // The squared length of the shift that fills a bar, if there's room for bars.
  full_bar: i128? = none,
}

fn Columns.fitting(browser: Browser, width: Int) -> Columns {
  var centers = Vector { x: 0, y: 0, z: 0 }, shifts = centers, longest: i128 = 0
  for row in browser.rows.value {
    centers = widened(centers, row.center)
    shifts = widened(shifts, row.shift)
    if row.shift is some(shift) { longest = max(longest, shift.length_squared()) }
  }

  // The total's shift can dwarf the rows', so it has no say in how many places they get.
  shift_places = figures.places_for(max(shifts.x, max(shifts.y, shifts.z)))
  centers = widened(centers, browser.total.center)
  shifts = widened(shifts, browser.total.shift)
  var columns = Columns {
    kg: max(browser.ship.total.kg.with_commas().size, "kg".size),
    center: Axis.all.map(axis => figures.meters(-centers.along(axis), center_places).size),
    shift: Axis.all.map(axis => {
      max(figures.signed_millimeters(shifts.along(axis), shift_places).size, min_shift_width)
    }),
    shift_places,
  }

  var spare = width - tui.row_width(columns.cells(browser.ship.value, browser.total))
  if spare >= roomy_name_width + 2 + bar_width {
    columns.full_bar = longest
    spare -= 2 + bar_width
  }

  columns.name = spare.clamp(min_name_width, max_name_width)
  columns
}

// Returns the larger magnitude on each axis.
fn widened(most: Vector, vector: Vector?) -> Vector {
  next = vector else return most
  Vector {
    x: max(most.x, next.x.abs()),
    y: max(most.y, next.y.abs()),
    z: max(most.z, next.z.abs()),
  }
}

pub fn show(edit browser: Browser, width: Int) {
  ui.column(height: :fill, () => {
    // The last two columns are for the scroll bar.
    columns = Columns.fitting(browser, width - 2)
    headings(columns, width)
    if browser.rows.value.is_empty() { lines.label("  Nothing to show here.", width, muted) }
    selected = ui.list("rows", browser.rows.value.size, browser.selected, at => {
      row = browser.rows.value[at]
      lines.show(columns.cells(browser.ship.value, row) + [columns.bar(row)], width - 2)
    })

    browser.select(selected)

    var total = columns.cells(browser.ship.value, browser.total)
    total[0].text = lines.fit("  Total", columns.name)
    for edit cell in total { cell.style.bold = true }
    lines.show(total, width - 2)
  })
}

fn headings(columns: Columns, width: Int) {
  left =
    lines.fit("  Name", columns.name) + right("kg", columns.kg) + right("Guessed", guessed_width)
  centers =
    " " + Axis.all.map(axis => right(axis_titles[Int(axis)], columns.center[Int(axis)])).join("")
  shifts =
    " " + Axis.all.map(axis => right(axis_titles[Int(axis)], columns.shift[Int(axis)])).join("")
  captions =
    right("Its own center, m", centers.size - 1) + right("Shift without it, mm", shifts.size - 1)
  lines.label(" ".repeat(left.char_count()) + captions, width, muted)
  bars = if columns.full_bar is none { "" } else { "  Pull".pad_end(2 + bar_width) }
  lines.label(left + centers + shifts + bars, width, Style { underline: true })
}

fn right(text: Str, width: Int) -> Text { " {text.pad_start(width)}" }

fn Columns.cells(self, ship: Ship, row: Row) -> List<Run> {
  marker = if row.subject is :group(_) { "▸" } else { " " }
  (guessed, basis) = guessed_cell(ship, row)
  [
    Run { text: lines.fit("{marker} {row.subject.name(ship)}", @name) },
    Run { text: right(row.load.kg.with_commas(), @kg) },
    Run { text: right(guessed, guessed_width), style: basis },
    Run { text: triple(row.center, @center, length => figures.meters(length, center_places)) },
    Run {
      text: triple(row.shift, @shift, length => figures.signed_millimeters(length, @shift_places)),
    },
  ]
}

// Draws the length of the row's shift beside the longest, in half cells.
fn Columns.bar(self, row: Row) -> Run {
  if @full_bar is some(full) and full > 0 and row.shift is some(shift) {
    halves = Int(shift.length_squared() * (4 * bar_width * bar_width) / full).isqrt()
    return Run {
      text: "  {"━".repeat(halves / 2)}{"╸".repeat(halves % 2)}",
      style: Style { color: :blue },
    }
  }

  Run { text: "" }
}

fn guessed_cell(ship: Ship, row: Row) -> (Text, Style) {
  if row.subject is :item(at) {
    basis = ship.item(at).basis
    return (if basis == :calculated { "calc." } else { basis.name }, basis_style(basis))
  }

  style = if row.mix.guessed > 0 { basis_style(:guessed) } else { muted }
  (figures.percent(row.mix.guessed, row.load.kg), style)
}

fn triple(vector: Vector?, widths: [Int], write: fn(Int) -> Text) -> Text {
  var text = " "
  for axis in Axis.all {
    figure: Text = if vector is some(known) { write(known.along(axis)) } else { "-" }
    text.add(right(figure, widths[Int(axis)]))
  }

  text
}
