// The table of rows, with its headings and its total.
import extra/term_ui as ui
import extra/tui { Run, Style }
import ./browser { Browser }
import ./columns { Column, Columns, Contents, bar_width }
import ./estimate { Basis }
import ./figures { Places }
import ./lines
import ./listing { Row }
import ./load { Vector }
import ./ship { Ship }
import ./space { Axis }

const muted = Style { dim: true }

// The first of each that fits is used.
const center_captions: List<Text> = ["Its own center, m", "Center, m"]
const shift_captions: List<Text> = ["Shift without it, mm", "Shift, mm", "mm"]

pub table basis_style(basis: Basis) -> Style {
  :guessed    => Style { color: :yellow }
  :calculated => Style { color: :cyan }
  :weighed    => Style { color: :green }
}

// One line of the table, before it's fitted to the columns.
data Line { name: Text, is_group: Bool, kg: Text, word: Run, center: Vector?, shift: Vector? }

fn Line.of_row(row: Row, ship: Ship) -> Line {
  Line {
    name: row.subject.name(ship),
    is_group: row.subject is :group(_),
    kg: row.load.kg.with_commas(),
    word: guessed_cell(ship, row),
    center: row.center,
    shift: row.shift,
  }
}

pub fn show(edit browser: Browser, screen_width: Int) {
  // The last two columns are for the scroll bar.
  width = max(screen_width - 2, 0)
  columns =
    Columns.fitting(Contents.of_rows(browser.rows.value, browser.total, browser.ship.value), width)
  ui.column(height: :fill, () => {
    headings(columns, width)
    if browser.rows.value.is_empty() { lines.label("  Nothing to show here.", width, muted) }
    selected = ui.list("rows", browser.rows.value.size, browser.selected, at => {
      line = Line.of_row(browser.rows.value[at], browser.ship.value)
      lines.show(cells(columns, line) + [bar(columns, line)], width)
    })

    browser.select(selected)

    var total = cells(columns, Line.of_row(browser.total, browser.ship.value))
    total[0].text = lines.fit("  Total", columns.name)
    for edit cell in total { cell.style.bold = true }
    lines.show(total, width)
  })
}

fn headings(columns: Columns, width: Int) {
  centers = columns.figures.filter(column => column.field is :center(_)).sum(column => column.width)
  shifts = columns.figures.filter(column => column.field is :shift(_)).sum(column => column.width)
  titles = lines.fit("  Name", columns.name)
    + columns.figures.map(column => column.field.heading().pad_start(column.width)).join("")
  captions = caption(center_captions, centers) + caption(shift_captions, shifts)
  lines.label(captions.pad_start(titles.char_count()), width, muted)
  bars = if columns.full_bar is none { "" } else { "  Pull".pad_end(2 + bar_width) }
  lines.label(titles + bars, width, Style { underline: true })
}

fn caption(choices: [Text], width: Int) -> Text {
  (choices.first_where(choice => choice.size < width) else "").pad_start(width)
}

fn cells(columns: Columns, line: Line) -> List<Run> {
  marker = if line.is_group { "▸" } else { " " }
  var runs: List<Run> = [Run { text: lines.fit("{marker} {line.name}", columns.name) }]
  for column in columns.figures {
    run = match column.field {
      :kg => Run { text: line.kg }
      :guessed => line.word
      :center(axis) => length_cell(column, line.center, axis, figures.meters)
      :shift(axis) => length_cell(column, line.shift, axis, figures.signed_millimeters)
    }

    runs.push(Run { text: run.text.pad_start(column.width), style: run.style })
  }

  runs
}

// Draws the length of the row's shift beside the longest, in half cells.
fn bar(columns: Columns, line: Line) -> Run {
  if columns.full_bar is some(full) and full.length_squared() > 0 and line.shift is some(shift) {
    halves =
      Int(shift.length_squared() * (4 * bar_width * bar_width) / full.length_squared()).isqrt()
    return Run {
      text: "  {"━".repeat(halves / 2)}{"╸".repeat(halves % 2)}",
      style: Style { color: :blue },
    }
  }

  Run { text: "" }
}

fn guessed_cell(ship: Ship, row: Row) -> Run {
  if row.subject is :item(at) {
    basis = ship.item(at).basis
    return Run {
      text: if basis == :calculated { "calc." } else { basis.name },
      style: basis_style(basis),
    }
  }

  style = if row.mix.guessed > 0 { basis_style(:guessed) } else { muted }
  Run { text: figures.percent(row.mix.guessed, row.mix.total()), style }
}

// The column is sized for its rows, so only the total ever has to give up decimals here.
fn length_cell(
  column: Column,
  vector: Vector?,
  axis: Axis,
  write: fn(i128, Places) -> Text,
) -> Run {
  length = vector?.along(axis) else return Run { text: "-" }
  var places = column.places
  while places > 0 and write(length, places).size > column.width - column.gap { places -= 1 }
  Run { text: write(length, places) }
}
