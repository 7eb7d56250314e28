// The table of rows, with its headings and its total.
import extra/term_ui as ui
import extra/tui { Run, Style }
import ./browser { Browser }
import ./changes { Change }
import ./columns { Column, Columns, Contents, Figures, bar_width }
import ./comparison { Comparison }
import ./estimate { Basis }
import ./figures { Places }
import ./lines
import ./listing { Row }
import ./load { Vector }
import ./ship { Ship }
import ./space { Axis }

const muted = Style { dim: true }

// The first of each that fits is used.
const center_captions: List<Text> = ["Its own center, m", "Center, m"]
const shift_captions: List<Text> = ["Shift without it, mm", "Shift, mm", "mm"]
const effect_captions: List<Text> = ["Effect on ship, mm", "Effect, mm", "mm"]

pub table basis_style(basis: Basis) -> Style {
  :guessed    => Style { color: :yellow }
  :calculated => Style { color: :cyan }
  :weighed    => Style { color: :green }
}

// One line of the table, before it's fitted to the columns.
data Line { name: Text, is_group: Bool, word: Run, figures: Figures }

fn figures_of_row(row: Row) -> Figures {
  Figures { kg: row.load.kg, center: row.center, movement: row.shift }
}

fn figures_of_change(row: Change) -> Figures { Figures { kg: row.load.kg, movement: row.effect } }

fn Line.of_row(row: Row, ship: Ship) -> Line {
  Line {
    name: row.subject.name(ship),
    is_group: row.subject is :group(_),
    word: guessed_cell(ship, row),
    figures: figures_of_row(row),
  }
}

fn Line.of_change(row: Change, compared: Comparison) -> Line {
  Line {
    name: row.name(compared),
    is_group: row.subject is :group(_),
    word: match row.subject {
      :group(_) => Run { text: row.items_text() }
      :item(number) => Run { text: compared.status(number).name }
    },
    figures: figures_of_change(row),
  }
}

pub fn show(edit browser: Browser, screen_width: Int) {
  // The last two columns are for the scroll bar.
  width = max(screen_width - 2, 0)
  ship = browser.ship.value
  selected = match browser.shown {
    :ordinary(rows, total) => {
      contents =
        Contents.of(:ordinary, rows.value, figures_of_row(total), figures_of_row, ship.total.kg)
      columns = Columns.fitting(contents, width)
      headings(columns, shift_captions, width)
      body(
        browser,
        columns,
        Line.of_row(total, ship),
        width,
        at => Line.of_row(rows.value[at], ship),
      )
    }
    :changes(rows, total, compared) => {
      contents = Contents.of(
        :changes,
        rows.value,
        figures_of_change(total),
        figures_of_change,
        max(compared.earlier.ship.total.kg, ship.total.kg),
        max("changed".size, total.items_text().size),
      )
      columns = Columns.fitting(contents, width)
      headings(columns, effect_captions, width)
      body(
        browser,
        columns,
        Line.of_change(total, compared.value),
        width,
        at => Line.of_change(rows.value[at], compared.value),
      )
    }
  }

  browser.select(selected)
}

// Returns the row that's selected.
fn body(
  browser: Browser,
  columns: Columns,
  total: Line,
  width: Int,
  line_at: fn(Size) -> Line,
) -> Size {
  if browser.shown.size() == 0 { lines.label("  Nothing to show here.", width, muted) }
  selected = ui.list("rows", browser.shown.size(), browser.selected, at => {
    line = line_at(at)
    lines.show(cells(columns, line) + [bar(columns, line)], width)
  })

  var runs = cells(columns, total)
  runs[0].text = lines.fit("  Total", columns.name)
  for edit cell in runs { cell.style.bold = true }
  lines.show(runs, width)
  selected
}

fn headings(columns: Columns, movement_captions: [Text], width: Int) {
  centers = columns.figures.filter(column => column.field is :center(_)).sum(column => column.width)
  movements =
    columns.figures.filter(column => column.field is :movement(_)).sum(column => column.width)
  titles = lines.fit("  Name", columns.name)
    + columns.figures.map(column => column.field.heading().pad_start(column.width)).join("")
  captions = caption(center_captions, centers) + caption(movement_captions, movements)
  lines.label(captions.pad_start(titles.char_count()), width, muted)
  bars = if columns.full_bar is none { "" } else { "  Pull".pad_end(2 + bar_width) }
  lines.label(titles + bars, width, Style { underline: true })
}

fn caption(choices: [Text], width: Int) -> Text {
  (choices.first_where(choice => choice.size < width) else "").pad_start(width)
}

fn cells(columns: Columns, line: Line) -> List<Run> {
  marker = if line.is_group { "▸" } else { " " }
  var runs: List<Run> = [Run { text: lines.fit("{marker} {line.name}", columns.name) }]
  for column in columns.figures {
    run = match column.field {
      :kg => Run { text: columns.kind.kilograms(line.figures.kg) }
      :guessed | :status => line.word
      :center(axis) => length_cell(column, line.figures.center, axis, figures.meters)
      :movement(axis) =>
        length_cell(column, line.figures.movement, axis, figures.signed_millimeters)
    }

    runs.push(Run { text: run.text.pad_start(column.width), style: run.style })
  }

  runs
}

// A bar's length is worked out from a square times `4 * bar_width * bar_width`, which is 2^10. For
// a movement of up to this many units that's at most 2^122, so it fits in an i128.
const max_bar_units = 1 << 56

// Draws the length of the row's movement beside the longest, in half cells.
fn bar(columns: Columns, line: Line) -> Run {
  (some(longest), some(movement)) = (columns.full_bar, line.figures.movement)
    else return Run { text: "" }

  // The unit is a nanometer, unless an effect is too long to square.
  unit = 1 + Axis.all.sum(axis => longest.along(axis).abs()) / max_bar_units
  full = longest.divided_by(unit).length_squared()
  if full == 0 { return Run { text: "" } }
  halves =
    Int(movement.divided_by(unit).length_squared() * (4 * bar_width * bar_width) / full).isqrt()
  Run { text: "  {"━".repeat(halves / 2)}{"╸".repeat(halves % 2)}", style: Style { color: :blue } }
}

fn guessed_cell(ship: Ship, row: Row) -> Run {
  if row.subject is :item(at) {
    basis = ship.item(at).basis
    return Run {
      text: if basis == :calculated { "calc." } else { basis.name },
      style: basis_style(basis),
    }
  }

  style = if row.mix.guessed > 0 { basis_style(:guessed) } else { muted }
  Run { text: figures.percent(row.mix.guessed, row.mix.total()), style }
}

// The column is sized for its rows, so only the total ever has to give up decimals here.
fn length_cell(
  column: Column,
  vector: Vector?,
  axis: Axis,
  write: fn(i128, Places) -> Text,
) -> Run {
  length = vector?.along(axis) else return Run { text: "-" }
  var places = column.places
  while places > 0 and write(length, places).size > column.width - column.gap { places -= 1 }
  Run { text: write(length, places) }
}
