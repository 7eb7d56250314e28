// The table of rows, with its headings and its total.
import extra/term_ui as ui
import extra/tui { Run, Style }
import ./browser { Browser }
import ./columns { Column, Columns, Kind, bar_width }
import ./estimate { Basis }
import ./figures { Places }
import ./lines
import ./load { Vector }
import ./space { Axis }
import ./tables { Line, Tone }

const muted = Style { dim: true }

// The first of each that fits is used.
const center_captions: List<Text> = ["Its own center, m", "Center, m"]

table movement_captions(kind: Kind) -> List<Text> {
  :ordinary => ["Shift without it, mm", "Shift, mm", "mm"]
  :changes  => ["Effect on ship, mm", "Effect, mm", "mm"]
}

pub table basis_style(basis: Basis) -> Style {
  :guessed    => Style { color: :yellow }
  :calculated => Style { color: :cyan }
  :weighed    => Style { color: :green }
}

fn tone_style(tone: Tone) -> Style {
  match tone {
    :plain => Style {}
    :muted => muted
    :basis(basis) => basis_style(basis)
  }
}

pub fn show(edit browser: Browser, screen_width: Int) {
  // The last two columns are for the scroll bar.
  width = max(screen_width - 2, 0)
  shown = browser.shown
  columns = Columns.fitting(shown.contents, width)
  headings(columns, width)
  if shown.size() == 0 { lines.label("  Nothing to show here.", width, muted) }
  selected = ui.list("rows", shown.size(), browser.selected, at => {
    line = shown.line(at)
    lines.show(cells(columns, line) + [bar(columns, line)], width)
  })

  total_row(columns, shown.total_line(), width)
  browser.select(selected)
}

fn total_row(columns: Columns, total: Line, width: Int) {
  var runs = cells(columns, total)
  runs[0].text = lines.fit("  Total", columns.name)
  for edit cell in runs { cell.style.bold = true }
  lines.show(runs, width)
}

fn headings(columns: Columns, width: Int) {
  centers = columns.figures.filter(column => column.field is :center(_)).sum(column => column.width)
  movements =
    columns.figures.filter(column => column.field is :movement(_)).sum(column => column.width)
  titles = lines.fit("  Name", columns.name)
    + columns.figures.map(column => column.field.heading().pad_start(column.width)).join("")
  captions = caption(center_captions, centers) + caption(movement_captions(columns.kind), movements)
  lines.label(captions.pad_start(titles.char_count()), width, muted)
  bars = if columns.full_bar is none { "" } else { "  Pull".pad_end(2 + bar_width) }
  lines.label(titles + bars, width, Style { underline: true })
}

fn caption(choices: [Text], width: Int) -> Text {
  (choices.first_where(choice => choice.size < width) else "").pad_start(width)
}

fn cells(columns: Columns, line: Line) -> List<Run> {
  marker = if line.is_group { "▸" } else { " " }
  var runs: List<Run> = [Run { text: lines.fit("{marker} {line.name}", columns.name) }]
  for column in columns.figures {
    run = match column.field {
      :kg => Run { text: columns.kind.kilograms(line.figures.kg) }
      :guessed | :status => Run { text: line.word.text, style: tone_style(line.word.tone) }
      :center(axis) => length_cell(column, line.figures.center, axis, figures.meters)
      :movement(axis) =>
        length_cell(column, line.figures.movement, axis, figures.signed_millimeters)
    }

    runs.push(Run { text: run.text.pad_start(column.width), style: run.style })
  }

  runs
}

// A bar's length is worked out from a square times `4 * bar_width * bar_width`, which is 2^10. For
// a movement of up to this many units that's at most 2^122, so it fits in an i128.
const max_bar_units = 1 << 56

// Draws the length of the row's movement beside the longest, in half cells.
fn bar(columns: Columns, line: Line) -> Run {
  (some(longest), some(movement)) = (columns.full_bar, line.figures.movement)
    else return Run { text: "" }

  // The unit is a nanometer, unless an effect is too long to square.
  unit = 1 + Axis.all.sum(axis => longest.along(axis).abs()) / max_bar_units
  full = longest.divided_by(unit).length_squared()
  if full == 0 { return Run { text: "" } }
  halves =
    Int(movement.divided_by(unit).length_squared() * (4 * bar_width * bar_width) / full).isqrt()
  Run { text: "  {"━".repeat(halves / 2)}{"╸".repeat(halves % 2)}", style: Style { color: :blue } }
}

// The column is sized for its rows, so only the total ever has to give up decimals here.
fn length_cell(
  column: Column,
  vector: Vector?,
  axis: Axis,
  write: fn(i128, Places) -> Text,
) -> Run {
  length = vector?.along(axis) else return Run { text: "-" }
  var places = column.places
  while places > 0 and write(length, places).size > column.width - column.gap { places -= 1 }
  Run { text: write(length, places) }
}
