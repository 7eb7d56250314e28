// Puts text on the screen without cutting a number or its unit in two, even in a name. The widgets
// cut text wherever it runs out of room, so package.stet lets only this module draw it.
import unicode
import extra/term_ui as ui
import extra/tui { Run, Style, StyledRange }

const ellipsis = "…"

fn is_in_number(char: Char) -> Bool {
  unicode.is_digit(char) or char is '+' | '-' | '<' | '>' | ',' | '.' | '/' | '%'
}

// Returns as much of the text's start as fits, less any number that it would end in. Even a whole
// one would look cut short against an ellipsis.
fn start_within(text: Str, width: Int) -> Text {
  start = unicode.truncate(text, width, ellipsis: "")
  unicode.split_suffix_where(start, char => is_in_number(char)).0
}

// A word of two letters after a number may be its unit, and half of "mm" would read as meters.
fn splits_unit(kept: Str, lost: Str) -> Bool {
  (before, kept_letters) = unicode.split_suffix_where(kept, char => unicode.is_letter(char))
  lost_letters = unicode.split_prefix_where(lost, char => unicode.is_letter(char)).0
  digits = unicode.split_suffix_where(before.trim_end(), char => unicode.is_digit(char)).1
  not digits.is_empty() and kept_letters.char_count() == 1 and lost_letters.char_count() == 1
}

pub fn cut_end(text: Str, width: Int) -> Text {
  if unicode.display_width(text) <= width { return text }
  if width <= 0 { return "" }
  start = start_within(text, width - 1)
  if splits_unit(start, text[start.size..]) {
    return start_within(text, unicode.display_width(start) - 1) + ellipsis
  }

  start + ellipsis
}

pub fn cut_start(text: Str, width: Int) -> Text {
  if unicode.display_width(text) <= width { return text }
  if width <= 0 { return "" }
  end = unicode.truncate_start(text, width - 1, ellipsis: "")
  "{ellipsis}{unicode.split_prefix_where(end, char => is_in_number(char)).1}"
}

// Cuts or pads the text to exactly this width.
pub fn fit(text: Str, width: Int) -> Text { unicode.pad_end(cut_end(text, width), width) }

// Draws one line, which ends in an ellipsis if it doesn't fit.
pub fn show(runs: [Run], width: Int) {
  var text = "", styles = List<StyledRange>()
  for run in runs {
    styles.push(StyledRange { start: text.size, end: text.size + run.text.size, style: run.style })
    text.add(run.text)
  }

  ui.styled_text(tui.styled_runs(cut_end(text, width), styles), wraps: false)
}

pub fn label(text: Str, width: Int, style: Style = Style {}) { show([Run { text, style }], width) }

// Goes down the screen, and counts its rows as they're drawn. A screen that's too short ends where
// it runs out, and the widgets write an ellipsis over its last cell, so that line is cut before it.
pub type Cursor { width: Size, rows_left: Int }

pub fn Cursor.new(width: Size, height: Size) -> Cursor { Cursor { width, rows_left: height } }

pub fn Cursor.line(edit self, take runs: List<Run>) {
  @rows_left -= 1

  // Spaces make the last line too long to fit, however short it was.
  if @rows_left == 0 { runs.push(Run { text: " ".repeat(@width + 1) }) }
  show(runs, @width)
}

pub fn Cursor.separator(edit self) {
  @rows_left -= 1
  ui.separator()
}

// The children get the rows that the rest of the screen leaves, which on a short screen is one.
pub fn Cursor.fill(edit self, children: fn()) {
  @rows_left -= 1
  ui.column(height: :fill, children)
}

// Draws text that wraps.
pub fn paragraph(text: Str, width: Int) {
  ui.text(text.split(' ').map(word => break_word(word, width)).join(" "))
}

// Puts line breaks in a word that's wider than a line, and leaves out any number that is.
fn break_word(word: Str, width: Int) -> Text {
  var broken = "", rest = word
  while unicode.display_width(rest) > width {
    start = start_within(rest, width)
    (number, after) = unicode.split_prefix_where(rest, char => is_in_number(char))
    if not start.is_empty() {
      broken.add("{start}\n")
      rest = rest[start.size..]
    } else if not number.is_empty() {
      broken.add("{ellipsis}\n")
      rest = after
    } else {
      return broken + ellipsis  // There's no room for even one letter.
    }
  }

  broken + rest
}

// Draws a box over whole lines of the screen, since its sides would cut the numbers behind it.
pub fn dialog(title: Str, screen_width: Size, height: Size, children: fn(Size)) {
  inside = max(screen_width - 4, 0)  // Each side has a border and a space.
  ui.dialog(
    "page",
    cut_end(title, inside),
    width: :fixed(screen_width),
    height: :fixed(height),
    () => children(inside),
  )
}
