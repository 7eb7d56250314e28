// Runs the view with no terminal, for every test that looks at the screen.
import extra/term_ui as ui
import extra/tui
import ./browser { Browser }
import ./fixtures { barge }
import ./view

pub const down = "\x1b[B"
pub const left = "\x1b[D"
pub const end = "\x1b[F"
pub const page_up = "\x1b[5~"
pub const page_down = "\x1b[6~"

pub data Screen { browser: Browser, session: ui.Session }

pub fn Screen.new(take browser: Browser, width: Int = 80, height: Int = 24) -> Screen {
  Screen { browser, session: ui.Session.new((width, height)) }
}

// Types any keys, and returns what's then drawn.
pub fn Screen.draw(edit self, keys: Str = "") -> tui.Frame {
  @session.send_keys(keys)
  @session.render((edit provider) => with ui.View = edit provider { view.show(edit @browser) })
}

pub fn frame_after(
  keys: Str,
  browser: Browser = Browser.new(barge()),
  width: Int = 80,
  height: Int = 24,
) -> tui.Frame {
  var screen = Screen.new(browser, width, height)
  screen.draw(keys)
}

// Returns the screen's lines, with single spaces between their words.
pub fn lines_after(
  keys: Str,
  browser: Browser = Browser.new(barge()),
  width: Int = 80,
) -> List<Text> {
  lines_of(frame_after(keys, browser, width)).map(line => squeezed(line))
}

// Returns the lines of the card that Enter opens after these keys.
pub fn card_after(keys: Str, browser: Browser) -> List<Text> {
  lines_after("{keys}\r", browser)
    .filter(line => line.starts_with("│"))
    .map(line => Text(line.trim_prefix("│").trim_suffix("│").trim()))
}

pub fn lines_of(frame: tui.Frame) -> List<Text> { frame.text().lines().map(line => Text(line)) }

pub fn squeezed(line: Str) -> Text { line.words().list().join(" ") }
