// Runs the built program, PROGRAM, on a terminal of its own, for the scripts in this folder.
import exec
import file_details
import io
import net
import settings
import tasks
import extra/tui

pub const item_header = "id,name,system,part_of,kg,basis,x,y,z,x2,y2,z2\n"
pub const room_header = "compartment,x_min,x_max,y_min,y_max,z_min,z_max\n"

const patience = 60s

// A command that has an option has to be written out whole, so the program gets a fixed name.
fn link_program() {
  program = settings.path("PROGRAM") else panic("PROGRAM isn't set")
  if not io.exists("balance") { file_details.make_symlink(program, "balance") }
}

// Fails unless the program exits with 0.
pub fn help() -> Text {
  link_program()
  exec.output("./balance --help", timeout: patience)
}

// Opens items.csv and rooms.csv. Each step has the keys to type, and the text that should then
// appear. With `has_earlier`, they're compared with earlier.csv, and with `has_margin` too,
// both get a margin of 10%.
pub fn browse(steps: [(Str, Str)], has_earlier: Bool = false, has_margin: Bool = false) {
  link_program()
  options = exec.Start {
    input: :terminal,
    output: :terminal,
    rows: 24,
    columns: 80,
    input_permit: exec.any_input(),
  }

  start = if has_earlier and has_margin {
    exec.start("./balance items.csv rooms.csv --since earlier.csv --margin 10", options)
  } else if has_earlier {
    exec.start("./balance items.csv rooms.csv --since earlier.csv", options)
  } else {
    exec.start("./balance items.csv rooms.csv", options)
  }

  :started(child) = start else panic("it didn't start")
  terminal = Exec.stream(child, :input) else panic("it has no terminal")
  var screen = tui.Pane.new(80, 24, 0)
  for (keys, text) in steps {
    terminal.add(keys.bytes)
    wait_for(terminal, edit screen, text)
  }

  terminal.add("q".bytes)

  // Read to the end, since it can't end while the terminal's buffer is full.
  while tasks.limit_waits(patience, () => terminal.next()) is not none {}
  if not exec.wait_for_end(child) is :exited(0) { panic("it didn't end cleanly") }
}

// Plays the program's output on `screen`, which is a terminal emulator, until that shows `text`.
// A run of spaces or line breaks counts as one space.
fn wait_for(terminal: net.Conn, edit screen: tui.Pane, text: Str) {
  while not screen.frame(0).text().words().list().join(" ").contains(text) {
    output = tasks.limit_waits(patience, () => terminal.next()) catch _ { none }
    _ = screen.push(output else panic("it didn't show {text}, but {screen.frame(0).text()}"))
  }
}
