// balance ITEMS COMPARTMENTS [--since EARLIER] [--margin PERCENT]
//
// Loads a ship's weight estimate, and browses it on the terminal until the user quits.
import cli
import io
import screen_io { ScreenIo }
import system
import terminal
import extra/term_ui as ui
import ./browser { Browser }
import ./estimate { Percent }
import ./layout { Layout }
import ./load { max_kg }
import ./margin
import ./sheets { Draft, Mistake }
import ./ship { Ship }
import ./view

// Drills into a ship's weight estimate by system or by compartment.
data Options {
  items: cli.File,  // CSV of id,name,system,part_of,kg,basis,x,y,z,x2,y2,z2
  compartments: cli.File,  // CSV of compartment,x_min,x_max,y_min,y_max,z_min,z_max
  since: cli.File?,  // an earlier CSV of items, in the same compartments, to show changes from
  margin: Percent = 0,  // make every guess heavier by this percentage
}

Options is cli.Cli {
  items as "ITEMS",
  compartments as "COMPARTMENTS",
  since as "--since EARLIER",
  margin as "--margin PERCENT"
}

type Failure { message: LogLine }

// How long the program has to finish after a signal such as SIGTERM.
const time_to_stop = 5s

fn read_sheet<T: Owned>(file: cli.File, parse: fn(Str) -> T fails Mistake) -> T {
  bytes = io.read(file.path()) catch e {
    fail Failure { message: system.unquoted_line(e.unquoted()) }
  }

  parse(sheets.text_of(bytes)) catch e { fail failure_in(file, e) }
}

fn failure_in(file: cli.File, mistake: Mistake) -> Failure {
  Failure { message: system.unquoted_line("{file.text()}:{mistake.line}: {mistake.message}") }
}

fn ship_from(file: cli.File, take draft: Draft, layout: Layout, percent: Percent) -> Ship {
  bare = draft.estimate() catch e { fail failure_in(file, e) }
  estimate = margin.add(bare, percent) else {
    reason = "the margin of {percent}% takes its masses past {max_kg.with_commas()} kg"
    fail Failure { message: system.unquoted_line("{file.text()}: {reason}") }
  }

  Ship.new(estimate, layout)
}

fn load_browser(options: Options) -> Browser {
  draft = read_sheet(options.items, sheets.read_draft)
  layout = read_sheet(options.compartments, sheets.read_layout)
  today = ship_from(options.items, draft, layout, options.margin)
  earlier = options.since else return Browser.new(today)
  earlier_draft = read_sheet(earlier, sheets.read_draft)
  Browser.new(today, ship_from(earlier, earlier_draft, layout, options.margin))
}

// Takes over the terminal, runs the view until it ends, and then puts the terminal back.
fn run_on_screen(edit browser: Browser) -> ui.Ending {
  (ending, received) = terminal.full_screen(time_to_stop, screen => with ScreenIo = screen.io() {
    ui.run(edit browser, (edit draft, edit provider) => with ui.View = edit provider {
      view.show(edit draft)
    })
  })

  // If a signal stopped the program, it exits by that signal once main has returned.
  if received is some(signal) { Signals.exit_with_signal(signal) }
  ending
}

fn main() -> u8 {
  options = cli.read<Options>("balance") catch e { return cli.report(e) }
  var browser = load_browser(options) catch e { return io.report(1, "balance: {e.message}") }
  ending = run_on_screen(edit browser) catch e {
    return io.report(1, "balance: can't use the terminal: {e}")
  }

  match ending {
    :quit => 0
    :interrupted => 130  // as a shell reports Ctrl-C
  }
}
