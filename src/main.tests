// These tests run the real main on a fake terminal. Time is simulated, so waiting takes no time.
import sockets { FakeSignals }
import system { FakeDisk, FakeEnv, FakeLog, FakeStdin, FakeStdout }
import unix { FakeTerminal }
import ./fixtures { hull, item_header, room_header, sample_earlier, sample_items, sample_rooms }

fn disk_with_ship() -> FakeDisk {
  var disk = FakeDisk.new()
  disk.files["items.csv"] = concat([item_header, "1,Keel,Hull,,1200,guessed,0,0,0,30,,\n"])
  disk.files["rooms.csv"] = concat([room_header, "Hold,0,20,-4,4,0,5\n"])
  disk
}

with Env = FakeEnv { vars: Map(), arguments: ["items.csv", "rooms.csv"] },
  Fs, Disk = disk_with_ship(),
  Log = FakeLog.new(),
  Signals = FakeSignals.new(),
  Stdin = FakeStdin { input: [], stays_open: true },
  Stdout, Console = FakeStdout.new(),
  Terminal = FakeTerminal.new()

test "q quits, and the terminal is put back" {
  // If the q were lost, the program would rightly keep running.
  run_as_written()
  Stdin.after(1s, "v")
  Stdin.after(2s, "q")
  expect main() == 0 and Terminal.mode is :normal
  expect Stdout.out.contains("1,200") and Stdout.out.contains("Hold")
}

test "Ctrl-C isn't a success" {
  run_as_written()
  Stdin.after(1s, "\x03")
  expect main() == 130
}

test "the terminal is put back after SIGTERM" {
  run_as_written()  // If the signal were lost, the program would rightly keep running.
  Signals.after(1s, :term)
  _ = main()
  expect Terminal.mode is :normal and Signals.exit_signal == :term
}

test "it says so if there's no terminal" {
  Terminal.attached = false
  expect main() == 1 and Log.lines.any(line => line.contains("can't use the terminal"))
}

test "a mistake is reported with its file and line" {
  run_as_written()
  Fs.files["rooms.csv"].extend("Peak,20,bow,-4,4,0,5\n")
  expect main() == 1
  expect Log.lines == [`balance: rooms.csv:3: x_max is "bow", but should be a number of meters`]
}

fn hull_with_notes(headings: Str) -> List<u8> {
  concat(["{item_header.trim()},{headings}\n{hull},,\n"])
}

test "two columns can't have the same name, even if they're ignored" {
  run_as_written()
  Fs.files["items.csv"] = hull_with_notes(each("note,note", "note,Note"))
  expect main() == 1 and Log.lines == ["balance: items.csv:1: two columns have the same name"]
}

test "two columns may both have no name" {
  run_as_written()
  Fs.files["items.csv"] = hull_with_notes(",")
  Stdin.after(1s, "q")
  expect main() == 0 and Stdout.out.contains("90,000 kg")
}

test "one file isn't enough" {
  run_as_written()
  Env.arguments = ["items.csv"]
  expect main() == 2 and Log.lines[0].contains("too few arguments")
}

test "ditto marks are reported like any other mistake" {
  run_as_written()
  Fs.files["items.csv"].extend("2,Stem,\",,90,guessed,0,0,0,,,\n3,Skeg,\",,70,guessed,0,0,0,,,\n")
  Stdin.after(1s, "q")
  expect main() == 1
  expect Log.lines == [
    "balance: items.csv:3: a stray quote or a ditto mark may have joined rows, starting with this one",
  ]
}

fn hull_and_engine(kg: Str) -> List<u8> {
  concat([item_header, "{hull}\n", "E,Engine,Propulsion,,{kg},weighed,5.000,0,1,,,\n"])
}

test "a mass whose point may mark the thousands is refused, and the message says what to write" {
  run_as_written()
  kg = each("8.000", "8.720")
  Fs.files["items.csv"] = hull_and_engine(kg)
  Stdin.after(1s, "q")
  expect main() == 1
  expect Log.lines == [
    "balance: items.csv:3: kg is \"{kg}\", whose point may mark decimals or thousands. "
      + "Write the kilograms without a point",
  ]
}

test "a mass may have any other point, and a position may have three decimals" {
  run_as_written()
  Fs.files["items.csv"] = hull_and_engine(each("8000", "8000.0", "8000.00", "8.000e3"))
  Stdin.after(1s, "q")
  expect main() == 0 and Stdout.out.contains("98,000 kg")
}

const weightless_engine =
  "E,Engine,Drive,,0,weighed,5,0,1,,,\nB,Block,Drive,E,7000,guessed,5,0,1,,,\n"

test "an assembly that's weighed at 0 kg is reported with both ways out" {
  run_as_written()
  Fs.files["items.csv"].extend(weightless_engine)
  Stdin.after(1s, "q")
  expect main() == 1
  expect Log.lines == [
    "balance: items.csv:3: E is weighed at 0 kg, which would take its parts off the ship. "
      + "Enter the mass that was weighed, or change its basis so that its parts count",
  ]
}

test "a mistake among the compartments is reported before an assembly that's weighed at 0 kg" {
  run_as_written()
  Fs.files["items.csv"].extend(weightless_engine)
  Fs.files["rooms.csv"].extend("Peak,20,bow,-4,4,0,5\n")
  expect main() == 1
  expect Log.lines == [`balance: rooms.csv:3: x_max is "bow", but should be a number of meters`]
}

test "a byte that isn't UTF-8 is reported with its line" {
  run_as_written()

  // Windows-1252 has the degree sign as one byte.
  Fs.files["items.csv"].extend(concat([
    "2,90° bend,Piping,,5,guessed,0,0,0,,,\n3,45",
    [0xb0],
    " bend\n",
  ]))
  expect main() == 1 and Log.lines == ["balance: items.csv:4: it isn't UTF-8 text"]
}

test "a missing file is reported" {
  run_as_written()
  _ = Fs.files.swap_remove("items.csv")
  expect main() == 1 and Log.lines == ["balance: items.csv: no such file or folder"]
}

const with_earlier: List<Text> = ["items.csv", "rooms.csv", "--since", "earlier.csv"]
const heavy_winch = "W,Winch,Deck,,heavy,guessed,20,0,4,,,\n"

// The earlier file has today's rows, and then these.
fn add_earlier(rows: Str) {
  Env.arguments = with_earlier
  Fs.files["earlier.csv"] = concat([Fs.files["items.csv"], rows])
}

test "a mistake in the earlier file is reported with that file and its line" {
  run_as_written()
  (rows, message) = each(
    (heavy_winch, `kg is "heavy", but should be a whole number`),
    (weightless_engine, "E is weighed at 0 kg"),
  )
  add_earlier(rows)
  expect main() == 1 and Log.lines.size == 1
  expect Log.lines[0].starts_with("balance: earlier.csv:3: {message}")
}

test "a ditto mark that an inch mark closes is refused in either revision" {
  run_as_written()
  add_earlier("")
  file = each("items.csv", "earlier.csv")
  Fs.files[file] = concat([fixtures.valves])
  Stdin.after(1s, "q")
  expect main() == 1 and Log.lines.size == 1
  expect Log.lines[0].starts_with("balance: {file}:3: a stray quote or a ditto mark")
}

test "any mistake in the other two files is reported before one in the earlier file" {
  run_as_written()
  add_earlier(heavy_winch)
  (file, rows) = each(("rooms.csv", "Peak,20,bow,-4,4,0,5\n"), ("items.csv", weightless_engine))
  Fs.files[file].extend(rows)
  expect main() == 1 and Log.lines.size == 1 and Log.lines[0].starts_with("balance: {file}:3: ")
}

test "a missing earlier file is reported" {
  run_as_written()
  Env.arguments = with_earlier
  expect main() == 1 and Log.lines == ["balance: earlier.csv: no such file or folder"]
}

fn add_sample() {
  Fs.files["items.csv"] = concat([sample_items])
  Fs.files["rooms.csv"] = concat([sample_rooms])
  Fs.files["earlier.csv"] = concat([sample_earlier])
}

test "the sample vessel is loaded from both of its files" {
  run_as_written()
  add_sample()
  Stdin.after(1s, "v")
  Stdin.after(2s, "q")
  expect main() == 0
  expect Stdout.out.contains("248,421") and Stdout.out.contains("Machinery spaces")
}

test "the sample's earlier revision is compared with today's" {
  run_as_written()
  Env.arguments = with_earlier
  add_sample()
  Stdin.after(1s, "c")
  Stdin.after(2s, "q")

  // The crane less the davit, the winch, the wheelhouse, the mast and the port engine.
  kg = 3450 + 780 + 440 + 350 + 330
  expect main() == 0 and Stdout.out.contains("+{kg.with_commas()} kg")
}

test "both revisions get the margin" {
  run_as_written()
  add_earlier("W,Winch,Deck,,2000,guessed,20,0,4,,,\n")
  Env.arguments.append(["--margin", "10"])
  Stdin.after(1s, "c")
  Stdin.after(2s, "q")
  expect main() == 0
  expect ["margin 10%", "1,320 kg", "-2,200 kg"].all(text => Stdout.out.contains(text))
}

test "any other margin is refused before a file is read" {
  run_as_written()
  value = each("101", "2.5", "10%", "ten", "-1", "", "1e1", "99999999999999999999")
  Env.arguments = ["missing.csv", "rooms.csv", "--margin", value]
  expect main() == 2 and Log.lines[0].contains("--margin")
}

// Returns all that's drawn on a tour of the sample.
fn sample_tour(options: [Text]) -> List<u8> {
  Env.arguments = with_earlier + options
  for at, keys in ["v", "gi", "\r", "\r", "c", "\r", "q"] { Stdin.after(1s * (at + 1), keys) }
  expect main() == 0
  replace(edit Stdout.out, [])
}

test "with a margin of 0, the sample's screens are as they are without one" {
  run_as_written()
  add_sample()
  bare = sample_tour([])
  expect sample_tour(["--margin", "0"]) == bare and not bare.contains("margin")
}

fn only_guess(kg: Int) -> List<u8> {
  concat([item_header, "G,Guess,Hull,,{kg},guessed,0,0,0,,,\n"])
}

test "the heaviest guesses load, with the margin that they have room for" {
  run_as_written()
  (kg, options, total) = each(
    (500_000_000_000, "--margin 100", "1,000,000,000,000 kg"),
    (500_000_000_001, "", "500,000,000,001 kg"),
  )
  Fs.files["items.csv"] = only_guess(kg)
  Env.arguments.append(options.words().map(word => Text(word)))
  Stdin.after(1s, "q")
  expect main() == 0 and Stdout.out.contains(total)
}

test "a margin that takes either file past the limit is refused, with that file's name" {
  run_as_written()
  add_earlier("")
  file = each("items.csv", "earlier.csv")
  Fs.files[file] = only_guess(500_000_000_001)
  Env.arguments.append(["--margin", "100"])
  expect main() == 1
  expect Log.lines
    == ["balance: {file}: the margin of 100% takes its masses past 1,000,000,000,000 kg"]
}

test "the margin isn't blamed for a file that's past the limit without it" {
  run_as_written()
  Fs.files["items.csv"].extend("G,Guess,Hull,,1000000000000,guessed,0,0,0,,,\n")
  Env.arguments.append(["--margin", "10"])
  expect main() == 1
  expect Log.lines == ["balance: items.csv:3: the masses add up to more than 1,000,000,000,000 kg"]
}
