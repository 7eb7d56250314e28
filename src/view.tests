import ./fixtures { barge, browser_of, liner, rows_in, total_in, tug }
import ./screens { Screen, down, end, frame_after, left, lines_after, page_down, page_up }

test "the first screen has the whole ship and its systems" {
  lines = lines_after("")
  expect lines[0] == "Whole ship 10,000 kg LCG 14.300 TCG 0.100 VCG 2.200 m"
  expect lines.has("▸ Hull 7,000 14% 16.86 0.00 2.43 -5,967 +233 -533")
  expect lines.has("▸ Machinery 3,000 33% 8.33 0.33 1.67 +2,557 -100 +229")
}

test "both views end in the same total" {
  expect lines_after(each("", "v")).has("Total 10,000 20% 14.30 0.10 2.20 - - -")
}

test "Enter descends, and Left comes back to the same row" {
  lines = lines_after("{down}\r")
  expect lines.any(line => line.starts_with("By system > Machinery"))
  expect lines.has("Engine 2,000 weighed 5.00 2.00 1.00 +2,325 -475 +300")
  expect ui.highlighted_text(frame_after("{down}\r{left}")).contains("Machinery")
}

test "a screen of any size can be drawn" (columns: u8, rows: u8) {
  _ = frame_after("v\r", width: columns, height: rows)
}

test "g isolates the guesses, and leaves the whole ship's figures alone" {
  lines = lines_after("g")
  expect lines[..2] == lines_after("")[..2] and lines[1] == "20% guessed 60% calculated 20% weighed"
  expect lines.any(line => line.starts_with("By system") and line.contains("guesses only"))
  expect lines.any(line => line.starts_with("Total 2,000 100%"))
  expect lines_after("gg") == lines_after("")
}

test "f goes round the filters, and one may leave nothing to show" {
  expect lines_after("\rffff").has("Nothing to show here.")
  expect lines_after("\rffff\r{left}f") == lines_after("")
}

test "i lists the items, and r changes what they're ranked by" {
  expect lines_after("i").has("By system 4 items by pull")
  expect ui.highlighted_text(frame_after("irrr")).contains("Plating")
  expect lines_after("girrr").has("By system guesses only 2 items by VCG shift")
}

test "the selected row is described below the table" {
  expect lines_after(down).has("Machinery: 30% of the ship, 33% guessed, 67% weighed")
}

test "Enter on an item opens its card, and Left closes only that" {
  expect frame_after("{down}\r\r").text().contains("1,500 kg  Block (BLOCK), guessed")
  expect lines_after("{down}\r\r{left}") == lines_after("{down}\r")
}

test "q quits from a card too" {
  var screen = Screen.new(Browser.new(barge()))
  _ = screen.draw("i\rq")
  expect screen.browser.card is not none and screen.session.has_quit()
}

test "a wide screen has a bar for each row's pull" {
  bars = frame_after("i", width: 120)
    .text()
    .lines()
    .map(line => line.count("━"))
    .filter(size => size > 0)
  expect bars == [16, 13, 12, 2]
  expect not frame_after("i").text().contains("━")
}

test "whatever is pressed or clicked, the rows add up to the total" (choices: List<u8>) {
  var screen = Screen.new(Browser.new(barge()), width: 100)
  _ = screen.draw()
  for choice in choices.first_items(60) {
    events = screen.session.active_events()
    screen.session.send_event(events[choice % events.size])
    _ = screen.draw()
    browser = screen.browser
    expect rows_in(browser).is_empty() or browser.selected < rows_in(browser).size
    expect rows_in(browser).sum(row => row.load.kg) == total_in(browser).load.kg
  }
}

test "all of a long card can be read, even on a small screen" {
  var items = "A,Module,Hull,,900,weighed,0,0,0,,,\n"
  for part in 1..=40 {
    items.add("{part},{"Long ".repeat(20)}part,Hull,A,20,guessed,0,0,0,,,\n")
  }

  (width, height) = each((80, 24), (60, 12))
  expect frame_after("i\r{end}", browser_of(items), width, height).text().contains("(40),")
}

test "the rest of an engine is a row of its own, with a card" {
  browser = Browser.new(tug())
  systems = lines_after("", browser)
  expect systems[0] == "Whole ship 108,000 kg LCG 9.630 TCG 0.000 VCG 1.926 m"
  expect systems.any(line => line.starts_with("▸ Electrical 90 "))

  lines = lines_after("{down}\r", browser)
  expect lines[6..8] == ["Rest of Engine 7,910 calc. 5.00 0.00 1.00 +365.9 0.0 +73.2", ""]
  expect lines.has("Rest of Engine: 7% of the ship, calculated")
  expect lines.has("Without it the ship balances 365.9 mm forward, 73.17 mm up")
  expect lines_after("{down}\r\r", browser).any(line => line.contains("╭ Rest of Engine ─"))
}

fn cabins_at(width: Int) -> List<Text> { lines_after("{down}\r", Browser.new(liner()), width) }

test "a large ship's figures, names and headings are whole at 80 columns" {
  lines = cabins_at(80)
  expect lines.has("Cabin 1 900 guessed 30.00 12.00 31.00 +4.038 -0.684 -1.010 ┃")
  expect lines_after("{down}\r{end}", Browser.new(liner()))
    .any(line => line.starts_with("Cabin 2000 900 "))
  expect lines[4..6]
    == ["Its own center, m Shift without it, mm", "Name kg Guessed LCG TCG VCG LCG TCG VCG"]
  expect lines.has("Total 1,800,000 100% 30.00 0.00 31.00 +9,114 0.000 -2,278")
}

// Returns the headings, the first row and the total.
fn cabin_table_at(width: Int) -> List<Text> {
  lines = cabins_at(width)
  total = lines.first_where(line => line.starts_with("Total")) else panic("there's a total")
  [lines[5], lines[6].trim_suffix(" ┃"), total]
}

test "a narrow table gives up decimals before it gives up a column" {
  expect cabin_table_at(74)[1] == "Cabin 1 900 guessed 30.00 12.00 31.00 +4.038 -0.684 -1.010"
  expect cabin_table_at(73)[1] == "Cabin 1 900 guessed 30.0 12.0 31.0 +4.038 -0.684 -1.010"
  expect cabin_table_at(66)[1] == "Cabin 1 900 guessed 30 12 31 +4.04 -0.68 -1.01"
  expect cabin_table_at(64)[1] == "Cabin 1 900 guessed 30 12 31 +4 -1 -1"
}

test "columns go with their headings, and the name, the mass and the shifts go last" {
  expect cabin_table_at(60) == [
    "Name kg Guessed LCG TCG VCG",
    "Cabin 1 900 guessed +4.038 -0.684 -1.010",
    "Total 1,800,000 100% +9,114 0.000 -2,278",
  ]
  expect cabin_table_at(46) == [
    "Name kg LCG TCG VCG",
    "Cabin 1 900 +4.038 -0.684 -1.010",
    "Total 1,800,000 +9,114 0.000 -2,278",
  ]
  expect cabin_table_at(40)[0] == "Name kg LCG VCG"
  expect cabin_table_at(36) == ["Name kg VCG", "Cabin 1 900 -1.010", "Total 1,800,000 -2,278"]
  expect cabin_table_at(24) == ["Name kg", "Cabin 1 900", "Total 1,800,000"]
}

test "a guess whose share rounds to 0 kg still shows in the percentages" {
  browser = browser_of("""
    T,Tank,Hull,,1000,weighed,5,0,1,,,
    C,Cable,Electrical,,1,guessed,0,0,1,30,,
    """)
  everything = lines_after("v", browser)
  expect everything.any(line => line.starts_with("▸ Aft 1,000 <1% "))
  expect everything.has("Aft: >99% of the ship, <1% guessed, >99% weighed")

  guesses = lines_after("vg{down}", browser)
  expect guesses.any(line => line.starts_with("▸ Aft 0 100% "))
  expect guesses.has("Aft: <1% of the ship, 100% guessed")
}

test "millimeters aren't cut down to meters" {
  browser = Browser.new(tug())
  expect lines_after("{down}\r", browser, 41).has("Without it the ship balances 365.9 mm fo…")
  expect lines_after("{down}\r", browser, 38).has("Without it the ship balances 365.9 mm…")
  expect lines_after("{down}\r", browser, 37).has("Without it the ship balances 365.9 …")
}

fn module_with_parts(basis: Basis) -> Browser {
  parts = List.filled_by(40, id => "{id},Part {id} of 40,Hull,M,20,guessed,0,0,0,,,")
  browser_of("M,Module,Hull,,800,{basis.name},0,0,0,,,\n{parts.join("\n")}")
}

test "Page Down and Page Up pass every row, and every line of a card" {
  (basis, opening) = each((Basis.guessed, "i"), (Basis.weighed, "i\r"))
  keys: List<Str> = [opening] + List.filled(4, page_down) + List.filled(4, page_up)

  // A page is as long as the last frame's list, so this draws one after each key.
  var screen = Screen.new(module_with_parts(basis))
  pages = keys.map(key => screen.draw(key).text())
  for id in 0..40 {
    expect pages[..5].any(page => page.contains("Part {id} of"))
    expect pages[4..].any(page => page.contains("Part {id} of"))
  }

  expect pages[8] == pages[0]
}

test "each basis has its own color, at the top and in the table" {
  lines = frame_after("i").runs()
  (basis, cell, color) = each(
    ("guessed", "guessed", tui.Color.yellow),
    ("calculated", "calc.", tui.Color.cyan),
    ("weighed", "weighed", tui.Color.green),
  )
  expect lines[1].first_where(run => run.text.contains(basis))?.style.color == color
  expect lines[6..10].join([]).first_where(run => run.text.contains(cell))?.style.color == color
}
