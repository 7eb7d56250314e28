// Presses keys on generated ships, and checks all that's drawn against the model. Nothing is read
// from the Browser, so a figure has to be right for the name and the heading that a user sees.
import extra/tui
import ./browser { Browser }
import ./estimate { Basis }
import ./listing { Filter, Query, Ranking }
import ./model { Line, Share, Sketch, Triple, micrograms, micrograms_with, whole_kg }
import ./screens { Screen, squeezed }

const axes: List<Text> = ["LCG", "TCG", "VCG"]
const first_row = 6

// It has room for the most rows that a sketch can have, even if the help for keys wraps.
const height = 32

// On a narrower screen, the lines around the table may be cut.
pub const uncut_width = 100

// `end` is the column after its last letter.
data Word { text: Text, end: Int }

fn words_in(line: Str) -> List<Word> {
  var words = List<Word>(), end = -1
  for text in line.split(' ') {
    end += 1 + text.char_count()
    if not text.is_empty() { words.push(Word { text, end }) }
  }

  words
}

// The figure is `exact`, rounded to as many places as it has.
fn is_rounded(figure: Str, exact: F64) -> Bool {
  shown = figure.replace(",", "").to_float() else return false
  places = figure.cut('.').1?.size else 0
  (shown - exact).abs() <= 0.5 / F64(10.pow(places)) + 2e-6
}

fn percent(part: Int, whole: Int) -> Text {
  if part == 0 { return "0%" }
  if part == whole { return "100%" }
  if 200 * part < whole { return "<1%" }
  if 200 * part >= 199 * whole { ">99%" } else { "{(200 * part + whole) / (2 * whole)}%" }
}

// A percentage is of the mass that's really there, however little.
fn percent_with(shares: [Share], basis: Basis) -> Text {
  percent(micrograms_with(shares, basis), micrograms(shares))
}

fn check_top_lines(screen: [Str], ship: [Share]) {
  kg = whole_kg(ship)
  words = screen[0].words().list()
  expect words[..4].join(" ") == "Whole ship {kg.with_commas()} kg"
  if model.center_of(ship) is some(center) {
    for axis in 0..3 {
      (heading, figure) = (words[4 + 2 * axis], words[5 + 2 * axis])
      expect heading == axes[axis]
        and is_rounded(figure, center[axis])
        and figure.cut('.').1?.size == 3
    }
  } else {
    expect words[4..].join(" ") == "no center of gravity"
  }

  expect squeezed(screen[1])
    == Basis.all.map(basis => "{percent_with(ship, basis)} {basis.name}").join(" ")
}

// Figures end in the same column as their headings, and the first caption from there on says
// whether they're meters of a center or millimeters of a shift.
fn check_cells(screen: [Str], drawn: Str, line: Line) {
  cells = words_in(drawn)
  units = words_in(screen[4]).filter(word => word.text == "m" or word.text == "mm")
  for heading in words_in(screen[5]).filter(word => word.text != "Name" and word.text != "Pull") {
    cell: Text = cells.first_where(word => word.end == heading.end)?.text else ""
    if axes.find(heading.text) is some(axis) {
      is_shift = units.first_where(unit => unit.end >= heading.end)?.text == "mm"
      check_length(cell, if is_shift { line.shift } else { line.center }, axis, is_shift)
    } else if heading.text == "kg" {
      kg = whole_kg(line.shares)
      expect cell == "{if line.status is not none and kg > 0 { "+" } else { "" }}{kg.with_commas()}"
    } else if line.status is some(status) {
      before = cells.filter(word => word.end <= heading.end).map(word => word.text).join(" ")
      expect heading.text == "Status" and not cell.is_empty() and before.ends_with(" {status}")
    } else if line.is_group {
      expect cell == percent_with(line.shares, :guessed)
    } else {
      expect cell == line.shares[0].basis.name.replace("calculated", "calc.")
    }
  }
}

pub fn check_length(cell: Str, meters: Triple?, axis: Int, is_shift: Bool) {
  if meters is some(known) {
    expect is_rounded(cell, known[axis] * if is_shift { 1000.0 } else { 1.0 })
    expect cell.starts_with("+") == (is_shift and (cell.replace(",", "").to_float() else 0.0) > 0.0)
  } else {
    expect cell == "-"
  }
}

// Only the total may have fewer decimals than the rest of its column.
fn check_places(screen: [Str], rows: Int) {
  cells = screen[first_row..first_row + rows].flat_map(drawn => words_in(drawn))
  for heading in words_in(screen[5]).filter(word => axes.has(word.text)) {
    column = cells.filter(cell => cell.end == heading.end and cell.text != "-")
    expect Set.of(column.map(cell => cell.text.cut('.').1?.size else 0)).size <= 1
  }
}

// A bar is 32 half cells long for the hardest pull.
fn check_bar(drawn: Str, line: Line, lines: [Line]) {
  halves = F64(2 * drawn.count("━") + drawn.count("╸"))
  hardest = lines.filter_map(other => other.pull()).max_by(pull => pull) else 0.0
  pull = line.pull() else 0.0
  expect (halves * hardest - 1e-6) <= 32.0 * pull <= (halves + 1.0) * hardest + 1e-6
}

pub fn check_table(screen: [Str], ship: [Share], query: Query) -> List<Line> {
  check_rows(screen, model.lines_of(ship, query), model.total_of(ship, query), query.ranking)
}

// Returns the model's rows, in the order that they're drawn.
pub fn check_rows(screen: [Str], lines: [Line], total: Line, ranking: Ranking) -> List<Line> {
  var ranked = List<Line>()
  for drawn in screen[first_row..first_row + lines.size] {
    // Only "(in no compartment)" is too long for the ten letters that every name gets.
    name = "{drawn.trim_prefix("▸").trim_start()} "
    line = lines.first_where(each => name.starts_with("{each.name} ".trim_suffix("mpartment) ")))
      else panic("the model has no row for {drawn}")
    expect drawn.starts_with("▸") == line.is_group
    expect ranked.all(above => above.name != line.name and above.may_precede(line, ranking))
    check_cells(screen, drawn, line)
    if screen[5].contains("Pull") { check_bar(drawn, line, lines) }
    ranked.push(line)
  }

  check_places(screen, lines.size)
  below = squeezed(screen[first_row + lines.size])
  expect if lines.is_empty() { below.starts_with("Nothing to show") } else { below == "" }
  last = screen.first_where(drawn => drawn.starts_with("  Total")) else panic("there's a total")
  check_cells(screen, last, total)
  ranked
}

fn summary_of(sketch: Sketch, line: Line) -> Text {
  kg = whole_kg(line.shares)
  of_ship = percent(micrograms(line.shares), micrograms(sketch.shares()))
  var parts: List<Text> = ["{line.name}: {of_ship} of the ship"]
  if line.is_group {
    for basis in Basis.all.filter(basis => micrograms_with(line.shares, basis) > 0) {
      parts.push("{percent_with(line.shares, basis)} {basis.name}")
    }
  } else {
    Share { of, basis, .. } = line.shares[0]
    parts.push(basis.name)
    if kg < of.kg {
      parts.push("{kg.with_commas()} of its {of.kg.with_commas()} kg")
    }

    replaced = if basis == :weighed { sketch.parts_in(of.id).size } else { 0 }
    if replaced > 0 { parts.push("replaces {replaced.with_noun("part", "parts")}") }
  }

  parts.join(", ")
}

pub fn check_sentence(sentence: Str, shift: Triple?, no_mass: Str = "no mass left") {
  expect sentence.contains(no_mass) == (shift is none)
  meters = shift else return
  words = sentence.replace(",", "").words().map(word => Text(word))
  for axis, (ahead, back) in [("forward", "aft"), ("port", "starboard"), ("up", "down")] {
    millimeters = meters[axis] * 1000.0
    if words.find_where(word => word == ahead or word == back) is some(at) {
      expect words[at - 1] == "mm"
      expect is_rounded(words[at - 2], if words[at] == ahead { millimeters } else { -millimeters })
    } else {
      expect is_rounded("0.000", millimeters)
    }
  }
}

// Where the user should be.
pub data Place {
  query: Query = Query {},
  other_route: List<Text> = [],
  selected: Int = 0,
  is_on_card: Bool = false,
  can_compare: Bool = false,
  is_on_changes: Bool = false,
}

pub fn check_place_line(drawn: Str, place: Place, rows: Int) {
  query = place.query
  filter = if query.filter == :everything { "" } else { query.filter.title }
  listed = if query.is_flat { rows.with_noun("item", "items") } else { "ranked" }
  heading = if place.is_on_changes { "Changes by" } else { "By" }
  route = (["{heading} {query.way.name}"] + query.route).join(" > ")
  expect squeezed(drawn) == squeezed("{route} {filter} {listed} by {query.ranking.title}")
}

pub fn check_margin(screen: [Str], sketch: Sketch) {
  expect screen[2].replace("─", "").trim()
    == if sketch.percent() == 0 { "" } else { "margin {sketch.percent()}%" }
}

fn check_around_table(screen: [Str], sketch: Sketch, place: Place, ranked: [Line], width: Int) {
  check_margin(screen, sketch)
  if width < uncut_width { return }
  check_top_lines(screen, sketch.shares())
  check_place_line(screen[3], place, ranked.size)
  if ranked.get(place.selected) is some(line) {
    expect squeezed(screen[height - 3]) == summary_of(sketch, line)
    check_sentence(screen[height - 2], line.shift)
  }
}

fn check_screen(frame: tui.Frame, sketch: Sketch, query: Query) {
  text = frame.text()
  screen = text.split('\n').list()
  ranked = check_table(screen, sketch.shares(), query)
  check_around_table(screen, sketch, Place { query }, ranked, frame.columns)
}

pub type Width = Int where 20 <= it <= 140

test "every figure that's drawn is the one for its row and its heading" (
  sketch: Sketch,
  width: Width,
) {
  var screen = Screen.new(Browser.new(sketch.ship()), each(width, 120), height)
  check_screen(screen.draw(), sketch, Query {})
  check_screen(screen.draw("i"), sketch, Query { is_flat: true })

  check_screen(screen.draw("iv"), sketch, Query { way: :compartment })
}

test "a crowded ship's figures are right at every width, however long they are" {
  sketch = model.crowded(zoom: each(0..=3))
  var screen = Screen.new(Browser.new(sketch.ship()), 80, height)
  screen.session.send_keys("i")
  for width in 20..=140 {
    screen.session.resize((width, height))
    check_screen(screen.draw(), sketch, Query { is_flat: true })
  }
}

pub table Press | key: tui.Key {
  enter         | :enter
  right         | :right
  left          | :left
  backspace     | :backspace
  escape        | :escape
  down          | :down
  up            | :up
  home          | :home
  end           | :end
  way           | :char('v')
  items         | :char('i')
  rank          | :char('r')
  guesses       | :char('g')
  filter        | :char('f')
  changes       | :char('c')
}

// These are in the order that README.md gives, and come back to the first.
const filters: List<Filter> = [
  :everything,
  :guessed,
  :unweighed,
  :calculated,
  :weighed,
  :everything,
]

const rankings: List<Ranking> = [:pull, :lengthwise, :sideways, :vertical, :mass, :by_name, :pull]

fn after<T: Plain + Equal>(choices: [T], choice: T) -> T {
  choices[(choices.find(choice) else panic("it's listed")) + 1]
}

fn Place.show(edit self, take query: Query) { (@query, @selected) = (query, 0) }

// `ranked` is what was on the screen. Returns the name of the group that was left, if any.
fn Place.press(edit self, press: Press, ranked: [Line]) -> Text? {
  if @is_on_card {
    @is_on_card = press is not (:enter | :left | :backspace | :escape)
    return none
  }

  query = copy @query
  match press {
    :enter | :right => if ranked.get(@selected) is some(line) {
      if line.is_group { @show(Query { ..query, route: query.route + [line.name] }) }
      @is_on_card = not line.is_group
    }
    :left | :backspace | :escape => if query.route.last() is some(name) {
      @show(Query { ..query, route: query.route[..query.route.size - 1] })
      return name
    }
    :down => @selected = max(min(@selected + 1, ranked.size - 1), 0)
    :up => @selected = max(@selected - 1, 0)
    :home => @selected = 0
    :end => @selected = max(ranked.size - 1, 0)
    :way => {
      route = replace(edit @other_route, query.route)
      @show(Query {
        ..query,
        way: if query.way == :system { :compartment } else { :system },
        route,
      })
    }
    :items => @show(Query { ..query, is_flat: not query.is_flat })
    :rank => @show(Query { ..query, ranking: after(rankings, query.ranking) })
    :guesses => @show(Query {
      ..query,
      filter: if query.filter == :guessed { :everything } else { :guessed },
    })
    :filter => @show(Query { ..query, filter: after(filters, query.filter) })
    :changes => if @can_compare { (@is_on_changes, @selected) = (not @is_on_changes, 0) }
  }

  none
}

// Other tests check the rest of a card. Its id is only looked for as it opens, before it can be
// scrolled away, and only with one revision, where a part has just one id.
fn check_card(frame: Str, line: Line, has_id: Bool) {
  expect squeezed(frame).contains("╭ {line.name} ─")
  if has_id {
    expect squeezed(frame).contains("│ Id {line.shares[0].of.id} ")
  }
}

// Checks the first screen, and the one after each press. `check_listed` returns the model's rows in
// the order that they're drawn, and `check_others` is for the lines around them.
pub fn check_presses(
  take shown: Screen,
  presses: [Press],
  can_compare: Bool,
  check_listed: fn([Str], Place) -> List<Line>,
  check_others: fn([Str], Place, [Line]),
) {
  var place = Place { can_compare }, ranked = List<Line>()
  for turn in 0..=presses.size {
    was_on_card = place.is_on_card
    var left: Text? = none
    if presses.get(turn - 1) is some(press) {
      shown.session.send_event(:key(press.key, :plain))
      left = place.press(press, ranked)
    }

    text = shown.draw().text()
    if place.is_on_card {
      check_card(text, ranked[place.selected], has_id: not was_on_card and not can_compare)
      continue
    }

    screen = text.split('\n').list()
    ranked = check_listed(screen, place)
    if left is some(name) {
      place.selected = ranked.find_where(line => line.name == name) else 0
    }

    check_others(screen, place, ranked)
  }
}

fn check_ship(sketch: Sketch, presses: [Press], width: Width) {
  shares = sketch.shares()
  check_presses(
    Screen.new(Browser.new(sketch.ship()), width, height),
    presses,
    can_compare: false,
    check_listed: (screen, place) => check_table(screen, shares, place.query),
    check_others: (screen, place, ranked) => check_around_table(
      screen, sketch, place, ranked, width,
    ),
  )
}

pub type Presses = List<Press> where it.size <= 20

test "whatever is pressed, the screen is the model's" (
  sketch: Sketch,
  presses: Presses,
  width: Width,
) {
  check_ship(each(sketch, model.crowded()), presses, each(width, 120))
}

// Goes through both views under every filter and ranking. `in_group` is pressed inside a group, and
// `on_card` on a card, where it does nothing.
pub fn tour(in_group: [Press], on_card: Press) -> List<Press> {
  descent: List<Press> = [:enter, :down] + in_group + [:right, :enter, :left, :escape, :backspace]
  items: List<Press> = [:items, :end, :up, :enter, on_card, :enter, :home, :items]
  var presses = List<Press>()
  for _ in Ranking.all {
    presses.append(descent + items + [:down, :enter, :way] + descent + items)
    presses.append([:way, :left, :filter, :rank])
  }

  presses
}

test "a tour of a crowded ship, under every filter and ranking" {
  presses = tour(in_group: [], on_card: :rank) + [:guesses, :filter, :guesses, :guesses]
  check_ship(model.crowded(), presses, each(120, 80, 48))
}
