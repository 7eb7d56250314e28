// Checks the rows of every screen of generated ships against the model.
import ./estimate { Percent }
import ./fixtures
import ./listing { Filter, Query, Ranking, Row, Way }
import ./load { Vector }
import ./model { Line, Share, Sketch, Triple, micrograms_with, whole_kg }
import ./ship { Piece, Ship }

// They agree to a micrometer, which is the finest that's shown.
pub fn agree(found: Vector?, expected: Triple?) -> Bool {
  (some(vector), some(meters)) = (found, expected) else return found is none and expected is none
  [0, 1, 2].all(
    axis => (F64([vector.x, vector.y, vector.z][axis]) / 1e9 - meters[axis]).abs() < 1e-6
  )
}

fn check_row(row: Row, line: Line) {
  expect agree(row.center, line.center) and agree(row.shift, line.shift)
  expect row.load.kg == whole_kg(line.shares) and (row.subject is :group(_)) == line.is_group
  expect row.mix.guessed == micrograms_with(line.shares, :guessed)
  expect row.mix.calculated == micrograms_with(line.shares, :calculated)
  expect row.mix.weighed == micrograms_with(line.shares, :weighed)
}

fn check_screens(ship: Ship, shares: [Share], query: Query) {
  (rows, lines) = (query.rows(ship), model.lines_of(shares, query))
  names = rows.map(row => Text(row.subject.name(ship)))
  expect names.sorted() == lines.map(line => line.name).sorted()

  ranked = names.filter_map(name => lines.first_where(line => line.name == name))
  for at, row in rows {
    check_row(row, ranked[at])
    expect at == 0 or ranked[at - 1].may_precede(ranked[at], query.ranking)
    if row.subject is :group(group) { check_screens(ship, shares, query.inside(group)) }
  }

  check_row(query.total(ship), model.total_of(shares, query))
}

test "every screen agrees with the model" (sketch: Sketch, filter: Filter, is_flat: Bool) {
  (ship, shares) = (sketch.ship(), sketch.shares())
  expect ship.total.kg == whole_kg(shares)
  for way in Way.all {
    for ranking in Ranking.all {
      check_screens(ship, shares, Query { way, filter, ranking, is_flat })
    }
  }
}

test "adding a row anywhere in the file never makes the ship lighter" (
  sketch: Sketch,
  places: [u8; 12],
) {
  var rows = List<Text>(), kg = 0
  for at, row in sketch.item_rows() {
    rows.insert(Int(places[at]) % (at + 1), row)
    before = replace(edit kg, sketch.ship_from(rows).total.kg)
    expect kg >= before
  }

  expect kg == whole_kg(sketch.shares())
}

fn weighed_pieces(ship: Ship) -> List<Piece> {
  ship.pieces.filter(piece => piece.basis == :weighed)
}

// This only asks the two ships, and not the model.
test "a larger margin never makes the ship lighter, or alters a weighed share" (
  sketch: Sketch,
  other: Percent,
) {
  less = Sketch { ..sketch, margin: min(sketch.percent(), other) }.ship()
  more = Sketch { ..sketch, margin: max(sketch.percent(), other) }.ship()
  expect more.total.kg >= less.total.kg and weighed_pieces(more) == weighed_pieces(less)
}

fn check_rounding(ship: Ship, shares: [Share], copies: Int, query: Query) {
  rows = query.rows(ship)
  for line in model.lines_of(shares, query).filter(line => line.is_group) {
    row = rows.first_where(row => row.subject == :group(line.name)) else panic("it has no row")
    error = row.load.kg * 1_000_000_000 - copies * model.micrograms(line.shares)
    expect error.abs() < 1_000_000_000
    check_rounding(ship, shares, copies, query.inside(line.name))
  }
}

type Copies = Int where 1 <= it <= 60

test "a compartment has the mass of each basis that lies in it, however many items are divided" (
  drawn: Sketch,
  copies: Copies,
) {
  sketch = each(drawn, model.crowded())
  ship = sketch.ship_from(List.filled_by(copies, at => sketch.item_rows("{at}-")).join([]))
  for filter in [Filter.guessed, :calculated, :weighed] {
    check_rounding(ship, sketch.shares(), copies, Query { way: :compartment, filter })
  }
}

// These have the characters on each side of the digits and the letters, and some that aren't ASCII.
const scraps: List<Text> = [
  "0",
  "00",
  "1",
  "2",
  "9",
  "10",
  "99999999999999999999",
  "a",
  "A",
  "z",
  "Z",
  " x",
  "-",
  ".",
  "/",
  ":",
  "@",
  "[",
  "_",
  "`",
  "\{",
  "é",
  "É",
  "٣",
]

type Scrap = Int where 0 <= it < 24
type Scraps = List<Scrap> where it.size <= 4

test "rows that tie are in the model's order of names, under any ranking" (
  spellings: List<Scraps>,
  ranking: Ranking,
) {
  written = spellings.map(spelling => "n" + spelling.map(at => scraps[at]).join(""))
  rows = List.filled_by(written.size, id => "{id},{written[id]},S,,9,guessed,1,0,1,,,")
  ship = fixtures.ship_of(rows.join("\n"))
  listed = Query { ranking, is_flat: true }.rows(ship).map(row => Text(row.subject.name(ship)))
  var expected = copy written
  expected.sort_with((one, other) => model.is_earlier_name(one, other))
  expect listed == expected
}
