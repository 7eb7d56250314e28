import ./fixtures { point }
import ./space { Axis, Point }

fn room(name: Str, low: Point, high: Point) -> Room {
  Room { compartment: [name], bounds: Bounds { low, high } }
}

// Three holds in a row, each 10 m long, 8 m wide and 5 m high.
fn holds() -> Layout {
  Layout {
    rooms: [
      room("aft", point(0, -4, 0), point(10, 4, 5)),
      room("mid", point(10, -4, 0), point(20, 4, 5)),
      room("fore", point(20, -4, 0), point(30, 4, 5)),
    ],
  }
}

fn divided(layout: Layout, kg: Kilograms, start: Point, end: Point) -> Text {
  layout.divide(kg, Run { start, end })
    .map(share => "{share.compartment[0]} {share.load.kg}")
    .join(", ")
}

test "a pipe is divided by the length in each compartment" {
  expect divided(holds(), 200, point(5, 0, 1), point(25, 0, 1)) == "aft 50, mid 100, fore 50"
  expect divided(holds(), 170, point(22, 3, 4), point(5, -3, 1)) == "fore 20, mid 100, aft 50"
}

test "each share balances inside its own compartment, however light it is" {
  shares = holds().divide(1, Run { start: point(5, 0, 1), end: point(25, 0, 1) })
  expect shares.map(share => share.load.center()?.x else 0)
    == [7_500_000_000, 15_000_000_000, 22_500_000_000]
}

test "what sticks out at both ends is one share" {
  expect divided(holds(), 40, point(-5, 0, 1), point(35, 0, 1))
    == "(in no compartment) 10, aft 10, mid 10, fore 10"
  expect divided(Layout { rooms: [] }, 9, point(1, 1, 1), point(1, 1, 1)) == "(in no compartment) 9"
}

test "an item on a bulkhead is counted once, in the compartment that's listed first" {
  expect divided(holds(), 9, point(10, 0, 1), point(10, 0, 1)) == "aft 9"
  expect divided(holds(), 9, point(20, -4, 0), point(20, 4, 5)) == "mid 9"
}

test "plating on either side is inside" {
  side = each(-4, 4)
  expect divided(holds(), 20, point(0, side, 5), point(20, side, 5)) == "aft 10, mid 10"
}

test "a pipe that ends at a bulkhead has no share beyond it" {
  expect divided(holds(), 9, point(10, 0, 1), point(20, 0, 1)) == "mid 9"
}

test "a tank that's listed first is cut out of the hold around it" {
  layout = Layout { rooms: [room("tank", point(2, -1, 0), point(5, 1, 2))] + holds().rooms }
  expect divided(layout, 100, point(0, 0, 1), point(10, 0, 1)) == "aft 70, tank 30"
}

// Everything is on a small grid, so that runs often lie in faces and pass through corners.
type Cell = Int where 0 <= it <= 4
type Spot = (Cell, Cell, Cell)
type Name = a | b | c
type SmallKg = Int where 0 <= it <= 100_000

fn Bounds.has_point(self, run: Run, numerator: Int, denominator: Int) -> Bool {
  Axis.all.all(axis => {
    scaled = run.start.along(axis) * (denominator - numerator) + run.end.along(axis) * numerator
    @low.along(axis) * denominator <= scaled <= @high.along(axis) * denominator
  })
}

test "shares agree with walking along the run" (
  boxes: List<(Name, Spot, Spot)>,
  start: Spot,
  end: Spot,
  kg: SmallKg,
) {
  rooms = boxes.map(((name, low, size)) => {
    high = point(low.0 + size.0 + 1, low.1 + size.1 + 1, low.2 + size.2 + 1)
    room(name.name, point(low.0, low.1, low.2), high)
  })

  run = Run { start: point(start.0, start.1, start.2), end: point(end.0, end.1, end.2) }

  // On this grid every wall is at a twelfth of the run, so look at the middle of each twelfth.
  var twelfths = Map<Route, Int>()
  for at in 0..12 {
    found = rooms.first_where(each_room => each_room.bounds.has_point(run, 2 * at + 1, 24))
    twelfths.increment(found?.compartment else outside)
  }

  shares = Layout { rooms }.divide(kg, run)
  expect shares.map(share => share.compartment) == twelfths.keys()
  for share in shares {
    expect (12 * share.load.kg - kg * twelfths[share.compartment]).abs() < 12
  }
}
