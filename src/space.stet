// Places on the ship. x runs forward, y to port and z up.

pub type Axis = x | y | z

// Ten kilometers. With `load.max_kg`, this keeps the ship's moments inside an i128.
pub const max_millimeters = 10_000_000

pub type Millimeters = Int where -max_millimeters <= it <= max_millimeters

pub data Point { x: Millimeters, y: Millimeters, z: Millimeters }

pub fn Point.along(self, axis: Axis) -> Millimeters {
  match axis {
    :x => @x
    :y => @y
    :z => @z
  }
}

// The straight line that an item's mass is spread evenly along. A compact item's ends are equal.
pub data Run { start: Point, end: Point }

pub fn Run.at(point: Point) -> Run { Run { start: point, end: point } }

// A run is measured in this many equal steps, whatever its length.
pub const steps_per_run = 1_000_000_000

pub type Step = Int where 0 <= it <= steps_per_run

// A step is a billionth of a whole number of millimeters, so this is exact.
pub fn Run.picometers_at(self, step: Step, axis: Axis) -> Int {
  start = @start.along(axis)
  start * steps_per_run + (@end.along(axis) - start) * step
}

// The steps of a run from `from` up to, but not including, `to`.
pub data Stretch { from: Step, to: Step }

pub fn Stretch.has(self, step: Step) -> Bool { @from <= step < @to }

// A box includes its faces.
pub data Bounds { low: Point, high: Point }
  where low.x < high.x and low.y < high.y and low.z < high.z

// Returns the stretch of a run that's inside the box, to the nearest step, or none if it misses the
// box or only passes through a point of its surface.
pub fn Bounds.clip(self, run: Run) -> Stretch? {
  var from = 0, to = steps_per_run
  for axis in Axis.all {
    (start, end) = (run.start.along(axis), run.end.along(axis))
    (low, high) = (@low.along(axis), @high.along(axis))
    if max(start, end) < low or high < min(start, end) { return none }
    if start == end { continue }

    // Two boxes that share a face get the same step for it, so no gap opens between them.
    (at_low, at_high) = (step_reaching(low, start, end), step_reaching(high, start, end))
    from = max(from, min(at_low, at_high))
    to = min(to, max(at_low, at_high))
  }

  if from < to { Stretch { from, to } } else { none }
}

// The answer is outside the run if the run never reaches `plane`.
fn step_reaching(plane: Millimeters, start: Millimeters, end: Millimeters) -> Int {
  (plane - start).mul_div(steps_per_run, end - start, :half_up) else panic("the ends differ")
}
