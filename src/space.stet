// Places on the ship. x runs forward, y to port and z up.

pub type Axis = x | y | z

// Ten kilometers. With `load.max_kg`, this keeps the ship's moments inside an i128.
pub const max_millimeters = 10_000_000

pub type Millimeters = Int where -max_millimeters <= it <= max_millimeters

pub data Point { x: Millimeters, y: Millimeters, z: Millimeters }

pub fn Point.along(self, axis: Axis) -> Millimeters {
  match axis {
    :x => @x
    :y => @y
    :z => @z
  }
}

claim every point: Point {
  point.along(:x) == point.x and point.along(:y) == point.y and point.along(:z) == point.z
}

// The straight line that an item's mass is spread evenly along. A compact item's ends are equal.
pub data Run { start: Point, end: Point }

pub fn Run.at(point: Point) -> Run { Run { start: point, end: point } }

// A run is measured in this many equal steps, whatever its length.
pub const steps_per_run = 1_000_000_000

pub type Step = Int where 0 <= it <= steps_per_run

// A step is a billionth of a whole number of millimeters, so this is exact.
pub fn Run.picometers_at(self, step: Step, axis: Axis) -> Int {
  start = @start.along(axis)
  start * steps_per_run + (@end.along(axis) - start) * step
}

// Where the middle of a step is, in half picometers.
pub spec fn Run.middle_of(self, step: Int, axis: Axis) -> Int {
  middle_between(@start.along(axis), @end.along(axis), step)
}

spec fn middle_between(start: Int, end: Int, step: Int) -> Int {
  half_picometers(start) + (end - start) * (2 * step + 1)
}

spec fn half_picometers(millimeters: Int) -> Int { millimeters * 2_000_000_000 }

// The steps of a run from `from` up to, but not including, `to`.
pub data Stretch { from: Step, to: Step }

pub fn Stretch.has(self, step: Step) -> Bool { @from <= step < @to }

// A box includes its faces.
pub data Bounds { low: Point, high: Point }
  where low.x < high.x and low.y < high.y and low.z < high.z

// The middle of this step of the run is in the box. A middle that's exactly on a face which the run
// passes through is on the side that the run comes from.
pub spec fn Bounds.holds(self, run: Run, step: Int) -> Bool {
  @spans(run, step, :x) and @spans(run, step, :y) and @spans(run, step, :z)
}

spec fn Bounds.spans(self, run: Run, step: Int, axis: Axis) -> Bool {
  (start, end) = (run.start.along(axis), run.end.along(axis))
  (low, high) = (@low.along(axis), @high.along(axis))
  if start == end { return low <= start <= high }
  is_past(low, start, end, step) != is_past(high, start, end, step)
}

// By the middle of this step, a run from `start` to `end` has gone through the plane.
spec fn is_past(plane: Int, start: Int, end: Int, step: Int) -> Bool {
  middle = middle_between(start, end, step)
  if start < end { middle > half_picometers(plane) } else { middle < half_picometers(plane) }
}

// A box never has a step whose middle is outside it, and has each one whose middle is off its faces
// and inside.
pub proof fn a_box_holds_what_is_inside(bounds: Bounds, run: Run, step: Step) {
  claim if bounds.holds(run, step) {
    every axis: Axis {
      half_picometers(bounds.low.along(axis))
        <= run.middle_of(step, axis)
        <= half_picometers(bounds.high.along(axis))
    }
  }

  claim bounds.holds(run, step) or any axis in Axis.all {
    run.middle_of(step, axis) <= half_picometers(bounds.low.along(axis))
      or run.middle_of(step, axis) >= half_picometers(bounds.high.along(axis))
  }
}

// Returns the stretch of a run that's inside the box, to the nearest step, or none if it misses the
// box or only passes through a point of its surface.
pub fn Bounds.clip(self, run: Run) -> Stretch? {
  claim every step in 0..steps_per_run {
    @holds(run, step) == (result is some(stretch) and stretch.has(step))
  }

  // Most boxes are nowhere near, and that's much quicker to see than where a run would cross them.
  for axis in Axis.all {
    (start, end) = (run.start.along(axis), run.end.along(axis))
    if max(start, end) < @low.along(axis) or @high.along(axis) < min(start, end) { return none }
  }

  var from = 0, to = steps_per_run
  for axis in Axis.all {
    (start, end) = (run.start.along(axis), run.end.along(axis))
    (low, high) = (@low.along(axis), @high.along(axis))
    if start == end { continue }

    // Two boxes that share a face get the same step for it, so no gap opens between them.
    (at_low, at_high) = (step_reaching(low, start, end), step_reaching(high, start, end))
    from = max(from, min(at_low, at_high))
    to = min(to, max(at_low, at_high))
  }

  if from < to { Stretch { from, to } } else { none }
}

// Returns the first step that's past `plane`. The answer is outside the run if the run never
// reaches `plane`.
fn step_reaching(plane: Millimeters, start: Millimeters, end: Millimeters) -> Int {
  claim every step in 0..steps_per_run { is_past(plane, start, end, step) == (step >= result) }

  (distance, length) = if start < end {
    (plane - start, end - start)
  } else {
    (start - plane, start - end)
  }

  distance.mul_div(steps_per_run, length, :half_up) else panic("the ends differ")
}
