// Places on the ship. x runs forward, y to port and z up.

pub type Axis = x | y | z

// Ten kilometers. With `load.max_kg`, this keeps the ship's moments inside an i128.
pub const max_millimeters = 10_000_000

pub type Millimeters = Int where -max_millimeters <= it <= max_millimeters

pub data Point { x: Millimeters, y: Millimeters, z: Millimeters }

pub fn Point.along(self, axis: Axis) -> Millimeters {
  match axis {
    :x => @x
    :y => @y
    :z => @z
  }
}

// The straight line that an item's mass is spread evenly along. A compact item's ends are equal.
pub data Run { start: Point, end: Point }

pub fn Run.at(point: Point) -> Run { Run { start: point, end: point } }

// A run is measured in this many equal steps, whatever its length.
pub const steps_per_run = 1_000_000_000

pub type Step = Int where 0 <= it <= steps_per_run

// A step is a billionth of a whole number of millimeters, so this is exact.
pub fn Run.picometers_at(self, step: Step, axis: Axis) -> Int {
  start = @start.along(axis)
  start * steps_per_run + (@end.along(axis) - start) * step
}
