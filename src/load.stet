// Masses and their moments. These are whole numbers, so they add up to the same total in any order.
import ./space { Axis, Run, Step, steps_per_run }

// A billion tonnes, for all the items together. See `space.max_millimeters`.
pub const max_kg = 1_000_000_000_000

pub type Kilograms = Int where 0 <= it <= max_kg

// Some of the ship's mass, and where it is.
//
// `kg` is what's shown and added up. A divided item's shares are rounded to get it, so centers of
// gravity use `micrograms`, which isn't rounded. A moment is in micrograms times half picometers.
pub data Load {
  kg: Int = 0,
  micrograms: i128 = 0,
  moment_x: i128 = 0,
  moment_y: i128 = 0,
  moment_z: i128 = 0,
}

pub const micrograms_per_kg = 1_000_000_000

// Its whole kilograms are less than one away from its mass.
pub spec fn Load.is_rounded(self) -> Bool {
  (@kg - 1) * 1_000_000_000 < @micrograms < (@kg + 1) * 1_000_000_000
}

// In micrograms. It's negative if the mass was rounded up.
pub fn Load.lost_to_rounding(self) -> i128 { @micrograms - i128(@kg) * micrograms_per_kg }

// The same, for claims about any load.
pub spec fn Load.lost(self) -> Int { @micrograms - @kg * 1_000_000_000 }

// It's less than a kilogram away for each of the three bases.
pub spec fn Load.is_near(self) -> Bool { -3_000_000_000 < @lost() < 3_000_000_000 }

pub fn Load.is_short(self) -> Bool { @lost_to_rounding() > 0 }

// Lets one claim say that every field of a Load adds up.
pub type Measure = kg | micrograms | moment_x | moment_y | moment_z

pub spec fn Load.amount(self, measure: Measure) -> Int {
  match measure {
    :kg => @kg
    :micrograms => @micrograms
    :moment_x => @moment_x
    :moment_y => @moment_y
    :moment_z => @moment_z
  }
}

const half_picometers_per_nanometer = 2000

// If the heaviest ship loses all but a kilogram, an effect can be 2e25 nanometers. That's too long
// for an Int, and is two digits in this base.
const wide_base = 1 << 43
pub const wide_base_squared: i128 = i128(wide_base) * wide_base

type Nanometers = i128 where -wide_base_squared < it < wide_base_squared

// A position or a movement, in nanometers, since one bolt barely moves a ship.
pub data Vector { x: Nanometers, y: Nanometers, z: Nanometers }

pub const zero_vector = Vector { x: 0, y: 0, z: 0 }

pub fn Vector.along(self, axis: Axis) -> i128 {
  match axis {
    :x => @x
    :y => @y
    :z => @z
  }
}

pub fn Vector.divided_by(self, divisor: i128) -> Vector {
  Vector { x: @x / divisor, y: @y / divisor, z: @z / divisor }
}

pub fn Vector.length_squared(self) -> i128 {
  claim result == @x * @x + @y * @y + @z * @z and result < i128.max_value()

  // The largest i128 is 7 more than a multiple of 8, which no sum of three squares is.
  proof square_in_eighths(@x)
  proof square_in_eighths(@y)
  proof square_in_eighths(@z)
  @x * @x + @y * @y + @z * @z
}

proof fn square_in_eighths(n: Int) { claim (n * n) % 8 is 0 | 1 | 4 }

// Returns the squared length of a vector that may be too long for `length_squared`, as its quotient
// and remainder by `wide_base_squared`.
pub fn Vector.wide_length_squared(self) -> (i128, i128) {
  claim result.0 * wide_base_squared + result.1 == @x * @x + @y * @y + @z * @z
  claim result.0 >= 0 and 0 <= result.1 < wide_base_squared

  var high: i128 = 0, low: i128 = 0
  for length in [@x.abs(), @y.abs(), @z.abs()] {
    (first, second) = (length / wide_base, length % wide_base)
    middle = 2 * first * second
    high += first * first + middle / wide_base
    low += middle % wide_base * wide_base + second * second
  }

  (high + low / wide_base_squared, low % wide_base_squared)
}

// Returns the load of an item of `kg` between two steps of its run, with no whole kilograms yet.
pub fn Load.of_stretch(kg: Kilograms, run: Run, from: Step, to: Step) -> Load {
  // Each of the billion steps has a microgram for every kilogram of the item.
  micrograms = i128(kg) * (to - from)
  Load {
    micrograms,
    moment_x: micrograms * (run.picometers_at(from, :x) + run.picometers_at(to, :x)),
    moment_y: micrograms * (run.picometers_at(from, :y) + run.picometers_at(to, :y)),
    moment_z: micrograms * (run.picometers_at(from, :z) + run.picometers_at(to, :z)),
  }
}

// One step of an item has a microgram for each of its kilograms, at the step's middle.
pub spec fn step_amount(kg: Int, run: Run, step: Int, measure: Measure) -> Int {
  match measure {
    :kg => 0
    :micrograms => kg
    :moment_x => kg * run.middle_of(step, :x)
    :moment_y => kg * run.middle_of(step, :y)
    :moment_z => kg * run.middle_of(step, :z)
  }
}

pub proof fn one_more_step(kg: Kilograms, run: Run, from: Step, to: Step) {
  require from < to
  claim every measure: Measure {
    Load.of_stretch(kg, run, from, to).amount(measure)
      == Load.of_stretch(kg, run, from, to - 1).amount(measure)
        + step_amount(kg, run, to - 1, measure)
  }
}

// Cutting a run anywhere leaves its mass and its moments as they were.
pub proof fn stretches_join(kg: Kilograms, run: Run, cut: Step, to: Step) {
  claim every measure: Measure {
    Load.of_stretch(kg, run, 0, cut).amount(measure)
        + Load.of_stretch(kg, run, cut, to).amount(measure)
      == Load.of_stretch(kg, run, 0, to).amount(measure)
  }
}

pub fn Load.of(kg: Kilograms, run: Run) -> Load {
  // An item's center of gravity is midway between its ends.
  claim result.kg == kg and result.micrograms == kg * 1_000_000_000
  claim every axis: Axis {
    is_nearest(
      500_000 * (run.start.along(axis) + run.end.along(axis)),
      result.moment(axis),
      result.micrograms,
    )
  }

  Load { ..Load.of_stretch(kg, run, 0, steps_per_run), kg }
}

pub fn Load.moment(self, axis: Axis) -> i128 {
  match axis {
    :x => @moment_x
    :y => @moment_y
    :z => @moment_z
  }
}

pub fn Load.plus(self, other: Load) -> Load {
  claim every measure: Measure {
    result.amount(measure) == @amount(measure) + other.amount(measure)
  }

  Load {
    kg: @kg + other.kg,
    micrograms: @micrograms + other.micrograms,
    moment_x: @moment_x + other.moment_x,
    moment_y: @moment_y + other.moment_y,
    moment_z: @moment_z + other.moment_z,
  }
}

pub fn Load.minus(self, other: Load) -> Load {
  claim every measure: Measure {
    result.amount(measure) == @amount(measure) - other.amount(measure)
  }

  Load {
    kg: @kg - other.kg,
    micrograms: @micrograms - other.micrograms,
    moment_x: @moment_x - other.moment_x,
    moment_y: @moment_y - other.moment_y,
    moment_z: @moment_z - other.moment_z,
  }
}

// A mass with this moment balances within half a nanometer of `nanometers`.
pub spec fn is_nearest(nanometers: Int, moment: Int, micrograms: Int) -> Bool {
  -1000 * micrograms <= moment - 2000 * nanometers * micrograms <= 1000 * micrograms
}

fn balance_point(moment: i128, micrograms: i128) -> i128 {
  require micrograms > 0
  claim is_nearest(result, moment, micrograms)

  moment.div_round(micrograms * half_picometers_per_nanometer, :half_even) else never
}

// Returns the center of gravity, or none if there's no mass.
pub fn Load.center(self) -> Vector? {
  claim (result is none) == (@micrograms <= 0)
  claim if result is some(center) {
    every axis: Axis { is_nearest(center.along(axis), @moment(axis), @micrograms) }
  }

  if @micrograms <= 0 { return none }
  Vector {
    x: balance_point(@moment_x, @micrograms),
    y: balance_point(@moment_y, @micrograms),
    z: balance_point(@moment_z, @micrograms),
  }
}

// Returns how the center of gravity moves if `part` is taken away, or none if nothing is left.
pub fn Load.shift_without(self, part: Load) -> Vector? {
  claim (result is none) == (@micrograms <= 0 or @micrograms <= part.micrograms)

  // The shift leads from the center of the whole to the point where the rest balances.
  claim if result is some(shift) and @center() is some(center) {
    every axis: Axis {
      is_nearest(
        center.along(axis) + shift.along(axis),
        @moment(axis) - part.moment(axis),
        @micrograms - part.micrograms,
      )
    }
  }

  before = try @center()
  after = try @minus(part).center()
  Vector { x: after.x - before.x, y: after.y - before.y, z: after.z - before.z }
}

// The sum of mass times distance from the center of `whole`, multiplied by that one's micrograms so
// that it's exact.
pub spec fn Load.leverage(self, whole: Load, axis: Axis) -> Int {
  @moment(axis) * whole.micrograms - @micrograms * whole.moment(axis)
}

// Returns how far this change moves the center of a ship that was `earlier` and is now `today`, or
// none if either has no mass.
pub fn Load.effect(self, earlier: Load, today: Load) -> Vector? {
  claim (result is none) == (earlier.micrograms <= 0 or today.micrograms <= 0)

  // It's less than a nanometer from the exact quotient.
  spec divisor = 2000 * earlier.micrograms * today.micrograms
  claim if result is some(effect) {
    every axis: Axis {
      -divisor < effect.along(axis) * divisor - @leverage(earlier, axis) < divisor
    }
  }

  if earlier.micrograms <= 0 or today.micrograms <= 0 { return none }
  Vector {
    x: balance_point(@moment_about(earlier, :x), today.micrograms),
    y: balance_point(@moment_about(earlier, :y), today.micrograms),
    z: balance_point(@moment_about(earlier, :z), today.micrograms),
  }
}

// Returns the moment about the center of `whole`. That center isn't rounded first, since a large
// change to a light ship would multiply the error.
fn Load.moment_about(self, whole: Load, axis: Axis) -> i128 {
  require whole.micrograms > 0
  claim -whole.micrograms
    <= 2 * (result * whole.micrograms - @leverage(whole, axis))
    <= whole.micrograms

  at_center = @micrograms.mul_div(whole.moment(axis), whole.micrograms, :half_even)
    else panic("no change weighs more than a ship may")
  @moment(axis) - at_center
}
