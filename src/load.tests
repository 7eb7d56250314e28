import big { Integer }
import ./space { Point, max_millimeters }

const meter = 1_000_000_000

fn at(kg: Kilograms, x: Int, y: Int, z: Int) -> Load {
  Load.of(kg, Run.at(Point { x: x * 1000, y: y * 1000, z: z * 1000 }))
}

test "two masses balance nearer the heavier" {
  both = at(300, 10, 2, 1).plus(at(100, 50, -2, 9))
  expect both.kg == 400
  expect both.center() == Vector { x: 20 * meter, y: meter, z: 3 * meter }
}

test "without a mass, the center moves away from it" {
  mast = at(100, 50, -2, 9)
  expect at(300, 10, 2, 1).plus(mast).shift_without(mast)
    == Vector { x: -10 * meter, y: meter, z: -2 * meter }
}

test "nothing has no center, and taking it away moves nothing" {
  expect at(0, 1, 2, 3).center() is none
  expect at(5, 9, 9, 9).shift_without(at(0, 1, 2, 3)) == Vector { x: 0, y: 0, z: 0 }
}

test "without everything there's no center to move to" {
  expect at(5, 1, 2, 3).shift_without(at(5, 1, 2, 3)) is none
}

test "a stretch of a run balances at its own middle" {
  run = Run { start: Point { x: 0, y: 0, z: 8000 }, end: Point { x: 40_000, y: 0, z: 0 } }
  expect Load.of(7, run).center() == Vector { x: 20 * meter, y: 0, z: 4 * meter }
  expect Load.of_stretch(7, run, 0, steps_per_run / 4).center()
    == Vector { x: 5 * meter, y: 0, z: 7 * meter }
}

test "the largest mass at the farthest point doesn't overflow" {
  far = max_millimeters / 1000
  heavy = at(max_kg - 1, far, -far, far)

  // The one kilogram has already pulled the center 20 nanometers of the way.
  gap = 2 * far * meter - 20
  expect heavy.plus(at(1, -far, far, -far)).shift_without(heavy)
    == Vector { x: -gap, y: gap, z: -gap }
}

test "an effect is a change's moment about the earlier center, over today's mass" {
  (hull, mast) = (at(300, 10, 2, 1), at(100, 50, -2, 9))
  expect mast.effect(hull, hull.plus(mast)) == Vector { x: 10 * meter, y: -meter, z: 2 * meter }
  expect hull.effect(Load {}, hull) is none and Load {}.minus(hull).effect(hull, Load {}) is none
}

test "the largest loss from the lightest ship has an exact effect" {
  far = max_millimeters / 1000
  (aft, fore) = (at(333_333_333_333, -far, 0, 0), at(666_666_666_666, far, 0, 0))

  // The earlier center is a third of the way forward, which is no whole number of nanometers.
  expect Load {}.minus(aft).effect(aft.plus(fore), at(1, 0, 0, 0))
    == Vector { x: i128(444_444_444_444) * far * meter, y: 0, z: 0 }
}

test "a wide squared length is exact" (digits: [(Int, u16); 3]) {
  lengths = digits.map(((length, factor)) => i128(length) * factor * each(1, 33))
  (high, low) = Vector { x: lengths[0], y: lengths[1], z: lengths[2] }.wide_length_squared()
  var exact = Integer.from_int(0)
  for length in lengths { exact = exact.add(Integer.from_i128(length).pow(2)) }
  expect 0 <= low < wide_base_squared
  expect Integer.from_i128(high).mul_int(wide_base).mul_int(wide_base).add(Integer.from_i128(low))
    == exact
}
