import ./fixtures { barge, sample, tug }
import ./load { Vector }

test "the barge weighs what its counted items do" {
  expect barge().total.kg == 10_000
  expect barge().total.center() == Vector { x: 14_300_000_000, y: 100_000_000, z: 2_200_000_000 }
}

test "long items have a piece in each compartment, and replaced parts have none" {
  expect barge().pieces.map(piece => (piece.item, piece.load.kg))
    == [(0, 2000), (0, 2000), (0, 2000), (1, 1000), (2, 2000), (5, 250), (5, 500), (5, 250)]
}

test "the compartments make no difference to the total" {
  expect Ship.new(barge().estimate, Layout { rooms: [] }).total == barge().total
}

test "listing one part of an engine leaves the ship as heavy as it was" {
  expect tug().total.kg == 108_000
}

test "the sample's starboard engine has parts that outweigh it, and so has no rest" {
  ship = sample()
  expect ship.total.kg == 248_421 and ship.rests.is_empty()
}
