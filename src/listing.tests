import ./fixtures { barge }

fn listed(query: Query) -> Text {
  ship = barge()
  query.rows(ship)
    .map(row => match row.subject {
      :group(name) => "{name}/ {row.load.kg}"
      :item(at) => "{ship.estimate.items[at].name} {row.load.kg}"
    })
    .join(", ")
}

test "a system that only has replaced parts isn't listed" {
  expect listed(Query {}) == "Hull/ 7000, Machinery/ 3000"
}

test "a group lists its own items beside the groups inside it" {
  expect listed(Query { route: ["Machinery"] }) == "Engine 2000, Fuel/ 1000"
}

test "rows are ranked by their pull, and not by their mass" {
  expect listed(Query { way: :compartment })
    == "Engine room/ 4250, Holds/ 4750, (in no compartment)/ 1000"
}

test "a compartment lists only its share of a long item" {
  expect listed(Query { way: :compartment, route: ["Holds", "Aft hold"] })
    == "Plating 2000, Pipe 500"
}

test "a row has its own center, its mix and the ship's shift without it" {
  [engine, fuel] = Query { route: ["Machinery"] }.rows(barge()) else panic("there are two rows")
  expect fuel.load.center() == Vector { x: 15_000_000_000, y: -3_000_000_000, z: 3_000_000_000 }
  expect fuel.mix == Mix { guessed: 1000, calculated: 0, weighed: 0 }

  // The other 8,000 kg balance at x = 16.625, y = -0.375 and z = 2.5.
  expect engine.shift == Vector { x: 2_325_000_000, y: -475_000_000, z: 300_000_000 }
}

test "the filter for guesses leaves out those that a weighing has replaced" {
  expect listed(Query { filter: :guessed }) == "Hull/ 1000, Machinery/ 1000"
  expect listed(Query { route: ["Machinery"], filter: :guessed }) == "Fuel/ 1000"
}

test "each filter keeps its own bases" {
  expect Filter.all.map(filter => Query { way: each(Way.all), filter }.total(barge()).load.kg)
    == [10_000, 2000, 8000, 6000, 2000]
}

test "a filtered row's shift is still the whole ship's" {
  // Without the mast, the other 9,000 kg balance at x = 12.778, y = 0.111 and z = 1.222.
  expect Query { filter: :guessed }.rows(barge())[0].shift
    == Vector { x: -1_522_222_222, y: 11_111_111, z: -977_777_778 }
}

test "a flat list has each counted item once, however it's divided" {
  expect listed(Query { way: each(Way.all), is_flat: true })
    == "Engine 2000, Plating 6000, Mast 1000, Pipe 1000"
  expect listed(Query { way: :compartment, route: ["Holds"], is_flat: true })
    == "Plating 4000, Pipe 750"
}

test "each ranking goes by the size of its own figure, whatever its sign" {
  initials = Ranking.all.map(ranking => {
    listed(Query { ranking, is_flat: true }).split_text(", ").map(row => Text(row[..2])).join(" ")
  })

  expect initials
    == ["En Pl Ma Pi", "En Ma Pl Pi", "En Pi Pl Ma", "Pl Ma En Pi", "Pl En Ma Pi", "En Ma Pi Pl"]
}
