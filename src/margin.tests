import ./fixtures { drifter, estimate_of, listed, revised, ship_of, trawler }
import ./listing { Query }

const systems = Query { ranking: :by_name }
const rooms = Query { ..systems, way: :compartment }
const items = Query { ..systems, is_flat: true }

test "only a guess that counts gets the margin" {
  ship = ship_of(drifter, 10)
  expect listed(ship, systems) == ["Deck/ 2200", "Hull/ 90000", "Propulsion/ 8000"]
  expect listed(ship, Query { ..items, filter: :guessed }) == ["Winch 2200"]
  expect ship.estimate.items.map(item => item.kg) == [90_000, 2200, 8000, 100]
  expect listed(ship_of(drifter, 100), items) == ["Engine 8000", "Hull 90000", "Winch 4000"]
}

test "a margin of 0 leaves the estimate as it is" {
  expect add(estimate_of(trawler), 0) == estimate_of(trawler)
}

test "each guess is rounded by itself, with a half going up" {
  rows = revised(drifter, [0, 4, 5, 14, 15].map(kg => "L{kg},L{kg},Lights,,{kg},guessed,5,0,1,,,"))
  ship = ship_of(rows, 10)
  expect listed(ship, systems.inside("Lights")) == ["L0 0", "L4 4", "L5 6", "L14 15", "L15 17"]
  expect listed(ship, systems).has("Lights/ 42") and ship.total.kg == 100_242
}

test "a long guess is divided after it gets the margin" {
  ship = ship_of(revised(drifter, ["P,Pipe,Piping,,364,guessed,5,0,3,25,,"]), 10)
  expect listed(ship, items).has("Pipe 400") and ship.total.kg == 100_600
  expect listed(ship, rooms) == ["Aft/ 8100", "Fore/ 92500"]
  expect listed(ship, rooms.inside("Aft")).has("Pipe 100")
  expect listed(ship, rooms.inside("Fore")).has("Pipe 300")
}

test "the parts of an unweighed assembly go by their own bases" {
  rows = revised(drifter, [
    "M,Mast,Rig,,0,guessed,15,0,4,,,",
    "M1,Pole,Rig,M,1000,guessed,15,0,4,,,",
    "M2,Radar,Rig,M,200,weighed,15,0,5,,,",
  ])
  ship = ship_of(rows, 10)
  expect listed(ship, systems).has("Rig/ 1300")
  expect listed(ship, systems.inside("Rig")) == ["Pole 1100", "Radar 200"]
}

const guessed_engine = "E,Engine,Drive,,8000,guessed,5,0,1,,,"

test "listing a part of a guessed assembly takes none of its margin away" {
  (kg, basis) = (each(4, 7000, 8000), each("guessed", "calculated", "weighed"))
  expect ship_of(guessed_engine, 10).total.kg == 8800
  expect ship_of("{guessed_engine}\nB,Block,Drive,E,{kg},{basis},5,0,1,,,", 10).total.kg == 8800
}

test "a guessed assembly has a rest until its parts reach its figure with the margin" {
  [light, between, heavy] = [7000, 8300, 8800].map(kg => {
    listed(ship_of("{guessed_engine}\nB,Block,Drive,E,{kg},calculated,5,0,1,,,", 10), items)
  }) else panic("there are three")

  expect light == ["Block 7000", "Rest of Engine 1800"]
  expect between == ["Block 8300", "Rest of Engine 500"] and heavy == ["Block 8800"]
}

test "a calculated assembly gets no heavier until its guessed parts outweigh it" {
  engine = "E,Engine,Drive,,8000,calculated,5,0,1,,,\n"
  expect listed(ship_of("{engine}S,Starter,Drive,E,100,guessed,5,0,1,,,", 10), items)
    == ["Rest of Engine 7890", "Starter 110"]
  expect listed(ship_of("{engine}B,Block,Drive,E,7500,guessed,5,0,1,,,", 10), items)
    == ["Block 8250"]
}

fn fits(rows: Str) -> Bool { add(estimate_of(rows), 100) is not none }

test "a margin may take the masses up to the limit, and no further" {
  expect ship_of("A,A,S,,500000000000,guessed,0,0,0,,,", 100).total.kg == 1_000_000_000_000
  expect not fits("A,A,S,,{each(500_000_000_001, max_kg)},guessed,0,0,0,,,")
  expect not fits("A,A,S,,500000000000,guessed,0,0,0,,,\nB,B,S,,1,weighed,0,0,0,,,")
}

test "every row counts toward the limit, as it does without a margin" {
  (kg, is_within) = each((200_000_000_000, true), (200_000_000_001, false))
  assembly = "A,A,S,,400000000000,guessed,0,0,0,,,"
  expect fits("{assembly}\nB,B,S,A,{kg},calculated,0,0,0,,,") == is_within
}

test "a guess that doesn't count gets no margin toward the limit" {
  expect fits("A,A,S,,1,weighed,0,0,0,,,\nB,B,S,A,999999999999,guessed,0,0,0,,,")
  expect fits("A,A,S,,300000000000,guessed,0,0,0,,,\nB,B,S,A,700000000000,calculated,0,0,0,,,")
}
