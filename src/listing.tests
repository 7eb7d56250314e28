import random
import ./fixtures { barge, listed, ship_of }

test "a system that only has replaced parts isn't listed" {
  expect listed(barge(), Query {}) == ["Hull/ 7000", "Machinery/ 3000"]
}

test "a group lists its own items beside the groups inside it" {
  expect listed(barge(), Query { route: ["Machinery"] }) == ["Engine 2000", "Fuel/ 1000"]
}

test "rows are ranked by their pull, and not by their mass" {
  expect listed(barge(), Query { way: :compartment })
    == ["Engine room/ 4250", "Holds/ 4750", "(in no compartment)/ 1000"]
}

test "a compartment lists only its share of a long item" {
  expect listed(barge(), Query { way: :compartment, route: ["Holds", "Aft hold"] })
    == ["Plating 2000", "Pipe 500"]
}

test "a row has its own center, its mix and the ship's shift without it" {
  [engine, fuel] = Query { route: ["Machinery"] }.rows(barge()) else panic("there are two rows")
  expect fuel.load.center() == Vector { x: 15_000_000_000, y: -3_000_000_000, z: 3_000_000_000 }
  expect fuel.mix == Mix { guessed: 1_000_000_000_000, calculated: 0, weighed: 0 }

  // The other 8,000 kg balance at x = 16.625, y = -0.375 and z = 2.5.
  expect engine.shift == Vector { x: 2_325_000_000, y: -475_000_000, z: 300_000_000 }
}

test "the filter for guesses leaves out those that a weighing has replaced" {
  expect listed(barge(), Query { filter: :guessed }) == ["Hull/ 1000", "Machinery/ 1000"]
  expect listed(barge(), Query { route: ["Machinery"], filter: :guessed }) == ["Fuel/ 1000"]
}

test "each filter keeps its own bases" {
  expect Filter.all.map(filter => Query { way: each(Way.all), filter }.total(barge()).load.kg)
    == [10_000, 2000, 8000, 6000, 2000]
}

test "a filtered row's shift is still the whole ship's" {
  // Without the mast, the other 9,000 kg balance at x = 12.778, y = 0.111 and z = 1.222.
  expect Query { filter: :guessed }.rows(barge())[0].shift
    == Vector { x: -1_522_222_222, y: 11_111_111, z: -977_777_778 }
}

test "a flat list has each counted item once, however it's divided" {
  expect listed(barge(), Query { way: each(Way.all), is_flat: true })
    == ["Engine 2000", "Plating 6000", "Mast 1000", "Pipe 1000"]
  expect listed(barge(), Query { way: :compartment, route: ["Holds"], is_flat: true })
    == ["Plating 4000", "Pipe 750"]
}

test "each ranking goes by the size of its own figure, whatever its sign" {
  initials = Ranking.all.map(ranking => {
    listed(barge(), Query { ranking, is_flat: true }).map(row => Text(row[..2])).join(" ")
  })

  expect initials
    == ["En Pl Ma Pi", "En Ma Pl Pi", "En Pi Pl Ma", "Pl Ma En Pi", "Pl En Ma Pi", "En Ma Pi Pl"]
}

fn galley_module(basis: Basis, oven_kg: Int, module_kg: Int = 1000) -> Ship {
  ship_of("""
    M,Module,Outfit,,{module_kg},{basis.name},5,0,1,,,
    G,Galley,Outfit,M,600,calculated,5,0,1,,,
    O,Oven,Outfit,G,{oven_kg},weighed,5,0,1,,,
    """)
}

fn items_in(ship: Ship, filter: Filter = :everything) -> List<Text> {
  listed(ship, Query { filter, ranking: :by_name, is_flat: true })
}

test "an inner assembly's rest counts toward the one around it" {
  ship = galley_module(:guessed, 250)
  expect items_in(ship) == ["Oven 250", "Rest of Galley 350", "Rest of Module 400"]
  expect ship.total.kg == 1000 and items_in(ship, :guessed) == ["Rest of Module 400"]
}

test "a weighed assembly has no rest, and nor has anything inside it" {
  expect items_in(galley_module(:weighed, 250)) == ["Module 1000"]
}

test "there's no rest once the parts weigh as much as the assembly" {
  expect items_in(galley_module(:guessed, 700)) == ["Oven 700", "Rest of Module 300"]

  oven_kg = each(1000, 1200)
  ship = galley_module(:guessed, oven_kg)
  expect items_in(ship) == ["Oven {oven_kg}"] and ship.total.kg == oven_kg
}

test "only the parts count in an assembly whose own mass is 0" {
  expect items_in(galley_module(:guessed, 250, module_kg: 0)) == ["Oven 250", "Rest of Galley 350"]
}

test "a long assembly's rest is divided like any other item" {
  ship = ship_of("""
    F,Fire main,Piping,,1001,guessed,0,0,1,30,0,1
    V,Valve,Piping,F,100,weighed,5,0,1,,,
    """)
  by_room = Query { way: :compartment, ranking: :by_name }
  expect listed(ship, by_room) == ["Aft/ 400", "Fore/ 601"]
  expect listed(ship, by_room.inside("Aft")) == ["Rest of Fire main 300", "Valve 100"]
  expect listed(ship, Query {}) == ["Piping/ 1001"] and ship.total.center()?.x == 14_000_999_001
}

test "a compartment gets its part of many light cables" {
  cables = List.filled_by(3000, id => "{id},Cable,Electrical,,1,guessed,0,0,1,30,,")
  expect listed(ship_of(cables.join("\n")), Query { way: :compartment, ranking: :by_name })
    == ["Aft/ 1000", "Fore/ 2000"]
}

// The items are alike but for their names, so they tie under every ranking.
fn ranked(item_names: [Text], ranking: Ranking) -> List<Text> {
  rows = List.filled_by(item_names.size, id => "{id},{item_names[id]},S,,10,guessed,1,0,1,,,")
  ship = ship_of(rows.join("\n"))
  Query { ranking, is_flat: true }.rows(ship).map(row => Text(row.subject.name(ship)))
}

test "names rank as in a dictionary, whatever their order in the file" (seed: u64) {
  in_order: List<Text> = [
    "anchor", "Cabin", "Cabin 02", "Cabin 2", "Cabin 2a", "Cabin 02b", "Cabin 10", "Hull", "hull",
    "Zinc",
  ]
  var shuffled = copy in_order, rng = random.new(seed)
  rng.shuffle(edit shuffled)
  expect ranked(shuffled, each(Ranking.all)) == in_order
}

test "numbers in names compare as whole numbers, however long they are" {
  length = each(20, 255, 70_000)
  (less, more) = ("Part {"9".repeat(length)}", "Part 1{"0".repeat(length)}")
  expect ranked([more, less], :by_name) == [less, more]
}

test "numbered decks are listed in order" {
  items = """
    A,Mast,S,,30,guessed,1,0,10.5,,,
    B,Bunk,S,,20,guessed,1,0,2.5,,,
    C,Pump,S,,10,guessed,1,0,1.5,,,
    """
  rooms = """
    Deck 10,0,30,-5,5,10,11
    Deck 2,0,30,-5,5,2,3
    Deck 1,0,30,-5,5,1,2
    """
  ship = ship_of(items, rooms: rooms)
  expect listed(ship, Query { way: :compartment, ranking: :by_name })
    == ["Deck 1/ 10", "Deck 2/ 20", "Deck 10/ 30"]
}

test "systems whose names differ only in their capitals or their zeros stay apart" {
  ship = ship_of("""
    A,a,hull,,1,guessed,1,0,1,,,
    B,b,Hull,,2,guessed,1,0,1,,,
    C,c,Bay 1,,3,guessed,1,0,1,,,
    D,d,Bay 01,,4,guessed,1,0,1,,,
    """)
  expect listed(ship, Query { ranking: :by_name })
    == ["Bay 01/ 4", "Bay 1/ 3", "Hull/ 2", "hull/ 1"]
}
