import ./fixtures { barge, ship_of, tug }
import ./listing { Query }

fn summaries(query: Query) -> List<Text> { query.rows(barge()).map(row => summary(barge(), row)) }

test "a summary gives a group's mix, and what an item replaces" {
  expect summaries(Query {})[0] == "70% of the ship, 14% guessed, 86% calculated"
  expect summaries(Query { route: ["Machinery"] })[0]
    == "20% of the ship, weighed, replaces 2 parts"
}

test "a summary says when only some of an item is here" {
  expect summaries(Query { way: :compartment, route: ["Holds", "Aft hold"] })[1]
    == "5% of the ship, guessed, 500 of its 1,000 kg"
}

test "a shift is put into a sailor's words" {
  expect shift_sentence(Vector { x: 2_325_000_000, y: -475_000_000, z: 500 })
    == "Without it the ship balances 2,325 mm forward, 475.0 mm starboard, 0.001 mm up"
  expect shift_sentence(Vector { x: -1_000_000, y: 1_000_000, z: -1_000_000 })
    == "Without it the ship balances 1.000 mm aft, 1.000 mm port, 1.000 mm down"
  expect shift_sentence(Vector { x: 499, y: 0, z: -499 }).contains("less than 0.001 mm")
  expect shift_sentence(Vector { x: 123_000_000, y: -123_000_000, z: -123_000_000 }).size == 80
  expect shift_sentence(none).contains("no mass left")
}

test "a long item's card shows how it's divided" {
  expect card(barge(), 5) == [
    "Id        PIPE",
    "System    Machinery > Fuel",
    "Mass      1,000 kg, guessed",
    "From      x 5.000  y -3.000  z 3.000 m",
    "To        x 25.000  y -3.000  z 3.000 m",
    "",
    "In these compartments:",
    "  250 kg  Engine room",
    "  500 kg  Holds > Aft hold",
    "  250 kg  Holds > Fore hold",
  ]
}

test "a card shows the figures that were set aside, above it and below" {
  ship = ship_of("""
    S,Skid,Fuel,,80,guessed,0,0,0,,,
    P,Pump set,Fuel,S,90,weighed,0,0,0,,,
    M,Motor,Fuel,P,50,calculated,0,0,0,,,
    B,Bearing,Fuel,M,2,guessed,0,0,0,,,
    """)
  expect card(ship, 1).last_items(6) == [
    "It replaces these parts, which aren't counted:",
    "  50 kg  Motor (M), calculated",
    "   2 kg  Bearing (B), guessed, in M",
    "",
    "It's in these unweighed assemblies, whose own figures aren't counted:",
    "  80 kg  Skid (S), guessed",
  ]
}

test "a rest's card gives its assembly's id and figure, and what the parts came to" {
  expect card(tug(), 1) == [
    "Id        E",
    "System    Propulsion",
    "Mass      7,910 kg, calculated",
    "Assembly  8,000 kg, by its own figure",
    "Parts     90 kg, counted separately",
    "At        x 5.000  y 0.000  z 1.000 m",
    "",
    "In these compartments:",
    "  7,910 kg  Aft",
  ]
}

test "a card says which of the assemblies around it have a rest" {
  ship = ship_of("""
    M,Module,Outfit,,1000,guessed,5,0,1,,,
    G,Galley,Outfit,M,600,calculated,5,0,1,,,
    O,Oven,Outfit,G,700,weighed,5,0,1,,,
    """)
  expect card(ship, 0).has("Parts     700 kg, counted separately")
  expect card(ship, 2).last_items(5) == [
    "It counts toward these unweighed assemblies, and a rest makes up each one:",
    "  1,000 kg  Module (M), guessed",
    "",
    "It's in these unweighed assemblies, whose own figures aren't counted:",
    "  600 kg  Galley (G), calculated",
  ]
}

test "a card lists a compartment where the item's share rounds to nothing" {
  expect card(ship_of("C,Cable,Electrical,,1,guessed,9,0,1,32,,"), 0).last_items(4)
    == ["In these compartments:", "  0 kg  Aft", "  1 kg  Fore", "  0 kg  (in no compartment)"]
}

test "a summary counts the parts that are replaced at any depth" {
  ship = ship_of("""
    P,Pump set,Fuel,,90,weighed,0,0,0,,,
    M,Motor,Fuel,P,50,weighed,0,0,0,,,
    B,Bearing,Fuel,M,2,guessed,0,0,0,,,
    """)
  expect summary(ship, Query { is_flat: true }.rows(ship)[0])
    == "100% of the ship, weighed, replaces 2 parts"
}
