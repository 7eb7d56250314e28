// A barge that's small enough to work out by hand.
import ./estimate { Basis, Estimate, Item }
import ./layout { Layout, Room, Route }
import ./load { Kilograms }
import ./ship { Ship }
import ./space { Bounds, Point, Run }

pub fn point(x: Int, y: Int, z: Int) -> Point { Point { x: x * 1000, y: y * 1000, z: z * 1000 } }

fn item(
  name: Str,
  system: Route,
  kg: Kilograms,
  basis: Basis,
  run: Run,
  assembly: Size? = none,
) -> Item {
  Item { id: name.upper_ascii(), name, system, kg, basis, run, assembly }
}

fn room(compartment: Route, aft: Int, forward: Int) -> Room {
  Room { compartment, bounds: Bounds { low: point(aft, -4, 0), high: point(forward, 4, 5) } }
}

// It weighs 10,000 kg, and balances at x = 14.3 m, y = 0.1 m and z = 2.2 m.
pub fn barge() -> Ship {
  items = [
    item("Plating", ["Hull"], 6000, :calculated, Run {
      start: point(0, 0, 1),
      end: point(30, 0, 1),
    }),
    item("Mast", ["Hull", "Topside"], 1000, :guessed, Run.at(point(28, 0, 11))),
    item("Engine", ["Machinery"], 2000, :weighed, Run.at(point(5, 2, 1))),
    item("Block", ["Machinery"], 1500, :guessed, Run.at(point(5, 2, 1)), 2),
    item("Starter", ["Electrical"], 300, :calculated, Run.at(point(4, 2, 1)), 2),
    item("Pipe", ["Machinery", "Fuel"], 1000, :guessed, Run {
      start: point(5, -3, 3),
      end: point(25, -3, 3),
    }),
  ]
  rooms = [
    room(["Engine room"], 0, 10),
    room(["Holds", "Aft hold"], 10, 20),
    room(["Holds", "Fore hold"], 20, 30),
  ]
  Ship.new(Estimate { items }, Layout { rooms })
}
