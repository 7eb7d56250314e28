// Makes an estimate's guesses heavier by a percentage.
import ./estimate { Estimate, Item, Percent }
import ./load { Kilograms, max_kg }

// Rounds to the nearest kilogram, with a half going up.
fn heavier(kg: Kilograms, margin: Percent) -> Int { (kg * (100 + margin) + 50) / 100 }

// Returns none if the margin would take the masses past `max_kg`.
//
// The margin goes on the figures in the file, and rests are worked out afterward. If it went on a
// guessed rest, then listing a calculated part would take margin away, and lighten the ship.
pub fn add(take bare: Estimate, margin: Percent) -> Estimate? {
  if margin == 0 { return bare }
  standings = bare.standings()
  var items = take bare.items
  for at, edit item in items {
    if item.basis != :guessed or standings[at] is :replaced(_) { continue }
    item.bare_kg = item.kg
    item.kg = try Kilograms.of(heavier(item.kg, margin))
  }

  // allow(slow-guard): it runs once, as the ship is loaded
  estimate = Estimate { items, margin }
  if file_kg(estimate) > max_kg { none } else { estimate }
}

// Adds up every row, as the file's limit does, with the margin on just those that count.
fn file_kg(estimate: Estimate) -> Int {
  standings = estimate.standings()
  rests = estimate.rests(standings)
  var kg = 0
  for at, item in estimate.items {
    kg += if standings[at] == :counted or rests.has(at) { item.kg } else { item.written_kg() }
  }

  kg
}
