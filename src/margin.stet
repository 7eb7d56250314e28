// Makes an estimate's guesses heavier by a percentage.
part proofs/margin

import ./estimate { Estimate, Item, Percent, whole_ship }
import ./proofs/lemmas
import ./load { Kilograms, max_kg }
import ./ship { Ship, amount_from }

// Each guess outside a weighed assembly has the margin, to the nearest kilogram with a half going
// up. Every other mass is as it was, and nothing has another place, system, basis or assembly.
pub spec fn has_margin(estimate: Estimate, bare: Estimate, margin: Int) -> Bool {
  has_same_assemblies(estimate, bare) and every at, item in bare.items {
    estimate.items[at].id == item.id
      and estimate.items[at].system == item.system
      and estimate.items[at].run == item.run
      and if item.basis == :guessed and not bare.is_inside_weighed(at) {
        -50 < 100 * estimate.items[at].kg - item.kg * (100 + margin) <= 50
      } else {
        estimate.items[at].kg == item.kg
      }
  }
}

pub spec fn has_same_assemblies(one: Estimate, other: Estimate) -> Bool {
  one.items.size == other.items.size and every at, item in other.items {
    one.items[at].basis == item.basis and one.items[at].assembly == item.assembly
  }
}

// Rounds to the nearest kilogram, with a half going up.
fn heavier(kg: Kilograms, margin: Percent) -> Int { (kg * (100 + margin) + 50) / 100 }

// Returns none if the margin would take the masses past `max_kg`.
//
// The margin goes on the figures in the file, and rests are worked out afterward. If it went on a
// guessed rest, then listing a calculated part would take margin away, and lighten the ship.
pub fn add(take bare: Estimate, margin: Percent) -> Estimate? {
  claim if result is some(estimate) { has_margin(estimate, old bare, margin) }

  if margin == 0 { return bare }
  standings = bare.standings()
  var items = take bare.items
  for at, edit item in items {
    if item.basis != :guessed or standings[at] is :replaced(_) { continue }
    item.bare_kg = item.kg
    item.kg = try Kilograms.of(heavier(item.kg, margin))
  }

  // allow(slow-guard): it runs once, as the ship is loaded
  estimate = Estimate { items, margin }
  if file_kg(estimate) > max_kg { none } else { estimate }
}

// Adds up every row, as the file's limit does, with the margin on just those that count.
fn file_kg(estimate: Estimate) -> Int {
  standings = estimate.standings()
  rests = estimate.rests(standings)
  var kg = 0
  for at, item in estimate.items {
    kg += if standings[at] == :counted or rests.has(at) { item.kg } else { item.written_kg() }
  }

  kg
}

// The ship gets no lighter, and each weighed item puts just as much on it.
pub proof fn a_margin_does_no_harm(ship: Ship, bare: Ship, margin: Percent) {
  require has_margin(ship.estimate, bare.estimate, margin)
  claim ship.total.kg >= bare.total.kg
  claim every at, item in bare.estimate.items {
    if item.basis == :weighed {
      amount_from(ship.pieces, at, :kg) == amount_from(bare.pieces, at, :kg)
        and amount_from(ship.pieces, at, :micrograms) == amount_from(bare.pieces, at, :micrograms)
    }
  }

  parts_get_no_lighter(ship.estimate, bare.estimate, margin, whole_ship, 0)
  prove every at, item in bare.estimate.items {
    if item.basis == :weighed { ship.estimate.counted_kg(at) == bare.estimate.counted_kg(at) }
  } by {
    weighed_counts_the_same(ship.estimate, bare.estimate, margin, at)
  }
}

// This is why the margin goes on an assembly's figure, and not on its rest.
pub proof fn a_new_row_never_lightens_a_ship_with_a_margin(
  before: Ship,
  after: Ship,
  bare_before: Estimate,
  bare_after: Estimate,
  new: Int,
  margin: Percent,
) {
  require lemmas.has_one_more_row(bare_before, bare_after, new)
  require has_margin(before.estimate, bare_before, margin)
  require has_margin(after.estimate, bare_after, margin)
  claim after.total.kg >= before.total.kg

  prove every at in 0..bare_before.items.size {
    bare_after.is_inside_weighed(lemmas.moved(at, new)) == bare_before.is_inside_weighed(at)
  } by {
    a_new_row_replaces_nothing(bare_before, bare_after, new, at)
  }

  lemmas.a_new_row_takes_nothing(before.estimate, after.estimate, new, whole_ship, 0)
}
