// Facts about how much an estimate counts for, which the proofs about a ship, its margin and its
// comparison with an earlier revision all rest on.
import ../estimate { Estimate, whole_ship }

pub proof fn counts_in_full(estimate: Estimate, at: Int) {
  require estimate.stands(at, :counted)
  claim estimate.counted_kg(at) == estimate.items[at].kg

  prove every from in 0..=estimate.items.size { estimate.parts_kg(at, from) == 0 }
}

// What the items before `end` that are inside an assembly, at any depth, count for.
pub spec fn counted_inside(estimate: Estimate, assembly: Int, end: Int) -> Int {
  range_list(0, end)
    .sum(at => if holds(estimate, assembly, at) { estimate.counted_kg(at) } else { 0 })
}

spec fn holds(estimate: Estimate, assembly: Int, part: Int) -> Bool {
  assembly == whole_ship or estimate.is_inside(part, assembly)
}

// Adding up what counts, item by item, gives the same as going down through the assemblies.
pub proof fn parts_add_up(estimate: Estimate, assembly: Int) {
  require whole_ship <= assembly < estimate.items.size
  claim counted_inside(estimate, assembly, estimate.items.size)
    == estimate.parts_kg(assembly, assembly + 1)

  parts_add_up_so_far(estimate, assembly, estimate.items.size)
}

// What an item inside the assembly counts for, along with its parts from `end` onward.
spec fn carried(estimate: Estimate, assembly: Int, at: Int, end: Int) -> Int {
  if holds(estimate, assembly, at) {
    estimate.counted_kg(at) + estimate.parts_kg(at, end)
  } else {
    0
  }
}

// Each time `end` moves past an item, its mass is carried by itself and no longer by its parent.
proof fn parts_add_up_so_far(estimate: Estimate, assembly: Int, end: Int) {
  require whole_ship <= assembly < end <= estimate.items.size
  decreases end - assembly
  claim range_list(0, end).sum(at => carried(estimate, assembly, at, end))
      + estimate.parts_kg(assembly, end)
    == estimate.parts_kg(assembly, assembly + 1)

  last = end - 1
  if last == assembly { return }
  parts_add_up_so_far(estimate, assembly, last)
  parent = estimate.assembly_of(last)
  prove if estimate.is_inside_weighed(last) { estimate.parts_kg(last, end) == 0 } by {
    nothing_counts_in(estimate, last, end)
  }

  if parent == whole_ship {
    sum_same(
      range_list(0, last),
      at => carried(estimate, assembly, at, last),
      at => carried(estimate, assembly, at, end),
    )
  } else {
    sum_differs_at(
      range_list(0, last),
      parent,
      at => carried(estimate, assembly, at, last),
      at => carried(estimate, assembly, at, end),
    )
  }
}

proof fn nothing_counts_in(estimate: Estimate, assembly: Int, from: Int) {
  require estimate.is_inside_weighed(assembly)
  decreases estimate.items.size - from
  claim estimate.parts_kg(assembly, from) == 0

  if 0 <= from < estimate.items.size { nothing_counts_in(estimate, assembly, from + 1) }
}

// Where the item at `at` is, once a row has been put in at `new`.
pub spec fn moved(at: Int, new: Int) -> Int {
  if at < new { at } else { at + 1 }
}

// `after` has a row at `new`, and the others have the same masses, bases and assemblies as before.
pub spec fn has_one_more_row(before: Estimate, after: Estimate, new: Int) -> Bool {
  0 <= new <= before.items.size
    and after.items.size == before.items.size + 1
    and every at, item in before.items {
      after.items[moved(at, new)].kg == item.kg
        and after.items[moved(at, new)].basis == item.basis
        and after.assembly_of(moved(at, new)) == moved(before.assembly_of(at), new)
    }
}

pub proof fn a_new_row_takes_nothing(
  before: Estimate,
  after: Estimate,
  new: Int,
  assembly: Int,
  from: Int,
) {
  require has_one_more_row(before, after, new), 0 <= from <= before.items.size
  decreases before.items.size - from
  claim after.parts_kg(moved(assembly, new), moved(from - 1, new) + 1)
    >= before.parts_kg(assembly, from)

  if from < before.items.size {
    a_new_row_takes_nothing(before, after, new, assembly, from + 1)
    a_new_row_takes_nothing(before, after, new, from, from + 1)
    prove every holder in 0..after.items.size {
      if after.is_inside(moved(from, new), holder) {
        holder != new and before.is_inside(from, if holder < new { holder } else { holder - 1 })
      }
    } by {
      was_inside_before(before, after, new, from, holder)
    }

    prove if after.is_inside_weighed(moved(from, new)) { before.is_inside_weighed(from) }
  }
}

proof fn was_inside_before(before: Estimate, after: Estimate, new: Int, part: Int, holder: Int) {
  require has_one_more_row(before, after, new), 0 <= part < before.items.size
  require after.is_inside(moved(part, new), holder)
  decreases part
  claim holder != new and before.is_inside(part, if holder < new { holder } else { holder - 1 })

  if before.items[part].assembly is some(parent) and moved(parent, new) != holder {
    was_inside_before(before, after, new, parent, holder)
  }
}
