// Neither a margin nor a new row changes what's replaced.
part of margin

proof fn the_same_are_replaced(one: Estimate, other: Estimate, at: Int) {
  require has_same_assemblies(one, other), 0 <= at < one.items.size
  decreases at
  claim one.is_inside_weighed(at) == other.is_inside_weighed(at)

  if one.items[at].assembly is some(parent) { the_same_are_replaced(one, other, parent) }
}

proof fn a_new_row_replaces_nothing(before: Estimate, after: Estimate, new: Int, at: Int) {
  require lemmas.has_one_more_row(before, after, new), 0 <= at < before.items.size
  decreases at
  claim after.is_inside_weighed(lemmas.moved(at, new)) == before.is_inside_weighed(at)

  if before.items[at].assembly is some(parent) {
    a_new_row_replaces_nothing(before, after, new, parent)
  }
}

proof fn parts_get_no_lighter(
  estimate: Estimate,
  bare: Estimate,
  margin: Percent,
  assembly: Int,
  from: Int,
) {
  require has_margin(estimate, bare, margin), 0 <= from <= bare.items.size
  decreases bare.items.size - from
  claim estimate.parts_kg(assembly, from) >= bare.parts_kg(assembly, from)

  if from == bare.items.size { return }
  parts_get_no_lighter(estimate, bare, margin, assembly, from + 1)
  parts_get_no_lighter(estimate, bare, margin, from, from + 1)
  the_same_are_replaced(estimate, bare, from)
}

proof fn weighed_counts_the_same(estimate: Estimate, bare: Estimate, margin: Percent, at: Int) {
  require has_margin(estimate, bare, margin), 0 <= at < bare.items.size
  require bare.items[at].basis == :weighed
  claim estimate.counted_kg(at) == bare.counted_kg(at)

  if not bare.is_inside_weighed(at) {
    lemmas.counts_in_full(estimate, at)
    lemmas.counts_in_full(bare, at)
  }
}
