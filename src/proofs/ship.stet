// Why laying out the items one at a time, and then evening out their kilograms, makes a ship.
part of ship

// The pieces are the shares of one item.
spec fn is_division(layout: Layout, pieces: [Piece], kg: Int, run: Run) -> Bool {
  pieces.size > 0
    and pieces.all_distinct(piece => piece.compartment)
    and (every piece in pieces { layout.is_share(piece.compartment, piece.load, kg, run) })
    and every compartment: Route {
      layout.crosses(run, compartment, steps_per_run)
        == any piece in pieces { piece.compartment == compartment }
    }
}

spec fn is_laid_out_before(estimate: Estimate, layout: Layout, pieces: [Piece], end: Int) -> Bool {
  pieces.all_distinct(piece => (piece.item, piece.compartment))
    and (every piece in pieces { piece.item < end and is_in_place(estimate, layout, piece) })
    and (every at in 0..end { has_all_of(estimate, pieces, at) })
    and every at in 0..end {
      if counts(estimate, at) { is_placed(estimate, layout, pieces, at) }
    }
}

// The pieces have what the items before `end` add to the assembly at `top`.
spec fn has_all_before(estimate: Estimate, pieces: [Piece], top: Int, end: Int) -> Bool {
  own_kg = if top < end { estimate.counted_kg(top) } else { 0 }
  kg_inside(estimate, pieces, top) == lemmas.counted_inside(estimate, top, end)
    and kg_within(estimate, pieces, top) == kg_inside(estimate, pieces, top) + own_kg
}

proof fn one_more_item(estimate: Estimate, pieces: [Piece], added: [Piece], top: Int, at: Int) {
  require top >= 0, at >= 0, has_all_before(estimate, pieces, top, at)
  require amount_of(added, :kg) == estimate.counted_kg(at),
    every piece in added { piece.item == at }
  claim has_all_before(estimate, pieces + added, top, at + 1)

  prove kg_inside(estimate, added, top)
    == if estimate.is_inside(at, top) { estimate.counted_kg(at) } else { 0 }
  prove kg_within(estimate, added, top)
    == if estimate.is_within(at, top) { estimate.counted_kg(at) } else { 0 }
}

// What the loop in `lay_out` knows about the pieces of the items before `end`.
spec fn is_done_before(estimate: Estimate, layout: Layout, pieces: [Piece], end: Int) -> Bool {
  (every measure: Measure {
    amount_of(pieces, measure)
      == range_list(0, end).sum(at => counted_amount(estimate, at, measure))
  })
    and (every top in 0..estimate.items.size { has_all_before(estimate, pieces, top, end) })
    and is_laid_out_before(estimate, layout, pieces, end)
    and every piece in pieces { is_piece_of(estimate, piece) }
}

// These are the pieces of the item at `at`, and there are none if it doesn't count.
spec fn are_pieces_of(estimate: Estimate, layout: Layout, added: [Piece], at: Int) -> Bool {
  0 <= at < estimate.items.size
    and (every piece in added { piece.item == at and is_piece_of(estimate, piece) })
    and (every measure: Measure {
      amount_of(added, measure) == counted_amount(estimate, at, measure)
    })
    and if counts(estimate, at) {
      is_division(layout, added, estimate.counted_kg(at), estimate.items[at].run)
    } else {
      added.is_empty()
    }
}

proof fn one_more_done(
  estimate: Estimate,
  layout: Layout,
  pieces: [Piece],
  added: [Piece],
  at: Int,
) {
  require is_done_before(estimate, layout, pieces, at), are_pieces_of(estimate, layout, added, at)
  claim is_done_before(estimate, layout, pieces + added, at + 1)

  prove every top in 0..estimate.items.size {
    has_all_before(estimate, pieces + added, top, at + 1)
  } by {
    one_more_item(estimate, pieces, added, top, at)
  }

  one_more_laid_out(estimate, layout, pieces, added, at)
}

proof fn one_more_laid_out(
  estimate: Estimate,
  layout: Layout,
  pieces: [Piece],
  added: [Piece],
  at: Int,
) {
  require is_laid_out_before(estimate, layout, pieces, at),
    are_pieces_of(estimate, layout, added, at)
  claim is_laid_out_before(estimate, layout, pieces + added, at + 1)

  prove every measure: Measure { amount_from(pieces, at, measure) == 0 }

  // The new item has all of its pieces, and the earlier ones are as they were.
  prove has_all_of(estimate, pieces + added, at)
  prove every done in 0..at { has_all_of(estimate, pieces + added, done) } by {
    prove every measure: Measure { amount_from(added, done, measure) == 0 }
  }
}

proof fn items_are_whole(estimate: Estimate, layout: Layout, pieces: [Piece]) {
  require is_laid_out_before(estimate, layout, pieces, estimate.items.size)
  require every piece in pieces { is_piece_of(estimate, piece) }
  claim rounding.keeps_items_whole(pieces)

  prove every source: ItemKey { rounding.lost_by(pieces, source) == 0 } by {
    if source is :today(at) {
      prove rounding.lost_by(pieces, source)
        == amount_from(pieces, at, :micrograms) - amount_from(pieces, at, :kg) * 1_000_000_000
    }
  }
}

// The pieces of a ship are these others, but for which of an item's shares have its odd kilograms.
spec fn is_redealt(estimate: Estimate, pieces: [Piece], uneven: [Piece]) -> Bool {
  rounding.are_same_but_for_kg(pieces, uneven)
    and rounding.keeps_items_whole(pieces)
    and rounding.keeps_items_whole(uneven)
    and every piece in uneven { is_piece_of(estimate, piece) }
}

proof fn evened_pieces_make_a_ship(
  estimate: Estimate,
  layout: Layout,
  pieces: [Piece],
  uneven: [Piece],
) {
  require is_redealt(estimate, pieces, uneven),
    is_done_before(estimate, layout, uneven, estimate.items.size)
  require every measure: Measure { amount_of(pieces, measure) == amount_of(uneven, measure) }
  claim is_done_before(estimate, layout, pieces, estimate.items.size)
  claim every top in 0..estimate.items.size {
    kg_inside(estimate, pieces, top) == estimate.parts_kg(top, top + 1)
  } by {
    lemmas.parts_add_up(estimate, top)
  }

  claim amount_of(pieces, :kg) == estimate.parts_kg(whole_ship, 0)

  still_laid_out(estimate, layout, pieces, uneven)
  prove every top in 0..estimate.items.size {
    has_all_before(estimate, pieces, top, estimate.items.size)
  } by {
    assemblies_are_the_same(estimate, pieces, uneven, top)
  }

  lemmas.parts_add_up(estimate, whole_ship)
  prove amount_of(pieces, :kg) == lemmas.counted_inside(estimate, whole_ship, estimate.items.size)
}

proof fn still_laid_out(estimate: Estimate, layout: Layout, pieces: [Piece], uneven: [Piece]) {
  require is_redealt(estimate, pieces, uneven),
    is_laid_out_before(estimate, layout, uneven, estimate.items.size)
  claim is_laid_out_before(estimate, layout, pieces, estimate.items.size)
  claim every piece in pieces { is_piece_of(estimate, piece) }

  prove every at in 0..estimate.items.size { has_all_of(estimate, pieces, at) } by {
    item_is_the_same(estimate, pieces, uneven, at)
  }
}

proof fn item_is_the_same(estimate: Estimate, pieces: [Piece], uneven: [Piece], at: Int) {
  require is_redealt(estimate, pieces, uneven)
  claim every measure: Measure {
    amount_from(pieces, at, measure) == amount_from(uneven, at, measure)
  }

  rounding.whole_items_are_the_same(pieces, uneven, item => item == at)
}

proof fn assemblies_are_the_same(estimate: Estimate, pieces: [Piece], uneven: [Piece], top: Int) {
  require is_redealt(estimate, pieces, uneven)
  claim kg_inside(estimate, pieces, top) == kg_inside(estimate, uneven, top)
  claim kg_within(estimate, pieces, top) == kg_within(estimate, uneven, top)

  rounding.whole_items_are_the_same(pieces, uneven, at => estimate.is_inside(at, top))
  rounding.whole_items_are_the_same(pieces, uneven, at => estimate.is_within(at, top))
}
