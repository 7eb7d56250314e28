// What the loop in `Ship.new` knows about the pieces so far.
part of ship

// The pieces are the shares of one item.
spec fn is_division(layout: Layout, pieces: [Piece], kg: Int, run: Run) -> Bool {
  pieces.size > 0
    and pieces.all_distinct(piece => piece.compartment)
    and (every piece in pieces { layout.is_share(piece.compartment, piece.load, kg, run) })
    and every compartment: Route {
      layout.crosses(run, compartment, steps_per_run)
        == any piece in pieces { piece.compartment == compartment }
    }
}

spec fn is_laid_out_before(estimate: Estimate, layout: Layout, pieces: [Piece], end: Int) -> Bool {
  pieces.all_distinct(piece => (piece.item, piece.compartment))
    and (every piece in pieces { piece.item < end and is_in_place(estimate, layout, piece) })
    and (every at in 0..end { has_all_of(estimate, pieces, at) })
    and every at in 0..end {
      if counts(estimate, at) { is_placed(estimate, layout, pieces, at) }
    }
}

proof fn one_more_laid_out(
  estimate: Estimate,
  layout: Layout,
  pieces: [Piece],
  added: [Piece],
  at: Int,
) {
  require 0 <= at < estimate.items.size, is_laid_out_before(estimate, layout, pieces, at)
  require amount_of(added, :kg) == estimate.counted_kg(at),
    every piece in added { piece.item == at }
  require amount_of(added, :micrograms) == estimate.counted_kg(at) * 1_000_000_000
  require every measure: Measure {
    amount_of(added, measure) == counted_amount(estimate, at, measure)
  }

  require if counts(estimate, at) {
    is_division(layout, added, estimate.counted_kg(at), estimate.items[at].run)
  } else {
    added.is_empty()
  }

  claim is_laid_out_before(estimate, layout, pieces + added, at + 1)

  prove kg_from(pieces, at) == 0 and micrograms_from(pieces, at) == 0
  prove every measure: Measure { amount_from(pieces, at, measure) == 0 }

  // The new item has all of its pieces, and the earlier ones are as they were.
  prove has_all_of(estimate, pieces + added, at)
  prove every done in 0..at { has_all_of(estimate, pieces + added, done) } by {
    prove kg_from(added, done) == 0 and micrograms_from(added, done) == 0
    prove every measure: Measure { amount_from(added, done, measure) == 0 }
  }
}
