// Why leaving out the unchanged items makes no difference to the whole change.
part of comparison

spec fn unchanged_amount(ship: Ship, other: Estimate, measure: Measure) -> Int {
  ship.pieces.sum(piece => {
    if is_unchanged(ship.estimate, piece.item, other) { piece.load.amount(measure) } else { 0 }
  })
}

spec fn kept(one: Estimate, at: Int, other: Estimate, measure: Measure) -> Int {
  if is_unchanged(one, at, other) { counted_amount(one, at, measure) } else { 0 }
}

spec fn matched(one: Estimate, at: Int, other: Estimate, other_at: Int, measure: Measure) -> Int {
  if is_same(one, at, other, other_at) { counted_amount(one, at, measure) } else { 0 }
}

proof fn changes_add_up(earlier: Revision, today: Revision, taken_in: [ItemKey?]) {
  spec one = earlier.ship.estimate
  spec other = today.ship.estimate

  require taken_in.size == one.items.size
    and every at, row in taken_in { is_right_row(one, at, other, row) }

  claim every measure: Measure {
    amount_of(added(today.ship.value, one), measure)
        - amount_of(taken_away(earlier.ship.pieces, taken_in), measure)
      == today.ship.total.amount(measure) - earlier.ship.total.amount(measure)
  } by {
    unchanged_items_cancel(earlier, today)
    prove every piece in earlier.ship.pieces {
      (taken_in[piece.item] is none) == is_unchanged(one, piece.item, other)
    }

    prove amount_of(taken_away(earlier.ship.pieces, taken_in), measure)
      == earlier.ship.total.amount(measure) - unchanged_amount(earlier.ship.value, other, measure)
    prove amount_of(added(today.ship.value, one), measure)
      == today.ship.total.amount(measure) - unchanged_amount(today.ship.value, one, measure)
  }
}

proof fn unchanged_items_cancel(earlier: Revision, today: Revision) {
  spec one = earlier.ship.estimate
  spec other = today.ship.estimate
  claim every measure: Measure {
    unchanged_amount(earlier.ship.value, other, measure)
      == unchanged_amount(today.ship.value, one, measure)
  } by {
    unchanged_by_items(earlier.ship.value, other, measure, one.items.size)
    unchanged_by_items(today.ship.value, one, measure, other.items.size)
    pairs_add_up(earlier, today, measure)
  }
}

proof fn unchanged_by_items(ship: Ship, other: Estimate, measure: Measure, end: Int) {
  require 0 <= end <= ship.estimate.items.size
  decreases end
  claim ship.pieces.sum(
    piece => if piece.item < end and is_unchanged(ship.estimate, piece.item, other) {
      piece.load.amount(measure)
    } else {
      0
    }
  ) == range_list(0, end).sum(at => kept(ship.estimate, at, other, measure))

  if end > 0 {
    unchanged_by_items(ship, other, measure, end - 1)
    prove amount_from(ship.pieces, end - 1, measure)
      == counted_amount(ship.estimate, end - 1, measure)
  }
}

// In a table of every earlier item against every item of today's, each row and each column has at
// most one match.
proof fn pairs_add_up(earlier: Revision, today: Revision, measure: Measure) {
  spec one = earlier.ship.estimate
  spec other = today.ship.estimate
  spec rows = range_list(0, one.items.size)
  spec columns = range_list(0, other.items.size)
  claim rows.sum(at => kept(one, at, other, measure))
    == columns.sum(at => kept(other, at, one, measure))

  prove every row in rows {
    kept(one, row, other, measure)
      == columns.sum(column => matched(one, row, other, column, measure))
  } by {
    // Ids are unique, so only one of today's items can match.
    one_match(one, row, today, measure, other.items.size)
  }

  prove every column in columns {
    kept(other, column, one, measure) == rows.sum(row => matched(one, row, other, column, measure))
  } by {
    one_match(other, column, earlier, measure, one.items.size)
    sum_same(
      rows,
      row => matched(one, row, other, column, measure),
      row => matched(other, column, one, row, measure),
    )
  }

  sum_by_rows_or_columns(
    rows,
    columns,
    (row, column) => matched(one, row, other, column, measure),
    row => kept(one, row, other, measure),
    column => kept(other, column, one, measure),
  )
}

proof fn one_match(one: Estimate, at: Int, revision: Revision, measure: Measure, end: Int) {
  require 0 <= end <= revision.ship.estimate.items.size
  decreases end

  spec other = revision.ship.estimate
  claim range_list(0, end).sum(there => matched(one, at, other, there, measure))
    == if (any there in 0..end { is_same(one, at, other, there) }) {
      counted_amount(one, at, measure)
    } else {
      0
    }

  if end > 0 { one_match(one, at, revision, measure, end - 1) }
}

// A part is only replaced by the outermost weighed assembly around it, which counts.
proof fn one_item_replaces(estimate: Estimate, part: Int, standing: Standing) {
  require estimate.stands(part, standing)
  claim if standing is :replaced(by) { counts(estimate, by) }
  claim every by in 0..estimate.items.size {
    if estimate.stands(part, :replaced(by)) { standing == :replaced(by) }
  }
}

proof fn changed_pieces_are_added(earlier: Revision, today: Revision, is_changed: [Bool]) {
  spec estimate = today.ship.estimate

  require is_changed.size == estimate.items.size and every at, flag in is_changed {
    if counts(estimate, at) {
      flag == not is_unchanged(estimate, at, earlier.ship.estimate)
    }
  }

  claim identical(
    today.ship.pieces.filter(piece => is_changed[piece.item]),
    added(today.ship.value, earlier.ship.estimate),
  )

  filter_same(
    today.ship.pieces,
    piece => is_changed[piece.item],
    piece => not is_unchanged(estimate, piece.item, earlier.ship.estimate),
  )
}

// Negating an item's pieces negates what they lost to rounding. In their own ship, they're today's.
spec fn loses_the_opposite(negated: [Piece], pieces: [Piece]) -> Bool {
  every source: ItemKey {
    rounding.lost_by(negated, source)
      == if source is :earlier(at) { -rounding.lost_by(pieces, :today(at)) } else { 0 }
  }
}

// An item's pieces are all in the changes or all left out.
proof fn changed_items_are_whole(earlier: Revision, today: Revision, taken_in: [ItemKey?]) {
  claim every source: ItemKey {
    rounding.lost_by(taken_away(earlier.ship.pieces, taken_in), source) == 0
  }

  claim every source: ItemKey {
    rounding.lost_by(added(today.ship.value, earlier.ship.estimate), source) == 0
  }
}
