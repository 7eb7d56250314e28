// Why moving odd kilograms within items changes no sum over whole items.
part of rounding

pub spec fn amount_of_items(pieces: [Piece], is_wanted: fn(Int) -> Bool, measure: Measure) -> Int {
  pieces.sum(piece => if is_wanted(piece.item) { piece.load.amount(measure) } else { 0 })
}

pub proof fn whole_items_are_the_same(
  pieces: [Piece],
  others: [Piece],
  is_wanted: fn(Int) -> Bool,
) {
  require are_same_but_for_kg(pieces, others), keeps_items_whole(pieces), keeps_items_whole(others)
  claim every measure: Measure {
    amount_of_items(pieces, is_wanted, measure) == amount_of_items(others, is_wanted, measure)
  }

  unrounded_amounts_are_the_same(pieces, others, is_wanted)

  // In both, the kilograms follow from the micrograms.
  whole_items_lose_nothing(pieces, is_wanted)
  whole_items_lose_nothing(others, is_wanted)
}

proof fn unrounded_amounts_are_the_same(
  pieces: [Piece],
  others: [Piece],
  is_wanted: fn(Int) -> Bool,
) {
  require are_same_but_for_kg(pieces, others)
  decreases pieces.size
  claim every measure: Measure {
    measure == :kg
      or amount_of_items(pieces, is_wanted, measure) == amount_of_items(others, is_wanted, measure)
  }

  if pieces.size > 0 {
    unrounded_amounts_are_the_same(pieces[..pieces.size - 1], others[..pieces.size - 1], is_wanted)
  }
}

proof fn whole_items_lose_nothing(pieces: [Piece], is_wanted: fn(Int) -> Bool) {
  require keeps_items_whole(pieces)
  claim amount_of_items(pieces, is_wanted, :kg) * 1_000_000_000
    == amount_of_items(pieces, is_wanted, :micrograms)

  // A position is a Size, so every item is before this one.
  nothing_is_lost_before(pieces, is_wanted, Size.largest() + 1)
  prove pieces.sum(piece => if is_wanted(piece.item) { piece.load.lost() } else { 0 }) == 0
}

proof fn nothing_is_lost_before(pieces: [Piece], is_wanted: fn(Int) -> Bool, end: Int) {
  require keeps_items_whole(pieces), 0 <= end <= Size.largest() + 1
  decreases end
  claim pieces.sum(piece => if piece.item < end and is_wanted(piece.item) {
    piece.load.lost()
  } else {
    0
  }) == 0

  if end > 0 {
    nothing_is_lost_before(pieces, is_wanted, end - 1)
    prove pieces.sum(piece => if piece.item == end - 1 { piece.load.lost() } else { 0 })
      == lost_by(pieces, :today(end - 1)) + lost_by(pieces, :earlier(end - 1))
    prove pieces.sum(piece => if piece.item == end - 1 and is_wanted(piece.item) {
      piece.load.lost()
    } else {
      0
    }) == 0 by {
      cases is_wanted(end - 1)
    }
  }
}
