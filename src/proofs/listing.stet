// How sums over the ship's pieces turn into sums over its items.
part of listing

proof fn mix_by_items(ship: Ship, query: Query, row: Row, basis: Basis) {
  require query.way == :system, row.mix.is_of(query.pieces_for(ship, row.subject))
  claim row.mix.micrograms(basis) == query.kg_of_items(ship, row.subject, basis) * 1_000_000_000

  prove every piece in ship.pieces {
    (query.includes(piece) and query.subject_of(piece) == row.subject)
      == query.has_item(ship, row.subject, piece.item)
  } by {
    goes_with_its_item(ship, query, row.subject, piece)
  }

  mix_by_pieces(ship, query, row, basis)
  sum_by_items(
    ship,
    at => query.has_item(ship, row.subject, at) and ship.estimate.items.get(at)?.basis == basis,
  )
}

proof fn goes_with_its_item(ship: Ship, query: Query, subject: Subject, piece: Piece) {
  require query.way == :system, is_piece_of(ship.estimate, piece)
  claim (query.includes(piece) and query.subject_of(piece) == subject)
    == query.has_item(ship, subject, piece.item)
}

proof fn mix_by_pieces(ship: Ship, query: Query, row: Row, basis: Basis) {
  require row.mix.is_of(query.pieces_for(ship, row.subject))
  claim row.mix.micrograms(basis) == ship.pieces.sum(piece => {
    is_wanted =
      query.includes(piece) and query.subject_of(piece) == row.subject and piece.basis == basis
    if is_wanted { piece.load.micrograms } else { 0 }
  })
}

proof fn sum_by_items(ship: Ship, is_wanted: fn(Int) -> Bool) {
  claim ship.pieces.sum(piece => if is_wanted(piece.item) { piece.load.micrograms } else { 0 })
    == range_list(0, ship.estimate.items.size)
        .sum(at => if is_wanted(at) { ship.estimate.counted_kg(at) } else { 0 })
      * 1_000_000_000

  sum_by_items_before(ship, is_wanted, ship.estimate.items.size)
}

proof fn sum_by_items_before(ship: Ship, is_wanted: fn(Int) -> Bool, end: Int) {
  require 0 <= end <= ship.estimate.items.size
  decreases end
  claim ship.pieces.sum(piece => if piece.item < end and is_wanted(piece.item) {
    piece.load.micrograms
  } else {
    0
  })
    == range_list(0, end).sum(at => if is_wanted(at) { ship.estimate.counted_kg(at) } else { 0 })
      * 1_000_000_000

  if end > 0 {
    sum_by_items_before(ship, is_wanted, end - 1)
    prove amount_from(ship.pieces, end - 1, :micrograms)
      == ship.estimate.counted_kg(end - 1) * 1_000_000_000
  }
}

spec fn Query.is_in_group(self, piece: Piece, name: Text) -> Bool {
  @includes(piece) and @subject_of(piece) == :group(name)
}

spec fn Query.lost_with(self, pieces: [Piece], name: Text, basis: Basis) -> Int {
  pieces.sum(piece => if @is_in_group(piece, name) and piece.basis == basis {
    piece.load.lost()
  } else {
    0
  })
}

// A compartment's row has all of its pieces of some bases, and none of the others.
pub proof fn a_group_is_near(pieces: [Piece], query: Query, name: Text, row: Load) {
  require query.way == :compartment, rounding.is_even(pieces)
  require every measure: Measure {
    row.amount(measure) == pieces.sum(piece => if query.is_in_group(piece, name) {
      piece.load.amount(measure)
    } else {
      0
    })
  }

  claim row.is_near()

  prove row.lost()
    == query.lost_with(pieces, name, :guessed)
      + query.lost_with(pieces, name, :calculated)
      + query.lost_with(pieces, name, :weighed)

  one_basis_is_near(pieces, query, name, :guessed)
  one_basis_is_near(pieces, query, name, :calculated)
  one_basis_is_near(pieces, query, name, :weighed)
}

proof fn one_basis_is_near(pieces: [Piece], query: Query, name: Text, basis: Basis) {
  require query.way == :compartment, rounding.is_even(pieces)
  claim -1_000_000_000 < query.lost_with(pieces, name, basis) < 1_000_000_000

  if not query.is_flat and query.filter.admits(basis) {
    prove every piece in pieces {
      (query.is_in_group(piece, name) and piece.basis == basis)
        == (piece.basis == basis and query.inside(name).route.is_prefix_of(piece.compartment))
    }

    prove query.lost_with(pieces, name, basis)
      == rounding.lost_in(pieces, basis, query.inside(name).route)
  }
}
