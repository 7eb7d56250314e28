// An estimate laid out in its compartments. Every way of browsing adds up the same list of pieces.
part proofs/ship

import ./estimate { Basis, Estimate, Item, Standing, holder_has_parts, whole_ship }
import ./layout { Layout, Route }
import ./proofs/lemmas
import ./load { Load, Measure }
import ./rounding
import ./space { Run, steps_per_run }

// An item of one revision, by its position in that revision's estimate. A ship that's by itself is
// today's.
pub type ItemKey = today(Size) | earlier(Size)

// What a counted item has in one compartment. `item` is its position in its own ship's estimate,
// and a rest goes by its assembly's.
pub data Piece {
  item: Size,
  system: Route,
  compartment: Route,
  basis: Basis,
  load: Load,
  // Among changes, a piece of the earlier ship is negated, and is in the row of this item.
  taken_away_in: ItemKey? = none,
}

// The item that this is a share of.
pub fn Piece.source(self) -> ItemKey {
  if @taken_away_in is none { :today(@item) } else { :earlier(@item) }
}

// The item whose row it's in. Among changes, an assembly's row can have its parts' pieces too.
pub fn Piece.row(self) -> ItemKey { @taken_away_in else :today(@item) }

claim every piece: Piece {
  match piece.taken_away_in {
    none => piece.source() == :today(piece.item) and piece.row() == :today(piece.item)
    some(row) => piece.source() == :earlier(piece.item) and piece.row() == row
  }
}

pub spec fn amount_of(pieces: [Piece], measure: Measure) -> Int {
  pieces.sum(piece => piece.load.amount(measure))
}

pub fn add_up(pieces: [Piece]) -> Load {
  claim every measure: Measure { result.amount(measure) == amount_of(pieces, measure) }

  var total = Load {}
  for piece in pieces { total = total.plus(piece.load) }
  total
}

pub type Ship {
  pub readonly estimate: Estimate,
  pub readonly standings: List<Standing>,
  pub readonly rests: Map<Size, Item>,
  pub readonly pieces: List<Piece>,
  pub readonly total: Load,
}
  claim every measure: Measure { @total.amount(measure) == amount_of(@pieces, measure) }
  claim @total.kg == @estimate.parts_kg(whole_ship, 0)
  claim every piece in @pieces { is_piece_of(@estimate, piece) }
  // Whatever counts has a piece, even if it weighs nothing, and its pieces have all of it.
  claim every at in 0..@estimate.items.size { has_all_of(@estimate, @pieces, at) }
  claim @estimate.has_standings(@standings) and @estimate.has_rests(@rests)
  claim rounding.keeps_items_whole(@pieces) and rounding.is_even(@pieces)

// The item at `at` counts, in full or as its rest.
pub spec fn counts(estimate: Estimate, at: Int) -> Bool {
  estimate.stands(at, :counted) or (estimate.stands(at, :itemized) and estimate.counted_kg(at) > 0)
}

pub spec fn has_all_of(estimate: Estimate, pieces: [Piece], at: Int) -> Bool {
  (every measure: Measure {
    amount_from(pieces, at, measure) == counted_amount(estimate, at, measure)
  }) and (not counts(estimate, at) or any piece in pieces { piece.item == at })
}

pub spec fn amount_from(pieces: [Piece], at: Int, measure: Measure) -> Int {
  pieces.sum(piece => if piece.item == at { piece.load.amount(measure) } else { 0 })
}

// The piece comes from an item that counts or from an assembly's rest, and has its system and
// basis.
pub spec fn is_piece_of(estimate: Estimate, piece: Piece) -> Bool {
  counts(estimate, piece.item)
    and piece.taken_away_in is none
    and piece.system == estimate.items[piece.item].system
    and piece.basis == estimate.items[piece.item].basis
}

// The piece is what its item has in a compartment that it crosses.
pub spec fn is_in_place(estimate: Estimate, layout: Layout, piece: Piece) -> Bool {
  item = estimate.items.get(piece.item) else return false
  layout.crosses(item.run, piece.compartment, steps_per_run)
    and layout.is_share(piece.compartment, piece.load, estimate.counted_kg(piece.item), item.run)
}

// The item at `at` has a piece in each compartment that it crosses.
pub spec fn is_placed(estimate: Estimate, layout: Layout, pieces: [Piece], at: Int) -> Bool {
  item = estimate.items.get(at) else return false
  every compartment: Route {
    if layout.crosses(item.run, compartment, steps_per_run) {
      any piece in pieces { piece.item == at and piece.compartment == compartment }
    }
  }
}

// The kilograms that these pieces have from the item at `at`, and from everything inside it.
pub spec fn kg_within(estimate: Estimate, pieces: [Piece], at: Int) -> Int {
  pieces.sum(piece => if estimate.is_within(piece.item, at) { piece.load.kg } else { 0 })
}

// The same, without the item's own pieces or those of its rest.
pub spec fn kg_inside(estimate: Estimate, pieces: [Piece], at: Int) -> Int {
  pieces.sum(piece => if estimate.is_inside(piece.item, at) { piece.load.kg } else { 0 })
}

// What the item at `at` adds to the ship.
pub spec fn counted_amount(estimate: Estimate, at: Int, measure: Measure) -> Int {
  if not (0 <= at < estimate.items.size) { return 0 }
  Load.of(estimate.counted_kg(at), estimate.items[at].run).amount(measure)
}

pub fn Ship.new(take estimate: Estimate, layout: Layout) -> Ship {
  // The ship's mass and moments are those of the items that count, whatever the compartments are.
  claim every measure: Measure {
    result.total.amount(measure) == range_list(0, result.estimate.items.size)
      .sum(at => counted_amount(result.estimate, at, measure))
  }

  // Only a weighing of something around it can make an item count for less than its own figure.
  claim every at, item in result.estimate.items {
    result.estimate.is_inside_weighed(at)
      or kg_within(result.estimate, result.pieces, at) >= item.kg
  }

  // A rest makes up the difference and no more, so nothing is counted twice.
  claim every at, item in result.estimate.items {
    kg_within(result.estimate, result.pieces, at)
      <= max(item.kg, kg_inside(result.estimate, result.pieces, at))
  }

  // Whatever counts has one piece in each compartment that it crosses, and no others.
  claim every piece in result.pieces { is_in_place(result.estimate, layout, piece) }
  claim result.pieces.all_distinct(piece => (piece.item, piece.compartment))
  claim every at in 0..result.estimate.items.size {
    if counts(result.estimate, at) { is_placed(result.estimate, layout, result.pieces, at) }
  }

  claim identical(result.estimate, old estimate)

  standings = estimate.standings()
  rests = estimate.rests(standings)
  var pieces = lay_out(estimate, standings, rests, layout)
  spec uneven = pieces
  rounding.even_out(edit pieces)
  proof evened_pieces_make_a_ship(estimate, layout, pieces, uneven)
  total = add_up(pieces)
  Ship { estimate, standings, rests, pieces, total }
}

// Returns the item that counts at this position, which for an itemized assembly is its rest.
pub fn Ship.item(self, at: Size) -> read Item { @rests.get(at) else @estimate.items[at] }

// Divides each item and each rest that counts among the compartments.
fn lay_out(
  estimate: Estimate,
  standings: [Standing],
  rests: Map<Size, Item>,
  layout: Layout,
) -> List<Piece> {
  proved require estimate.has_standings(standings) and estimate.has_rests(rests)
  claim is_done_before(estimate, layout, result, estimate.items.size)
  claim rounding.keeps_items_whole(result) by { items_are_whole(estimate, layout, result) }

  var pieces = List<Piece>()
  for at, standing in standings {
    // Each item adds its own pieces, and leaves those before it alone.
    invariant is_done_before(estimate, layout, pieces, at)

    added: List<Piece> = if standing == :counted {
      proof lemmas.counts_in_full(estimate, at)
      pieces_of(estimate.items[at], at, layout)
    } else if rests.get(at) is some(rest) {
      pieces_of(rest, at, layout)
    } else {
      []
    }

    proof one_more_done(estimate, layout, pieces, added, at)
    pieces.append(added)
  }

  pieces
}

fn pieces_of(item: Item, at: Size, layout: Layout) -> List<Piece> {
  claim every measure: Measure {
    amount_of(result, measure) == Load.of(item.kg, item.run).amount(measure)
  }

  claim every piece in result {
    piece.item == at
      and piece.taken_away_in is none
      and piece.system == item.system
      and piece.basis == item.basis
  }

  claim is_division(layout, result, item.kg, item.run)

  layout.divide(item.kg, item.run).map(share => Piece {
    item: at,
    system: item.system,
    compartment: share.compartment,
    basis: item.basis,
    load: share.load,
  })
}

// Whatever the new row weighs, wherever it goes, and whichever assembly it's a part of.
pub proof fn a_new_row_never_lightens_the_ship(before: Ship, after: Ship, new: Int) {
  require lemmas.has_one_more_row(before.estimate, after.estimate, new)
  claim after.total.kg >= before.total.kg

  lemmas.a_new_row_takes_nothing(before.estimate, after.estimate, new, whole_ship, 0)
}

// Whatever takes the place of a part puts some mass of its own on the ship.
pub proof fn no_part_is_replaced_by_nothing(ship: Ship, part: Int, assembly: Size) {
  require ship.estimate.stands(part, :replaced(assembly))
  claim amount_from(ship.pieces, assembly, :kg) > 0

  holder_has_parts(ship.estimate, part, assembly)
  lemmas.counts_in_full(ship.estimate, assembly)
}
