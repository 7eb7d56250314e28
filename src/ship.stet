// An estimate laid out in its compartments. Every way of browsing adds up the same list of pieces.
import ./estimate { Basis, Estimate, Item, Standing }
import ./layout { Layout, Route }
import ./load { Load, Measure }

// What a counted item has in one compartment. `item` is its position in the estimate, and a
// rest goes by its assembly's.
pub data Piece { item: Size, system: Route, compartment: Route, basis: Basis, load: Load }

pub spec fn amount_of(pieces: [Piece], measure: Measure) -> Int {
  pieces.sum(piece => piece.load.amount(measure))
}

pub fn add_up(pieces: [Piece]) -> Load {
  claim every measure: Measure { result.amount(measure) == amount_of(pieces, measure) }

  var total = Load {}
  for piece in pieces { total = total.plus(piece.load) }
  total
}

pub type Ship {
  pub readonly estimate: Estimate,
  pub readonly standings: List<Standing>,
  pub readonly rests: Map<Size, Item>,
  pub readonly pieces: List<Piece>,
  pub readonly total: Load,
}
  claim every measure: Measure { @total.amount(measure) == amount_of(@pieces, measure) }
  claim every piece in @pieces { is_piece_of(@estimate, piece) }

// The piece comes from an item that counts, and has that item's system and basis.
pub spec fn is_piece_of(estimate: Estimate, piece: Piece) -> Bool {
  estimate.stands(piece.item, :counted)
    and piece.system == estimate.items[piece.item].system
    and piece.basis == estimate.items[piece.item].basis
}

// The kilograms that these pieces have from the item at `at`, and from everything inside it.
pub spec fn kg_within(estimate: Estimate, pieces: [Piece], at: Int) -> Int {
  pieces.sum(piece => if estimate.is_within(piece.item, at) { piece.load.kg } else { 0 })
}

// What the item at `at` adds to the ship.
pub spec fn counted_amount(estimate: Estimate, at: Int, measure: Measure) -> Int {
  if not estimate.stands(at, :counted) { return 0 }
  Load.of(estimate.items[at].kg, estimate.items[at].run).amount(measure)
}

pub fn Ship.new(take estimate: Estimate, layout: Layout) -> Ship {
  // The ship's mass and moments are those of the items that count, whatever the compartments are.
  claim every measure: Measure {
    result.total.amount(measure) == range_list(0, result.estimate.items.size)
      .sum(at => counted_amount(result.estimate, at, measure))
  }

  // Only a weighing of something around it can make an item count for less than its own figure.
  claim every at, item in result.estimate.items {
    result.estimate.is_inside_weighed(at)
      or kg_within(result.estimate, result.pieces, at) >= item.kg
  }

  claim identical(result.estimate, old estimate)

  standings = estimate.standings()
  rests = estimate.rests(standings)
  var pieces = List<Piece>()
  for at, standing in standings {
    invariant every measure: Measure {
      amount_of(pieces, measure)
        == range_list(0, at).sum(done => counted_amount(estimate, done, measure))
    }

    if standing == :counted { pieces.append(pieces_of(estimate.items[at], at, layout)) }
    if rests.get(at) is some(rest) { pieces.append(pieces_of(rest, at, layout)) }
  }

  total = add_up(pieces)
  Ship { estimate, standings, rests, pieces, total }
}

// Returns the item that counts at this position, which for an itemized assembly is its rest.
pub fn Ship.item(self, at: Size) -> read Item { @rests.get(at) else @estimate.items[at] }

fn pieces_of(item: Item, at: Size, layout: Layout) -> List<Piece> {
  claim every measure: Measure {
    amount_of(result, measure) == Load.of(item.kg, item.run).amount(measure)
  }

  claim every piece in result {
    piece.item == at and piece.system == item.system and piece.basis == item.basis
  }

  layout.divide(item.kg, item.run).map(share => Piece {
    item: at,
    system: item.system,
    compartment: share.compartment,
    basis: item.basis,
    load: share.load,
  })
}
