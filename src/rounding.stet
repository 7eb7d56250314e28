// Which shares get the odd kilograms of the items that are divided.
import ./estimate { Basis }
import ./layout { Route }
import ./ship { Piece }

// The micrograms of one basis that rounding has cost a compartment, with all those inside it.
pub spec fn lost_in(pieces: [Piece], basis: Basis, compartment: Route) -> Int {
  pieces.sum(piece => if piece.basis == basis and compartment.is_prefix_of(piece.compartment) {
    piece.load.micrograms - piece.load.kg * 1_000_000_000
  } else {
    0
  })
}

// At every level, a compartment gains or loses less than a kilogram of each basis.
pub spec fn is_even(pieces: [Piece]) -> Bool {
  every basis: Basis {
    every compartment: Route {
      -1_000_000_000 < lost_in(pieces, basis, compartment) < 1_000_000_000
    }
  }
}
