// Which shares get the odd kilograms of the items that are divided.
import ./estimate { Basis }
import ./flows { Network }
import ./layout { Route }
import ./load { micrograms_per_kg }
import ./ship { Piece }

// The micrograms of one basis that rounding has cost a compartment, with all those inside it.
pub spec fn lost_in(pieces: [Piece], basis: Basis, compartment: Route) -> Int {
  pieces.sum(piece => if piece.basis == basis and compartment.is_prefix_of(piece.compartment) {
    piece.load.micrograms - piece.load.kg * 1_000_000_000
  } else {
    0
  })
}

// At every level, a compartment gains or loses less than a kilogram of each basis.
pub spec fn is_even(pieces: [Piece]) -> Bool {
  every basis: Basis {
    every compartment: Route {
      -1_000_000_000 < lost_in(pieces, basis, compartment) < 1_000_000_000
    }
  }
}

// Moves odd kilograms between the shares of each item. If items were only rounded by themselves, a
// thousand cables on one route would all round the same way.
pub fn even_out(edit pieces: List<Piece>) {
  claim is_even(pieces)

  var plans = List.filled(Basis.all.size, List<(Size, Size)>())
  plans.parallel_each((at, edit plan) => plan = moves(pieces, Basis.all[at]))
  for (giver, taker) in plans.join([]) { move_kilogram(edit pieces, giver, taker) }

  if not check_even(pieces) { panic("the flows were rounded at every level") }
}

fn move_kilogram(edit pieces: List<Piece>, giver: Size, taker: Size) {
  require pieces[giver].source == pieces[taker].source
  require pieces[giver].load.lost_to_rounding() < 0, pieces[taker].load.is_short()

  pieces[giver].load.kg -= 1
  pieces[taker].load.kg += 1
}

fn check_even(pieces: [Piece]) -> Bool {
  claim if result { is_even(pieces) }

  Basis.all.all(basis => {
    var lost = Map<Route, i128>()
    for piece in pieces {
      if piece.basis != basis or piece.load.lost_to_rounding() == 0 { continue }
      for depth in 0..=piece.compartment.size {
        lost.get_or_insert(piece.compartment[..depth], 0) += piece.load.lost_to_rounding()
      }
    }

    lost.all((_, micrograms) => micrograms.abs() < micrograms_per_kg)
  })
}

// Returns the positions of the pieces that should each give up a kilogram, with those that get it.
// Each basis is rounded by itself, so that a compartment's mass is right under any filter.
fn moves(pieces: [Piece], basis: Basis) -> List<(Size, Size)> {
  var odd = List<Size>()
  for at, piece in pieces {
    if piece.basis == basis and piece.load.lost_to_rounding() != 0 { odd.push(at) }
  }

  odd.sort_by_int(at => pieces[at].item)
  var givers = List<Size>(), takers = List<Size>()
  for turn, odd_kg in network_of(pieces, odd).rounded() {
    share = pieces[odd[turn]].load
    kg = Int(share.micrograms / micrograms_per_kg) + odd_kg
    if kg < share.kg { givers.push(odd[turn]) }
    if kg > share.kg { takers.push(odd[turn]) }
  }

  // An item's pieces are side by side, and it has as many that give as take.
  List.filled_by(givers.size, turn => (givers[turn], takers[turn]))
}

// What's beyond the whole kilograms of each share flows from its item to its compartment. An item
// has a group for each level of compartment too, so that its part of a whole deck is right. And a
// compartment has a group for each row, so that what a change takes away there and adds is right
// together.
fn network_of(pieces: [Piece], positions: [Size]) -> Network {
  var network = Network.new(), compartments = Map<Route, Size>()
  for row in positions.chunks_by(at => pieces[at].item) {
    var of_row = Map<Size, Size>()
    for shares in row.chunks_by(at => pieces[at].source) {
      var of_item = Map<Size, Size>()
      for at in shares {
        compartment = group_for(pieces[at].compartment, edit compartments, edit network)
        from = twin_of(compartment, edit of_item, edit network)
        to = of_row.get_or_insert_by(compartment, () => network.add_group(compartment))
        network.add_flow(from, to, Int(pieces[at].load.micrograms % micrograms_per_kg))
      }
    }
  }

  network
}

fn group_for(compartment: [Text], edit groups: Map<Route, Size>, edit network: Network) -> Size {
  if groups.get(compartment) is some(group) { return group }
  var parent: Size? = none
  if not compartment.is_empty() {
    parent = group_for(compartment[..compartment.size - 1], edit groups, edit network)
  }

  group = network.add_group(parent)
  groups[copy compartment] = group
  group
}

// Returns an item's own group for this compartment's.
fn twin_of(compartment: Size, edit twins: Map<Size, Size>, edit network: Network) -> Size {
  if twins.get(compartment) is some(group) { return group }
  var parent: Size? = none
  if network.parents[compartment] is some(outer) {
    parent = twin_of(outer, edit twins, edit network)
  }

  group = network.add_group(parent)
  twins[compartment] = group
  group
}
