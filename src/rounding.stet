// Which shares get the odd kilograms of the items that are divided.
part proofs/rounding

import ./estimate { Basis }
import ./flows { Network }
import ./layout { Route }
import ./load { Load, Measure, micrograms_per_kg }
import ./ship { ItemKey, Piece, amount_of }

// The micrograms that rounding has cost the shares of one item.
pub spec fn lost_by(pieces: [Piece], source: ItemKey) -> Int {
  pieces.sum(piece => if piece.source() == source { piece.load.lost() } else { 0 })
}

// Each share is within a kilogram, and those of each item add up to it exactly.
pub spec fn keeps_items_whole(pieces: [Piece]) -> Bool {
  (every piece in pieces { piece.load.is_rounded() })
    and every source: ItemKey { lost_by(pieces, source) == 0 }
}

// The micrograms of one basis that rounding has cost a compartment, with all those inside it.
pub spec fn lost_in(pieces: [Piece], basis: Basis, compartment: Route) -> Int {
  pieces.sum(piece => if piece.basis == basis and compartment.is_prefix_of(piece.compartment) {
    piece.load.lost()
  } else {
    0
  })
}

// At every level, a compartment gains or loses less than a kilogram of each basis.
pub spec fn is_even(pieces: [Piece]) -> Bool {
  every basis: Basis {
    every compartment: Route {
      -1_000_000_000 < lost_in(pieces, basis, compartment) < 1_000_000_000
    }
  }
}

pub spec fn is_same_but_for_kg(one: Piece, other: Piece) -> Bool {
  one == Piece { ..other, load: Load { ..other.load, kg: one.load.kg } }
}

pub spec fn are_same_but_for_kg(pieces: [Piece], others: [Piece]) -> Bool {
  pieces.size == others.size and every at, piece in pieces { is_same_but_for_kg(piece, others[at]) }
}

// Moves odd kilograms between the shares of each item. If items were only rounded by themselves, a
// thousand cables on one route would all round the same way.
pub fn even_out(edit pieces: List<Piece>) {
  proved require keeps_items_whole(pieces)
  claim keeps_items_whole(pieces) and is_even(pieces) and are_same_but_for_kg(pieces, old pieces)
  claim every measure: Measure { amount_of(pieces, measure) == amount_of(old pieces, measure) }

  var plans = List.filled(Basis.all.size, List<(Size, Size)>())
  plans.parallel_each((at, edit plan) => plan = moves(pieces, Basis.all[at]))
  for (giver, taker) in plans.join([]) { move_kilogram(edit pieces, giver, taker) }

  if not check_even(pieces) { panic("the flows were rounded at every level") }
}

fn move_kilogram(edit pieces: List<Piece>, giver: Size, taker: Size) {
  require pieces[giver].source() == pieces[taker].source()
  require pieces[giver].load.lost_to_rounding() < 0, pieces[taker].load.is_short()
  proved require keeps_items_whole(pieces)
  claim keeps_items_whole(pieces) and are_same_but_for_kg(pieces, old pieces)
  claim every measure: Measure { amount_of(pieces, measure) == amount_of(old pieces, measure) }

  pieces[giver].load.kg -= 1
  pieces[taker].load.kg += 1
}

fn check_even(pieces: [Piece]) -> Bool {
  claim if result { is_even(pieces) }

  Basis.all.all(basis => losses(pieces, basis).all((_, lost) => lost.abs() < micrograms_per_kg))
}

fn losses(pieces: [Piece], basis: Basis) -> Map<Route, i128> {
  claim every compartment: Route {
    (result.get(compartment) else 0) == lost_in(pieces, basis, compartment)
  }

  var lost = Map<Route, i128>()
  for piece in pieces {
    if piece.basis == basis and piece.load.lost_to_rounding() != 0 {
      add_at_every_level(edit lost, piece.compartment, piece.load.lost_to_rounding())
    }
  }

  lost
}

fn add_at_every_level(edit sums: Map<Route, i128>, route: Route, amount: i128) {
  claim every outer: Route {
    (sums.get(outer) else 0)
      == ((old sums).get(outer) else 0) + if outer.is_prefix_of(route) { amount } else { 0 }
  }

  for depth in 0..route.size + 1 {
    invariant every outer: Route {
      (sums.get(outer) else 0)
        == ((old sums).get(outer) else 0)
          + if outer.is_prefix_of(route) and outer.size < depth { amount } else { 0 }
    }

    sums.get_or_insert(route[..depth], 0) += amount
  }
}

// Returns the positions of the pieces that should each give up a kilogram, with those that get it.
// Each basis is rounded by itself, so that a compartment's mass is right under any filter.
fn moves(pieces: [Piece], basis: Basis) -> List<(Size, Size)> {
  var odd = List<Size>()
  for at, piece in pieces {
    if piece.basis == basis and piece.load.lost_to_rounding() != 0 { odd.push(at) }
  }

  // This brings each row's pieces together. The rows of items that are gone come last.
  odd.sort_by(at => match pieces[at].row() {
    :today(position) => (0, position)
    :earlier(position) => (1, position)
  })

  var givers = List<Size>(), takers = List<Size>()
  for turn, odd_kg in network_of(pieces, odd).rounded() {
    share = pieces[odd[turn]].load
    kg = Int(share.micrograms / micrograms_per_kg) + odd_kg
    if kg < share.kg { givers.push(odd[turn]) }
    if kg > share.kg { takers.push(odd[turn]) }
  }

  // An item's pieces are side by side, and it has as many that give as take.
  List.filled_by(givers.size, turn => (givers[turn], takers[turn]))
}

// Returns a network with a flow for each of these pieces, in the same order. What flows is the part
// of a share that's beyond its whole kilograms.
//
// The net flow of every group ends up within a kilogram, so there's a group for each sum that has
// to be right. For a cable's share in a cabin, with each group inside the one above it, those are:
//
//     the whole cable                  the whole ship
//     its part of the deck             the deck
//                                      the cabin
//     its part of the cabin  -flow->   what its row has in the cabin
//
// The last is for a change, so that what it takes away there and what it adds are right together.
fn network_of(pieces: [Piece], positions: [Size]) -> Network {
  var network = Network.new(), ship_groups = Map<Route, Size>()
  var item_groups = Map<Size, Size>(), row_groups = Map<Size, Size>()
  for row in positions.chunks_by(at => pieces[at].row()) {
    row_groups.clear()
    for item in row.chunks_by(at => pieces[at].source()) {
      item_groups.clear()
      for at in item {
        compartment = group_for(pieces[at].compartment, outer_route, edit ship_groups, edit network)
        from = group_for(compartment, outer_group, edit item_groups, edit network)
        to = row_groups.get_or_insert_by(compartment, () => network.add_group(compartment))
        network.add_flow(from, to, Int(pieces[at].load.micrograms % micrograms_per_kg))
      }
    }
  }

  network
}

// Returns the group for a compartment, and adds it and those around it if they're new. The ship's
// groups go by a compartment's route. An item's go by the ship's group, which is quicker to look
// up.
fn group_for<K: Key + Copy + Owned>(
  compartment: K,
  outer_of: fn(K, Network) -> K?,
  edit groups: Map<K, Size>,
  edit network: Network,
) -> Size {
  if groups.get(compartment) is some(group) { return group }
  var parent: Size? = none
  if outer_of(compartment, network) is some(outer) {
    parent = group_for(outer, outer_of, edit groups, edit network)
  }

  group = network.add_group(parent)
  groups[compartment] = group
  group
}

fn outer_route(route: Route, _network: Network) -> Route? {
  if route.is_empty() { none } else { copy route[..route.size - 1] }
}

fn outer_group(group: Size, network: Network) -> Size? { network.parents[group] }
