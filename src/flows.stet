// Rounds masses that flow between nested groups to whole kilograms. Each flow is rounded up or
// down, and so is the net flow into each group, with all the groups inside it.
//
// That's always possible. Let each group pass what it gets on to the group around it, so that as
// much leaves every group as enters it. Then no group has just one flow that isn't whole, so
// following such flows has to lead round in a circle. Moving mass round that circle until one of
// them is whole keeps every group in balance, and takes no flow past a whole kilogram.
import ./load { micrograms_per_kg }

type Fraction = Int where 0 <= it <= micrograms_per_kg

// It's `fraction` micrograms more than `kg`.
data Flow { from: Size, to: Size, kg: Int, fraction: Fraction }

fn Flow.micrograms(self) -> Int { @kg * micrograms_per_kg + @fraction }

fn Flow.is_whole(self) -> Bool { @fraction == 0 or @fraction == micrograms_per_kg }

// Groups and flows are numbered in the order that they're added.
pub type Network { pub readonly parents: List<Size?> = [], flows: List<Flow> = [] }

pub fn Network.new() -> Network { Network {} }

pub fn Network.add_group(edit self, parent: Size?) -> Size {
  @parents.push(parent)
  @parents.size - 1
}

pub fn Network.add_flow(edit self, from: Size, to: Size, micrograms: Int) {
  (kg, fraction) =
    (micrograms.floor_div(micrograms_per_kg), micrograms.floor_mod(micrograms_per_kg))
  @flows.push(Flow { from, to, kg, fraction })
}

// Returns each flow's kilograms. The net flow into an outermost group has to be whole already.
pub fn Network.rounded(take self) -> List<Int> {
  count = @flows.size
  @balance_groups()
  @make_whole()
  @flows[..count].map(flow => flow.micrograms() / micrograms_per_kg)
}

// Adds a flow from each group to the one around it. A group with only one flow would just pass that
// on, so it's bypassed, which keeps the circles short.
fn Network.balance_groups(edit self) {
  var net = List.filled(@parents.size, 0), flow_counts = List.filled(@parents.size, 0)
  for flow in @flows {
    net[flow.from] -= flow.micrograms()
    net[flow.to] += flow.micrograms()
    flow_counts[flow.from] += 1
    flow_counts[flow.to] += 1
  }

  // Going backward reaches a group after all those inside it.
  for group in reverse 0..@parents.size {
    parent = @parents[group] else continue
    net[parent] += net[group]
    flow_counts[parent] += 1
  }

  var stand_ins = List<Size>()
  for group, parent in @parents {
    stand_ins.push(
      if flow_counts[group] == 1 and parent is some(outer) { stand_ins[outer] } else { group }
    )
  }

  for edit flow in @flows {
    (flow.from, flow.to) = (stand_ins[flow.from], stand_ins[flow.to])
  }

  for group in 0..@parents.size {
    parent = @parents[group] else continue
    if stand_ins[group] == group { @add_flow(group, stand_ins[parent], net[group]) }
  }
}

// The way from one group to the next, along a flow or against it.
data Hop { from: Size, to: Size, flow: Size, is_along: Bool }

fn Hop.reversed(self) -> Hop {
  Hop { from: @to, to: @from, flow: @flow, is_along: not @is_along }
}

// Takes the flows one at a time, and keeps those that aren't whole free of circles. So they form
// trees, in which each group has a hop toward its root.
fn Network.make_whole(edit self) {
  // It's quicker to finish with the earlier groups before going on to the later ones.
  var order = List.filled_by(@flows.size, at => at)
  order.sort_by_int(at => max(@flows[at].from, @flows[at].to))
  var hops = List<Hop?>.filled(@parents.size, none), path = List<Hop>()
  for flow in order {
    if @flows[flow].is_whole() { continue }
    first = Hop { from: @flows[flow].from, to: @flows[flow].to, flow, is_along: true }
    make_root(edit hops, first.from)
    hops[first.from] = first
    path.clear()
    path.push(first)
    var here = first.to
    while here != first.from and hops[here] is some(hop) {
      path.push(hop)
      here = hop.to
    }

    if here != first.from { continue }
    @move_round(path)
    for hop in path {
      if @flows[hop.flow].is_whole() { hops[hop.from] = none }
    }
  }
}

// Turns round the hops that lead from a group to its root.
fn make_root(edit hops: List<Hop?>, group: Size) {
  var next = hops[group].take()
  while next is some(hop) { next = replace(edit hops[hop.to], hop.reversed()) }
}

// Goes whichever way makes a flow whole sooner, so that flows tend to their nearest kilogram.
fn Network.move_round(edit self, circle: [Hop]) {
  var forward = micrograms_per_kg, backward = micrograms_per_kg
  for hop in circle {
    fraction = @flows[hop.flow].fraction
    behind = if hop.is_along { fraction } else { micrograms_per_kg - fraction }
    forward = min(forward, micrograms_per_kg - behind)
    backward = min(backward, behind)
  }

  // A tie goes by sign, so that shares which are taken away round like the same ones added.
  is_forward = forward < backward or (forward == backward and @flows[circle[0].flow].kg < 0)
  moved = if is_forward { forward } else { -backward }
  for hop in circle {
    @flows[hop.flow].fraction += if hop.is_along { moved } else { -moved }
  }
}
