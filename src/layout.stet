// The ship's compartments, and how an item is divided among them.
part proofs/layout

import ./load { Kilograms, Load, Measure, micrograms_per_kg }
import ./space { Bounds, Run, Step, Stretch, steps_per_run }

// The names that lead from the whole ship down to a system or a compartment.
pub type Route = List<Text>

// Where mass goes that's in no compartment, such as a mast's.
pub const outside: Route = ["(in no compartment)"]

// One box of a compartment. An odd shape takes several with the same route.
pub data Room { compartment: Route, bounds: Bounds }

// Where rooms touch or overlap, the space belongs to the first of them.
pub data Layout { rooms: List<Room> }

// The part of an item that's in one compartment.
pub data Share { compartment: Route, load: Load }

pub spec fn total(shares: [Share], measure: Measure) -> Int {
  shares.sum(share => share.load.amount(measure))
}

// A step is in the first room that holds it.
pub spec fn Layout.compartment_at(self, run: Run, step: Int) -> Route {
  @rooms.first_where(room => room.bounds.holds(run, step))?.compartment else outside
}

// Walks along the first `steps` of an item, and adds up those that are in the compartment.
pub spec fn Layout.amount_in(
  self,
  compartment: Route,
  kg: Int,
  run: Run,
  measure: Measure,
  steps: Int,
) -> Int {
  decreases steps

  if steps <= 0 { return 0 }
  is_in = @compartment_at(run, steps - 1) == compartment
  @amount_in(compartment, kg, run, measure, steps - 1)
    + if is_in { load.step_amount(kg, run, steps - 1, measure) } else { 0 }
}

// The load has the mass and the moments of just the part of an item that lies in the compartment,
// and its whole kilograms are less than one away from that mass.
pub spec fn Layout.is_share(self, compartment: Route, share: Load, kg: Int, run: Run) -> Bool {
  share.is_rounded() and every measure: Measure {
    measure == :kg
      or share.amount(measure) == @amount_in(compartment, kg, run, measure, steps_per_run)
  }
}

// Some of the run's first `steps` are in the compartment.
pub spec fn Layout.crosses(self, run: Run, compartment: Route, steps: Int) -> Bool {
  any step in 0..steps { @compartment_at(run, step) == compartment }
}

data Crossing { compartment: Route, stretch: Stretch }

// Returns a share for each compartment that the run passes through, in the order that it gets
// there.
pub fn Layout.divide(self, kg: Kilograms, run: Run) -> List<Share> {
  // The shares add up to the item exactly, in mass and in moment.
  claim result.sum(share => share.load.kg) == kg
  claim every share in result { share.load.kg >= 0 }
  claim every measure: Measure { total(result, measure) == Load.of(kg, run).amount(measure) }

  // Each compartment that the run crosses has one share, which is the part that lies in it.
  claim every share in result { @is_share(share.compartment, share.load, kg, run) }
  claim result.all_distinct(share => share.compartment)
  claim every compartment: Route {
    @crosses(run, compartment, steps_per_run)
      == any share in result { share.compartment == compartment }
  }

  crossings = @crossings(run)
  var shares = List<Share>(), from: Step = 0
  while from < steps_per_run {
    invariant every measure: Measure {
      total(shares, measure) == Load.of_stretch(kg, run, 0, from).amount(measure)
    }

    invariant @is_divided_up_to(from, kg, run, shares)

    to = next_wall(crossings, from)
    compartment =
      crossings.first_where(crossing => crossing.stretch.has(from))?.compartment else outside

    // There's no wall before `to`, so the whole stretch is where its first step is.
    prove every step in from..to { @compartment_at(run, step) == compartment }
    proof adds_to_one_compartment(self, kg, run, from, to, compartment)
    stretch = Load.of_stretch(kg, run, from, to)
    proof load.stretches_join(kg, run, from, to)
    if shares.find_where(share => share.compartment == compartment) is some(at) {
      shares[at].load = shares[at].load.plus(stretch)
    } else {
      shares.push(Share { compartment, load: stretch })
    }

    from = to
  }

  round_in_turn(edit shares)
  shares
}

// Returns the stretch of the run that's in each room, in the rooms' order.
fn Layout.crossings(self, run: Run) -> List<Crossing> {
  claim every step in 0..steps_per_run {
    compartment_among(result, step) == @compartment_at(run, step)
  }

  @rooms.filter_map(room => {
    Crossing { compartment: room.compartment, stretch: try room.bounds.clip(run) }
  })
}

// Rounds the running total, so that the shares add up to the item. That's only a start:
// `rounding.even_out` decides where the odd kilograms fall, and its answer doesn't depend on this.
fn round_in_turn(edit shares: List<Share>) {
  proved require every share in shares { share.load.micrograms >= 0 }
  claim -500_000_000
    <= total(shares, :micrograms) - total(shares, :kg) * 1_000_000_000
    < 500_000_000
  claim every share in shares { share.load.kg >= 0 }
  claim every measure: Measure {
    measure == :kg or total(shares, measure) == total(old shares, measure)
  }

  claim shares.size == (old shares).size and every at, share in shares {
    share == Share { ..(old shares)[at], load: Load { ..(old shares)[at].load, kg: share.load.kg } }
  }

  claim every share in shares { share.load.is_rounded() }

  var carried: i128 = 0
  for at in 0..shares.size {
    invariant carried == total(shares[..at], :micrograms) - total(shares[..at], :kg) * 1_000_000_000
    invariant -500_000_000 <= carried < 500_000_000

    edit share = shares[at].load
    share.kg = Int((carried + share.micrograms + micrograms_per_kg / 2) / micrograms_per_kg)
    carried += share.lost_to_rounding()
  }
}

// Returns the next step at which the run enters a room, leaves one or ends.
fn next_wall(crossings: [Crossing], after: Step) -> Step {
  require after < steps_per_run
  claim result > after
  claim every crossing in crossings {
    not (after < crossing.stretch.from < result) and not (after < crossing.stretch.to < result)
  }

  var next: Step = steps_per_run
  for crossing in crossings {
    for wall in [crossing.stretch.from, crossing.stretch.to] {
      if after < wall < next { next = wall }
    }
  }

  next
}
