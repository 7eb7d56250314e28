// The ship's compartments, and how an item is divided among them.
import ./load { Kilograms, Load, Measure }
import ./space { Bounds, Run, Step, Stretch, steps_per_run }

// The names that lead from the whole ship down to a system or a compartment.
pub type Route = List<Text>

// Where mass goes that's in no compartment, such as a mast's.
pub const outside: Route = ["(in no compartment)"]

// One box of a compartment. An odd shape takes several with the same route.
pub data Room { compartment: Route, bounds: Bounds }

// Where rooms touch or overlap, the space belongs to the first of them.
pub data Layout { rooms: List<Room> }

// The part of an item that's in one compartment.
pub data Share { compartment: Route, load: Load }

pub spec fn total(shares: [Share], measure: Measure) -> Int {
  shares.sum(share => share.load.amount(measure))
}

data Crossing { compartment: Route, stretch: Stretch }

type WholeKilograms = Decimal(0)

// Returns a share for each compartment that the run passes through, in the order that it gets
// there.
pub fn Layout.divide(self, kg: Kilograms, run: Run) -> List<Share> {
  // The shares add up to the item exactly, in mass and in moment.
  claim result.sum(share => share.load.kg) == kg
  claim every share in result { share.load.kg >= 0 }
  claim every measure: Measure { total(result, measure) == Load.of(kg, run).amount(measure) }

  crossings = @rooms.filter_map(room => {
    Crossing { compartment: room.compartment, stretch: try room.bounds.clip(run) }
  })

  var shares = List<Share>(), lengths = List<Int>(), from: Step = 0
  while from < steps_per_run {
    invariant every measure: Measure {
      total(shares, measure) == Load.of_stretch(kg, run, 0, from).amount(measure)
    }

    to = next_wall(crossings, from)
    compartment =
      crossings.first_where(crossing => crossing.stretch.has(from))?.compartment else outside
    stretch = Load.of_stretch(kg, run, from, to)
    proof load.stretches_join(kg, run, from, to)
    if shares.find_where(share => share.compartment == compartment) is some(at) {
      shares[at].load = shares[at].load.plus(stretch)
      lengths[at] += to - from
    } else {
      shares.push(Share { compartment, load: stretch })
      lengths.push(to - from)
    }

    from = to
  }

  deal_kilograms(edit shares, kg, lengths)
  shares
}

// Gives out `kg` in proportion to the lengths, by the largest remainder method.
fn deal_kilograms(edit shares: List<Share>, kg: Kilograms, lengths: [Int]) {
  require shares.size == lengths.size
  claim total(shares, :kg) == kg and every share in shares { share.load.kg >= 0 }
  claim every measure: Measure {
    measure == :kg or total(shares, measure) == total(old shares, measure)
  }

  whole_kg = WholeKilograms.units(kg).split_by_weights(lengths) else panic("a run has steps")
  for at in 0..shares.size { shares[at].load.kg = whole_kg[at].units }
}

// Returns the next step at which the run enters a room, leaves one or ends.
fn next_wall(crossings: [Crossing], after: Step) -> Step {
  require after < steps_per_run
  claim result > after

  var next: Step = steps_per_run
  for crossing in crossings {
    for wall in [crossing.stretch.from, crossing.stretch.to] {
      if after < wall < next { next = wall }
    }
  }

  next
}
