// Why going from wall to wall gives the same shares as walking along a run a step at a time.
part of layout

spec fn compartment_among(crossings: [Crossing], step: Step) -> Route {
  crossings.first_where(crossing => crossing.stretch.has(step))?.compartment else outside
}

// The shares are those of the run's first `steps`.
spec fn Layout.is_divided_up_to(self, steps: Int, kg: Int, run: Run, shares: [Share]) -> Bool {
  shares.all_distinct(share => share.compartment)
    and (every share in shares { share.load.micrograms >= 0 })
    and (every share in shares {
      every measure: Measure {
        share.load.amount(measure) == @amount_in(share.compartment, kg, run, measure, steps)
      }
    })
    and (every share in shares { @crosses(run, share.compartment, steps) })
    and every step in 0..steps {
      any share in shares { @compartment_at(run, step) == share.compartment }
    }
}

// A stretch that's all `here` adds its load to that compartment, and nothing to any other.
proof fn adds_to_one_compartment(
  layout: Layout,
  kg: Kilograms,
  run: Run,
  from: Step,
  to: Step,
  here: Route,
) {
  require from < to, every step in from..to { layout.compartment_at(run, step) == here }
  claim layout.compartment_at(run, from) == here
  claim every compartment: Route {
    every measure: Measure {
      layout.amount_in(compartment, kg, run, measure, to)
        == layout.amount_in(compartment, kg, run, measure, from)
          + if compartment == here { Load.of_stretch(kg, run, from, to).amount(measure) } else { 0 }
    }
  } by {
    walk(layout, kg, run, from, to, here, compartment, measure)
  }

  claim every measure: Measure {
    layout.crosses(run, here, from) or layout.amount_in(here, kg, run, measure, from) == 0
  } by {
    empty_until_crossed(layout, kg, run, here, measure, from)
  }
}

proof fn walk(
  layout: Layout,
  kg: Kilograms,
  run: Run,
  from: Step,
  to: Step,
  here: Route,
  compartment: Route,
  measure: Measure,
) {
  require from <= to, every step in from..to { layout.compartment_at(run, step) == here }
  decreases to - from
  claim layout.amount_in(compartment, kg, run, measure, to)
    == layout.amount_in(compartment, kg, run, measure, from)
      + if compartment == here { Load.of_stretch(kg, run, from, to).amount(measure) } else { 0 }

  if from < to {
    walk(layout, kg, run, from, to - 1, here, compartment, measure)
    load.one_more_step(kg, run, from, to)
  }
}

proof fn empty_until_crossed(
  layout: Layout,
  kg: Int,
  run: Run,
  compartment: Route,
  measure: Measure,
  steps: Int,
) {
  claim layout.crosses(run, compartment, steps)
    or layout.amount_in(compartment, kg, run, measure, steps) == 0
}
