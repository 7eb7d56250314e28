// Checks every table of changes between generated revisions against the model.
import random
import ./changes { Change }
import ./comparison { Comparison }
import ./listing { Filter, Query, Ranking, Way }
import ./load { Load }
import ./model { Line, whole_kg }
import ./model_history { History, Plan, refitted, tidied }
import ./model_rows { agree }
import ./space { Axis }

fn check_row(row: Change, compared: Comparison, line: Line) {
  expect row.load.kg == whole_kg(line.shares) and agree(row.effect, line.shift)
  expect line.status == match row.subject {
    :group(_) => row.items.with_noun("item", "items")
    :item(key) => compared.status(key).name
  }
}

fn check_tables(compared: Comparison, history: History, query: Query) {
  lines = history.lines(query)
  for ranking in Ranking.all {
    rows = changes.rows(Query { ..query, ranking }, compared)
    names = rows.map(row => Text(row.name(compared)))
    expect names.sorted() == lines.map(line => line.name).sorted()

    ranked = names.filter_map(name => lines.first_where(line => line.name == name))
    for at in 1..rows.size {
      is_tie = ranking != :mass and rows[at - 1].effect == rows[at].effect
      expect ranked[at - 1].may_precede(ranked[at], if is_tie { :by_name } else { ranking })
    }

    for at, row in rows { check_row(row, compared, ranked[at]) }
  }

  check_row(changes.total(query, compared), compared, history.total(query))
  for line in lines.filter(line => line.is_group) {
    check_tables(compared, history, query.inside(line.name))
  }
}

fn check_history(history: History, filter: Filter) {
  compared = history.comparison()
  for way in Way.all {
    for is_flat in [false, true] {
      check_tables(compared, history, Query { way, filter, is_flat })
    }
  }
}

test "every table of changes agrees with the model" (plan: Plan, filter: Filter) {
  check_history(plan.history(), each(filter, :everything))
}

test "a crowded ship's changes agree with the model, forward and backward" {
  plan = Plan { ..each(refitted(), tidied()), is_backward: each(false, true) }
  check_history(plan.history(), each(Filter.all))
}

// Returns what the rows add up to.
fn check_groups(compared: Comparison, query: Query) -> Load {
  var sum = Load {}
  for row in changes.rows(query, compared) {
    sum = sum.plus(row.load)
    if row.subject is :group(name) {
      expect check_groups(compared, query.inside(name)) == row.load
      expect changes.rows(Query { ..query.inside(name), is_flat: true }, compared).size == row.items
    }
  }

  sum
}

// This only asks the two ships, and not the model.
test "in any order of rows, the changes add up to the real difference" (plan: Plan, seed: u64) {
  history = plan.history()
  var shuffled = history.today_rows(), rng = random.new(seed)
  rng.shuffle(edit shuffled)
  (earlier, today) = (history.earlier.ship(), history.today.ship_from(shuffled))
  compared = Comparison.new(Frozen.of(earlier), Frozen.of(today))
  query = Query { way: each(Way.all) }
  expect check_groups(compared, query) == today.total.minus(earlier.total)
  expect Comparison.new(Frozen.of(history.today_ship()), Frozen.of(today)).pieces.is_empty()

  (some(before), some(after)) = (earlier.total.center(), today.total.center()) else return
  effects = changes.rows(query, compared).map(row => row.effect else panic("both have mass"))
  for axis in Axis.all {
    // Each effect and each center is rounded to a nanometer.
    moved = after.along(axis) - before.along(axis)
    expect 2 * (effects.sum(effect => effect.along(axis)) - moved).abs() <= effects.size + 2
  }
}
