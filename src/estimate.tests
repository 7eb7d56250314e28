import ./space { Point }

// Each entry is an item's basis, and the position of its assembly.
fn standings_of(entries: [(Basis, Size?)]) -> List<Standing> {
  run = Run.at(Point { x: 0, y: 0, z: 0 })
  items = entries.map(((basis, assembly)) => Item {
    id: "",
    name: "",
    system: [],
    kg: 1,
    basis,
    run,
    assembly,
  })

  Estimate { items }.standings()
}

test "an item by itself counts, whatever its basis" {
  expect standings_of([(each(Basis.all), none)]) == [:counted]
  expect standings_of([]).is_empty()
}

test "a weighed assembly replaces its parts, even those that were weighed" {
  expect standings_of([(:weighed, none), (:guessed, 0), (:weighed, 0), (:guessed, none)])
    == [:counted, :replaced(0), :replaced(0), :counted]
}

test "the outermost weighed assembly replaces everything in it" {
  expect standings_of([(:weighed, none), (:calculated, 0), (:weighed, 1), (:guessed, 2)])
    == [:counted, :replaced(0), :replaced(0), :replaced(0)]
}

test "an assembly that isn't weighed is itemized" {
  expect standings_of([
    (each(Basis.guessed, Basis.calculated), none),
    (:guessed, 0),
    (:weighed, 0),
    (:guessed, 2),
  ]) == [:itemized, :counted, :counted, :replaced(2)]
}
