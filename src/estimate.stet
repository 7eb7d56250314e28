// The items of a weight estimate, and which of them count toward the ship's mass.
import ./layout { Route }
import ./load { Kilograms }
import ./space { Run }

pub type Basis = guessed | calculated | weighed

pub data Item {
  id: Text,
  name: Text,
  system: Route,
  kg: Kilograms,
  basis: Basis,
  run: Run,
  // The position of the assembly that this is a part of.
  assembly: Size? = none,
  // The mass in its row of the file, if a margin has been added to that.
  bare_kg: Kilograms? = none,
}

pub fn Item.written_kg(self) -> Kilograms { @bare_kg else @kg }

pub type Percent = Int where 0 <= it <= 100

// Each assembly comes before its parts, so none can be a part of itself. None is weighed at 0 kg,
// since that would take its parts off the ship. The guesses already have their `margin`.
pub data Estimate { items: List<Item>, margin: Percent = 0 }
  where every at, item in items {
    if item.assembly is some(assembly) {
      assembly < at and (items[assembly].basis != :weighed or items[assembly].kg > 0)
    }
  }

pub type Standing =
  | counted
  // The weighed assembly at this position counts in its place.
  | replaced(Size)
  // It's an assembly that hasn't been weighed, so its parts count, along with any rest.
  | itemized

// The item at `part` is in `assembly`, at any depth.
pub spec fn Estimate.is_inside(self, part: Int, assembly: Int) -> Bool {
  decreases part
  claim if result { 0 <= assembly < part < @items.size }

  if not (0 <= part < @items.size) { return false }
  parent = @items[part].assembly else return false
  parent == assembly or @is_inside(parent, assembly)
}

pub spec fn Estimate.is_within(self, part: Int, assembly: Int) -> Bool {
  part == assembly or @is_inside(part, assembly)
}

pub spec fn Estimate.has_parts(self, at: Int) -> Bool {
  any item in @items { item.assembly is some(assembly) and assembly == at }
}

// Says whether `standing` is the right one for the item at `at`.
pub spec fn Estimate.stands(self, at: Int, standing: Standing) -> Bool {
  if not (0 <= at < @items.size) { return false }
  is_whole = @items[at].basis == :weighed or not @has_parts(at)
  match standing {
    :counted => is_whole and not @is_inside_weighed(at)
    :itemized => not is_whole and not @is_inside_weighed(at)
    :replaced(by) =>
      @is_inside(at, by) and @items[by].basis == :weighed and not @is_inside_weighed(by)
  }
}

pub spec fn Estimate.is_inside_weighed(self, at: Int) -> Bool {
  any assembly, item in @items { item.basis == :weighed and @is_inside(at, assembly) }
}

// In claims, an item that's in no assembly is a part of this one.
pub const whole_ship = -1

pub spec fn Estimate.assembly_of(self, part: Int) -> Int {
  if 0 <= part < @items.size and @items[part].assembly is some(assembly) {
    assembly
  } else {
    whole_ship
  }
}

// What an assembly's parts come to, with all that's inside them, from the position `from` onward.
pub spec fn Estimate.parts_kg(self, assembly: Int, from: Int) -> Int {
  decreases @items.size - from
  claim result >= 0

  if not (0 <= from < @items.size) { return 0 }
  later = @parts_kg(assembly, from + 1)
  if @assembly_of(from) != assembly or @is_inside_weighed(from) { return later }
  later + max(@items[from].kg, @parts_kg(from, from + 1))
}

// What the item at `at` counts for besides its parts. That's all of it, its rest or nothing.
pub spec fn Estimate.counted_kg(self, at: Int) -> Kilograms {
  if not (0 <= at < @items.size) or @is_inside_weighed(at) { return 0 }
  max(@items[at].kg - @parts_kg(at, at + 1), 0)
}

pub spec fn Estimate.has_standings(self, standings: [Standing]) -> Bool {
  standings.size == @items.size and every at, standing in standings { @stands(at, standing) }
}

// Each itemized assembly with something left has a rest, which is otherwise like the assembly.
pub spec fn Estimate.has_rests(self, rests: Map<Size, Item>) -> Bool {
  (every at in 0..@items.size {
    rests.has(at) == (@stands(at, :itemized) and @counted_kg(at) > 0)
  })
    and every at, rest in rests {
      at < @items.size
        and rest.kg == @counted_kg(at)
        and rest.system == @items[at].system
        and rest.basis == @items[at].basis
        and rest.run == @items[at].run
    }
}

// Returns the standing of each item.
pub fn Estimate.standings(self) -> List<Standing> {
  claim @has_standings(result)

  assemblies = @assemblies()
  var standings = List<Standing>()
  for at, item in @items {
    invariant standings.size == at and every done, standing in standings { @stands(done, standing) }

    standings.push(
      if item.assembly is some(parent) and standings[parent] is :replaced(by) {
        :replaced(by)
      } else if item.assembly is some(parent) and @items[parent].basis == :weighed {
        :replaced(parent)
      } else if item.basis != :weighed and assemblies.has(at) {
        :itemized
      } else {
        :counted
      }
    )
  }

  standings
}

// Returns the positions of the items that have parts.
fn Estimate.assemblies(self) -> Set<Size> {
  claim every at in 0..@items.size { result.has(at) == @has_parts(at) }

  Set.of(@items.filter_map(item => item.assembly))
}

// Returns what's left of each itemized assembly whose parts weigh less than its own figure, by the
// assembly's position.
pub fn Estimate.rests(self, standings: [Standing]) -> Map<Size, Item> {
  proved require @has_standings(standings)
  claim @has_rests(result)

  var rests = Map<Size, Item>(), kg_inside = List.filled(@items.size, 0)

  // Going backward reaches an assembly after everything that's inside it.
  for at, item in reverse @items {
    invariant kg_inside.size == @items.size
      and every above in 0..at { kg_inside[above] == @parts_kg(above, at) }
    invariant every done in 0..@items.size {
      rests.has(done) == (done >= at and standings[done] == :itemized and @counted_kg(done) > 0)
    }

    if standings[at] is :replaced(_) { continue }
    if standings[at] == :itemized and kg_inside[at] < item.kg {
      rests[at] = Item { ..item, name: "Rest of {item.name}", kg: item.kg - kg_inside[at] }
    }

    if item.assembly is some(assembly) { kg_inside[assembly] += max(item.kg, kg_inside[at]) }
  }

  rests
}

// An item and something inside it never both count in full, whether or not either was weighed.
pub proof fn nothing_counts_twice(estimate: Estimate, part: Int, assembly: Int) {
  require estimate.is_inside(part, assembly)
  claim not (estimate.stands(part, :counted) and estimate.stands(assembly, :counted))

  holder_has_parts(estimate, part, assembly)
}

pub proof fn holder_has_parts(estimate: Estimate, part: Int, assembly: Int) {
  require estimate.is_inside(part, assembly)
  decreases part
  claim estimate.has_parts(assembly)

  if estimate.items[part].assembly is some(parent) and parent != assembly {
    holder_has_parts(estimate, parent, assembly)
  }
}

// An item with no parts of its own either counts, or is inside a weighed assembly that does.
pub proof fn nothing_is_left_out(estimate: Estimate, at: Int, standing: Standing) {
  require estimate.stands(at, standing), not estimate.has_parts(at)
  claim standing == :counted
    or (standing is :replaced(by) and estimate.is_inside(at, by) and estimate.stands(by, :counted))
}
