// The rows that one screen of browsing lists.
part proofs/listing

import ./estimate { Basis }
import ./layout { Route }
import ./load { Load, Measure, Vector }
import ./names
import ./rounding
import ./ship { Piece, Ship, add_up, amount_of, counts, is_piece_of, amount_from }

pub type Way = system | compartment

pub table Filter | title: Str {
  everything     | "everything"
  guessed        | "guesses only"
  unweighed      | "guessed or calculated"
  calculated     | "calculated only"
  weighed        | "weighed only"
}

pub table Filter.admits(self, basis: Basis) -> Bool {
  :everything               | _           => true
  :guessed or :unweighed    | :guessed    => true
  :calculated or :unweighed | :calculated => true
  :weighed                  | :weighed    => true
  _                         | _           => false
}

claim every basis: Basis {
  Filter.everything.admits(basis)
    and Filter.guessed.admits(basis) == (basis == :guessed)
    and Filter.unweighed.admits(basis) == (basis != :weighed)
    and Filter.calculated.admits(basis) == (basis == :calculated)
    and Filter.weighed.admits(basis) == (basis == :weighed)
}

pub table Ranking | title: Str {
  pull            | "pull"
  lengthwise      | "LCG shift"
  sideways        | "TCG shift"
  vertical        | "VCG shift"
  mass            | "mass"
  by_name         | "name"
}

// What to list: the contents of the system or compartment at `route`.
pub data Query {
  way: Way = :system,
  route: Route = [],
  filter: Filter = :everything,
  ranking: Ranking = :pull,
  // List every item at any depth, in place of the groups one level down.
  is_flat: Bool = false,
}

// What a row stands for: a system or compartment one level down, or the item at a position.
pub type Subject = group(Text) | item(Size)

pub fn Subject.name(self, ship: Ship) -> Str {
  match self {
    :group(name) => name
    :item(at) => ship.item(at).name
  }
}

pub data Row { subject: Subject, load: Load, mix: Mix, center: Vector?, shift: Vector? }

// How many of a row's micrograms have each basis. Whole kilograms would hide a light guess.
pub data Mix { guessed: i128, calculated: i128, weighed: i128 }

// The mix has the mass of each basis that these pieces do.
pub spec fn Mix.is_of(self, pieces: [Piece]) -> Bool {
  @guessed == pieces.filter(piece => piece.basis == :guessed).sum(piece => piece.load.micrograms)
    and @calculated
      == pieces.filter(piece => piece.basis == :calculated).sum(piece => piece.load.micrograms)
    and @weighed
      == pieces.filter(piece => piece.basis == :weighed).sum(piece => piece.load.micrograms)
}

pub fn Mix.of(pieces: [Piece]) -> Mix {
  claim result.is_of(pieces)
  claim result.guessed + result.calculated + result.weighed == amount_of(pieces, :micrograms)

  Mix {
    guessed: micrograms_with(pieces, :guessed),
    calculated: micrograms_with(pieces, :calculated),
    weighed: micrograms_with(pieces, :weighed),
  }
}

pub fn Mix.micrograms(self, basis: Basis) -> i128 {
  match basis {
    :guessed => @guessed
    :calculated => @calculated
    :weighed => @weighed
  }
}

pub fn Mix.total(self) -> i128 { @guessed + @calculated + @weighed }

fn micrograms_with(pieces: [Piece], basis: Basis) -> i128 {
  pieces.sum(piece => if piece.basis == basis { piece.load.micrograms } else { 0 })
}

pub fn Query.route_of(self, piece: Piece) -> [Text] {
  match @way {
    :system => piece.system
    :compartment => piece.compartment
  }
}

pub fn Query.includes(self, piece: Piece) -> Bool {
  claim result
    == (@filter.admits(piece.basis)
      and @route.is_prefix_of(if @way == :system { piece.system } else { piece.compartment }))

  route = @route_of(piece)
  @filter.admits(piece.basis)
    and @route.size <= route.size
    and every level, name in @route { route[level] == name }
}

pub fn Query.subject_of(self, piece: Piece) -> Subject {
  // A piece is in the next group on its way, and is only listed as its item if there's none.
  spec route = if @way == :system { piece.system } else { piece.compartment }
  claim if @includes(piece) {
    match result {
      :group(name) => not @is_flat and (@route + [name]).is_prefix_of(route)
      :item(at) => at == piece.item and (@is_flat or @route == route)
    }
  }

  if not @is_flat and @route_of(piece).get(@route.size) is some(name) {
    :group(name)
  } else {
    :item(piece.item)
  }
}

pub fn Query.inside(self, group: Text) -> Query { Query { ..self, route: @route + [group] } }

// Returns the pieces that this query lists.
pub fn Query.pieces(self, ship: Ship) -> List<Piece> {
  ship.pieces.filter(piece => @includes(piece))
}

pub spec fn Query.amount(self, ship: Ship, measure: Measure) -> Int {
  ship.pieces.sum(piece => if @includes(piece) { piece.load.amount(measure) } else { 0 })
}

pub spec fn Query.amount_for(self, ship: Ship, subject: Subject, measure: Measure) -> Int {
  ship.pieces.sum(piece => if @includes(piece) and @subject_of(piece) == subject {
    piece.load.amount(measure)
  } else {
    0
  })
}

pub spec fn Query.pieces_for(self, ship: Ship, subject: Subject) -> List<Piece> {
  ship.pieces.filter(piece => @includes(piece)).filter(piece => @subject_of(piece) == subject)
}

pub spec fn Query.lists(self, ship: Ship, subject: Subject) -> Bool {
  any piece in ship.pieces { @includes(piece) and @subject_of(piece) == subject }
}

// The row with the larger figure comes first, and rows that tie are in the order of their names.
pub spec fn Ranking.may_precede(self, first: Row, second: Row, ship: Ship) -> Bool {
  by_name = names.may_precede(first.subject.name(ship), second.subject.name(ship))
  match (@figure(first.load.kg, first.shift), @figure(second.load.kg, second.shift)) {
    (some(above), some(below)) => above > below or (above == below and by_name)
    (none, some(_)) => true
    (some(_), none) => false
    (none, none) => by_name
  }
}

// A pull is squared. A row that's the whole ship has no shift to go by.
pub spec fn Ranking.figure(self, kg: Int, shift: Vector?) -> Int? {
  if self == :by_name { return 0 }
  if self == :mass { return kg }
  Vector { x, y, z } = try shift
  match self {
    :lengthwise => max(x, -x)
    :sideways => max(y, -y)
    :vertical => max(z, -z)
    else => x * x + y * y + z * z
  }
}

pub spec fn amount_in_rows(rows: [Row], measure: Measure) -> Int {
  rows.sum(row => row.load.amount(measure))
}

// Returns the rows, with the highest ranked first.
pub fn Query.rows(self, ship: Ship) -> List<Row> {
  claim every measure: Measure { amount_in_rows(result, measure) == @amount(ship, measure) }

  // A row holds just the pieces of its subject, and its shift is the whole ship's.
  claim every row in result {
    every measure: Measure {
      row.load.amount(measure) == @amount_for(ship, row.subject, measure)
    }
  }

  claim every row in result {
    row.center == row.load.center() and row.shift == ship.total.shift_without(row.load)
  }

  claim every row in result { row.mix.is_of(@pieces_for(ship, row.subject)) }
  claim every row in result {
    row.mix.guessed + row.mix.calculated + row.mix.weighed == row.load.micrograms
  }

  // Each group or item that has something to show has one row, and there are no others.
  claim result.all_distinct(row => row.subject)
  claim every subject: Subject {
    @lists(ship, subject) == any row in result { row.subject == subject }
  }

  claim every later, row in result {
    every earlier in 0..later { @ranking.may_precede(result[earlier], row, ship) }
  }

  var rows = List<Row>()
  groups = @groups(ship)
  for at, group in groups {
    invariant rows.size == at and every done, row in rows { row.subject == groups[done].key }

    rows.push(Row.of(group.key, group.value, ship))
  }

  rows.sort_by(row => {
    (high, low) = @ranking.score(row.load.kg, row.shift)
    name = row.subject.name(ship)
    (-high, -low, names.key_of(name), name)
  })

  prove every later, row in rows {
    every earlier in 0..later { @ranking.may_precede(rows[earlier], row, ship) }
  } by {
    names.keys_sort_as_names(rows[earlier].subject.name(ship), row.subject.name(ship))
  }

  rows
}

// Returns one row for all that's listed.
pub fn Query.total(self, ship: Ship) -> Row {
  claim every measure: Measure { result.load.amount(measure) == @amount(ship, measure) }
  claim result.center == result.load.center()
  claim result.shift == ship.total.shift_without(result.load)
  claim result.mix.is_of(ship.pieces.filter(piece => @includes(piece)))

  Row.of(:group("Total"), @pieces(ship), ship)
}

// Returns the pieces of each row.
fn Query.groups(self, ship: Ship) -> List<MapEntry<Subject, List<Piece>>> {
  claim every measure: Measure {
    result.sum(group => amount_of(group.value, measure)) == @amount(ship, measure)
  }

  claim every group in result {
    every measure: Measure {
      amount_of(group.value, measure) == @amount_for(ship, group.key, measure)
    }
  }

  claim every group in result { identical(group.value, @pieces_for(ship, group.key)) }
  claim result.all_distinct(group => group.key)
  claim every subject: Subject {
    @lists(ship, subject) == any group in result { group.key == subject }
  }

  pieces = @pieces(ship)
  groups = pieces.group_by(piece => @subject_of(piece))
  prove every measure: Measure {
    groups.entry_list().sum(group => amount_of(group.value, measure)) == @amount(ship, measure)
  } by {
    sum_by_groups(pieces, piece => @subject_of(piece), groups, piece => piece.load.amount(measure))
    filter_sum(ship.pieces, piece => @includes(piece), piece => piece.load.amount(measure))
  }

  groups.entry_list()
}

fn Row.of(subject: Subject, pieces: [Piece], ship: Ship) -> Row {
  claim result.subject == subject and result.center == result.load.center()
  claim result.shift == ship.total.shift_without(result.load)
  claim every measure: Measure { result.load.amount(measure) == amount_of(pieces, measure) }
  claim result.mix.is_of(pieces)
  claim result.mix.guessed + result.mix.calculated + result.mix.weighed == result.load.micrograms

  load = add_up(pieces)
  Row {
    subject,
    load,
    mix: Mix.of(pieces),
    center: load.center(),
    shift: ship.total.shift_without(load),
  }
}

// Scores a row of either table, where a higher score ranks first. `movement` is its shift or its
// effect. A row that's the whole ship has no shift, and outranks any other. An effect can be too
// long to square in an i128, so a score has two digits, in the base `load.wide_base_squared`.
pub fn Ranking.score(self, kg: Int, movement: Vector?) -> (i128, i128) {
  claim if @figure(kg, movement) is some(figure) {
    result.0 * load.wide_base_squared + result.1 == figure and result.0 < i128.max_value()
  } else {
    result.0 == i128.max_value() and result.1 == 0
  }

  claim if self == :mass {
    result.0 == 0
  } else {
    result.0 >= 0 and 0 <= result.1 < load.wide_base_squared
  }

  match (self, movement) {
    (:by_name, _) => (0, 0)
    (:mass, _) => (0, kg)
    (_, none) => (i128.max_value(), 0)
    (:pull, some(moved)) => moved.wide_length_squared()
    (:lengthwise, some(moved)) => (0, moved.x.abs())
    (:sideways, some(moved)) => (0, moved.y.abs())
    (:vertical, some(moved)) => (0, moved.z.abs())
  }
}

// By system or by compartment, the top rows add up to the whole ship.
pub proof fn both_ways_add_up(ship: Ship, query: Query) {
  require query.route.is_empty(), query.filter == :everything
  claim if query.rows(ship) returns rows { rows.sum(row => row.load.kg) == ship.total.kg }
}

// The rows inside a group add up to the row that was opened.
pub proof fn a_group_adds_up(ship: Ship, query: Query, row: Row, group: Text) {
  require not query.is_flat, row.load.kg == query.amount_for(ship, :group(group), :kg)
  claim if query.inside(group).rows(ship) returns rows {
    rows.sum(inner => inner.load.kg) == row.load.kg
  }

  prove every piece in ship.pieces {
    query.inside(group).includes(piece)
      == (query.includes(piece) and query.subject_of(piece) == :group(group))
  }
}

// At any level and under any filter, a compartment's row is less than 3 kg from its unrounded mass.
pub proof fn rounding_never_piles_up(ship: Ship, query: Query) {
  require query.way == :compartment
  claim if query.rows(ship) returns rows {
    every row in rows {
      if row.subject is :group(_) { row.load.is_near() }
    }
  }

  if query.rows(ship) returns rows {
    prove every row in rows {
      if row.subject is :group(_) { row.load.is_near() }
    } by {
      if row.subject is :group(name) { a_group_is_near(ship.pieces, query, name, row.load) }
    }
  }
}

// Filtered to guesses, the top rows add up to the guessed pieces of the ship.
pub proof fn guesses_are_isolated(ship: Ship, query: Query) {
  require query.route.is_empty(), query.filter == :guessed
  claim if query.rows(ship) returns rows {
    rows.sum(row => row.load.kg)
      == ship.pieces.sum(piece => if piece.basis == :guessed { piece.load.kg } else { 0 })
  }
}

// The item at `at` counts, passes the filter, and belongs in this row of a list by system.
pub spec fn Query.has_item(self, ship: Ship, subject: Subject, at: Int) -> Bool {
  item = ship.estimate.items.get(at) else return false
  if not counts(ship.estimate, at) or not @filter.admits(item.basis) { return false }
  match subject {
    :group(name) => not @is_flat and (@route + [name]).is_prefix_of(item.system)
    :item(listed) => listed == at
      and if @is_flat { @route.is_prefix_of(item.system) } else { @route == item.system }
  }
}

pub spec fn Query.kg_of_items(self, ship: Ship, subject: Subject, basis: Basis) -> Int {
  range_list(0, ship.estimate.items.size).sum(at => {
    is_wanted = @has_item(ship, subject, at) and ship.estimate.items.get(at)?.basis == basis
    if is_wanted { ship.estimate.counted_kg(at) } else { 0 }
  })
}

// By system, a row's mass of each basis is just what its items with that basis count for.
pub proof fn a_mix_comes_from_items(ship: Ship, query: Query, basis: Basis) {
  require query.way == :system
  claim if query.rows(ship) returns rows {
    every row in rows {
      row.mix.micrograms(basis) == query.kg_of_items(ship, row.subject, basis) * 1_000_000_000
    }
  }

  if query.rows(ship) returns rows {
    prove every row in rows {
      row.mix.micrograms(basis) == query.kg_of_items(ship, row.subject, basis) * 1_000_000_000
    } by {
      mix_by_items(ship, query, row, basis)
    }
  }
}

// In either view and under any filter, the list of all items has a row for each item or rest that
// counts and passes the filter, even if it weighs nothing, and for no other.
pub proof fn a_filter_lists_just_its_items(ship: Ship, query: Query, at: Size) {
  require query.route.is_empty(), query.is_flat, at < ship.estimate.items.size
  claim if query.rows(ship) returns rows {
    (any row in rows { row.subject == :item(at) })
      == (counts(ship.estimate, at) and query.filter.admits(ship.estimate.items[at].basis))
  }

  claim if query.rows(ship) returns rows {
    every row in rows {
      if row.subject == :item(at) { row.load.kg == ship.estimate.counted_kg(at) }
    }
  }

  prove query.lists(ship, :item(at))
    == (counts(ship.estimate, at) and query.filter.admits(ship.estimate.items[at].basis))
  prove if query.lists(ship, :item(at)) {
    query.amount_for(ship, :item(at), :kg) == amount_from(ship.pieces, at, :kg)
  }
}

// Wherever the user is, no row has any mass of a basis that's filtered out.
pub proof fn a_filter_lets_nothing_else_in(ship: Ship, query: Query, basis: Basis) {
  require not query.filter.admits(basis)
  claim if query.rows(ship) returns rows {
    every row in rows { row.mix.micrograms(basis) == 0 }
  }

  if query.rows(ship) returns rows {
    prove every row in rows { row.mix.micrograms(basis) == 0 } by {
      mix_by_pieces(ship, query, row, basis)
    }
  }
}
