// The rows that one screen of the table of changes lists.
part proofs/changes

import ./comparison { Comparison }
import ./listing { Query, Ranking }
import ./load { Load, Measure, Vector, zero_vector }
import ./names
import ./ship { ItemKey, Piece, amount_of }
import ./space { Axis }

// As in the ordinary table, but an item can be of either revision.
pub type ChangeSubject = group(Text) | item(ItemKey)

pub fn subject_of(query: Query, piece: Piece) -> ChangeSubject {
  claim match result {
    :group(name) => query.subject_of(piece) == :group(name)
    :item(key) => query.subject_of(piece) is :item(_) and key == piece.row()
  }

  match take query.subject_of(piece) {
    :group(name) => :group(name)
    :item(_) => :item(piece.row())
  }
}

// `items` is how many rows its list of items has.
pub data Change { subject: ChangeSubject, load: Load, items: Size, effect: Vector? }

pub fn Change.name(self, compared: Comparison) -> Str {
  match @subject {
    :group(name) => name
    :item(key) => compared.name(key)
  }
}

pub fn Change.items_text(self) -> Text { @items.with_noun("item", "items") }

// Pieces are added up where they are, since there can be twice as many as a ship has.
data Tally { load: Load = Load {}, items: Set<ItemKey> = Set() }

fn Tally.add(edit self, piece: Piece) {
  @load = @load.plus(piece.load)
  @items.add(piece.row())
}

pub spec fn amount(query: Query, pieces: [Piece], measure: Measure) -> Int {
  pieces.sum(piece => if query.includes(piece) { piece.load.amount(measure) } else { 0 })
}

pub spec fn amount_for(
  query: Query,
  pieces: [Piece],
  subject: ChangeSubject,
  measure: Measure,
) -> Int {
  pieces.sum(piece => if is_in(query, piece, subject) { piece.load.amount(measure) } else { 0 })
}

pub spec fn is_in(query: Query, piece: Piece, subject: ChangeSubject) -> Bool {
  query.includes(piece) and subject_of(query, piece) == subject
}

// What a row is ranked by, where a pull is squared.
pub spec fn size_of(ranking: Ranking, row: Change) -> Int {
  if ranking == :mass { return max(row.load.kg, -row.load.kg) }
  Vector { x, y, z } = row.effect else return 0
  match ranking {
    :pull => x * x + y * y + z * z
    :lengthwise => max(x, -x)
    :sideways => max(y, -y)
    :vertical => max(z, -z)
    else => 0
  }
}

// Returns the rows, with the highest ranked first.
pub fn rows(query: Query, compared: Comparison) -> List<Change> {
  spec pieces = compared.pieces
  claim every measure: Measure {
    result.sum(row => row.load.amount(measure)) == amount(query, pieces, measure)
  }

  claim every row in result {
    every measure: Measure {
      row.load.amount(measure) == amount_for(query, pieces, row.subject, measure)
    }
  }

  claim every row in result {
    row.effect == row.load.effect(compared.earlier.ship.total, compared.today.ship.total)
  }

  // Each group or item that has a share has one row, and there are no others.
  claim result.all_distinct(row => row.subject)
  claim every subject: ChangeSubject {
    (any piece in pieces { is_in(query, piece, subject) })
      == any row in result { row.subject == subject }
  }

  claim every later, row in result {
    every earlier in 0..later { may_precede(query.ranking, result[earlier], row, compared) }
  }

  var listed = List<Change>()
  entries = tallies(query, compared.pieces).entry_list()
  for at, entry in entries {
    invariant listed.size == at and every done, row in listed {
      row.subject == entries[done].key and row.load == entries[done].value.load
    }

    listed.push(Change.of(entry.key, entry.value, compared))
  }

  listed.sort_by(row => {
    (high, low) = score(query.ranking, row)
    name = row.name(compared)
    (-high, -low, names.key_of(name), name)
  })

  prove every later, row in listed {
    every earlier in 0..later { may_precede(query.ranking, listed[earlier], row, compared) }
  } by {
    names.keys_sort_as_names(listed[earlier].name(compared), row.name(compared))
  }

  listed
}

pub spec fn may_precede(
  ranking: Ranking,
  first: Change,
  second: Change,
  compared: Comparison,
) -> Bool {
  (above, below) = (size_of(ranking, first), size_of(ranking, second))
  above > below
    or (above == below and names.may_precede(first.name(compared), second.name(compared)))
}

fn tallies(query: Query, pieces: [Piece]) -> Map<ChangeSubject, Tally> {
  claim are_tallies(result, query, pieces)

  var by_subject = Map<ChangeSubject, Tally>()
  for done, piece in pieces {
    invariant are_tallies(by_subject, query, pieces[..done])

    if not query.includes(piece) { continue }
    edit tally = by_subject.get_or_insert(subject_of(query, piece), Tally {})
    tally.add(piece)
  }

  by_subject
}

spec fn are_tallies(by_subject: Map<ChangeSubject, Tally>, query: Query, pieces: [Piece]) -> Bool {
  (every measure: Measure {
    by_subject.entry_list().sum(entry => entry.value.load.amount(measure))
      == amount(query, pieces, measure)
  })
    and (every subject: ChangeSubject {
      by_subject.has(subject) == any piece in pieces { is_in(query, piece, subject) }
    })
    and every subject: ChangeSubject {
      every measure: Measure {
        (by_subject.get(subject)?.load.amount(measure) else 0)
          == amount_for(query, pieces, subject, measure)
      }
    }
}

// Returns one row for all that's listed.
pub fn total(query: Query, compared: Comparison) -> Change {
  claim every measure: Measure {
    result.load.amount(measure) == amount(query, compared.pieces, measure)
  }

  claim result.effect == result.load.effect(compared.earlier.ship.total, compared.today.ship.total)

  var tally = Tally {}
  for piece in compared.pieces {
    if query.includes(piece) { tally.add(piece) }
  }

  Change.of(:group("Total"), tally, compared)
}

fn Change.of(subject: ChangeSubject, tally: Tally, compared: Comparison) -> Change {
  Change { subject, load: tally.load, items: tally.items.size, effect: compared.effect(tally.load) }
}

// A change ranks by its size, whichever way it goes. If one row has no effect, none has.
fn score(ranking: Ranking, row: Change) -> (i128, i128) {
  claim result.0 * load.wide_base_squared + result.1 == size_of(ranking, row)
  claim result.0 >= 0 and 0 <= result.1 < load.wide_base_squared

  ranking.score(row.load.kg.abs(), row.effect else zero_vector)
}

// Unfiltered, by system or by compartment, the changes add up to the difference between the ships.
pub proof fn changes_add_up(compared: Comparison, query: Query) {
  require query.route.is_empty(), query.filter == :everything
  claim if rows(query, compared) returns listed {
    listed.sum(row => row.load.kg) == compared.today.ship.total.kg - compared.earlier.ship.total.kg
  }

  // No piece is left out.
  prove amount(query, compared.pieces, :kg) == amount_of(compared.pieces, :kg)
}

// The rows inside a group add up to the row that was opened.
pub proof fn a_group_adds_up(compared: Comparison, query: Query, row: Change, group: Text) {
  require not query.is_flat, row.load.kg == amount_for(query, compared.pieces, :group(group), :kg)
  claim if rows(query.inside(group), compared) returns listed {
    listed.sum(inner => inner.load.kg) == row.load.kg
  }
}

// At any level and under any filter, a compartment's change is less than 3 kg from what its
// unrounded shares come to.
pub proof fn rounding_never_piles_up(compared: Comparison, query: Query) {
  require query.way == :compartment
  claim if rows(query, compared) returns listed {
    every row in listed {
      if row.subject is :group(_) { row.load.is_near() }
    }
  }

  if rows(query, compared) returns listed {
    prove every row in listed {
      if row.subject is :group(_) { row.load.is_near() }
    } by {
      if row.subject is :group(name) {
        listing.a_group_is_near(compared.pieces, query, name, row.load)
      }
    }
  }
}

// Unrounded, the effects add up to today's center less the earlier one. Both sides are multiplied
// here by the two ships' masses.
pub proof fn effects_add_up(compared: Comparison, query: Query, axis: Axis) {
  require query.route.is_empty(), query.filter == :everything

  spec earlier = compared.earlier.ship.total
  spec today = compared.today.ship.total
  claim if rows(query, compared) returns listed {
    listed.sum(row => row.load.leverage(earlier, axis))
      == today.moment(axis) * earlier.micrograms - earlier.moment(axis) * today.micrograms
  }

  if rows(query, compared) returns listed {
    leverages_add_up(listed, earlier, axis)
    prove every measure: Measure {
      listed.sum(row => row.load.amount(measure)) == today.amount(measure) - earlier.amount(measure)
    }

    prove listed.sum(row => row.load.micrograms) == today.micrograms - earlier.micrograms
    prove listed.sum(row => row.load.moment(axis)) == today.moment(axis) - earlier.moment(axis) by {
      cases axis
    }
  }
}
