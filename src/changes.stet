// The rows that one screen of the table of changes lists.
import ./comparison { Comparison }
import ./listing { Query, Ranking, Subject }
import ./load { Load, Vector }
import ./names

// An item's subject has the number of its id. `items` is how many rows its list of items has.
pub data Change { subject: Subject, load: Load, items: Size, effect: Vector? }

pub fn Change.name(self, compared: Comparison) -> Str {
  match @subject {
    :group(name) => name
    :item(number) => compared.name(number)
  }
}

pub fn Change.items_text(self) -> Text { @items.with_noun("item", "items") }

// Pieces are added up where they are, since there can be twice as many as a ship has.
data Tally { load: Load = Load {}, items: Set<Size> = Set() }

// Returns the rows, with the highest ranked first.
pub fn rows(query: Query, compared: Comparison) -> List<Change> {
  var tallies = Map<Subject, Tally>()
  for piece in compared.pieces {
    if not query.includes(piece) { continue }
    edit tally = tallies.get_or_insert(query.subject_of(piece), Tally {})
    tally.load = tally.load.plus(piece.load)
    tally.items.add(piece.item)
  }

  var listed = tallies.map((subject, tally) => Change.of(subject, tally, compared))
  listed.sort_by(row => {
    (high, low) = score(query.ranking, row)
    name = row.name(compared)
    (-high, -low, names.key_of(name), name)
  })

  listed
}

// Returns one row for all that's listed.
pub fn total(query: Query, compared: Comparison) -> Change {
  var tally = Tally {}
  for piece in compared.pieces {
    if not query.includes(piece) { continue }
    tally.load = tally.load.plus(piece.load)
    tally.items.add(piece.item)
  }

  Change.of(:group("Total"), tally, compared)
}

fn Change.of(subject: Subject, tally: Tally, compared: Comparison) -> Change {
  Change { subject, load: tally.load, items: tally.items.size, effect: compared.effect(tally.load) }
}

// A higher score ranks first. Either every row has an effect or none has.
fn score(ranking: Ranking, row: Change) -> (i128, i128) {
  match (ranking, row.effect) {
    (:mass, _) => (0, row.load.kg.abs())
    (:by_name, _) | (_, none) => (0, 0)
    (:pull, some(effect)) => effect.wide_length_squared()
    (:lengthwise, some(effect)) => (0, effect.x.abs())
    (:sideways, some(effect)) => (0, effect.y.abs())
    (:vertical, some(effect)) => (0, effect.z.abs())
  }
}
