// The rows on hand, of the ordinary table or of the table of changes. The rest of the program asks
// both the same questions, and only this module tells their rows apart.
import ./change_details
import ./changes { Change }
import ./columns { Contents, Figures, Kind }
import ./comparison { Comparison }
import ./details
import ./estimate { Basis }
import ./figures
import ./listing { Query, Row }
import ./ship { Ship }

// One row of either table, before it's fitted to the columns.
pub data Line { name: Text, is_group: Bool, word: Word, figures: Figures }

// What's under Guessed or Status.
pub data Word { text: Text, tone: Tone = :plain }

pub type Tone = plain | muted | basis(Basis)

// What's said of the selected row. The sentence is on how it moves the ship.
pub data Description { name: Text, summary: Text, sentence: Text }

pub data Card { title: Text, lines: Frozen<List<Text>> }

pub type Rows =
  | ordinary(rows: Frozen<List<Row>>, total: Row)
  | changes(rows: Frozen<List<Change>>, total: Change)

// The large fields are Frozen because a Table is copied at each key.
pub type Table {
  pub readonly ship: Frozen<Ship>,
  // This is there if an earlier revision was given.
  pub readonly comparison: Frozen<Comparison>?,
  pub readonly query: Query,
  pub readonly rows: Rows,
  pub readonly contents: Contents,
}
  // What's listed is never left over from an earlier query.
  claim if @rows is :ordinary(rows, total) {
    identical(rows.value, @query.rows(@ship.value)) and identical(total, @query.total(@ship.value))
  }
  claim if @rows is :changes(rows, total) {
    @comparison is some(compared)
      and identical(rows.value, changes.rows(@query, compared.value))
      and identical(total, changes.total(@query, compared.value))
  }

pub fn Table.ordinary(ship: Frozen<Ship>, comparison: Frozen<Comparison>?, query: Query) -> Table {
  (rows, total) = (query.rows(ship.value), query.total(ship.value))
  contents = Contents.of(:ordinary, rows, figures_of_row(total), figures_of_row, ship.total.kg)
  Table { ship, comparison, query, rows: :ordinary(Frozen.of(rows), total), contents }
}

fn Table.of_changes(ship: Frozen<Ship>, compared: Frozen<Comparison>, query: Query) -> Table {
  (rows, total) = (changes.rows(query, compared.value), changes.total(query, compared.value))
  contents = Contents.of(
    :changes,
    rows,
    figures_of_change(total),
    figures_of_change,
    ship_kg: max(compared.earlier.ship.total.kg, ship.total.kg),
    status_width: max("changed".size, total.items_text().size),
  )
  Table { ship, comparison: compared, query, rows: :changes(Frozen.of(rows), total), contents }
}

// Returns a table of the same ships. Without an earlier revision, there's only the ordinary one.
pub fn Table.listing(self, kind: Kind, query: Query) -> Table {
  claim identical(result.ship, @ship) and identical(result.query, query)

  if kind == :changes and @comparison is some(compared) {
    Table.of_changes(@ship, compared, query)
  } else {
    Table.ordinary(@ship, @comparison, query)
  }
}

pub fn Table.kind(self) -> Kind {
  if @rows is :changes(_, _) { :changes } else { :ordinary }
}

pub fn Table.compared(self) -> read Comparison {
  (@comparison else panic("only a table with an earlier revision lists changes")).value
}

pub fn Table.size(self) -> Size {
  match @rows {
    :ordinary(rows, _) => rows.value.size
    :changes(rows, _) => rows.value.size
  }
}

// Returns the name of the group in this row, or none if it's an item's.
pub fn Table.group(self, at: Size) -> Str? {
  match @rows {
    :ordinary(rows, _) => if rows.value[at].subject is :group(name) { name } else { none }
    :changes(rows, _) => if rows.value[at].subject is :group(name) { name } else { none }
  }
}

pub fn Table.line(self, at: Size) -> Line {
  match @rows {
    :ordinary(rows, _) => Line.of_row(rows.value[at], @ship.value)
    :changes(rows, _) => Line.of_change(rows.value[at], @compared())
  }
}

pub fn Table.total_line(self) -> Line {
  match @rows {
    :ordinary(_, total) => Line.of_row(total, @ship.value)
    :changes(_, total) => Line.of_change(total, @compared())
  }
}

// Returns none if there's no such row.
pub fn Table.description(self, at: Size) -> Description? {
  match @rows {
    :ordinary(rows, _) => Description.of_row(try rows.value.get(at), @ship.value)
    :changes(rows, _) => Description.of_change(try rows.value.get(at), @compared())
  }
}

// Returns none for a group.
pub fn Table.card(self, at: Size) -> Card? {
  match @rows {
    :ordinary(rows, _) => Card.of_row(rows.value[at], @ship.value)
    :changes(rows, _) => Card.of_change(rows.value[at], @compared())
  }
}

fn figures_of_row(row: Row) -> Figures {
  Figures { kg: row.load.kg, center: row.center, movement: row.shift }
}

fn Line.of_row(row: Row, ship: Ship) -> Line {
  Line {
    name: row.subject.name(ship),
    is_group: row.subject is :group(_),
    word: guessed_word(row, ship),
    figures: figures_of_row(row),
  }
}

fn guessed_word(row: Row, ship: Ship) -> Word {
  if row.subject is :item(at) {
    basis = ship.item(at).basis
    return Word {
      text: if basis == :calculated { "calc." } else { basis.name },
      tone: :basis(basis),
    }
  }

  tone: Tone = if row.mix.guessed > 0 { :basis(:guessed) } else { :muted }
  Word { text: figures.percent(row.mix.guessed, row.mix.total()), tone }
}

fn Description.of_row(row: Row, ship: Ship) -> Description {
  Description {
    name: row.subject.name(ship),
    summary: details.summary(ship, row),
    sentence: details.shift_sentence(row.shift),
  }
}

fn Card.of_row(row: Row, ship: Ship) -> Card? {
  :item(at) = row.subject else return none
  Card { title: ship.item(at).name, lines: Frozen.of(details.card(ship, at)) }
}

fn figures_of_change(row: Change) -> Figures { Figures { kg: row.load.kg, movement: row.effect } }

fn Line.of_change(row: Change, compared: Comparison) -> Line {
  Line {
    name: row.name(compared),
    is_group: row.subject is :group(_),
    word: match row.subject {
      :group(_) => Word { text: row.items_text() }
      :item(key) => Word { text: compared.status(key).name }
    },
    figures: figures_of_change(row),
  }
}

fn Description.of_change(row: Change, compared: Comparison) -> Description {
  Description {
    name: row.name(compared),
    summary: change_details.summary(compared, row),
    sentence: change_details.effect_sentence(row.effect),
  }
}

fn Card.of_change(row: Change, compared: Comparison) -> Card? {
  :item(key) = row.subject else return none
  Card { title: compared.name(key), lines: Frozen.of(change_details.card(compared, key)) }
}
