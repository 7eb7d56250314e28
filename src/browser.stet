// Where the user is in the ship, and how they move about. This knows nothing about the screen.
import ./change_details
import ./changes { Change }
import ./comparison { Comparison }
import ./details
import ./layout { Route }
import ./listing { Filter, Mix, Query, Ranking, Row, Subject }
import ./ship { Ship }

pub data Card { title: Text, lines: Frozen<List<Text>> }

// The rows on hand, and all of them as one.
pub type Table =
  | ordinary(rows: Frozen<List<Row>>, total: Row)
  | changes(rows: Frozen<List<Change>>, total: Change, compared: Frozen<Comparison>)

fn ordinary_table(query: Query, ship: Ship) -> Table {
  :ordinary(Frozen.of(query.rows(ship)), query.total(ship))
}

fn table_of_changes(query: Query, compared: Frozen<Comparison>) -> Table {
  rows = changes.rows(query, compared.value)
  :changes(Frozen.of(rows), changes.total(query, compared.value), compared)
}

pub fn Table.size(self) -> Size {
  match self {
    :ordinary(rows, _) => rows.value.size
    :changes(rows, _, _) => rows.value.size
  }
}

fn Table.subject(self, at: Size) -> read Subject? {
  match self {
    :ordinary(rows, _) => rows.value.get(at)?.subject
    :changes(rows, _, _) => rows.value.get(at)?.subject
  }
}

// The large fields are Frozen because the whole Browser is copied at each key.
pub type Browser {
  pub readonly ship: Frozen<Ship>,
  pub readonly ship_mix: Mix,
  // This is there if an earlier revision was given.
  pub readonly comparison: Frozen<Comparison>?,
  pub readonly query: Query,
  pub readonly shown: Table,
  pub readonly selected: Size = 0,
  // The item that's open, in front of the rows.
  pub readonly card: Card? = none,
  // Where the user was in the other way of browsing.
  other_route: Route = [],
}
  // What's listed is never left over from an earlier query.
  claim if @shown is :ordinary(rows, total) {
    identical(rows.value, @query.rows(@ship.value)) and identical(total, @query.total(@ship.value))
  }
  claim if @shown is :changes(rows, total, compared) {
    identical(rows.value, changes.rows(@query, compared.value))
      and identical(total, changes.total(@query, compared.value))
  }
  claim @ship_mix.is_of(@ship.pieces)

pub fn Browser.new(take today: Ship, take earlier: Ship? = none) -> Browser {
  (ship, query) = (Frozen.of(today), Query {})
  var compared: Frozen<Comparison>? = none
  if take earlier is some(revision) {
    compared = Frozen.of(Comparison.new(Frozen.of(revision), ship))
  }

  shown = ordinary_table(query, ship.value)
  Browser { ship_mix: Mix.of(ship.pieces), ship, comparison: compared, query, shown }
}

fn Browser.show(edit self, take query: Query) {
  @shown = match @shown {
    :ordinary(_, _) => ordinary_table(query, @ship.value)
    :changes(_, _, compared) => table_of_changes(query, compared)
  }

  @query = query
  @selected = 0
}

pub fn Browser.switch_table(edit self) {
  compared = @comparison else return
  @shown = match @shown {
    :ordinary(_, _) => table_of_changes(@query, compared)
    :changes(_, _, _) => ordinary_table(@query, @ship.value)
  }

  @selected = 0
}

pub fn Browser.select(edit self, row: Size) { @selected = row }

// Goes into the selected group, or opens the selected item's card.
pub fn Browser.descend(edit self) {
  subject = @shown.subject(@selected) else return
  match subject {
    :group(name) => @show(@query.inside(name))
    :item(at) => @card = match @shown {
      :ordinary(_, _) => Card {
        title: @ship.item(at).name,
        lines: Frozen.of(details.card(@ship.value, at)),
      }
      :changes(_, _, compared) => Card {
        title: compared.name(at),
        lines: Frozen.of(change_details.card(compared.value, at)),
      }
    }
  }
}

pub fn Browser.close_card(edit self) { @card = none }

// Goes back up, and selects the group that was left.
pub fn Browser.ascend(edit self) {
  var query = copy @query
  name = query.route.pop() else return
  @show(query)
  for at in 0..@shown.size() {
    if @shown.subject(at) is some(:group(listed)) and listed == name { @selected = at }
  }
}

pub fn Browser.switch_way(edit self) {
  route = replace(edit @other_route, @query.route)
  way: listing.Way = if @query.way == :system { :compartment } else { :system }
  @show(Query { ..@query, way, route })
}

pub fn Browser.next_filter(edit self) {
  @show(Query { ..@query, filter: following(Filter.all, Int(@query.filter)) })
}

// Goes straight to the guesses, or back to everything.
pub fn Browser.toggle_guesses(edit self) {
  @show(Query { ..@query, filter: if @query.filter == :guessed { :everything } else { :guessed } })
}

pub fn Browser.next_ranking(edit self) {
  @show(Query { ..@query, ranking: following(Ranking.all, Int(@query.ranking)) })
}

pub fn Browser.toggle_flat(edit self) { @show(Query { ..@query, is_flat: not @query.is_flat }) }

fn following<T: Plain>(choices: [T], at: Int) -> T { choices[(at + 1) % choices.size] }
