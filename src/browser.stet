// Where the user is in the ship, and how they move about. This knows nothing about the screen.
import ./details
import ./layout { Route }
import ./listing { Filter, Mix, Query, Ranking, Row }
import ./ship { Ship }

pub data Card { title: Text, lines: Frozen<List<Text>> }

// The large fields are Frozen because the whole Browser is copied at each key.
pub type Browser {
  pub readonly ship: Frozen<Ship>,
  pub readonly ship_mix: Mix,
  pub readonly query: Query,
  pub readonly rows: Frozen<List<Row>>,
  // Everything that's listed, as one row.
  pub readonly total: Row,
  pub readonly selected: Size = 0,
  // The item that's open, in front of the rows.
  pub readonly card: Card? = none,
  // Where the user was in the other way of browsing.
  other_route: Route = [],
}
  // What's listed is never left over from an earlier query.
  claim identical(@rows.value, @query.rows(@ship.value))
  claim identical(@total, @query.total(@ship.value))
  claim @ship_mix.is_of(@ship.pieces)

pub fn Browser.new(take ship: Ship) -> Browser {
  query = Query {}
  rows = Frozen.of(query.rows(ship))
  total = query.total(ship)
  Browser { ship_mix: total.mix, ship: Frozen.of(ship), query, rows, total }
}

fn Browser.show(edit self, take query: Query) {
  @rows = Frozen.of(query.rows(@ship.value))
  @total = query.total(@ship.value)
  @query = query
  @selected = 0
}

pub fn Browser.selected_row(self) -> Row? { @rows.value.get(@selected) }

pub fn Browser.select(edit self, row: Size) { @selected = row }

// Goes into the selected group, or opens the selected item's card.
pub fn Browser.descend(edit self) {
  row = @selected_row() else return
  match row.subject {
    :group(name) => @show(@query.inside(name))
    :item(at) => @card = Card {
      title: @ship.item(at).name,
      lines: Frozen.of(details.card(@ship.value, at)),
    }
  }
}

pub fn Browser.close_card(edit self) { @card = none }

// Goes back up, and selects the group that was left.
pub fn Browser.ascend(edit self) {
  var query = copy @query
  name = query.route.pop() else return
  @show(query)
  if @rows.value.find_where(row => row.subject == :group(name)) is some(at) { @selected = at }
}

pub fn Browser.switch_way(edit self) {
  route = replace(edit @other_route, @query.route)
  way: listing.Way = if @query.way == :system { :compartment } else { :system }
  @show(Query { ..@query, way, route })
}

pub fn Browser.next_filter(edit self) {
  @show(Query { ..@query, filter: following(Filter.all, Int(@query.filter)) })
}

// Goes straight to the guesses, or back to everything.
pub fn Browser.toggle_guesses(edit self) {
  @show(Query { ..@query, filter: if @query.filter == :guessed { :everything } else { :guessed } })
}

pub fn Browser.next_ranking(edit self) {
  @show(Query { ..@query, ranking: following(Ranking.all, Int(@query.ranking)) })
}

pub fn Browser.toggle_flat(edit self) { @show(Query { ..@query, is_flat: not @query.is_flat }) }

fn following<T: Plain>(choices: [T], at: Int) -> T { choices[(at + 1) % choices.size] }
