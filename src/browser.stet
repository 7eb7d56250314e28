// Where the user is in the ship, and how they move about. This knows nothing about the screen.
import ./comparison { Comparison }
import ./layout { Route }
import ./listing { Filter, Mix, Query, Ranking }
import ./ship { Ship }
import ./tables { Card, Table }

pub type Browser {
  pub readonly shown: Table,
  pub readonly ship_mix: Mix,
  pub readonly selected: Size = 0,
  // The item that's open, in front of the rows.
  pub readonly card: Card? = none,
  // Where the user was in the other way of browsing.
  other_route: Route = [],
}
  claim @ship_mix.is_of(@shown.ship.pieces)

pub fn Browser.new(take today: Ship, take earlier: Ship? = none) -> Browser {
  ship = Frozen.of(today)
  var compared: Frozen<Comparison>? = none
  if take earlier is some(revision) {
    compared = Frozen.of(Comparison.new(Frozen.of(revision), ship))
  }

  Browser { shown: Table.ordinary(ship, compared, Query {}), ship_mix: Mix.of(ship.pieces) }
}

pub fn Browser.query(self) -> read Query { @shown.query }

pub fn Browser.can_compare(self) -> Bool { @shown.comparison is not none }

fn Browser.show(edit self, take query: Query) {
  @shown = @shown.listing(@shown.kind(), query)
  @selected = 0
}

pub fn Browser.switch_table(edit self) {
  if not @can_compare() { return }
  @shown = @shown.listing(if @shown.kind() == :ordinary { :changes } else { :ordinary }, @query())
  @selected = 0
}

pub fn Browser.select(edit self, row: Size) { @selected = row }

// Goes into the selected group, or opens the selected item's card.
pub fn Browser.descend(edit self) {
  if @selected >= @shown.size() { return }
  if @shown.group(@selected) is some(name) {
    @show(@query().inside(name))
  } else {
    @card = @shown.card(@selected)
  }
}

pub fn Browser.close_card(edit self) { @card = none }

// Goes back up, and selects the group that was left.
pub fn Browser.ascend(edit self) {
  var query = copy @query()
  name = query.route.pop() else return
  @show(query)
  for at in 0..@shown.size() {
    if @shown.group(at) == name { @selected = at }
  }
}

pub fn Browser.switch_way(edit self) {
  route = replace(edit @other_route, @query().route)
  way: listing.Way = if @query().way == :system { :compartment } else { :system }
  @show(Query { ..@query(), way, route })
}

pub fn Browser.next_filter(edit self) {
  @show(Query { ..@query(), filter: following(Filter.all, Int(@query().filter)) })
}

// Goes straight to the guesses, or back to everything.
pub fn Browser.toggle_guesses(edit self) {
  @show(Query {
    ..@query(),
    filter: if @query().filter == :guessed { :everything } else { :guessed },
  })
}

pub fn Browser.next_ranking(edit self) {
  @show(Query { ..@query(), ranking: following(Ranking.all, Int(@query().ranking)) })
}

pub fn Browser.toggle_flat(edit self) { @show(Query { ..@query(), is_flat: not @query().is_flat }) }

fn following<T: Plain>(choices: [T], at: Int) -> T { choices[(at + 1) % choices.size] }
