import ./fixtures { barge, total_in }

test "descending and coming back up selects the group that was left" {
  var browser = Browser.new(barge())
  browser.select(1)
  browser.descend()
  expect browser.query().route == ["Machinery"] and total_in(browser).load.kg == 3000
  expect browser.selected == 0

  browser.ascend()
  expect browser.query().route.is_empty() and browser.selected == 1
}

test "there's nothing above the ship, or below an item" {
  var browser = Browser.new(barge())
  browser.select(1)
  browser.ascend()
  expect browser.selected == 1

  browser.descend()
  browser.descend()
  expect browser.query().route == ["Machinery"]
}

test "each way of browsing remembers where it was" {
  var browser = Browser.new(barge())
  browser.descend()
  browser.switch_way()
  expect browser.query() == Query { way: :compartment } and total_in(browser).load.kg == 10_000

  browser.descend()
  browser.switch_way()
  expect browser.query() == Query { route: ["Hull"] }

  browser.switch_way()
  expect browser.query() == Query { way: :compartment, route: ["Engine room"] }
}
