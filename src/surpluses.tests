import ./samples { stock_with, used }

test "a surplus is what's on hand, less what's held and set aside, and may be below zero" {
  var surplus = Surplus(stock_with([("pump", 4, 1), ("seal", 1, 2)]))
  surplus.set_aside(used(1, [("pump", 2), ("belt", 3)]).parts)
  expect ["pump", "seal", "belt", "hose"].map(part => surplus.of(part)) == [1, -1, -3, 0]
  expect surplus.shortfall() == used(1, [("seal", 1), ("belt", 3)]).parts
}
