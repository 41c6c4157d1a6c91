import ./samples { stock_with, used }

test "held parts aren't free, even before they arrive" {
  var level = Level { on_hand: 0, held: 2 }
  expect level.free() == 0 and level.short() == 2
  level.receive(1)
  expect level.free() == 0 and level.short() == 1
  level.receive(2)
  expect level.free() == 1 and level.short() == 0
}

test "a handoff moves free parts, and only those" {
  var giver = Level { on_hand: 5, held: 2 }, taker = Level { on_hand: 1 }
  expect hand_over(edit giver, edit taker, 4) fails TooFew { available: 3 }
  hand_over(edit giver, edit taker, 3)
  expect giver == Level { on_hand: 2, held: 2 } and taker == Level { on_hand: 4 }
}

expect Stock {}.level("pump") == Level { on_hand: 0, held: 0 }

test "when a van is short, the first visit may fit what it booked, but no other job" {
  var level = Level { on_hand: 1, held: 2 }, unbooked = Hold {}, hold = Hold { booked: 1, held: 1 }
  var behind = Hold { booked: 1, held: 1, ahead: 1 }
  expect level.fit(edit unbooked, 1) fails TooFew { available: 0 }
  expect level.fit(edit behind, 1) fails TooFew { available: 0 }
  level.fit(edit hold, 1)
  expect level == Level { on_hand: 0, held: 1 } and hold.held == 0
}

test "a list is refused for the part that there are too few of" {
  parts = used(1, [("seal", 1), ("pump", 2)]).parts
  var van = stock_with([("pump", 2, 1), ("seal", 9, 0)]), taker = Stock {}, holds: Holds = Map()
  expect van.give(parts) fails TooFewOf { part: "pump", available: 1 }
  expect van.hand_over(edit taker, parts) fails TooFewOf { part: "pump", available: 1 }
  expect van.fit(edit holds, parts) fails TooFewOf { part: "pump", available: 1 }

  holds["pump"] = Hold { booked: 1, held: 1 }
  van.fit(edit holds, parts)
  expect van.level("pump") == Level {} and holds["pump"].held == 0
}
