test "held parts aren't free, even before they arrive" {
  var level = Level { on_hand: 0, held: 2 }
  expect level.free() == 0 and level.short() == 2
  level.receive(1)
  expect level.free() == 0 and level.short() == 1
  level.receive(2)
  expect level.free() == 1 and level.short() == 0
}

test "a handoff moves free parts, and only those" {
  var giver = Level { on_hand: 5, held: 2 }, taker = Level { on_hand: 1 }
  expect hand_over(edit giver, edit taker, 4) fails TooFew { available: 3 }
  hand_over(edit giver, edit taker, 3)
  expect giver == Level { on_hand: 2, held: 2 } and taker == Level { on_hand: 4 }
}

expect Stock {}.level("pump") == Level { on_hand: 0, held: 0 }

test "when a van is short, either visit may fit what it booked, but no other job" {
  var level = Level { on_hand: 1, held: 2 }, unbooked = Hold {}, hold = Hold { booked: 1, held: 1 }
  expect level.fit(edit unbooked, 1) fails TooFew { available: 0 }
  level.fit(edit hold, 1)
  expect level == Level { on_hand: 0, held: 1 } and hold.held == 0
}
