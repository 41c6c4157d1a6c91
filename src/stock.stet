// What a van really has of each part, and how that may change. Nothing here touches the database,
// or knows what the van's jobs are expected to use. That guess belongs to a Surplus.

pub type Count = Int where it >= 0
pub type Quantity = Int where it >= 1

// Parts by their codes, such as those that one job used.
pub type Kit = Map<Text, Quantity>

pub fn amount_in(kit: Kit, part: Str) -> Count { kit.get(part) else 0 }

// A refusal to part with more than `available`.
pub data TooFew { available: Count }

pub fn add_to(edit kit: Kit, part: Str, quantity: Quantity) {
  claim amount_in(kit, part) == amount_in(old kit, part) + quantity
  claim every other: Text { other == part or kit.get(other) == (old kit).get(other) }

  kit[part] = amount_in(kit, part) + quantity
}

pub fn take_from(edit kit: Kit, part: Str, quantity: Quantity) {
  claim fails == (quantity > amount_in(old kit, part))
  claim if succeeds { amount_in(kit, part) == amount_in(old kit, part) - quantity }
  claim every other: Text { other == part or kit.get(other) == (old kit).get(other) }

  available = amount_in(kit, part)
  if quantity > available { fail TooFew { available } }
  if quantity == available { _ = kit.swap_remove(part) } else { kit[part] = available - quantity }
}

// One van's supply of one part. `held` is what its return visits are still waiting to fit. That can
// be more than it has, since a visit is often booked before its part is fetched.
pub data Level { on_hand: Count = 0, held: Count = 0 }

pub fn Level.free(self) -> Count {
  claim if @held >= @on_hand { result == 0 } else { result + @held == @on_hand }

  max(@on_hand - @held, 0)
}

// How many more the van needs before it can keep all of its return visits.
pub fn Level.short(self) -> Count {
  claim if @on_hand >= @held { result == 0 } else { result + @on_hand == @held }

  max(@held - @on_hand, 0)
}

pub fn Level.receive(edit self, quantity: Quantity) {
  claim @on_hand == old @on_hand + quantity and @held == old @held

  @on_hand += quantity
}

pub fn Level.give(edit self, quantity: Quantity) {
  claim fails == (quantity > (old self).free())
  claim if succeeds { @on_hand == old @on_hand - quantity } else { @on_hand == old @on_hand }

  // No return visit loses a part.
  claim @held == old @held and @short() == (old self).short()
  claim spares_others(old self, self, Hold {})

  if quantity > @free() { fail TooFew { available: @free() } }
  @on_hand -= quantity
}

pub fn hand_over(edit giver: Level, edit taker: Level, quantity: Quantity) {
  claim fails == (quantity > (old giver).free())
  claim if succeeds { taker.on_hand == (old taker).on_hand + quantity }
  claim if fails { giver == old giver and taker == old taker }

  // No part appears or vanishes, and no return visit loses one.
  claim giver.on_hand + taker.on_hand == (old giver).on_hand + (old taker).on_hand
  claim giver.held == (old giver).held and taker.held == (old taker).held
  claim giver.short() == (old giver).short()

  giver.give(quantity)
  taker.receive(quantity)
}

// What one job's return visit booked of one part, and how much of that is still to be fitted. The
// van's visits stand in line for the part, and `ahead` is what those in front have still to fit. A
// job that booked none has an empty one.
pub data Hold { booked: Count = 0, held: Count = 0, ahead: Count = 0 } where held <= booked

// What's on hand goes down the line, and each visit gets up to what it has still to fit.
pub spec fn share(on_hand: Int, ahead: Int, held: Int) -> Int { min(max(on_hand - ahead, 0), held) }

// How many of those on hand are this visit's.
pub fn Level.aboard(self, hold: Hold) -> Count {
  claim result == share(@on_hand, hold.ahead, hold.held)

  (@on_hand - hold.ahead).clamp(0, hold.held)
}

// What a whole line has aboard. It lists what each visit has still to fit, from the front.
spec fn total_aboard(on_hand: Int, line: [Count]) -> Int {
  last = line.last() else return 0
  in_front = line[..line.size - 1]
  total_aboard(on_hand, in_front) + share(on_hand, in_front.sum(), last)
}

// No part is promised to two visits, and none that's held is left without one.
pub proof fn shares_add_up(on_hand: Count, line: [Count]) {
  claim total_aboard(on_hand, line) == line.sum() - max(line.sum() - on_hand, 0)

  if line.size > 0 { shares_add_up(on_hand, line[..line.size - 1]) }
}

// Whether a change leaves every other visit with all that it had aboard, wherever it stands in
// line. `own` is what the job that it was for held before, so only those behind that move up or
// back.
spec fn spares_others(before: Level, after: Level, own: Hold) -> Bool {
  every other: Hold {
    had = share(before.on_hand, other.ahead, other.held)
    if other.ahead + other.held <= own.ahead {
      share(after.on_hand, other.ahead, other.held) >= had
    } else if own.ahead + own.held <= other.ahead and other.ahead + other.held <= before.held {
      share(after.on_hand, other.ahead + after.held - before.held, other.held) >= had
    }
  }
}

// Takes parts for a job, from what's aboard for its visit first, and then from what's free.
pub fn Level.fit(edit self, edit hold: Hold, quantity: Quantity) {
  require hold.ahead + hold.held <= @held

  claim fails == (quantity > (old self).aboard(old hold) + (old self).free())
  claim if fails { self == old self and hold == old hold }
  claim if succeeds {
    @on_hand == old @on_hand - quantity and hold.held == max((old hold).held - quantity, 0)
  }

  // Other jobs' holds stay as they were, and the van is no further from keeping them all.
  claim @held - hold.held == old @held - (old hold).held
  claim @short() <= (old self).short()
  claim spares_others(old self, self, old hold)

  available = @aboard(hold) + @free()
  if quantity > available { fail TooFew { available } }

  released = min(quantity, hold.held)
  hold.held -= released
  @held -= released
  @on_hand -= quantity
}

// Takes parts back from a job. They're held for it again, up to what its return visit booked.
pub fn Level.take_back(edit self, edit hold: Hold, quantity: Quantity) {
  claim @on_hand == old @on_hand + quantity
  claim hold.held == min((old hold).held + quantity, (old hold).booked)
  claim @held - hold.held == old @held - (old hold).held
  claim spares_others(old self, self, old hold)

  restored = min(quantity, hold.booked - hold.held)
  hold.held += restored
  @held += restored
  @on_hand += quantity
}

// Moves a visit to the back of the taker's line, along with what's aboard for it, and returns how
// many that is.
fn Level.send(edit self, edit taker: Level, hold: Hold) -> Count {
  require hold.ahead + hold.held <= @held

  sent = @aboard(hold)
  @on_hand -= sent
  @held -= hold.held
  taker.on_hand += sent
  taker.held += hold.held
  sent
}

// One van's levels. It has none of a part that isn't listed.
pub data Stock { levels: Map<Text, Level> = Map() }

pub fn Stock.level(self, part: Str) -> Level { @levels.get(part) else Level {} }

// The part's level, to change in place.
pub fn Stock.entry(edit self, part: Str) -> edit Level { @levels.get_or_insert(part, Level {}) }

// ## Whole lists of parts
// A refusal leaves the list half done, so the caller mustn't save anything after one.

// A list is refused for the first part that there are too few of.
pub data TooFewOf { part: Text, available: Count }

pub spec fn are_free(stock: Stock, parts: Kit) -> Bool {
  every part, quantity in parts {
    stock.level(part).on_hand >= stock.level(part).held + quantity
  }
}

pub fn Stock.receive(edit self, parts: Kit) {
  claim every part: Text {
    @level(part).on_hand == (old self).level(part).on_hand + amount_in(parts, part)
      and @level(part).held == (old self).level(part).held
  }

  for part, quantity in parts { @entry(part).receive(quantity) }
}

pub fn Stock.give(edit self, parts: Kit) {
  claim succeeds == are_free(old self, parts)
  claim every part: Text {
    if succeeds {
      @level(part).on_hand == (old self).level(part).on_hand - amount_in(parts, part)
        and @level(part).held == (old self).level(part).held
    }
  }

  claim every part: Text { spares_others((old self).level(part), @level(part), Hold {}) }

  for part, quantity in parts {
    invariant every other: Text {
      if _rest.has(other) { @level(other) == (old self).level(other) }
    }

    @entry(part).give(quantity) catch too_few {
      fail TooFewOf { part, available: too_few.available }
    }
  }
}

pub fn Stock.hand_over(edit self, edit taker: Stock, parts: Kit) {
  claim succeeds == are_free(old self, parts)
  claim every part: Text {
    if succeeds {
      taker.level(part).on_hand == (old taker).level(part).on_hand + amount_in(parts, part)
    }
  }

  // No part appears or vanishes, and no return visit loses one.
  claim every part: Text {
    @level(part).on_hand + taker.level(part).on_hand
      == (old self).level(part).on_hand + (old taker).level(part).on_hand
  }

  claim every part: Text { @level(part).short() == (old self).level(part).short() }
  claim every part: Text { spares_others((old self).level(part), @level(part), Hold {}) }

  for part, quantity in parts {
    invariant every other: Text {
      if _rest.has(other) { @level(other) == (old self).level(other) }
    }

    prove @level(part) == (old self).level(part)
    hand_over(edit @entry(part), edit taker.entry(part), quantity) catch too_few {
      fail TooFewOf { part, available: too_few.available }
    }
  }
}

// One job's holds, by part.
pub type Holds = Map<Text, Hold>

spec fn hold_in(holds: Holds, part: Str) -> Hold { holds.get(part) else Hold {} }

pub spec fn are_free_or_aboard(stock: Stock, holds: Holds, parts: Kit) -> Bool {
  every part, quantity in parts {
    (level, hold) = (stock.level(part), hold_in(holds, part))
    quantity <= level.on_hand
      and quantity <= share(level.on_hand, hold.ahead, hold.held) + level.free()
  }
}

pub fn Stock.fit(edit self, edit holds: Holds, parts: Kit) {
  claim succeeds == are_free_or_aboard(old self, old holds, parts)
  claim every part: Text {
    if succeeds {
      @level(part).on_hand == (old self).level(part).on_hand - amount_in(parts, part)
        and hold_in(holds, part).held
          == max(hold_in(old holds, part).held - amount_in(parts, part), 0)
    }
  }

  // No return visit loses a part.
  claim every part: Text { @level(part).short() <= (old self).level(part).short() }
  claim every part: Text {
    spares_others((old self).level(part), @level(part), hold_in(old holds, part))
  }

  for part, quantity in parts {
    invariant every other: Text {
      if _rest.has(other) or not parts.has(other) {
        @level(other) == (old self).level(other)
          and hold_in(holds, other) == hold_in(old holds, other)
      } else {
        hold_in(holds, other).held
          == max(hold_in(old holds, other).held - amount_in(parts, other), 0)
      }
    }

    prove @level(part) == (old self).level(part)
      and hold_in(holds, part) == hold_in(old holds, part)
    @entry(part).fit(edit holds.get_or_insert(part, Hold {}), quantity) catch too_few {
      fail TooFewOf { part, available: too_few.available }
    }
  }
}

pub spec fn are_just_those_aboard(stock: Stock, holds: Holds, parts: Kit) -> Bool {
  every part: Text {
    hold = hold_in(holds, part)
    amount_in(parts, part) == share(stock.level(part).on_hand, hold.ahead, hold.held)
  }
}

// A refusal to send a part to a van where another visit is waiting for it.
pub data ShortOf { part: Text }

spec fn is_waited_for(giver: Stock, taker: Stock, holds: Holds, part: Str) -> Bool {
  hold = hold_in(holds, part)
  share(giver.level(part).on_hand, hold.ahead, hold.held) > 0
    and taker.level(part).on_hand < taker.level(part).held
}

// Moves a job's holds to the taker, along with what's aboard for them, and returns those parts.
pub fn Stock.send(edit self, edit taker: Stock, holds: Holds) -> Kit {
  claim if fails ShortOf(short) { is_waited_for(old self, old taker, holds, short.part) }
  claim succeeds == every part, _ in holds { not is_waited_for(old self, old taker, holds, part) }

  claim if succeeds { are_just_those_aboard(old self, holds, result) }
  claim every part: Text {
    if succeeds {
      @level(part).on_hand == (old self).level(part).on_hand - amount_in(result, part)
        and @level(part).held == (old self).level(part).held - hold_in(holds, part).held
        and taker.level(part).held == (old taker).level(part).held + hold_in(holds, part).held
    }
  }

  // No part appears or vanishes, no free part leaves, and no other visit loses one.
  claim every part: Text {
    @level(part).on_hand + taker.level(part).on_hand
      == (old self).level(part).on_hand + (old taker).level(part).on_hand
  }

  claim every part: Text { @level(part).free() == (old self).level(part).free() }
  claim every part: Text {
    spares_others((old self).level(part), @level(part), hold_in(holds, part))
  }

  // At the back of the taker's lines, the visit has all that it had aboard, and so has every visit
  // that was there.
  claim every part: Text {
    (hold, before, after) = (hold_in(holds, part), (old taker).level(part), taker.level(part))
    if succeeds {
      share(after.on_hand, before.held, hold.held)
          >= share((old self).level(part).on_hand, hold.ahead, hold.held)
        and spares_others(before, after, Hold { ahead: before.held })
    }
  }

  for part, hold in holds {
    if @level(part).aboard(hold) > 0 and taker.level(part).short() > 0 { fail ShortOf { part } }
  }

  var sent: Kit = Map()
  for part, hold in holds {
    invariant every other: Text {
      if _rest.has(other) or not holds.has(other) {
        @level(other) == (old self).level(other)
          and taker.level(other) == (old taker).level(other)
          and not sent.has(other)
      } else {
        (had, own) = ((old self).level(other), hold_in(holds, other))
        amount_in(sent, other) == share(had.on_hand, own.ahead, own.held)
          and own.ahead + own.held <= had.held
          and @level(other).on_hand == had.on_hand - amount_in(sent, other)
          and @level(other).held == had.held - own.held
          and taker.level(other).on_hand
            == (old taker).level(other).on_hand + amount_in(sent, other)
          and taker.level(other).held == (old taker).level(other).held + own.held
      }
    }

    quantity = @entry(part).send(edit taker.entry(part), hold)
    if quantity > 0 { sent[part] = quantity }
  }

  sent
}
