// Works out what a van should pick up from a depot or another van, to improve its odds.
import ./scores { Combination }
import ./stock { Count, Kit, Stock, amount_in }

// A depot has enough of each part that it carries. A van can only give what's free.
pub type Supply = depot(Set<Text>) | van(Stock)

pub spec fn can_spare(supply: Supply, part: Str, quantity: Int) -> Bool {
  match supply {
    :depot(carried) => carried.has(part)
    :van(giver) => giver.levels.get(part) is some(level) and level.on_hand >= level.held + quantity
  }
}

fn Supply.has_all(self, parts: Kit) -> Bool {
  claim result == every part, quantity in parts { can_spare(self, part, quantity) }

  match self {
    :depot(carried) => parts.all((part, _) => carried.has(part))
    :van(giver) => scores.covers(giver, parts)
  }
}

spec fn could_complete_after(stock: Stock, picked_up: Kit, parts: Kit) -> Bool {
  every part, quantity in parts {
    stock.level(part).on_hand + (picked_up.get(part) else 0) >= stock.level(part).held + quantity
  }
}

// Picking these up would earn the van credit for a past job that it has none for now.
spec fn helps(stock: Stock, picked_up: Kit, history: [Combination]) -> Bool {
  any past in history {
    not scores.could_complete(stock, past.parts)
      and could_complete_after(stock, picked_up, past.parts)
  }
}

// What the van has to pick up before it has all of `parts` free. If it's short of a part for a
// return visit, that includes the shortfall, since the first to arrive are held.
fn lacking(stock: Stock, parts: Kit) -> Kit {
  claim could_complete_after(stock, result, parts)
  claim result.is_empty() == scores.could_complete(stock, parts)

  var lacked: Kit = Map()
  for part, quantity in parts {
    level = stock.level(part)
    needed = level.held + quantity - level.on_hand
    if needed > 0 { lacked[part] = needed }
  }

  lacked
}

// Each different set of parts that the van lacks for a past job, with how many jobs it lacks just
// that for. Those that cost it the most jobs come first.
pub fn gaps(stock: Stock, history: [Combination]) -> List<Combination> {
  claim every gap in result { helps(stock, gap.parts, history) }

  var tally = Map<List<(Text, Int)>, Combination>()
  for past in history {
    parts = lacking(stock, past.parts)
    if parts.is_empty() { continue }

    key = parts.map((part, quantity) => (part, Int(quantity))).sorted()
    if edit tally.get(key) is some(gap) {
      gap.jobs += past.jobs
    } else {
      tally[key] = Combination { parts, jobs: past.jobs }
    }
  }

  tally.values().sorted_by(gap => (-gap.jobs, gap.parts.size))
}

spec fn includes(whole: Kit, parts: Kit) -> Bool {
  every part, quantity in parts { (whole.get(part) else 0) >= quantity }
}

// Takes the larger amount of each part and not the sum, since the van only has one job to do.
fn include(edit whole: Kit, parts: Kit) {
  claim includes(whole, parts)
  claim every part, quantity in whole {
    (old whole).get(part) == quantity or parts.get(part) == quantity
  }

  for part, quantity in parts {
    if quantity > amount_in(whole, part) { whole[part] = quantity }
  }
}

// Without a limit, the advice would be to load every part that the symptom has ever needed.
const most_kinds_of_part = 5

// Fills the worst gap that `supply` can, however many parts that takes, and then each further one
// that keeps the list short.
fn fill(gaps: [Combination], supply: Supply) -> Kit {
  claim every part, quantity in result { can_spare(supply, part, quantity) }
  claim result.is_empty() or any gap in gaps { includes(result, gap.parts) }

  var chosen: Kit = Map()
  for gap in gaps {
    if not supply.has_all(gap.parts) { continue }

    new_kinds = gap.parts.count((part, _) => not chosen.has(part))
    if chosen.is_empty() or new_kinds == 0 or chosen.size + new_kinds <= most_kinds_of_part {
      include(edit chosen, gap.parts)
    }
  }

  chosen
}

pub spec fn jobs_credited_after(stock: Stock, picked_up: Kit, history: [Combination]) -> Int {
  history.sum(past => if could_complete_after(stock, picked_up, past.parts) {
    past.jobs
  } else {
    0
  })
}

// The score that's promised is the one that the van gets, once it has the parts.
pub proof fn promise_is_kept(before: Stock, picked_up: Kit, after: Stock, history: [Combination]) {
  require every part: Text {
    after.level(part).on_hand == before.level(part).on_hand + amount_in(picked_up, part)
      and after.level(part).held == before.level(part).held
  }

  claim jobs_credited_after(before, picked_up, history) == scores.jobs_credited(after, history)
}

fn score_after(stock: Stock, picked_up: Kit, history: [Combination]) -> Count {
  claim result == jobs_credited_after(stock, picked_up, history)

  history.sum(past => {
    is_covered = past.parts.all((part, quantity) => {
      level = stock.level(part)
      level.on_hand + amount_in(picked_up, part) >= level.held + quantity
    })

    if is_covered { past.jobs } else { 0 }
  })
}

// `score` is the van's once it has picked up `parts`.
pub data Pickup { parts: Kit, score: Count }

// Returns none if `supply` can't fill any of the van's `gaps`. The choice is greedy, so another
// list of the same length might score more.
pub fn plan(stock: Stock, history: [Combination], gaps: [Combination], supply: Supply) -> Pickup? {
  claim if result is some(pickup) and (every gap in gaps { helps(stock, gap.parts, history) }) {
    pickup.score > scores.jobs_credited(stock, history)
  }

  claim if result is some(pickup) {
    pickup.score == jobs_credited_after(stock, pickup.parts, history)
      and every part, quantity in pickup.parts { can_spare(supply, part, quantity) }
  }

  parts = fill(gaps, supply)
  if parts.is_empty() { return none }
  Pickup { score: score_after(stock, parts, history), parts }
}
