// Works out what a van should pick up from a depot or another van, to improve its odds.
import ./scores { Combination }
import ./shelves { Shelf }
import ./sieves { Sieve }
import ./stock { Count, Kit, Stock, amount_in }

// A depot has enough of each part that it carries. A van can only give what's free.
pub type Supply = depot(Shelf) | van(Stock)

pub spec fn can_spare(supply: Supply, part: Str, quantity: Int) -> Bool {
  match supply {
    :depot(carried) => carried.has(part)
    :van(giver) => giver.levels.get(part) is some(level) and level.on_hand >= level.held + quantity
  }
}

pub spec fn can_spare_all(supply: Supply, parts: Kit) -> Bool {
  every part, quantity in parts { can_spare(supply, part, quantity) }
}

fn Supply.has_all(self, parts: Kit) -> Bool {
  claim result == can_spare_all(self, parts)

  match self {
    :depot(carried) => parts.all((part, _) => carried.has(part))
    :van(giver) => scores.covers(giver, parts)
  }
}

// It may have too few of these, but has none of any other.
fn Supply.kinds(self) -> List<Text> {
  claim every part: Text {
    every quantity: Int { result.has(part) or not can_spare(self, part, quantity) }
  }

  match self {
    :depot(carried) => carried.keys()
    :van(giver) => giver.levels.keys()
  }
}

spec fn could_complete_after(stock: Stock, picked_up: Kit, parts: Kit) -> Bool {
  every part, quantity in parts {
    stock.level(part).on_hand + (picked_up.get(part) else 0) >= stock.level(part).held + quantity
  }
}

// Picking up the gap's parts would earn the van at least the gap's jobs.
spec fn helps(stock: Stock, gap: Combination, history: [Combination]) -> Bool {
  jobs_credited_after(stock, gap.parts, history) >= scores.jobs_credited(stock, history) + gap.jobs
}

// `supply` can spare all that the van lacks for a job that needs `parts`.
spec fn could_make_up(supply: Supply, stock: Stock, parts: Kit) -> Bool {
  every part, quantity in parts {
    lacked = stock.level(part).held + quantity - stock.level(part).on_hand
    lacked <= 0 or can_spare(supply, part, lacked)
  }
}

// `score` has gained at least the jobs of any one combination that `supply` could make up.
pub spec fn misses_no_gain(
  score: Int,
  supply: Supply,
  stock: Stock,
  history: [Combination],
) -> Bool {
  every past in history {
    if not scores.could_complete(stock, past.parts) and could_make_up(supply, stock, past.parts) {
      score >= scores.jobs_credited(stock, history) + past.jobs
    }
  }
}

// Each of `lacked` is just what the van lacks of that part, for a job that needs `parts`.
spec fn is_lacked(lacked: Kit, stock: Stock, parts: Kit) -> Bool {
  every part, quantity in lacked {
    parts.get(part) is some(needed)
      and stock.level(part).on_hand + quantity == stock.level(part).held + needed
  }
}

// What the van has to pick up before it has all of `parts` free. If it's short of a part for a
// return visit, that includes the shortfall, since the first to arrive are held.
fn lacking(stock: Stock, parts: Kit) -> Kit {
  claim could_complete_after(stock, result, parts) and is_lacked(result, stock, parts)
  claim result.is_empty() == scores.could_complete(stock, parts)

  var lacked: Kit = Map()
  for part, quantity in parts {
    level = stock.level(part)
    needed = level.held + quantity - level.on_hand
    if needed > 0 { lacked[part] = needed }
  }

  lacked
}

// Kits with the same parts have the same key, whatever their order.
fn key_of(parts: Kit) -> List<(Text, Int)> {
  claim is_key_of(result, parts)

  parts.map((part, quantity) => (part, Int(quantity))).sorted()
}

spec fn is_key_of(key: [(Text, Int)], parts: Kit) -> Bool {
  (every entry in key { amount_in(parts, entry.0) == entry.1 and entry.1 > 0 })
    and every part, quantity in parts {
      any entry in key { entry.0 == part and entry.1 == quantity }
    }
}

spec fn stands_for(gap: Combination, stock: Stock, past: Combination) -> Bool {
  is_lacked(gap.parts, stock, past.parts) and gap.jobs >= past.jobs
}

spec fn jobs_gained(gaps: [Combination], picked_up: Kit) -> Int {
  gaps.sum(gap => if includes(picked_up, gap.parts) { gap.jobs } else { 0 })
}

// Whatever the van picks up, it gains just the jobs of the gaps that this fills.
spec fn account_for(gaps: [Combination], stock: Stock, history: [Combination]) -> Bool {
  every picked_up: Kit {
    jobs_credited_after(stock, picked_up, history)
      == scores.jobs_credited(stock, history) + jobs_gained(gaps, picked_up)
  }
}

// Each gap costs the van its jobs, each past job without credit has a gap, and the worst are first.
spec fn are_gaps(gaps: [Combination], stock: Stock, history: [Combination]) -> Bool {
  account_for(gaps, stock, history)
    and (every gap in gaps { not gap.parts.is_empty() and helps(stock, gap, history) })
    and (every past in history {
      scores.could_complete(stock, past.parts) or any gap in gaps { stands_for(gap, stock, past) }
    })
    and every later in 0..gaps.size {
      every earlier in 0..later { gaps[earlier].jobs >= gaps[later].jobs }
    }
}

// Each different set of parts that the van lacks for a past job, with how many jobs it lacks just
// that for. Those that cost it the most jobs come first.
fn find_gaps(stock: Stock, history: [Combination]) -> List<Combination> {
  claim are_gaps(result, stock, history)

  var tally = Map<List<(Text, Int)>, Combination>()
  for at, past in history {
    invariant every key, gap in tally { is_key_of(key, gap.parts) and not gap.parts.is_empty() }
    invariant account_for(tally.values(), stock, history[..at])
    invariant every done in history[..at] {
      scores.could_complete(stock, done.parts)
        or any _, gap in tally { stands_for(gap, stock, done) }
    }

    parts = lacking(stock, past.parts)
    if parts.is_empty() { continue }

    key = key_of(parts)
    if edit tally.get(key) is some(gap) {
      prove is_lacked(gap.parts, stock, past.parts)
      prove could_complete_after(stock, gap.parts, past.parts)
      gap.jobs += past.jobs
    } else {
      tally[key] = Combination { parts, jobs: past.jobs }
    }
  }

  tally.values().sorted_by(gap => (-gap.jobs, gap.parts.size))
}

// A van's score and its gaps. They're worked out once, and then weighed against each source.
pub type Gaps { score: Count, sieve: Sieve }

pub spec fn Gaps.are_of(self, stock: Stock, history: [Combination]) -> Bool {
  @score == scores.jobs_credited(stock, history) and are_gaps(@sieve.items, stock, history)
}

pub fn gaps(stock: Stock, history: [Combination]) -> Gaps {
  claim result.are_of(stock, history)

  Gaps { score: scores.score(stock, history), sieve: Sieve(find_gaps(stock, history)) }
}

spec fn includes(whole: Kit, parts: Kit) -> Bool {
  every part, quantity in parts { (whole.get(part) else 0) >= quantity }
}

// Takes the larger amount of each part and not the sum, since the van only has one job to do.
fn include(edit whole: Kit, parts: Kit) {
  claim includes(whole, parts) and includes(whole, old whole)
  claim whole.size == (old whole).size + parts.count((part, _) => not (old whole).has(part))
  claim every part, quantity in whole {
    (old whole).get(part) == quantity or parts.get(part) == quantity
  }

  for part, quantity in parts {
    invariant every other: Text {
      if _rest.has(other) { whole.has(other) == (old whole).has(other) }
    }

    invariant whole.size + _rest.entry_list().count(entry => not (old whole).has(entry.key))
      == (old whole).size + parts.count((other, _) => not (old whole).has(other))

    if quantity > amount_in(whole, part) { whole[part] = quantity }
  }
}

// Without a limit, the advice would be to load every part that the symptom has ever needed.
const most_kinds_of_part = 5

// Fills the worst gap that `supply` can, however many parts that takes, and then each further one
// that keeps the list short.
fn fill(gaps: Sieve, supply: Supply) -> Kit {
  proved require every gap in gaps.items { not gap.parts.is_empty() }

  claim can_spare_all(supply, result)
  claim if gaps.items.first_where(gap => can_spare_all(supply, gap.parts)) is some(worst) {
    includes(result, worst.parts) and result.size <= max(worst.parts.size, 5)
  } else {
    result.is_empty()
  }

  var chosen: Kit = Map(), might_fit = gaps.sift(supply.kinds())
  for at, gap in gaps.items {
    invariant might_fit.size == gaps.items.size
    invariant if chosen.is_empty() {
      every other, left in gaps.items { might_fit[other] or not can_spare_all(supply, left.parts) }
    }

    invariant can_spare_all(supply, chosen)
    invariant if gaps.items[..at].first_where(done => can_spare_all(supply, done.parts))
        is some(worst) {
      includes(chosen, worst.parts) and chosen.size <= max(worst.parts.size, 5)
    } else {
      chosen.is_empty()
    }

    if not might_fit[at] or not supply.has_all(gap.parts) { continue }

    new_kinds = gap.parts.count((part, _) => not chosen.has(part))
    if chosen.is_empty() or new_kinds == 0 or chosen.size + new_kinds <= most_kinds_of_part {
      include(edit chosen, gap.parts)

      // A full list only takes more of the parts that it has.
      if new_kinds > 0 and chosen.size >= most_kinds_of_part {
        might_fit = gaps.sift(chosen.keys())
      }
    }
  }

  chosen
}

pub spec fn jobs_credited_after(stock: Stock, picked_up: Kit, history: [Combination]) -> Int {
  history.sum(past => if could_complete_after(stock, picked_up, past.parts) {
    past.jobs
  } else {
    0
  })
}

// The score that's promised is the one that the van gets, once it has the parts.
pub proof fn promise_is_kept(before: Stock, picked_up: Kit, after: Stock, history: [Combination]) {
  require every part: Text {
    after.level(part).on_hand == before.level(part).on_hand + amount_in(picked_up, part)
      and after.level(part).held == before.level(part).held
  }

  claim jobs_credited_after(before, picked_up, history) == scores.jobs_credited(after, history)
}

// A stock that's been read for just `codes` scores as the whole does, before a pickup and after it.
// It can spare as many of those parts, too.
pub proof fn only_needed_parts_matter(
  whole: Stock,
  narrowed: Stock,
  codes: [Text],
  history: [Combination],
  picked_up: Kit,
) {
  require scores.has_all_needed(codes, history)
  require every part in codes { narrowed.level(part) == whole.level(part) }

  claim scores.jobs_credited(narrowed, history) == scores.jobs_credited(whole, history)
  claim jobs_credited_after(narrowed, picked_up, history)
    == jobs_credited_after(whole, picked_up, history)
  claim every part in codes {
    every quantity: Int {
      if quantity > 0 {
        can_spare(:van(narrowed), part, quantity) == can_spare(:van(whole), part, quantity)
      }
    }
  }
}

proof fn more_never_scores_less(stock: Stock, less: Kit, more: Kit, history: [Combination]) {
  require includes(more, less)

  claim jobs_credited_after(stock, less, history) <= jobs_credited_after(stock, more, history)
}

fn gain(gaps: Sieve, picked_up: Kit) -> Count {
  claim result == jobs_gained(gaps.items, picked_up)

  might_fit = gaps.sift(picked_up.keys())
  var jobs: Count = 0
  for at, gap in gaps.items {
    invariant jobs == jobs_gained(gaps.items[..at], picked_up)

    if might_fit[at] and gap.parts.all((part, quantity) => amount_in(picked_up, part) >= quantity) {
      jobs += gap.jobs
    }
  }

  jobs
}

// `score` is the van's once it has picked up `parts`.
pub data Pickup { parts: Kit, score: Count }

// Returns none if `supply` can't fill any of the van's `gaps`. The choice is greedy, so another
// list of the same length might score more.
pub fn plan(stock: Stock, history: [Combination], gaps: Gaps, supply: Supply) -> Pickup? {
  proved require gaps.are_of(stock, history)

  claim misses_no_gain(
    result?.score else scores.jobs_credited(stock, history),
    supply,
    stock,
    history,
  )
  claim if result is some(pickup) { pickup.score > scores.jobs_credited(stock, history) }

  claim if result is some(pickup) {
    pickup.score == jobs_credited_after(stock, pickup.parts, history)
      and can_spare_all(supply, pickup.parts)
  }

  parts = fill(gaps.sieve, supply)
  prove every gap in gaps.sieve.items {
    if includes(parts, gap.parts) {
      jobs_credited_after(stock, parts, history) >= scores.jobs_credited(stock, history) + gap.jobs
    }
  } by {
    more_never_scores_less(stock, gap.parts, parts, history)
  }

  if parts.is_empty() { return none }
  Pickup { score: gaps.score + gain(gaps.sieve, parts), parts }
}
