// Works out what a van should pick up from a depot or another van, to improve its odds.
import ./scores { Combination }
import ./shelves { Shelf }
import ./sieves { Sieve }
import ./stock { Count, Kit, amount_in }
import ./surpluses { Surplus }

// A depot has enough of each part that it carries. A van only offers its spare parts, so it keeps
// those that are held for its visits or expected for its jobs.
pub type Supply = depot(Shelf) | van(Surplus)

pub spec fn offers(supply: Supply, part: Str, quantity: Int) -> Bool {
  match supply {
    :depot(carried) => carried.has(part)
    :van(giver) => giver.of(part) >= quantity
  }
}

pub spec fn offers_all(supply: Supply, parts: Kit) -> Bool {
  every part, quantity in parts { offers(supply, part, quantity) }
}

fn Supply.has_all(self, parts: Kit) -> Bool {
  claim result == offers_all(self, parts)

  match self {
    :depot(carried) => parts.all((part, _) => carried.has(part))
    :van(giver) => scores.covers(giver, parts)
  }
}

// It may have too few of these, but has none of any other.
fn Supply.kinds(self) -> List<Text> {
  claim every part: Text {
    every quantity: Int {
      result.has(part) or quantity <= 0 or not offers(self, part, quantity)
    }
  }

  match self {
    :depot(carried) => carried.keys()
    :van(giver) => giver.kinds()
  }
}

spec fn could_complete_after(surplus: Surplus, picked_up: Kit, parts: Kit) -> Bool {
  every part, quantity in parts { surplus.of(part) + (picked_up.get(part) else 0) >= quantity }
}

// Picking up the gap's parts would earn the van at least the gap's jobs.
spec fn helps(surplus: Surplus, gap: Combination, history: [Combination]) -> Bool {
  jobs_credited_after(surplus, gap.parts, history)
    >= scores.jobs_credited(surplus, history) + gap.jobs
}

// `supply` offers all that the van lacks for a job that needs `parts`.
spec fn could_make_up(supply: Supply, surplus: Surplus, parts: Kit) -> Bool {
  every part, quantity in parts {
    lacked = quantity - surplus.of(part)
    lacked <= 0 or offers(supply, part, lacked)
  }
}

// `score` has gained at least the jobs of any one combination that `supply` could make up.
pub spec fn misses_no_gain(
  score: Int,
  supply: Supply,
  surplus: Surplus,
  history: [Combination],
) -> Bool {
  every past in history {
    if not scores.could_complete(surplus, past.parts)
        and could_make_up(supply, surplus, past.parts) {
      score >= scores.jobs_credited(surplus, history) + past.jobs
    }
  }
}

// Each of `lacked` is just what the van lacks of that part, for a job that needs `parts`.
spec fn is_lacked(lacked: Kit, surplus: Surplus, parts: Kit) -> Bool {
  every part, quantity in lacked {
    parts.get(part) is some(needed) and surplus.of(part) + quantity == needed
  }
}

// What the van has to pick up before it has all of `parts` to spare. That includes what it lacks of
// them for its own visits and jobs, since the first to arrive go to those.
fn lacking(surplus: Surplus, parts: Kit) -> Kit {
  claim could_complete_after(surplus, result, parts) and is_lacked(result, surplus, parts)
  claim result.is_empty() == scores.could_complete(surplus, parts)

  var lacked: Kit = Map()
  for part, quantity in parts {
    needed = quantity - surplus.of(part)
    if needed > 0 { lacked[part] = needed }
  }

  lacked
}

// Kits with the same parts have the same key, whatever their order.
fn key_of(parts: Kit) -> List<(Text, Int)> {
  claim is_key_of(result, parts)

  parts.map((part, quantity) => (part, Int(quantity))).sorted()
}

spec fn is_key_of(key: [(Text, Int)], parts: Kit) -> Bool {
  (every entry in key { amount_in(parts, entry.0) == entry.1 and entry.1 > 0 })
    and every part, quantity in parts {
      any entry in key { entry.0 == part and entry.1 == quantity }
    }
}

spec fn stands_for(gap: Combination, surplus: Surplus, past: Combination) -> Bool {
  is_lacked(gap.parts, surplus, past.parts) and gap.jobs >= past.jobs
}

spec fn jobs_gained(gaps: [Combination], picked_up: Kit) -> Int {
  gaps.sum(gap => if includes(picked_up, gap.parts) { gap.jobs } else { 0 })
}

// Whatever the van picks up, it gains just the jobs of the gaps that this fills.
spec fn account_for(gaps: [Combination], surplus: Surplus, history: [Combination]) -> Bool {
  every picked_up: Kit {
    jobs_credited_after(surplus, picked_up, history)
      == scores.jobs_credited(surplus, history) + jobs_gained(gaps, picked_up)
  }
}

// Each gap costs the van its jobs, each past job without credit has a gap, and the worst are first.
spec fn are_gaps(gaps: [Combination], surplus: Surplus, history: [Combination]) -> Bool {
  account_for(gaps, surplus, history)
    and (every gap in gaps { not gap.parts.is_empty() and helps(surplus, gap, history) })
    and (every past in history {
      scores.could_complete(surplus, past.parts)
        or any gap in gaps { stands_for(gap, surplus, past) }
    })
    and every later in 0..gaps.size {
      every earlier in 0..later { gaps[earlier].jobs >= gaps[later].jobs }
    }
}

// Each different set of parts that the van lacks for a past job, with how many jobs it lacks just
// that for. Those that cost it the most jobs come first.
fn find_gaps(surplus: Surplus, history: [Combination]) -> List<Combination> {
  claim are_gaps(result, surplus, history)

  var tally = Map<List<(Text, Int)>, Combination>()
  for at, past in history {
    invariant every key, gap in tally { is_key_of(key, gap.parts) and not gap.parts.is_empty() }
    invariant account_for(tally.values(), surplus, history[..at])
    invariant every done in history[..at] {
      scores.could_complete(surplus, done.parts)
        or any _, gap in tally { stands_for(gap, surplus, done) }
    }

    parts = lacking(surplus, past.parts)
    if parts.is_empty() { continue }

    key = key_of(parts)
    if edit tally.get(key) is some(gap) {
      prove is_lacked(gap.parts, surplus, past.parts)
      prove could_complete_after(surplus, gap.parts, past.parts)
      gap.jobs += past.jobs
    } else {
      tally[key] = Combination { parts, jobs: past.jobs }
    }
  }

  tally.values().sorted_by(gap => (-gap.jobs, gap.parts.size))
}

// A van's score and its gaps. They're worked out once, and then weighed against each source.
pub type Gaps { score: Count, sieve: Sieve }

pub spec fn Gaps.are_of(self, surplus: Surplus, history: [Combination]) -> Bool {
  @score == scores.jobs_credited(surplus, history) and are_gaps(@sieve.items, surplus, history)
}

pub fn gaps(surplus: Surplus, history: [Combination]) -> Gaps {
  claim result.are_of(surplus, history)

  Gaps { score: scores.score(surplus, history), sieve: Sieve(find_gaps(surplus, history)) }
}

spec fn includes(whole: Kit, parts: Kit) -> Bool {
  every part, quantity in parts { (whole.get(part) else 0) >= quantity }
}

// Takes the larger amount of each part and not the sum, since the van only has one job to do.
fn include(edit whole: Kit, parts: Kit) {
  claim includes(whole, parts) and includes(whole, old whole)
  claim whole.size == (old whole).size + parts.count((part, _) => not (old whole).has(part))
  claim every part, quantity in whole {
    (old whole).get(part) == quantity or parts.get(part) == quantity
  }

  for part, quantity in parts {
    invariant every other: Text {
      if _rest.has(other) { whole.has(other) == (old whole).has(other) }
    }

    invariant whole.size + _rest.entry_list().count(entry => not (old whole).has(entry.key))
      == (old whole).size + parts.count((other, _) => not (old whole).has(other))

    if quantity > amount_in(whole, part) { whole[part] = quantity }
  }
}

// Without a limit, the advice would be to load every part that the symptom has ever needed.
const most_kinds_of_part = 5

// Fills the worst gap that `supply` can, however many parts that takes, and then each further one
// that keeps the list short.
fn fill(gaps: Sieve, supply: Supply) -> Kit {
  proved require every gap in gaps.items { not gap.parts.is_empty() }

  claim offers_all(supply, result)
  claim if gaps.items.first_where(gap => offers_all(supply, gap.parts)) is some(worst) {
    includes(result, worst.parts) and result.size <= max(worst.parts.size, 5)
  } else {
    result.is_empty()
  }

  var chosen: Kit = Map(), might_fit = gaps.sift(supply.kinds())
  for at, gap in gaps.items {
    invariant might_fit.size == gaps.items.size
    invariant if chosen.is_empty() {
      every other, left in gaps.items { might_fit[other] or not offers_all(supply, left.parts) }
    }

    invariant offers_all(supply, chosen)
    invariant if gaps.items[..at].first_where(done => offers_all(supply, done.parts))
        is some(worst) {
      includes(chosen, worst.parts) and chosen.size <= max(worst.parts.size, 5)
    } else {
      chosen.is_empty()
    }

    if not might_fit[at] or not supply.has_all(gap.parts) { continue }

    new_kinds = gap.parts.count((part, _) => not chosen.has(part))
    if chosen.is_empty() or new_kinds == 0 or chosen.size + new_kinds <= most_kinds_of_part {
      include(edit chosen, gap.parts)

      // A full list only takes more of the parts that it has.
      if new_kinds > 0 and chosen.size >= most_kinds_of_part {
        might_fit = gaps.sift(chosen.keys())
      }
    }
  }

  chosen
}

pub spec fn jobs_credited_after(surplus: Surplus, picked_up: Kit, history: [Combination]) -> Int {
  history.sum(past => if could_complete_after(surplus, picked_up, past.parts) {
    past.jobs
  } else {
    0
  })
}

// The score that's promised for a pickup is that of a surplus which has grown by those parts. This
// module sees no real stock, so `workloads.promise_outlasts_expectations` has to show that a van's
// surplus does grow like that when it receives them.
pub proof fn promise_is_score_of_sum(
  before: Surplus,
  picked_up: Kit,
  after: Surplus,
  history: [Combination],
) {
  require every part: Text {
    after.of(part) == before.of(part) + amount_in(picked_up, part)
  }

  claim jobs_credited_after(before, picked_up, history) == scores.jobs_credited(after, history)
}

// A surplus that's only right for `codes` scores as the whole does, before a pickup and after it.
// It offers as many of those parts, too.
pub proof fn only_needed_parts_matter(
  whole: Surplus,
  narrowed: Surplus,
  codes: [Text],
  history: [Combination],
  picked_up: Kit,
) {
  require scores.has_all_needed(codes, history)
  require every part in codes { narrowed.of(part) == whole.of(part) }

  claim scores.jobs_credited(narrowed, history) == scores.jobs_credited(whole, history)
  claim jobs_credited_after(narrowed, picked_up, history)
    == jobs_credited_after(whole, picked_up, history)
  claim every part in codes {
    every quantity: Int {
      if quantity > 0 {
        offers(:van(narrowed), part, quantity) == offers(:van(whole), part, quantity)
      }
    }
  }
}

proof fn more_never_scores_less(surplus: Surplus, less: Kit, more: Kit, history: [Combination]) {
  require includes(more, less)

  claim jobs_credited_after(surplus, less, history) <= jobs_credited_after(surplus, more, history)
}

fn gain(gaps: Sieve, picked_up: Kit) -> Count {
  claim result == jobs_gained(gaps.items, picked_up)

  might_fit = gaps.sift(picked_up.keys())
  var jobs: Count = 0
  for at, gap in gaps.items {
    invariant jobs == jobs_gained(gaps.items[..at], picked_up)

    if might_fit[at] and gap.parts.all((part, quantity) => amount_in(picked_up, part) >= quantity) {
      jobs += gap.jobs
    }
  }

  jobs
}

// `score` is the van's once it has picked up `parts`.
pub data Pickup { parts: Kit, score: Count }

// Returns none if `supply` can't fill any of the van's `gaps`. The choice is greedy, so another
// list of the same length might score more.
pub fn plan(surplus: Surplus, history: [Combination], gaps: Gaps, supply: Supply) -> Pickup? {
  proved require gaps.are_of(surplus, history)

  claim misses_no_gain(
    result?.score else scores.jobs_credited(surplus, history),
    supply,
    surplus,
    history,
  )
  claim if result is some(pickup) { pickup.score > scores.jobs_credited(surplus, history) }

  claim if result is some(pickup) {
    pickup.score == jobs_credited_after(surplus, pickup.parts, history)
      and offers_all(supply, pickup.parts)
  }

  parts = fill(gaps.sieve, supply)
  prove every gap in gaps.sieve.items {
    if includes(parts, gap.parts) {
      jobs_credited_after(surplus, parts, history)
        >= scores.jobs_credited(surplus, history) + gap.jobs
    }
  } by {
    more_never_scores_less(surplus, gap.parts, parts, history)
  }

  if parts.is_empty() { return none }
  Pickup { score: gaps.score + gain(gaps.sieve, parts), parts }
}
