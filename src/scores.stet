// Scores vans by how many past jobs their spare parts could have completed, and ranks them.
import ./places { Meters }
import ./stock { Count, Kit, Quantity }
import ./surpluses { Surplus }

// The parts that some closed jobs each used, and how many of those jobs there were.
pub data Combination { parts: Kit, jobs: Quantity }

// The spec's rule: the van has every part to spare, in full quantity.
pub spec fn could_complete(surplus: Surplus, parts: Kit) -> Bool {
  every part, quantity in parts { surplus.of(part) >= quantity }
}

pub spec fn jobs_credited(surplus: Surplus, history: [Combination]) -> Int {
  history.sum(past => if could_complete(surplus, past.parts) { past.jobs } else { 0 })
}

pub fn covers(surplus: Surplus, parts: Kit) -> Bool {
  claim result == could_complete(surplus, parts)

  parts.all((part, quantity) => surplus.of(part) >= quantity)
}

// Each past job is judged alone, since the van only has to do one of them.
pub fn score(surplus: Surplus, history: [Combination]) -> Count {
  claim result == jobs_credited(surplus, history)

  // The odds are never over 100%.
  claim result <= history.sum(past => past.jobs)

  history.sum(past => if covers(surplus, past.parts) { past.jobs } else { 0 })
}

// Setting parts aside never makes a van look better, and nor does losing some.
pub proof fn less_surplus_never_scores_more(less: Surplus, more: Surplus, history: [Combination]) {
  require every part: Text { less.of(part) <= max(more.of(part), 0) }

  claim jobs_credited(less, history) <= jobs_credited(more, history)
}

pub spec fn has_all_needed(codes: [Text], history: [Combination]) -> Bool {
  every past in history {
    every part, _ in past.parts { codes.has(part) }
  }
}

pub fn ever_needed(history: [Combination]) -> List<Text> {
  claim has_all_needed(result, history)

  Set.of(history.flat_map(past => past.parts.keys())).keys()
}

// A van, and how far it is from the call.
pub data Candidate { distance: Meters, surplus: Surplus, is_full: Bool = false }

// `index` is a candidate's place in the list that was ranked.
pub data Standing { index: Size, score: Count, distance: Meters }

pub spec fn Standing.comes_before(self, other: Standing) -> Bool {
  if @score != other.score { return @score > other.score }
  if @distance != other.distance { return @distance < other.distance }
  @index < other.index
}

// Ranks the vans that are within `radius` and aren't full: by score, then the nearest, and then in
// the order given.
pub fn rank(vans: [Candidate], history: [Combination], radius: Meters) -> List<Standing> {
  claim every standing in result {
    vans.get(standing.index) is some(van)
      and standing.distance == van.distance
      and van.distance <= radius
      and not van.is_full
      and standing.score == jobs_credited(van.surplus, history)
  }

  // Every nearby van that has room is there, once.
  claim result.size == vans.count(van => van.distance <= radius and not van.is_full)
  claim every index in 0..vans.size {
    if vans[index].distance <= radius and not vans[index].is_full {
      result.any(standing => standing.index == index)
    }
  }

  claim every later in 0..result.size {
    every earlier in 0..later { result[earlier].comes_before(result[later]) }
  }

  var standings = List<Standing>()
  for index, van in vans {
    invariant every standing in standings { standing.index < index }
    invariant every later in 0..standings.size {
      every earlier in 0..later { standings[earlier].index < standings[later].index }
    }

    if van.distance <= radius and not van.is_full {
      standings.push(Standing { index, score: score(van.surplus, history), distance: van.distance })
    }
  }

  standings.sort_by(standing => (-standing.score, standing.distance))
  standings
}
