// Chooses the depot or the van that's best to stop at, on the way to a call.
import ./pickups { Pickup, Supply }
import ./places { Meters, Position }
import ./scores { Combination }
import ./surpluses { Surplus }

// A depot, or a van that could hand parts over.
pub data Source { id: Int, name: Text, position: Position, supply: Supply }

pub data Trip { from: Position, to: Position, max_detour: Meters }

spec fn Trip.extra_meters(self, stop: Position) -> Int {
  by_stop = @from.meters_to(stop) + stop.meters_to(@to)
  direct = @from.meters_to(@to)
  if by_stop > direct { by_stop - direct } else { 0 }
}

// How much farther it is by way of `stop`. Rounding can make a stop that's right on the way seem
// to save a meter.
fn Trip.detour(self, stop: Position) -> Int {
  claim result == @extra_meters(stop)

  max(@from.meters_to(stop) + stop.meters_to(@to) - @from.meters_to(@to), 0)
}

// No stop that's farther from the call than this could be within the detour.
pub proof fn reach_is_bounded(trip: Trip, stop: Position) {
  claim if trip.extra_meters(stop) <= trip.max_detour {
    stop.meters_to(trip.to) <= trip.from.meters_to(trip.to) + trip.max_detour
  }
}

pub data Stop { id: Int, name: Text, detour: Int, pickup: Pickup }

spec fn is_in_reach(source: Source, trip: Trip, own_id: Int?) -> Bool {
  own_id != source.id and trip.extra_meters(source.position) <= trip.max_detour
}

spec fn Stop.is_at(self, source: Source, trip: Trip) -> Bool {
  @id == source.id
    and @name == source.name
    and @detour == trip.extra_meters(source.position)
    and pickups.offers_all(source.supply, @pickup.parts)
}

// It raises the van's score, to just what it says.
spec fn Stop.is_worth_making(self, surplus: Surplus, history: [Combination]) -> Bool {
  opaque
  @pickup.score == pickups.jobs_credited_after(surplus, @pickup.parts, history)
    and @pickup.score > scores.jobs_credited(surplus, history)
}

spec fn Stop.is_no_worse(self, score: Int, detour: Int) -> Bool {
  @pickup.score > score or (@pickup.score == score and @detour <= detour)
}

// The best is the one that leaves the highest score, then the least out of the way, and then the
// first. `own_id` is the van's own, if it may be among the sources.
pub fn best(
  surplus: Surplus,
  history: [Combination],
  trip: Trip,
  sources: [Source],
  own_id: Int? = none,
) -> Stop? {
  // Nobody is sent out of their way for nothing, too far, or for parts that they can't have.
  claim if result is some(stop) { stop.is_worth_making(surplus, history) }
  claim if result is some(stop) {
    any source in sources {
      is_in_reach(source, trip, own_id) and stop.is_at(source, trip)
    }
  }

  // There's a stop whenever one would help, and it's worth at least any one combination's jobs.
  claim every source in sources {
    if is_in_reach(source, trip, own_id) {
      pickups.misses_no_gain(
        result?.pickup.score else scores.jobs_credited(surplus, history),
        source.supply,
        surplus,
        history,
      )
    }
  }

  // No other source's list is better.
  claim every source in sources {
    if is_in_reach(source, trip, own_id)
        and pickups.plan(surplus, history, pickups.gaps(surplus, history), source.supply)
          is some(other) {
      result is some(stop) and stop.is_no_worse(other.score, trip.extra_meters(source.position))
    }
  }

  gaps = pickups.gaps(surplus, history)
  stops = sources.filter_map(source => {
    detour = trip.detour(source.position)
    if own_id == source.id or detour > trip.max_detour { return none }
    pickup = try pickups.plan(surplus, history, gaps, source.supply)
    Stop { id: source.id, name: source.name, detour, pickup }
  })

  prove every stop in stops {
    any source in sources {
      is_in_reach(source, trip, own_id) and stop.is_at(source, trip)
    }
  }

  prove every source in sources {
    if is_in_reach(source, trip, own_id)
        and pickups.plan(surplus, history, gaps, source.supply) is some(other) {
      any stop in stops {
        stop.pickup.score == other.score and stop.detour == trip.extra_meters(source.position)
      }
    }
  }

  stops.min_by(stop => (-stop.pickup.score, stop.detour))
}
