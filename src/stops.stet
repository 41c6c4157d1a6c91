// Chooses the depot or the van that's best to stop at, on the way to a call.
import ./pickups { Pickup, Supply }
import ./places { Meters, Position }
import ./scores { Combination }
import ./stock { Stock }

// A depot, or a van that could hand parts over.
pub data Source { id: Int, name: Text, position: Position, supply: Supply }

pub data Trip { from: Position, to: Position, max_detour: Meters }

// How much farther it is by way of `stop`. Rounding can make a stop that's right on the way seem
// to save a meter.
fn Trip.detour(self, stop: Position) -> Int {
  max(@from.meters_to(stop) + stop.meters_to(@to) - @from.meters_to(@to), 0)
}

pub data Stop { id: Int, name: Text, detour: Int, pickup: Pickup }

// The best is the one that leaves the highest score, then the least out of the way, and then the
// first. `own_id` is the van's own, if it may be among the sources.
pub fn best(
  stock: Stock,
  history: [Combination],
  trip: Trip,
  sources: [Source],
  own_id: Int? = none,
) -> Stop? {
  claim if result is some(stop) {
    stop.pickup.score == pickups.jobs_credited_after(stock, stop.pickup.parts, history)
  }

  // Nobody is sent out of their way for nothing, or for parts that they can't have.
  claim if result is some(stop) { stop.pickup.score > scores.jobs_credited(stock, history) }
  claim if result is some(stop) {
    own_id != stop.id and any source in sources {
      source.id == stop.id and every part, quantity in stop.pickup.parts {
        pickups.can_spare(source.supply, part, quantity)
      }
    }
  }

  gaps = pickups.gaps(stock, history)
  stops = sources.filter_map(source => {
    detour = trip.detour(source.position)
    if own_id == source.id or detour > trip.max_detour { return none }
    pickup = try pickups.plan(stock, history, gaps, source.supply)
    Stop { id: source.id, name: source.name, detour, pickup }
  })

  stops.min_by(stop => (-stop.pickup.score, stop.detour))
}
