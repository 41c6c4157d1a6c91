// Tells a dispatcher which of the nearby vans is likeliest to finish a call in one visit.
import json { Json }
import server/db { Tx }
import server/http
import server/verbs { Verbs }
import ./callers { Office }
import ./catalog
import ./depots
import ./fields { Code }
import ./history
import ./ledger
import ./places { Latitude, Longitude, Meters, Position }
import ./scores { Candidate, Combination, Standing }
import ./stock { Kit, Stock }
import ./stops { Source, Stop, Trip }
import ./surpluses { Surplus }
import ./vans { WorkingVan }
import ./workloads { Workload }

// The time limit is the usual one. But a route that doesn't set its own is also stopped after 10 s
// of CPU time, which a long history can need.
pub fn add_routes(edit router: callers.Router) {
  router.with(http.Options { time_limit: 30s }, group => group.read("GET /ranking", rank_vans))
}

type Limit = Int where 1 <= it <= 50

data Call is http.Query {
  symptom: Code,
  latitude: Latitude,
  longitude: Longitude,
  radius_m: Meters = 30_000,
  max_detour_m: Meters = 15_000,
  limit: Limit = 10,
}

fn Call.position(self) -> Position { Position { latitude: @latitude, longitude: @longitude } }
fn Call.meters_from(self, van: WorkingVan) -> Meters { van.position.meters_to(@position()) }

// `id` and `name` are the depot's, or those of the van that would give the parts. The score and the
// odds are what they would be afterward.
data Suggestion is Json { id: Int, name: Text, detour_m: Int, parts: Kit, score: Int, odds: F64? }

// `score` goes by the van's spare parts, and `free_score` by its free ones. `odds` is `score` over
// the ranking's `past_jobs`, and is none if there are none of those.
data Choice {
  van_id: Int,
  name: Text,
  technician_id: Int,
  distance_m: Int,
  located_at: Moment,
  active_jobs: Int,
  score: Int,
  odds: F64?,
  free_score: Int,
  depot_stop: Suggestion?,
  handoff: Suggestion?,
}

Choice is Json { writes_null = true }

// `full_vans` would be among the `nearby_vans` if they had room.
data Ranking is Json { past_jobs: Int, nearby_vans: Int, full_vans: Int, vans: List<Choice> }

// All is read at one moment, so a part that's being handed over is on just one van. The work is
// done once the connection is given back.
fn rank_vans(office: Office, request: http.Request, call: Call) -> Ranking {
  facts = db.snapshot(tx => read_facts(edit tx, office, call))
  request.compute(() => rank(facts, call))
}

// The Maps are by van id. `depots` and `stocks` only have the parts that `history` has used.
data Facts {
  history: List<Combination>,
  depots: List<Source>,
  vans: List<WorkingVan>,
  stocks: Map<Int, Stock>,
  workloads: Map<Int, Workload>,
}

// Reads no more than a ranking needs. The lemmas `stops.reach_is_bounded` and
// `pickups.only_needed_parts_matter` show that no depot or van that it leaves out could give parts,
// and that no part that it leaves out could change a score.
fn read_facts(edit tx: Tx, office: Office, call: Call) -> Facts {
  claim if succeeds {
    any history.of_symptom(_, _, symptom) returned past {
      symptom == call.symptom and identical(result.history, past)
    }
  }

  claim if succeeds {
    any depots.sources(_, center, reach, codes) returned sites {
      identical(result.depots, sites)
        and identical(center, call.position())
        and reach == call.radius_m + call.max_detour_m
        and scores.has_all_needed(codes, result.history)
    }
  }

  claim if succeeds {
    any vans.working(_, _) returned working {
      identical(
        result.vans,
        working.filter(van => call.meters_from(van) <= call.radius_m + call.max_detour_m),
      )
    }
  }

  claim if succeeds {
    any ledger.stocks_of(_, ids, parts) returned stocks {
      identical(result.stocks, stocks)
        and (every van in result.vans { ids.has(van.id) })
        and parts is some(codes)
        and scores.has_all_needed(codes, result.history)
    }
  }

  claim if succeeds {
    any workloads.of_vans(_, _, ids) returned work {
      identical(result.workloads, work) and every van in result.vans { ids.has(van.id) }
    }
  }

  catalog.check_symptom(edit tx, call.symptom)
  past = history.of_symptom(edit tx, office, call.symptom)
  needed = scores.ever_needed(past)

  // A depot or a van that's outside the radius may still be near enough to stop at.
  reach = call.radius_m + call.max_detour_m
  sites = depots.sources(edit tx, call.position(), reach, needed)
  near = vans.working(edit tx, office).filter(van => call.meters_from(van) <= reach)
  ids = near.map(van => van.id)
  stocks = ledger.stocks_of(edit tx, ids, needed)
  work = workloads.of_vans(edit tx, office, ids)
  Facts { history: past, depots: sites, vans: near, stocks, workloads: work }
}

fn Facts.stock_of(self, van: WorkingVan) -> Stock { @stocks.get(van.id) else Stock {} }
fn Facts.workload_of(self, van: WorkingVan) -> Workload { @workloads.get(van.id) else Workload {} }

spec fn Facts.can_spare(self, van: WorkingVan, parts: Kit) -> Bool {
  @workload_of(van).leaves_spare(@stock_of(van), parts)
}

spec fn Facts.jobs_spared_for(self, van: WorkingVan) -> Int {
  @history.sum(past => if @can_spare(van, past.parts) { past.jobs } else { 0 })
}

fn Facts.surplus_of(self, van: WorkingVan) -> Surplus {
  claim every parts: Kit {
    scores.could_complete(result, parts) == @can_spare(van, parts)
  }

  claim scores.jobs_credited(result, @history) == @jobs_spared_for(van)

  @workload_of(van).surplus_of(@stock_of(van))
}

spec fn Facts.jobs_free_for(self, van: WorkingVan) -> Int {
  @history.sum(past => if stock.are_free(@stock_of(van), past.parts) { past.jobs } else { 0 })
}

// What the van would score if its jobs expected nothing.
fn Facts.free_score(self, van: WorkingVan) -> Int {
  claim result == @jobs_free_for(van)

  scores.score(Surplus(@stock_of(van)), @history)
}

fn Facts.is_full(self, van: WorkingVan) -> Bool {
  claim result
    == (van.max_jobs is some(most) and @workload_of(van).jobs.count(job => job.is_active) >= most)

  van.max_jobs is some(max_jobs) and @workload_of(van).active_jobs() >= max_jobs
}

// Each van, full or not, as a place to pick up its spare parts.
fn Facts.givers(self) -> List<Source> {
  claim result.size == @vans.size
  claim every at, van in @vans {
    result[at].id == van.id
      and result[at].name == van.name
      and identical(result[at].position, van.position)
      and result[at].supply is :van(surplus)
      and identical(surplus, @surplus_of(van))
  }

  @vans.map(van => {
    Source { id: van.id, name: van.name, position: van.position, supply: :van(@surplus_of(van)) }
  })
}

fn odds(score: Int, past_jobs: Int) -> F64? {
  if past_jobs == 0 { none } else { F64(score) / F64(past_jobs) }
}

fn suggest(stop: Stop, past_jobs: Int) -> Suggestion {
  Suggestion {
    id: stop.id,
    name: stop.name,
    detour_m: stop.detour,
    parts: stop.pickup.parts,
    score: stop.pickup.score,
    odds: odds(stop.pickup.score, past_jobs),
  }
}

spec fn shows(suggestion: Suggestion?, stop: Stop?, past_jobs: Int) -> Bool {
  best = stop else return suggestion is none
  suggestion is some(shown)
    and shown.id == best.id
    and shown.name == best.name
    and shown.detour_m == best.detour
    and identical(shown.parts, best.pickup.parts)
    and shown.score == best.pickup.score
    and identical(shown.odds, odds(shown.score, past_jobs))
}

// The entry is this van's, and is worked out from this van's stock, jobs and position.
spec fn Choice.describes(self, van: WorkingVan, facts: Facts, call: Call) -> Bool {
  @van_id == van.id
    and @name == van.name
    and @technician_id == van.technician_id
    and @located_at == van.located_at
    and @distance_m == call.meters_from(van)
    and @active_jobs == facts.workload_of(van).jobs.count(job => job.is_active)
    and @score == scores.jobs_credited(facts.surplus_of(van), facts.history)
    and @free_score == facts.jobs_free_for(van)
}

// Its odds are its score's, and its suggestions are the best stops on this van's own trip.
spec fn Choice.advises(
  self,
  van: WorkingVan,
  facts: Facts,
  givers: [Source],
  call: Call,
  past_jobs: Int,
) -> Bool {
  trip = Trip { from: van.position, to: call.position(), max_detour: call.max_detour_m }
  surplus = facts.surplus_of(van)
  identical(@odds, odds(@score, past_jobs))
    and shows(@depot_stop, stops.best(surplus, facts.history, trip, facts.depots), past_jobs)
    and shows(@handoff, stops.best(surplus, facts.history, trip, givers, van.id), past_jobs)
}

spec fn Choice.is_no_worse(self, score: Int, distance: Int) -> Bool {
  @score > score or (@score == score and @distance_m <= distance)
}

// No part that's held, or expected for a van's own jobs, is promised to this call as well.
spec fn Choice.promises_only_spare_parts(self, van: WorkingVan, facts: Facts) -> Bool {
  @score == facts.jobs_spared_for(van)
    and if @handoff is some(handoff) {
      any giver in facts.vans {
        giver.id == handoff.id and facts.can_spare(giver, handoff.parts)
      }
    }
}

fn rank(facts: Facts, call: Call) -> Ranking {
  claim result.past_jobs == facts.history.sum(past => past.jobs)
  claim result.nearby_vans
    == facts.vans.count(van => call.meters_from(van) <= call.radius_m and not facts.is_full(van))
  claim result.nearby_vans + result.full_vans
    == facts.vans.count(van => call.meters_from(van) <= call.radius_m)
  claim result.vans.size == min(result.nearby_vans, call.limit)
  claim every choice in result.vans {
    choice.distance_m <= call.radius_m and any van in facts.vans {
      choice.describes(van, facts, call)
        and (if van.max_jobs is some(max_jobs) { choice.active_jobs < max_jobs })
        and choice.advises(van, facts, facts.givers(), call, result.past_jobs)
    }
  }

  claim every later in 0..result.vans.size {
    every earlier in 0..later {
      result.vans[earlier].is_no_worse(result.vans[later].score, result.vans[later].distance_m)
    }
  }

  claim every choice in result.vans {
    any van in facts.vans {
      van.id == choice.van_id and choice.promises_only_spare_parts(van, facts)
    }
  }

  // No van is listed twice.
  claim if (every later in 0..facts.vans.size {
    every earlier in 0..later { facts.vans[earlier].id != facts.vans[later].id }
  }) {
    every later in 0..result.vans.size {
      every earlier in 0..later { result.vans[earlier].van_id != result.vans[later].van_id }
    }
  }

  // The limit never cuts off a better van than one that's shown.
  claim every van in facts.vans {
    if call.meters_from(van) <= call.radius_m and not facts.is_full(van) {
      (any choice in result.vans { choice.van_id == van.id })
        or (result.vans.size == call.limit and every choice in result.vans {
          choice.is_no_worse(
            scores.jobs_credited(facts.surplus_of(van), facts.history),
            call.meters_from(van),
          )
        })
    }
  }

  past_jobs = facts.history.sum(past => past.jobs)
  candidates = facts.vans.map(van => Candidate {
    distance: call.meters_from(van),
    surplus: facts.surplus_of(van),
    is_full: facts.is_full(van),
  })

  full_vans = candidates.count(van => van.distance <= call.radius_m and van.is_full)
  standings = scores.rank(candidates, facts.history, call.radius_m)
  givers = facts.givers()
  choices = standings.first_items(call.limit)
    .map(standing => choose(facts, givers, call, standing, past_jobs))
  Ranking { past_jobs, nearby_vans: standings.size, full_vans, vans: choices }
}

fn choose(
  facts: Facts,
  givers: [Source],
  call: Call,
  standing: Standing,
  past_jobs: Int,
) -> Choice {
  claim if identical(givers, facts.givers())
      and standing.score == facts.jobs_spared_for(facts.vans[standing.index]) {
    result.promises_only_spare_parts(facts.vans[standing.index], facts)
  }

  van = facts.vans[standing.index]
  surplus = facts.surplus_of(van)
  trip = Trip { from: van.position, to: call.position(), max_detour: call.max_detour_m }
  depot_stop = stops.best(surplus, facts.history, trip, facts.depots)
  handoff = stops.best(surplus, facts.history, trip, givers, own_id: van.id)
  Choice {
    van_id: van.id,
    name: van.name,
    technician_id: van.technician_id,
    distance_m: standing.distance,
    located_at: van.located_at,
    active_jobs: facts.workload_of(van).active_jobs(),
    score: standing.score,
    odds: odds(standing.score, past_jobs),
    free_score: facts.free_score(van),
    depot_stop: depot_stop.map(stop => suggest(stop, past_jobs)),
    handoff: handoff.map(stop => suggest(stop, past_jobs)),
  }
}
