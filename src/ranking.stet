// Tells a dispatcher which of the nearby vans is likeliest to finish a call in one visit.
import json { Json }
import server/db { Tx }
import server/http
import server/verbs { Verbs }
import ./access { Office }
import ./catalog
import ./depots
import ./fields { Code }
import ./history
import ./ledger
import ./places { Latitude, Longitude, Meters, Position }
import ./scores { Candidate, Combination }
import ./stock { Kit, Stock }
import ./stops { Source, Stop, Trip }
import ./vans { WorkingVan }

pub fn add_routes(edit router: http.Router<Text>) { router.read("GET /ranking", rank_vans) }

type Limit = Int where 1 <= it <= 50

data Call is http.Query {
  symptom: Code,
  latitude: Latitude,
  longitude: Longitude,
  radius_m: Meters = 30_000,
  max_detour_m: Meters = 15_000,
  limit: Limit = 10,
}

fn Call.position(self) -> Position { Position { latitude: @latitude, longitude: @longitude } }
fn Call.meters_from(self, van: WorkingVan) -> Meters { van.position.meters_to(@position()) }

// `id` and `name` are the depot's, or those of the van that would give the parts. The score and the
// odds are what they would be afterward.
data Suggestion is Json { id: Int, name: Text, detour_m: Int, parts: Kit, score: Int, odds: F64? }

// `odds` is `score` over the ranking's `past_jobs`, and is none if there are none of those.
data Choice {
  van_id: Int,
  name: Text,
  technician_id: Int,
  distance_m: Int,
  located_at: Moment,
  score: Int,
  odds: F64?,
  depot_stop: Suggestion?,
  handoff: Suggestion?,
}

Choice is Json { writes_null = true }

data Ranking is Json { past_jobs: Int, nearby_vans: Int, vans: List<Choice> }

// All is read at one moment, so a part that's being handed over is on just one van. The work is
// done once the connection is given back.
fn rank_vans(office: Office, request: http.Request, call: Call) -> Ranking {
  facts = db.snapshot(tx => read_facts(edit tx, office, call))
  request.compute(() => rank(facts, call))
}

// `candidates` and `givers` each have an entry for each of `vans`, in the same order.
data Facts {
  history: List<Combination>,
  depots: List<Source>,
  vans: List<WorkingVan>,
  candidates: List<Candidate> = [],
  givers: List<Source> = [],
}

fn read_facts(edit tx: Tx, office: Office, call: Call) -> Facts {
  catalog.check_symptom(edit tx, call.symptom)

  // A van that's too far away to be sent may still be near enough to hand parts over.
  reach = call.radius_m + call.max_detour_m
  var facts = Facts {
    history: history.of_symptom(edit tx, office, call.symptom),
    depots: depots.sources(edit tx),
    vans: vans.working(edit tx, office).filter(van => call.meters_from(van) <= reach),
  }

  ever_needed = Set.of(facts.history.flat_map(past => past.parts.keys())).keys()
  stocks = ledger.stocks_of(edit tx, facts.vans.map(van => van.id), ever_needed)
  for van in facts.vans {
    stock = stocks.get(van.id) else Stock {}
    facts.candidates.push(Candidate { distance: call.meters_from(van), stock })
    facts.givers.push(Source {
      id: van.id,
      name: van.name,
      position: van.position,
      supply: :van(stock),
    })
  }

  facts
}

fn odds(score: Int, past_jobs: Int) -> F64? {
  if past_jobs == 0 { none } else { F64(score) / F64(past_jobs) }
}

fn suggest(stop: Stop, past_jobs: Int) -> Suggestion {
  Suggestion {
    id: stop.id,
    name: stop.name,
    detour_m: stop.detour,
    parts: stop.pickup.parts,
    score: stop.pickup.score,
    odds: odds(stop.pickup.score, past_jobs),
  }
}

fn rank(facts: Facts, call: Call) -> Ranking {
  past_jobs = facts.history.sum(past => past.jobs)
  standings = scores.rank(facts.candidates, facts.history, call.radius_m)
  choices = standings.first_items(call.limit).map(standing => {
    van = facts.vans[standing.index]
    stock = facts.candidates[standing.index].stock
    trip = Trip { from: van.position, to: call.position(), max_detour: call.max_detour_m }
    depot_stop = stops.best(stock, facts.history, trip, facts.depots)
    handoff = stops.best(stock, facts.history, trip, facts.givers, own_id: van.id)
    Choice {
      van_id: van.id,
      name: van.name,
      technician_id: van.technician_id,
      distance_m: standing.distance,
      located_at: van.located_at,
      score: standing.score,
      odds: odds(standing.score, past_jobs),
      depot_stop: depot_stop.map(stop => suggest(stop, past_jobs)),
      handoff: handoff.map(stop => suggest(stop, past_jobs)),
    }
  })

  Ranking { past_jobs, nearby_vans: standings.size, vans: choices }
}
