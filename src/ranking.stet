// Tells a dispatcher which of the nearby vans is likeliest to finish a call in one visit.
import json { Json }
import server/db { Tx }
import server/http
import server/verbs { Verbs }
import ./access { Office }
import ./catalog
import ./fields { Code }
import ./history
import ./ledger
import ./places { Latitude, Longitude, Meters, Position }
import ./scores { Candidate, Combination }
import ./stock { Stock }
import ./vans { WorkingVan }

pub fn add_routes(edit router: http.Router<Text>) { router.read("GET /ranking", rank_vans) }

type Limit = Int where 1 <= it <= 50

data Call is http.Query {
  symptom: Code,
  latitude: Latitude,
  longitude: Longitude,
  radius_m: Meters = 30_000,
  limit: Limit = 10,
}

fn Call.position(self) -> Position { Position { latitude: @latitude, longitude: @longitude } }

// `odds` is `score` over the ranking's `past_jobs`, and is none if there are none of those.
data Choice {
  van_id: Int,
  name: Text,
  technician_id: Int,
  distance_m: Int,
  located_at: Moment,
  score: Int,
  odds: F64?,
}

Choice is Json { writes_null = true }

data Ranking is Json { past_jobs: Int, nearby_vans: Int, vans: List<Choice> }

// All is read at one moment, so a part that's being handed over is on just one van. The work is
// done once the connection is given back.
fn rank_vans(office: Office, request: http.Request, call: Call) -> Ranking {
  facts = db.snapshot(tx => read_facts(edit tx, office, call))
  request.compute(() => rank(facts, call))
}

// `candidates` has an entry for each of `vans`, in the same order.
data Facts { history: List<Combination>, vans: List<WorkingVan>, candidates: List<Candidate> }

fn read_facts(edit tx: Tx, office: Office, call: Call) -> Facts {
  catalog.check_symptom(edit tx, call.symptom)
  nearby = vans.working(edit tx, office)
    .filter(van => van.position.meters_to(call.position()) <= call.radius_m)
  var stocks = ledger.stocks_of(edit tx, nearby.map(van => van.id))
  candidates = nearby.map(van => Candidate {
    van_id: van.id,
    distance: van.position.meters_to(call.position()),
    stock: stocks.swap_remove(van.id) else Stock {},
  })

  Facts { history: history.of_symptom(edit tx, office, call.symptom), vans: nearby, candidates }
}

fn odds(score: Int, past_jobs: Int) -> F64? {
  if past_jobs == 0 { none } else { F64(score) / F64(past_jobs) }
}

fn rank(facts: Facts, call: Call) -> Ranking {
  past_jobs = facts.history.sum(past => past.jobs)
  standings = scores.rank(facts.candidates, facts.history, call.radius_m)
  choices = standings.first_items(call.limit).map(standing => {
    van = facts.vans[standing.index]
    Choice {
      van_id: van.id,
      name: van.name,
      technician_id: van.technician_id,
      distance_m: standing.distance,
      located_at: van.located_at,
      score: standing.score,
      odds: odds(standing.score, past_jobs),
    }
  })

  Ranking { past_jobs, nearby_vans: standings.size, vans: choices }
}
