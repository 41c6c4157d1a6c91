# The Van With the Parts

An HTTP service on Postgres that derives each repair van's stock, and tells dispatchers who is likeliest to finish a job in one visit.

Technicians record the parts that they load, fit and hand to one another. For a new call, each nearby van is scored by how many closed jobs with the same symptom its free stock could have completed. Where it helps, a van's entry also has a depot stop and a handoff that would raise its score. NOTES.md has the choices that were made where SPEC.md is silent.

## Running it
`stet build` writes the program to tmp/main. It needs Postgres 14 or later, and creates its own tables.

    export ADMIN_TOKEN=$(openssl rand -hex 16)    # signs in as a manager
    kit/bin/with-database tmp/main &              # serves 127.0.0.1:8080, on a development database

In production, run the program itself with `DATABASE_URL` set. `HOST` and `PORT` say where it listens, and `HOSTS` lists the names that it answers to. Any number of copies can share a database.

This sets up a van and a depot, closes one job, and asks about the next call like it:

    api() { curl -s -X "$1" "127.0.0.1:8080$2" -H "Authorization: Bearer $ADMIN_TOKEN" ${3:+--json "$3"}; }
    api PUT /parts/pump '{"name": "Drain pump"}'
    api PUT /symptoms/no-drain '{"name": "Washer will not drain"}'
    api POST /depots '{"name": "North", "latitude": 51.52, "longitude": -0.1, "parts": ["pump"]}'
    api POST /accounts '{"name": "Ann", "role": "technician"}'
    api POST /vans '{"name": "Van 1", "technician_id": 2}'
    api PUT /vans/1/position '{"latitude": 51.5, "longitude": -0.12}'
    api POST /vans/1/loads '{"depot_id": 1, "parts": {"pump": 1}}'
    api POST /jobs '{"symptom": "no-drain", "latitude": 51.5, "longitude": -0.13, "van_id": 1}'
    api POST /jobs/1/fittings '{"parts": {"pump": 1}}'
    api POST /jobs/1/close
    api GET '/ranking?symptom=no-drain&latitude=51.55&longitude=-0.1'

The van has used its only pump, so it's sent by way of the depot:

    {"past_jobs": 1, "nearby_vans": 1, "vans": [
      {"van_id": 1, "name": "Van 1", "technician_id": 2, "distance_m": 5729, "located_at": "…",
       "score": 0, "odds": 0,
       "depot_stop": {"id": 1, "name": "North", "detour_m": 226, "parts": {"pump": 1}, "score": 1, "odds": 1},
       "handoff": null}]}

## The ranking
`GET /ranking` takes `symptom`, `latitude` and `longitude`. It may also have `radius_m` (30,000), `max_detour_m` (15,000) and `limit` (10, and at most 50). Distances are meters in a straight line.

It ranks the vans within the radius that are on duty and have a technician, by their score now and then by distance. `odds` is the score over `past_jobs`, or null if the symptom has no history.

`depot_stop` and `handoff` each name the depot or the giving van, within the detour, that leaves the highest score. A tie goes to the shorter detour. Their `parts` start with those whose lack costs the van the most jobs, and others are added while the list stays within five kinds of part. That choice is greedy, so another list might score more.

## Routes
Send `Authorization: Bearer TOKEN`. A technician reaches only their own van and its jobs, and gets 404 for others. The *office* is the dispatchers and managers, who can do the same for any van. `parts` is an object such as `{"pump": 1, "seal": 2}`, with up to 1,000,000 of each, and is taken whole or not at all. Fields in brackets are optional.

| Route | Who | Body, or what it shows |
|-|-|-|
| `POST /accounts` | manager | `name`, `role`: technician, dispatcher or manager |
| `POST`, `DELETE /accounts/:id/token` | manager | Replaces or ends the account's token |
| `PUT /parts/:code`, `PUT /symptoms/:code` | manager | `name` |
| `POST /depots`, `PUT /depots/:id` | manager | `name`, `latitude`, `longitude`, and `parts` as a list of codes |
| `GET /accounts` | office | |
| `POST /vans`, `PUT /vans/:id` | office | `name`, [`technician_id`] |
| `POST /vans/:id/counts` | office | `parts` as they were counted, which may be 0 |
| `POST /jobs` | office | `symptom`, `latitude`, `longitude`, [`note`, `van_id`] |
| `PUT /jobs/:id/van` | office | `van_id` |
| `POST /jobs/:id/cancel` | office | Ends the job, and leaves it out of the history |
| `GET /ranking` | office | See above |
| `GET /symptoms/:code/combinations` | office | What its closed jobs used, commonest first |
| `GET /parts`, `/symptoms`, `/depots`, `/depots/:id` | all | |
| `GET /vans`, `/vans/:id`, `/vans/:id/movements` | all | |
| `GET /vans/:id/stock` | all | Each part's `on_hand`, `held`, `free` and `short` |
| `PUT /vans/:id/position` | all | `latitude`, `longitude` |
| `PUT /vans/:id/duty` | all | `on_duty`, which starts as true |
| `POST /vans/:id/loads`, `/unloads` | all | `parts`, [`depot_id`] |
| `POST /vans/:id/handoffs` | all | `to_van_id`, `parts`. The giver records it |
| `GET /jobs`, `/jobs/:id` | all | The list takes [`status`, `van_id`] in its query |
| `POST /jobs/:id/fittings`, `/removals` | all | `parts`. A removal puts fitted parts back on the van |
| `PUT`, `GET`, `DELETE /jobs/:id/return-visit` | all | `at` (RFC 3339), and the `parts` to hold |
| `POST /jobs/:id/close` | all | Ends the job, and adds it to the history |
| `GET /healthz` | no token | |

A list has `items` and `next`, which is passed as `after` for the next page. A write that's sent again within a day under the same `Idempotency-Key` header isn't done twice. An error has `error`, and may have a `field` and a `code`: `unknown_part` (400), or `not_free`, `not_fitted`, `no_van` or `job_ended` (409).

## How it's checked
**Proved,** of the code that decides, for any stock and history that it's given:
- A van gets credit for a past job exactly when it has every part in full, besides those that are held.
- The ranking has each van within the radius once, by score and then by distance.
- A handoff adds to one van exactly what it takes from the other. It and an unload are refused exactly when too few parts are free.
- A fitting only takes parts that are free or that its own job booked, and leaves the van no shorter for its return visits.
- A suggestion only lists parts that the depot carries or that the other van has free. It raises the van's score, to just what it says.

**Checked by the database at every commit:** stock equals the sum of the movements, and is never negative. A job's parts equal what was fitted less what was taken out. Movements and ended jobs never change, and an ended job holds nothing.

**Only tested:** that the routes read the right stock, holds and history, and save and show what was decided, which is compared with a plain model. So are distances, the choice among stops, that a stop is found when one would help, who may do what, retries, and requests that race.

With 300 vans, 500,000 closed jobs and 2 million movements, a write took under 10 ms. A ranking took about 50 ms for a symptom with 5,000 past jobs, and 0.5 s for one with 100,000 jobs in 10,000 combinations. For that one, the widest radius, detour and limit took 7 s.
