# The Van With the Parts

A home repair company loses money whenever a technician arrives without the right part. This HTTP service, which keeps its data in Postgres, tells a dispatcher which van is likeliest to finish a new call in one visit.

Technicians record the parts that they load, fit and hand to one another, and the service works out each van's stock from that. It scores each nearby van by how many closed jobs with the same symptom its spare parts could have completed. Where it helps, it also suggests a stop at a depot or a handoff from another van.

## Run it and get a ranking
You need Stet, Postgres 14 or later, `curl` and `openssl`. Paste this into a shell at the top of the project. It builds the service, starts it on a new development database, and waits until it answers.

```sh
unset DATABASE_URL HOST PORT
export ADMIN_TOKEN=$(openssl rand -hex 16)
stet build
DATA=$(mktemp -d) kit/bin/with-database tmp/main &
curl -s --retry 60 --retry-delay 1 --retry-connrefused 127.0.0.1:8080/healthz
```

Then paste this, which signs in as the admin, who is a manager. It sets up a depot and a van, closes one job, and asks about the next call like it.

```sh
api() {
  curl -s -w '\n' -X "$1" "127.0.0.1:8080$2" -d "${3-}" \
    -H "Authorization: Bearer $ADMIN_TOKEN" -H 'Content-Type: application/json'
}
api PUT /parts/pump '{"name": "Drain pump"}'
api PUT /symptoms/no-drain '{"name": "Washer will not drain"}'
api POST /depots '{"name": "North", "latitude": 51.52, "longitude": -0.1, "parts": ["pump"]}'
api POST /accounts '{"name": "Ann", "role": "technician"}'
api POST /vans '{"name": "Van 1", "technician_id": 2}'
api PUT /vans/1/position '{"latitude": 51.5, "longitude": -0.12}'
api POST /vans/1/loads '{"depot_id": 1, "parts": {"pump": 1}}'
api POST /jobs '{"symptom": "no-drain", "latitude": 51.5, "longitude": -0.13, "van_id": 1}'
api POST /jobs/1/fittings '{"parts": {"pump": 1}}'
api POST /jobs/1/close
api GET '/ranking?symptom=no-drain&latitude=51.55&longitude=-0.1'
```

The last reply is the ranking, which comes on one line. The van has used its only pump, so it scores 0 now, and would score 1 after a stop at the depot.

```json
{"past_jobs": 1, "nearby_vans": 1, "full_vans": 0, "vans": [
  {"van_id": 1, "name": "Van 1", "technician_id": 2, "distance_m": 5729, "located_at": "…",
   "active_jobs": 0, "score": 0, "odds": 0, "free_score": 0,
   "depot_stop": {"id": 1, "name": "North", "detour_m": 226, "parts": {"pump": 1}, "score": 1, "odds": 1},
   "handoff": null}]}
```

Stop the service with `kill $!`. In production, run the program itself with `DATABASE_URL` and an `ADMIN_TOKEN` of at least 16 bytes, and it creates its own tables. `HOST` and `PORT` say where it listens, and `HOSTS` lists the names that it answers to. Any number of copies can share a database.

## What is proved, and what is only tested
`stet prove --thorough` checks the proofs, and `stet test --thorough --scripts` runs the tests, whose scripts need Linux, Python and `psql`. The numbers in brackets are the rules in NOTES.md, and [the rules for clients](#rules-for-clients) explain the terms.

**These are proved** of what the service decides from the rows that it has read, whenever the call returns:
- No route, even one that's added later, takes a part off a van unless it found that part free, or aboard for the job that it's fitted on or sent with [2, 9]. The exception is a count, which only the office can record. No route records a movement without first looking up its van or its open job [5, 7]. That the lookup finds just the caller's own is only tested.
- A load, an unload or a fitting changes the stock by just what's listed. A handoff adds to one van exactly what it takes from the other, and so does sending a job, which takes just what's aboard for its visit [3, 12].
- Parts are refused as `not_free` or `van_short` exactly when the rules below say so. No fitting, unload, handoff or sending costs another visit a part, and a job that's sent keeps all that it had aboard [9]. A van's visits together have aboard just its `held` less its `short` [10].
- A van's `score` is the number of past jobs for which it has every part spare, in full quantity, and its `free_score` is the same for its free parts [1, 2]. A ranking lists the working vans in the radius that aren't full, once each and in order, and its `limit` never cuts off a better one.
- A suggestion is within the detour, and lists only parts that the depot carries or the other van has spare. It raises the score to just what it says, if the van's jobs and the history stay as they are [6]. There's one whenever a single depot or van within the detour could make up all that the van lacks for some past job. No other depot's list beats the suggested depot's, and the same goes for the giving vans.

**The database checks these at every commit,** whatever wrote to it. src/database.stet lists them in full.
- Stock is the sum of the movements and is never negative, and a job's parts are what was fitted less what was taken out. Movements and ended jobs never change [4, 5].
- A movement off a van may only leave it short if it's a count, or if it fits or sends parts that its own job booked and takes none from the visits ahead [2, 9]. Such a fitting or sending can't take the same part twice in one transaction, which the proofs don't rule out.
- An active job doesn't take its new van past its limit [11]. For two at once, that relies on serializable transactions, which the service always uses.

**These are only tested:**
- The queries read the right rows, and the routes save and show what was decided. Two plain models check that on generated days and towns.
- Distances, odds, a visit's place in line, what each job expects, and which vans are working and which jobs are active are all worked out rightly. So are the parts that go on a suggestion's list, and what a removal, a count or a new booking does.
- Each route admits only the right callers, a technician reaches only their own van and jobs, and an ended token saves nothing [7, 8].
- A repeat under its key saves nothing, and a job and its parts are saved together or not at all [4, 12]. The tests also race requests against each other, and inject faults.
- The largest requests are answered, and so are rankings of 300 vans with 100,000 past jobs, or among 500 depots of 20,000 parts.

## Routes
Send `Authorization: Bearer TOKEN`, and send bodies as JSON. A technician reaches only their own van and its jobs, and gets 404 for others. The *office* is the dispatchers and managers, who can act for any van. Fields in brackets are optional.

| Route | Who | Body, or what it shows |
|-|-|-|
| `POST /accounts` | manager | `name`, `role`: technician, dispatcher or manager |
| `POST`, `DELETE /accounts/:id/token` | manager | Replaces or ends the account's token. To replace the admin's, change `ADMIN_TOKEN` and restart |
| `PUT /parts/:code`, `PUT /symptoms/:code` | manager | `name` |
| `POST /depots`, `PUT /depots/:id` | manager | `name`, `latitude`, `longitude`, and `parts` as a list of codes |
| `GET /accounts` | office | |
| `POST /vans`, `PUT /vans/:id` | office | `name`, [`technician_id`]. A `PUT` without one takes the technician off the van |
| `PUT /vans/:id/limit` | office | `max_jobs`, from 1 to 100, or null for no limit. The van shows it, and `PUT /vans/:id` leaves it alone |
| `GET /vans/:id/workload` | office | `active_jobs`, its open `jobs` by `id` with what each `expects`, and the parts `to_load` |
| `POST /vans/:id/counts` | office | `parts` as they were counted, which may be 0 |
| `POST /jobs` | office | `symptom`, `latitude`, `longitude`, [`note`, `van_id`] |
| `PUT /jobs/:id/van` | office | `van_id`, [`with_parts`] |
| `POST /jobs/:id/cancel` | office | Ends the job, and leaves it out of the history |
| `GET /ranking` | office | See [The ranking](#the-ranking) |
| `GET /symptoms/:code/combinations` | office | What its closed jobs used, commonest first |
| `GET /parts`, `/symptoms`, `/depots`, `/depots/:id` | all | |
| `GET /vans`, `/vans/:id`, `/vans/:id/movements` | all | |
| `GET /vans/:id/stock` | all | Each part's `on_hand`, `held`, `free` and `short` |
| `PUT /vans/:id/position` | all | `latitude`, `longitude` |
| `PUT /vans/:id/duty` | all | `on_duty`, which starts as true |
| `POST /vans/:id/loads`, `/unloads` | all | `parts`, [`depot_id`] |
| `POST /vans/:id/handoffs` | all | `to_van_id`, `parts`. The giver records it |
| `GET /jobs`, `/jobs/:id` | all | The list takes [`status`, `van_id`] in its query |
| `POST /jobs/:id/fittings`, `/removals` | all | `parts`. A removal puts fitted parts back on the van |
| `PUT`, `GET`, `DELETE /jobs/:id/return-visit` | all | `at` (RFC 3339, with a year in UTC from 0000 to 9999), and the `parts` to hold |
| `POST /jobs/:id/close` | all | Ends the job, and adds it to the history |
| `GET /healthz` | no token | 200 while the service is up. It doesn't check the database |

## Rules for clients
### Requests and errors
`parts` is an object such as `{"pump": 1, "seal": 2}`, with 1 to 1,000,000 of each part, and is taken whole or not at all. A name has 1 to 200 characters, and a note has up to 2,000. A part's or a symptom's code has 1 to 64 ASCII letters, digits, dots, dashes or underscores. A body over 64 KiB gets 413, except that a depot's may be 1 MiB.

A list has `items` and `next`, which you pass as `after` for the next page. An error has `error`, and may have a `field` and a `code`. Its `code` is `unknown_part` with 400, or `not_free`, `not_fitted`, `no_van`, `job_ended`, `van_full`, `van_short`, `key_reused`, `already_done` or `admin_token` with 409.

A write that's sent again within a day under the same `Idempotency-Key` header isn't done twice, but one that's sent later is. Using that key for a different request gets 409 `key_reused`. Two writes to one job at once can deadlock, which only delays a reply by a second. Under a flood of writes, some may get 503, so retry those under the same key. If the log shows Postgres's error 53200, raise its `max_pred_locks_per_transaction`.

**Record a job's fittings before you close it.** A job that's closed too soon can't be put right. A fitting, a removal or a cancel then gets 409 `job_ended`, and the job stays in the history with just the parts that were recorded.

### Held, free, expected and spare parts
- **Held** parts are booked for a return visit, and the van is **short** of any that it doesn't have yet. They can't be unloaded, fitted on another job, or handed off except along with their own.
- **Free** parts are those on hand that aren't held. An unload or a handoff of more gets 409 `not_free`.
- **Expected** parts are those that the van's open jobs will probably use. That's only a guess, so it refuses nothing, and the stock doesn't show it.
- **Spare** parts are the free ones less the expected ones, and never below 0. The ranking goes by them.

If a van has four pumps, a return visit holds one, and two open jobs each expect one, then three are free and one is spare. A workload's `to_load` is what's held plus what's expected, less what's on hand, wherever that's above 0.

An open job expects the commonest combination of parts among its symptom's closed jobs that used any, and a tie goes to the one with the highest job id. It expects nothing while it has a return visit or a part fitted, or if its symptom has no closed jobs, or more than half of them used no parts.

### The ranking
`GET /ranking` takes `symptom`, `latitude` and `longitude`. It may also have `radius_m` (30,000 by default), `max_detour_m` (15,000) and `limit` (10, and at most 50). Distances are meters in a straight line. A long history and many vans or depots can make it take several seconds, and it gets 504 after 30.

A *working* van is on duty, has a technician and has reported a position. The ranking lists those within the radius that aren't full, by `score` and then by distance, and `nearby_vans` counts them. `full_vans` counts the full ones, which may still give parts. `odds` is `score` over `past_jobs`, or null if the symptom has no history. `free_score` is what the van would score if its jobs expected nothing.

`depot_stop` and `handoff` name the depot and the working van, within the detour, whose list of `parts` leaves the highest score. A tie goes to the shorter detour. Each amount includes what the taker lacks of that part for its own visits and jobs. To make a list, past jobs are grouped by exactly what the van lacks for them. The list covers the largest group that it can, and then others while it stays within five kinds of part. That's greedy, so another list might score much more.

### Full vans
A van's *active* jobs are its open ones, except those whose return visit is more than 12 hours ahead. It's *full* while it has `max_jobs` of them or more. Opening a job on a full van, or moving an active job to it, gets 409 `van_full`. The limit refuses nothing else, so a van can pass it when it's lowered, or when a visit is canceled or draws near, and the van keeps its jobs.

### Return visits
A van's visits stand in line for each part, in the order in which they booked it, whatever their dates. What's on hand goes down the line. For each part, a visit shows what it `booked`, what it has still to fit as `held`, and its share of what's on hand as `aboard`. A job may fit what it has aboard plus what's free, and more gets 409 `not_free`. A booking is never refused for lack of parts.

A visit that's replaced keeps its place for each part of which it asks no more than its present `held`, and goes to the back for any other. **So to change the date of a partly fitted visit, send its `held`, and not what it first booked.** A part that's taken out of a job is held again at the visit's same place. A job that changes vans goes to the back of the new van's lines, and giving it the van that it already has changes nothing.

To let an urgent job go first, cancel each visit that's ahead of it, book or fit the urgent job, and then book what the others had `held` again.

### Sending a job with its parts
If `PUT /jobs/:id/van` has `"with_parts": true`, what the job's visit has `aboard` is handed to the new van, even if that already has some. Each kind of part is one handoff, recorded by whoever moved the job, and nothing else leaves the old van. If `with_parts` is false or left out, the parts stay behind, and any other value gets 400.

If the new van is already short of a part that would be handed over, a visit that's waiting there would get it. So the move gets 409 `van_short`, whose `field` names one such part, as in `parts.pump`, and nothing changes. Every other refusal comes first. You can then make up the shortfall, choose another van, or move the job without its parts. To send several jobs off one short van, first send those that have all of their parts aboard.

### Tokens
A write that overlaps the ending or replacing of its token is either saved before the manager gets their reply, or gets 401 and changes nothing. A read that's under way may finish.

A token is shown just once, so a repeat of `POST /accounts/:id/token` under the same key gets 409 `already_done` and changes nothing. A manager who lost the reply asks again under a new key. If the token was their own, the old one has ended, so another manager has to ask.
