# The Van With the Parts

An HTTP service on Postgres that derives each repair van's stock, and tells dispatchers who is likeliest to finish a job in one visit.

Technicians record the parts that they load, fit and hand to one another. For a new call, each nearby van is scored by how many closed jobs with the same symptom its spare parts could have completed. Where it helps, a van's entry also has a depot stop and a handoff that would raise its score. NOTES.md has the choices that were made where SPEC.md is silent.

## Running it
`stet build` writes the program to tmp/main. It needs Postgres 14 or later, and creates its own tables.

    export ADMIN_TOKEN=$(openssl rand -hex 16)    # signs in as a manager
    kit/bin/with-database tmp/main &              # serves 127.0.0.1:8080, on a development database

In production, run the program itself with `DATABASE_URL` set. `HOST` and `PORT` say where it listens, and `HOSTS` lists the names that it answers to. Any number of copies can share a database.

This sets up a van and a depot, closes one job, and asks about the next call like it:

    api() { curl -s -X "$1" "127.0.0.1:8080$2" -H "Authorization: Bearer $ADMIN_TOKEN" ${3:+--json "$3"}; }
    api PUT /parts/pump '{"name": "Drain pump"}'
    api PUT /symptoms/no-drain '{"name": "Washer will not drain"}'
    api POST /depots '{"name": "North", "latitude": 51.52, "longitude": -0.1, "parts": ["pump"]}'
    api POST /accounts '{"name": "Ann", "role": "technician"}'
    api POST /vans '{"name": "Van 1", "technician_id": 2}'
    api PUT /vans/1/position '{"latitude": 51.5, "longitude": -0.12}'
    api POST /vans/1/loads '{"depot_id": 1, "parts": {"pump": 1}}'
    api POST /jobs '{"symptom": "no-drain", "latitude": 51.5, "longitude": -0.13, "van_id": 1}'
    api POST /jobs/1/fittings '{"parts": {"pump": 1}}'
    api POST /jobs/1/close
    api GET '/ranking?symptom=no-drain&latitude=51.55&longitude=-0.1'

The van has used its only pump, so it's sent by way of the depot:

    {"past_jobs": 1, "nearby_vans": 1, "full_vans": 0, "vans": [
      {"van_id": 1, "name": "Van 1", "technician_id": 2, "distance_m": 5729, "located_at": "…",
       "active_jobs": 0, "score": 0, "odds": 0, "free_score": 0,
       "depot_stop": {"id": 1, "name": "North", "detour_m": 226, "parts": {"pump": 1}, "score": 1, "odds": 1},
       "handoff": null}]}

## Held, expected, free and spare parts
Some of what's on a van is already spoken for.

- **Held** parts are booked for a return visit. That's a promise, so they can't be unloaded, fitted on another job, or handed off except along with their own.
- **Free** parts are those on hand that aren't held. A technician may use them for anything.
- **Expected** parts are those that the van's open jobs will probably use, whether or not it has them. That's only a guess, so it stops nobody from using a part, and the van's stock doesn't show it.
- **Spare** parts are the free ones less the expected ones, and never below 0. They're what the van can bring to a new call, so the ranking goes by them.

Say that a van has four pumps, a return visit holds one, and two open jobs each expect one. Three are free, and one is spare.

An open job is expected to use the commonest combination of parts among its own symptom's closed jobs, leaving aside those that used none. A tie goes to the combination with the highest job id. It expects nothing while it has a return visit or a part fitted, or if its symptom has no closed jobs, or more than half of them used no parts.

To see why a van scores as it does, ask for `GET /vans/:id/workload`. It lists all of the van's open jobs by id. `to_load` is what's held plus what's expected, less what's on hand, for each part where that's above 0:

    {"active_jobs": 1, "jobs": [{"id": 5, "expects": {"pump": 1}}], "to_load": {"pump": 1}}

## The ranking
`GET /ranking` takes `symptom`, `latitude` and `longitude`. It may also have `radius_m` (30,000), `max_detour_m` (15,000) and `limit` (10, and at most 50). Distances are meters in a straight line.

It ranks the vans within the radius that are on duty, have a technician and aren't full, by their score now and then by distance. `nearby_vans` counts those, and `full_vans` counts the ones that were left out only for being full, which may still give parts. Each entry shows the van's `active_jobs`.

`score` is the number of past jobs that the van's spare parts could have completed, and `odds` is that over `past_jobs`, or null if the symptom has no history. `free_score` counts its free parts instead, so it's what the van would score if its jobs expected nothing.

`depot_stop` and `handoff` each name the depot or the giving van, within the detour, whose list of `parts` leaves the highest score. A tie goes to the shorter detour. A van only gives its spare parts, and each amount on a list includes what the taker lacks of that part for its own visits and jobs. To make a list, past jobs are grouped by exactly which parts the van lacks for them, and how many of each. The list covers the largest group that it can, and then others while it stays within five kinds of part. That choice is greedy, so another list might score much more.

## A limit on jobs
A van's *active* jobs are its open ones, except those whose return visit is more than 12 hours ahead. The office may give a van a `max_jobs`, and it's *full* while it has that many active jobs or more.

Opening a job on a full van, or moving an active job to it, gets 409 `van_full` and changes nothing. Nothing else is refused, so a van can pass its limit when that's lowered, or when a visit is canceled or draws near. It keeps its jobs.

## Return visits
On each van, the return visits stand in line for each part, in the order in which they booked it. Their dates don't matter. What's on hand goes down the line, and each visit gets up to what it has still to fit. `GET /jobs/:id/return-visit` shows that as `aboard`, beside each part's `booked` and `held`. A job may fit what it has aboard, plus what's free, and more gets 409 `not_free`. A booking is never refused for lack of parts.

- A visit that's replaced keeps its place for each part of which it asks no more than its present `held`, so a new date costs it nothing. For any other part it goes to the back, with its whole quantity.
- A job that changes vans goes to the back of the new van's lines. Giving it the van that it already has changes nothing.
- A part that's taken out of a job is held again at the visit's same place.

**To let an urgent job go first, cancel the other visit, and book it again.** Book the urgent job's visit or record its fitting before you book the other again, or the part goes back to that one. The other visit goes to the back for all of its parts, so book what it had `held`. If several visits are ahead, do that for each, until the urgent job's `aboard` is enough.

## Sending a visit's parts with its job
To move a job and its parts in one request, add `with_parts` to `PUT /jobs/:id/van`. If it's false or left out, the parts stay behind. Any other value gets 400, even null.

    {"van_id": 2, "with_parts": true}

What the job's return visit has `aboard` is handed to the new van, even if that already has some. Each kind of part is one handoff, recorded by whoever moved the job. Nothing else leaves the old van, and fitted parts stay fitted. So nothing is handed over if the job has no visit, had no van, or is given the van that it already has. A request that's refused changes nothing.

- If the old van is short, the visit takes just its own share, which may be nothing. The other visits keep theirs.
- If the new van is already `short` of a part that would be handed over, a visit that's waiting there would get it, since the job goes to the back of its lines. So that move gets 409 `van_short`, whose `field` names one such part, as in `parts.pump`. Every other refusal comes first, including `van_full`.

**After `van_short`, send the job to another van, or make up this one's shortfall and send it again.** Its stock shows how many it's `short`. Load or hand it that many, or cancel the visits that are waiting there and book them again afterward. You can also move the job without its parts, and let it wait its turn. To send several jobs from one short van to another van, send first those that have all of their parts aboard.

## Routes
Send `Authorization: Bearer TOKEN`. A technician reaches only their own van and its jobs, and gets 404 for others. The *office* is the dispatchers and managers, who can do the same for any van. `parts` is an object such as `{"pump": 1, "seal": 2}`, with up to 1,000,000 of each, and is taken whole or not at all. Fields in brackets are optional.

| Route | Who | Body, or what it shows |
|-|-|-|
| `POST /accounts` | manager | `name`, `role`: technician, dispatcher or manager |
| `POST`, `DELETE /accounts/:id/token` | manager | Replaces or ends the account's token. To replace the admin's, change `ADMIN_TOKEN` and restart |
| `PUT /parts/:code`, `PUT /symptoms/:code` | manager | `name` |
| `POST /depots`, `PUT /depots/:id` | manager | `name`, `latitude`, `longitude`, and `parts` as a list of codes |
| `GET /accounts` | office | |
| `POST /vans`, `PUT /vans/:id` | office | `name`, [`technician_id`]. A `PUT` without one takes the technician off the van |
| `PUT /vans/:id/limit` | office | `max_jobs`, from 1 to 100, or null for no limit. The van shows it, and `PUT /vans/:id` leaves it alone |
| `GET /vans/:id/workload` | office | `active_jobs`, each open job's `id` and what it `expects`, and the parts `to_load` |
| `POST /vans/:id/counts` | office | `parts` as they were counted, which may be 0 |
| `POST /jobs` | office | `symptom`, `latitude`, `longitude`, [`note`, `van_id`] |
| `PUT /jobs/:id/van` | office | `van_id`, [`with_parts`]. See above |
| `POST /jobs/:id/cancel` | office | Ends the job, and leaves it out of the history |
| `GET /ranking` | office | See above |
| `GET /symptoms/:code/combinations` | office | What its closed jobs used, commonest first |
| `GET /parts`, `/symptoms`, `/depots`, `/depots/:id` | all | |
| `GET /vans`, `/vans/:id`, `/vans/:id/movements` | all | |
| `GET /vans/:id/stock` | all | Each part's `on_hand`, `held`, `free` and `short` |
| `PUT /vans/:id/position` | all | `latitude`, `longitude` |
| `PUT /vans/:id/duty` | all | `on_duty`, which starts as true |
| `POST /vans/:id/loads`, `/unloads` | all | `parts`, [`depot_id`] |
| `POST /vans/:id/handoffs` | all | `to_van_id`, `parts`. The giver records it |
| `GET /jobs`, `/jobs/:id` | all | The list takes [`status`, `van_id`] in its query |
| `POST /jobs/:id/fittings`, `/removals` | all | `parts`. A removal puts fitted parts back on the van |
| `PUT`, `GET`, `DELETE /jobs/:id/return-visit` | all | `at` (RFC 3339, with a year in UTC from 0000 to 9999), and the `parts` to hold. See above |
| `POST /jobs/:id/close` | all | Ends the job, and adds it to the history |
| `GET /healthz` | no token | |

A list has `items` and `next`, which is passed as `after` for the next page. A write that's sent again within a day under the same `Idempotency-Key` header isn't done twice. An error has `error`, and may have a `field` and a `code`: `unknown_part` (400), or `not_free`, `not_fitted`, `no_van`, `job_ended`, `van_full`, `van_short`, `already_done` or `admin_token` (409).

## Replacing or ending a token
A write that overlaps the ending or replacing of its token is either saved before the manager gets their reply, or gets 401 and changes nothing. So that reply waits for the account's writes that are being saved, on every copy of the service. A read that's under way may finish. Managers may replace or end their own tokens.

Tokens are never stored, so each is shown just once. If `POST /accounts/:id/token` is repeated within a day under the same `Idempotency-Key`, it gets 409 `already_done` and no token, and changes nothing. **A manager who lost the reply asks again under a new key.** If the token was their own, the old one has ended, so another manager has to ask.

## How it's checked
The numbers in brackets are the rules in NOTES.md. The proofs cover what the service decides from the rows that it has read, if the call returns. That it reads the right rows, and saves and shows what it decided, is only tested or checked by the database.

**Proved of every route,** including any that's added later (src/main.stet):
- Apart from a count, a movement only takes parts that the same request found to be free, or aboard for the job that they're fitted on or sent with [2, 9]. Parts that are sent go to the van that their job was moved to. It isn't proved that what was found is still true, as it wouldn't be if a route took the same part twice. That's left to the database, as below.
- A movement is only recorded after its van or its job has been looked up among the caller's. A fitting or a removal is on that job's van, and the job is open [5, 7]. That the lookups find just the caller's own is only tested.
- Only the office records a count.

**Proved of the stock,** for any list of parts (src/stock.stet). Finding a visit's place in line, and how many parts are ahead of it, is only tested.
- A load adds just what's listed, and an unload takes just that. A handoff adds to one van exactly what it takes from the other [3].
- An unload or a handoff gets `not_free` exactly when too few of some part are free. A fitting gets it exactly when it asks for more of some part than its visit has aboard, plus what's free [2].
- Sending a job takes just what's aboard for its visit off the old van, and none of its free parts [12]. The two vans together have as many of each part as before [3].
- Sending a job gets `van_short` exactly when the new van is short of a part that would be handed over, and the part that's named is one of those. Otherwise, at the back of the new van's lines, the visit has at least what it had aboard, and so has every visit that was there [9].
- A fitting, an unload, a handoff or sending a job leaves every other visit on the van that the parts came from with all that it had aboard [9]. Taking one kind of part out of a job costs no other visit a part either.
- For each part, a van's visits together have aboard just its `held` less its `short` [10].

**Proved of the ranking,** for any vans, depots and history (src/ranking.stet, src/stops.stet, src/shelves.stet and src/workloads.stet). It only ranks, or suggests a handoff from, a *working* van: one that's on duty, has a technician and has reported a position. Measuring distances is only tested, and so is finding which vans are working, which jobs are active and what each expects.
- A van's `score` is the number of past jobs for which it has every part spare, in full quantity [1, 2]. Its `free_score` is the same for its free parts.
- It lists the working vans within the radius that aren't full, once each, by score and then by distance. It leaves one of those out only at the ranking's `limit`, and never for a worse one. `full_vans` counts the full ones.
- A suggestion is within `max_detour_m`, and says how long its detour is. It only lists parts that the depot carries or that the other van has spare [2]. It raises the van's score, to just what it says, if the van's jobs and the history stay as they are [6].
- There's a suggestion whenever one depot or working van within the detour could make up all that the van lacks for some past job. It raises the score by at least the number of jobs that used that same combination.
- No other depot's list scores more than the suggested depot's, or as much for a shorter detour. The same goes for the giving vans. The lists themselves are greedy, so a better one may exist.
- To save time, a ranking reads only the vans near the call and the parts that its past jobs used. That changes no score, and misses no van that could give parts. It asks for the depots within the same reach, and keeps exactly which of those parts each one lists. Finding those depots and reading their lists is only tested.

**Checked by the database at every commit,** whatever wrote to it:
- Stock equals the sum of the movements, and is never negative [4]. A handoff is one movement, with both vans [3].
- A movement that leaves its van short is a count, a fitting of no more than its job has used of what it booked, or a handoff of no more than was aboard for a visit that went the same way in the same change [2, 9]. Such a fitting or handoff is the only movement in its change that takes that part off that van, so a route can't spend one reading of the stock twice [2, 9]. The database can't tell a visit's last part from one more in a later change, which only the proof rules out.
- A fitting leaves enough on the van for every visit that's ahead of its job's [9]. A hold that's added, or that changes vans, is sent to the back of its line.
- A job's parts equal what was fitted less what was taken out. Movements and ended jobs never change, and an ended job holds nothing [4, 5].
- An active job that's opened on a van, or moved to it, doesn't take it past its limit [11]. For two at once, that takes serializable transactions, which the server's all are.
- The admin has no stored token [8].

**Only tested:**
- That the queries read the right stock, holds, vans, open jobs and history, and that the routes save and show what was decided. Two plain models check that. One follows stock, jobs, workloads, visits, their lines and movements through generated days, and the other compares whole rankings at the edges of the radius and the detour.
- What each job expects, which jobs are active, and the whole of a van's workload.
- That an expectation refuses nothing, and that a limit refuses only an active job for a full van, with 409 [11].
- That a job that's sent and its parts are saved together or not at all, through refusals, races and faults [12].
- That a job that's sent keeps its parts if the new van becomes short at the same moment [9].
- What a whole removal or a count does to the stock and the holds.
- Which places a replaced visit keeps, and that booking, moving or ending one job takes nothing from another's visit, even when requests race [9].
- Distances, odds, which parts go on a list and its limit of five kinds, and which of two equal stops is chosen.
- That each kind of movement is recorded once under a key, through restarts, races and faults [4].
- That a repeat under its key saves nothing, on every route that writes [4].
- Who may call each route, and that no reply to a technician depends on another van's position, stock, holds or fitted parts [7]. Gaps in ids do show how many rows the others have added.
- That a token ends when it's replaced or ended, and that no route saves anything with it afterward, even if its request is late or races that change [8]. A script tries that on two copies, with a manager who keeps renewing and with a flood of writes.
- Requests that race, and that racing movements don't deadlock. Replacing a visit or closing a job still can, which delays the reply by a second.
- That a ranking of 300 vans and 100,000 past jobs is answered in time, and that weighing handoffs doesn't multiply its cost. That script reads Linux's `/proc`.
- That a ranking is answered among 500 depots that each list 20,000 parts, far or near, even if the symptom has needed every part.
- That a ranking takes under a second, in at least one of 30 tries, with five open jobs on each of 300 vans and 100,000 closed jobs over 50 symptoms. All of the scripts need `psql`.

With 300 vans, 500,000 closed jobs and 2 million movements, a write took under 10 ms. With 300 vans in one city, each with some 250 kinds of part, a ranking took 0.4 s for a symptom with 5,000 past jobs. For one with 100,000 jobs in 52,000 combinations, it took 2.5 s, or 4 s at `limit=50`. That grows with the combinations times the nearby vans, and a request gets 504 after 30 s.

A ranking also counts the closed jobs of each symptom that a van's open job has. With five open jobs on each of 300 vans, and 100,000 closed jobs in 78,000 combinations over 50 symptoms, that took it from 0.25 s to 0.4 s.

A ranking reads the list of each depot within `radius_m` plus `max_detour_m` of the call. For 500 that each list 20,000 parts, that took 0.7 s.

Under a flood of writes, some may get 503, so have clients retry one under the same key. That happens if a write keeps conflicting with others, or if Postgres runs out of memory for predicate locks (error 53200). For the second, raise its `max_pred_locks_per_transaction`.
