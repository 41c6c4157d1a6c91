// Sending a job to another van, along with its return visit's parts.
import json { Json }
import keys
import tasks
import server/scenarios { Reply, becomes_true }
import ./scenes {
  TestVan, aboard, admin, from_now, hire, is_refusal, open_job_without_van, pumps, send_job,
  staff_van, test_keys, visit, with_catalog,
}

with scenarios
with Keys, keys.KeyChecks = test_keys()

// Runs a scene with two empty vans, and a job that's open on the first.
fn with_job_to_send(scene: fn(TestVan, TestVan, Int)) {
  with_catalog(() => {
    (ann, bo) = (staff_van("ann"), staff_van("bo"))
    scene(ann, bo, ann.take_job("leak"))
  })
}

fn van_of(job_id: Int) -> Int { admin().get("/jobs/{job_id}").int_at("van_id") }

data Moved is Json {
  kind: Text,
  part: Text,
  quantity: Int,
  from_van_id: Int? = none,
  to_van_id: Int? = none,
  job_id: Int? = none,
  recorded_by: Int,
}

// Oldest first.
fn movements(van: TestVan) -> List<Moved> {
  json.decode<List<Moved>>(van.client.get("{van.path()}/movements").json_at("items")).reversed()
}

fn movement_kinds(van: TestVan) -> List<Text> { movements(van).map(moved => moved.kind) }

// `with_parts` is JSON.
fn move_job(job_id: Int, van: TestVan, with_parts: Str) -> Reply {
  admin().put("/jobs/{job_id}/van", "\{\"van_id\":{van.id},\"with_parts\":{with_parts}}")
}

test "each kind of part that a visit holds is one handoff, by whoever sent its job" {
  with_job_to_send((ann, bo, id) => {
    dispatcher = hire("di", "dispatcher")
    _ = ann.load([("pump", 3), ("seal", 2), ("belt", 1)])
    _ = ann.book(id, [("pump", 1), ("seal", 2)], from_now(1h))
    at = visit(id).text_at("at")

    expect send_job(id, bo.id, dispatcher.client).status() == 204 and van_of(id) == bo.id
    expect ann.level() == [2, 0, 2, 0] and bo.level() == [1, 1, 0, 0]
    expect ann.level("seal") == [0, 0, 0, 0] and bo.level("seal") == [2, 2, 0, 0]
    expect ann.level("belt") == [1, 0, 1, 0] and bo.level("belt") == [0, 0, 0, 0]
    expect visit(id).text_at("at") == at
    expect aboard([id]) == [1] and aboard([id], "seal") == [2]

    handoffs = [("pump", 1), ("seal", 2)].map(((part, quantity)) => Moved {
      kind: "handoff",
      part,
      quantity,
      from_van_id: ann.id,
      to_van_id: bo.id,
      recorded_by: dispatcher.id,
    })

    expect movements(ann)[3..] == handoffs and movements(bo) == handoffs
  })
}

test "a job's fitted parts stay fitted, and just the rest are sent" {
  with_job_to_send((ann, bo, id) => {
    _ = ann.load(pumps(4))
    _ = ann.book(id, pumps(3), from_now(1h))
    _ = ann.fit(id, pumps(1))

    expect send_job(id, bo.id).status() == 204
    expect ann.level() == [1, 0, 1, 0] and bo.level() == [2, 2, 0, 0]
    expect admin().get("/jobs/{id}").json_at("parts") == `{"pump":1}`
    expect visit(id).json_at("parts.pump") == `{"booked":3,"held":2,"aboard":2}`
    expect bo.fit(id, pumps(2)).status() == 201

    expect send_job(id, ann.id).status() == 204 and van_of(id) == ann.id
    expect movement_kinds(bo) == ["handoff", "fit"]
  })
}

test "parts are sent to a van that has its own, and stay behind if with_parts is false" {
  with_job_to_send((ann, bo, id) => {
    for van in [ann, bo] { _ = van.load(pumps(1)) }
    _ = ann.book(id, pumps(1), from_now(1h))

    expect send_job(id, bo.id).status() == 204
    expect ann.level() == [0, 0, 0, 0] and bo.level() == [2, 1, 1, 0]
    expect move_job(id, ann, "false").status() == 204
    expect ann.level() == [0, 1, 0, 1] and bo.level() == [2, 0, 2, 0]
  })
}

test "a job is sent to a van that's off duty and has no technician" {
  with_job_to_send((ann, bo, id) => {
    _ = ann.load(pumps(1))
    _ = ann.book(id, pumps(1))
    expect bo.client.put("{bo.path()}/duty", `{"on_duty":false}`).status() == 204
    expect admin().put(bo.path(), `{"name":"Parked"}`).status() == 204

    expect send_job(id, bo.id).status() == 204 and ann.stock() == `{}`
    expect bo.by(admin()).level() == [1, 1, 0, 0] and aboard([id]) == [1]
  })
}

test "a job with no visit or no van is sent with nothing, whatever it's expected to use" {
  with_job_to_send((ann, bo, id) => {
    ann.repair("leak", pumps(1))
    _ = ann.load(pumps(1))
    before = movements(ann)

    expect send_job(id, bo.id).status() == 204 and ann.level() == [1, 0, 1, 0]
    expect bo.workload().json_at("to_load") == `{"pump":1}`

    vanless = open_job_without_van()
    expect send_job(vanless, ann.id).status() == 204 and van_of(vanless) == ann.id
    expect movements(ann) == before and movements(bo).is_empty()
  })
}

test "nothing is sent to a job's own van, for a bad with_parts or by a technician" {
  with_job_to_send((ann, bo, id) => {
    _ = ann.load(pumps(1))
    _ = ann.book(id, pumps(1), from_now(1h))

    expect send_job(id, ann.id).status() == 204
    for value in [`"yes"`, `"true"`, "1", "0", "null", "[]"] {
      expect move_job(id, bo, value).status() == 400
    }

    expect send_job(id, 99).status() == 400
    expect send_job(id, bo.id, ann.client).status() == 403
    expect van_of(id) == ann.id and aboard([id]) == [1]
    expect movement_kinds(ann) == ["load"] and movements(bo).is_empty()
  })
}

test "a full van gets neither the job nor its parts, and a job that's sent twice moves them once" {
  with_job_to_send((ann, bo, id) => {
    _ = ann.load(pumps(1))
    _ = ann.book(id, pumps(1), from_now(1h))
    _ = bo.take_job("leak")
    bo.limit_to(1)

    refusal = send_job(id, bo.id)
    expect is_refusal(refusal, 409, "van_full")
    expect van_of(id) == ann.id and ann.level() == [1, 1, 0, 0] and movement_kinds(ann) == ["load"]

    bo.limit_to(none)
    for _ in 0..2 { expect send_job(id, bo.id).status() == 204 }
    expect bo.level() == [1, 1, 0, 0] and movement_kinds(bo) == ["handoff"]
  })
}

test "a job that's sent from a short van takes its own share, and no other visit's" {
  place = each(0..3)
  with_job_to_send((ann, bo, first) => {
    (line, shares) = ([first, ann.take_job("leak"), ann.take_job("leak")], [2, 1, 0])
    _ = ann.load(pumps(3))
    for id in line { _ = ann.book(id, pumps(2), from_now(1h)) }

    expect send_job(line[place], bo.id).status() == 204 and van_of(line[place]) == bo.id
    expect aboard(line) == shares
    expect ann.on_hand("pump") == 3 - shares[place] and bo.on_hand("pump") == shares[place]
    expect movements(bo).size == min(shares[place], 1)
  })
}

test "a job isn't sent to a van where another visit would get its part" {
  with_job_to_send((ann, bo, id) => {
    (cy, waiting, both) = (staff_van("cy"), ann.take_job("leak"), [("pump", 1), ("seal", 1)])
    _ = ann.load(both)
    _ = ann.book(id, both, from_now(1h))
    _ = ann.book(waiting, pumps(1), from_now(1h))
    expect send_job(waiting, bo.id).status() == 204

    expect is_refusal(send_job(id, bo.id), 409, "van_short", "parts.pump") and van_of(id) == ann.id
    expect aboard([id]) == [1] and aboard([id], "seal") == [1]
    expect movement_kinds(ann) == ["load", "load"] and movements(bo).is_empty()

    expect send_job(id, cy.id).status() == 204 and van_of(id) == cy.id
    expect aboard([id]) == [1] and aboard([id], "seal") == [1]
  })
}

test "a van is refused for being full first, and then only for lack of a part that would be sent" {
  with_job_to_send((ann, bo, id) => {
    waiting = bo.take_job("leak")
    for van in [ann, bo] { _ = van.load(pumps(1)) }
    _ = ann.book(id, pumps(3), from_now(1h))
    _ = bo.book(waiting, [("pump", 2), ("belt", 1)], from_now(1h))

    bo.limit_to(1)
    expect is_refusal(send_job(id, bo.id), 409, "van_full")
    bo.limit_to(none)
    expect is_refusal(send_job(id, bo.id), 409, "van_short", "parts.pump")

    _ = bo.load(pumps(1))
    expect send_job(id, bo.id).status() == 204 and bo.level("belt") == [0, 1, 0, 1]
    expect aboard([id, waiting]) == [1, 2]
  })
}

test "a job with nothing aboard is sent to a short van, and stands behind the visits there" {
  with_job_to_send((ann, bo, id) => {
    waiting = bo.take_job("leak")
    _ = ann.book(id, pumps(2), from_now(1h))
    _ = bo.book(waiting, pumps(1), from_now(1h))

    expect send_job(id, bo.id).status() == 204
    _ = bo.load(pumps(2))
    expect bo.level() == [2, 3, 0, 1] and aboard([waiting, id]) == [1, 1]
  })
}

// Returns the id of the job that waits.
fn stock_and_book(van: TestVan, on_hand: Int, booked: Int) -> Int {
  if on_hand > 0 { expect van.load(pumps(on_hand)).status() == 201 }
  id = van.take_job("leak")
  expect van.book(id, pumps(booked)).status() == 204
  id
}

test "however two vans are stocked, sending a job costs no visit a part, not even its own" {
  (giver_has, taker_has, booked) = (each(0..4), each(0..4), each(1, 2))
  with_job_to_send((ann, bo, id) => {
    job_ids = [id, stock_and_book(ann, giver_has, 1), stock_and_book(bo, taker_has, 2)]
    _ = ann.book(id, pumps(booked))
    before = aboard(job_ids)

    outcome = (send_job(id, bo.id).status(), van_of(id))
    expect outcome == (204, bo.id) or outcome == (409, ann.id)
    for at, after in aboard(job_ids) { expect after >= before[at] }
  })
}

test "a job keeps its part if the new van books that part as it's sent" {
  with_job_to_send((ann, bo, id) => {
    rival = bo.take_job("leak")
    _ = ann.load(pumps(1))
    _ = ann.book(id, pumps(1))
    replies = simulate(only: [], () => {
      tasks.map_index(2, i => if i == 0 { bo.book(rival, pumps(1)) } else { send_job(id, bo.id) })
    })

    expect replies[0].status() == 204 and aboard([id, rival]) == [1, 0]
    expect is_refusal(replies[1], 409, "van_short", "parts.pump") == (van_of(id) == ann.id)
  })
}

test "a job that's sent to two vans at once ends up with its parts" {
  with_job_to_send((ann, bo, id) => {
    takers = [bo, staff_van("cy")]
    _ = ann.load(pumps(3))
    _ = ann.book(id, pumps(1), from_now(1h))

    statuses =
      simulate(only: [], () => tasks.map_index(2, i => send_job(id, takers[i].id).status()))
    expect statuses == [204, 204] and ann.level() == [2, 0, 2, 0]
    for van in takers {
      expect van.level() == if van_of(id) == van.id { [1, 1, 0, 0] } else { [0, 0, 0, 0] }
    }
  })
}

test "a part that's fitted as its job is sent is either fitted or sent" {
  with_job_to_send((ann, bo, id) => {
    _ = ann.load(pumps(2))
    _ = ann.book(id, pumps(1), from_now(1h))
    replies = simulate(only: [], () => {
      tasks.map_index(2, i => if i == 0 { ann.fit(id, pumps(1)) } else { send_job(id, bo.id) })
    })

    expect replies[1].status() == 204 and ann.level() == [1, 0, 1, 0]
    outcome = (replies[0].status(), bo.level())
    expect outcome == (201, [0, 0, 0, 0]) or outcome == (404, [1, 1, 0, 0])
  })
}

test "a visit that's booked as its job is sent either takes its part along or is refused" {
  with_job_to_send((ann, bo, id) => {
    _ = ann.load(pumps(1))
    replies = simulate(only: [], () => {
      tasks.map_index(2, i => if i == 0 { ann.book(id, pumps(1)) } else { send_job(id, bo.id) })
    })

    outcome = (replies.map(reply => reply.status()), ann.level(), bo.level())
    expect outcome == ([204, 204], [0, 0, 0, 0], [1, 1, 0, 0])
      or outcome == ([404, 204], [1, 0, 1, 0], [0, 0, 0, 0])
  })
}

test "whatever fails, a job and its parts move together or not at all, and a retry moves them once" {
  set_time_limit(10m)
  with_job_to_send((ann, bo, id) => {
    _ = ann.load(pumps(3))
    _ = ann.book(id, pumps(1), from_now(1h))

    reply = simulate(() => send_job(id, bo.id))
    expect becomes_true(1m, () => visit(id).end is :status(200))
    outcome = (van_of(id), ann.on_hand("pump"), bo.on_hand("pump"))
    expect outcome == (bo.id, 2, 1) or (outcome == (ann.id, 3, 0) and reply.end is not :status(204))

    expect becomes_true(1m, () => send_job(id, bo.id).end is :status(204))
    expect ann.level() == [2, 0, 2, 0]
      and bo.level() == [1, 1, 0, 0]
      and movement_kinds(bo) == ["handoff"]
  })
}
