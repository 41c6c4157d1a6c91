import keys
import tasks
import server/scenarios { Reply, move_clock }
import ./scenes {
  TestVan, admin, assign_job, from_now, is_refusal, open_depot, staff_van, test_keys, with_catalog,
}

with scenarios
with Keys, keys.KeyChecks = test_keys()

fn van_at(name: Str, longitude: F64, parts: [(Str, Int)]) -> TestVan {
  van = staff_van(name)
  van.drive_to(longitude)
  if not parts.is_empty() { expect van.load(parts).status() == 201 }
  van
}

// Three leaks needed a pump and two seals, and one needed a seal. The van that mended them has no
// position, so it's never ranked.
fn add_history() {
  old = staff_van("old")
  for _ in 0..3 { old.repair("leak", [("pump", 1), ("seal", 2)]) }
  old.repair("leak", [("seal", 1)])
}

fn ask(more: Str = "") -> Reply {
  admin().get("/ranking?symptom=leak&latitude=0&longitude=0{more}")
}

// Each van's id and score.
fn order(reply: Reply) -> List<(Int, Int)> {
  List.filled_by(reply.int_at("vans.size"), at => {
    (reply.int_at("vans.{at}.van_id"), reply.int_at("vans.{at}.score"))
  })
}

test "the van with the parts comes before a nearer one" {
  with_catalog(() => {
    add_history()
    near = van_at("ann", 0.01, [("pump", 1), ("seal", 1)])
    stocked = van_at("bo", 0.2, [("pump", 1), ("seal", 2)])
    far = van_at("cy", -0.3, [("pump", 1), ("seal", 2)])

    reply = ask()
    expect order(reply) == [(stocked.id, 4), (near.id, 1)] and reply.int_at("past_jobs") == 4
    expect reply.json_at("vans.1.odds") == "0.25" and reply.int_at("vans.1.distance_m") == 1112
    expect order(ask("&radius_m=40000")) == [(stocked.id, 4), (far.id, 4), (near.id, 1)]
    expect order(ask("&limit=1")) == [(stocked.id, 4)]
      and ask("&limit=1").int_at("nearby_vans") == 2
  })
}

test "parts that are held for a return visit earn no credit" {
  with_catalog(() => {
    add_history()
    ann = van_at("ann", 0.01, [("pump", 1), ("seal", 2)])
    id = ann.take_job("leak")
    _ = ann.book(id, [("seal", 1)])
    expect order(ask()) == [(ann.id, 1)]
    _ = admin().post("/jobs/{id}/cancel", "")
    expect order(ask()) == [(ann.id, 4)]
  })
}

test "a van is only ranked while it's on duty and has a technician" {
  with_catalog(() => {
    (ann, bo, cy) = (van_at("ann", 0.01, []), van_at("bo", 0.01, []), van_at("cy", 0.01, []))
    _ = ann.client.put("{ann.path()}/duty", `{"on_duty":false}`)
    _ = admin().put(bo.path(), `{"name":"Parked"}`)
    expect order(ask()) == [(cy.id, 0)]
  })
}

test "a full van isn't ranked, and is counted if nothing else keeps it out" {
  with_catalog(() => {
    (ann, bo) = (van_at("ann", 0.01, []), van_at("bo", 0.02, []))
    (far, resting) = (van_at("cy", 0.3, []), van_at("di", 0.01, []))
    _ = resting.client.put("{resting.path()}/duty", `{"on_duty":false}`)
    for van in [bo, far, resting] {
      _ = van.take_job("leak")
      van.limit_to(1)
    }

    reply = ask("&limit=1")
    expect reply.int_at("nearby_vans") == 1 and reply.int_at("full_vans") == 1
    expect order(ask()) == [(ann.id, 0)]
    bo.limit_to(2)
    expect ask().int_at("full_vans") == 0 and ask().int_at("vans.1.active_jobs") == 1
  })
}

test "a van is full from the moment that a visit draws near" {
  with_catalog(() => {
    ann = van_at("ann", 0.01, [])
    ann.limit_to(1)
    _ = ann.book(ann.take_job("leak"), [("seal", 1)], from_now(12h + 1s))
    expect ask().int_at("vans.0.active_jobs") == 0
    move_clock(1s)
    expect order(ask()).is_empty() and ask().int_at("full_vans") == 1
  })
}

test "a symptom with no history has no odds, and the nearest van comes first" {
  with_catalog(() => {
    (ann, bo) = (van_at("ann", 0.02, [("pump", 1)]), van_at("bo", 0.01, []))
    expect order(ask()) == [(bo.id, 0), (ann.id, 0)] and ask().json_at("vans.0.odds") == "null"
  })
}

test "a ranking lists ten vans unless it's given a limit, from 1 to 50" {
  with_catalog(() => {
    unscored = List.filled_by(11, at => (van_at("van-{at}", 0.0, []).id, 0))
    expect ask().int_at("nearby_vans") == 11 and order(ask()) == unscored[..10]
    expect order(ask("&limit=50")) == unscored
    for limit in [0, 51] {
      expect is_refusal(ask("&limit={limit}"), 400, field: "limit")
    }
  })
}

test "only the office asks, about a known symptom and a real place" {
  with_catalog(() => {
    expect staff_van("ann").client.get("/ranking?symptom=leak&latitude=0&longitude=0").status()
      == 403
    queries = [
      "symptom=leek&latitude=0&longitude=0",
      "symptom=leak&latitude=91&longitude=0",
      "symptom=leak&latitude=NaN&longitude=0",
      "symptom=leak&latitude=0",
      "symptom=leak&latitude=0&longitude=0&radius_m=-1",
    ]
    for query in queries { expect admin().get("/ranking?{query}").status() == 400 }
  })
}

test "the depot that helps most is suggested, and then the one that's least out of the way" {
  with_catalog(() => {
    add_history()
    ann = van_at("ann", 0.1, [])
    on_the_way = open_depot(0.05, ["seal"])
    _ = open_depot(0.16, ["pump", "seal"])
    behind = open_depot(0.15, ["pump", "seal"])

    stop = ask().json_at("vans.0.depot_stop")
    expect stop
      == "\{\"id\":{behind},"
        + `"name":"Depot","detour_m":11119,"parts":{"pump":1,"seal":2},"score":4,"odds":1}`
    expect ask("&max_detour_m=11118").int_at("vans.0.depot_stop.id") == on_the_way

    _ = ann.load([("pump", 1), ("seal", 2)])
    expect order(ask()) == [(ann.id, 4)] and ask().json_at("vans.0.depot_stop") == "null"
  })
}

test "a detour may be 15,000 meters, unless the ranking is given another limit" {
  with_catalog(() => {
    van_at("ann", 0.0, []).repair("leak", [("pump", 1)])
    id = open_depot(0.06745, ["pump"])
    expect ask().int_at("vans.0.depot_stop.detour_m") == 15_000

    farther = `{"name":"Depot","latitude":0,"longitude":0.06746,"parts":["pump"]}`
    expect admin().put("/depots/{id}", farther).status() == 204
    expect ask().json_at("vans.0.depot_stop") == "null"
    expect ask("&max_detour_m=15002").int_at("vans.0.depot_stop.detour_m") == 15_002
  })
}

test "a handoff is suggested from a van's spare parts, even if it's too far away to be sent" {
  with_catalog(() => {
    add_history()
    (ann, bo) = (van_at("ann", 0.26, [("seal", 2)]), van_at("bo", 0.28, [("pump", 1)]))
    expect ask().int_at("vans.0.handoff.id") == bo.id and ask().int_at("vans.0.handoff.score") == 4
    expect ask().json_at("vans.0.handoff.parts") == `{"pump":1}`

    id = bo.take_job("leak")
    _ = bo.book(id, [("pump", 1)])
    expect ask().json_at("vans.0.handoff") == "null"

    _ = bo.client.delete("/jobs/{id}/return-visit")
    expect bo.hand(ann.id, [("pump", 1)]).status() == 201 and order(ask()) == [(ann.id, 4)]
  })
}

test "a suggestion that's more than one request may move is carried out in two" {
  with_catalog(() => {
    add_history()
    ann = van_at("ann", 0.01, [("seal", 2)])
    _ = open_depot(0.0, ["pump"])
    _ = ann.book(ann.take_job("leak"), [("pump", 1_000_000)])
    expect ask().json_at("vans.0.depot_stop.parts") == `{"pump":1000001}`
    expect ask().int_at("vans.0.depot_stop.score") == 4

    expect ann.load([("pump", 1_000_000)]).status() == 201 and order(ask()) == [(ann.id, 1)]
    expect ann.load([("pump", 1)]).status() == 201 and order(ask()) == [(ann.id, 4)]
  })
}

test "a van isn't told to hand parts to itself" {
  with_catalog(() => {
    add_history()
    _ = van_at("ann", 0.01, [("pump", 1), ("seal", 1)])
    expect ask().json_at("vans.0.handoff") == "null"
  })
}

test "a ranking that's made during a handoff sees the parts on just one van" {
  with_catalog(() => {
    add_history()
    (ann, bo) = (van_at("ann", 0.01, [("seal", 1)]), van_at("bo", 0.02, []))
    replies = simulate(only: [], () => {
      tasks.map_index(2, i => if i == 0 { ann.hand(bo.id, [("seal", 1)]) } else { ask() })
    })

    expect order(replies[1]).map(((_, score)) => score) == [1, 0]
  })
}

// ## Vans that already have jobs

const pump: List<(Str, Int)> = [("pump", 1)]
const seal: List<(Str, Int)> = [("seal", 1)]

// Three leaks needed a pump, and one needed a seal. Both vans are empty, and the first is nearer.
fn with_past_leaks(scene: fn(TestVan, TestVan)) {
  with_catalog(() => {
    (ann, bo) = (van_at("ann", 0.01, []), van_at("bo", 0.02, []))
    for used in [pump, pump, pump, seal] { ann.repair("leak", used) }

    scene(ann, bo)
  })
}

// A field of the van's entry in the ranking, as JSON.
fn shown(van: TestVan, field: Str) -> Text {
  reply = ask()
  at = order(reply).find_where(entry => entry.0 == van.id) else panic("the van is ranked")
  reply.json_at("vans.{at}.{field}")
}

test "a part that's expected for a van's own job earns no credit, though it's still free" {
  with_past_leaks((ann, bo) => {
    _ = (ann.load(pump + seal), bo.load(pump))
    expect order(ask()) == [(ann.id, 4), (bo.id, 3)]

    _ = ann.take_job("leak")
    expect order(ask()) == [(bo.id, 3), (ann.id, 1)]
    expect ["odds", "free_score", "active_jobs"].map(field => shown(ann, field))
      == ["0.25", "4", "1"]
    expect ann.client.get("{ann.path()}/stock").int_at("parts.pump.free") == 1
    expect ann.unload(pump).status() == 201
  })
}

test "a depot stop includes what the van lacks for its own jobs" {
  with_past_leaks((ann, _) => {
    _ = open_depot(0.005, ["pump"])
    (a, b) = (ann.take_job("leak"), ann.take_job("leak"))
    for at, id in [a, b] {
      expect ann.workload().int_at("jobs.{at}.id") == id
      expect ann.workload().json_at("jobs.{at}.expects") == `{"pump":1}`
    }

    expect ann.workload().json_at("to_load") == `{"pump":2}`
    expect shown(ann, "depot_stop.parts") == `{"pump":3}` and shown(ann, "depot_stop.score") == "3"
    _ = ann.load([("pump", 3)])
    expect shown(ann, "score") == "3" and ann.workload().json_at("to_load") == `{}`
  })
}

test "a suggestion leaves out what the van's own jobs lack of parts that it doesn't list" {
  with_past_leaks((ann, bo) => {
    bo.repair("noise", [("belt", 1), ("seal", 1)])
    _ = (ann.take_job("noise"), open_depot(0.005, ["belt", "pump", "seal"]))
    expect shown(ann, "depot_stop.parts") == `{"pump":1,"seal":2}`
  })
}

test "a handoff offers only the giver's spare parts" {
  with_past_leaks((ann, bo) => {
    _ = (bo.load(pump), bo.take_job("leak"))
    expect shown(ann, "handoff") == "null"
    _ = bo.load(pump)
    expect shown(ann, "handoff.parts") == `{"pump":1}` and shown(ann, "handoff.score") == "3"
  })
}

test "a van that's too far away to be sent keeps its expected parts too" {
  with_past_leaks((ann, bo) => {
    ann.drive_to(0.26)
    bo.drive_to(0.28)
    _ = bo.load(pump)
    expect shown(ann, "handoff.parts") == `{"pump":1}`
    _ = bo.take_job("leak")
    expect shown(ann, "handoff") == "null"
  })
}

test "a score follows what's fitted and booked for the van's job, and where the job goes" {
  with_past_leaks((ann, bo) => {
    _ = ann.load(pump + seal)
    id = ann.take_job("leak")
    expect shown(ann, "score") == "1"
    expect ann.fit(id, seal).status() == 201 and shown(ann, "score") == "3"
    expect ann.take_out(id, seal).status() == 201 and shown(ann, "score") == "1"

    for (delay, active_jobs) in [(31 * 24h, "0"), (1h, "1")] {
      expect ann.book(id, seal, from_now(delay)).status() == 204
      expect shown(ann, "score") == "3" and shown(ann, "active_jobs") == active_jobs
    }

    _ = ann.client.delete("/jobs/{id}/return-visit")
    expect shown(ann, "score") == "1"
    expect assign_job(id, bo.id).status() == 204 and shown(ann, "score") == "4"
  })
}

test "a score follows the history of the symptom of the van's own job" {
  with_past_leaks((ann, bo) => {
    _ = (ann.load(pump + seal), ann.take_job("noise"))
    expect ann.workload().json_at("jobs.0.expects") == `{}` and shown(ann, "score") == "4"

    for used in [[], [], [("belt", 1)], pump + seal] { bo.repair("noise", used) }
    expect ann.workload().json_at("jobs.0.expects") == `{"pump":1,"seal":1}`
    expect shown(ann, "score") == "0"

    bo.repair("noise", [])
    expect ann.workload().json_at("jobs.0.expects") == `{}` and shown(ann, "score") == "4"
  })
}

test "a full van may still give its spare parts" {
  with_past_leaks((ann, bo) => {
    _ = ann.load([("pump", 2)])
    id = ann.take_job("leak")
    ann.limit_to(1)
    expect is_refusal(ann.offer_job("leak"), 409, "van_full")
    expect assign_job(id, ann.id).status() == 204 and ann.workload().int_at("jobs.size") == 1

    reply = ask()
    expect reply.int_at("nearby_vans") == 1 and reply.int_at("full_vans") == 1
    expect order(reply) == [(bo.id, 0)] and reply.int_at("vans.0.handoff.id") == ann.id
    expect reply.json_at("vans.0.handoff.parts") == `{"pump":1}`

    _ = admin().post("/jobs/{id}/cancel", "")
    expect order(ask()) == [(ann.id, 3), (bo.id, 0)]
  })
}
