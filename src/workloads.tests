import keys
import tasks
import server/scenarios { move_clock }
import ./scenes {
  TestVan, admin, assign_job, cancel_visit, from_now, is_refusal, open_job_without_van, staff_van,
  test_keys, with_catalog,
}

with scenarios
with Keys, keys.KeyChecks = test_keys()

const next_month: Str = "2027-04-01T09:00:00Z"

fn jobs_on(van: TestVan) -> Int { van.client.get("/jobs?status=open").int_at("items.size") }

test "a full van is given no new job, until one of its own ends or its limit is lifted" {
  relief = each("close", "cancel", "move", "raise", "lift")
  with_catalog(() => {
    (ann, bo) = (staff_van("ann"), staff_van("bo"))
    ann.limit_to(1)
    id = ann.take_job("leak")
    expect is_refusal(ann.offer_job("noise"), 409, "van_full")
      and admin().get("/jobs").int_at("items.size") == 1
    expect assign_job(id, ann.id).status() == 204

    match relief {
      "move" => expect assign_job(id, bo.id).status() == 204
      "raise" => ann.limit_to(2)
      "lift" => ann.limit_to(none)
      else => expect admin().post("/jobs/{id}/{relief}", "").status() == 204
    }

    expect ann.offer_job("noise").status() == 201
  })
}

test "a job that has no van yet can't be given to a full one" {
  with_catalog(() => {
    ann = staff_van("ann")
    ann.limit_to(1)
    _ = ann.take_job("leak")
    id = open_job_without_van()
    expect is_refusal(assign_job(id, ann.id), 409, "van_full")
    expect admin().get("/jobs/{id}").json_at("van_id") == "null"
  })
}

test "a full van takes a job whose visit is far off, and keeps it when that's canceled" {
  with_catalog(() => {
    (ann, bo) = (staff_van("ann"), staff_van("bo"))
    ann.repair("leak", [("pump", 1)])
    (_, moved) = (ann.take_job("leak"), bo.take_job("leak"))
    ann.limit_to(1)
    expect admin().put(ann.path(), `{"name":"Renamed"}`).status() == 204
    expect is_refusal(assign_job(moved, ann.id), 409, "van_full") and jobs_on(bo) == 1

    _ = bo.book(moved, [("seal", 1)], next_month)
    expect assign_job(moved, ann.id).status() == 204
    shown = ann.workload()
    expect shown.int_at("active_jobs") == 1 and shown.int_at("jobs.size") == 2
    expect shown.json_at("to_load") == `{"pump":1,"seal":1}`

    cancel_visit(moved)
    expect ann.workload().int_at("active_jobs") == 2
  })
}

test "a job is active from 12 hours before its visit, however overdue that gets" {
  with_catalog(() => {
    (ann, bo) = (staff_van("ann"), staff_van("bo"))
    (booked, other) = (ann.take_job("leak"), bo.take_job("leak"))
    ann.limit_to(1)
    _ = ann.book(booked, [("seal", 1)], from_now(12h + 1m))
    for van in [ann, bo] { expect assign_job(other, van.id).status() == 204 }

    for later in [1m, 1000h] {
      move_clock(later)
      expect is_refusal(assign_job(other, ann.id), 409, "van_full")
    }
  })
}

test "a van that's past its limit keeps its jobs, and works on them as before" {
  with_catalog(() => {
    (ann, pump) = (staff_van("ann"), [("pump", 1)])
    ids = List.filled_by(3, _ => ann.take_job("leak"))
    ann.limit_to(1)
    expect jobs_on(ann) == 3 and assign_job(ids[0], ann.id).status() == 204

    expect ann.load(pump).status() == 201 and ann.book(ids[0], pump, next_month).status() == 204
    expect ann.book(ids[0], pump, from_now(1h)).status() == 204
      and ann.fit(ids[0], pump).status() == 201
    expect ann.take_out(ids[0], pump).status() == 201 and ann.close(ids[0]).status() == 204
    expect is_refusal(ann.offer_job("leak"), 409, "van_full")
  })
}

test "of ten requests at once to open or move a job, a van takes just as many as its limit" {
  set_time_limit(10m)
  with_catalog(() => {
    (ann, bo) = (staff_van("ann"), staff_van("bo"))
    ids = List.filled_by(5, _ => bo.take_job("leak"))
    ann.limit_to(3)
    replies = simulate(only: [], () => {
      tasks.map_index(10, i => if i % 2 == 0 {
        ann.offer_job("leak")
      } else {
        assign_job(ids[i / 2], ann.id)
      })
    })

    expect replies.count(reply => reply.status() is 201 | 204) == 3
    expect replies.count(reply => is_refusal(reply, 409, "van_full")) == 7 and jobs_on(ann) == 3
  })
}

fn first_expects(van: TestVan) -> Text { van.workload().json_at("jobs.0.expects") }

test "only the office sees a van's workload" {
  with_catalog(() => {
    ann = staff_van("ann")
    expect ann.workload().body == `{"active_jobs":0,"jobs":[],"to_load":{}}`
    expect ann.client.get("{ann.path()}/workload").status() == 403
    expect admin().get("/vans/99/workload").status() == 404
  })
}

test "a job expects its symptom's commonest parts, unless more than half of its jobs used none" {
  with_catalog(() => {
    (ann, bo) = (staff_van("ann"), staff_van("bo"))
    _ = ann.take_job("noise")
    for _ in 0..3 { bo.repair("leak", [("seal", 1)]) }

    // A canceled job isn't history, whatever it had fitted.
    canceled = bo.take_job("noise")
    expect bo.load([("belt", 1)]).status() == 201
      and bo.fit(canceled, [("belt", 1)]).status() == 201
    _ = admin().post("/jobs/{canceled}/cancel", "")
    expect first_expects(ann) == "\{}"

    closings: List<(List<(Str, Int)>, Str)> = [
      ([], `{}`),
      ([("belt", 2)], `{"belt":2}`),
      ([], `{}`),
      ([("pump", 1), ("seal", 1)], `{"pump":1,"seal":1}`),  // The later wins a tie.
      ([("belt", 2)], `{"belt":2}`),
      ([("belt", 1)], `{"belt":2}`),
    ]
    for (used, expected) in closings {
      bo.repair("noise", used)
      expect first_expects(ann) == expected
    }
  })
}

test "a tie goes to the highest job id, and not to the job that was closed last" {
  with_catalog(() => {
    (ann, bo) = (staff_van("ann"), staff_van("bo"))
    (_, early) = (ann.take_job("leak"), bo.take_job("leak"))
    bo.repair("leak", [("pump", 1)])
    expect bo.load([("seal", 1)]).status() == 201 and bo.fit(early, [("seal", 1)]).status() == 201
    expect bo.close(early).status() == 204 and first_expects(ann) == `{"pump":1}`
  })
}

test "a job expects nothing while it has a part fitted or a visit, even one that holds no more" {
  with_catalog(() => {
    (ann, seal) = (staff_van("ann"), [("seal", 1)])
    ann.repair("leak", [("pump", 1)])
    id = ann.take_job("leak")
    _ = ann.load(seal)
    expect ann.fit(id, seal).status() == 201 and first_expects(ann) == "\{}"
    expect ann.take_out(id, seal).status() == 201 and first_expects(ann) == `{"pump":1}`
    expect ann.book(id, seal, from_now(-1h)).status() == 204 and first_expects(ann) == "\{}"
    expect ann.fit(id, seal).status() == 201 and first_expects(ann) == "\{}"
  })
}

test "a van is told to load what's held and expected, less what it has" {
  with_catalog(() => {
    ann = staff_van("ann")
    ann.repair("leak", [("belt", 2), ("pump", 1)])
    ids = List.filled_by(3, _ => ann.take_job("leak"))
    _ = ann.book(ids[0], [("pump", 2), ("seal", 1)], next_month)
    _ = ann.load([("pump", 1)])
    expect ann.workload().body
      == `{"active_jobs":2,"jobs":[{"id":2,"expects":{}},{"id":3,"expects":{"belt":2,"pump":1}},`
        + `{"id":4,"expects":{"belt":2,"pump":1}}],"to_load":{"belt":4,"pump":3,"seal":1}}`

    _ = ann.load([("belt", 4), ("pump", 9), ("seal", 1)])
    expect ann.workload().json_at("to_load") == "\{}"
  })
}

test "an expected part is still free to unload, hand off, book or fit on another job" {
  with_catalog(() => {
    (ann, bo, pump) = (staff_van("ann"), staff_van("bo"), [("pump", 1)])
    ann.repair("leak", [("pump", 4)])
    (_, booked, fitted) = (ann.take_job("leak"), ann.take_job("noise"), ann.take_job("noise"))
    _ = ann.load([("pump", 4)])
    expect ann.stock() == `{"pump":{"on_hand":4,"held":0,"free":4,"short":0}}`

    expect ann.unload(pump).status() == 201 and ann.hand(bo.id, pump).status() == 201
    expect ann.book(booked, pump).status() == 204 and ann.fit(fitted, pump).status() == 201
    expect ann.client.get("/jobs/{booked}/return-visit").int_at("parts.pump.aboard") == 1
  })
}
