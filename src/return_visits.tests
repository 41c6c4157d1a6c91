import keys
import tasks
import time
import server/scenarios { day, kill, start, wait }
import ./scenes {
  TestVan, admin, assign_job, is_refusal, pumps, staff_van, test_keys, visit, with_catalog,
}

with scenarios
with Keys, keys.KeyChecks = test_keys()

test "a held part only leaves the van for the job that booked it" {
  with_catalog(() => {
    (ann, bo) = (staff_van("ann"), staff_van("bo"))
    (booked, other) = (ann.take_job("leak"), ann.take_job("leak"))
    _ = ann.load([("pump", 3)])
    expect ann.book(booked, [("pump", 2)]).status() == 204
    expect ann.level() == [3, 2, 1, 0]

    expect is_refusal(ann.hand(bo.id, [("pump", 2)]), 409, "not_free")
    expect is_refusal(ann.fit(other, [("pump", 2)]), 409, "not_free")
    expect ann.unload([("pump", 2)]).status() == 409

    expect ann.fit(booked, [("pump", 1)]).status() == 201 and ann.level() == [2, 1, 1, 0]
    expect ann.client.get("/jobs/{booked}/return-visit").json_at("parts")
      == `{"pump":{"booked":2,"held":1,"aboard":1}}`
    expect ann.take_out(booked, [("pump", 1)]).status() == 201 and ann.level() == [3, 2, 1, 0]
    expect ann.fit(booked, [("pump", 3)]).status() == 201 and ann.level() == [0, 0, 0, 0]
  })
}

test "a visit can be booked before its parts arrive, and they're held as they do" {
  with_catalog(() => {
    ann = staff_van("ann")
    id = ann.take_job("leak")
    expect ann.book(id, [("pump", 2)]).status() == 204 and ann.level() == [0, 2, 0, 2]
    expect ann.fit(id, [("pump", 1)]).status() == 409
    _ = ann.load([("pump", 1)])
    expect ann.level() == [1, 2, 0, 1]
    expect ann.book(id, [("seal", 1)]).status() == 204 and ann.level() == [1, 0, 1, 0]
  })
}

test "a hold outlasts its date, and ends with its visit or its job" {
  ending = each(("POST", "close"), ("POST", "cancel"), ("DELETE", "return-visit"))
  with_catalog(() => {
    ann = staff_van("ann")
    id = ann.take_job("leak")
    _ = ann.load([("pump", 1)])
    _ = ann.book(id, [("pump", 1)])
    kill()
    wait(day * 30)
    start([])
    expect ann.level() == [1, 1, 0, 0]

    expect admin().call(ending.0, "/jobs/{id}/{ending.1}", "").status() == 204
    expect ann.level() == [1, 0, 1, 0]
    expect ann.client.get("/jobs/{id}/return-visit").status() == 404
  })
}

test "a hold follows its job to another van" {
  with_catalog(() => {
    (ann, bo) = (staff_van("ann"), staff_van("bo"))
    id = ann.take_job("leak")
    _ = ann.load([("pump", 1)])
    _ = ann.book(id, [("pump", 1)])
    expect bo.book(id, [("pump", 1)]).status() == 404
    expect bo.client.get("/jobs/{id}/return-visit").status() == 404
    expect bo.client.delete("/jobs/{id}/return-visit").status() == 404

    _ = assign_job(id, bo.id)
    expect ann.level() == [1, 0, 1, 0] and bo.level() == [0, 1, 0, 1]
    expect ann.hand(bo.id, [("pump", 1)]).status() == 201 and bo.level() == [1, 1, 0, 0]
  })
}

test "a visit that's booked as its job closes leaves nothing held" {
  with_catalog(() => {
    ann = staff_van("ann")
    id = ann.take_job("leak")
    statuses = simulate(only: [], () => {
      tasks.map_index(2, i => {
        if i == 0 { ann.book(id, [("pump", 1)]).status() } else { ann.close(id).status() }
      })
    })

    expect statuses == [204, 204] or statuses == [409, 204]
    expect ann.level() == [0, 0, 0, 0]
  })
}

test "when two visits fit the van's last part at once, the first to have booked gets it" {
  with_catalog(() => {
    ann = staff_van("ann")
    ids = [ann.take_job("leak"), ann.take_job("leak")]
    _ = ann.load([("pump", 1)])
    for id in ids { _ = ann.book(id, [("pump", 1)]) }

    statuses =
      simulate(only: [], () => tasks.map_index(2, i => ann.fit(ids[i], [("pump", 1)]).status()))
    expect statuses == [201, 409] and ann.level() == [0, 1, 0, 1]
    for i, id in ids {
      held = ann.client.get("/jobs/{id}/return-visit").int_at("parts.pump.held")
      expect held == if statuses[i] == 201 { 0 } else { 1 }
    }
  })
}

test "of three requests at once for a van's one free part, one gets it, and the held part stays" {
  with_catalog(() => {
    (ann, bo, pump) = (staff_van("ann"), staff_van("bo"), [("pump", 1)])
    (booked, other) = (ann.take_job("leak"), ann.take_job("leak"))
    _ = ann.load([("pump", 2)])
    _ = ann.book(booked, pump)

    statuses = simulate(only: [], () => tasks.map_index(3, i => match i {
      0 => ann.unload(pump).status()
      1 => ann.hand(bo.id, pump).status()
      else => ann.fit(other, pump).status()
    }))

    expect statuses.sorted() == [201, 409, 409] and ann.level() == [1, 1, 0, 0]
    expect bo.on_hand("pump") == if statuses[1] == 201 { 1 } else { 0 }
  })
}

test "a part that's booked as it's handed off is either held or gone, and the visit stands" {
  with_catalog(() => {
    (ann, bo, pump) = (staff_van("ann"), staff_van("bo"), [("pump", 1)])
    id = ann.take_job("leak")
    _ = ann.load(pump)
    statuses = simulate(only: [], () => {
      tasks.map_index(2, i => if i == 0 {
        ann.book(id, pump).status()
      } else {
        ann.hand(bo.id, pump).status()
      })
    })

    outcome = (statuses, ann.level(), bo.on_hand("pump"))
    expect outcome == ([204, 409], [1, 1, 0, 0], 0) or outcome == ([204, 201], [0, 1, 0, 1], 1)
  })
}

test "a held part that's fitted as its job changes vans is either fitted or held on the new van" {
  with_catalog(() => {
    (ann, bo, pump) = (staff_van("ann"), staff_van("bo"), [("pump", 1)])
    id = ann.take_job("leak")
    _ = ann.load(pump)
    _ = ann.book(id, pump)
    statuses = simulate(only: [], () => {
      tasks.map_index(2, i => if i == 0 {
        ann.fit(id, pump).status()
      } else {
        assign_job(id, bo.id).status()
      })
    })

    outcome = (statuses, ann.level(), bo.level())
    expect outcome == ([201, 204], [0, 0, 0, 0], [0, 0, 0, 0])
      or outcome == ([404, 204], [1, 0, 1, 0], [0, 1, 0, 1])
  })
}

test "a visit that has used what it booked can't take another's part" {
  with_catalog(() => {
    ann = staff_van("ann")
    (first, second) = (ann.take_job("leak"), ann.take_job("leak"))
    _ = ann.load([("pump", 2)])
    for id in [first, second] { _ = ann.book(id, [("pump", 1)]) }
    expect ann.fit(first, [("pump", 1)]).status() == 201
    expect is_refusal(ann.fit(first, [("pump", 1)]), 409, "not_free")
      and ann.level() == [1, 1, 0, 0]
  })
}

test "a visit's time may be far off" {
  with_catalog(() => {
    ann = staff_van("ann")
    id = ann.take_job("leak")
    for at in ["9999-12-31T23:59:59.000Z", "0000-01-01T00:00:00.000Z"] {
      expect ann.book(id, pumps(1), at).status() == 204
      expect ann.client.get("/jobs/{id}/return-visit").text_at("at") == at
    }
  })
}

test "a visit can't be moved outside the years 0000 to 9999 by its offset" {
  with_catalog(() => {
    van = staff_van("ann").by(admin())
    id = van.take_job("leak")
    expect van.book(id, pumps(1), "9999-12-31T23:59:59Z").status() == 204
    before = visit(id)
    expect before.text_at("at") == "9999-12-31T23:59:59.000Z"

    for at in ["9999-12-31T23:59:59-23:00", "0000-01-01T00:00:00+23:00"] {
      refusal = van.book(id, pumps(2), at)
      expect is_refusal(refusal, 400, field: "at")
      expect visit(id).body == before.body
    }

    expect van.book(id, pumps(1), "2020-01-01T00:00:00Z").status() == 204
  })
}

// std's `time.parse` reads just the RFC 3339 times whose year in UTC is from 0000 to 9999.
test "a visit's time is taken exactly when it can be shown in RFC 3339, and then it reads back" {
  local = each(
    "0000-01-01T00:00:00",
    "0000-01-01T00:00:59.999999",
    "9999-12-31T23:59:00",
    "9999-12-31T23:59:59.999999999",
    "+010000-01-02T00:00:00",
    "-000001-12-30T00:00:00",
  )
  with_catalog(() => {
    van = staff_van("ann").by(admin())
    for offset in ["Z", "+00:01", "-00:01", "+23:59", "-23:59"] {
      (id, at) = (van.take_job("leak"), "{local}{offset}")
      reply = van.book(id, pumps(1), at)
      if time.parse(at) is some(moment) {
        expect reply.status() == 204 and time.parse(visit(id).text_at("at")) == moment
      } else {
        expect is_refusal(reply, 400, field: "at")
        expect visit(id).status() == 404
      }
    }
  })
}
