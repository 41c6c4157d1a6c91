import keys
import tasks
import server/scenarios
import ./scenes {
  admin, assign_job, is_refusal, open_job_without_van, pumps, staff_van, test_keys, visit,
  with_catalog,
}

with scenarios
with Keys, keys.KeyChecks = test_keys()

fn parts_of(job_id: Int) -> Text { admin().get("/jobs/{job_id}").json_at("parts") }

test "a job shows what was left fitted, from every van that worked on it" {
  with_catalog(() => {
    (ann, bo) = (staff_van("ann"), staff_van("bo"))
    for van in [ann, bo] { _ = van.load([("belt", 1), ("pump", 1), ("seal", 2)]) }
    id = ann.take_job("leak")
    expect ann.fit(id, [("belt", 1), ("seal", 2)]).status() == 201
    expect bo.fit(id, [("pump", 1)]).status() == 404

    _ = assign_job(id, bo.id)
    expect bo.take_out(id, [("belt", 1)]).status() == 201
    expect bo.fit(id, [("pump", 1), ("seal", 1)]).status() == 201
    expect parts_of(id) == `{"pump":1,"seal":3}`
    expect ["belt", "pump", "seal"].map(part => ann.on_hand(part)) == [0, 1, 0]
    expect ["belt", "pump", "seal"].map(part => bo.on_hand(part)) == [2, 0, 1]
  })
}

test "a part can't be fitted unless it's on the van, or taken out unless it was fitted" {
  with_catalog(() => {
    ann = staff_van("ann")
    id = ann.take_job("leak")
    _ = ann.load([("seal", 2)])
    expect is_refusal(ann.fit(id, [("seal", 1), ("pump", 1)]), 409, "not_free")
    expect ann.fit(id, [("seal", 1)]).status() == 201
    expect is_refusal(ann.take_out(id, [("seal", 2)]), 409, "not_fitted")

    _ = ann.close(id)
    expect is_refusal(ann.fit(id, [("seal", 1)]), 409, "job_ended")
    expect is_refusal(ann.take_out(id, [("seal", 1)]), 409, "job_ended")
    expect parts_of(id) == `{"seal":1}` and ann.on_hand("seal") == 1
  })
}

test "a job is refused for having ended, then for having no van, and only then for its parts" {
  with_catalog(() => {
    (office, id, hose) = (staff_van("ann").by(admin()), open_job_without_van(), [("hose", 1)])
    for reply in [office.fit(id, hose), office.take_out(id, hose), office.book(id, hose)] {
      expect is_refusal(reply, 409, "no_van")
    }

    expect admin().post("/jobs/{id}/cancel", "").status() == 204
    for reply in [office.fit(id, hose), office.take_out(id, hose), office.book(id, hose)] {
      expect is_refusal(reply, 409, "job_ended")
    }
  })
}

test "a removal that's refused puts nothing back, and a canceled job keeps what was fitted" {
  with_catalog(() => {
    (ann, all_three) = (staff_van("ann"), [("pump", 2), ("seal", 1)])
    id = ann.take_job("leak")
    expect ann.load(all_three).status() == 201 and ann.book(id, pumps(2)).status() == 204
    expect ann.fit(id, all_three).status() == 201
    before = ann.client.get("{ann.path()}/movements").body

    expect is_refusal(ann.take_out(id, [("pump", 1), ("seal", 2)]), 409, "not_fitted", "parts.seal")
    expect ann.stock() == `{}` and visit(id).int_at("parts.pump.held") == 0
    expect ann.client.get("{ann.path()}/movements").body == before

    expect admin().post("/jobs/{id}/cancel", "").status() == 204
    expect is_refusal(ann.take_out(id, pumps(1)), 409, "job_ended")
    expect parts_of(id) == `{"pump":2,"seal":1}` and ann.stock() == `{}`
  })
}

test "a part that's fitted as its job closes is either on the job or still on the van" {
  with_catalog(() => {
    ann = staff_van("ann")
    id = ann.take_job("leak")
    _ = ann.load([("seal", 1)])
    statuses = simulate(only: [], () => {
      tasks.map_index(2, i => {
        if i == 0 { ann.fit(id, [("seal", 1)]).status() } else { ann.close(id).status() }
      })
    })

    outcome = (statuses, parts_of(id), ann.on_hand("seal"))
    expect outcome == ([201, 204], `{"seal":1}`, 0) or outcome == ([409, 204], `{}`, 1)
  })
}
