import keys
import server/scenarios
import ./scenes { admin, staff_van, test_keys, with_catalog }

with scenarios
with Keys, keys.KeyChecks = test_keys()

test "a symptom's history is its closed jobs, grouped by what they used" {
  with_catalog(() => {
    ann = staff_van("ann")
    ann.repair("leak", [("seal", 1)])
    ann.repair("leak", [("pump", 1), ("seal", 2)])
    ann.repair("leak", [("seal", 2), ("pump", 1)])
    ann.repair("leak", [])
    ann.repair("noise", [("belt", 1)])

    // One job is still open, and another is canceled.
    _ = ann.load([("belt", 2)])
    (open, canceled) = (ann.take_job("leak"), ann.take_job("leak"))
    for id in [open, canceled] { expect ann.fit(id, [("belt", 1)]).status() == 201 }
    _ = admin().post("/jobs/{canceled}/cancel", "")

    first = admin().get("/symptoms/leak/combinations?limit=2")
    expect first.json_at("items.0") == `{"parts":{"pump":1,"seal":2},"jobs":2,"latest_job_id":3}`
    expect first.json_at("items.1") == `{"parts":{},"jobs":1,"latest_job_id":4}`
    expect admin().get("/symptoms/leak/combinations?after={first.text_at("next")}").json_at("items")
      == `[{"parts":{"seal":1},"jobs":1,"latest_job_id":1}]`

    expect admin().get("/symptoms/leek/combinations").status() == 404
    expect ann.client.get("/symptoms/leak/combinations").status() == 403
  })
}
