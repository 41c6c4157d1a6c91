import keys
import server/access_test { Customer }
import server/request_search
import server/scenarios
import ./scenes { admin, hire, open_depot, parts_body, staff_van, test_keys, with_catalog }

with scenarios
with Keys, keys.KeyChecks = test_keys()

// A technician, with a van that has stock, a past job and a return visit.
fn set_up_technician(name: Str) -> Customer {
  (van, spare) = (staff_van(name), staff_van("{name}-spare"))
  _ = open_depot(0.0, ["pump"])
  van.drive_to(0.01)
  id = van.take_job("leak")
  both = [("pump", 1), ("seal", 1)]
  _ = van.load([("pump", 99), ("seal", 99)])
  _ = van.client.post("{van.path()}/unloads", parts_body(both))
  _ = van.hand(spare.id, both)
  _ = van.client.get("/jobs?status=open")
  _ = van.fit(id, [("pump", 40), ("seal", 40)])
  _ = van.take_out(id, both)
  _ = van.book(id, both)
  _ = van.client.get("/jobs/{id}/return-visit")
  _ = admin().post("{van.path()}/counts", `{"parts":{"belt":2,"seal":50}}`)

  // This comes last. With a job closed any earlier, the test finds no way to book a return visit.
  van.repair("leak", [("pump", 1)])
  _ = admin().get("/ranking?symptom=leak&latitude=0&longitude=0")
  dispatcher = hire("{name}-dispatcher", "dispatcher").client
  Customer {
    people: [van.client],
    staff: [admin(), dispatcher],
    refused: [
      (dispatcher, "POST DELETE /accounts/*"),
      (dispatcher, "PUT /parts/:code"),
      (dispatcher, "PUT /symptoms/:code"),
      (dispatcher, "POST PUT /depots/*"),
    ],
    staff_only: [
      "/accounts/*",
      "/ranking",
      "/symptoms/:code/*",
      "PUT /parts/:code",
      "POST /depots",
      "PUT /depots/:id",
      "POST /vans",
      "PUT /vans/:id",
      "/vans/:id/counts",
      "POST /jobs",
      "/jobs/:id/van",
      "/jobs/:id/cancel",
    ],
  }
}

// This finds each route by itself, including any that are added later.
test "each route keeps technicians apart" {
  set_time_limit(10m)
  access_test.run(with_catalog, set_up_technician, [
    :shared("GET /parts"),
    :shared("GET /symptoms"),
    :shared("GET /depots/*"),
    :shared_input("POST /vans/:id/loads", "depot_id"),
    :shared_input("POST /vans/:id/unloads", "depot_id"),
    :shared_input("POST /vans/:id/handoffs", "to_van_id"),
  ])
}

test "no run of requests breaks a rule of the database, or gets a 500" (seed: request_search.Seed) {
  set_time_limit(10m)
  request_search.run(with_catalog, seed, set_up_technician, requests: 200)
}
