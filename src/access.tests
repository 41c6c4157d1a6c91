import keys
import server/access_test { Customer }
import server/request_search
import server/scenarios { Reply, anonymous }
import server/two_worlds
import ./scenes { TestVan, admin, hire, open_depot, parts_body, staff_van, test_keys, with_catalog }

with scenarios
with Keys, keys.KeyChecks = test_keys()

// A technician, with a van that has stock, a past job and a return visit.
fn set_up_technician(name: Str) -> Customer {
  (van, spare) = (staff_van(name), staff_van("{name}-spare"))
  _ = open_depot(0.0, ["pump"])
  van.drive_to(0.01)
  van.limit_to(100)
  id = van.take_job("leak")
  both = [("pump", 1), ("seal", 1)]
  _ = van.load([("pump", 99), ("seal", 99)])
  _ = van.unload(both)
  _ = van.hand(spare.id, both)
  _ = van.client.get("/jobs?status=open")
  _ = van.fit(id, [("pump", 40), ("seal", 40)])
  _ = van.take_out(id, both)
  _ = van.book(id, both)
  _ = van.client.get("/jobs/{id}/return-visit")
  _ = van.by(admin()).count([("belt", 2), ("seal", 50)])

  // This comes last. With a job closed any earlier, the test finds no way to book a return visit.
  van.repair("leak", [("pump", 1)])
  _ = admin().get("/ranking?symptom=leak&latitude=0&longitude=0")
  dispatcher = hire("{name}-dispatcher", "dispatcher").client
  Customer {
    people: [van.client],
    staff: [admin(), dispatcher],
    refused: [
      (dispatcher, "POST DELETE /accounts/*"),
      (dispatcher, "PUT /parts/:code"),
      (dispatcher, "PUT /symptoms/:code"),
      (dispatcher, "POST PUT /depots/*"),
    ],
    staff_only: [
      "/accounts/*",
      "/ranking",
      "/symptoms/:code/*",
      "PUT /parts/:code",
      "POST /depots",
      "PUT /depots/:id",
      "POST /vans",
      "PUT /vans/:id",
      "/vans/:id/counts",
      "/vans/:id/limit",
      "/vans/:id/workload",
      "POST /jobs",
      "/jobs/:id/van",
      "/jobs/:id/cancel",
    ],
  }
}

// This finds each route by itself, including any that are added later.
test "each route keeps technicians apart" {
  set_time_limit(10m)
  access_test.run(with_catalog, set_up_technician, [
    :shared("GET /parts"),
    :shared("GET /symptoms"),
    :shared("GET /depots/*"),
    :shared_input("POST /vans/:id/loads", "depot_id"),
    :shared_input("POST /vans/:id/unloads", "depot_id"),
    :shared_input("POST /vans/:id/handoffs", "to_van_id"),
  ])
}

test "no run of requests breaks a rule of the database, or gets a 500" (seed: request_search.Seed) {
  set_time_limit(10m)
  request_search.run(with_catalog, seed, set_up_technician, requests: 200)
}

// The van's position, its stock, its job's parts and its holds all depend on `amount`.
fn work(van: TestVan, job_id: Int, amount: Int) -> Reply {
  van.drive_to(F64(amount))
  expect van.load([("pump", 3 * amount)]).status() == 201
  expect van.fit(job_id, [("pump", amount)]).status() == 201
  van.book(job_id, [("pump", amount * amount)])
}

// Both worlds make as many movements, since their ids are counted across all vans.
test "a technician can't tell where another van is, or what it has, holds or has fitted" {
  set_time_limit(10m)
  two_worlds.run(with_catalog, worlds => {
    (ann, bo) = (staff_van("ann"), staff_van("bo"))
    (anns_job, bos_job) = (ann.take_job("leak"), bo.take_job("leak"))
    _ = bo.load([("pump", 5)])
    _ = worlds.secretly_either(
      owner: ann.client,
      outsiders: [bo.client, anonymous()],
      () => work(ann, anns_job, 1),
      () => work(ann, anns_job, 5),
    )

    // A handoff reads the taker's stock, whether or not it's refused.
    expect bo.hand(ann.id, [("pump", 1)]).status() == 201
    expect bo.hand(ann.id, [("pump", 9)]).status() == 409
    _ = bo.fit(anns_job, [("pump", 2)])
    _ = bo.book(bos_job, [("pump", 1)])
    for outsider in [bo.client, anonymous()] {
      _ = outsider.post("{ann.path()}/counts", parts_body([("pump", 2)]))
    }

    worlds.also_get(["/jobs?van_id={ann.id}", "/jobs?status=open", "/vans?limit=1"])
  })
}

test "a technician who's taken off a van loses its stock, its jobs and their visits" {
  with_catalog(() => {
    (ann, bo, pump) = (staff_van("ann"), staff_van("bo"), [("pump", 1)])
    id = ann.take_job("leak")
    expect ann.load([("pump", 5)]).status() == 201 and ann.fit(id, pump).status() == 201
    expect ann.book(id, pump).status() == 204
    expect admin().put(ann.path(), `{"name":"Parked"}`).status() == 204

    reads = [
      "{ann.path()}/stock",
      "{ann.path()}/movements",
      "/jobs/{id}",
      "/jobs/{id}/return-visit",
    ]
    writes = [
      ann.load(pump),
      ann.unload(pump),
      ann.hand(bo.id, pump),
      ann.fit(id, pump),
      ann.take_out(id, pump),
      ann.book(id, pump),
      ann.close(id),
    ]
    for reply in reads.map(path => ann.client.get(path)) + writes { expect reply.status() == 404 }
    for list in ["/vans", "/jobs"] { expect ann.client.get(list).int_at("items.size") == 0 }
  })
}
