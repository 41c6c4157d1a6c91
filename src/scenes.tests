// Helpers for the tests that run the real server beside an empty database, on a simulated network
// and clock. A helper that a second file needs belongs here, or in samples.tests if it needs no
// server.
import json
import keys { FakeKeys }
import sql
import tasks
import server/db { Schema }
import server/scenarios { Reply, TestClient, as_user, wait }
import server/test_db
import ./database
import ./main

const admin_token: Str = "the admin's token for tests"

// The test database accepts any client, so its password is empty.
pub fn test_keys() -> FakeKeys {
  FakeKeys.with_keys([("DATABASE_URL", "".bytes), ("ADMIN_TOKEN", admin_token.bytes)])
}

pub fn with_server(scene: fn()) { test_db.run(main.main, database.Migrations.steps, scene) }

pub fn with_token(name: Str, token: Str) -> TestClient {
  as_user(name).with_header("authorization", "Bearer {token}")
}

pub fn with_key(client: TestClient, key: Str = "k") -> TestClient {
  client.with_header("idempotency-key", key)
}

pub fn admin() -> TestClient { with_token("admin", admin_token) }

// The reply has this status, and also the `code` and the `field` if they're given.
pub fn is_refusal(reply: Reply, status: Int, code: Str? = none, field: Str? = none) -> Bool {
  reply.status() == status
    and (code is none or code == reply.text_at("code"))
    and (field is none or field == reply.text_at("field"))
}

// Runs a scene on a server that knows a few parts and symptoms.
pub fn with_catalog(scene: fn()) {
  inserts: [Sql] = [
    "insert into part select code, code from unnest(array['belt', 'pump', 'seal']) code",
    "insert into symptom select code, code from unnest(array['leak', 'noise']) code",
  ]
  test_db.run(main.main, database.Migrations.steps, inserts: inserts, scene)
}

// Runs a scene on a server that has just upgraded an old database, which had these `inserts`. Its
// schema is the one from before the step whose SQL has `first_missing`, since a step's name is
// private to the library.
pub fn with_old_database(first_missing: Str, inserts: [Sql], scene: fn()) {
  steps = database.Migrations.steps
  matches = steps.map(step => step.statement().with_placeholders().contains(first_missing))
  expect matches.count(is_match => is_match) == 1
  at = matches.find(true) else panic("one step matches")
  test_db.run(main.main, steps[..at], inserts: inserts, scene)
}

pub data Person { id: Int, client: TestClient }

pub fn hire(name: Str, role: Str) -> Person {
  body = json.object().put("name", name).put("role", role).finish()
  id = admin().post("/accounts", body).int_at("id")
  Person { id, client: with_token(name, admin().post("/accounts/{id}/token", "").text_at("token")) }
}

// Sends a request whose headers arrive before `step`, and whose body only ends after it.
pub fn send_late(
  client: TestClient,
  method: Str,
  path: Str,
  body: Str,
  delay: Duration = 1s,
  step: fn(),
) -> Reply {
  (_, reply) = tasks.all(
    () => {
      wait(100ms)
      step()
    },
    () => client.with_slow_body(delay).call(method, path, body),
  )

  reply
}

// A van, and a client for its technician.
pub data TestVan { id: Int, client: TestClient }

pub fn TestVan.path(self) -> Text { "/vans/{@id}" }

// The same van, with its requests sent by another client.
pub fn TestVan.by(self, client: TestClient) -> TestVan { TestVan { id: @id, client } }

pub fn TestVan.with_key(self) -> TestVan { @by(with_key(@client)) }

pub fn staff_van(name: Str) -> TestVan {
  technician = hire(name, "technician")
  body = json.object().put("name", "{name}'s van").put("technician_id", technician.id).finish()
  TestVan { id: admin().post("/vans", body).int_at("id"), client: technician.client }
}

pub fn kit(parts: [(Str, Int)]) -> Map<Text, Int> {
  Map.of(parts, ((part, quantity)) => (Text(part), quantity))
}

pub fn pumps(count: Int) -> List<(Str, Int)> { [("pump", count)] }

pub fn parts_body(parts: [(Str, Int)]) -> Text { json.object().put("parts", kit(parts)).finish() }

pub fn TestVan.load(self, parts: [(Str, Int)]) -> Reply {
  @client.post("{@path()}/loads", parts_body(parts))
}

pub fn TestVan.unload(self, parts: [(Str, Int)]) -> Reply {
  @client.post("{@path()}/unloads", parts_body(parts))
}

pub fn TestVan.hand(self, to_van_id: Int, parts: [(Str, Int)]) -> Reply {
  body = json.object().put("to_van_id", to_van_id).put("parts", kit(parts)).finish()
  @client.post("{@path()}/handoffs", body)
}

pub fn TestVan.count(self, parts: [(Str, Int)]) -> Reply {
  @client.post("{@path()}/counts", parts_body(parts))
}

pub fn TestVan.stock(self) -> Text { @client.get("{@path()}/stock").json_at("parts") }

// How many the van has on hand, held, free and short.
pub fn TestVan.level(self, part: Str = "pump") -> List<Int> {
  shown = json.parse(@stock())
  ["on_hand", "held", "free", "short"].map(name => shown.at(part).at(name).opt_int() else 0)
}

pub fn TestVan.on_hand(self, part: Str) -> Int { @level(part)[0] }

// Tests put everything on the equator, where a tenth of a degree is about 11 km.
pub fn TestVan.drive_to(self, longitude: F64) {
  body = json.object().put("latitude", 0).put("longitude", longitude).finish()
  expect @client.put("{@path()}/position", body).status() == 204
}

pub fn TestVan.limit_to(self, max_jobs: Int?) {
  body = "\{\"max_jobs\":{json.encode(max_jobs)}}"
  expect admin().put("{@path()}/limit", body).status() == 204
}

pub fn TestVan.workload(self) -> Reply { admin().get("{@path()}/workload") }

pub fn open_depot(longitude: F64, parts: [Text]) -> Int {
  body = json.object().put("name", "Depot").put("latitude", 0).put("longitude", longitude)
  admin().post("/depots", body.put("parts", parts).finish()).int_at("id")
}

pub fn TestVan.offer_job(self, symptom: Str) -> Reply {
  body = json.object().put("symptom", symptom).put("latitude", 0).put("longitude", 0)
  admin().post("/jobs", body.put("van_id", @id).finish())
}

// Opens a job for this van, and returns its id.
pub fn TestVan.take_job(self, symptom: Str) -> Int { @offer_job(symptom).int_at("id") }

pub fn open_job_without_van() -> Int {
  admin().post("/jobs", `{"symptom":"leak","latitude":0,"longitude":0}`).int_at("id")
}

pub fn assign_job(job_id: Int, van_id: Int) -> Reply {
  admin().put("/jobs/{job_id}/van", json.object().put("van_id", van_id).finish())
}

pub fn send_job(job_id: Int, van_id: Int, client: TestClient = admin()) -> Reply {
  body = json.object().put("van_id", van_id).put("with_parts", true).finish()
  client.put("/jobs/{job_id}/van", body)
}

pub fn TestVan.fit(self, job_id: Int, parts: [(Str, Int)]) -> Reply {
  @client.post("/jobs/{job_id}/fittings", parts_body(parts))
}

pub fn TestVan.take_out(self, job_id: Int, parts: [(Str, Int)]) -> Reply {
  @client.post("/jobs/{job_id}/removals", parts_body(parts))
}

pub fn TestVan.close(self, job_id: Int) -> Reply { @client.post("/jobs/{job_id}/close", "") }

// `at` is sent as it's written, so it needn't be a valid time.
pub fn TestVan.book(
  self,
  job_id: Int,
  parts: [(Str, Int)],
  at: Str = "2027-03-04T09:00:00Z",
) -> Reply {
  body = json.object().put("at", at).put("parts", kit(parts)).finish()
  @client.put("/jobs/{job_id}/return-visit", body)
}

pub fn from_now(delay: Duration) -> Text { "{Clock.now() + delay}" }

pub fn visit(job_id: Int) -> Reply { admin().get("/jobs/{job_id}/return-visit") }

// How many are aboard for each job's visit, which has to have booked the part.
pub fn aboard(job_ids: [Int], part: Str = "pump") -> List<Int> {
  job_ids.map(id => visit(id).int_at("parts.{part}.aboard"))
}

pub fn cancel_visit(job_id: Int) {
  expect admin().delete("/jobs/{job_id}/return-visit").status() == 204
}

// Adds a closed job to the history, and leaves the van's stock as it was.
pub fn TestVan.repair(self, symptom: Str, parts: [(Str, Int)]) {
  id = @take_job(symptom)
  if not parts.is_empty() {
    expect @load(parts).status() == 201 and @fit(id, parts).status() == 201
  }

  expect @close(id).status() == 204
}
