// Rules that hold of every route that writes.
import keys
import tasks
import server/scenarios { Reply, TestClient, move_clock, served_routes }
import server/test_db
import ./scenes {
  Person, admin, hire, is_refusal, open_depot, send_late, staff_van, test_keys, with_catalog,
  with_key,
}

with scenarios
with Keys, keys.KeyChecks = test_keys()

data Write { method: Str, pattern: Str, body: Str }

const name_body: Str = `{"name":"New"}`
const pump_body: Str = `{"parts":{"pump":1}}`
const depot_body: Str = `{"name":"New","latitude":1,"longitude":1,"parts":[]}`

// Each of these succeeds in `with_manager`.
fn writes() -> List<Write> {
  [
    ("PUT", "/parts/:code", name_body),
    ("PUT", "/symptoms/:code", name_body),
    ("POST", "/accounts", `{"name":"New","role":"manager"}`),
    ("POST", "/accounts/:id/token", `{}`),
    ("DELETE", "/accounts/:id/token", `{}`),
    ("POST", "/vans", name_body),
    ("PUT", "/vans/:id", name_body),
    ("PUT", "/vans/:id/position", `{"latitude":1,"longitude":1}`),
    ("PUT", "/vans/:id/duty", `{"on_duty":false}`),
    ("PUT", "/vans/:id/limit", `{"max_jobs":1}`),
    ("POST", "/depots", depot_body),
    ("PUT", "/depots/:id", depot_body),
    ("POST", "/vans/:id/loads", pump_body),
    ("POST", "/vans/:id/unloads", pump_body),
    ("POST", "/vans/:id/handoffs", `{"to_van_id":1,"parts":{"pump":1}}`),
    ("POST", "/vans/:id/counts", pump_body),
    ("POST", "/jobs", `{"symptom":"leak","latitude":0,"longitude":0}`),
    ("PUT", "/jobs/:id/van", `{"van_id":1,"with_parts":true}`),
    ("POST", "/jobs/:id/close", `{}`),
    ("POST", "/jobs/:id/cancel", `{}`),
    ("POST", "/jobs/:id/fittings", pump_body),
    ("POST", "/jobs/:id/removals", pump_body),
    ("PUT", "/jobs/:id/return-visit", `{"at":"2030-01-01T09:00:00Z","parts":{"pump":1}}`),
    ("DELETE", "/jobs/:id/return-visit", `{}`),
  ].map(((method, pattern, body)) => Write { method, pattern, body })
}

fn Write.path(self) -> Text { @pattern.replace(":id", "2").replace(":code", "new") }
fn Write.send(self, client: TestClient) -> Reply { client.call(@method, @path(), @body) }

// Runs a scene in which an account, a van, a depot and a job each have the id 2.
fn with_manager(scene: fn(Person)) {
  with_catalog(() => {
    for van in [staff_van("ann"), staff_van("bo")] {
      id = van.take_job("leak")
      _ = open_depot(0.0, [])
      _ = van.load([("pump", 5)])
      _ = van.fit(id, [("pump", 1)])
      _ = van.book(id, [("pump", 1)])
    }

    scene(hire("max", "manager"))
  })
}

// Every row of every table, with a version that changes even if it's saved as it was.
fn all_rows() -> List<List<Text?>> {
  test_db.rows("""
    select query_to_xml(format('select ctid, * from %I order by ctid', tablename), true, true, '')::text
    from pg_tables where schemaname = current_schema() order by tablename
    """)
}

test "every route that writes is listed here" {
  with_catalog(() => {
    expect writes().map(write => (Text(write.method), Text(write.pattern))).sorted()
      == served_routes().filter(route => route.0 != "GET").sorted()
  })
}

test "a write whose token is ended or replaced before its body arrives gets 401, and saves nothing" {
  (write, ending, delay) = (each(writes()), each("DELETE", "POST"), each(1s, 5s))
  with_manager(max => {
    var when_told = all_rows()
    late = send_late(max.client, write.method, write.path(), write.body, delay, () => {
      expect admin().call(ending, "/accounts/{max.id}/token", "").status() < 300
      when_told = all_rows()
    })

    expect late.status() == 401 and all_rows() == when_told
  })
}

test "a write that races the end of its token is saved before the manager is told, or not at all" {
  set_time_limit(10m)
  write = each(writes())
  with_manager(max => {
    (when_told, reply) = simulate(
      only: [],
      () => tasks.all(
        () => {
          expect admin().delete("/accounts/{max.id}/token").status() == 204
          all_rows()
        },
        () => write.send(max.client),
      ),
    )

    expect reply.status() is 201 | 204 | 401 and all_rows() == when_told
  })
}

test "a write that's repeated under its key within a day saves nothing" {
  write = each(writes())
  with_manager(max => {
    keyed = with_key(max.client)
    first = write.send(keyed)
    saved = all_rows()
    move_clock(23h)

    again = write.send(keyed)
    expect first.status() < 300 and all_rows() == saved
    if (write.method, write.pattern) == ("POST", "/accounts/:id/token") {
      expect is_refusal(again, 409, "already_done")
    } else {
      expect again.status() == first.status() and again.body == first.body
    }
  })
}
