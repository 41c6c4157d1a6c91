// The line that a van's return visits stand in for each part.
import keys
import server/scenarios
import ./scenes {
  TestVan, aboard, admin, assign_job, cancel_visit, is_refusal, pumps, staff_van, test_keys, visit,
  with_catalog, with_old_database,
}

with scenarios
with Keys, keys.KeyChecks = test_keys()

// Runs a scene with an empty van and two of its open jobs.
fn with_two_jobs(scene: fn(TestVan, Int, Int)) {
  with_catalog(() => {
    van = staff_van("ann")
    scene(van, van.take_job("leak"), van.take_job("leak"))
  })
}

test "a later booking can't take an earlier one's part, whatever its date" {
  at = each("2027-06-01T09:00:00Z", "2027-03-01T09:00:00Z")
  with_two_jobs((van, a, b) => {
    _ = van.load(pumps(1))
    _ = van.book(a, pumps(1), "2027-03-02T09:00:00Z")
    expect van.book(b, pumps(1), at).status() == 204

    refusal = van.fit(b, pumps(1))
    expect is_refusal(refusal, 409, "not_free")
    expect visit(a).json_at("parts.pump") == `{"booked":1,"held":1,"aboard":1}`
    expect visit(b).json_at("parts.pump") == `{"booked":1,"held":1,"aboard":0}`
    expect van.stock() == `{"pump":{"on_hand":1,"held":2,"free":0,"short":1}}`
    expect van.fit(a, pumps(1)).status() == 201
  })
}

test "parts go down the line as they arrive, and a visit that has its own needn't wait" {
  with_two_jobs((van, a, b) => {
    _ = van.book(a, pumps(2))
    _ = van.book(b, pumps(1))
    expect van.load(pumps(1)).status() == 201 and aboard([a, b]) == [1, 0]
    expect van.load(pumps(2)).status() == 201 and aboard([a, b]) == [2, 1]
    expect van.fit(b, pumps(1)).status() == 201 and aboard([a, b]) == [2, 0]
  })
}

test "a visit may fit just its share, and a count takes from the back of the line" {
  with_two_jobs((van, a, b) => {
    _ = van.load(pumps(3))
    for id in [a, b] { _ = van.book(id, pumps(2)) }
    expect aboard([a, b]) == [2, 1]
    expect is_refusal(van.fit(b, pumps(2)), 409, "not_free") and aboard([a, b]) == [2, 1]
    expect van.fit(b, pumps(1)).status() == 201 and aboard([a]) == [2]
    expect visit(b).json_at("parts.pump") == `{"booked":2,"held":1,"aboard":0}`

    expect van.by(admin()).count(pumps(1)).status() == 201
    expect aboard([a, b]) == [1, 0]
  })
}

test "a visit that's replaced keeps its place for each part of which it asks no more" {
  with_two_jobs((van, a, b) => {
    both = [("pump", 1), ("seal", 1)]
    _ = van.load(both)
    for id in [a, b] { _ = van.book(id, both) }

    _ = van.book(a, both, "2027-06-01T09:00:00Z")
    expect visit(a).text_at("at") == "2027-06-01T09:00:00.000Z"
    expect aboard([a, b]) == [1, 0] and aboard([a, b], "seal") == [1, 0]

    _ = van.book(a, [("pump", 2), ("seal", 1)])
    expect aboard([a, b]) == [0, 1] and aboard([a, b], "seal") == [1, 0]
  })
}

test "a replaced visit is judged by what it has still to fit, and not by what it booked" {
  (asked, expected) = each((1, [1, 0]), (2, [0, 1]))
  with_two_jobs((van, a, b) => {
    _ = van.load(pumps(2))
    _ = van.book(a, pumps(2))
    _ = van.book(b, pumps(1))
    expect van.fit(a, pumps(1)).status() == 201 and van.book(a, pumps(asked)).status() == 204
    expect aboard([a, b]) == expected and visit(a).int_at("parts.pump.booked") == asked
  })
}

test "a job that changes vans goes to the back, and one that's given its own van stays" {
  with_catalog(() => {
    (van, other) = (staff_van("ann"), staff_van("bo"))
    (a, b) = (other.take_job("leak"), van.take_job("leak"))
    _ = other.book(a, pumps(1))
    _ = van.load(pumps(1))
    _ = van.book(b, pumps(1))

    for id in [a, b] { expect assign_job(id, van.id).status() == 204 }
    expect aboard([a, b]) == [0, 1] and is_refusal(van.fit(a, pumps(1)), 409, "not_free")
    cancel_visit(b)
    expect aboard([a]) == [1]
  })
}

test "a part that's taken out is held again at the visit's same place" {
  with_two_jobs((van, a, b) => {
    _ = van.load(pumps(1))
    for id in [a, b] { _ = van.book(id, pumps(1)) }
    expect van.fit(a, pumps(1)).status() == 201 and van.take_out(a, pumps(1)).status() == 201
    expect aboard([a, b]) == [1, 0] and is_refusal(van.fit(b, pumps(1)), 409, "not_free")
  })
}

test "an urgent job goes first once the other visit is canceled and booked again" {
  with_two_jobs((van, other, urgent) => {
    _ = van.load(pumps(1))
    for id in [other, urgent] { _ = van.book(id, pumps(1)) }
    cancel_visit(other)
    expect van.book(other, pumps(1)).status() == 204 and aboard([other, urgent]) == [0, 1]
    expect van.fit(urgent, pumps(1)).status() == 201
  })
}

test "visits from before there were lines stand ahead of new ones, by date and then by job" {
  given: [Sql] = [
    "insert into part values ('pump', 'Pump')",
    "insert into symptom values ('leak', 'Leak')",
    "insert into van (name) values ('Van')",
    """
      insert into job (symptom, latitude, longitude, note, van_id)
      select 'leak', 0, 0, '', 1 from generate_series(1, 3)
      """,
    "insert into return_visit values (3, '2027-03-09'), (1, '2027-03-09'), (2, '2027-03-08')",
    "insert into hold select job_id, 1, 'pump', 1, 1 from return_visit",
    """
      with loaded as (insert into stock values (1, 'pump', 1))
      insert into movement (kind, part, quantity, to_van_id, recorded_by)
      values ('load', 'pump', 1, 1, 1)
      """,
  ]

  with_old_database("alter table hold add column place", given, () => {
    van = TestVan { id: 1, client: admin() }
    expect van.book(van.take_job("leak"), pumps(1), "2027-03-01T09:00:00Z").status() == 204
    expect aboard([1, 2, 3, 4]) == [0, 1, 0, 0]
    expect van.load(pumps(1)).status() == 201 and aboard([1, 2, 3, 4]) == [1, 1, 0, 0]
    expect van.load(pumps(1)).status() == 201 and aboard([1, 2, 3, 4]) == [1, 1, 1, 0]
  })
}
