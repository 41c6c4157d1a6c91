// No route should ever break these rules, so the tests write to the database themselves.
import keys
import sql
import server/scenarios
import server/test_db
import ./scenes { from_now, staff_van, test_keys, with_catalog, with_old_database }

with scenarios
with Keys, keys.KeyChecks = test_keys()

fn is_refused(statement: sql.Statement) -> Bool {
  with db.Pool = db.new_pool(), db.Db = test_db.of_scene() {
    _ = db.execute(statement) catch _ { return true }
  }

  false
}

test "the database keeps stock equal to the movements, which are final" {
  with_catalog(() => {
    _ = staff_van("ann").load([("pump", 2)])
    expect not is_refused(db.unchecked("update stock set on_hand = 2"))
    expect is_refused(db.unchecked("update stock set on_hand = 3"))
    expect is_refused(db.unchecked("delete from stock"))
    expect is_refused(db.unchecked("update movement set recorded_by = 1"))
    expect is_refused(
      db.unchecked("with gone as (delete from movement) update stock set on_hand = 0")
    )
    expect is_refused(db.unchecked("""
      insert into movement (kind, part, quantity, to_van_id, recorded_by)
      values ('load', 'pump', 1, 1, 1)
      """))
  })
}

test "the database keeps a job's parts equal to its movements, and the job as it ended" {
  with_catalog(() => {
    ann = staff_van("ann")
    id = ann.take_job("leak")
    expect not is_refused(db.unchecked("update job set note = 'Side door'"))
    expect is_refused(db.unchecked("update job set parts = jsonb_build_object('pump', 1)"))
    _ = ann.close(id)
    expect is_refused(db.unchecked("update job set status = 'open', ended_at = null"))
    expect is_refused(db.unchecked("delete from job"))
  })
}

test "the database doesn't let a job end while it holds parts" {
  with_catalog(() => {
    ann = staff_van("ann")
    _ = ann.book(ann.take_job("leak"), [("pump", 1)])
    expect is_refused(db.unchecked("update job set status = 'closed', ended_at = now()"))
    expect not is_refused(db.unchecked("delete from return_visit"))
    expect not is_refused(db.unchecked("update job set status = 'closed', ended_at = now()"))
  })
}

// Takes a pump off the first van, and keeps every total right, as a new route might that had only
// forgotten the holds.
fn pump_leaves(kind: Str, to_van_id: Int? = none, job_id: Int? = none) -> sql.Statement {
  db.unchecked("""
    with taken as (update stock set on_hand = on_hand - 1 where van_id = 1),
      given as (update stock set on_hand = on_hand + 1 where van_id = {to_van_id}::bigint),
      released as (update hold set held = greatest(held - 1, 0) where job_id = {job_id}::bigint),
      fitted as (
        update job set parts = jsonb_build_object('pump', coalesce((parts -> 'pump')::int, 0) + 1)
        where id = {job_id}::bigint)
    insert into movement (kind, part, quantity, from_van_id, to_van_id, job_id, recorded_by)
    values ({kind}, 'pump', 1, 1, {to_van_id}::bigint, {job_id}::bigint, 1)
    """)
}

test "the database lets a free part leave its van, and not a held one" {
  kind = each("unload", "handoff", "fit")
  with_catalog(() => {
    (ann, bo) = (staff_van("ann"), staff_van("bo"))
    _ = ann.load([("pump", 3)])
    _ = bo.load([("pump", 1)])
    for van in [ann, ann, bo] { _ = van.book(van.take_job("leak"), [("pump", 1)]) }

    to_van_id: Int? = if kind == "handoff" { bo.id } else { none }
    job_id: Int? = if kind == "fit" { ann.take_job("leak") } else { none }
    expect not is_refused(pump_leaves(kind, to_van_id, job_id))
    expect is_refused(pump_leaves(kind, to_van_id, job_id))
    expect ann.on_hand("pump") == 2
  })
}

test "the database lets a short van fit what the job booked, or lose a part by a count" {
  with_catalog(() => {
    ann = staff_van("ann")
    (first, second) = (ann.take_job("leak"), ann.take_job("leak"))
    _ = ann.load([("pump", 2)])
    for id in [first, second] { _ = ann.book(id, [("pump", 2)]) }

    expect not is_refused(pump_leaves("fit", job_id: first))
    expect not is_refused(pump_leaves("lost"))

    // Not even a count takes it below zero.
    expect is_refused(pump_leaves("lost"))
  })
}

test "the database doesn't let a visit fit a part that's aboard for one ahead of it" {
  with_catalog(() => {
    ann = staff_van("ann")
    (second, first) = (ann.take_job("leak"), ann.take_job("leak"))
    _ = ann.load([("pump", 3)])
    for id in [first, second] { _ = ann.book(id, [("pump", 2)]) }

    expect not is_refused(pump_leaves("fit", job_id: second))
    expect is_refused(pump_leaves("fit", job_id: second))
    expect ann.on_hand("pump") == 2
  })
}

// Records two fittings of a pump in one change, and keeps every total right, as a new route might
// that had judged both by one reading of the stock and the holds.
fn two_pumps_are_fitted(job_id: Int) -> sql.Statement {
  db.unchecked("""
    with taken as (update stock set on_hand = on_hand - 2),
      released as (update hold set held = greatest(held - 2, 0) where job_id = {job_id}),
      fitted as (
        update job set parts = jsonb_build_object('pump', coalesce((parts -> 'pump')::int, 0) + 2)
        where id = {job_id})
    insert into movement (kind, part, quantity, from_van_id, job_id, recorded_by)
    select 'fit', 'pump', 1, 1, {job_id}::bigint, 1 from generate_series(1, 2)
    """)
}

test "the database refuses a change that fits a visit's last part, and then another visit's" {
  with_catalog(() => {
    ann = staff_van("ann")
    (first, second) = (ann.take_job("leak"), ann.take_job("leak"))
    _ = ann.load([("pump", 2)])
    for id in [first, second] { _ = ann.book(id, [("pump", 1)]) }

    expect is_refused(two_pumps_are_fitted(first))
    expect ann.client.get("/jobs/{second}/return-visit").int_at("parts.pump.aboard") == 1
  })
}

// A savepoint gives its rows a transaction id of their own, but they're still the same change's.
fn are_refused_together(first: sql.Statement, rest: [sql.Statement]) -> Bool {
  with db.Pool = db.new_pool(), db.Db = test_db.of_scene() {
    db.transaction(tx => {
      tx.execute(first)
      for next in rest { tx.savepoint(nested => nested.execute(next)) }
    }) catch _ {
      return true
    }
  }

  false
}

// Each is a kind of movement, and its job. Jobs 1 and 2 have visits, and job 3 doesn't.
const takers: List<(Text, Int?)> = [("unload", none), ("fit", 1), ("fit", 2), ("fit", 3)]

test "the database lets one change take a part twice only if every visit still has its own" {
  (first, second) = (each(takers + [("lost", none)]), each(takers))
  on_hand = each(2..=4)
  with_catalog(() => {
    ann = staff_van("ann")
    ids = List.filled_by(3, _ => ann.take_job("leak"))
    _ = ann.load([("pump", on_hand + 2)])

    // Each visit has used one already, so the totals can't tell its last pump from one more.
    for id in ids[..2] {
      expect ann.book(id, [("pump", 2)]).status() == 204
      expect ann.fit(id, [("pump", 1)]).status() == 201
    }

    still_waiting = ids[..2].count(id => first.1 != id and second.1 != id)
    expect are_refused_together(pump_leaves(first.0, job_id: first.1), [
      pump_leaves(second.0, job_id: second.1),
    ]) == (on_hand - 2 < still_waiting)
  })
}

// Jobs 1 to 3 stand in line on the first of three vans, for two pumps each.
fn with_line(on_hand: Int, scene: fn()) {
  with_catalog(() => {
    fleet = [staff_van("ann"), staff_van("bo"), staff_van("cy")]
    for van in fleet { _ = van.load([("pump", on_hand)]) }
    for _ in 0..3 { _ = fleet[0].book(fleet[0].take_job("leak"), [("pump", 2)]) }
    scene()
  })
}

fn job_moves(job_id: Int, van_id: Int) -> sql.Statement {
  db.unchecked("update job set van_id = {van_id} where id = {job_id}")
}

// They go from the first van to the second, as one movement.
fn pumps_are_handed(quantity: Int) -> sql.Statement {
  db.unchecked("""
    with taken as (update stock set on_hand = on_hand - {quantity} where van_id = 1),
      given as (update stock set on_hand = on_hand + {quantity} where van_id = 2)
    insert into movement (kind, part, quantity, from_van_id, to_van_id, recorded_by)
    values ('handoff', 'pump', {quantity}, 1, 2, 1)
    """)
}

test "the database lets a job take what's aboard for it off a short van, and no more" {
  (on_hand, job_id, aboard) = each((3, 1, 2), (3, 2, 1), (3, 3, 0), (5, 2, 2), (5, 3, 1))
  with_line(on_hand, () => {
    expect are_refused_together(job_moves(job_id, 2), [pumps_are_handed(aboard + 1)])
    one_by_one = List.filled_by(aboard + 1, _ => pumps_are_handed(1))
    expect are_refused_together(job_moves(job_id, 2), one_by_one)
    if aboard > 0 {
      expect not are_refused_together(job_moves(job_id, 2), [pumps_are_handed(aboard)])
    }
  })
}

test "the database only lets a held part go the same way as its job, and in the same change" {
  with_line(1, () => {
    expect is_refused(pumps_are_handed(1))
    expect are_refused_together(job_moves(1, 3), [pumps_are_handed(1)])

    // Once a job has left without the pump, it's aboard for the next.
    expect not is_refused(job_moves(1, 3))
    expect are_refused_together(job_moves(1, 2), [pumps_are_handed(1)])
    expect not is_refused(job_moves(2, 2))
    expect is_refused(pumps_are_handed(1))
  })
}

test "the database refuses a handoff that lacks either van" {
  with_catalog(() => {
    _ = staff_van("ann").load([("pump", 2)])
    expect is_refused(pump_leaves("handoff"))
    expect is_refused(db.unchecked("""
      with given as (update stock set on_hand = on_hand + 1)
      insert into movement (kind, part, quantity, to_van_id, recorded_by)
      values ('handoff', 'pump', 1, 1, 1)
      """))
    expect not is_refused(pump_leaves("unload"))
  })
}

test "the database gives a full van no active job, and refuses nothing else for it" {
  with_catalog(() => {
    (ann, bo) = (staff_van("ann"), staff_van("bo"))
    (near, far) = (bo.take_job("leak"), bo.take_job("leak"))
    _ = bo.book(near, [("pump", 1)], from_now(12h))
    _ = bo.book(far, [("pump", 1)], from_now(12h + 1m))
    ann.limit_to(1)

    opening: sql.Statement = db.unchecked("""
      insert into job (symptom, latitude, longitude, note, van_id) values ('leak', 0, 0, '', 1)
      """)
    expect not is_refused(opening)
    expect is_refused(opening)
    expect is_refused(db.unchecked("update job set van_id = 1 where id = {near}"))
    expect not is_refused(db.unchecked("update job set van_id = 1 where id = {far}"))
    expect not is_refused(db.unchecked("delete from return_visit"))
    expect not is_refused(db.unchecked("update job set van_id = 1 where van_id = 1"))
  })
}

test "a van from before there were limits has none" {
  given: [Sql] = ["insert into van (name) values ('Van')"]
  with_old_database("alter table van add column max_jobs", given, () => {
    expect scenes.admin().get("/vans/1").json_at("max_jobs") == "null"
  })
}

test "the database ends a token that the admin was given, and stores no other for it" {
  given: [Sql] = ["update account set token_hash = sha256('token') where id = 1"]
  with_old_database("check (id <> 1 or token_hash is null)", given, () => {
    expect test_db.rows("select id from account where token_hash is not null").is_empty()
    expect is_refused(db.unchecked("update account set token_hash = sha256('token')"))
  })
}

test "a visit that's stored with a year past 9999 is still shown, and can be replaced" {
  with_catalog(() => {
    ann = staff_van("ann")
    id = ann.take_job("leak")
    _ = ann.book(id, [("pump", 1)])
    expect not is_refused(db.unchecked("update return_visit set at = '10000-01-01 22:59:59Z'"))
    expect ann.client.get("/jobs/{id}/return-visit").text_at("at") == "+010000-01-01T22:59:59.000Z"
    expect ann.book(id, [("pump", 1)]).status() == 204
  })
}
