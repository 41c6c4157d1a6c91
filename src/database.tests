// No route should ever break these rules, so the tests write to the database themselves.
import keys
import sql
import server/scenarios
import server/test_db
import ./scenes { staff_van, test_keys, with_catalog }

with scenarios
with Keys, keys.KeyChecks = test_keys()

fn is_refused(statement: sql.Statement) -> Bool {
  with db.Pool = db.new_pool(), db.Db = test_db.of_scene() {
    _ = db.execute(statement) catch _ { return true }
  }

  false
}

test "the database keeps stock equal to the movements, which are final" {
  with_catalog(() => {
    _ = staff_van("ann").load([("pump", 2)])
    expect not is_refused(db.unchecked("update stock set on_hand = 2"))
    expect is_refused(db.unchecked("update stock set on_hand = 3"))
    expect is_refused(db.unchecked("delete from stock"))
    expect is_refused(db.unchecked("update movement set recorded_by = 1"))
    expect is_refused(
      db.unchecked("with gone as (delete from movement) update stock set on_hand = 0")
    )
    expect is_refused(db.unchecked("""
      insert into movement (kind, part, quantity, to_van_id, recorded_by)
      values ('load', 'pump', 1, 1, 1)
      """))
  })
}

test "the database keeps a job's parts equal to its movements, and the job as it ended" {
  with_catalog(() => {
    ann = staff_van("ann")
    id = ann.take_job("leak")
    expect not is_refused(db.unchecked("update job set note = 'Side door'"))
    expect is_refused(db.unchecked("update job set parts = jsonb_build_object('pump', 1)"))
    _ = ann.close(id)
    expect is_refused(db.unchecked("update job set status = 'open', ended_at = null"))
    expect is_refused(db.unchecked("delete from job"))
  })
}

test "the database doesn't let a job end while it holds parts" {
  with_catalog(() => {
    ann = staff_van("ann")
    _ = ann.book(ann.take_job("leak"), [("pump", 1)])
    expect is_refused(db.unchecked("update job set status = 'closed', ended_at = now()"))
    expect not is_refused(db.unchecked("delete from return_visit"))
    expect not is_refused(db.unchecked("update job set status = 'closed', ended_at = now()"))
  })
}
