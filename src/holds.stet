// Saves and reads the parts that return visits hold. A foreign key keeps each hold on its job's
// van, and another deletes it along with its visit.
import sql { Row }
import server/db { Tx }
import ./access
import ./stock { Count, Hold }

data HoldRow is Row { job_id: Int, van_id: Int, part: Text, booked: Count, held: Count }

pub fn of_job(edit tx: Tx, job_id: Int) -> Map<Text, Hold> {
  rows = tx.all<HoldRow>("select * from {access.holds()} where job_id = {job_id} order by part")
  Map.of(rows, row => (row.part, Hold { booked: row.booked, held: row.held }))
}

pub fn save(edit tx: Tx, job_id: Int, van_id: Int, holds: Map<Text, Hold>) {
  rows = holds
    .map((part, hold) => HoldRow { job_id, van_id, part, booked: hold.booked, held: hold.held })
    .filter(row => row.booked > 0)
  _ = tx.insert_all(access.holds(), rows, "(job_id, part) do update set held = excluded.held")
}

// Frees whatever the job's return visit holds, if it has one.
pub fn end_visit(edit tx: Tx, job_id: Int) {
  tx.execute("delete from {access.return_visits()} where job_id = {job_id}")
}
