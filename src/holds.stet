// Saves and reads the parts that return visits hold. A foreign key keeps each hold on its job's
// van, and another deletes it along with its visit. A trigger sends it to the back of the van's
// line for its part when it's added or changes vans, so a hold keeps its place by keeping its row.
import sql { Row }
import server/db { Tx }
import ./access
import ./stock { Count, Hold, Holds, Kit }

data HoldInLine is Row { part: Text, booked: Count, held: Count, ahead: Count }

pub fn of_job(edit tx: Tx, job_id: Int) -> Holds {
  rows = tx.all<HoldInLine>("""
    select part, booked, held, ahead
    from (
      select job_id, part, booked, held,
        (sum(held) over (partition by part order by place, job_id) - held)::bigint as ahead
      from {access.holds()}
      where van_id = (select van_id from {access.holds()} where job_id = {job_id} limit 1)) lines
    where job_id = {job_id} order by part
    """)

  Map.of(rows, row => (row.part, Hold { booked: row.booked, held: row.held, ahead: row.ahead }))
}

data HoldRow is Row { job_id: Int, van_id: Int, part: Text, booked: Count, held: Count }

pub fn save(edit tx: Tx, job_id: Int, van_id: Int, holds: Holds) {
  rows = holds
    .map((part, hold) => HoldRow { job_id, van_id, part, booked: hold.booked, held: hold.held })
    .filter(row => row.booked > 0)
  _ = tx.insert_all(
    access.holds(),
    rows,
    "(job_id, part) do update set booked = excluded.booked, held = excluded.held",
  )
}

// Has the job's visit hold just `parts`. It keeps its place for each of which it asks no more than
// it now holds.
pub fn book(edit tx: Tx, job_id: Int, van_id: Int, parts: Kit) {
  given_up = of_job(edit tx, job_id).filter_map((part, hold) => {
    if parts.get(part) is some(asked) and asked <= hold.held { none } else { some(part) }
  })

  tx.execute("delete from {access.holds()} where job_id = {job_id} and part = any({given_up})")
  job_holds = parts.map((part, quantity) => (part, Hold { booked: quantity, held: quantity }))
  save(edit tx, job_id, van_id, Map.of_pairs(job_holds))
}

// Releases whatever the job's return visit holds, if it has one.
pub fn end_visit(edit tx: Tx, job_id: Int) {
  tx.execute("delete from {access.return_visits()} where job_id = {job_id}")
}
