// A job that needs a second visit books the parts for it, which are then held on the job's van.
import error
import json { Json }
import time
import server/db { Tx }
import server/verbs { Verbs }
import ./access
import ./callers { Employee }
import ./catalog
import ./fields { PartList }
import ./holds
import ./jobs { Job }
import ./ledger

pub fn add_routes(edit router: callers.Router) {
  router.query("GET /jobs/:id/return-visit", show_visit)
  router.change("PUT /jobs/:id/return-visit", book_visit)
  router.change("DELETE /jobs/:id/return-visit", cancel_visit)
}

data HoldView is Json { booked: Int, held: Int, aboard: Int }
data Visit is Json { at: Moment, parts: Map<Text, HoldView> }

fn show_visit(caller: Employee, edit tx: Tx, id: Int) -> Visit {
  job = error.found(tx.find<Job>(access.jobs(caller), id))
  at = error.found(tx.one<Moment>("select at from {access.return_visits()} where job_id = {id}"))
  van_stock = ledger.stock_of(edit tx, job.assigned_van())
  parts = holds.of_job(edit tx, id).map((part, hold) => {
    aboard = van_stock.level(part).aboard(hold)
    (part, HoldView { booked: hold.booked, held: hold.held, aboard })
  })

  Visit { at, parts: Map.of_pairs(parts) }
}

// RFC 3339 can show no other times in UTC.
const earliest: Moment = time.parse("0000-01-01T00:00:00Z") else panic("it's RFC 3339")
const latest: Moment = time.parse("9999-12-31T23:59:59.999999Z") else panic("it's RFC 3339")

type VisitTime = Moment where earliest <= it <= latest, "must be in the years 0000 to 9999, in UTC"

// `parts` are those that are still to be fitted.
data Booking is Json { at: VisitTime, parts: PartList }

// A job has one return visit at a time, so this replaces any that it has.
fn book_visit(caller: Employee, edit tx: Tx, id: Int, booking: Booking) {
  van_id = jobs.find_open(edit tx, access.jobs(caller), id).assigned_van()
  catalog.check_parts(edit tx, booking.parts.keys())

  tx.execute("""
    insert into {access.return_visits()} (job_id, at) values ({id}, {booking.at})
    on conflict (job_id) do update set at = excluded.at
    """)

  holds.book(edit tx, id, van_id, booking.parts)
}

fn cancel_visit(caller: Employee, edit tx: Tx, id: Int) {
  _ = jobs.find_open(edit tx, access.jobs(caller), id)
  tx.must_change("delete from {access.return_visits()} where job_id = {id}")
}
