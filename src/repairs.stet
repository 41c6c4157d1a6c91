// Technicians record the parts that they fit on a job, and any that they take out again.
import error
import json { Json }
import server/db { Tx }
import server/http { Created }
import server/verbs { Verbs }
import ./access
import ./callers { Employee }
import ./catalog
import ./fields { PartList }
import ./holds
import ./jobs
import ./ledger { Transfer }
import ./movements { Recorded }
import ./stock { Hold }

pub fn add_routes(edit router: callers.Router) {
  router.change("POST /jobs/:id/fittings", fit)
  router.change("POST /jobs/:id/removals", remove)
}

data Work is Json { parts: PartList }

fn fit(caller: Employee, edit tx: Tx, id: Int, work: Work) -> Created<Recorded> {
  job = jobs.find_open(edit tx, access.jobs(caller), id)
  van_id = job.assigned_van()
  catalog.check_parts(edit tx, work.parts.keys())

  var aboard = ledger.stock_of(edit tx, van_id), fitted = job.parts.value
  var booked = holds.of_job(edit tx, id)
  aboard.fit(edit booked, work.parts) catch too_few { fail movements.not_free(too_few) }
  for part, quantity in work.parts { stock.add_to(edit fitted, part, quantity) }

  ledger.save_stock(edit tx, [(van_id, aboard)], work.parts.keys())
  jobs.save_parts(edit tx, caller, id, fitted)
  holds.save(edit tx, id, van_id, booked)
  transfer = Transfer { kind: :fit, from_van_id: van_id, job_id: id }
  Created(Recorded { movements: ledger.record(edit tx, :employee(caller), transfer, work.parts) })
}

// Puts parts back on the job's van, as when they didn't cure the fault or were recorded by mistake.
// The job then doesn't count as having needed them.
fn remove(caller: Employee, edit tx: Tx, id: Int, work: Work) -> Created<Recorded> {
  job = jobs.find_open(edit tx, access.jobs(caller), id)
  van_id = job.assigned_van()
  catalog.check_parts(edit tx, work.parts.keys())

  var aboard = ledger.stock_of(edit tx, van_id), fitted = job.parts.value
  var booked = holds.of_job(edit tx, id)
  for part, quantity in work.parts {
    stock.take_from(edit fitted, part, quantity) catch too_few {
      refusal = error.conflict("the job has {too_few.available} fitted", code: "not_fitted")
      fail catalog.about_part(refusal, part)
    }

    aboard.entry(part).take_back(edit booked.get_or_insert(part, Hold {}), quantity)
  }

  ledger.save_stock(edit tx, [(van_id, aboard)], work.parts.keys())
  jobs.save_parts(edit tx, caller, id, fitted)
  holds.save(edit tx, id, van_id, booked)
  transfer = Transfer { kind: :removal, to_van_id: van_id, job_id: id }
  Created(Recorded { movements: ledger.record(edit tx, :employee(caller), transfer, work.parts) })
}
