// Technicians record the parts that they fit on a job, and any that they take out again.
import error
import json { Json }
import server/db { Tx }
import server/http { Created }
import server/verbs { Verbs }
import ./access
import ./callers { Employee }
import ./catalog
import ./fields { PartList }
import ./holds
import ./jobs
import ./ledger { Transfer }
import ./movements { Recorded }
import ./stock { Hold, Holds, Kit, Stock }

pub fn add_routes(edit router: callers.Router) {
  router.change("POST /jobs/:id/fittings", fit)
  router.change("POST /jobs/:id/removals", remove)
}

data Work is Json { parts: PartList }

// All that a fitting or a removal changes. `fitted` has the parts that are on the job.
data Repair { job_id: Int, van_id: Int, van_stock: Stock, job_holds: Holds, fitted: Kit }

// Checks the job, its van and the parts, in that order.
fn begin_repair(edit tx: Tx, caller: Employee, job_id: Int, parts: Kit) -> Repair {
  job = jobs.find_open(edit tx, access.jobs(caller), job_id)
  van_id = job.assigned_van()
  catalog.check_parts(edit tx, parts.keys())

  van_stock = ledger.stock_of(edit tx, van_id)
  job_holds = holds.of_job(edit tx, job_id)
  Repair { job_id, van_id, van_stock, job_holds, fitted: job.parts.value }
}

// Like sending a job, this locks the stock, the job and then its holds, so the two can't deadlock.
fn save_repair(
  edit tx: Tx,
  caller: Employee,
  transfer: Transfer,
  parts: Kit,
  take repair: Repair,
) -> Created<Recorded> {
  ledger.save_stock(edit tx, [(repair.van_id, take repair.van_stock)], parts.keys())
  jobs.save_parts(edit tx, caller, repair.job_id, repair.fitted)
  holds.save(edit tx, repair.job_id, repair.van_id, repair.job_holds)
  Created(Recorded { movements: ledger.record(edit tx, :employee(caller), transfer, parts) })
}

fn fit(caller: Employee, edit tx: Tx, id: Int, work: Work) -> Created<Recorded> {
  var repair = begin_repair(edit tx, caller, id, work.parts)
  repair.van_stock.fit(edit repair.job_holds, work.parts) catch too_few {
    fail movements.not_free(too_few)
  }

  for part, quantity in work.parts { stock.add_to(edit repair.fitted, part, quantity) }

  transfer = Transfer { kind: :fit, from_van_id: repair.van_id, job_id: id }
  save_repair(edit tx, caller, transfer, work.parts, repair)
}

// Puts parts back on the job's van, as when they didn't cure the fault or were recorded by mistake.
// The job then doesn't count as having needed them.
fn remove(caller: Employee, edit tx: Tx, id: Int, work: Work) -> Created<Recorded> {
  var repair = begin_repair(edit tx, caller, id, work.parts)
  for part, quantity in work.parts {
    stock.take_from(edit repair.fitted, part, quantity) catch too_few {
      refusal = error.conflict("the job has {too_few.available} fitted", code: "not_fitted")
      fail catalog.about_part(refusal, part)
    }

    edit hold = repair.job_holds.get_or_insert(part, Hold {})
    repair.van_stock.entry(part).take_back(edit hold, quantity)
  }

  transfer = Transfer { kind: :removal, to_van_id: repair.van_id, job_id: id }
  save_repair(edit tx, caller, transfer, work.parts, repair)
}
