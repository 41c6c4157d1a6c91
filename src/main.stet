// Tracks the parts on each repair van, and ranks the vans for a new call. Any number of copies can
// share the database. NOTES.md lists the rules that must always hold.

import cores
import keys
import settings
import system
import server/config
import server/db { Db }
import server/http
import ./access
import ./accounts
import ./callers { Role }
import ./catalog
import ./database
import ./depots
import ./history
import ./holds
import ./jobs
import ./ledger
import ./movements
import ./ranking
import ./refusals { Refusals }
import ./repairs
import ./return_visits
import ./stock
import ./tokens
import ./vans
import ./workloads

// These claims cover every route, including any that's added later. Only `ledger.record` writes a
// movement, and the database doesn't let a van's stock change without one.
claim never uses access.new_movements except [ledger.record]

// It's a handoff from the van where one of the caller's open jobs was, to where it has been moved.
spec fn goes_with_job(transfer: ledger.Transfer, job_id: Int) -> Bool {
  transfer.kind == :handoff
    and any jobs.find_open(_, _, id) returned job {
      id == job_id and job.van_id == transfer.acting_van()
    }
    and any jobs.set_van(_, _, id, van_id) returned _ {
      id == job_id and transfer.to_van_id == van_id
    }
}

// A part only leaves a van if the same transaction found it free, or aboard for the job that
// it's fitted on or sent with. A count is let off, since it records what's already gone. Each call
// is judged alone, so it's the database that stops two from taking the same part.
claim before ledger.record(_, _, transfer, parts) inside db.change {
  if transfer.from_van_id is some(van_id) and transfer.kind != :lost {
    any ledger.stock_of(_, id) returned van_stock {
      id == van_id
        and if transfer.kind == :fit {
          any holds.of_job(_, job_id) returned job_holds {
            transfer.job_id == job_id and stock.are_free_or_aboard(van_stock, job_holds, parts)
          }
        } else {
          stock.are_free(van_stock, parts) or any holds.of_job(_, job_id) returned job_holds {
            goes_with_job(transfer, job_id)
              and stock.are_just_those_aboard(van_stock, job_holds, parts)
          }
        }
    }
  }
}

// A movement is for a van that the same transaction found among the caller's, or it goes with one
// of their jobs. One that's for a job is on that job's van, and the job is the caller's and is
// still open.
claim before ledger.record(_, _, transfer, _) inside db.change {
  if transfer.job_id is some(job_id) {
    any jobs.find_open(_, _, id) returned job {
      id == job_id and job.status == :open and job.van_id == transfer.acting_van()
    }
  } else {
    any vans.check_reach(_, _, id) returned _ { transfer.acting_van() == id }
      or any jobs.set_van(_, _, id, _) returned _ { goes_with_job(transfer, id) }
  }
}

// Only the office records a count.
claim before ledger.record(_, actor, transfer, _) {
  if transfer.kind is :found | :lost and actor is :employee(caller) { caller.staff is not none }
}

fn add_routes(edit router: callers.Router) {
  catalog.add_routes(edit router)
  accounts.add_routes(edit router)
  vans.add_routes(edit router)
  depots.add_routes(edit router)
  movements.add_routes(edit router)
  jobs.add_routes(edit router)
  repairs.add_routes(edit router)
  return_visits.add_routes(edit router)
  history.add_routes(edit router)
  workloads.add_routes(edit router)
  ranking.add_routes(edit router)
  router.health("/healthz", () => true)
}

// HOSTS lists the names that the server answers to, and DATABASE_URL names the database.
fn main() {
  system.private_file_modes()  // so that this machine's other users can't read what it saves
  host = settings.host("HOST") else "127.0.0.1"
  port = settings.port("PORT") else 8080
  admin_token = Keys.get("ADMIN_TOKEN") else fail config.invalid("ADMIN_TOKEN", "it isn't set")
  if not keys.has_min_size(admin_token, 16) {
    fail config.invalid("ADMIN_TOKEN", "it's under 16 bytes, so it could be guessed")
  }

  http_config = http.Config { max_body: 65_536, staff_role: Int(Role.dispatcher) }

  // Check the settings first, since a migration can't be undone.
  http_config.validate(host)

  // Transactions behave as if they ran one at a time, across all copies of the server. So what a
  // handler has checked is still true when it commits.
  var opened = db.open_from_settings(db.all_serializable())
  opened.migrate<database.Migrations>()

  cores.each(config.core_count(port), _ => {
    with Db = opened {
      http.serve(
        host,
        port,
        http_config,
        request => tokens.sign_in(request, admin_token),
        http.json_errors,
        add_routes,
        order: Refusals {},
      )
    }
  })
}
