// The open jobs that a van already has, and whether it has room for another.
import error
import sql { Row }
import server/db { Tx }
import server/row
import ./access { Office }
import ./vans { MaxJobs }

// A job isn't active while its return visit is further ahead than this.
const active_within = 12h

data OpenJobRow is Row { id: Int, van_id: Int?, is_active: Bool }

fn open_jobs(office: Office) -> sql.Rows<OpenJobRow> {
  """
    select id, van_id, coalesce(at <= now() + {active_within}, true) as is_active
    from {access.managed_jobs(office)} left join {access.return_visits()} on job_id = id
    where status = 'open'
    """
}

pub fn is_active(edit tx: Tx, office: Office, job_id: Int) -> Bool {
  row.required(tx.one<Bool>("select is_active from {open_jobs(office)} where id = {job_id}"))
}

// Fails with 409 if the van is full. Counting its jobs makes two changes that add one conflict, so
// a van with no limit isn't counted.
pub fn check_room(edit tx: Tx, office: Office, van_id: Int) {
  max_jobs = vans.limit_of(edit tx, office, van_id) else return
  active_jobs = row.required(
    tx.one<Int>("select count(*) from {open_jobs(office)} where van_id = {van_id} and is_active")
  )

  if active_jobs >= max_jobs { fail error.conflict("the van is full", code: "van_full") }
}
