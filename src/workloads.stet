// The open jobs that a van already has, the parts that they're expected to use, and whether it has
// room for another.
import error
import json { Json }
import sql { Row }
import server/db { Tx }
import server/row
import server/verbs { Verbs }
import ./access
import ./callers { Office }
import ./history
import ./ledger
import ./pickups
import ./scores { Combination }
import ./stock { Kit, Stock, amount_in }
import ./surpluses { Surplus }
import ./vans

pub fn add_routes(edit router: callers.Router) {
  router.query("GET /vans/:id/workload", show_workload)
}

// The jobs of one symptom share their `expects`.
pub data OpenJob { id: Int, is_active: Bool, expects: Frozen<Kit> }

// One van's open jobs, by id.
pub data Workload { jobs: List<OpenJob> = [] }

pub fn Workload.active_jobs(self) -> Int { @jobs.count(job => job.is_active) }

pub spec fn Workload.expected(self, part: Str) -> Int {
  @jobs.sum(job => amount_in(job.expects.value, part))
}

// The van has all of `parts`, besides what's held and what its own jobs expect.
pub spec fn Workload.leaves_spare(self, stock: Stock, parts: Kit) -> Bool {
  every part, quantity in parts {
    stock.level(part).on_hand >= stock.level(part).held + @expected(part) + quantity
  }
}

// What's left of the van's stock, once all that its jobs expect is set aside.
pub fn Workload.surplus_of(self, stock: Stock) -> Surplus {
  claim every part: Text {
    result.of(part) == stock.level(part).on_hand - stock.level(part).held - @expected(part)
  }

  var surplus = Surplus(stock)
  for job in @jobs { surplus.set_aside(job.expects.value) }

  surplus
}

// The score that a suggestion promises is the one that the van gets once its real stock has
// received the parts, and its jobs are counted afresh. `pickups.promise_is_score_of_sum` is the
// half of that which is about surpluses alone.
pub proof fn promise_outlasts_expectations(
  workload: Workload,
  before: Stock,
  picked_up: Kit,
  after: Stock,
  past: [Combination],
) {
  require every part: Text {
    after.level(part).on_hand == before.level(part).on_hand + amount_in(picked_up, part)
      and after.level(part).held == before.level(part).held
  }

  claim pickups.jobs_credited_after(workload.surplus_of(before), picked_up, past)
    == scores.jobs_credited(workload.surplus_of(after), past)
}

// A job isn't active while its return visit is further ahead than this. The database's check_room
// has the same time.
const active_within = 12h

// A job is unstarted while it has no return visit and no part fitted.
data OpenJobRow is Row { id: Int, van_id: Int, symptom: Text, is_active: Bool, is_unstarted: Bool }

fn open_jobs(office: Office) -> sql.Rows<OpenJobRow> {
  """
    select id, van_id, symptom, coalesce(at <= now() + {active_within}, true) as is_active,
      at is null and parts = '\{}' as is_unstarted
    from {access.managed_jobs(office)} left join {access.return_visits()} on job_id = id
    where status = 'open'
    """
}

// A van is left out if it has no open jobs.
pub fn of_vans(edit tx: Tx, office: Office, van_ids: [Int]) -> Map<Int, Workload> {
  rows = tx.all<OpenJobRow>(
    "select * from {open_jobs(office)} where van_id = any({van_ids}) order by id"
  )
  symptoms = Set.of(rows.filter(job => job.is_unstarted).map(job => job.symptom))
  usual = history.usual_parts(edit tx, office, symptoms.keys())

  nothing: Frozen<Kit> = Frozen.of(Map())
  var workloads = Map<Int, Workload>()
  for job in rows {
    expects = if job.is_unstarted { usual.get(job.symptom) else nothing } else { nothing }
    edit workload = workloads.get_or_insert(job.van_id, Workload {})
    workload.jobs.push(OpenJob { id: job.id, is_active: job.is_active, expects })
  }

  workloads
}

data JobView is Json { id: Int, expects: Frozen<Kit> }
data WorkloadView is Json { active_jobs: Int, jobs: List<JobView>, to_load: Kit }

fn show_workload(office: Office, edit tx: Tx, id: Int) -> WorkloadView {
  if not access.van_exists(edit tx, id) { fail error.not_found() }

  workload = of_vans(edit tx, office, [id]).get(id) else Workload {}
  to_load = workload.surplus_of(ledger.stock_of(edit tx, id)).shortfall()
  WorkloadView {
    active_jobs: workload.active_jobs(),
    jobs: workload.jobs.map(job => JobView { id: job.id, expects: job.expects }),
    to_load: Map.of_pairs(to_load.map((part, quantity) => (part, quantity)).sorted()),
  }
}

pub fn is_active(edit tx: Tx, office: Office, job_id: Int) -> Bool {
  row.required(tx.one<Bool>("select is_active from {open_jobs(office)} where id = {job_id}"))
}

// Fails with 409 if the van is full. Counting its jobs makes two changes that add one conflict, so
// a van with no limit isn't counted.
pub fn check_room(edit tx: Tx, office: Office, van_id: Int) {
  max_jobs = vans.limit_of(edit tx, office, van_id) else return
  active_jobs = row.required(
    tx.one<Int>("select count(*) from {open_jobs(office)} where van_id = {van_id} and is_active")
  )

  if active_jobs >= max_jobs { fail error.conflict("the van is full", code: "van_full") }
}
