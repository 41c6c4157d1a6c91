// The vans, who drives each, and where it is.
import error
import json { Json }
import sql { Row }
import server/db { Page, Tx }
import server/http { Created }
import server/row
import server/verbs { Verbs }
import ./access
import ./callers { Employee, Office }
import ./fields { Added, Name, Paging }
import ./places { Position }

pub fn add_routes(edit router: callers.Router) {
  router.read("GET /vans", list_vans)
  router.query("GET /vans/:id", show_van)
  router.change("POST /vans", add_van)
  router.change("PUT /vans/:id", replace_van)
  router.change("PUT /vans/:id/position", report_position)
  router.change("PUT /vans/:id/duty", set_duty)
  router.change("PUT /vans/:id/limit", set_limit)
}

// A van is full once it has this many active jobs.
pub type MaxJobs = Int where 1 <= it <= 100

data Van is Row {
  id: Int,
  name: Text,
  technician_id: Int?,
  on_duty: Bool,
  latitude: F64?,
  longitude: F64?,
  located_at: Moment?,
  max_jobs: MaxJobs?,
}

Van is Json { writes_null = true }

fn list_vans(caller: Employee, paging: Paging) -> Page<Van> {
  db.page<Van>(access.vans(caller), "id", paging.page())
}

fn show_van(caller: Employee, edit tx: Tx, id: Int) -> Van {
  error.found(tx.find<Van>(access.vans(caller), id))
}

pub data WorkingVan is Row {
  id: Int,
  name: Text,
  technician_id: Int,
  position: Position,
  located_at: Moment,
  max_jobs: MaxJobs?,
}

// The vans that could be sent somewhere now if they have room, oldest first.
pub fn working(edit tx: Tx, office: Office) -> List<WorkingVan> {
  tx.all<WorkingVan>("""
    select * from {access.managed_vans(office)}
    where on_duty and technician_id is not null
      and latitude is not null and longitude is not null and located_at is not null
    order by id
    """)
}

// Fails with 404 unless the caller may see and act for this van.
pub fn check_reach(edit tx: Tx, caller: Employee, id: Int) {
  _ = error.found(tx.one<Int>("select id from {access.vans(caller)} where id = {id}"))
}

pub fn limit_of(edit tx: Tx, office: Office, id: Int) -> MaxJobs? {
  error.found(tx.find<Van>(access.managed_vans(office), id)).max_jobs
}

data Details is Json { name: Name, technician_id: Int? = none }

fn add_van(office: Office, edit tx: Tx, new: Details) -> Created<Added> {
  check_technician(edit tx, office, new.technician_id)
  Created(row.required(tx.execute_one<Added>("""
    insert into {access.managed_vans(office)} (name, technician_id)
    values ({new.name}, {new.technician_id})
    returning *
    """)))
}

fn replace_van(office: Office, edit tx: Tx, id: Int, new: Details) {
  check_technician(edit tx, office, new.technician_id)
  tx.must_change("""
    update {access.managed_vans(office)} set name = {new.name}, technician_id = {new.technician_id}
    where id = {id}
    """)
}

// A unique key refuses a technician who already has another van.
fn check_technician(edit tx: Tx, office: Office, technician_id: Int?) {
  id = technician_id else return
  found =
    tx.one<Int>("select id from {access.accounts(office)} where id = {id} and role = 'technician'")
  _ = error.check_field("technician_id", found, "isn't a technician's account")
}

fn report_position(caller: Employee, edit tx: Tx, id: Int, position: Position) {
  tx.must_change("""
    update {access.vans(caller)}
    set latitude = {position.latitude}, longitude = {position.longitude}, located_at = now()
    where id = {id}
    """)
}

data Duty is Json { on_duty: Bool }

fn set_duty(caller: Employee, edit tx: Tx, id: Int, duty: Duty) {
  tx.must_change("update {access.vans(caller)} set on_duty = {duty.on_duty} where id = {id}")
}

// The field has to be sent, and null means no limit.
data Limit is Json { max_jobs: MaxJobs?? }

fn set_limit(office: Office, edit tx: Tx, id: Int, limit: Limit) {
  max_jobs = error.check_field("max_jobs", limit.max_jobs, "is needed")
  tx.must_change("update {access.managed_vans(office)} set max_jobs = {max_jobs} where id = {id}")
}
