// A job is opened for a call and given to a van. It ends by being closed, if the repair was made,
// or canceled. Only closed jobs say what a symptom needs.
import error
import json { Json }
import sql { Row }
import server/db { Page, Tx }
import server/http { Created }
import server/row
import server/verbs { Verbs }
import ./access
import ./callers { Employee, Office }
import ./catalog
import ./fields { Added, Code, Paging }
import ./holds
import ./ledger { Transfer }
import ./places { Latitude, Longitude }
import ./stock { Kit, ShortOf }
import ./workloads

pub fn add_routes(edit router: callers.Router) {
  router.read("GET /jobs", list_jobs)
  router.query("GET /jobs/:id", show_job)
  router.change("POST /jobs", open_job)
  router.change("PUT /jobs/:id/van", assign)
  router.change("POST /jobs/:id/close", close)
  router.change("POST /jobs/:id/cancel", cancel)
}

pub type Status = open | closed | canceled
pub Status is Json
pub Status is Row

pub data Job is Row {
  id: Int,
  symptom: Text,
  latitude: F64,
  longitude: F64,
  note: Text,
  van_id: Int?,
  status: Status,
  parts: json.AsText<Kit>,  // Those that have been fitted, and not taken out again.
  opened_at: Moment,
  ended_at: Moment?,
}

Job is Json { writes_null = true }

data Filter is http.Query { status: Status? = none, van_id: Int? = none }

fn list_jobs(caller: Employee, filter: Filter, paging: Paging) -> Page<Job> {
  var rows = access.jobs(caller)
  if filter.status is some(status) { rows = rows.where("status = {status}") }
  if filter.van_id is some(van_id) { rows = rows.where("van_id = {van_id}") }
  db.page<Job>(rows, "id desc", paging.page())
}

fn show_job(caller: Employee, edit tx: Tx, id: Int) -> Job {
  error.found(tx.find<Job>(access.jobs(caller), id))
}

// Finds a job among the caller's, for a change that only an open one allows.
pub fn find_open(edit tx: Tx, rows: sql.Writable<access.Jobs, sql.Everyone>, id: Int) -> Job {
  job = error.found(tx.find<Job>(rows, id))
  if job.status != :open {
    fail error.conflict("the job is {job.status}", code: "job_ended")
  }

  job
}

pub fn Job.assigned_van(self) -> Int {
  @van_id else fail error.conflict("the job has no van yet", code: "no_van")
}

// The database refuses the commit unless these agree with the job's movements.
pub fn save_parts(edit tx: Tx, caller: Employee, id: Int, parts: Kit) {
  tx.must_change("update {access.jobs(caller)} set parts = {json.AsText(parts)} where id = {id}")
}

fn check_van(edit tx: Tx, van_id: Int) {
  if not access.van_exists(edit tx, van_id) {
    fail error.with_field(error.bad_request("isn't a van"), "van_id")
  }
}

type Note = Text where it.char_count() <= 2000

data Call is Json {
  symptom: Code,
  latitude: Latitude,
  longitude: Longitude,
  note: Note = "",
  van_id: Int? = none,
}

fn open_job(office: Office, edit tx: Tx, call: Call) -> Created<Added> {
  catalog.check_symptom(edit tx, call.symptom)
  if call.van_id is some(van_id) {
    check_van(edit tx, van_id)
    workloads.check_room(edit tx, office, van_id)
  }

  Created(row.required(tx.execute_one<Added>("""
    insert into {access.managed_jobs(office)} (symptom, latitude, longitude, note, van_id)
    values ({call.symptom}, {call.latitude}, {call.longitude}, {call.note}, {call.van_id})
    returning *
    """)))
}

data Assignment is Json { van_id: Int, with_parts: Bool = false }

fn assign(office: Office, edit tx: Tx, id: Int, assignment: Assignment) {
  job = find_open(edit tx, access.managed_jobs(office), id)
  check_van(edit tx, assignment.van_id)
  if job.van_id != assignment.van_id and workloads.is_active(edit tx, office, id) {
    workloads.check_room(edit tx, office, assignment.van_id)
  }

  if assignment.with_parts and job.van_id is some(van_id) and van_id != assignment.van_id {
    send(edit tx, office, id, van_id, assignment.van_id)
  } else {
    set_van(edit tx, office, id, assignment.van_id)
  }
}

fn set_van(edit tx: Tx, office: Office, id: Int, van_id: Int) {
  tx.must_change("update {access.managed_jobs(office)} set van_id = {van_id} where id = {id}")
}

// Moves a job, and hands over what's aboard for its return visit.
fn send(edit tx: Tx, office: Office, id: Int, from_van_id: Int, to_van_id: Int) {
  // The visit's share is read while it's still in the old van's lines.
  claim before holds.of_job(_, _) { set_van never called }

  // A change that fails is rolled back, so both move or neither does.
  claim if succeeds { set_van returned _ and ledger.record returned _ }

  var giver = ledger.stock_of(edit tx, from_van_id), taker = ledger.stock_of(edit tx, to_van_id)
  parts = giver.send(edit taker, holds.of_job(edit tx, id)) catch ShortOf(short) {
    refusal = error.conflict("the van is already short of it", code: "van_short")
    fail catalog.about_part(refusal, short.part)
  }

  // Like a fitting, this locks the stock, the job and then its holds, so the two can't deadlock.
  ledger.save_stock(edit tx, [(from_van_id, giver), (to_van_id, taker)], parts.keys())
  set_van(edit tx, office, id, to_van_id)
  transfer = Transfer { kind: :handoff, from_van_id, to_van_id }
  _ = ledger.record(edit tx, :office(office), transfer, parts)
}

// A job that no van went to would pass for one that needed no parts, so it can only be canceled.
fn close(caller: Employee, edit tx: Tx, id: Int) {
  rows = access.jobs(caller)
  _ = find_open(edit tx, rows, id).assigned_van()
  end(edit tx, rows, id, :closed)
}

fn cancel(office: Office, edit tx: Tx, id: Int) {
  rows = access.managed_jobs(office)
  _ = find_open(edit tx, rows, id)
  end(edit tx, rows, id, :canceled)
}

fn end(edit tx: Tx, rows: sql.Writable<access.Jobs, sql.Everyone>, id: Int, status: Status) {
  holds.end_visit(edit tx, id)
  tx.must_change("update {rows} set status = {status}, ended_at = now() where id = {id}")
}
