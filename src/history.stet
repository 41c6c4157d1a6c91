// The combinations of parts that each symptom's closed jobs really needed.
import error
import json { Json }
import sql { Row }
import server/db { Page, Tx }
import server/verbs { Verbs }
import ./access
import ./callers { Office }
import ./catalog
import ./fields { Code, Paging }
import ./scores { Combination }
import ./stock { Kit, Quantity }

pub fn add_routes(edit router: callers.Router) {
  router.query("GET /symptoms/:code/combinations", list_combinations)
}

data Tally is Json, Row { parts: json.AsText<Kit>, jobs: Quantity, latest_job_id: Int }

fn tallies(office: Office, symptom: Str) -> sql.Rows<Tally> {
  """
    select parts, count(*) as jobs, max(id) as latest_job_id from {access.managed_jobs(office)}
    where symptom = {symptom} and status = 'closed' group by parts
    """
}

// The commonest come first.
pub fn of_symptom(edit tx: Tx, office: Office, symptom: Str) -> List<Combination> {
  tx.all<Tally>("select * from {tallies(office, symptom)} order by jobs desc, latest_job_id desc")
    .map(tally => Combination { parts: tally.parts.value, jobs: tally.jobs })
}

data Usual is Row { symptom: Text, parts: json.AsText<Kit> }

// Each symptom's commonest combination that has any parts. A symptom is left out if it has no
// closed jobs, or more than half of them used no parts.
pub fn usual_parts(edit tx: Tx, office: Office, symptoms: [Text]) -> Map<Text, Frozen<Kit>> {
  closed = access.managed_jobs(office).where("status = 'closed'")

  // The greatest pair has the winner's latest job, which spares sorting every combination.
  rows = tx.all<Usual>("""
    select symptom, parts from {closed} where id in (
      select (max(array[jobs, latest_job_id]) filter (where has_parts))[2]
      from (
        select symptom, parts <> '\{}' as has_parts, count(*) as jobs, max(id) as latest_job_id
        from {closed} where symptom = any({symptoms}) group by symptom, parts) tally
      group by symptom having 2 * sum(jobs) filter (where has_parts) >= sum(jobs))
    """)

  Map.of(rows, row => (row.symptom, Frozen.of(row.parts.value)))
}

fn list_combinations(office: Office, edit tx: Tx, code: Code, paging: Paging) -> Page<Tally> {
  if not catalog.has_symptom(edit tx, code) { fail error.not_found() }
  tx.page<Tally>(tallies(office, code), "jobs desc, latest_job_id desc", paging.page())
}
