// The parts that the company uses, and the symptoms that customers report. Other routes only take
// codes that are listed here, so that a misspelling can't split a part's stock or a symptom's
// history in two.
import error
import json { Json }
import sql { Row }
import server/db { Page, Tx }
import server/verbs { Verbs }
import ./access
import ./callers { Employee, Manager }
import ./fields { Code, Name, Paging }

pub fn add_routes(edit router: callers.Router) {
  router.read("GET /parts", list_parts)
  router.change("PUT /parts/:code", name_part)
  router.read("GET /symptoms", list_symptoms)
  router.change("PUT /symptoms/:code", name_symptom)
}

data Entry is Json, Row { code: Text, name: Text }
data Naming is Json { name: Name }

fn list_parts(_: Employee, paging: Paging) -> Page<Entry> {
  db.page<Entry>(access.parts(), "code", paging.page())
}

fn name_part(manager: Manager, edit tx: Tx, code: Code, naming: Naming) {
  tx.execute("""
    insert into {access.managed_parts(manager)} (code, name) values ({code}, {naming.name})
    on conflict (code) do update set name = excluded.name
    """)
}

// Refuses a request whose `parts` field has a code that isn't in the catalog.
pub fn check_parts(edit tx: Tx, codes: [Text]) {
  known = Set.of(tx.all<Text>("select code from {access.parts()} where code = any({codes})"))
  if codes.first_where(code => not known.has(code)) is some(code) {
    fail about_part(error.bad_request("isn't in the catalog", code: "unknown_part"), code)
  }
}

pub fn about_part(take refusal: error.Error, code: Str) -> error.Error {
  error.with_field(refusal, "parts.{code}", logged_as: "parts")
}

fn list_symptoms(_: Employee, paging: Paging) -> Page<Entry> {
  db.page<Entry>(access.symptoms(), "code", paging.page())
}

fn name_symptom(manager: Manager, edit tx: Tx, code: Code, naming: Naming) {
  tx.execute("""
    insert into {access.managed_symptoms(manager)} (code, name) values ({code}, {naming.name})
    on conflict (code) do update set name = excluded.name
    """)
}

pub fn has_symptom(edit tx: Tx, code: Str) -> Bool {
  tx.one<Text>("select code from {access.symptoms()} where code = {code}") is not none
}

pub fn check_symptom(edit tx: Tx, code: Str) {
  if not has_symptom(edit tx, code) {
    fail error.with_field(error.bad_request("isn't in the catalog"), "symptom")
  }
}
