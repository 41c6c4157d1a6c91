// Who is calling, and which rows they may reach. A statement takes each table from one of these
// functions, which asks for the caller if not everyone may reach all of its rows.

import json { Json }
import keys
import sql { Row }
import server/auth
import server/db { Tx }
import server/http
import server/row_ids
import server/tables
import server/verbs

// ## Callers

// In order of rank, since the library knows a role by its number.
pub type Role = technician | dispatcher | manager
pub Role is Json
pub Role is Row

// A type's parameter has to be a plain number.
const manager_rank = 2
claim manager_rank == Int(Role.manager)

// Anyone who's signed in. Its `staff` is none for a technician.
pub type Employee = http.MaybeStaff<Text>

// A dispatcher or a manager.
pub type Office = http.Staff<Text>

pub type Manager = verbs.HasRole<Text, manager_rank>

// A migration adds this account, which is a manager's.
pub const admin_id = 1

data TokenOwner is Row { id: Int, role: Role }

// The admin's token is a setting. Every other is stored, as its hash.
pub fn sign_in(request: http.SignInRequest, admin_token: keys.Key) -> auth.SignIn<Text> {
  proof = auth.verify_key("ADMIN_TOKEN", request.bearer(), admin_token) catch e {
    return auth.key_unavailable(e)
  }

  if proof is not none {
    return auth.by_proof_lookup(proof, _ => :found("{admin_id}", manager_rank))
  }

  auth.by_hash(request.bearer(), hash => {
    owner = Accounts.whole().find_by_token<TokenOwner>("token_hash", hash) else return :unknown
    :found("{owner.id}", Int(owner.role))
  })
}

// Either kind of caller, since only the library can make an Employee.
pub type Actor = employee(Employee) | office(Office)

pub fn account_id(actor: Actor) -> Int {
  id = match actor {
    :employee(employee) => employee.caller.id
    :office(office) => office.id
  }

  id.to_int() else panic("sign_in only returns accounts' ids")
}

// ## Accounts

pub type Accounts {}

Accounts is tables.Shared {
  name = "account"
  fixed = ["role"]
}

pub fn accounts(_: Office) -> sql.Rows<Accounts> { Accounts.rows().read_only() }
pub fn managed_accounts(_: Manager) -> sql.Writable<Accounts, sql.Everyone> { Accounts.rows() }

// ## The catalog

pub type Parts {}
Parts is tables.Shared { name = "part" }

pub fn parts() -> sql.Rows<Parts> { Parts.rows().read_only() }
pub fn managed_parts(_: Manager) -> sql.Writable<Parts, sql.Everyone> { Parts.rows() }

pub type Symptoms {}
Symptoms is tables.Shared { name = "symptom" }

pub fn symptoms() -> sql.Rows<Symptoms> { Symptoms.rows().read_only() }
pub fn managed_symptoms(_: Manager) -> sql.Writable<Symptoms, sql.Everyone> { Symptoms.rows() }

pub type Depots {}
Depots is tables.Shared { name = "depot" }

pub fn depots() -> sql.Rows<Depots> { Depots.rows().read_only() }
pub fn managed_depots(_: Manager) -> sql.Writable<Depots, sql.Everyone> { Depots.rows() }

// ## Vans

pub type Vans {}
Vans is tables.Shared { name = "van" }

// The vans that the caller may see and act for.
pub fn vans(caller: Employee) -> sql.Writable<Vans, sql.Everyone> {
  if caller.staff is some(office) { return managed_vans(office) }
  Vans.rows().where("technician_id = {account_id(:employee(caller))}")
}

pub fn managed_vans(_: Office) -> sql.Writable<Vans, sql.Everyone> { Vans.rows() }

// A technician may hand parts to a van that they can't see.
pub fn van_exists(edit tx: Tx, id: Int) -> Bool {
  tx.one<Int>("select id from {Vans.rows()} where id = {id}") is not none
}

// ## Jobs

pub type Jobs {}

Jobs is tables.Shared {
  name = "job"
  fixed = ["symptom"]
}

// The jobs that the caller may see and work on.
pub fn jobs(caller: Employee) -> sql.Writable<Jobs, sql.Everyone> {
  if caller.staff is some(office) { return managed_jobs(office) }
  Jobs.rows().where("van_id = (select van.id from {vans(caller)})")
}

pub fn managed_jobs(_: Office) -> sql.Writable<Jobs, sql.Everyone> { Jobs.rows() }

// ## The ledger and the holds
// These have every van's rows, so a handler first has to find its van or its job among the
// caller's.

pub type Movements {}
Movements is tables.Shared { name = "movement" }

pub Movements is row_ids.Table {
  Key = Int
  fn column() -> row_ids.Column { Movements.whole().ids_in("id") }
}

pub fn movements() -> sql.Rows<Movements> { Movements.rows().read_only() }
pub fn new_movements() -> sql.Writable<Movements, sql.Everyone> { Movements.rows() }

pub type Stocks {}
Stocks is tables.Shared { name = "stock" }

pub fn stock() -> sql.Writable<Stocks, sql.Everyone> { Stocks.rows() }

pub type ReturnVisits {}
ReturnVisits is tables.Shared { name = "return_visit" }

pub fn return_visits() -> sql.Writable<ReturnVisits, sql.Everyone> { ReturnVisits.rows() }

pub type Holds {}
Holds is tables.Shared { name = "hold" }

pub fn holds() -> sql.Writable<Holds, sql.Everyone> { Holds.rows() }
