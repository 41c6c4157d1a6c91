// Which rows each caller may reach. A statement takes each table from one of these functions, which
// asks for the caller if not everyone may reach all of its rows.

import sql { Row }
import server/db { Tx }
import server/row_ids
import server/tables
import ./callers { Employee, Manager, Office, Role, TokenChanger }

// ## Accounts

pub type Accounts {}

Accounts is tables.Shared {
  name = "account"
  fixed = ["role"]
}

pub fn accounts(_: Office) -> sql.Rows<Accounts> { Accounts.rows().read_only() }
pub fn managed_accounts(_: Manager) -> sql.Writable<Accounts, sql.Everyone> { Accounts.rows() }

pub fn changed_account(changer: TokenChanger) -> sql.Writable<Accounts, sql.Everyone> {
  Accounts.rows().where("id = {changer.account_id}")
}

// A token's account is looked up before there's a caller, so package.stet keeps these two for
// src/tokens.stet.
pub data TokenOwner is Row { id: Int, role: Role }

pub fn token_owner(hash: [u8; 32]) -> TokenOwner? {
  Accounts.whole().find_by_token<TokenOwner>("token_hash", hash)
}

// Returns false if no account has the token.
pub fn lock_token_owner(edit tx: Tx, hash: [u8; 32]) -> Bool {
  tx.one<Int>("select id from {Accounts.rows()} where token_hash = {hash} for share") is not none
}

// ## The catalog

pub type Parts {}
Parts is tables.Shared { name = "part" }

pub fn parts() -> sql.Rows<Parts> { Parts.rows().read_only() }
pub fn managed_parts(_: Manager) -> sql.Writable<Parts, sql.Everyone> { Parts.rows() }

pub type Symptoms {}
Symptoms is tables.Shared { name = "symptom" }

pub fn symptoms() -> sql.Rows<Symptoms> { Symptoms.rows().read_only() }
pub fn managed_symptoms(_: Manager) -> sql.Writable<Symptoms, sql.Everyone> { Symptoms.rows() }

pub type Depots {}
Depots is tables.Shared { name = "depot" }

pub fn depots() -> sql.Rows<Depots> { Depots.rows().read_only() }
pub fn managed_depots(_: Manager) -> sql.Writable<Depots, sql.Everyone> { Depots.rows() }

// ## Vans

pub type Vans {}
Vans is tables.Shared { name = "van" }

// The vans that the caller may see and act for.
pub fn vans(caller: Employee) -> sql.Writable<Vans, sql.Everyone> {
  if caller.staff is some(office) { return managed_vans(office) }
  Vans.rows().where("technician_id = {callers.account_id(:employee(caller))}")
}

pub fn managed_vans(_: Office) -> sql.Writable<Vans, sql.Everyone> { Vans.rows() }

// A technician may hand parts to a van that they can't see.
pub fn van_exists(edit tx: Tx, id: Int) -> Bool {
  tx.one<Int>("select id from {Vans.rows()} where id = {id}") is not none
}

// ## Jobs

pub type Jobs {}

Jobs is tables.Shared {
  name = "job"
  fixed = ["symptom"]
}

// The jobs that the caller may see and work on.
pub fn jobs(caller: Employee) -> sql.Writable<Jobs, sql.Everyone> {
  if caller.staff is some(office) { return managed_jobs(office) }
  Jobs.rows().where("van_id = (select van.id from {vans(caller)})")
}

pub fn managed_jobs(_: Office) -> sql.Writable<Jobs, sql.Everyone> { Jobs.rows() }

// ## The ledger and the holds
// These have every van's rows, so a handler first has to find its van or its job among the
// caller's.

pub type Movements {}
Movements is tables.Shared { name = "movement" }

pub Movements is row_ids.Table {
  Key = Int
  fn column() -> row_ids.Column { Movements.whole().ids_in("id") }
}

pub fn movements() -> sql.Rows<Movements> { Movements.rows().read_only() }
pub fn new_movements() -> sql.Writable<Movements, sql.Everyone> { Movements.rows() }

pub type Stocks {}
Stocks is tables.Shared { name = "stock" }

pub fn stock() -> sql.Writable<Stocks, sql.Everyone> { Stocks.rows() }

pub type ReturnVisits {}
ReturnVisits is tables.Shared { name = "return_visit" }

pub fn return_visits() -> sql.Writable<ReturnVisits, sql.Everyone> { ReturnVisits.rows() }

pub type Holds {}
Holds is tables.Shared { name = "hold" }

pub fn holds() -> sql.Writable<Holds, sql.Everyone> { Holds.rows() }
