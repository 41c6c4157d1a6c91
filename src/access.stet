// Who is calling, and which rows they may reach. A statement takes each table from one of these
// functions, which asks for the caller if not everyone may reach all of its rows.

import error
import json { Json }
import keys
import sql { Row }
import server/auth
import server/db { Tx }
import server/http
import server/row
import server/row_ids
import server/tables
import server/verbs

// ## Callers

// In order of rank, since the library knows a role by its number.
pub type Role = technician | dispatcher | manager
pub Role is Json
pub Role is Row

const manager_rank = Int(Role.manager)

// A migration adds this account, which is a manager's.
pub const admin_id = 1

// The admin's token is a setting. Every other is stored, as its hash.
pub type Credential { account_id: Int, token_hash: [u8; 32]? }

pub type Router = http.Router<Credential>

data TokenOwner is Row { id: Int, role: Role }

pub fn sign_in(request: http.SignInRequest, admin_token: keys.Key) -> auth.SignIn<Credential> {
  proof = auth.verify_key("ADMIN_TOKEN", request.bearer(), admin_token) catch e {
    return auth.key_unavailable(e)
  }

  if proof is not none {
    admin = Credential { account_id: admin_id, token_hash: none }
    return auth.by_proof_lookup_with_id(proof, _ => :found(admin, manager_rank), owner_of)
  }

  auth.by_hash_with_id(request.bearer(), find_token, owner_of)
}

fn find_token(hash: [u8; 32]) -> auth.LookupResult<Credential> {
  owner = Accounts.whole().find_by_token<TokenOwner>("token_hash", hash) else return :unknown
  :found(Credential { account_id: owner.id, token_hash: hash }, Int(owner.role))
}

// Idempotency keys go by this, so they outlast a token.
fn owner_of(credential: Credential) -> Text { "{credential.account_id}" }

// Anyone who's signed in. Its `staff` is none for a technician.
pub check Employee { id: Int, pub readonly staff: Office? }

pub Employee is verbs.Caller<Credential> {
  checks = ["live token"]

  fn admit(take by: http.MaybeStaff<Credential>, given: Asked, edit tx: Tx) -> Employee {
    if given.request.may_write() { hold_token(edit tx, by.caller.id) }
    id = by.caller.id.account_id
    Employee { id, staff: by.staff.map(_ => Office { id }) }
  }
}

// A dispatcher or a manager.
pub check Office { id: Int }

pub Office is verbs.Caller<Credential> {
  checks = ["live token"]

  fn admit(take by: http.Staff<Credential>, given: Asked, edit tx: Tx) -> Office {
    if given.request.may_write() { hold_token(edit tx, by.id) }
    Office { id: by.id.account_id }
  }
}

pub check Manager {}

pub Manager is verbs.Caller<Credential> {
  checks = ["live token"]
  role = manager_rank

  fn admit(take by: http.SignedIn<Credential>, given: Asked, edit tx: Tx) -> Manager {
    if given.request.may_write() { hold_token(edit tx, by.id) }
    Manager {}
  }
}

// A manager who replaces or ends the token of the account in the path. They wait for the writes
// that hold it, and any later ones wait for them.
pub check TokenChanger { pub readonly account_id: Int }

pub TokenChanger is verbs.Caller<Credential> {
  checks = ["live token"]
  role = manager_rank

  fn admit(take by: http.SignedIn<Credential>, given: InPath, edit tx: Tx) -> TokenChanger {
    // The lower id is locked first, so managers who end each other's tokens can't deadlock.
    if given.id <= by.id.account_id {
      lock_out_writes(edit tx, given.id)
      hold_token(edit tx, by.id)
    } else {
      hold_token(edit tx, by.id)
      lock_out_writes(edit tx, given.id)
    }

    TokenChanger { account_id: given.id }
  }
}

data Asked { request: http.Request }
data InPath { id: Int }

// Either kind of caller that may record a movement.
pub type Actor = employee(Employee) | office(Office)

pub fn account_id(actor: Actor) -> Int {
  match actor {
    :employee(employee) => employee.id
    :office(office) => office.id
  }
}

// ## Tokens that end during a request
// `sign_in` runs when a request's headers arrive, which may be long before it saves anything.

fn token_ended() -> error.Error { error.new(401, "sign in to do this") }

// Names an advisory lock. Unlike a row's, that's granted in order, so a flood of writes can't keep
// a manager from ending their token.
fn token_lock(account: Int) -> sql.Fragment<Credential> { "hashtextextended('token', {account})" }

fn lock_out_writes(edit tx: Tx, account: Int) {
  _ = tx.one<Int>("select 1 from pg_advisory_xact_lock({token_lock(account)})")
}

// Fails with 401 if the token has ended, and otherwise keeps it from ending before the commit.
fn hold_token(edit tx: Tx, credential: Credential) {
  hash = credential.token_hash else return

  // A route that takes a large body also admits its caller beforehand, where no row can be locked.
  is_read_only = row.required(tx.one<Bool>("""
    select current_setting('transaction_read_only')::boolean
    from pg_advisory_xact_lock_shared({token_lock(credential.account_id)})
    """))
  if is_read_only { return }

  // A plain read would show the row as it was before that wait. Locking one that has changed since
  // starts the transaction again.
  owner = tx.one<Int>("select id from {Accounts.rows()} where token_hash = {hash} for share")
  if owner is none { fail token_ended() }
}

// The usual order of refusals. But the library gives 503 if a request has waited over 3 s, as for
// its body, and its token has ended meanwhile. This makes that 401 too.
pub data Refusals {}

pub Refusals is http.Order<Credential> {
  fn answer(
    self,
    edit arrived: http.Arrived<Credential>,
    steps: http.OrderSteps<Credential>,
  ) -> http.Response {
    // If this fails, the usual order refuses the request in its turn.
    credential = arrived.caller() catch _ { none }
    http.UsualOrder {}.answer(edit arrived, steps) catch e {
      if e.cause is :not_started
          and credential?.token_hash is some(hash)
          and find_token(hash) is :unknown {
        fail token_ended()
      }

      fail e
    }
  }
}

// ## Accounts

pub type Accounts {}

Accounts is tables.Shared {
  name = "account"
  fixed = ["role"]
}

pub fn accounts(_: Office) -> sql.Rows<Accounts> { Accounts.rows().read_only() }
pub fn managed_accounts(_: Manager) -> sql.Writable<Accounts, sql.Everyone> { Accounts.rows() }

pub fn changed_account(changer: TokenChanger) -> sql.Writable<Accounts, sql.Everyone> {
  Accounts.rows().where("id = {changer.account_id}")
}

// ## The catalog

pub type Parts {}
Parts is tables.Shared { name = "part" }

pub fn parts() -> sql.Rows<Parts> { Parts.rows().read_only() }
pub fn managed_parts(_: Manager) -> sql.Writable<Parts, sql.Everyone> { Parts.rows() }

pub type Symptoms {}
Symptoms is tables.Shared { name = "symptom" }

pub fn symptoms() -> sql.Rows<Symptoms> { Symptoms.rows().read_only() }
pub fn managed_symptoms(_: Manager) -> sql.Writable<Symptoms, sql.Everyone> { Symptoms.rows() }

pub type Depots {}
Depots is tables.Shared { name = "depot" }

pub fn depots() -> sql.Rows<Depots> { Depots.rows().read_only() }
pub fn managed_depots(_: Manager) -> sql.Writable<Depots, sql.Everyone> { Depots.rows() }

// ## Vans

pub type Vans {}
Vans is tables.Shared { name = "van" }

// The vans that the caller may see and act for.
pub fn vans(caller: Employee) -> sql.Writable<Vans, sql.Everyone> {
  if caller.staff is some(office) { return managed_vans(office) }
  Vans.rows().where("technician_id = {account_id(:employee(caller))}")
}

pub fn managed_vans(_: Office) -> sql.Writable<Vans, sql.Everyone> { Vans.rows() }

// A technician may hand parts to a van that they can't see.
pub fn van_exists(edit tx: Tx, id: Int) -> Bool {
  tx.one<Int>("select id from {Vans.rows()} where id = {id}") is not none
}

// ## Jobs

pub type Jobs {}

Jobs is tables.Shared {
  name = "job"
  fixed = ["symptom"]
}

// The jobs that the caller may see and work on.
pub fn jobs(caller: Employee) -> sql.Writable<Jobs, sql.Everyone> {
  if caller.staff is some(office) { return managed_jobs(office) }
  Jobs.rows().where("van_id = (select van.id from {vans(caller)})")
}

pub fn managed_jobs(_: Office) -> sql.Writable<Jobs, sql.Everyone> { Jobs.rows() }

// ## The ledger and the holds
// These have every van's rows, so a handler first has to find its van or its job among the
// caller's.

pub type Movements {}
Movements is tables.Shared { name = "movement" }

pub Movements is row_ids.Table {
  Key = Int
  fn column() -> row_ids.Column { Movements.whole().ids_in("id") }
}

pub fn movements() -> sql.Rows<Movements> { Movements.rows().read_only() }
pub fn new_movements() -> sql.Writable<Movements, sql.Everyone> { Movements.rows() }

pub type Stocks {}
Stocks is tables.Shared { name = "stock" }

pub fn stock() -> sql.Writable<Stocks, sql.Everyone> { Stocks.rows() }

pub type ReturnVisits {}
ReturnVisits is tables.Shared { name = "return_visit" }

pub fn return_visits() -> sql.Writable<ReturnVisits, sql.Everyone> { ReturnVisits.rows() }

pub type Holds {}
Holds is tables.Shared { name = "hold" }

pub fn holds() -> sql.Writable<Holds, sql.Everyone> { Holds.rows() }
