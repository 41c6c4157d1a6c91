// The kinds of caller. A handler's first parameter is one of these, and the library calls its
// `admit` first, in the handler's own transaction. src/access.stet says which rows each may reach.
//
// `checks` enforces nothing. It names what `admit` requires, so that `stet review` reports a route
// that's changed to take a caller without it.
import json { Json }
import sql { Row }
import server/db { Tx }
import server/http
import server/verbs
import ./tokens { Credential }

// In order of rank, since the library knows a role by its number.
pub type Role = technician | dispatcher | manager
pub Role is Json
pub Role is Row

pub const manager_rank = Int(Role.manager)

pub type Router = http.Router<Credential>

// The library fills in an `admit`'s `given` as it does a handler's inputs. The first of these gets
// the request itself, and the second gets the `:id` in its path.
data WholeRequest { request: http.Request }
data AccountInPath { id: Int }

// Returns the caller's account id. If the route writes, it first holds their token, so that nothing
// is saved once that has ended.
fn let_in(edit tx: Tx, credential: Credential, given: WholeRequest) -> Int {
  if given.request.may_write() { tokens.hold(edit tx, credential) }
  credential.account_id
}

// Anyone who's signed in. Its `staff` is none for a technician.
pub check Employee { id: Int, pub readonly staff: Office? }

pub Employee is verbs.Caller<Credential> {
  checks = ["live token"]

  fn admit(take by: http.MaybeStaff<Credential>, given: WholeRequest, edit tx: Tx) -> Employee {
    id = let_in(edit tx, by.caller.id, given)
    Employee { id, staff: by.staff.map(_ => Office { id }) }
  }
}

// A dispatcher or a manager.
pub check Office { id: Int }

pub Office is verbs.Caller<Credential> {
  checks = ["live token"]

  fn admit(take by: http.Staff<Credential>, given: WholeRequest, edit tx: Tx) -> Office {
    Office { id: let_in(edit tx, by.id, given) }
  }
}

pub check Manager {}

pub Manager is verbs.Caller<Credential> {
  checks = ["live token"]
  role = manager_rank

  fn admit(take by: http.SignedIn<Credential>, given: WholeRequest, edit tx: Tx) -> Manager {
    _ = let_in(edit tx, by.id, given)
    Manager {}
  }
}

// A manager who replaces or ends the token of the account in the path. They wait for the writes
// that hold it, and any later ones wait for them.
pub check TokenChanger { pub readonly account_id: Int }

pub TokenChanger is verbs.Caller<Credential> {
  checks = ["live token"]
  role = manager_rank

  fn admit(take by: http.SignedIn<Credential>, given: AccountInPath, edit tx: Tx) -> TokenChanger {
    // The lower id is locked first, so managers who end each other's tokens can't deadlock.
    if given.id <= by.id.account_id {
      tokens.lock_out_writes(edit tx, given.id)
      tokens.hold(edit tx, by.id)
    } else {
      tokens.hold(edit tx, by.id)
      tokens.lock_out_writes(edit tx, given.id)
    }

    TokenChanger { account_id: given.id }
  }
}

// Either kind of caller that may record a movement.
pub type Actor = employee(Employee) | office(Office)

pub fn account_id(actor: Actor) -> Int {
  match actor {
    :employee(employee) => employee.id
    :office(office) => office.id
  }
}
