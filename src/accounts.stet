// Managers add accounts, and hand out or end their tokens.
import error
import json { Json }
import sql { Row }
import server/auth
import server/db { Page, Tx }
import server/http { Created }
import server/row
import server/verbs { Verbs }
import ./access
import ./callers { Manager, Office, Role, TokenChanger }
import ./fields { Added, Name, Paging }
import ./tokens

pub fn add_routes(edit router: callers.Router) {
  router.read("GET /accounts", list_accounts)
  router.change("POST /accounts", add_account)

  // A token is never stored, so a repeat under the same key gets 409 already_done.
  router.change("POST /accounts/:id/token", replace_token)
  router.change("DELETE /accounts/:id/token", end_token)
}

data Account is Json, Row { id: Int, name: Text, role: Role }

fn list_accounts(office: Office, paging: Paging) -> Page<Account> {
  db.page<Account>(access.accounts(office), "id", paging.page())
}

data NewAccount is Json { name: Name, role: Role }

fn add_account(manager: Manager, edit tx: Tx, new: NewAccount) -> Created<Added> {
  Created(row.required(tx.execute_one<Added>("""
    insert into {access.managed_accounts(manager)} (name, role) values ({new.name}, {new.role})
    returning *
    """)))
}

// The admin's token is a setting, so no request could stop it from working.
fn refuse_admin(id: Int) {
  if id == tokens.admin_id {
    fail error.conflict("change ADMIN_TOKEN and restart the service", code: "admin_token")
  }
}

// The account's last token stops working.
fn replace_token(changer: TokenChanger, edit tx: Tx) -> http.Response {
  refuse_admin(changer.account_id)
  token = auth.new_token()
  tx.must_change("update {access.changed_account(changer)} set token_hash = {token.hash}")
  http.json_with_token(201, "token", token)
}

fn end_token(changer: TokenChanger, edit tx: Tx) {
  refuse_admin(changer.account_id)
  tx.must_change("update {access.changed_account(changer)} set token_hash = null")
}
