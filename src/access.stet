// Who is calling, and which rows they may reach. A statement takes each table from one of these
// functions.

import keys
import sql
import server/auth
import server/http
import server/tables

// ## Callers

const admin_id: Str = "1"

pub fn sign_in(request: http.SignInRequest, admin_token: keys.Key) -> auth.SignIn<Text> {
  proof = auth.verify_key("ADMIN_TOKEN", request.bearer(), admin_token) catch e {
    return auth.key_unavailable(e)
  }

  auth.by_proof_lookup(proof, _ => :found(copy admin_id, 0))
}

// ## The catalog

pub type Parts {}
Parts is tables.Shared { name = "part" }

pub fn managed_parts(_: http.SignedIn<Text>) -> sql.Writable<Parts, sql.Everyone> { Parts.rows() }
