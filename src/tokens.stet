// Signs a caller in by their token, and keeps a write from outlasting it.
import error
import keys
import sql
import server/auth
import server/db { Tx }
import server/http
import server/row
import ./access
import ./callers

// A migration adds this account, which is a manager's.
pub const admin_id = 1

// The admin's token is a setting. Every other is stored, as its hash.
pub type Credential { pub readonly account_id: Int, token_hash: [u8; 32]? }

pub fn sign_in(request: http.SignInRequest, admin_token: keys.Key) -> auth.SignIn<Credential> {
  proof = auth.verify_key("ADMIN_TOKEN", request.bearer(), admin_token) catch e {
    return auth.key_unavailable(e)
  }

  if proof is not none {
    admin = Credential { account_id: admin_id, token_hash: none }
    return auth.by_proof_lookup_with_id(proof, _ => :found(admin, callers.manager_rank), owner_of)
  }

  auth.by_hash_with_id(request.bearer(), find_token, owner_of)
}

fn find_token(hash: [u8; 32]) -> auth.LookupResult<Credential> {
  owner = access.token_owner(hash) else return :unknown
  :found(Credential { account_id: owner.id, token_hash: hash }, Int(owner.role))
}

// Idempotency keys go by this, so they outlast a token.
fn owner_of(credential: Credential) -> Text { "{credential.account_id}" }

// ## Tokens that end during a request
// `sign_in` runs when a request's headers arrive, which may be long before it saves anything.

pub fn token_ended() -> error.Error { error.new(401, "sign in to do this") }

pub fn has_ended(credential: Credential) -> Bool {
  credential.token_hash is some(hash) and find_token(hash) is :unknown
}

// Names an advisory lock. Unlike a row's, that's granted in order, so a flood of writes can't keep
// a manager from ending their token.
fn token_lock(account: Int) -> sql.Fragment<Credential> { "hashtextextended('token', {account})" }

// Waits for the writes that hold the account's token, and has later ones wait for this commit.
pub fn lock_out_writes(edit tx: Tx, account: Int) {
  _ = tx.one<Int>("select 1 from pg_advisory_xact_lock({token_lock(account)})")
}

// Fails with 401 if the token has ended, and otherwise keeps it from ending before the commit.
pub fn hold(edit tx: Tx, credential: Credential) {
  hash = credential.token_hash else return

  // A route that takes a large body also admits its caller beforehand, where no row can be locked.
  is_read_only = row.required(tx.one<Bool>("""
    select current_setting('transaction_read_only')::boolean
    from pg_advisory_xact_lock_shared({token_lock(credential.account_id)})
    """))
  if is_read_only { return }

  // A plain read would show the row as it was before that wait. Locking one that has changed since
  // starts the transaction again.
  if not access.lock_token_owner(edit tx, hash) { fail token_ended() }
}
