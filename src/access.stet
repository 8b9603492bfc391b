// Who is calling. Nobody can sign up, so the only accounts are administrators' that main has added.
import error
import server/api_keys_sql
import server/auth
import server/db { Tx }
import server/http
import server/members_sql
import server/verbs
import ./entries { Actor }

pub const accounts = members_sql.Accounts {}
pub const admin_role = 1

// A handler that takes this runs only for an administrator's session.
pub type Admin = http.Staff<Text>

// An administrator, or the script with a sync key. A key only gets as far as a route whose options
// have `syncer_kinds`.
pub check Syncer {
  pub readonly is_administrator: Bool,
  pub readonly id: Text,
  pub readonly key_id: Text?,
}

pub const syncer_kinds: [auth.Kind] = ["_", "device"]

pub Syncer is verbs.Caller<Text> {
  checks = ["administrator or sync key"]
  fn admit(take by: http.SignedIn<Text>, _: (), edit _: verbs.NoDatabase) -> Syncer {
    claim if succeeds { result.is_administrator == (by.role >= admin_role) }

    is_administrator = by.role >= admin_role
    key_id = api_keys_sql.caller_key_id(by)
    if not is_administrator and key_id is none { fail error.forbidden() }
    Syncer { is_administrator, id: by.id, key_id }
  }
}

pub fn sign_in(request: http.SignInRequest) -> auth.SignIn<Text> {
  by_session = members_sql.identify_caller(request, accounts)
  if by_session is not :unknown { return by_session }
  api_keys_sql.by_api_key(request.bearer(), members_sql.account_of)
}

// For a caller who was signed in when they sent the request, and has since been removed or revoked.
pub fn signed_out() -> error.Error { error.new(401, "sign in to do this") }

// Returns none if they've been removed.
pub fn admin_name(edit tx: Tx, id: Str) -> Text? {
  tx.one<Text>("select name from {members_sql.member_names()} where id = {id}")
}

// Fails with 401 if they've been removed since they sent the request.
pub fn administrator(edit tx: Tx, id: Str) -> Actor {
  name = admin_name(edit tx, id) else fail signed_out()
  Actor { administrator: name }
}
