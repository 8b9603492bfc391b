// The routes for the keys that the nightly sync script signs in with.
import error
import json { Json }
import server/account { Password }
import server/api_keys_sql { Key }
import server/auth
import server/db
import server/http { Request, Response, SignedIn }
import server/idempotency_sql
import server/members
import server/verbs { Verbs }
import ./access { Admin, accounts }
import ./entries { Actor }
import ./turns

// The keys belong to the script and not to whoever made them, so a new password doesn't stop the
// sync, and any administrator can revoke one.
const device: Str = "directory-sync"

pub fn add_routes(edit router: http.Router<Text>) {
  router.read("GET /keys", list_keys)
  router.with(members.slow, group => {
    group.with(turns.outlasts_changes, inner => inner.write("POST /keys", add_key))
  })

  router.with(turns.outlasts_changes, group => group.write("DELETE /keys/:id", revoke_key))
}

data KeyList is Json { items: List<Key> }

fn list_keys(_: Admin) -> KeyList { KeyList { items: api_keys_sql.list_device_keys(device) } }

// A key outlasts the session that makes it, so a stolen session alone mustn't be enough.
data NewKey is Json { label: Text, password: Password }

fn add_key(caller: SignedIn<Text>, request: Request, new: NewKey) -> Response {
  if caller.role < access.admin_role { fail error.forbidden() }
  members.confirm_caller(request, caller, new.password, accounts)

  // It waits behind the caller's logout or new password, which may be waiting for their sync.
  turns.one_at_a_time("key for {caller.id}", () => idempotency_sql.write(request, caller, tx => {
    token = auth.new_prefixed_token("key_")
    options = api_keys_sql.Options { sessions: accounts.sessions() }
    key = api_keys_sql.add(
      edit tx,
      caller,
      new.label,
      token,
      options,
      api_keys_sql.device_key_rights(device),
    )
    http.json(201, json.encode(key)).with_token("key", token)
  }))
}

// An unknown id gets 404, so that a mistyped one can't pass for a revoked key.
fn revoke_key(_: Admin, id: Text) {
  if not api_keys_sql.list_device_keys(device).any(key => key.id == id) { fail error.not_found() }
  turns.one_at_a_time("revoke {id}", () => {
    db.transaction(tx => api_keys_sql.revoke_device_keys(edit tx, device, id))
  })
}

// Fails with 401 if the key has been revoked since its request was sent.
pub fn actor(id: Text) -> Actor {
  keys = api_keys_sql.list_device_keys(device)
  key = keys.first_where(key => key.id == id) else fail access.signed_out()
  Actor { key: id, label: key.label }
}
