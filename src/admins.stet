// The routes for the administrators, who are the only accounts that there are.
import error
import json { Json }
import server/account { Password }
import server/db { Tx }
import server/http { Request }
import server/members
import server/members_sql
import server/verbs { Verbs }
import ./access { Admin, accounts }
import ./turns

pub fn add_routes(edit router: http.Router<Text>) {
  router.read("GET /admins", list_admins)
  router.with(members.slow, group => {
    group.with(turns.outlasts_changes, inner => inner.write("POST /admins/removals", remove_admin))
  })
}

data ListedAdmin is Json { name: Text }
data AdminList is Json { items: List<ListedAdmin> }

fn list_admins(_: Admin) -> AdminList {
  AdminList { items: members_sql.list().items.map(admin => ListedAdmin { name: admin.name }) }
}

// `password` is the caller's, so that a stolen session alone can't shut out the others.
data Removal is Json { name: Text, password: Password }

fn remove_admin(admin: Admin, request: Request, removal: Removal) {
  // It takes the caller's own password, and removes nobody but the one who was named.
  claim before remove_other(_, caller_id, leaver_id) {
    caller_id == admin.id
      and members.confirm_caller(_, _, removal.password) returned _
      and last members_sql.by_name(removal.name) returned some(named)
      and named.id == leaver_id
  }

  members.confirm_caller(request, http.caller_of_staff(admin), removal.password, accounts)

  // Postgres would reject a name that has a NUL, instead of finding nobody.
  if removal.name.has(0) { fail unknown_admin() }
  leaver = members_sql.by_name(removal.name) else fail unknown_admin()
  turns.one_at_a_time("remove {leaver.id}", () => {
    db.transaction(tx => remove_other(edit tx, admin.id, leaver.id))
  })
}

fn unknown_admin() -> error.Error {
  error.new(404, "No administrator has that name.", code: "unknown_admin")
}

// Someone always remains, since the caller does. The transaction reads the caller's account, so of
// two who remove each other at once, one starts again and finds that theirs is gone.
fn remove_other(edit tx: Tx, caller_id: Text, leaver_id: Text) {
  claim before members.remove_account(_, id, _, _) {
    id == leaver_id and id != caller_id and access.admin_name(_, caller_id) returned some(_)
  }

  claim if succeeds { members.remove_account returned _ }

  if leaver_id == caller_id {
    fail error.conflict("Only another administrator can remove you.", code: "own_account")
  }

  if access.admin_name(edit tx, caller_id) is none { fail access.signed_out() }
  if access.admin_name(edit tx, leaver_id) is none { fail unknown_admin() }

  // `as_staff` wouldn't cover someone whose role is the caller's own.
  members.remove_account(edit tx, leaver_id, members.allowed_by_app(), accounts)
}
