// Hands out software seats to people, directly and through groups. Any number of copies can share
// the database. NOTES.md lists the rules that must always hold.

import cores
import settings
import system
import server/account
import server/config
import server/db { Db }
import server/db_group
import server/http
import server/members
import server/session
import server/session_sql
import server/slots
import server/verbs
import ./access
import ./admins
import ./by_hand
import ./database
import ./directory_store
import ./groups
import ./history
import ./history_store
import ./license_store
import ./people
import ./products
import ./refusals
import ./sessions
import ./sync
import ./sync_keys
import ./turns

// Whichever route asks, a membership only changes along with the licenses that it reaches.
claim never uses directory_store.add_members except [license_store.change_coverage]
claim never uses directory_store.remove_members except [license_store.change_coverage]

// Purchases, grants and seats are only saved by way of `License.apply`.
claim never uses db_group.update except [license_store.update]

// Each function of by_hand or sync that's listed here claims to pass what it changed to the
// history.
claim never uses license_store.update except [license_store.change_coverage, by_hand.change_product]

claim never uses license_store.change_coverage except [by_hand.change_directory, sync.save]

// An account is only removed by another administrator, who remains.
claim never uses members.remove_account except [admins.remove_other]

// Of the program's own code, only these write to the database. One that's added here mustn't touch
// a membership, a grant, a purchase or a seat.
claim never uses Db.write except [
  directory_store.add_members,
  directory_store.remove_members,
  db_group.update,
  license_store.add_product,
  directory_store.add_person,
  directory_store.put_synced_people,
  directory_store.remove_people,
  directory_store.add_group,
  directory_store.put_synced_groups,
  directory_store.remove_groups,
  history_store.record_by_hand,
  history_store.record_sync,
]

// Every change by hand takes its turn with the syncs. A new key is nothing to them.
claim never uses verbs.change_once except [turns.add_change, sync_keys.add_key]

// Even a small change loads every seat of the products that it touches, so it needs as much room as
// the largest directory does.
const license_work = http.Options { memory: 1 << 30, cpu: 30s, time_limit: turns.longest_change }

// These check their callers for themselves.
spec fn is_open_to_others(route: Text) -> Bool {
  route is "POST /reconcile" | "POST /sync" | "POST /login" | "POST /logout" | "POST /password"
    | "POST /keys" | "GET /healthz"
}

fn add_routes(edit router: http.Router<Text>) {
  // Every other route is for the administrator alone.
  claim before http.Router.adds(_, route, _) {
    route.entry is :staff or is_open_to_others(route.text)
  }

  router.with(license_work, group => {
    groups.add_routes(edit group)
    history.add_routes(edit group)
    people.add_routes(edit group)
    products.add_routes(edit group)
    sync.add_routes(edit group)
  })

  admins.add_routes(edit router)
  sessions.add_routes(edit router)
  sync_keys.add_routes(edit router)
  router.health("/healthz", () => true)
}

// HOSTS lists the names that the server answers to, and DATABASE_URL names the database.
fn main() {
  system.private_file_modes()  // so that this machine's other users can't read what it saves
  host = settings.host("HOST") else "127.0.0.1"
  port = settings.port("PORT") else 8080
  http_config = http.Config { max_body: 65_536, staff_role: access.admin_role }

  // Check the settings first, since a migration can't be undone.
  http_config.validate(host)

  var opened = turns.open_database()
  opened.migrate<database.Migrations>()

  account.reserve_hash_memory()
  session.bearer_only()

  with settings.Given = settings.give(turns.open_sync_database()),
      Db = opened,
      session.Sessions = session_sql.in_db(),
      slots.Slots = slots.SlotTable.new() {
    members.add_admin_from_env("ADMIN_NAME", "ADMIN_PASSWORD", access.accounts, access.admin_role)

    // Up to four cores serve requests, and share the database's connections.
    cores.each(config.core_count(port), _ => {
      http.serve(host, port, http_config, access.sign_in, refusals.respond, add_routes)
    })
  }
}
