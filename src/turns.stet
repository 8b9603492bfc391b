// Keeps syncs and changes by hand out of each other's way. This only decides who waits for whom.
// Each is still one serializable transaction, and that's what keeps the rules.
//
// A sync first runs beside the changes. If Postgres can't put it in order among them, it's set
// back: it shuts them out, and runs again alone. A change that a sync holds up is rolled back, and
// waits without a connection, so that logins, reads and other changes still find one.
import error
import settings
import sql
import tasks
import type_parts
import server/db { Tx }
import server/http { Input }
import server/kept_replies
import server/marks
import server/repeats
import server/row
import server/row_ids { Searchable }
import server/slots
import server/verbs { Outcome }
import ./access { Admin }
import ./database

// ## Limits, which README.md gives too

// How long a sync or a change by hand may take.
pub const longest_change = 20m

// Every change holds its caller's session or key until it ends, so that nothing is saved once
// that's gone. A route that ends someone's access waits for their changes, so it has to outlast the
// longest. So does one that may queue behind such a route.
pub const outlasts_changes = http.Options { time_limit: longest_change + 2m }

// How many changes can wait on each copy.
const waiting_room = slots.Limit { name: "waiting changes", max_per_key: 100 }

// How many connections a copy has for everything but its sync, unless SQL_POOL says otherwise.
const default_pool_size = 16

// While an administrator's logout, new password or removal waits for their sync, their changes wait
// behind it in Postgres, before they reach `enter`, and each holds a connection. This leaves some
// for everyone else. It doesn't follow SQL_POOL, so they can fill a pool that's much smaller.
const changes_per_admin = default_pool_size / 2

// A sync has a connection for its transaction, and one for each of the locks `sync` and `gate`.
const sync_connections = 3

// ## Connections

fn pool_size() -> Int { settings.int("SQL_POOL", 1, 1024) else default_pool_size }

pub fn open_database() -> db.Database {
  var opened = database.open()
  opened.set_max_connections(pool_size())
  opened
}

// Syncs have a Database of their own. The usual one would try a sync again by itself after a
// conflict, still beside the changes, and its connections may all be held by those that wait.
pub fn open_sync_database() -> db.Database {
  var opened = database.open()
  opened.max_attempts = 1

  // The library counts the other Database's connections against this limit too, and keeps two of
  // the rest from transactions. One more is spare.
  opened.set_max_connections(pool_size() + sync_connections + 3)
  opened
}

// Returns what `open_sync_database` did, which main has to give.
pub fn sync_database() -> Frozen<db.Database> { settings.Given<db.Database>.get() }

// Runs `f` once this copy's earlier calls with the same `purpose` have ended. Use it around
// anything that may wait a long time in Postgres. Only the first in line then holds a connection,
// where a few at once could leave none for a login.
pub fn one_at_a_time<R, E>(purpose: Str, f: fn() -> R fails E) -> R fails E | error.Error {
  slots.run_when_free(purpose, () => 1, forever, f)
    else fail error.unavailable("an earlier request is still waiting")
}

// ## Locks

// Postgres's advisory locks, which every copy sees. Each lasts until its transaction ends.
// - `sync`: a sync holds it through all of its tries. A change that can share it keeps any sync
//   from beginning, so it can't be held up by one.
// - `gate`: every change has to share it, and a sync that was set back holds it.
// - `changes`: a change shares it if it can, so that another can wait for it to end.
// - `history`: a sync or a change holds it as it numbers its entries and commits.
pub type Lock = sync | gate | changes | history

// Copies of different versions can share a database, so a lock's name mustn't change.
pub fn Lock.id(self) -> sql.Fragment<Lock> {
  "hashtextextended(current_schema() || ' ' || {@name}, 0)"
}

fn take_lock(edit tx: Tx, lock: Lock) {
  _ = tx.one<Int>("select 1 from pg_advisory_xact_lock({lock.id()})")
}

// ## Syncs

// Runs a sync once any earlier one has ended, on every copy. `attempt` has to run its transaction
// on `sync_database`, so that it's tried just once.
pub fn run_sync<R>(attempt: fn() -> R fails error.Error) -> R {
  one_at_a_time("sync", () => holding(:sync, () => {
    unless_set_back(attempt) else holding(:gate, () => {
      // A login or a revocation can still conflict with it.
      unless_set_back(attempt) else attempt()
    })
  }))
}

// Returns none after a conflict. The library reports that as it does a lost connection, after which
// it's as safe to try again, provided that nothing was saved.
fn unless_set_back<R>(attempt: fn() -> R fails error.Error) -> R? {
  some(attempt()) catch failure {
    if failure.cause is not :down or not failure.had_no_effect() { fail failure }
    Log.line("a sync was set back, and starts again alone")
    none
  }
}

// The lock has a connection of its own. A transaction that waited for it would miss the changes
// that ended meanwhile, and would let it go if it were set back. `f` is canceled if the lock is
// lost.
fn holding<R>(lock: Lock, f: fn() -> R fails error.Error) -> R {
  taken = tasks.Notify.new()
  tasks.cancel_when(
    () => {
      if taken.wait() is not :woke { fail error.unavailable("a sync didn't get its turn") }
      f()
    },
    () => hold(lock, taken) catch failure { Log.line("a sync lost its turn: {failure}") },
  )
}

// It keeps sending, so that only a frozen copy pauses for long enough to lose the lock.
fn hold(lock: Lock, taken: tasks.Notify) {
  var nothing = ()
  db.long_snapshot(edit nothing, (tx, _) => {
    database.allow_long_pauses(edit tx)
    take_lock(edit tx, lock)
    taken.wake_all()
    while tasks.sleep(1s) is :woke { database.allow_long_pauses(edit tx) }
  })
}

// ## Changes by hand

// A method and a path, as in "PUT /groups/:group". It doesn't compile unless each `:name` is read.
pub type Route<A> { planned: read http.Planned<http.Writes, Admin> }

pub Route<A: record of Input> is FromLiteral<()> {
  fn plan(pieces: [Str], _known: [type_parts.Nothing?]) -> http.Planned<http.Writes, Admin>
      fails type_parts.Refused {
    http.plan<http.Writes, Text, Admin>(pieces[0], [], http.taken_by<A>)
  }

  fn fill(plan: http.Planned<http.Writes, Admin>, .._holes: ()) -> Route<A> {
    Route { planned: plan }
  }
}

// Like `router.change`, but the change takes its turn with any sync.
pub inline fn add_change<A: record of Input, R: Searchable + Outcome of db.Recorded>(
  edit router: http.Router<Text>,
  route: Route<A>,
  handler: pure fn(Admin, edit Tx, ..A) -> R fails error.Error allowing marks.InTx,
) {
  from handler

  kept_replies.delete_when_expired(edit router)
  router.writes(route.planned, call => {
    key = repeats.key_sent(call)
    in_turn(() => among_changes_by(call.by, () => {
      verbs.change_once<http.Router<Text>, Admin, A, R>(call, key, :optional, (admin, tx) => {
        inputs = call.inputs<A>()
        enter(edit tx)
        handler(admin, edit tx, ..inputs)
      })
    }))
  })
}

fn among_changes_by<R, E>(admin: Admin, f: fn() -> R fails E) -> R fails E | error.Error {
  slots.run_when_free("changes by {admin.id}", () => changes_per_admin, forever, f)
    else fail error.unavailable("earlier changes are still running")
}

type ShutOut {}

data Entered is sql.Row { is_open: Bool }

// Fails if a sync is running alone. Beside a sync, the change soon gives up on any lock.
fn enter(edit tx: Tx) {
  entered = row.required(tx.one<Entered>("""
    select
      pg_try_advisory_xact_lock_shared({Lock.gate.id()}) as is_open,
      pg_try_advisory_xact_lock_shared({Lock.changes.id()}),
      case when not pg_try_advisory_xact_lock_shared({Lock.sync.id()})
        then set_config('lock_timeout', '100ms', true) end
    """))
  if not entered.is_open { fail ShutOut {} }
}

fn in_turn(change: fn() -> http.Response fails error.Error | ShutOut) -> http.Response {
  unless_held_up(change)
    else slots.try_run(waiting_room, "", () => wait_and_retry(change))
    else fail error.unavailable("too many changes are waiting", code: "too_many_waiting")
}

// Returns none if the change was held up, and so saved nothing.
fn unless_held_up(change: fn() -> http.Response fails error.Error | ShutOut) -> http.Response? {
  some(change()) catch failure {
    if failure is error.Error(other) and not is_lock_timeout(other) { fail other }
    none
  }
}

fn is_lock_timeout(failure: error.Error) -> Bool {
  "{failure.code}" == "55P03" and failure.had_no_effect()
}

// The waiting changes go one at a time, so only the first in each line has a connection.
fn wait_and_retry(change: fn() -> http.Response fails error.Error | ShutOut) -> http.Response {
  // Postgres doesn't say whose lock it was, and it may only have been another change's. So this
  // first waits for the changes that are under way. A new one can get in ahead of the retry, such
  // as the first in another copy's line, and the second round keeps that from costing a wait for
  // the whole sync. More rounds would only repeat the change while the sync holds its lock.
  for _ in 0..2 {
    reply = one_at_a_time("wait for changes", () => {
      db.snapshot(tx => take_lock(edit tx, :changes))
      unless_held_up(change)
    })

    if reply is some(answer) { return answer }
  }

  loop {
    reply = one_at_a_time("wait for a sync", () => {
      _ = db.snapshot(
        tx => tx.one<Int>("select 1 from pg_advisory_xact_lock_shared({Lock.sync.id()})")
      )
      unless_held_up(change)
    })

    if reply is some(answer) { return answer }
  }
}
