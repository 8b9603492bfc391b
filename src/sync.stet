// The routes that bring the stored people and groups in line with the directory.
import error
import json
import server/db { Db, Tx }
import server/http
import server/verbs { Verbs }
import ./access { Syncer }
import ./database
import ./directory { DirectoryChanges, Export }
import ./directory_store
import ./entries { Actor }
import ./history_store
import ./license { Shortage }
import ./license_store
import ./reconcile { Plan, Planner }
import ./refusals
import ./sync_keys
import ./turns

// A whole directory is far larger than any other request.
const options = http.Options { caller_kinds: access.syncer_kinds, max_body: 16 << 20 }

// A sync holds all that its dry reconcile did, and also the seats that it has moved. With twice the
// room, it can apply any plan that a dry reconcile could list.
const reconcile_memory = 1 << 30
const reconcile_options = http.Options { memory: reconcile_memory }
const sync_options = http.Options { memory: 2 * reconcile_memory }

pub fn add_routes(edit router: http.Router<Text>) {
  router.with(options, group => {
    // It's a POST for the sake of its body. As a query, it runs in a transaction that can't write.
    group.with(reconcile_options, inner => inner.query("POST /reconcile", dry_reconcile))

    // A repeat finds its plan out of date, unless all of the changes have since been undone.
    group.with(sync_options, inner => inner.write("POST /sync", submit))
  })
}

fn dry_reconcile(_: Syncer, edit tx: Tx, exported: Export) -> Plan {
  claim never uses Db.write
  claim if succeeds { last plan_for(_, exported) returned plan and plan == result }

  plan_for(edit tx, exported)
}

// The id of the plan that a dry reconcile gave for the same directory.
data Approved is http.Query { plan: Text }

fn submit(caller: Syncer, approved: Approved, exported: Export) -> http.Response {
  claim before apply_sync(syncer, _, _, plan_id, given) {
    identical(syncer, caller) and plan_id == approved.plan and identical(given, exported)
  }

  // The library can't read a key's label inside a transaction.
  by = match caller.key_id {
    some(id) => sync_keys.actor(id)
    none => db.snapshot(tx => access.administrator(edit tx, caller.id))
  }

  // This `with` can't move into `run_sync`, since a closure uses the provider where it's written.
  with Db = turns.sync_database() {
    turns.run_sync(
      () => db.transaction(tx => apply_sync(caller, edit tx, by, approved.plan, exported))
    )
  }
}

fn apply_sync(
  caller: Syncer,
  edit tx: Tx,
  by: Actor,
  plan_id: Text,
  exported: Export,
) -> http.Response {
  // It saves only what a dry reconcile would list now, and only if that's the plan that was
  // approved.
  claim never uses Db.write except [save]
  claim before save(_, _, saved) {
    last plan_for(_, exported) returned fresh
      and fresh == saved
      and saved.id == plan_id
      and saved.shortages.is_empty()
      and save never called
  }

  // A key never revokes a group's grant, or saves any other plan that needs an administrator.
  claim before save(_, _, saved) {
    caller.is_administrator
      or (saved.needs_administrator.is_empty() and not saved.revokes_group_grant())
  }

  // It turns down no approved plan that fits and that the caller may apply, and fails unless all of
  // it was saved.
  claim after plan_for returned fresh {
    fresh.id != plan_id
      or not fresh.shortages.is_empty()
      or not (caller.is_administrator or fresh.needs_administrator.is_empty())
      or save called
  }

  claim if succeeds { save returned _ }

  database.allow_long_pauses(edit tx)
  plan = plan_for(edit tx, exported)
  if plan.id != plan_id {
    fail error.conflict(
      "The changes would differ from that plan's. Reconcile again.",
      code: "stale_plan",
    )
  }

  if plan.shortages.first() is some(first) {
    fail refusals.not_enough_seats(first.product, Shortage {
      needed: first.needed,
      purchased: first.purchased,
    })
  }

  if not caller.is_administrator and not plan.needs_administrator.is_empty() {
    fail refusals.needs_administrator(plan.needs_administrator)
  }

  save(edit tx, by, plan)
  http.json(200, json.encode(plan))
}

// The licenses follow the memberships, and have to let go of a person or a group before it's
// removed.
fn save(edit tx: Tx, by: Actor, plan: Plan) {
  // Each write has the plan's own lists, and none is left out.
  spec listed = plan.directory
  claim before directory_store.put_synced_people(_, names) {
    names == listed.people.added + listed.people.adopted
  }

  claim before directory_store.put_synced_groups(_, names) {
    names == listed.groups.added + listed.groups.adopted
  }

  claim before directory_store.remove_people(_, names) { names == listed.people.removed }
  claim before directory_store.remove_groups(_, names) { names == listed.groups.removed }
  claim before license_store.change_coverage(_, rosters, change) {
    rosters == listed.members and change is :revoke(revoked) and every name: Text {
      revoked.people.has(name) == listed.people.removed.has(name)
        and revoked.groups.has(name) == listed.groups.removed.has(name)
    }
  }

  claim if succeeds {
    directory_store.put_synced_people returned _
      and directory_store.put_synced_groups returned _
      and license_store.change_coverage returned _
      and directory_store.remove_groups returned _
      and directory_store.remove_people returned _
  }

  // The history gets the plan, once that's known to be what changed.
  claim if succeeds { history_store.record_sync returned _ }
  claim before history_store.record_sync(_, _, recorded_updates, recorded_plan) {
    recorded_plan == plan
      and last license_store.change_coverage returned made
      and identical(made, recorded_updates)
      and plan.lists_just(made)
  }

  claim never uses Db.write except [
    directory_store.put_synced_people,
    directory_store.put_synced_groups,
    license_store.change_coverage,
    directory_store.remove_groups,
    directory_store.remove_people,
    history_store.record_sync,
  ]

  DirectoryChanges { people, groups, members } = plan.directory
  directory_store.put_synced_people(edit tx, people.added + people.adopted)
  directory_store.put_synced_groups(edit tx, groups.added + groups.adopted)

  // This finds the products for itself, so the check also covers any that the plan left out.
  removed = reconcile.removed_by(plan.directory)
  updates = license_store.change_coverage(edit tx, members, :revoke(removed))
  if not plan.lists_just(updates) {
    panic("a sync moves the seats and revokes the grants that its plan lists")
  }

  directory_store.remove_groups(edit tx, groups.removed)
  directory_store.remove_people(edit tx, people.removed)
  history_store.record_sync(edit tx, by, updates, plan)
}

fn plan_for(edit tx: Tx, exported: Export) -> Plan {
  // The plan goes from the stored directory to this export, by way of every product's own license.
  claim before Planner.new(from, to) {
    last directory_store.load returned stored
      and identical(stored, from)
      and identical(to, exported)
  }

  claim before Planner.add_product(_, product, license) {
    last license_store.load(_, product) returned stored and identical(stored, license)
  }

  claim before Planner.finish(_) {
    any license_store.product_names returned names {
      every product in names { Planner.add_product(_, product) returned _ }
    }
  }

  claim if succeeds { last Planner.finish returned plan and plan == result }

  // Whether it removes too many goes by the synced people who are stored now.
  claim if succeeds {
    last directory_store.load returned stored
      and result.needs_administrator.has(:many_people_removed)
        == result.removes_many_of(stored.people.values().count(source => source == :sync))
  }

  // A plan that a key could apply never frees many of the seats that a product has now.
  claim if succeeds and result.needs_administrator.is_empty() {
    every listed in result.products {
      any license_store.load(_, product) returned stored {
        product == listed.product and not listed.frees_many_of(stored.seats.size)
      }
    }
  }

  current = directory_store.load(edit tx)
  var planner = Planner(current, exported) catch unlisted {
    fail refusals.unlisted_member(unlisted)
  }

  products = license_store.product_names(edit tx)
  for at, product in products {
    invariant every done in 0..at { Planner.add_product(_, products[done]) returned _ }
    invariant every changed in planner.changed {
      any license_store.load(_, loaded) returned stored {
        loaded == changed.listed.product and stored.seats.size == changed.assigned
      }
    }

    planner.add_product(product, license_store.load(edit tx, product))
  }

  planner.finish()
}
