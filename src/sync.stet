// The routes that bring the stored people and groups in line with the directory.
import error
import json
import server/db { Tx }
import server/http
import server/verbs { Verbs }
import ./access { Syncer }
import ./directory { DirectoryChanges, Export }
import ./directory_store
import ./license { Shortage }
import ./license_store
import ./reconcile { Plan, Planner }
import ./refusals

// A whole directory is far larger than any other request.
const options = http.Options { caller_kinds: access.syncer_kinds, max_body: 16 << 20 }

pub fn add_routes(edit router: http.Router<Text>) {
  router.with(options, group => {
    // It's a POST for the sake of its body. As a query, it runs in a transaction that can't write.
    group.query("POST /reconcile", dry_reconcile)

    // A repeat can't apply anything twice, since the plan that it names is out of date by then.
    group.change("POST /sync", apply_sync, key: :ignored)
  })
}

fn dry_reconcile(_: Syncer, edit tx: Tx, exported: Export) -> Plan { plan_for(edit tx, exported) }

// The id of the plan that a dry reconcile gave for the same directory.
data Approved is http.Query { plan: Text }

fn apply_sync(_: Syncer, edit tx: Tx, approved: Approved, exported: Export) -> http.Response {
  plan = plan_for(edit tx, exported)
  if plan.id != approved.plan {
    fail error.conflict(
      "The changes would differ from that plan's. Reconcile again.",
      code: "stale_plan",
    )
  }

  if plan.shortages.first() is some(first) {
    fail refusals.not_enough_seats(first.product, Shortage {
      needed: first.needed,
      purchased: first.purchased,
    })
  }

  save(edit tx, plan)
  http.json(200, json.encode(plan))
}

// The licenses follow the memberships, and have to let go of a person or a group before it's
// removed.
fn save(edit tx: Tx, plan: Plan) {
  DirectoryChanges { people, groups, members } = plan.directory
  directory_store.put_synced_people(edit tx, people.added + people.adopted)
  directory_store.put_synced_groups(edit tx, groups.added + groups.adopted)

  // This finds the products for itself, so the check also covers any that the plan left out.
  moved = license_store.change_coverage(edit tx, members, reconcile.removed_by(plan.directory))
  if moved != plan.moved_seats() {
    panic("a sync takes and frees the seats that its plan lists")
  }

  directory_store.remove_groups(edit tx, groups.removed)
  directory_store.remove_people(edit tx, people.removed)
}

fn plan_for(edit tx: Tx, exported: Export) -> Plan {
  current = directory_store.load(edit tx)
  var planner = Planner(current, exported) catch unlisted {
    fail refusals.unlisted_member(unlisted)
  }

  for product in license_store.product_names(edit tx) {
    planner.add_product(product, license_store.load(edit tx, product))
  }

  planner.finish()
}
