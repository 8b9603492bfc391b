// The routes that bring the stored people and groups in line with the directory.
import server/db { Tx }
import server/http
import server/verbs { Verbs }
import ./access { Admin }
import ./directory { Export }
import ./directory_store
import ./license_store
import ./reconcile { Plan, Planner }
import ./refusals

// A whole directory is far larger than any other request.
const limits = http.Options { max_body: 16 << 20, memory: 1 << 30, cpu: 30s, time_limit: 10m }

pub fn add_routes(edit router: http.Router<Text>) {
  router.with(limits, group => {
    // It's a POST for the sake of its body. As a query, it runs in a transaction that can't write.
    group.query("POST /reconcile", dry_reconcile)
  })
}

fn dry_reconcile(_: Admin, edit tx: Tx, exported: Export) -> Plan { plan_for(edit tx, exported) }

fn plan_for(edit tx: Tx, exported: Export) -> Plan {
  current = directory_store.load(edit tx)
  var planner = Planner(current, exported) catch unlisted {
    fail refusals.unlisted_member(unlisted)
  }

  for product in license_store.product_names(edit tx) {
    planner.add_product(product, license_store.load(edit tx, product))
  }

  planner.finish()
}
