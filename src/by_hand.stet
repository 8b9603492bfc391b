// Saves an administrator's change to the licenses or the memberships, along with its history.
import server/db { Tx }
import ./access { Admin }
import ./directory { RosterChanges }
import ./directory_store
import ./history_store
import ./license { Change }
import ./license_store
import ./names { Name }
import ./seat_reasons { Reason }

// Call either of these last in a transaction, as the history needs. `why` is for any seats that
// move.

pub fn change_product(edit tx: Tx, admin: Admin, product: Name, change: Change, why: List<Reason>) {
  claim if succeeds {
    last license_store.update returned made and history_store.record_by_hand(_, _, made) returned _
  }

  license_store.check_product(edit tx, product)
  updates = license_store.update(edit tx, [copy product], change)
  history_store.record_by_hand(edit tx, admin, updates, why)
}

// Whether every product took the change, and the history was given what that did to them.
pub spec fn is_directory_change_recorded() -> Bool {
  last license_store.change_coverage returned made
    and history_store.record_by_hand(_, _, made) returned _
}

// Changes groups' members, and the licenses with them. If `change` revokes or renames, the person
// or the group that it takes grants from is then removed.
pub fn change_directory(
  edit tx: Tx,
  admin: Admin,
  members: [RosterChanges],
  change: Change,
  why: List<Reason>,
) {
  claim if succeeds { is_directory_change_recorded() }

  updates = license_store.change_coverage(edit tx, members, change)
  former = change.former_grantees()
  for group in former.groups { directory_store.remove_groups(edit tx, [copy group]) }
  for person in former.people { directory_store.remove_people(edit tx, [copy person]) }
  history_store.record_by_hand(edit tx, admin, updates, why)
}
