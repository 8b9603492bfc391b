// The routes for people.
import json { Json }
import server/db { Page, Tx }
import server/http
import server/owned
import server/verbs { Verbs }
import ./access { Admin }
import ./directory { RosterChanges }
import ./directory_store { Person }
import ./history_store
import ./license { Grantees }
import ./license_store
import ./names { Name }

pub fn add_routes(edit router: http.Router<Text>) {
  router.read("GET /people", list_people)
  router.change("POST /people", add_person)
  router.change("DELETE /people/:person", remove_person)
}

fn list_people(_: Admin, paging: owned.Wanted<1000>) -> Page<Person> {
  db.page<Person>(directory_store.people(), "name", paging.page())
}

data NewPerson is Json { name: Name }

fn add_person(_: Admin, edit tx: Tx, new: NewPerson) -> http.Response {
  directory_store.add_person(edit tx, new.name)
  http.empty(201)
}

fn remove_person(admin: Admin, edit tx: Tx, person: Name) {
  directory_store.check_person(edit tx, person)
  groups = directory_store.groups_of(edit tx, person)
  left = groups.map(group => RosterChanges.leaving(group, person))
  updates = license_store.change_coverage(edit tx, left, Grantees.of_person(person))
  directory_store.remove_people(edit tx, [copy person])
  history_store.record_by_hand(edit tx, admin, updates, [:person_removed])
}
