// The routes for people.
import json { Json }
import server/db { Db, Page, Tx }
import server/http
import server/owned
import server/verbs { Verbs }
import ./access { Admin }
import ./by_hand
import ./directory { RosterChanges, Source }
import ./directory_store { Person }
import ./history_store
import ./license { Grantees, Rename }
import ./license_store
import ./names { Name }
import ./seat_reasons { OfRename }
import ./turns

pub fn add_routes(edit router: http.Router<Text>) {
  router.read("GET /people", list_people)
  turns.add_change(edit router, "POST /people", add_person)
  router.query("GET /people/:person", show_person)
  turns.add_change(edit router, "DELETE /people/:person", remove_person)
  turns.add_change(edit router, "POST /people/:person/renames", rename_person)
}

fn list_people(_: Admin, paging: owned.Wanted<1000>) -> Page<Person> {
  db.page<Person>(directory_store.people(), "name", paging.page())
}

data NewPerson is Json { name: Name }

fn add_person(_: Admin, edit tx: Tx, new: NewPerson) -> http.Response {
  directory_store.add_person(edit tx, new.name, :manual)
  http.empty(201)
}

data HeldSeat is Json { product: Text, is_direct: Bool, groups: List<Text>, since: Moment }
data Profile is Json { name: Text, source: Source, groups: List<Text>, seats: List<HeldSeat> }

fn show_person(_: Admin, edit tx: Tx, person: Name) -> Profile {
  found = directory_store.find_person(edit tx, person)
  groups = directory_store.groups_of(edit tx, person).sorted()
  taken = history_store.last_taken(edit tx, person)
  seats = license_store.seats_of(edit tx, person).map(seat => HeldSeat {
    product: seat.product,
    is_direct: seat.holder.is_direct,
    groups: seat.holder.groups.sorted(),
    since: taken.get(seat.product) else panic("the history has every seat that's held"),
  })

  Profile {
    name: found.name,
    source: found.source,
    groups,
    seats: seats.sorted_by(seat => seat.product[..]),
  }
}

fn remove_person(admin: Admin, edit tx: Tx, person: Name) {
  claim if succeeds { by_hand.is_directory_change_recorded() }

  directory_store.check_person(edit tx, person)
  groups = directory_store.groups_of(edit tx, person)
  left = groups.map(group => RosterChanges.leaving(group, person))
  removed = Grantees.of_person(person)
  by_hand.change_directory(edit tx, admin, left, :revoke(removed), [:person_removed])
}

// A name is an id, so this adds the new one, gives it all that the old one had, and removes that.
// Each seat is freed and taken in one change, so no spare one is needed.
fn rename_person(admin: Admin, edit tx: Tx, person: Name, new: NewPerson) {
  claim if new.name == person { Db.write never called }

  // The new name was free, and gets the old one's source, and its place in each of its groups.
  claim before license_store.change_coverage(_, rosters, change) {
    change == :rename_person(Rename { from: person, to: new.name })
      and last directory_store.find_person(_, person) returned stored
      and directory_store.add_person(_, new.name, stored.source) returned _
      and last directory_store.groups_of(_, person) returned joined
      and rosters
        == joined.map(group => RosterChanges { group, joined: [new.name], left: [person] })
  }

  claim before directory_store.remove_people(_, names) { names == [person] }
  claim if succeeds and new.name != person { directory_store.remove_people returned _ }
  claim if succeeds and new.name != person { by_hand.is_directory_change_recorded() }

  found = directory_store.find_person(edit tx, person)
  if new.name == person { return }
  directory_store.add_person(edit tx, new.name, found.source)

  groups = directory_store.groups_of(edit tx, person)
  moved = groups.map(group => RosterChanges { group, joined: [new.name], left: [person] })
  rename = Rename { from: person, to: new.name }
  names = OfRename { from: Box.of(rename.from), to: Box.of(rename.to) }
  by_hand.change_directory(edit tx, admin, moved, :rename_person(rename), [:renamed(names)])
}
