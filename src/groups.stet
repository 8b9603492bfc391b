// The routes for groups and their members.
import json { Json }
import server/db { Db, Page, Tx }
import server/http
import server/owned
import server/verbs { Verbs }
import ./access { Admin }
import ./by_hand
import ./directory { RosterChanges }
import ./directory_store { Group, Person }
import ./license { Grantees, Rename }
import ./license_store
import ./names { Name }
import ./seat_reasons { InGroup, Reason }
import ./turns

pub fn add_routes(edit router: http.Router<Text>) {
  router.read("GET /groups", list_groups)
  turns.add_change(edit router, "POST /groups", add_group)
  turns.add_change(edit router, "DELETE /groups/:group", remove_group)
  turns.add_change(edit router, "POST /groups/:group/renames", rename_group)
  router.query("GET /groups/:group/members", list_members)
  turns.add_change(edit router, "PUT /groups/:group/members/:person", add_member)
  turns.add_change(edit router, "DELETE /groups/:group/members/:person", remove_member)
}

fn list_groups(_: Admin, paging: owned.Wanted<1000>) -> Page<Group> {
  db.page<Group>(directory_store.groups(), "name", paging.page())
}

data NewGroup is Json { name: Name }

fn add_group(_: Admin, edit tx: Tx, new: NewGroup) -> http.Response {
  directory_store.add_group(edit tx, new.name, :manual)
  http.empty(201)
}

fn remove_group(admin: Admin, edit tx: Tx, group: Name) {
  claim if succeeds { by_hand.is_directory_change_recorded() }

  directory_store.check_group(edit tx, group)
  why: Reason = :group_removed(InGroup { group })
  by_hand.change_directory(edit tx, admin, [], :revoke(Grantees.of_group(group)), [why])
}

// A name is an id, so this adds the new one, gives it all that the old one had, and removes that.
fn rename_group(admin: Admin, edit tx: Tx, group: Name, new: NewGroup) {
  claim if new.name == group { Db.write never called }

  // The new name was free, and gets the old one's source and members.
  claim before license_store.change_coverage(_, rosters, change) {
    change == :rename_group(Rename { from: group, to: new.name })
      and last directory_store.find_group(_, group) returned stored
      and directory_store.add_group(_, new.name, stored.source) returned _
      and last directory_store.people_in(_, group) returned people
      and rosters == [RosterChanges { group: new.name, joined: people, left: [] }]
  }

  claim before directory_store.remove_groups(_, names) { names == [group] }
  claim if succeeds and new.name != group { directory_store.remove_groups returned _ }
  claim if succeeds and new.name != group { by_hand.is_directory_change_recorded() }

  found = directory_store.find_group(edit tx, group)
  if new.name == group { return }
  directory_store.add_group(edit tx, new.name, found.source)

  members = directory_store.people_in(edit tx, group)
  moved = RosterChanges { group: new.name, joined: members, left: [] }
  rename = Rename { from: group, to: new.name }
  by_hand.change_directory(edit tx, admin, [moved], :rename_group(rename), why: [])
}

fn list_members(_: Admin, edit tx: Tx, group: Name, paging: owned.Wanted<1000>) -> Page<Person> {
  directory_store.check_group(edit tx, group)
  tx.page<Person>(directory_store.members_of(group), "name", paging.page())
}

fn add_member(admin: Admin, edit tx: Tx, group: Name, person: Name) {
  // If any product refuses, so does the route, which undoes the membership and the other products.
  claim if succeeds { by_hand.is_directory_change_recorded() }

  directory_store.check_group(edit tx, group)
  directory_store.check_person(edit tx, person)
  why: Reason = :joined_group(InGroup { group })
  joined = RosterChanges.joining(group, person)
  by_hand.change_directory(edit tx, admin, [joined], :follow_members, [why])
}

fn remove_member(admin: Admin, edit tx: Tx, group: Name, person: Name) {
  claim if succeeds { by_hand.is_directory_change_recorded() }

  directory_store.check_group(edit tx, group)
  directory_store.check_person(edit tx, person)
  why: Reason = :left_group(InGroup { group })
  left = RosterChanges.leaving(group, person)
  by_hand.change_directory(edit tx, admin, [left], :follow_members, [why])
}
