// The only module that writes people, groups and memberships. To add or remove a member, call
// `license_store.change_coverage`, which also moves their seats.
import error
import json { Json }
import sql { Row }
import server/db { Tx }
import server/tables
import ./database { is_among }
import ./directory { Directory, Source }
import ./license { Rosters }
import ./names { Name }

type People {}
People is tables.Shared { name = "person" }

type Groups {}
Groups is tables.Shared { name = "staff_group" }

type Memberships {}
Memberships is tables.Shared { name = "membership" }

// ## People

pub data Person is Json, Row { name: Text, source: Source }

pub fn people() -> sql.Rows<Person> { "select name, source from {People.rows()}" }

pub fn find_person(edit tx: Tx, name: Str) -> Person {
  tx.one<Person>("select * from {people()} where name = {name}")
    else fail error.new(404, "No person has that name.", code: "unknown_person")
}

pub fn check_person(edit tx: Tx, name: Str) { _ = find_person(edit tx, name) }

pub fn add_person(edit tx: Tx, name: Name, source: Source) {
  added = tx.execute_and_count(
    "insert into {People.rows()} (name, source) values ({name}, {source}) on conflict do nothing"
  )
  if added == 0 {
    fail error.conflict("A person has that name.", code: "name_taken")
  }
}

// Adds these people for the sync, which adopts any who are there already.
pub fn put_synced_people(edit tx: Tx, names: [Text]) {
  rows = names.map(name => Person { name, source: :sync })
  _ = tx.insert_all(
    People.rows(),
    rows,
    on_conflict: "(name) do update set source = excluded.source",
  )
}

// The database refuses this while any of them has a grant, a seat or a membership.
pub fn remove_people(edit tx: Tx, names: [Text]) {
  tx.execute("delete from {People.rows()} where name = any({names})")
}

// ## Groups

pub data Group is Json, Row { name: Text, source: Source }

pub fn groups() -> sql.Rows<Group> { "select name, source from {Groups.rows()}" }

pub fn find_group(edit tx: Tx, name: Str) -> Group {
  tx.one<Group>("select * from {groups()} where name = {name}")
    else fail error.new(404, "No group has that name.", code: "unknown_group")
}

pub fn check_group(edit tx: Tx, name: Str) { _ = find_group(edit tx, name) }

pub fn add_group(edit tx: Tx, name: Name, source: Source) {
  added = tx.execute_and_count(
    "insert into {Groups.rows()} (name, source) values ({name}, {source}) on conflict do nothing"
  )
  if added == 0 {
    fail error.conflict("A group has that name.", code: "name_taken")
  }
}

// Adds these groups for the sync, which adopts any that are there already.
pub fn put_synced_groups(edit tx: Tx, names: [Text]) {
  rows = names.map(name => Group { name, source: :sync })
  _ = tx.insert_all(
    Groups.rows(),
    rows,
    on_conflict: "(name) do update set source = excluded.source",
  )
}

// The database refuses this while any of them has a grant. Their memberships go with them.
pub fn remove_groups(edit tx: Tx, names: [Text]) {
  tx.execute("delete from {Groups.rows()} where name = any({names})")
}

// ## Memberships

pub data Membership is Row { group_name: Text, person: Text }

pub fn memberships() -> sql.Rows<Membership> {
  "select group_name, person from {Memberships.rows()}"
}

pub fn members_of(group: Str) -> sql.Rows<Person> {
  """
    select name, source from {People.rows()}
    where name in (select person from {Memberships.rows()} where group_name = {group})
    """
}

pub fn groups_of(edit tx: Tx, person: Str) -> List<Text> {
  tx.all<Text>("select group_name from {Memberships.rows()} where person = {person} order by 1")
}

pub fn people_in(edit tx: Tx, group: Str) -> List<Text> {
  tx.all<Text>("select person from {Memberships.rows()} where group_name = {group}")
}

data Roster is Row { name: Text, members: Set<Text> }

pub fn rosters(edit tx: Tx, group_names: [Text]) -> Rosters {
  found = tx.all<Roster>("""
    select
      name,
      array(select person from {Memberships.rows()} where group_name = staff_group.name) as members
    from {Groups.rows()} where name = any({group_names})
    """)
  var by_group = Map<Text, Set<Text>>()
  for roster in take found { by_group.put(roster.name, roster.members) }
  by_group
}

pub fn add_members(edit tx: Tx, group: Text, members: [Text]) {
  if members.is_empty() { return }
  rows = members.map(person => Membership { group_name: group, person })
  _ = tx.insert_all(Memberships.rows(), rows, on_conflict: "do nothing")
}

pub fn remove_members(edit tx: Tx, group: Str, members: [Text]) {
  if members.is_empty() { return }
  tx.execute(
    "delete from {Memberships.rows()} where group_name = {group} and person {is_among(members)}"
  )
}

// ## The whole directory

pub fn load(edit tx: Tx) -> Directory {
  all_people = tx.all<Person>("select * from {people()}")
  all_groups = tx.all<Group>("select * from {groups()}")
  Directory {
    people: Map.of(all_people, person => (person.name, person.source)),
    groups: Map.of(all_groups, group => (group.name, group.source)),
    rosters: rosters(edit tx, all_groups.map(group => group.name)),
  }
}
