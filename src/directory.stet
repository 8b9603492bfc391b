// What a sync does to people, groups and memberships, on plain values.
import json { Json }
import sql { Row }
import ./license { Rosters }
import ./names { Name }

// A sync owns whoever it has listed, and removes them when it stops listing them.
pub type Source = manual | sync
pub Source is Json
pub Source is Row

// `rosters` has an entry for each group.
pub data Directory { people: Map<Text, Source>, groups: Map<Text, Source>, rosters: Rosters }

// All that the school's or firm's own directory holds. Neither field has a default, since an empty
// one removes things.
pub data Export is Json { people: List<Name>, groups: Map<Name, List<Name>> }

pub data UnlistedMember { group: Text, person: Text }

// `adopted` were added by hand, and now belong to the sync.
pub data NameChanges is Json { added: List<Text>, adopted: List<Text>, removed: List<Text> }
pub data RosterChanges is Json { group: Text, joined: List<Text>, left: List<Text> }

pub fn RosterChanges.joining(group: Text, person: Text) -> RosterChanges {
  RosterChanges { group, joined: [person], left: [] }
}

pub fn RosterChanges.leaving(group: Text, person: Text) -> RosterChanges {
  RosterChanges { group, joined: [], left: [person] }
}

// Each list is in order, so the same changes are always written in the same way.
pub data DirectoryChanges is Json {
  people: NameChanges,
  groups: NameChanges,
  members: List<RosterChanges>,
}

// Fails if one of the export's groups has a member who isn't among its people.
pub fn Directory.after_sync(self, exported: Export) -> Directory {
  listed = Set.of(exported.people)
  people = sources_after_sync(@people, exported.people)
  groups = sources_after_sync(@groups, exported.groups.keys())

  var rosters = Map<Text, Set<Text>>()
  for group, members in @rosters {
    if groups.has(group) {
      rosters[group] = members.filter(person => people.has(person))
    }
  }

  for group, members in exported.groups {
    if members.first_where(person => not listed.has(person)) is some(person) {
      fail UnlistedMember { group, person }
    }

    rosters[group] = Set.of(members.map(person => Text(person)))
  }

  Directory { people, groups, rosters }
}

fn sources_after_sync(sources: Map<Text, Source>, listed: [Name]) -> Map<Text, Source> {
  var next = sources.filter((_, source) => source == :manual)
  for name in listed { next[name] = :sync }
  next
}

pub fn Directory.changes_to(self, next: Directory) -> DirectoryChanges {
  nobody = Set<Text>()
  all_groups = Set.of(@groups.keys() + next.groups.keys()).into_list().sorted()
  members = all_groups.filter_map(group => {
    (before, after) = (@rosters.get(group) else nobody, next.rosters.get(group) else nobody)
    if before == after { return none }
    RosterChanges {
      group,
      joined: after.difference(before).into_list().sorted(),
      left: before.difference(after).into_list().sorted(),
    }
  })

  DirectoryChanges {
    people: name_changes(@people, next.people),
    groups: name_changes(@groups, next.groups),
    members,
  }
}

fn name_changes(before: Map<Text, Source>, after: Map<Text, Source>) -> NameChanges {
  NameChanges {
    added: after.keys().filter(name => not before.has(name)).sorted(),
    adopted: before.keys()
      .filter(name => before[name] == :manual and after.get(name) == :sync)
      .sorted(),
    removed: before.keys().filter(name => not after.has(name)).sorted(),
  }
}
