// What a sync does to people, groups and memberships, on plain values.
import json { Json }
import sql { Row }
import ./license { Rosters, is_member }
import ./names { Name }

// A sync owns whoever it has listed, and removes them when it stops listing them.
pub type Source = manual | sync
pub Source is Json
pub Source is Row

// `rosters` has an entry for each group.
pub data Directory { people: Map<Text, Source>, groups: Map<Text, Source>, rosters: Rosters }

// All that the school's or firm's own directory holds. Neither field has a default, since an empty
// one removes things.
pub data Export is Json { people: List<Name>, groups: Map<Name, List<Name>> }

pub data UnlistedMember { group: Text, person: Text }

// `adopted` were added by hand, and now belong to the sync.
pub data NameChanges is Json { added: List<Text>, adopted: List<Text>, removed: List<Text> }
pub data RosterChanges is Json { group: Text, joined: List<Text>, left: List<Text> }

pub fn RosterChanges.joining(group: Text, person: Text) -> RosterChanges {
  RosterChanges { group, joined: [person], left: [] }
}

pub fn RosterChanges.leaving(group: Text, person: Text) -> RosterChanges {
  RosterChanges { group, joined: [], left: [person] }
}

// Each list is in order, so the same changes are always written in the same way.
pub data DirectoryChanges is Json {
  people: NameChanges,
  groups: NameChanges,
  members: List<RosterChanges>,
}

spec fn is_listed_in(name: Text, names: [Name]) -> Bool {
  any listed in names { listed == name }
}

spec fn Export.has_group(self, group: Text) -> Bool {
  any listed, _ in @groups { listed == group }
}

spec fn Export.has_member(self, group: Text, person: Text) -> Bool {
  any listed, members in @groups { listed == group and is_listed_in(person, members) }
}

// What a sync leaves of a person or a group, which is none if it's removed or was never there.
spec fn source_after_sync(before: Source?, is_listed: Bool) -> Source? {
  if is_listed { :sync } else if before == :manual { :manual } else { none }
}

// Fails if one of the export's groups has a member who isn't among its people.
pub fn Directory.after_sync(self, exported: Export) -> Directory {
  claim succeeds == every _, members in exported.groups {
    every person in members { exported.people.has(person) }
  }

  claim every name: Text {
    if succeeds {
      result.people.get(name)
          == source_after_sync(@people.get(name), is_listed_in(name, exported.people))
        and result.groups.get(name)
          == source_after_sync(@groups.get(name), exported.has_group(name))
    }
  }

  // A listed group gets just the listed members. Any other keeps those who remain, if it does.
  claim every group: Text, person: Text {
    if succeeds {
      is_member(person, group, result.rosters)
        == if exported.has_group(group) {
          exported.has_member(group, person)
        } else {
          is_member(person, group, @rosters)
            and result.groups.has(group)
            and result.people.has(person)
        }
    }
  }

  // No export, however short, removes what was added by hand.
  claim every name: Text {
    if succeeds {
      (@people.get(name) != :manual or result.people.has(name))
        and (@groups.get(name) != :manual or result.groups.has(name))
    }
  }

  // Nobody who is removed stays in a group, where they would keep a seat.
  claim every group: Text, person: Text {
    if succeeds and is_member(person, group, result.rosters) {
      result.people.has(person) and result.groups.has(group)
    }
  }

  listed = Set.of(exported.people)
  people = sources_after_sync(@people, exported.people)
  groups = sources_after_sync(@groups, exported.groups.keys())

  var rosters = remaining_members(@rosters, people, groups)
  spec remaining = rosters
  for group, members in exported.groups {
    invariant every done, its_members in exported.groups {
      _rest.has(done) or every person: Text {
        is_member(person, done, rosters) == is_listed_in(person, its_members)
      }
    }

    invariant every other: Text {
      exported.has_group(other) or identical(rosters.get(other), remaining.get(other))
    }

    if members.first_where(person => not listed.has(person)) is some(person) {
      fail UnlistedMember { group, person }
    }

    rosters[group] = Set.of(members.map(person => Text(person)))
  }

  Directory { people, groups, rosters }
}

fn remaining_members(
  rosters: Rosters,
  people: Map<Text, Source>,
  groups: Map<Text, Source>,
) -> Rosters {
  claim every group: Text, person: Text {
    is_member(person, group, result)
      == (is_member(person, group, rosters) and groups.has(group) and people.has(person))
  }

  var remaining = Map<Text, Set<Text>>()
  for group, members in rosters {
    invariant every done: Text, person: Text {
      is_member(person, done, remaining)
        == (not _rest.has(done)
          and is_member(person, done, rosters)
          and groups.has(done)
          and people.has(person))
    }

    if groups.has(group) {
      remaining[group] = members.filter(person => people.has(person))
    }
  }

  remaining
}

fn sources_after_sync(sources: Map<Text, Source>, listed: [Name]) -> Map<Text, Source> {
  claim every name: Text {
    result.get(name) == source_after_sync(sources.get(name), is_listed_in(name, listed))
  }

  var next = sources.filter((_, source) => source == :manual)
  for name in listed { next[name] = :sync }
  next
}

spec fn NameChanges.are_exact(self, before: Map<Text, Source>, after: Map<Text, Source>) -> Bool {
  every name: Text {
    @added.has(name) == (after.has(name) and not before.has(name))
      and @adopted.has(name) == (before.get(name) == :manual and after.get(name) == :sync)
      and @removed.has(name) == (before.has(name) and not after.has(name))
  }
}

pub spec fn DirectoryChanges.joins(self, person: Text, group: Text) -> Bool {
  any roster in @members { roster.group == group and roster.joined.has(person) }
}

pub spec fn DirectoryChanges.leaves(self, person: Text, group: Text) -> Bool {
  any roster in @members { roster.group == group and roster.left.has(person) }
}

// Whether these are all of the differences between two directories, and nothing more.
pub spec fn DirectoryChanges.are_exact(self, before: Directory, after: Directory) -> Bool {
  @people.are_exact(before.people, after.people)
    and @groups.are_exact(before.groups, after.groups)
    and every group: Text, person: Text {
      was_in = is_member(person, group, before.rosters)
      is_in = is_member(person, group, after.rosters)
      @joins(person, group) == (is_in and not was_in)
        and @leaves(person, group) == (was_in and not is_in)
    }
}

pub fn Directory.changes_to(self, next: Directory) -> DirectoryChanges {
  claim result.are_exact(self, next)

  DirectoryChanges {
    people: name_changes(@people, next.people),
    groups: name_changes(@groups, next.groups),
    members: member_changes(@rosters, next.rosters),
  }
}

fn member_changes(before: Rosters, after: Rosters) -> List<RosterChanges> {
  claim every roster in result { roster.are_exact(before, after) }
  claim every group: Text {
    is_unchanged(group, before, after) or any roster in result { roster.group == group }
  }

  groups = Set.of(before.keys() + after.keys()).into_list().sorted()
  prove every group: Text { groups.has(group) == (before.has(group) or after.has(group)) }
  var changed = List<RosterChanges>()
  for at, group in groups {
    invariant every done in 0..at {
      is_unchanged(groups[done], before, after)
        or any roster in changed { roster.group == groups[done] }
    }

    if roster_changes(group, before, after) is some(roster) { changed.push(roster) }
  }

  changed
}

spec fn is_unchanged(group: Text, before: Rosters, after: Rosters) -> Bool {
  every person: Text {
    is_member(person, group, before) == is_member(person, group, after)
  }
}

spec fn RosterChanges.are_exact(self, before: Rosters, after: Rosters) -> Bool {
  every person: Text {
    (was_in, is_in) = (is_member(person, @group, before), is_member(person, @group, after))
    @joined.has(person) == (is_in and not was_in) and @left.has(person) == (was_in and not is_in)
  }
}

fn roster_changes(group: Text, before: Rosters, after: Rosters) -> RosterChanges? {
  claim if result is some(roster) {
    roster.group == group and roster.are_exact(before, after)
  } else {
    is_unchanged(group, before, after)
  }

  nobody = Set<Text>()
  (had, has) = (before.get(group) else nobody, after.get(group) else nobody)
  if had == has { return none }
  RosterChanges {
    group,
    joined: has.difference(had).into_list().sorted(),
    left: had.difference(has).into_list().sorted(),
  }
}

fn name_changes(before: Map<Text, Source>, after: Map<Text, Source>) -> NameChanges {
  claim result.are_exact(before, after)

  NameChanges {
    added: after.keys().filter(name => not before.has(name)).sorted(),
    adopted: before.keys()
      .filter(name => before[name] == :manual and after.get(name) == :sync)
      .sorted(),
    removed: before.keys().filter(name => not after.has(name)).sorted(),
  }
}
