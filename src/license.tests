fn rosters_of(groups: [(Str, [Str])]) -> Rosters {
  Map.of(groups, ((group, members)) => (copy group, Set.of(members.map(person => copy person))))
}

fn license_after(changes: [Change], rosters: Rosters) -> License {
  var license = License {}
  for change in changes { _ = license.apply(change, rosters) }
  license
}

fn License.holders(self) -> List<Text> { @seats.keys().sorted() }

test "a person who is reached through three groups holds one seat" {
  rosters = rosters_of([("art", ["ann"]), ("math", ["ann"]), ("music", ["ann"])])
  var license = license_after([:buy(1), :grant_to_person("ann")], rosters)
  for group in rosters.keys() {
    expect license.apply(:grant_to_group(group), rosters)
      == Difference { granted: GrantChanges { groups: [group] } }
  }

  expect license.holders() == ["ann"]
}

test "leaving a group frees a seat only if nothing else covers its holder" {
  var license = license_after(
    [:buy(3), :grant_to_group("art"), :grant_to_group("math"), :grant_to_person("bo")],
    rosters_of([("art", ["ann", "bo", "cy"]), ("math", ["ann"])]),
  )
  changes = license.apply(:follow_members, rosters_of([("art", []), ("math", ["ann"])]))
  expect changes == Difference { seats: SeatChanges { taken: [], freed: ["cy"] } }
  expect license.holders() == ["ann", "bo"]
}

test "a grant that doesn't fit is refused whole" {
  rosters = rosters_of([("art", ["ann", "bo", "cy"])])
  var license = license_after([:buy(2)], rosters)
  before = copy license
  expect license.apply(:grant_to_group("art"), rosters) fails Shortage { needed: 3, purchased: 2 }
  expect license == before
}

test "a seat that's freed can be taken in the same change" {
  var license = license_after([:buy(1), :grant_to_group("art")], rosters_of([("art", ["ann"])]))
  changes = license.apply(:follow_members, rosters_of([("art", ["bo"])]))
  expect changes == Difference { seats: SeatChanges { taken: ["bo"], freed: ["ann"] } }
}

test "only seats that are free can be retired" {
  var license = license_after([:buy(2), :buy(1), :grant_to_person("ann"), :retire(2)], Map())
  expect license.apply(:retire(1), Map()) fails Shortage { needed: 1, purchased: 0 }

  _ = license.apply(:revoke(Grantees.of_person("ann")), Map())
  expect license.apply(:retire(2), Map()) fails Shortage { needed: 0, purchased: -1 }
  _ = license.apply(:retire(1), Map())
  expect license.purchased() == 0
}

test "a change reports the purchases and the grants that it changed, and a repeat reports none" {
  rosters = rosters_of([("art", ["ann"]), ("math", [])])
  var license = license_after([:buy(3), :grant_to_group("art"), :grant_to_person("bo")], rosters)
  expect license.apply(:buy(2), rosters) == Difference { bought: 2 }
  expect license.apply(:retire(1), rosters) == Difference { bought: -1 }
  expect license.apply(:grant_to_person("bo"), rosters).is_empty()

  everyone = Grantees { people: Set.of(["bo", "ann"]), groups: Set.of(["math", "art"]) }
  expect license.apply(:revoke(everyone), rosters) == Difference {
    revoked: GrantChanges { groups: ["art"], people: ["bo"] },
    seats: SeatChanges { taken: [], freed: ["ann", "bo"] },
  }

  expect license.apply(:revoke(everyone), rosters).is_empty()
}

test "renaming a group moves its grant and no seat" {
  var license = license_after([:buy(1), :grant_to_group("art")], rosters_of([("art", ["ann"])]))
  rosters = rosters_of([("design", ["ann"])])
  expect license.apply(:rename_group(Rename { from: "art", to: "design" }), rosters) == Difference {
    revoked: GrantChanges { groups: ["art"] },
    granted: GrantChanges { groups: ["design"] },
  }

  expect license.apply(:rename_group(Rename { from: "math", to: "it" }), rosters).is_empty()
}

test "renaming a person moves their grant and their seat, though every seat is held" {
  var license = license_after(
    [:buy(2), :grant_to_group("art"), :grant_to_person("bo")],
    rosters_of([("art", ["ann"])]),
  )
  rosters = rosters_of([("art", ["ann.lee"])])
  expect license.apply(:rename_person(Rename { from: "ann", to: "ann.lee" }), rosters)
    == Difference { seats: SeatChanges { taken: ["ann.lee"], freed: ["ann"] } }
  expect license.apply(:rename_person(Rename { from: "bo", to: "al" }), rosters) == Difference {
    revoked: GrantChanges { people: ["bo"] },
    granted: GrantChanges { people: ["al"] },
    seats: SeatChanges { taken: ["al"], freed: ["bo"] },
  }
}
