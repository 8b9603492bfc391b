import ./directory { NameChanges, Source }
import ./license { Grant }
import ./names { Name }

fn listing(product: Text, taken: List<Text>, freed: List<Text>) -> ProductChanges {
  ProductChanges {
    product,
    taken: taken.map(person => ListedSeat { person, why: [] }),
    freed: freed.map(person => ListedSeat { person, why: [] }),
    revoked_from_people: [],
    revoked_from_groups: [],
  }
}

fn updates_of(differences: [(Str, Difference)]) -> Map<Text, Update> {
  Map.of(differences, ((product, difference)) => {
    (copy product, Update { difference, purchased: 9, assigned: 1 })
  })
}

test "a plan matches what was changed only if it lists just that" {
  nobody = NameChanges { added: [], adopted: [], removed: [] }
  revokes_art = ProductChanges { ..listing("paint", [], []), revoked_from_groups: ["art"] }
  plan = Plan {
    id: "",
    directory: DirectoryChanges { people: nobody, groups: nobody, members: [] },
    products: [listing("cad", ["ann"], ["bo"]), revokes_art],
    shortages: [],
    needs_administrator: [],
  }

  seats = SeatChanges { taken: ["ann"], freed: ["bo"] }
  (cad, paint) = (Difference { seats }, Difference { revoked: GrantChanges { groups: ["art"] } })
  expect plan.lists_just(updates_of([("cad", cad), ("paint", paint)]))

  expect not plan.lists_just(Map())
  expect not plan.lists_just(updates_of([("cad", cad)]))
  expect not plan.lists_just(updates_of([("cad", cad), ("paint", Difference { ..paint, seats })]))
  expect not plan.lists_just(updates_of([("cad", cad), ("paint", paint), ("mail", cad)]))
  for other in [
    Difference { seats: SeatChanges { ..seats, taken: ["cy"] } },
    Difference { seats: SeatChanges { ..seats, freed: [] } },
    Difference { seats, revoked: GrantChanges { people: ["bo"] } },
    Difference { seats, granted: GrantChanges { people: ["ann"] } },
    Difference { seats, bought: 1 },
  ] {
    expect not plan.lists_just(updates_of([("cad", other), ("paint", paint)]))
  }
}

// ## Plans that need an administrator

fn numbered(prefix: Str, count: Int) -> List<Name> {
  List.filled_by(count, number => Name("{prefix}{number}"))
}

// The export also adds 50 people and adopts 50 more, and leaves alone another 50.
fn risks_of_removing(leavers: Int, synced: Int) -> List<Risk> {
  var people = Map<Text, Source>()
  for name in numbered("synced", synced) { people[name] = :sync }
  for name in numbered("manual", 100) { people[name] = :manual }
  listed = numbered("synced", synced - leavers) + numbered("manual", 50) + numbered("new", 50)
  current = Directory { people, groups: Map(), rosters: Map() }
  Planner(current, Export { people: listed, groups: Map() }).finish().needs_administrator
}

test "a plan may remove one person, or a tenth of those who were synced, and no more" {
  for (leavers, synced) in [(0, 0), (1, 1), (1, 9), (2, 20), (2, 29), (3, 30), (500, 5000)] {
    expect risks_of_removing(leavers, synced) == []
  }

  for (leavers, synced) in [(2, 2), (2, 19), (3, 29), (500, 4999), (501, 5000)] {
    expect risks_of_removing(leavers, synced) == [:many_people_removed]
  }
}

test "removing a group needs an administrator if it has a grant, even one that takes no seat" {
  current = Directory {
    people: Map(),
    groups: Map.of_pairs([("art", Source.sync)]),
    rosters: Map.of_pairs([("art", Set<Text>())]),
  }

  var planner = Planner(current, Export { people: [], groups: Map() })
  planner.add_product("cad", License {})
  expect (copy planner).finish().needs_administrator == []

  planner.add_product("paint", License { group_grants: Map.of_pairs([("art", Grant {})]) })
  expect planner.finish().needs_administrator == [:group_grant_revoked]
}
