import ./directory { NameChanges, Source }
import ./license { Grant }
import ./names { Name }

fn listing(product: Text, taken: List<Text>, freed: List<Text>) -> ProductChanges {
  ProductChanges {
    product,
    taken: taken.map(person => ListedSeat { person, why: [] }),
    freed: freed.map(person => ListedSeat { person, why: [] }),
    revoked_from_people: [],
    revoked_from_groups: [],
  }
}

test "a plan matches the seats that moved only if it lists just those" {
  nobody = NameChanges { added: [], adopted: [], removed: [] }
  plan = Plan {
    id: "",
    directory: DirectoryChanges { people: nobody, groups: nobody, members: [] },
    products: [listing("cad", ["ann"], ["bo"]), listing("paint", [], [])],
    shortages: [],
    needs_administrator: [],
  }

  seats = SeatChanges { taken: ["ann"], freed: ["bo"] }
  expect plan.moves_just(Map.of_pairs([("cad", seats)]))

  expect not plan.moves_just(Map())
  expect not plan.moves_just(Map.of_pairs([("cad", SeatChanges { ..seats, taken: ["cy"] })]))
  expect not plan.moves_just(Map.of_pairs([("cad", SeatChanges { ..seats, freed: [] })]))
  expect not plan.moves_just(Map.of_pairs([("cad", seats), (each("paint", "mail"), seats)]))
}

// ## Plans that need an administrator

fn numbered(prefix: Str, count: Int) -> List<Name> {
  List.filled_by(count, number => Name("{prefix}{number}"))
}

// The export also adds 50 people and adopts 50 more, and leaves alone another 50.
fn risks_of_removing(leavers: Int, synced: Int) -> List<Risk> {
  var people = Map<Text, Source>()
  for name in numbered("synced", synced) { people[name] = :sync }
  for name in numbered("manual", 100) { people[name] = :manual }
  listed = numbered("synced", synced - leavers) + numbered("manual", 50) + numbered("new", 50)
  current = Directory { people, groups: Map(), rosters: Map() }
  Planner(current, Export { people: listed, groups: Map() }).finish().needs_administrator
}

test "a plan may remove one person, or a tenth of those who were synced, and no more" {
  for (leavers, synced) in [(0, 0), (1, 1), (1, 9), (2, 20), (2, 29), (3, 30), (500, 5000)] {
    expect risks_of_removing(leavers, synced) == []
  }

  for (leavers, synced) in [(2, 2), (2, 19), (3, 29), (500, 4999), (501, 5000)] {
    expect risks_of_removing(leavers, synced) == [:many_people_removed]
  }
}

test "removing a group needs an administrator if it has a grant, even one that takes no seat" {
  current = Directory {
    people: Map(),
    groups: Map.of_pairs([("art", Source.sync)]),
    rosters: Map.of_pairs([("art", Set<Text>())]),
  }

  var planner = Planner(current, Export { people: [], groups: Map() })
  planner.add_product("cad", License {})
  expect (copy planner).finish().needs_administrator == []

  planner.add_product("paint", License { group_grants: Map.of_pairs([("art", Grant {})]) })
  expect planner.finish().needs_administrator == [:group_grant_revoked]
}
