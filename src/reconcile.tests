import ./directory { NameChanges, Source }
import ./license { Grant, Seat }
import ./names { Name }

fn listing(product: Text, taken: List<Text>, freed: List<Text>) -> ProductChanges {
  ProductChanges {
    product,
    taken: taken.map(person => ListedSeat { person, why: [] }),
    freed: freed.map(person => ListedSeat { person, why: [] }),
    revoked_from_people: [],
    revoked_from_groups: [],
  }
}

fn updates_of(differences: [(Str, Difference)]) -> Map<Text, Update> {
  Map.of(differences, ((product, difference)) => {
    (copy product, Update { difference, purchased: 9, assigned: 1 })
  })
}

test "a plan matches what was changed only if it lists just that" {
  nobody = NameChanges { added: [], adopted: [], removed: [] }
  revokes_art = ProductChanges { ..listing("paint", [], []), revoked_from_groups: ["art"] }
  plan = Plan {
    id: "",
    directory: DirectoryChanges { people: nobody, groups: nobody, members: [] },
    products: [listing("cad", ["ann"], ["bo"]), revokes_art],
    shortages: [],
    needs_administrator: [],
  }

  seats = SeatChanges { taken: ["ann"], freed: ["bo"] }
  (cad, paint) = (Difference { seats }, Difference { revoked: GrantChanges { groups: ["art"] } })
  expect plan.lists_just(updates_of([("cad", cad), ("paint", paint)]))

  expect not plan.lists_just(Map())
  expect not plan.lists_just(updates_of([("cad", cad)]))
  expect not plan.lists_just(updates_of([("cad", cad), ("paint", Difference { ..paint, seats })]))
  expect not plan.lists_just(updates_of([("cad", cad), ("paint", paint), ("mail", cad)]))
  for other in [
    Difference { seats: SeatChanges { ..seats, taken: ["cy"] } },
    Difference { seats: SeatChanges { ..seats, freed: [] } },
    Difference { seats, revoked: GrantChanges { people: ["bo"] } },
    Difference { seats, granted: GrantChanges { people: ["ann"] } },
    Difference { seats, bought: 1 },
  ] {
    expect not plan.lists_just(updates_of([("cad", other), ("paint", paint)]))
  }
}

// ## Plans that need an administrator

fn numbered(prefix: Str, count: Int) -> List<Name> {
  List.filled_by(count, number => Name("{prefix}{number}"))
}

// The export also adds 50 people and adopts 50 more, and leaves alone another 50.
fn risks_of_removing(leavers: Int, synced: Int) -> List<Risk> {
  var people = Map<Text, Source>()
  for name in numbered("synced", synced) { people[name] = :sync }
  for name in numbered("manual", 100) { people[name] = :manual }
  listed = numbered("synced", synced - leavers) + numbered("manual", 50) + numbered("new", 50)
  current = Directory { people, groups: Map(), rosters: Map() }
  Planner(current, Export { people: listed, groups: Map() }).finish().needs_administrator
}

test "a plan may remove one person, or a tenth of those who were synced, and no more" {
  for (leavers, synced) in [(0, 0), (1, 1), (1, 9), (2, 20), (2, 29), (3, 30), (500, 5000)] {
    expect risks_of_removing(leavers, synced) == []
  }

  for (leavers, synced) in [(2, 2), (2, 19), (3, 29), (500, 4999), (501, 5000)] {
    expect risks_of_removing(leavers, synced) == [:many_people_removed]
  }
}

test "removing a group needs an administrator if it has a grant, even one that takes no seat" {
  current = Directory {
    people: Map(),
    groups: Map.of_pairs([("art", Source.sync)]),
    rosters: Map.of_pairs([("art", Set<Text>())]),
  }

  var planner = Planner(current, Export { people: [], groups: Map() })
  planner.add_product("cad", License {})
  expect (copy planner).finish().needs_administrator == []

  planner.add_product("paint", License { group_grants: Map.of_pairs([("art", Grant {})]) })
  expect planner.finish().needs_administrator == [:group_grant_revoked]
}

// Where someone stands with cad and its group, before a sync and after it.
data Standing { has_grant: Bool, was_member: Bool, is_member: Bool, leaves: Bool }

type Headcount = Int where 0 <= it <= 12
type Cohorts = List<(Standing, Headcount)> where it.size <= 6

fn names_where(everyone: [Standing], is_wanted: fn(Standing) -> Bool) -> List<Name> {
  var names = List<Name>()
  for at, standing in everyone {
    if is_wanted(standing) { names.push(Name("p{at}")) }
  }

  names
}

fn license_of(granted: [Name], groups: [Text], holders: [Name]) -> License {
  License {
    person_grants: Map.of(granted, name => (Text(name), Grant {})),
    group_grants: Map.of(groups, group => (group, Grant {})),
    seats: Map.of(holders, name => (Text(name), Seat {})),
  }
}

test "a plan is held back exactly if it frees ten of a product's seats and most of them" (
  cohorts: Cohorts,
  is_cad_first: Bool,
) {
  everyone = cohorts.flat_map(((standing, count)) => List.filled(count, standing))
  held = names_where(everyone, it => it.has_grant or it.was_member)
  kept = names_where(everyone, it => not it.leaves and (it.has_grant or it.is_member))
  current = Directory {
    people: Map.of(names_where(everyone, _ => true), name => (Text(name), Source.sync)),
    groups: Map.of_pairs([("art", Source.sync)]),
    rosters: Map.of_pairs([("art", Set.of(names_where(everyone, it => it.was_member).map(Text)))]),
  }

  members = names_where(everyone, it => it.is_member and not it.leaves)
  exported = Export {
    people: names_where(everyone, it => not it.leaves),
    groups: Map.of_pairs([(Name("art"), members)]),
  }

  // Mail loses only the leavers' seats, and has so many others that they're never most of it.
  mailed = names_where(everyone, _ => true) + numbered("other", 100)
  products: List<(Text, License)> = [
    ("cad", license_of(names_where(everyone, it => it.has_grant), ["art"], held)),
    ("mail", license_of(mailed, [], mailed)),
  ]

  var planner = Planner(current, exported)
  for (name, license) in if is_cad_first { products } else { products.reversed() } {
    planner.add_product(name, license)
  }

  freed = held.count(name => not kept.has(name))
  is_held_back = planner.finish().needs_administrator.has(:many_seats_freed)
  expect is_held_back == (freed > 9 and freed > held.size - freed)
}
