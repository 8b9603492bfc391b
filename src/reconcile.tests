import ./directory { NameChanges }

fn listing(product: Text, taken: List<Text>, freed: List<Text>) -> ProductChanges {
  ProductChanges {
    product,
    taken: taken.map(person => ListedSeat { person, why: [] }),
    freed: freed.map(person => ListedSeat { person, why: [] }),
    revoked_from_people: [],
    revoked_from_groups: [],
  }
}

test "a plan matches the seats that moved only if it lists just those" {
  nobody = NameChanges { added: [], adopted: [], removed: [] }
  plan = Plan {
    id: "",
    directory: DirectoryChanges { people: nobody, groups: nobody, members: [] },
    products: [listing("cad", ["ann"], ["bo"]), listing("paint", [], [])],
    shortages: [],
  }

  seats = SeatChanges { taken: ["ann"], freed: ["bo"] }
  expect plan.moves_just(Map.of_pairs([("cad", seats)]))

  expect not plan.moves_just(Map())
  expect not plan.moves_just(Map.of_pairs([("cad", SeatChanges { ..seats, taken: ["cy"] })]))
  expect not plan.moves_just(Map.of_pairs([("cad", SeatChanges { ..seats, freed: [] })]))
  expect not plan.moves_just(Map.of_pairs([("cad", seats), (each("paint", "mail"), seats)]))
}
