// The sync has listed ann, bo and art. The administrator added temp and launch.
fn school() -> Directory {
  Directory {
    people: Map.of_pairs([("ann", Source.sync), ("bo", :sync), ("temp", :manual)]),
    groups: Map.of_pairs([("art", Source.sync), ("launch", :manual)]),
    rosters: Map.of_pairs([("art", Set.of(["ann", "bo"])), ("launch", Set.of(["bo", "temp"]))]),
  }
}

fn changes_for(body: Str) -> DirectoryChanges {
  school().changes_to(school().after_sync(json.decode<Export>(body)))
}

const no_names = NameChanges { added: [], adopted: [], removed: [] }

test "the same directory changes nothing, whatever its order and repeats" {
  expect changes_for(`{"people":["bo","ann","bo"],"groups":{"art":["bo","ann","ann"]}}`)
    == DirectoryChanges { people: no_names, groups: no_names, members: [] }
}

test "an empty directory removes only what a sync has listed" {
  changes = changes_for(`{"people":[],"groups":{}}`)
  expect changes.people == NameChanges { ..no_names, removed: ["ann", "bo"] }
  expect changes.groups == NameChanges { ..no_names, removed: ["art"] }
  expect changes.members == [
    RosterChanges { group: "art", joined: [], left: ["ann", "bo"] },
    RosterChanges { group: "launch", joined: [], left: ["bo"] },
  ]
}

test "a sync adopts what it lists, and replaces a listed group's members" {
  changes = changes_for(
    `{"people":["ann","bo","cy","temp"],"groups":{"art":["ann","bo"],"launch":["cy","bo"],"new":[]}}`
  )
  expect changes.people == NameChanges { added: ["cy"], adopted: ["temp"], removed: [] }
  expect changes.groups == NameChanges { added: ["new"], adopted: ["launch"], removed: [] }
  expect changes.members == [RosterChanges { group: "launch", joined: ["cy"], left: ["temp"] }]
}

test "a member has to be among the directory's people" {
  expect changes_for(`{"people":["ann"],"groups":{"art":["ann","temp"]}}`) fails UnlistedMember {
    group: "art",
    person: "temp",
  }
}

test "a directory that's incomplete or unclear can't be read" {
  body = each(
    `{"people":[]}`,
    `{"groups":{}}`,
    `{"people":null,"groups":{}}`,
    `{"people":[],"groups":{"art":null}}`,
    `{"people":["Ann"],"groups":{}}`,
    `{"people":[],"groups":{"Art":[]}}`,
    `{"people":["ann"],"groups":{"art":["ann"],"art":[]}}`,
  )
  expect json.try_decode<Export>(body) is none
}
