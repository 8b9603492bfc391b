// A slow, plain version of the whole service, which calls none of its code. It stores no seats, and
// works out who holds one each time that it's asked.
import json { Json }

// Each is in the order of its names, as the server's lists are.
pub type Person = ann | bo | cy
pub type Group = art | math
pub type Product = cad | paint

// A directory. Members of a group or people that it doesn't list aren't sent.
pub data Listing { people: Set<Person>, groups: Set<Group>, members: Set<(Group, Person)> }

pub type Action =
  | add_person(Person)
  | remove_person(Person)
  | rename_person(Person, Person)
  | add_group(Group)
  | remove_group(Group)
  | rename_group(Group, Group)
  | join(Group, Person)
  | leave(Group, Person)
  | grant_group(Product, Group)
  | revoke_group(Product, Group)
  | grant_person(Product, Person)
  | revoke_person(Product, Person)
  | buy(Product)
  | retire(Product)
  | sync(Listing)
  | sync_by_key(Listing)

// Every action but a sync.
pub fn changes_by_hand() -> List<Action> {
  var actions = List<Action>()
  for person in Person.all {
    actions += [:add_person(person), :remove_person(person)]
    for name in Person.all { actions.push(:rename_person(person, name)) }
  }

  for group in Group.all {
    actions += [:add_group(group), :remove_group(group)]
    for name in Group.all { actions.push(:rename_group(group, name)) }
    for person in Person.all { actions += [:join(group, person), :leave(group, person)] }
  }

  for product in Product.all {
    actions += [:buy(product), :retire(product)]
    for group in Group.all {
      actions += [:grant_group(product, group), :revoke_group(product, group)]
    }

    for person in Person.all {
      actions += [:grant_person(product, person), :revoke_person(product, person)]
    }
  }

  actions
}

pub data Model {
  people: Set<Person> = Set(),
  groups: Set<Group> = Set(),
  synced_people: Set<Person> = Set(),
  synced_groups: Set<Group> = Set(),
  members: Set<(Group, Person)> = Set(),
  group_grants: Set<(Product, Group)> = Set(),
  person_grants: Set<(Product, Person)> = Set(),
  purchased: [Int; 2] = [0, 0],
  past: List<PastChange> = [],
}

pub fn Model.groups_covering(self, product: Product, person: Person) -> List<Group> {
  Group.all.filter(group => @group_grants.has((product, group)) and @members.has((group, person)))
}

pub fn Model.holders(self, product: Product) -> List<Person> {
  Person.all.filter(person => {
    @person_grants.has((product, person)) or not @groups_covering(product, person).is_empty()
  })
}

// Returns the status that the action should get, and takes the action if that's a success.
pub fn Model.act(edit self, action: Action) -> Int {
  status = match action {
    :add_person(person) => if @people.has(person) { 409 } else { 201 }
    :add_group(group) => if @groups.has(group) { 409 } else { 201 }
    :remove_person(person) | :grant_person(_, person) | :revoke_person(_, person) =>
      found(@people.has(person))
    :remove_group(group) | :grant_group(_, group) | :revoke_group(_, group) =>
      found(@groups.has(group))
    :rename_person(from, to) => rename_status(@people, from, to)
    :rename_group(from, to) => rename_status(@groups, from, to)
    :join(group, person) | :leave(group, person) =>
      found(@groups.has(group) and @people.has(person))
    :buy(_) | :retire(_) => 204
    :sync(_) | :sync_by_key(_) => 200
  }

  if status >= 400 { return status }

  next = @after(action)
  if Product.all.any(product => next.is_short_of(product)) { return 409 }
  if action is :sync_by_key(listing) and not @needs_administrator(listing).is_empty() { return 403 }
  entries = Product.all.flat_map(product => @entries_for(action, next, product))
  self = next
  if not entries.is_empty() {
    holders = Product.all.map(product => @holders(product))
    @past.push(PastChange { action, entries, purchased: @purchased, holders })
  }

  status
}

fn found(exists: Bool) -> Int {
  if exists { 204 } else { 404 }
}

fn rename_status<T: Key>(names: Set<T>, from: T, to: T) -> Int {
  if not names.has(from) { 404 } else if from != to and names.has(to) { 409 } else { 204 }
}

fn renamed<T: Equal + Copy>(name: T, from: T, to: T) -> T {
  if name == from { to } else { name }
}

pub fn Model.is_short_of(self, product: Product) -> Bool {
  @holders(product).size > @purchased[Int(product)]
}

pub fn Model.after(self, action: Action) -> Model {
  var next = copy self
  match action {
    :add_person(person) => next.people.add(person)
    :remove_person(person) => next.people.swap_remove(person)
    :rename_person(from, to) => {
      next.people = Set.of(@people.map(person => renamed(person, from, to)))
      next.synced_people = Set.of(@synced_people.map(person => renamed(person, from, to)))
      next.members = Set.of(@members.map(((group, person)) => (group, renamed(person, from, to))))
      next.person_grants =
        Set.of(@person_grants.map(((product, person)) => (product, renamed(person, from, to))))
    }
    :add_group(group) => next.groups.add(group)
    :remove_group(group) => next.groups.swap_remove(group)
    :rename_group(from, to) => {
      next.groups = Set.of(@groups.map(group => renamed(group, from, to)))
      next.synced_groups = Set.of(@synced_groups.map(group => renamed(group, from, to)))
      next.members = Set.of(@members.map(((group, person)) => (renamed(group, from, to), person)))
      next.group_grants =
        Set.of(@group_grants.map(((product, group)) => (product, renamed(group, from, to))))
    }
    :join(group, person) => next.members.add((group, person))
    :leave(group, person) => next.members.swap_remove((group, person))
    :grant_group(product, group) => next.group_grants.add((product, group))
    :revoke_group(product, group) => next.group_grants.swap_remove((product, group))
    :grant_person(product, person) => next.person_grants.add((product, person))
    :revoke_person(product, person) => next.person_grants.swap_remove((product, person))
    :buy(product) => next.purchased[Int(product)] += 1
    :retire(product) => next.purchased[Int(product)] -= 1
    :sync(listing) | :sync_by_key(listing) => {
      next.people = @people.difference(@synced_people).union(listing.people)
      next.groups = @groups.difference(@synced_groups).union(listing.groups)
      next.synced_people = listing.people
      next.synced_groups = listing.groups
      next.members.retain(((group, _)) => not listing.groups.has(group))
      for (group, person) in listing.members {
        if listing.groups.has(group) and listing.people.has(person) {
          next.members.add((group, person))
        }
      }
    }
  }

  // Whoever is gone takes their memberships and grants with them.
  (people, groups) = (copy next.people, copy next.groups)
  next.synced_people.retain_all(people)
  next.synced_groups.retain_all(groups)
  next.members.retain(((group, person)) => groups.has(group) and people.has(person))
  next.group_grants.retain(((_, group)) => groups.has(group))
  next.person_grants.retain(((_, person)) => people.has(person))
  next
}

// ## What the lists should show

pub type Source = manual | sync
pub data ListedPerson is Json { name: Person, source: Source }
pub data ListedGroup is Json { name: Group, source: Source }
pub data ListedProduct is Json { name: Product, purchased: Int, assigned: Int, groups: List<Group> }
pub data ListedSeat is Json { person: Person, is_direct: Bool, groups: List<Group> }

pub fn Model.listed_people(self) -> List<ListedPerson> {
  Person.all.filter(name => @people.has(name)).map(name => {
    ListedPerson { name, source: if @synced_people.has(name) { :sync } else { :manual } }
  })
}

pub fn Model.listed_groups(self) -> List<ListedGroup> {
  Group.all.filter(name => @groups.has(name)).map(name => {
    ListedGroup { name, source: if @synced_groups.has(name) { :sync } else { :manual } }
  })
}

pub fn Model.listed_members(self, group: Group) -> List<ListedPerson> {
  @listed_people().filter(person => @members.has((group, person.name)))
}

pub fn Model.listed_products(self) -> List<ListedProduct> {
  Product.all.map(name => ListedProduct {
    name,
    purchased: @purchased[Int(name)],
    assigned: @holders(name).size,
    groups: Group.all.filter(group => @group_grants.has((name, group))),
  })
}

pub fn Model.listed_seats(self, product: Product) -> List<ListedSeat> {
  @holders(product).map(person => ListedSeat {
    person,
    is_direct: @person_grants.has((product, person)),
    groups: @groups_covering(product, person),
  })
}

// ## What a dry reconcile should list

pub data NameChanges { added: List<Text>, adopted: List<Text>, removed: List<Text> }
pub data RosterChanges { group: Group, joined: List<Person>, left: List<Person> }

pub data DirectoryChanges is Json {
  people: NameChanges,
  groups: NameChanges,
  members: List<RosterChanges>,
}

pub data Reason { reason: Text, group: Group? }
pub data MovedSeat { person: Person, why: List<Reason> }

pub data ProductChanges is Json {
  product: Product,
  taken: List<MovedSeat>,
  freed: List<MovedSeat>,
  revoked_from_people: List<Person>,
  revoked_from_groups: List<Group>,
}

pub data Changes { directory: DirectoryChanges, products: List<ProductChanges> }
pub data Shortage is Json { product: Product, needed: Int, purchased: Int }

pub fn Model.changes_for(self, listing: Listing) -> Changes {
  next = @after(:sync(listing))
  directory = DirectoryChanges {
    people: name_changes(Person.all, @people, @synced_people, listing.people, name => name.name),
    groups: name_changes(Group.all, @groups, @synced_groups, listing.groups, name => name.name),
    members: Group.all.filter_map(group => @roster_changes(next, group)),
  }

  Changes {
    directory,
    products: Product.all.filter_map(product => @product_changes(next, product)),
  }
}

fn name_changes<T: Key + Copy>(
  all: [T],
  stored: Set<T>,
  synced: Set<T>,
  listed: Set<T>,
  name_of: fn(T) -> Text,
) -> NameChanges {
  NameChanges {
    added: all.filter(it => listed.has(it) and not stored.has(it)).map(name_of),
    adopted: all
      .filter(it => listed.has(it) and stored.has(it) and not synced.has(it))
      .map(name_of),
    removed: all.filter(it => synced.has(it) and not listed.has(it)).map(name_of),
  }
}

fn Model.roster_changes(self, next: Model, group: Group) -> RosterChanges? {
  (gained, lost) = (next.members.difference(@members), @members.difference(next.members))
  joined = Person.all.filter(person => gained.has((group, person)))
  left = Person.all.filter(person => lost.has((group, person)))
  if joined.is_empty() and left.is_empty() { return none }
  RosterChanges { group, joined, left }
}

fn Model.product_changes(self, next: Model, product: Product) -> ProductChanges? {
  (held, holds) = (@holders(product), next.holders(product))
  taken = holds.filter(person => not held.has(person)).map(person => {
    groups = next.groups_covering(product, person)
    MovedSeat { person, why: groups.map(group => Reason { reason: "joined_group", group }) }
  })

  freed = held
    .filter(person => not holds.has(person))
    .map(person => { MovedSeat { person, why: @why_freed(next, product, person) } })

  people = Person.all.filter(person => {
    @person_grants.has((product, person)) and not next.person_grants.has((product, person))
  })

  groups = Group.all.filter(group => {
    @group_grants.has((product, group)) and not next.group_grants.has((product, group))
  })

  if held == holds and people.is_empty() and groups.is_empty() { return none }
  ProductChanges { product, taken, freed, revoked_from_people: people, revoked_from_groups: groups }
}

fn Model.why_freed(self, next: Model, product: Product, person: Person) -> List<Reason> {
  if not next.people.has(person) { return [Reason { reason: "person_removed", group: none }] }
  @groups_covering(product, person).map(group => {
    Reason { reason: if next.groups.has(group) { "left_group" } else { "group_removed" }, group }
  })
}

pub fn Model.shortages_for(self, listing: Listing) -> List<Shortage> {
  next = @after(:sync(listing))
  Product.all.filter(product => next.is_short_of(product)).map(product => {
    Shortage { product, needed: next.holders(product).size, purchased: @purchased[Int(product)] }
  })
}

pub fn Model.needs_administrator(self, listing: Listing) -> List<Text> {
  next = @after(:sync(listing))
  removed = @people.difference(next.people).size
  var reasons = List<Text>()
  if @group_grants.any(((_, group)) => not next.groups.has(group)) {
    reasons.push("group_grant_revoked")
  }

  if removed > 1 and removed > @synced_people.size / 10 { reasons.push("many_people_removed") }
  frees_many = Product.all.any(product => {
    held = @holders(product)
    freed = held.count(person => not next.holders(product).has(person))
    freed > 9 and freed > held.size / 2
  })

  if frees_many { reasons.push("many_seats_freed") }
  reasons
}

// ## Applying a plan

pub type Outcome = applied | stale_plan | not_enough_seats

// Syncs, if that would still make just the changes that were reviewed.
pub fn Model.apply_reviewed(edit self, reviewed: Changes, listing: Listing) -> Outcome {
  if @changes_for(listing) != reviewed { return :stale_plan }
  if @act(:sync(listing)) == 200 { :applied } else { :not_enough_seats }
}

// ## What the history should show

// `purchased` and `holders` are by product, and as the change left them.
pub data PastChange {
  action: Action,
  entries: List<Text>,
  purchased: [Int; 2],
  holders: List<List<Person>>,
}

// Each entry is written as `summary_of` in scenes/helpers.tests does.
fn Model.entries_for(self, action: Action, next: Model, product: Product) -> List<Text> {
  var entries = List<Text>()
  bought = next.purchased[Int(product)] - @purchased[Int(product)]
  if bought > 0 { entries.push("bought {bought}") }
  if bought < 0 { entries.push("retired {-bought}") }
  entries += @grantees_not_in(next, product).map(grantee => "revoked {grantee}")
  entries += next.grantees_not_in(self, product).map(grantee => "granted {grantee}")

  (held, holds) = (@holders(product), next.holders(product))
  for person in held.filter(person => not holds.has(person)) {
    why = match action {
      :revoke_person(_, _) => "revoked"
      :revoke_group(_, group) => "revoked {group}"
      :rename_person(from, to) => "renamed {from} {to}"
      else => words_of(@why_freed(next, product, person))
    }

    entries.push("freed {person} {why}")
  }

  for person in holds.filter(person => not held.has(person)) {
    why = match action {
      :grant_person(_, _) => "granted"
      :grant_group(_, group) => "granted {group}"
      :rename_person(from, to) => "renamed {from} {to}"
      else => next.groups_covering(product, person).map(group => "joined_group {group}").join(" ")
    }

    entries.push("taken {person} {why}")
  }

  entries.map(entry => "{product} {entry}")
}

fn Model.grantees_not_in(self, other: Model, product: Product) -> List<Text> {
  (groups, people) =
    (@group_grants.difference(other.group_grants), @person_grants.difference(other.person_grants))
  Group.all.filter(group => groups.has((product, group))).map(group => "group {group}")
    + Person.all.filter(person => people.has((product, person))).map(person => "{person}")
}

fn words_of(reasons: [Reason]) -> Text {
  reasons
    .map(why => if why.group is some(group) { "{why.reason} {group}" } else { why.reason })
    .join(" ")
}

// In these, a change is known by its place in `past`, and `times` has each one's time.

pub data PastHolder is Json { person: Person, since: Moment }

pub fn Model.holders_after(
  self,
  change: Int,
  product: Product,
  times: [Moment],
) -> List<PastHolder> {
  @past[change].holders[Int(product)].map(person => {
    var first = change
    while first > 0 and @past[first - 1].holders[Int(product)].has(person) { first -= 1 }
    PastHolder { person, since: times[first] }
  })
}

pub data Usage is Json { purchased: Int, assigned: Int, peak: Int, people: Int }

pub fn Model.usage(self, first: Int, last: Int, product: Product) -> Usage {
  holders = @past[first..last + 1].map(change => change.holders[Int(product)])
  Usage {
    purchased: @past[last].purchased[Int(product)],
    assigned: holders[last - first].size,
    peak: holders.map(people => people.size).max() else 0,
    people: Person.all.count(person => holders.any(people => people.has(person))),
  }
}

pub data HeldSeat { product: Product, is_direct: Bool, groups: List<Group>, since: Moment }

pub data Profile is Json {
  name: Person,
  source: Source,
  groups: List<Group>,
  seats: List<HeldSeat>,
}

pub fn Model.profile(self, person: Person, times: [Moment]) -> Profile {
  seats = Product.all.filter_map(product => {
    holders = @holders_after(@past.size - 1, product, times)
    since = (try holders.first_where(holder => holder.person == person)).since
    is_direct = @person_grants.has((product, person))
    HeldSeat { product, is_direct, groups: @groups_covering(product, person), since }
  })

  Profile {
    name: person,
    source: if @synced_people.has(person) { :sync } else { :manual },
    groups: Group.all.filter(group => @members.has((group, person))),
    seats,
  }
}
