// The rules for one product's seats, on plain values.
import maps
import sql { Row }

// How many seats one purchase adds, or one retirement takes away.
pub type Quantity = Int where 1 <= it <= 1_000_000

// Negative for seats that were retired.
pub type SignedQuantity = Int where -1_000_000 <= it <= 1_000_000
pub data Purchase is Row { seats: SignedQuantity }

// These say all that they need to by their keys.
pub data Grant is Row {}
pub data Seat is Row {}

// What has been bought of one product, who it's granted to, and who holds its seats. Seats are
// keyed by person, so nobody can hold two.
pub data License {
  purchases: Map<Int, Purchase> = Map(),
  person_grants: Map<Text, Grant> = Map(),
  group_grants: Map<Text, Grant> = Map(),
  seats: Map<Text, Seat> = Map(),
}

// Each group's members. It has to have every group that the license in hand is granted to.
pub type Rosters = Map<Text, Set<Text>>

pub data Grantees { people: Set<Text> = Set(), groups: Set<Text> = Set() }

pub fn Grantees.of_person(person: Text) -> Grantees { Grantees { people: Set.of([person]) } }
pub fn Grantees.of_group(group: Text) -> Grantees { Grantees { groups: Set.of([group]) } }

// `to` is a name that nobody had.
pub data Rename { from: Text, to: Text }

// Every change brings the seats in line with the groups' members, and `follow_members` does no
// more.
pub type Change =
  | follow_members
  | buy(Quantity)
  | retire(Quantity)
  | grant_to_person(Text)
  | grant_to_group(Text)
  | revoke(Grantees)
  | rename_person(Rename)
  | rename_group(Rename)

// The names that this change takes grants from.
pub fn Change.former_grantees(self) -> Grantees {
  match self {
    :revoke(grantees) => grantees
    :rename_person(rename) => Grantees.of_person(rename.from)
    :rename_group(rename) => Grantees.of_group(rename.from)
    :follow_members | :buy(_) | :retire(_) | :grant_to_person(_) | :grant_to_group(_) => Grantees {}
  }
}

pub data Shortage { needed: Int, purchased: Int }

// The people who gained a seat, and those who lost one, in the order of their names.
pub data SeatChanges { taken: List<Text>, freed: List<Text> }

// The people and the groups that gained a grant, or that lost one, in the order of their names.
pub data GrantChanges { groups: List<Text> = [], people: List<Text> = [] }

// All that a change did to one license.
pub data Difference {
  bought: Int = 0,  // negative if seats were retired
  revoked: GrantChanges = GrantChanges {},
  granted: GrantChanges = GrantChanges {},
  seats: SeatChanges = SeatChanges { taken: [], freed: [] },
}

pub fn Difference.is_empty(self) -> Bool { self == Difference {} }

// A license's totals after a change, and what that change did.
pub data Update { difference: Difference, purchased: Int, assigned: Int }

pub fn License.purchased(self) -> i128 {
  // With the claim on `after`, this fixes the total that the limit is measured against.
  claim if @purchases.is_empty() { result == 0 }

  maps.sum(@purchases, purchase => purchase.seats)
}

pub fn License.is_within_limit(self) -> Bool { @seats.size <= @purchased() }

pub fn License.shortage(self) -> Shortage? {
  if @is_within_limit() { return none }
  Shortage { needed: @seats.size, purchased: Int(@purchased()) }
}

pub spec fn is_member(person: Text, group: Text, rosters: Rosters) -> Bool {
  rosters.get(group) is some(members) and members.has(person)
}

spec fn License.covers(self, person: Text, rosters: Rosters) -> Bool {
  @person_grants.has(person) or any group, _ in @group_grants { is_member(person, group, rosters) }
}

fn License.seats_needed(self, rosters: Rosters) -> Map<Text, Seat> {
  claim every person: Text { result.has(person) == @covers(person, rosters) }

  var seats = Map<Text, Seat>()
  for person, _ in @person_grants { seats[person] = Seat {} }
  groups = @group_grants.keys()
  for at, group in groups {
    invariant every person: Text {
      seats.has(person)
        == (@person_grants.has(person)
          or any done in 0..at { is_member(person, groups[done], rosters) })
    }

    add_seats(edit seats, rosters.get(group) else panic("every granted group's roster is loaded"))
  }

  seats
}

fn add_seats(edit seats: Map<Text, Seat>, people: Set<Text>) {
  claim every person: Text {
    seats.has(person) == ((old seats).has(person) or people.has(person))
  }

  for person in people { seats[person] = Seat {} }
}

spec fn Change.seats_added(self) -> Int {
  match self {
    :buy(quantity) => quantity
    :retire(quantity) => -quantity
    :follow_members | :grant_to_person(_) | :grant_to_group(_) | :revoke(_) => 0
    :rename_person(_) | :rename_group(_) => 0
  }
}

// Returns the license as `change` would leave it, even if that's over its limit.
pub fn License.after(self, change: Change, rosters: Rosters) -> License {
  claim every person: Text { result.seats.has(person) == result.covers(person, rosters) }

  // The change does what it says to the purchases and the grants, and nothing else.
  claim result.purchased() == @purchased() + change.seats_added()
  claim every person: Text {
    result.person_grants.has(person)
      == (change == :grant_to_person(person)
        or (change is :rename_person(rename)
          and person == rename.to
          and @person_grants.has(rename.from))
        or (@person_grants.has(person)
          and not (change is :revoke(grantees) and grantees.people.has(person))
          and not (change is :rename_person(rename) and person == rename.from)))
  }

  claim every group: Text {
    result.group_grants.has(group)
      == (change == :grant_to_group(group)
        or (change is :rename_group(rename)
          and group == rename.to
          and @group_grants.has(rename.from))
        or (@group_grants.has(group)
          and not (change is :revoke(grantees) and grantees.groups.has(group))
          and not (change is :rename_group(rename) and group == rename.from)))
  }

  // So looking up the products of `former_grantees` finds every one that loses a grant.
  claim every name: Text {
    (result.person_grants.has(name)
        or not @person_grants.has(name)
        or change.former_grantees().people.has(name))
      and (result.group_grants.has(name)
        or not @group_grants.has(name)
        or change.former_grantees().groups.has(name))
  }

  var next = copy self
  match change {
    :follow_members => {}
    :buy(quantity) => maps.add(edit next.purchases, Purchase { seats: quantity })
    :retire(quantity) => maps.add(edit next.purchases, Purchase { seats: -quantity })
    :grant_to_person(person) => next.person_grants[person] = Grant {}
    :grant_to_group(group) => next.group_grants[group] = Grant {}
    :revoke(grantees) => {
      next.person_grants.retain((person, _) => not grantees.people.has(person))
      next.group_grants.retain((group, _) => not grantees.groups.has(group))
    }
    :rename_person(rename) => move_grant(edit next.person_grants, rename)
    :rename_group(rename) => move_grant(edit next.group_grants, rename)
  }

  next.seats = next.seats_needed(rosters)
  next
}

fn move_grant(edit grants: Map<Text, Grant>, rename: Rename) {
  if grants.swap_remove(rename.from) is some(grant) { grants[rename.to] = grant }
}

// Makes all of the change, or fails with a Shortage and makes none of it.
pub fn License.apply(edit self, change: Change, rosters: Rosters) -> Difference {
  claim if succeeds { @seats.size <= @purchased() }
  claim if fails { identical(self, old self) }

  // It does just what `after` showed a dry reconcile, and refuses nothing that fits.
  spec wanted = (old self).after(change, rosters)
  claim succeeds == (wanted.seats.size <= wanted.purchased())
  claim if succeeds { identical(self, wanted) }

  // The result has every purchase, grant and seat that changed, and nothing else.
  claim if succeeds { result.is_between(old self, self) }

  // Nobody loses a seat while one of their groups or their own grant still has the product.
  claim every person: Text {
    if succeeds and result.seats.freed.has(person) {
      not @person_grants.has(person) and every group, members in rosters {
        not (members.has(person) and @group_grants.has(group))
      }
    }
  }

  next = @after(change, rosters)
  if next.shortage() is some(shortage) { fail shortage }
  difference = @difference_to(next)
  self = next
  difference
}

spec fn Rename.applied_to(self, name: Text) -> Text {
  if name == @from { @to } else { name }
}

// If the person has the same groups under the new name, everyone keeps their grant and their seat.
pub proof fn renaming_a_person_keeps_seats(
  license: License,
  rename: Rename,
  before: Rosters,
  after: Rosters,
) {
  require every person: Text { license.seats.has(person) == license.covers(person, before) }
  require rename.from != rename.to and not license.covers(rename.to, before)
  require every group: Text, person: Text {
    not is_member(rename.from, group, after)
      and (person == rename.to
        or is_member(rename.applied_to(person), group, after) == is_member(person, group, before))
  }

  claim if license.after(:rename_person(rename), after) returns next {
    not next.seats.has(rename.from)
      and not next.person_grants.has(rename.from)
      and every person: Text {
        person == rename.to
          or (next.seats.has(rename.applied_to(person)) == license.seats.has(person)
            and next.person_grants.has(rename.applied_to(person))
              == license.person_grants.has(person))
      }
  }

  // So it needs no spare seat.
  claim if license.after(:rename_person(rename), after) returns next {
    next.seats.size <= license.seats.size
  }

  if license.after(:rename_person(rename), after) returns next {
    spec back = Rename { from: rename.to, to: rename.from }
    prove not next.seats.has(rename.from)
    prove every person: Text {
      if next.seats.has(person) { license.seats.has(back.applied_to(person)) }
    }

    pigeonhole(next.seats.keys(), person => back.applied_to(person), license.seats.keys())
  }
}

// If the group has the same members under the new name, it keeps its grant, and no seat moves.
pub proof fn renaming_a_group_keeps_seats(
  license: License,
  rename: Rename,
  before: Rosters,
  after: Rosters,
) {
  require every person: Text { license.seats.has(person) == license.covers(person, before) }
  require rename.from != rename.to and not license.group_grants.has(rename.to)
  require every group, _ in license.group_grants {
    every person: Text {
      is_member(person, rename.applied_to(group), after) == is_member(person, group, before)
    }
  }

  claim if license.after(:rename_group(rename), after) returns next {
    not next.group_grants.has(rename.from) and every name: Text {
      next.seats.has(name) == license.seats.has(name)
        and (name == rename.to
          or next.group_grants.has(rename.applied_to(name)) == license.group_grants.has(name))
    }
  }
}

pub spec fn Difference.is_between(self, before: License, after: License) -> Bool {
  @bought == after.purchased() - before.purchased() and every name: Text {
    @seats.taken.has(name) == (after.seats.has(name) and not before.seats.has(name))
      and @seats.freed.has(name) == (before.seats.has(name) and not after.seats.has(name))
      and @granted.people.has(name)
        == (after.person_grants.has(name) and not before.person_grants.has(name))
      and @revoked.people.has(name)
        == (before.person_grants.has(name) and not after.person_grants.has(name))
      and @granted.groups.has(name)
        == (after.group_grants.has(name) and not before.group_grants.has(name))
      and @revoked.groups.has(name)
        == (before.group_grants.has(name) and not after.group_grants.has(name))
  }
}

fn License.difference_to(self, next: License) -> Difference {
  claim result.is_between(self, next)

  Difference {
    bought: Int(next.purchased() - @purchased()),
    revoked: @grants_not_in(next),
    granted: next.grants_not_in(self),
    seats: @seat_changes_to(next),
  }
}

pub fn License.seat_changes_to(self, next: License) -> SeatChanges {
  SeatChanges { taken: names_not_in(next.seats, @seats), freed: names_not_in(@seats, next.seats) }
}

fn License.grants_not_in(self, other: License) -> GrantChanges {
  GrantChanges {
    groups: names_not_in(@group_grants, other.group_grants),
    people: names_not_in(@person_grants, other.person_grants),
  }
}

fn names_not_in<V>(these: Map<Text, V>, others: Map<Text, V>) -> List<Text> {
  claim every name: Text {
    result.has(name) == (these.has(name) and not others.has(name))
  }

  these.keys().filter(name => not others.has(name)).sorted()
}
