// The rules for one product's seats, on plain values.
import maps
import sql { Row }

// How many seats one purchase adds, or one retirement takes away.
pub type Quantity = Int where 1 <= it <= 1_000_000

// Negative for seats that were retired.
pub type SignedQuantity = Int where -1_000_000 <= it <= 1_000_000
pub data Purchase is Row { seats: SignedQuantity }

// These say all that they need to by their keys.
pub data Grant is Row {}
pub data Seat is Row {}

// What has been bought of one product, who it's granted to, and who holds its seats. Seats are
// keyed by person, so nobody can hold two.
pub data License {
  purchases: Map<Int, Purchase> = Map(),
  person_grants: Map<Text, Grant> = Map(),
  group_grants: Map<Text, Grant> = Map(),
  seats: Map<Text, Seat> = Map(),
}

// Each group's members. It has to have every group that the license in hand is granted to.
pub type Rosters = Map<Text, Set<Text>>

pub data Grantees { people: Set<Text> = Set(), groups: Set<Text> = Set() }

pub fn Grantees.of_person(person: Text) -> Grantees { Grantees { people: Set.of([person]) } }
pub fn Grantees.of_group(group: Text) -> Grantees { Grantees { groups: Set.of([group]) } }

// `follow_rosters` is for when only the groups' members have changed.
pub type Change =
  | buy(Quantity)
  | retire(Quantity)
  | grant_to_person(Text)
  | grant_to_group(Text)
  | revoke(Grantees)
  | follow_rosters

pub data Shortage { needed: Int, purchased: Int }

// The people who gained a seat, and those who lost one, in the order of their names.
pub data SeatChanges { taken: List<Text>, freed: List<Text> }

pub fn License.purchased(self) -> i128 { maps.sum(@purchases, purchase => purchase.seats) }

pub fn License.is_within_limit(self) -> Bool { @seats.size <= @purchased() }

pub fn License.shortage(self) -> Shortage? {
  if @is_within_limit() { return none }
  Shortage { needed: @seats.size, purchased: Int(@purchased()) }
}

spec fn License.covers(self, person: Text, rosters: Rosters) -> Bool {
  @person_grants.has(person)
    or any group, _ in @group_grants { rosters.get(group) is some(members) and members.has(person) }
}

fn License.seats_needed(self, rosters: Rosters) -> Map<Text, Seat> {
  claim every person: Text { result.has(person) == @covers(person, rosters) }

  var seats = Map<Text, Seat>()
  for person, _ in @person_grants { seats[person] = Seat {} }
  for group, _ in @group_grants {
    members = rosters.get(group) else panic("every granted group's roster is loaded")
    for person in members { seats[person] = Seat {} }
  }

  seats
}

// Returns the license as `change` would leave it, even if that's over its limit.
pub fn License.after(self, change: Change, rosters: Rosters) -> License {
  claim every person: Text { result.seats.has(person) == result.covers(person, rosters) }

  var next = copy self
  match change {
    :buy(quantity) => maps.add(edit next.purchases, Purchase { seats: quantity })
    :retire(quantity) => maps.add(edit next.purchases, Purchase { seats: -quantity })
    :grant_to_person(person) => next.person_grants[person] = Grant {}
    :grant_to_group(group) => next.group_grants[group] = Grant {}
    :revoke(grantees) => {
      next.person_grants.retain((person, _) => not grantees.people.has(person))
      next.group_grants.retain((group, _) => not grantees.groups.has(group))
    }
    :follow_rosters => {}
  }

  next.seats = next.seats_needed(rosters)
  next
}

// Makes all of the change, or fails with a Shortage and makes none of it.
pub fn License.apply(edit self, change: Change, rosters: Rosters) -> SeatChanges {
  claim if succeeds { @is_within_limit() }
  claim if fails { identical(self, old self) }

  next = @after(change, rosters)
  if next.shortage() is some(shortage) { fail shortage }
  changes = @seat_changes_to(next)
  self = next
  changes
}

pub fn License.seat_changes_to(self, next: License) -> SeatChanges {
  SeatChanges { taken: next.holders_not_in(self), freed: @holders_not_in(next) }
}

fn License.holders_not_in(self, other: License) -> List<Text> {
  claim every person: Text {
    result.has(person) == (@seats.has(person) and not other.seats.has(person))
  }

  @seats.keys().filter(person => not other.seats.has(person)).sorted()
}
