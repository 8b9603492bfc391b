// What the history says about a change, on plain values.
import json { Json }
import sql { Row }
import ./license { Difference, GrantChanges }
import ./reconcile { ProductChanges, Reason }

// Who made a change. It's kept as it was then, since they may be removed.
pub data Actor {
  administrator: Text? = none,
  key: Text? = none,
  label: Text? = none,
  opening: Bool? = none,
}

pub Actor is Json

// One change's entries for a product are in this order.
pub type Event = bought | retired | revoked | granted | freed | taken
pub Event is Json
pub Event is Row

pub data Entry {
  event: Event,
  seats: Int? = none,
  person: Text? = none,
  group: Text? = none,
  why: List<Reason>? = none,
}

// A change by hand has the same reason for every seat that it moves.
pub fn by_hand(difference: Difference, why: List<Reason>) -> List<Entry> {
  of_purchase(difference.bought)
    + of_grants(:revoked, difference.revoked)
    + of_grants(:granted, difference.granted)
    + difference.seats.freed.map(person => Entry { event: :freed, person, why })
    + difference.seats.taken.map(person => Entry { event: :taken, person, why })
}

pub fn of_sync(listed: ProductChanges) -> List<Entry> {
  revoked = GrantChanges { groups: listed.revoked_from_groups, people: listed.revoked_from_people }
  of_grants(:revoked, revoked)
    + listed.freed.map(seat => Entry { event: :freed, person: seat.person, why: seat.why })
    + listed.taken.map(seat => Entry { event: :taken, person: seat.person, why: seat.why })
}

fn of_purchase(bought: Int) -> List<Entry> {
  if bought == 0 { return [] }
  [Entry { event: if bought > 0 { :bought } else { :retired }, seats: bought.abs() }]
}

fn of_grants(event: Event, grants: GrantChanges) -> List<Entry> {
  grants.groups.map(group => Entry { event, group })
    + grants.people.map(person => Entry { event, person })
}
