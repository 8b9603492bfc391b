// What the history says about a change, on plain values.
import json { Json }
import sql { Row }
import ./license { Difference, GrantChanges }
import ./reconcile { ProductChanges }
import ./seat_reasons { Reason }

// Who made a change. It's kept as it was then, since they may be removed.
pub data Actor {
  administrator: Text? = none,
  key: Text? = none,
  label: Text? = none,
  opening: Bool? = none,
}

pub Actor is Json

// One change's entries for a product are in this order.
pub type Event = bought | retired | revoked | granted | freed | taken
pub Event is Json
pub Event is Row

pub data Entry {
  event: Event,
  seats: Int? = none,
  person: Text? = none,
  group: Text? = none,
  why: List<Reason>? = none,
}

spec fn is_of_purchase(entry: Entry, bought: Int) -> Bool {
  entry.seats is some(seats)
    and seats > 0
    and ((entry == Entry { event: :bought, seats } and seats == bought)
      or (entry == Entry { event: :retired, seats } and seats == -bought))
}

spec fn is_of_grant(entry: Entry, event: Event, groups: [Text], people: [Text]) -> Bool {
  (any group in groups { entry == Entry { event, group } })
    or any person in people { entry == Entry { event, person } }
}

// So a replay frees a leaver's seat before it gives that to a newcomer, and stays within the limit.
spec fn is_in_order(entries: [Entry]) -> Bool {
  every later in 0..entries.size {
    every earlier in 0..later { Int(entries[earlier].event) <= Int(entries[later].event) }
  }
}

// A change by hand has the same reason for every seat that it moves.
pub fn by_hand(difference: Difference, why: List<Reason>) -> List<Entry> {
  claim is_in_order(result)
  claim every entry: Entry {
    result.has(entry)
      == (is_of_purchase(entry, difference.bought)
        or is_of_grant(entry, :revoked, difference.revoked.groups, difference.revoked.people)
        or is_of_grant(entry, :granted, difference.granted.groups, difference.granted.people)
        or (any person in difference.seats.freed { entry == Entry { event: :freed, person, why } })
        or any person in difference.seats.taken { entry == Entry { event: :taken, person, why } })
  }

  of_purchase(difference.bought)
    + of_grants(:revoked, difference.revoked)
    + of_grants(:granted, difference.granted)
    + difference.seats.freed.map(person => Entry { event: :freed, person, why })
    + difference.seats.taken.map(person => Entry { event: :taken, person, why })
}

pub fn of_sync(listed: ProductChanges) -> List<Entry> {
  claim is_in_order(result)

  // There's one entry for each thing that the plan lists, and no other.
  claim result.size
    == listed.revoked_from_groups.size
      + listed.revoked_from_people.size
      + listed.freed.size
      + listed.taken.size
  claim every entry: Entry {
    result.has(entry)
      == (is_of_grant(entry, :revoked, listed.revoked_from_groups, listed.revoked_from_people)
        or (any seat in listed.freed {
          entry == Entry { event: :freed, person: seat.person, why: seat.why }
        })
        or any seat in listed.taken {
          entry == Entry { event: :taken, person: seat.person, why: seat.why }
        })
  }

  of_grants(:revoked, listed.revoked())
    + listed.freed.map(seat => Entry { event: :freed, person: seat.person, why: seat.why })
    + listed.taken.map(seat => Entry { event: :taken, person: seat.person, why: seat.why })
}

fn of_purchase(bought: Int) -> List<Entry> {
  if bought == 0 { return [] }
  [Entry { event: if bought > 0 { :bought } else { :retired }, seats: bought.abs() }]
}

fn of_grants(event: Event, grants: GrantChanges) -> List<Entry> {
  grants.groups.map(group => Entry { event, group })
    + grants.people.map(person => Entry { event, person })
}
