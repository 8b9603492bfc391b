// Lists what a sync would change, and why, on plain values.
import codec
import json { Json }
import sha256
import ./directory { Directory, DirectoryChanges, Export, RosterChanges }
import ./license {
  Change, Difference, GrantChanges, Grantees, License, Rosters, SeatChanges, Update, is_member,
}
import ./seat_reasons { InGroup, Reason }

pub data ListedSeat is Json { person: Text, why: List<Reason> }

// The grants that are revoked are those of the people and groups that are removed.
pub data ProductChanges is Json {
  product: Text,
  taken: List<ListedSeat>,
  freed: List<ListedSeat>,
  revoked_from_people: List<Text>,
  revoked_from_groups: List<Text>,
}

pub fn ProductChanges.revoked(self) -> GrantChanges {
  GrantChanges { groups: @revoked_from_groups, people: @revoked_from_people }
}

fn ProductChanges.difference(self) -> Difference {
  Difference {
    revoked: @revoked(),
    seats: SeatChanges {
      taken: @taken.map(seat => seat.person),
      freed: @freed.map(seat => seat.person),
    },
  }
}

pub data ProductShortage is Json { product: Text, needed: Int, purchased: Int }

// What a plan may do that's too costly to undo for a key to be trusted with it.
pub type Risk = group_grant_revoked | many_people_removed | many_seats_freed

// `products` has only those that change. A plan with any shortage can't be applied.
pub data Plan is Json {
  id: Text,
  directory: DirectoryChanges,
  products: List<ProductChanges>,
  shortages: List<ProductShortage>,
  needs_administrator: List<Risk>,
}

pub spec fn Plan.revokes_group_grant(self) -> Bool {
  any listed in @products { listed.revoked_from_groups.size > 0 }
}

pub spec fn Plan.removes_many_of(self, synced_people: Int) -> Bool {
  @directory.people.removed.size > max(1, synced_people / 10)
}

pub spec fn ProductChanges.frees_many_of(self, assigned: Int) -> Bool {
  @freed.size > max(9, assigned / 2)
}

// Whether these are just the plan's changes to the licenses. A plan may have millions of seats, so
// this copies only one product's at a time.
pub fn Plan.lists_just(self, updates: Map<Text, Update>) -> Bool {
  Set.of(@products.map(listed => listed.product)).size == updates.size and @products.all(listed => {
    updates.get(listed.product) is some(made) and made.difference == listed.difference()
  })
}

// `assigned` is how many of the product's seats were held beforehand.
pub data ChangedProduct { listed: ProductChanges, assigned: Size }

// Builds a plan one product at a time, so that only one license has to be in memory.
pub type Planner {
  directory: DirectoryChanges,
  rosters: Rosters,
  removed: Grantees,
  synced_people: Size,  // how many had the source `sync` beforehand
  pub readonly changed: List<ChangedProduct> = [],
  shortages: List<ProductShortage> = [],
}
  claim every name: Text {
    @removed.people.has(name) == @directory.people.removed.has(name)
      and @removed.groups.has(name) == @directory.groups.removed.has(name)
  }

pub fn Planner.new(current: Directory, exported: Export) -> Planner {
  claim if succeeds { result.changed.is_empty() and result.shortages.is_empty() }
  claim if succeeds {
    result.synced_people == current.people.values().count(source => source == :sync)
  }

  claim if succeeds { current.after_sync(exported) returns _ }
  claim if current.after_sync(exported) returns synced {
    succeeds
      and result.directory.are_exact(current, synced)
      and identical(result.rosters, synced.rosters)
  }

  next = current.after_sync(exported)
  changes = current.changes_to(next)
  Planner {
    removed: removed_by(changes),
    synced_people: current.people.count((_, source) => source == :sync),
    directory: changes,
    rosters: next.rosters,
  }
}

pub fn removed_by(changes: DirectoryChanges) -> Grantees {
  claim every name: Text {
    result.people.has(name) == changes.people.removed.has(name)
      and result.groups.has(name) == changes.groups.removed.has(name)
  }

  Grantees { people: Set.of(changes.people.removed), groups: Set.of(changes.groups.removed) }
}

// Whether one of the license's grants would still reach this person after the sync.
spec fn Planner.covers(self, person: Text, license: License) -> Bool {
  (license.person_grants.has(person) and not @removed.people.has(person))
    or any group, _ in license.group_grants {
      not @removed.groups.has(group) and is_member(person, group, @rosters)
    }
}

// Whether the sync would leave all of the license's seats and grants as they are.
spec fn Planner.spares(self, license: License) -> Bool {
  every name: Text {
    license.seats.has(name) == @covers(name, license)
      and not (license.person_grants.has(name) and @removed.people.has(name))
      and not (license.group_grants.has(name) and @removed.groups.has(name))
  }
}

spec fn has_seat_of(seats: [ListedSeat], person: Text) -> Bool {
  any seat in seats { seat.person == person }
}

// Whether these are all of the sync's changes to the license, and nothing more.
spec fn Planner.would_make(self, listed: ProductChanges, license: License) -> Bool {
  every name: Text {
    has_seat_of(listed.taken, name) == (@covers(name, license) and not license.seats.has(name))
      and has_seat_of(listed.freed, name)
        == (license.seats.has(name) and not @covers(name, license))
      and listed.revoked_from_people.has(name)
        == (license.person_grants.has(name) and @removed.people.has(name))
      and listed.revoked_from_groups.has(name)
        == (license.group_grants.has(name) and @removed.groups.has(name))
  }
}

// Whether `reason` names a path to the license that this change to a group gives the person.
spec fn is_gain(reason: Reason, person: Text, roster: RosterChanges, license: License) -> Bool {
  license.group_grants.has(roster.group)
    and roster.joined.has(person)
    and reason is :joined_group(place)
    and place.group == roster.group
}

// Whether `reason` names a path to the license that this change to a group takes from the person.
spec fn Planner.is_loss(
  self,
  reason: Reason,
  person: Text,
  roster: RosterChanges,
  license: License,
) -> Bool {
  license.group_grants.has(roster.group) and roster.left.has(person) and match reason {
    :left_group(place) => place.group == roster.group and not @removed.groups.has(roster.group)
    :group_removed(place) => place.group == roster.group and @removed.groups.has(roster.group)
    :joined_group(_) | :person_removed | :granted(_) | :revoked(_) | :renamed(_) => false
  }
}

// Whether each listed seat has all of its true reasons, and no other.
spec fn Planner.is_explained(self, listed: ProductChanges, license: License) -> Bool {
  (every seat in listed.taken {
    every reason: Reason {
      seat.why.has(reason)
        == any roster in @directory.members { is_gain(reason, seat.person, roster, license) }
    }
  })
    and every seat in listed.freed {
      every reason: Reason {
        seat.why.has(reason)
          == if @removed.people.has(seat.person) {
            reason == :person_removed
          } else {
            any roster in @directory.members { @is_loss(reason, seat.person, roster, license) }
          }
      }
    }
}

pub fn Planner.add_product(edit self, product: Text, current: License) {
  claim identical(self, Planner { ..old self, changed: @changed, shortages: @shortages })

  // A product is only left out if nothing about it changes.
  claim if @changed.size == (old @changed).size {
    @changed == old @changed and (old self).spares(current)
  } else {
    @changed.last() is some(added)
      and @changed == old @changed + [added]
      and added.listed.product == product
      and added.assigned == current.seats.size
      and (old self).would_make(added.listed, current)
      and (old self).is_explained(added.listed, current)
  }

  // A product that's within its limit gets a shortage exactly if the sync would take it over.
  spec wanted = current.after(:revoke(old @removed), old @rosters)
  claim if current.is_within_limit() {
    if wanted.seats.size <= current.purchased() {
      @shortages == old @shortages
    } else {
      @shortages.last() is some(short)
        and @shortages == old @shortages + [short]
        and short.product == product
        and short.needed == wanted.seats.size
        and short.purchased == current.purchased()
    }
  }

  next = current.after(:revoke(@removed), @rosters)
  if next == current { return }
  listed = @changes_between(product, current, next)
  if next.shortage() is some(shortage) {
    @shortages.push(ProductShortage {
      product,
      needed: shortage.needed,
      purchased: shortage.purchased,
    })
  }

  @changed.push(ChangedProduct { listed, assigned: current.seats.size })
}

fn Planner.changes_between(self, product: Text, current: License, next: License) -> ProductChanges {
  proved require every person: Text { next.seats.has(person) == @covers(person, current) }
  claim result.product == product and @would_make(result, current)
  claim @is_explained(result, current)

  seats = current.seat_changes_to(next)
  (gains, losses) = @reasons(current)
  ProductChanges {
    product,
    taken: seats.taken.map(person => ListedSeat { person, why: reasons_of(person, gains) }),
    freed: seats.freed.map(person => ListedSeat {
      person,
      why: if @removed.people.has(person) { [:person_removed] } else { reasons_of(person, losses) },
    }),
    revoked_from_people: @directory.people.removed.filter(
      person => current.person_grants.has(person)
    ),
    revoked_from_groups: @directory.groups.removed.filter(group => current.group_grants.has(group)),
  }
}

type Reasons = Map<Text, List<Reason>>

spec fn gives(reasons: Reasons, person: Text, reason: Reason) -> Bool {
  reasons.get(person) is some(found) and found.has(reason)
}

// Returns the paths to this license that each person gains, and those that each loses.
fn Planner.reasons(self, current: License) -> (Reasons, Reasons) {
  claim every person: Text, reason: Reason {
    gives(result.0, person, reason)
      == any roster in @directory.members { is_gain(reason, person, roster, current) }
  }

  claim every person: Text, reason: Reason {
    gives(result.1, person, reason)
      == any roster in @directory.members { @is_loss(reason, person, roster, current) }
  }

  var gains = Map<Text, List<Reason>>(), losses = Map<Text, List<Reason>>()
  for at, roster in @directory.members {
    invariant every person: Text, reason: Reason {
      gives(gains, person, reason)
        == any done in 0..at { is_gain(reason, person, @directory.members[done], current) }
    }

    invariant every person: Text, reason: Reason {
      gives(losses, person, reason)
        == any done in 0..at { @is_loss(reason, person, @directory.members[done], current) }
    }

    if not current.group_grants.has(roster.group) { continue }
    place = InGroup { group: roster.group }
    loss: Reason = if @removed.groups.has(roster.group) {
      :group_removed(place)
    } else {
      :left_group(place)
    }

    add_reason(edit gains, roster.joined, :joined_group(place))
    add_reason(edit losses, roster.left, loss)
  }

  (gains, losses)
}

fn add_reason(edit reasons: Reasons, people: [Text], added: Reason) {
  claim every person: Text, reason: Reason {
    gives(reasons, person, reason)
      == (gives(old reasons, person, reason) or (people.has(person) and reason == added))
  }

  for person in people { reasons.get_or_insert(person, []).push(added) }
}

fn reasons_of(person: Str, reasons: Reasons) -> List<Reason> {
  reasons.get(person) else panic("the stored seats agree with the stored grants and memberships")
}

fn Planner.has_risk(self, risk: Risk) -> Bool {
  match risk {
    :group_grant_revoked =>
      @changed.any(product => not product.listed.revoked_from_groups.is_empty())
    :many_people_removed => {
      leavers = @directory.people.removed.size
      leavers >= 2 and 10 * leavers > @synced_people
    }
    :many_seats_freed => @changed.any(product => {
      freed = product.listed.freed.size
      freed >= 10 and 2 * freed > product.assigned
    })
  }
}

// The id is a hash of the changes, so a dry reconcile needn't save anything for a sync to tell that
// it would make the same ones. It leaves out the shortages, which buying seats can mend, and the
// risks, which are judged again when it's applied.
pub fn Planner.finish(take self) -> Plan {
  claim result.directory == old @directory
  claim result.products == (old @changed).map(product => product.listed)
  claim result.shortages == old @shortages

  spec frees_many = any product in old @changed { product.listed.frees_many_of(product.assigned) }
  claim result.needs_administrator
    == (if result.revokes_group_grant() { [Risk.group_grant_revoked] } else { [] })
      + (if result.removes_many_of(old @synced_people) { [Risk.many_people_removed] } else { [] })
      + (if frees_many { [Risk.many_seats_freed] } else { [] })
  claim result.id == codec.hex(sha256.sha256(text_of(result.directory, result.products)))

  needs_administrator = Risk.all.filter(risk => @has_risk(risk))

  // The plan may have millions of seats, so they're moved and not copied.
  var products = List<ProductChanges>()
  for product in take @changed { products.push(take product.listed) }
  id = codec.hex(sha256.sha256(text_of(@directory, products)))
  Plan { id, directory: @directory, products, shortages: @shortages, needs_administrator }
}

fn text_of(directory: DirectoryChanges, products: List<ProductChanges>) -> Text {
  // All of the changes can be read back, so plans that differ in any of them have different texts.
  claim json.try_decode<(DirectoryChanges, List<ProductChanges>)>(result) == (directory, products)

  json.encode((directory, products))
}
