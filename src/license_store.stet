// The only module that writes products and their licenses, or changes who is in a group.
import error
import json { Json }
import sql { Row }
import server/db { Tx }
import server/db_group
import server/tables
import ./database { is_among }
import ./directory { RosterChanges }
import ./directory_store
import ./license { Change, Grant, License, Purchase, Rosters, Seat, Shortage, Update }
import ./names { Name }
import ./refusals

type Products {}
Products is tables.Shared { name = "product" }

type Purchases {}
Purchases is tables.Shared { name = "purchase" }

type PersonGrants {}
PersonGrants is tables.Shared { name = "person_grant" }

type GroupGrants {}
GroupGrants is tables.Shared { name = "group_grant" }

type Seats {}
Seats is tables.Shared { name = "seat" }

// `groups` are those that it's granted to.
pub data Product is Json, Row { name: Text, purchased: Int, assigned: Int, groups: List<Text> }

pub fn products() -> sql.Rows<Product> {
  """
    select
      name,
      (select coalesce(sum(seats), 0) from {Purchases.rows()} where purchase.product = product.name)
        as purchased,
      (select count(*) from {Seats.rows()} where seat.product = product.name) as assigned,
      array(
        select group_name from {GroupGrants.rows()} where group_grant.product = product.name
        order by group_name
      ) as groups
    from {Products.rows()}
    """
}

// A seat's holder, with the direct grant and the groups that cover them.
pub data Holder is Json, Row { person: Text, is_direct: Bool, groups: List<Text> }

pub data CoveredSeat is Row { product: Text, holder: Holder }

fn covered_seats() -> sql.Rows<CoveredSeat> {
  """
    select
      product,
      person,
      exists (
        select 1 from {PersonGrants.rows()}
        where person_grant.product = seat.product and person_grant.person = seat.person
      ) as is_direct,
      array(
        select group_name
        from {GroupGrants.rows()} join {directory_store.memberships()} membership using (group_name)
        where group_grant.product = seat.product and membership.person = seat.person
        order by group_name
      ) as groups
    from {Seats.rows()}
    """
}

pub fn holders_of(product: Str) -> sql.Rows<Holder> {
  "select person, is_direct, groups from {covered_seats()} where product = {product}"
}

pub fn seats_of(edit tx: Tx, person: Str) -> List<CoveredSeat> {
  tx.all<CoveredSeat>("select * from {covered_seats()} where person = {person}")
}

pub fn product_names(edit tx: Tx) -> List<Text> {
  tx.all<Text>("select name from {Products.rows()} order by name")
}

// Returns the products that are granted to any of these people directly, or to any of these groups.
fn products_granted_to(edit tx: Tx, people: [Text], groups: [Text]) -> List<Text> {
  tx.all<Text>("""
    select product from {PersonGrants.rows()} where person {is_among(people)}
    union select product from {GroupGrants.rows()} where group_name {is_among(groups)}
    order by product
    """)
}

pub fn add_product(edit tx: Tx, name: Name) {
  added = tx.execute_and_count(
    "insert into {Products.rows()} (name) values ({name}) on conflict do nothing"
  )
  if added == 0 {
    fail error.conflict("A product has that name.", code: "name_taken")
  }
}

pub fn check_product(edit tx: Tx, name: Str) {
  if tx.one<Text>("select name from {Products.rows()} where name = {name}") is none {
    fail error.new(404, "No product has that name.", code: "unknown_product")
  }
}

data StoredPurchase is Row { id: Int, purchase: Purchase }

// Reads what `update` would, without the lock, which is a write.
pub fn load(edit tx: Tx, product: Str) -> License {
  purchases = tx.all<StoredPurchase>("select * from {Purchases.rows()} where product = {product}")
  people = tx.all<Text>("select person from {PersonGrants.rows()} where product = {product}")
  groups = tx.all<Text>("select group_name from {GroupGrants.rows()} where product = {product}")
  holders = tx.all<Text>("select person from {Seats.rows()} where product = {product}")
  License {
    purchases: Map.of(purchases, stored => (stored.id, stored.purchase)),
    person_grants: Map.of(people, person => (person, Grant {})),
    group_grants: Map.of(groups, group => (group, Grant {})),
    seats: Map.of(holders, person => (person, Seat {})),
  }
}

fn license_tables(edit stored: License, edit group: db_group.Tables) {
  group.rows("purchase (product, id)", edit stored.purchases)
  group.rows_by_text("person_grant (product, person)", edit stored.person_grants)
  group.rows_by_text("group_grant (product, group_name)", edit stored.group_grants)
  group.rows_by_text("seat (product, person)", edit stored.seats)
}

// Changes groups' members, and then makes `change`, which may revoke or rename, to each license
// that either of those reaches. It's the only way to change a membership, so none can leave a seat
// behind. Returns what changed, by product.
pub fn change_coverage(edit tx: Tx, members: [RosterChanges], change: Change) -> Map<Text, Update> {
  // It saves each of these changes to the memberships, and no other.
  claim before directory_store.add_members(_, group, people) {
    any roster in members { roster.group == group and roster.joined == people }
  }

  claim before directory_store.remove_members(_, group, people) {
    any roster in members { roster.group == group and roster.left == people }
  }

  claim before update(_, _, _) {
    every roster in members {
      directory_store.add_members(_, roster.group, roster.joined) returned _
        and directory_store.remove_members(_, roster.group, roster.left) returned _
    }
  }

  // Then it updates every product that's granted to one of those groups, or to a name that the
  // change takes grants from.
  claim before update(_, names, made) {
    made == change and any products_granted_to(_, people, groups) returned found {
      found == names
        and (every roster in members { groups.has(roster.group) })
        and (every group in change.former_grantees().groups { groups.has(group) })
        and (every person in change.former_grantees().people { people.has(person) })
    }
  }

  claim before directory_store.add_members(_, _, _) { update never called }
  claim before directory_store.remove_members(_, _, _) { update never called }
  claim if succeeds { update returned _ and update never failed }

  for roster in members {
    directory_store.add_members(edit tx, roster.group, roster.joined)
    directory_store.remove_members(edit tx, roster.group, roster.left)
  }

  former = change.former_grantees()
  groups = members.map(roster => roster.group) + former.groups.keys()
  reached = products_granted_to(edit tx, former.people.keys(), groups)
  update(edit tx, reached, change)
}

// Locks each product's license and saves the change to it, going by the memberships as they now are
// in this transaction. Pass the products in order, so that two calls can't deadlock on these locks.
// Fails with 409 if one would be short of seats, which undoes the whole transaction. The result
// leaves out those in which nothing changed.
pub fn update(edit tx: Tx, names: [Text], change: Change) -> Map<Text, Update> {
  // Each product gets this change, with rosters that this call has read, or else the call fails.
  claim before update_one(_, product, made, rosters) {
    names.has(product)
      and made == change
      and last directory_store.rosters returned read_now
      and identical(read_now, rosters)
  }

  claim if succeeds {
    every product in names { update_one(_, product) returned _ }
  }

  var granted = tx.all<Text>(
    "select distinct group_name from {GroupGrants.rows()} where product = any({names})"
  )
  if change is :grant_to_group(group) { granted.push(group) }
  if change is :rename_group(rename) { granted.push(rename.to) }
  rosters = directory_store.rosters(edit tx, granted)

  var updates = Map<Text, Update>()
  for product in names {
    made = update_one(edit tx, product, change, rosters)
    if not made.difference.is_empty() { updates[product] = made }
  }

  updates
}

fn update_one(edit tx: Tx, product: Text, change: Change, rosters: Rosters) -> Update {
  claim before License.apply(_, made, given) { made == change and identical(given, rosters) }
  claim if succeeds { License.apply returned _ and db_group.update returned _ }

  (difference, saved) = db_group.update(
    edit tx,
    db_group.key([copy product]),
    License {},
    license_tables,
    License.is_within_limit,
    stored => stored.apply(change, rosters) catch shortage {
      fail refusals.not_enough_seats(product, shortage)
    },
  )
  Update { difference, purchased: Int(saved.purchased()), assigned: saved.seats.size }
}
