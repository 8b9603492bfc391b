// The only module that writes products and their licenses.
import error
import json { Json }
import sql { Row }
import server/db { Tx }
import server/db_group
import server/tables
import ./license { Change, License, SeatChanges, Shortage }
import ./names { Name }
import ./refusals

type Products {}
Products is tables.Shared { name = "product" }

type Purchases {}
Purchases is tables.Shared { name = "purchase" }

type PersonGrants {}
PersonGrants is tables.Shared { name = "person_grant" }

type Seats {}
Seats is tables.Shared { name = "seat" }

pub data Product is Json, Row { name: Text, purchased: Int, assigned: Int }

pub fn products() -> sql.Rows<Product> {
  """
    select
      name,
      (select coalesce(sum(seats), 0) from {Purchases.rows()} where purchase.product = product.name)
        as purchased,
      (select count(*) from {Seats.rows()} where seat.product = product.name) as assigned
    from {Products.rows()}
    """
}

pub data Holder is Json, Row { person: Text, is_direct: Bool }

pub fn holders_of(product: Str) -> sql.Rows<Holder> {
  """
    select
      person,
      exists (
        select 1 from {PersonGrants.rows()}
        where person_grant.product = seat.product and person_grant.person = seat.person
      ) as is_direct
    from {Seats.rows()} where product = {product}
    """
}

pub fn products_held_by(edit tx: Tx, person: Str) -> List<Text> {
  tx.all<Text>("select product from {Seats.rows()} where person = {person} order by product")
}

pub fn add_product(edit tx: Tx, name: Name) {
  added = tx.execute_and_count(
    "insert into {Products.rows()} (name) values ({name}) on conflict do nothing"
  )
  if added == 0 {
    fail error.conflict("A product has that name.", code: "name_taken")
  }
}

pub fn check_product(edit tx: Tx, name: Str) {
  if tx.one<Text>("select name from {Products.rows()} where name = {name}") is none {
    fail error.new(404, "No product has that name.", code: "unknown_product")
  }
}

fn license_tables(edit stored: License, edit group: db_group.Tables) {
  group.rows("purchase (product, id)", edit stored.purchases)
  group.rows_by_text("person_grant (product, person)", edit stored.person_grants)
  group.rows_by_text("seat (product, person)", edit stored.seats)
}

// Locks a product's license, and saves the change to it. Fails with 409 if that would leave it
// short of seats, which undoes the rest of the transaction too.
pub fn update(edit tx: Tx, product: Text, change: Change) -> SeatChanges {
  (seat_changes, _) = db_group.update(
    edit tx,
    db_group.key([copy product]),
    License {},
    license_tables,
    License.is_within_limit,
    stored => stored.apply(change, Map()) catch shortage {
      fail refusals.not_enough_seats(product, shortage)
    },
  )
  seat_changes
}
