// The only module that writes products and their licenses.
import error
import json { Json }
import sql { Row }
import server/db { Tx }
import server/db_group
import server/tables
import ./license { Change, License, SeatChanges, Shortage }
import ./names { Name }
import ./refusals

type Products {}
Products is tables.Shared { name = "product" }

type Purchases {}
Purchases is tables.Shared { name = "purchase" }

pub data Product is Json, Row { name: Text, purchased: Int }

pub fn products() -> sql.Rows<Product> {
  """
    select
      name,
      (select coalesce(sum(seats), 0) from {Purchases.rows()} where purchase.product = product.name)
        as purchased
    from {Products.rows()}
    """
}

pub fn add_product(edit tx: Tx, name: Name) {
  added = tx.execute_and_count(
    "insert into {Products.rows()} (name) values ({name}) on conflict do nothing"
  )
  if added == 0 {
    fail error.conflict("A product has that name.", code: "name_taken")
  }
}

pub fn check_product(edit tx: Tx, name: Str) {
  if tx.one<Text>("select name from {Products.rows()} where name = {name}") is none {
    fail error.new(404, "No product has that name.", code: "unknown_product")
  }
}

fn license_tables(edit stored: License, edit group: db_group.Tables) {
  group.rows("purchase (product, id)", edit stored.purchases)
}

// Locks a product's license, and saves the change to it. Fails with 409 if that would leave it
// short of seats, which undoes the rest of the transaction too.
pub fn update(edit tx: Tx, product: Text, change: Change) -> SeatChanges {
  (seat_changes, _) = db_group.update(
    edit tx,
    db_group.key([copy product]),
    License {},
    license_tables,
    License.is_within_limit,
    stored => stored.apply(change, Map()) catch shortage {
      fail refusals.not_enough_seats(product, shortage)
    },
  )
  seat_changes
}
