// The only module that writes products.
import error
import server/db { Tx }
import server/tables
import ./names { Name }

pub type Products {}
Products is tables.Shared { name = "product" }

pub fn add_product(edit tx: Tx, name: Name) {
  added = tx.execute_and_count(
    "insert into {Products.rows()} (name) values ({name}) on conflict do nothing"
  )
  if added == 0 {
    fail error.conflict("A product has that name.", code: "name_taken")
  }
}
