// The routes for products and their seats.
import error
import json { Json }
import server/db { Page, Tx }
import server/http
import server/owned
import server/verbs { Verbs }
import ./access { Admin }
import ./by_hand
import ./directory_store
import ./license { Grantees, Quantity }
import ./license_store { Holder, Product }
import ./names { Name }
import ./seat_reasons { OfGrant }
import ./turns

pub fn add_routes(edit router: http.Router<Text>) {
  router.read("GET /products", list_products)
  turns.add_change(edit router, "POST /products", add_product)
  router.read("GET /products/:product", show_product)
  turns.add_change(edit router, "POST /products/:product/purchases", buy_seats)
  turns.add_change(edit router, "POST /products/:product/retirements", retire_seats)
  router.query("GET /products/:product/seats", list_seats)
  turns.add_change(edit router, "PUT /products/:product/people/:person", grant_to_person)
  turns.add_change(edit router, "DELETE /products/:product/people/:person", revoke_from_person)
  turns.add_change(edit router, "PUT /products/:product/groups/:group", grant_to_group)
  turns.add_change(edit router, "DELETE /products/:product/groups/:group", revoke_from_group)
}

fn list_products(_: Admin, paging: owned.Wanted<1000>) -> Page<Product> {
  db.page<Product>(license_store.products(), "name", paging.page())
}

data NewProduct is Json { name: Name }

fn add_product(_: Admin, edit tx: Tx, new: NewProduct) -> http.Response {
  license_store.add_product(edit tx, new.name)
  http.empty(201)
}

fn show_product(_: Admin, product: Name) -> Product {
  error.found(db.one<Product>("select * from {license_store.products()} where name = {product}"))
}

data Order is Json { seats: Quantity }

fn buy_seats(admin: Admin, edit tx: Tx, product: Name, order: Order) {
  by_hand.change_product(edit tx, admin, product, :buy(order.seats), why: [])
}

fn retire_seats(admin: Admin, edit tx: Tx, product: Name, order: Order) {
  by_hand.change_product(edit tx, admin, product, :retire(order.seats), why: [])
}

fn list_seats(_: Admin, edit tx: Tx, product: Name, paging: owned.Wanted<1000>) -> Page<Holder> {
  license_store.check_product(edit tx, product)
  tx.page<Holder>(license_store.holders_of(product), "person", paging.page())
}

fn grant_to_person(admin: Admin, edit tx: Tx, product: Name, person: Name) {
  directory_store.check_person(edit tx, person)
  by_hand.change_product(edit tx, admin, product, :grant_to_person(person), [:granted(OfGrant {})])
}

fn revoke_from_person(admin: Admin, edit tx: Tx, product: Name, person: Name) {
  directory_store.check_person(edit tx, person)
  by_hand.change_product(edit tx, admin, product, :revoke(Grantees.of_person(person)), [
    :revoked(OfGrant {}),
  ])
}

fn grant_to_group(admin: Admin, edit tx: Tx, product: Name, group: Name) {
  directory_store.check_group(edit tx, group)
  by_hand.change_product(edit tx, admin, product, :grant_to_group(group), [
    :granted(OfGrant { group }),
  ])
}

fn revoke_from_group(admin: Admin, edit tx: Tx, product: Name, group: Name) {
  directory_store.check_group(edit tx, group)
  by_hand.change_product(edit tx, admin, product, :revoke(Grantees.of_group(group)), [
    :revoked(OfGrant { group }),
  ])
}
