// The routes for products and their seats.
import error
import json { Json }
import server/db { Page, Tx }
import server/http
import server/owned
import server/verbs { Verbs }
import ./access { Admin }
import ./license { Quantity }
import ./license_store { Product }
import ./names { Name }

pub fn add_routes(edit router: http.Router<Text>) {
  router.read("GET /products", list_products)
  router.change("POST /products", add_product)
  router.read("GET /products/:product", show_product)
  router.change("POST /products/:product/purchases", buy_seats)
  router.change("POST /products/:product/retirements", retire_seats)
}

type Paging = owned.Wanted<1000>

fn list_products(_: Admin, paging: Paging) -> Page<Product> {
  db.page<Product>(license_store.products(), "name", paging.page())
}

data NewProduct is Json { name: Name }

fn add_product(_: Admin, edit tx: Tx, new: NewProduct) -> http.Response {
  license_store.add_product(edit tx, new.name)
  http.empty(201)
}

fn show_product(_: Admin, product: Name) -> Product {
  error.found(db.one<Product>("select * from {license_store.products()} where name = {product}"))
}

data Order is Json { seats: Quantity }

fn buy_seats(_: Admin, edit tx: Tx, product: Name, order: Order) {
  license_store.check_product(edit tx, product)
  _ = license_store.update(edit tx, product, :buy(order.seats))
}

fn retire_seats(_: Admin, edit tx: Tx, product: Name, order: Order) {
  license_store.check_product(edit tx, product)
  _ = license_store.update(edit tx, product, :retire(order.seats))
}
