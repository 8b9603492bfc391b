// The routes for products.
import json { Json }
import server/db { Tx }
import server/http
import server/verbs { Verbs }
import ./access { Admin }
import ./license_store
import ./names { Name }

pub fn add_routes(edit router: http.Router<Text>) { router.change("POST /products", add_product) }

data NewProduct is Json { name: Name }

fn add_product(_: Admin, edit tx: Tx, new: NewProduct) -> http.Response {
  license_store.add_product(edit tx, new.name)
  http.empty(201)
}
