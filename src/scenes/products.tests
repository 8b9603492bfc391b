// Adding products, buying and retiring their seats, and granting them to people.
import server/scenarios { anonymous }
import ../main { with_server }
import ./helpers { add, add_people, add_product, buy, holders, listed, retire }

with scenarios

// ## Products

test "the administrator adds a product under a name that's free" {
  with_server(admin => {
    expect add(anonymous(), "/products", "cad").status() == 401
    expect add(admin, "/products", "cad").status() == 201
    expect add(admin, "/products", "cad").text_at("code") == "name_taken"
    expect add(admin, "/products", "CAD").status() == 400
  })
}

test "seats are bought and retired, but not more than there are" {
  with_server(admin => {
    add_product(admin, "cad", 5)
    expect buy(admin, "cad", 2).status() == 204
    expect retire(admin, "cad", 3).status() == 204
    expect retire(admin, "cad", 5).text_at("code") == "not_enough_seats"
    expect admin.get("/products/cad").int_at("purchased") == 4
    expect admin.get("/products").text_at("items.0.name") == "cad"

    for seats in [0, -1, 1_000_001] {
      expect buy(admin, "cad", seats).status() == 400
      expect retire(admin, "cad", seats).status() == 400
    }

    expect buy(admin, "paint", 1).status() == 404 and admin.get("/products/paint").status() == 404
  })
}

test "a retry doesn't buy twice, even if a reply is lost" {
  with_server(admin => {
    add_product(admin, "cad", 1)
    retrying = admin.with_header("idempotency-key", "order 7")
    _ = simulate(only: [:lost_reply], () => buy(retrying, "cad", 10))
    expect buy(retrying, "cad", 10).status() == 204
    expect admin.get("/products/cad").int_at("purchased") == 11
  })
}

test "an idempotency key can't be used again for a different purchase" {
  with_server(admin => {
    add_product(admin, "cad", 1)
    ordering = admin.with_header("idempotency-key", "order-7")
    expect buy(ordering, "cad", 10).status() == 204
    reused = buy(ordering, "cad", 20)
    expect reused.status() == 409 and reused.text_at("code") == "key_reused"
    expect admin.get("/products/cad").int_at("purchased") == 11
  })
}

// ## Direct grants

test "a direct grant takes one seat, while there's one to take" {
  with_server(admin => {
    add_product(admin, "cad", 1)
    add_people(admin, ["ann", "bo"])
    expect add(admin, "/people", "ann").text_at("code") == "name_taken"
    for _ in 0..2 {
      expect admin.put("/products/cad/people/ann", "").status() == 204
    }

    expect admin.get("/products/cad").int_at("assigned") == 1

    refused = admin.put("/products/cad/people/bo", "")
    expect refused.status() == 409
    expect refused.text_at("error") == "That would leave cad with 2 assigned and 1 purchased."
    expect retire(admin, "cad", 1).status() == 409

    expect admin.delete("/products/cad/people/ann").status() == 204
    expect admin.put("/products/cad/people/bo", "").status() == 204
    expect holders(admin, "cad") == ["bo"]

    expect admin.put("/products/cad/people/cy", "").text_at("code") == "unknown_person"
    expect admin.put("/products/paint/people/bo", "").text_at("code") == "unknown_product"
  })
}

test "removing a person frees all of their seats, and a namesake doesn't inherit them" {
  with_server(admin => {
    add_people(admin, ["ann", "bo"])
    for product in ["cad", "paint"] {
      add_product(admin, product, 2)
      for person in ["ann", "bo"] { _ = admin.put("/products/{product}/people/{person}", "") }
    }

    expect admin.delete("/people/ann").status() == 204
    expect admin.delete("/people/ann").status() == 404
    expect listed(admin, "/people", "name") == ["bo"]

    add_people(admin, ["ann"])
    expect buy(admin, "cad", 1).status() == 204
    expect holders(admin, "cad") == ["bo"] and holders(admin, "paint") == ["bo"]
  })
}
