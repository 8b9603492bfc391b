// Seats that are granted through groups.
import error
import tasks
import server/db
import server/scenarios
import server/test_db
import ../directory_store
import ../main { stored_rows, with_server }
import ./helpers {
  add_group, add_people, add_product, grant, holders, join, listed, members_of, set_up_school,
}

with scenarios

test "a person in three groups holds one seat, until the last path to them is gone" {
  with_server(admin => {
    add_product(admin, "cad", 1)
    add_people(admin, ["ann"])
    for group in ["art", "math", "music"] {
      add_group(admin, group, ["ann"])
      expect grant(admin, "cad", group).status() == 204
    }

    expect admin.put("/products/cad/people/ann", "").status() == 204
    expect admin.get("/products/cad").body
      == `{"name":"cad","purchased":1,"assigned":1,"groups":["art","math","music"]}`
    expect admin.get("/products/cad/seats").json_at("items")
      == `[{"person":"ann","is_direct":true,"groups":["art","math","music"]}]`

    // Whichever path goes last is the one that frees the seat.
    paths = [
      "/groups/art/members/ann",
      "/products/cad/groups/math",
      "/groups/music",
      "/products/cad/people/ann",
    ]
    last = each(0..4)
    for at in 1..=4 {
      expect holders(admin, "cad") == ["ann"]
      expect admin.delete(paths[(last + at) % 4]).status() == 204
    }

    expect holders(admin, "cad").is_empty()
  })
}

test "a product's list of seats shows only its own grants, and only to their holder" {
  with_server(admin => {
    add_people(admin, ["ann", "bo"])
    add_group(admin, "art", ["ann", "bo"])
    add_group(admin, "math", ["ann"])
    for product in ["cad", "paint"] { add_product(admin, product, 2) }
    expect grant(admin, "cad", "art").status() == 204
    expect grant(admin, "paint", "math").status() == 204
    expect admin.put("/products/paint/people/bo", "").status() == 204

    cad = admin.get("/products/cad/seats")
    expect cad.json_at("items.0") == `{"person":"ann","is_direct":false,"groups":["art"]}`
    expect cad.json_at("items.1") == `{"person":"bo","is_direct":false,"groups":["art"]}`
    paint = admin.get("/products/paint/seats")
    expect paint.json_at("items.0") == `{"person":"ann","is_direct":false,"groups":["math"]}`
    expect paint.json_at("items.1") == `{"person":"bo","is_direct":true,"groups":[]}`
  })
}

test "joining a group is refused whole if one of its products is full" {
  with_server(admin => {
    add_people(admin, ["ann", "bo"])
    add_group(admin, "art", ["ann"])
    add_product(admin, "cad", 5)
    add_product(admin, "paint", 1)
    for product in ["cad", "paint"] { expect grant(admin, product, "art").status() == 204 }

    expect join(admin, "art", "bo").text_at("error")
      == "That would leave paint with 2 assigned and 1 purchased."
    expect members_of(admin, "art") == ["ann"]
    expect holders(admin, "cad") == ["ann"] and holders(admin, "paint") == ["ann"]
  })
}

test "a group's seats are reclaimed with it, and a member's with them" {
  with_server(admin => {
    add_people(admin, ["ann", "bo", "cy"])
    add_group(admin, "art", ["ann", "bo", "cy"])
    add_group(admin, "math", ["bo", "cy"])
    add_product(admin, "cad", 3)
    for group in ["art", "math"] { expect grant(admin, "cad", group).status() == 204 }

    expect admin.delete("/people/cy").status() == 204
    expect admin.delete("/groups/art").status() == 204
    expect holders(admin, "cad") == ["bo"] and listed(admin, "/groups", "name") == ["math"]
    expect join(admin, "art", "ann").text_at("code") == "unknown_group"

    add_group(admin, "art", ["ann"])
    expect holders(admin, "cad") == ["bo"]
  })
}

// A group's memberships are deleted with it, and no seat moves, so it mustn't still have a grant.
test "the database won't remove a group or a person that a seat rests on" {
  with_server(admin => {
    set_up_school(admin)
    before = stored_rows()
    add_group(admin, "ungranted", ["ann"])
    with db.Pool = db.new_pool(), db.Db = test_db.of_scene() {
      db.transaction(tx => directory_store.remove_groups(edit tx, ["ungranted"]))
      expect db.transaction(tx => {
        directory_store.remove_groups(edit tx, ["art"])
      }) fails error.Error { .. }

      expect db.transaction(tx => {
        directory_store.remove_members(edit tx, "art", ["ann"])
        directory_store.remove_people(edit tx, ["ann"])
      }) fails error.Error { .. }

      expect stored_rows() == before
    }
  })
}

// ## Races

test "when several people are given the last seat at once, one gets it" {
  with_server(admin => {
    people = ["ann", "bo", "cy", "di"]
    add_people(admin, people)
    add_group(admin, "art", [])
    add_product(admin, "cad", 1)
    expect grant(admin, "cad", "art").status() == 204

    statuses = tasks.map_index(4, at => {
      route = if at % 2 == 0 { "/groups/art/members" } else { "/products/cad/people" }
      admin.put("{route}/{people[at]}", "").status()
    })

    expect statuses.sorted() == [204, 409, 409, 409]
    expect holders(admin, "cad").size == 1
  })
}

// Neither request writes a row that the other does, so only the isolation level keeps this right.
test "someone who joins a group as it's granted a product gets a seat" {
  with_server(admin => {
    add_people(admin, ["ann"])
    add_group(admin, "art", [])
    add_product(admin, "cad", 1)
    statuses = simulate(only: [], () => tasks.map_index(2, at => {
      if at == 0 { join(admin, "art", "ann").status() } else { grant(admin, "cad", "art").status() }
    }))

    expect statuses == [204, 204] and holders(admin, "cad") == ["ann"]
  })
}

test "someone who leaves both of their groups at once loses their seat" {
  with_server(admin => {
    add_people(admin, ["ann"])
    add_product(admin, "cad", 1)
    groups = ["art", "math"]
    for group in groups {
      add_group(admin, group, ["ann"])
      expect grant(admin, "cad", group).status() == 204
    }

    statuses = simulate(only: [], () => {
      tasks.map_index(2, at => admin.delete("/groups/{groups[at]}/members/ann").status())
    })

    expect statuses == [204, 204] and holders(admin, "cad").is_empty()
  })
}
