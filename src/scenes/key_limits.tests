// The plans that a key may not apply, and that need an administrator.
import json
import tasks
import server/scenarios
import ../main { with_server }
import ./helpers {
  Firm, FullProduct, SentDirectory, add_key, add_people, add_product, apply, buy, empty_export,
  export_of, grant, held_back, holders, listed, run_sync, script_with, staff, with_firm,
}

with scenarios

// P1 to p5 hold cad through art, and p19 and p20 by grants of their own.
fn firm_of_20() -> Firm {
  cad = FullProduct { name: "cad", seats: 7, grantees: ["groups/art", "people/p19", "people/p20"] }
  Firm { directory: export_of(staff(1, 20)), products: [cad] }
}

// P1 to p100 all hold mail, through staff.
fn firm_of_100() -> Firm {
  mail = FullProduct { name: "mail", seats: 100, grantees: ["groups/staff"] }
  Firm { directory: export_with_staff_up_to(100), products: [mail] }
}

// Both of these list all 100 people.
fn export_with_staff_up_to(last: Int) -> Text { export_of(staff(1, 100), "staff", staff(1, last)) }

fn export_with_lab(members: List<Text>) -> Text {
  groups: Map<Text, List<Text>> = Map.of_pairs([("staff", staff(1, 100)), ("lab", members)])
  json.encode(SentDirectory { people: staff(1, 100), groups })
}

test "an empty export waits for an administrator, who applies the key's plan" {
  with_firm(firm_of_20(), (admin, script) => {
    plan = script.post("/reconcile", empty_export)
    expect plan.int_at("products.0.freed.size") == 7
    expect plan.json_at("needs_administrator") == `["group_grant_revoked","many_people_removed"]`
    expect admin.post("/reconcile", empty_export).body == plan.body
    expect held_back(script, plan, empty_export)
      == "Only an administrator can apply this plan, since it removes a group to which a product "
        + "is granted, and more than a tenth of the synced people."

    applied = apply(admin, plan, empty_export)
    expect applied.status() == 200 and applied.body == plan.body
    expect listed(admin, "/people", "name").is_empty() and holders(admin, "cad").is_empty()
  })
}

test "a key can't rename a group until its grants are revoked" {
  with_firm(firm_of_20(), (admin, script) => {
    renamed = export_of(staff(1, 20), "arts")
    plan = script.post("/reconcile", renamed)
    expect plan.json_at("needs_administrator") == `["group_grant_revoked"]`
    expect held_back(script, plan, renamed).ends_with("a group to which a product is granted.")

    expect admin.delete("/products/cad/groups/art").status() == 204
    stale = apply(script, plan, renamed)
    expect stale.status() == 409 and stale.text_at("code") == "stale_plan"
    expect run_sync(script, renamed).json_at("needs_administrator") == "[]"
    expect holders(admin, "cad") == ["p19", "p20"]
  })
}

test "a key may remove a tenth of the synced people, however many others there are" {
  with_firm(firm_of_20(), (admin, script) => {
    for number in 0..100 { add_people(admin, ["temp{number}"]) }
    three_leave = export_of(staff(1, 17) + staff(21, 60))
    plan = script.post("/reconcile", three_leave)
    expect plan.json_at("needs_administrator") == `["many_people_removed"]`
    expect held_back(script, plan, three_leave)
      .ends_with("removes more than a tenth of the synced people.")

    plan_for_two = run_sync(script, export_of(staff(1, 18)))
    expect plan_for_two.json_at("needs_administrator") == "[]"
    expect plan_for_two.json_at("products.0.revoked_from_people") == `["p19","p20"]`
    expect holders(admin, "cad") == staff(1, 5)
  })
}

test "a key is told that a plan is stale or short before that it needs an administrator" {
  with_firm(firm_of_20(), (admin, script) => {
    directory = export_of(staff(1, 15) + staff(19, 20), members: staff(1, 6))
    plan = script.post("/reconcile", directory)
    expect plan.int_at("shortages.size") == 1
    expect plan.json_at("needs_administrator") == `["many_people_removed"]`
    expect apply(script, plan, empty_export).text_at("code") == "stale_plan"
    short = apply(script, plan, directory)
    expect short.status() == 409 and short.text_at("code") == "not_enough_seats"

    expect buy(admin, "cad", 1).status() == 204
    _ = held_back(script, plan, directory)
    expect apply(admin, plan, directory).status() == 200
    expect holders(admin, "cad").size == 8
  })
}

test "a key may remove one person of a few, and a group that has no grant" {
  with_server(admin => {
    script = script_with(add_key(admin))
    _ = run_sync(script, export_of(staff(1, 3), members: []))
    _ = run_sync(script, `{"people":["p1","p2"],"groups":{}}`)
    _ = held_back(script, script.post("/reconcile", empty_export), empty_export)
  })
}

test "a plan is judged by the people who are there when it's applied" {
  with_firm(firm_of_20(), (admin, script) => {
    plan = script.post("/reconcile", export_of(staff(1, 18)))
    expect plan.json_at("needs_administrator") == "[]"

    // These are the same changes, and so have the same id, but now remove 2 of 19.
    expect admin.delete("/people/p18").status() == 204
    _ = held_back(script, plan, export_of(staff(1, 17)))
  })
}

test "an export that empties a group waits for an administrator, who applies the key's plan" {
  with_firm(firm_of_100(), (admin, script) => {
    plan = script.post("/reconcile", export_with_staff_up_to(0))
    expect held_back(script, plan, export_with_staff_up_to(0))
      == "Only an administrator can apply this plan, since it removes more than half of a "
        + "product's assigned seats."
    expect plan.json_at("needs_administrator") == `["many_seats_freed"]`
    expect admin.get("/products/mail").int_at("assigned") == 100
    expect script.post("/reconcile", empty_export).json_at("needs_administrator")
      == `["group_grant_revoked","many_people_removed","many_seats_freed"]`

    expect apply(admin, plan, export_with_staff_up_to(0)).status() == 200
    expect holders(admin, "mail").is_empty()
  })
}

test "a key may free half of a product's seats, and no more" {
  with_firm(firm_of_100(), (admin, script) => {
    _ = held_back(
      script,
      script.post("/reconcile", export_with_staff_up_to(49)),
      export_with_staff_up_to(49),
    )
    expect run_sync(script, export_with_staff_up_to(50)).json_at("needs_administrator") == "[]"
    expect admin.get("/products/mail").int_at("assigned") == 50
  })
}

test "a key may free nine seats of a small product, but not ten, even if it takes as many" {
  with_firm(firm_of_100(), (admin, script) => {
    _ = run_sync(script, export_with_lab(staff(1, 10)))
    add_product(admin, "cad", 10)
    expect grant(admin, "cad", "lab").status() == 204

    plan = script.post("/reconcile", export_with_lab(staff(11, 20)))
    _ = held_back(script, plan, export_with_lab(staff(11, 20)))
    expect plan.json_at("needs_administrator") == `["many_seats_freed"]`

    expect admin.put("/products/cad/people/p10", "").status() == 204
    expect run_sync(script, export_with_lab([])).json_at("needs_administrator") == "[]"
    expect holders(admin, "cad") == ["p10"]
  })
}

test "a plan is judged by the seats that are assigned when it's applied" {
  mail = FullProduct { name: "mail", seats: 100, grantees: ["groups/staff", "people/p100"] }
  with_firm(Firm { directory: export_with_staff_up_to(99), products: [mail] }, (admin, script) => {
    fifty_leave = export_with_staff_up_to(49)
    plan = script.post("/reconcile", fifty_leave)
    expect plan.int_at("products.0.freed.size") == 50
    expect plan.json_at("needs_administrator") == "[]"

    // These are the same changes, and so have the same id, but now free 50 of 99.
    expect admin.delete("/products/mail/people/p100").status() == 204
    _ = held_back(script, plan, fifty_leave)
    expect admin.get("/products/mail").int_at("assigned") == 99

    applied = apply(admin, plan, fifty_leave)
    expect applied.status() == 200
    expect applied.json_at("needs_administrator") == `["many_seats_freed"]`
    expect admin.get("/products/mail").int_at("assigned") == 49
  })
}

// This and the next show that the limits guard against a bad export, and not a thief (README.md).
test "a key can free all of a product's seats, half at a time" {
  with_firm(firm_of_100(), (admin, script) => {
    for left in [50, 25, 13, 4, 0] {
      _ = run_sync(script, export_with_staff_up_to(left))
      expect admin.get("/products/mail").int_at("assigned") == left
    }
  })
}

test "a key can remove everyone, once it has added ten times as many" {
  real = staff(1, 100)
  made_up = List.filled_by(1000, at => "q{at + 1}")
  with_server(admin => {
    script = script_with(add_key(admin))
    for people in [real, real + made_up, made_up] {
      _ = run_sync(script, json.encode(SentDirectory { people, groups: Map() }))
    }

    page = json.parse(admin.get("/people?limit=1000").body)
    names = page.at("items").items().map(person => Text(person.at("name").text()))
    expect names.sorted() == made_up.sorted() and page.at("next").opt_text() is none
  })
}

test "a key's sync never revokes a grant that's made as it removes the group" {
  with_server(admin => {
    script = script_with(add_key(admin))
    _ = run_sync(script, export_of([], members: []))
    add_product(admin, "cad", 1)
    plan = script.post("/reconcile", empty_export)
    statuses = simulate(only: [], () => tasks.map_index(2, at => {
      if at == 0 {
        apply(script, plan, empty_export).status()
      } else {
        grant(admin, "cad", "art").status()
      }
    }))

    granted = admin.get("/products/cad").json_at("groups")
    expect (statuses == [200, 404] and granted == "[]")
      or (statuses == [409, 204] and granted == `["art"]`)
  })
}
