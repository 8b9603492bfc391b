// Dry reconciles, and applying their plans.
import json
import server/scenarios { becomes_true }
import ../main { stored_rows, with_server }
import ./helpers {
  SentDirectory, add_group, add_key, add_people, add_product, apply, buy, cy_replaces_bo,
  empty_export, export_of, grant, holders, listed, members_of, run_sync, script_with, set_up_school,
  staff,
}

with scenarios

// ## Dry reconciles

test "a dry reconcile lists seats, reasons and shortages, and changes nothing" {
  with_server(admin => {
    add_people(admin, ["ann", "bo"])
    add_group(admin, "art", ["ann", "bo"])
    add_group(admin, "math", [])
    add_product(admin, "cad", 2)
    add_product(admin, "paint", 1)
    for group in ["art", "math"] { expect grant(admin, "cad", group).status() == 204 }
    before = stored_rows()

    // Ann only moves between two groups that both have cad, so her seat isn't listed.
    plan = admin.post(
      "/reconcile",
      `{"people":["ann","cy","di"],"groups":{"art":["cy"],"math":["ann","cy","di"]}}`,
    )
    expect plan.int_at("products.size") == 1 and plan.text_at("products.0.product") == "cad"
    expect plan.json_at("products.0.freed")
      == `[{"person":"bo","why":[{"reason":"left_group","group":"art"}]}]`
    expect plan.int_at("products.0.taken.size") == 2
    expect plan.json_at("products.0.taken.0.why")
      == `[{"reason":"joined_group","group":"art"},{"reason":"joined_group","group":"math"}]`
    expect plan.json_at("shortages") == `[{"product":"cad","needed":3,"purchased":2}]`
    expect stored_rows() == before

    refused = admin.post("/reconcile", `{"people":[],"groups":{"art":["cy"]}}`)
    expect refused.status() == 400 and refused.text_at("code") == "unlisted_member"
  })
}

// ## Applying a sync

test "a sync gives a leaver's seat to a newcomer, and then has nothing left to do" {
  with_server(admin => {
    set_up_school(admin)
    expect admin.put("/products/cad/people/bo", "").status() == 204

    plan = run_sync(admin, cy_replaces_bo)
    expect plan.json_at("products.0.freed")
      == `[{"person":"bo","why":[{"reason":"person_removed"}]}]`
    expect plan.json_at("products.0.revoked_from_people") == `["bo"]`
    expect holders(admin, "cad") == ["ann", "cy"]
    expect listed(admin, "/people", "name") == ["ann", "cy"]

    before = stored_rows()
    expect apply(admin, plan, cy_replaces_bo).text_at("code") == "stale_plan"
    expect run_sync(admin, cy_replaces_bo).int_at("products.size") == 0
    expect stored_rows() == before
  })
}

test "a group that leaves the directory frees the seats that only it covered" {
  with_server(admin => {
    set_up_school(admin)
    add_group(admin, "launch", ["ann"])
    expect grant(admin, "cad", "launch").status() == 204

    plan = run_sync(admin, `{"people":["ann","bo"],"groups":{}}`)
    expect plan.json_at("products.0.freed")
      == `[{"person":"bo","why":[{"reason":"group_removed","group":"art"}]}]`
    expect plan.json_at("products.0.revoked_from_groups") == `["art"]`
    expect holders(admin, "cad") == ["ann"] and listed(admin, "/groups", "name") == ["launch"]
  })
}

test "a sync leaves what was added by hand, apart from a leaver's place in it" {
  with_server(admin => {
    set_up_school(admin)
    add_people(admin, ["temp"])
    add_group(admin, "launch", ["bo", "temp"])
    add_product(admin, "paint", 2)
    expect grant(admin, "paint", "launch").status() == 204

    _ = run_sync(admin, cy_replaces_bo)
    expect members_of(admin, "launch") == ["temp"]
    expect holders(admin, "paint") == ["temp"]
    expect listed(admin, "/people", "source") == ["sync", "sync", "manual"]
  })
}

test "a sync takes a long list of people out of a group, and revokes a long list's grants" {
  with_server(admin => {
    var groups = Map.of(staff(1, 150), name => (name, List<Text>()))
    groups["staff"] = staff(1, 150)
    _ = run_sync(admin, json.encode(SentDirectory { people: staff(1, 150), groups }))
    for product in ["cad", "mail", "paint"] { add_product(admin, product, 150) }
    expect grant(admin, "mail", "staff").status() == 204
    expect grant(admin, "paint", "p150").status() == 204
    expect admin.put("/products/cad/people/p150", "").status() == 204

    _ = run_sync(admin, export_of(staff(1, 2), "staff", staff(1, 2)))
    expect holders(admin, "mail") == ["p1", "p2"] and holders(admin, "cad").is_empty()
    expect admin.get("/products/paint").json_at("groups") == "[]"
  })
}

test "names that mean something to SQL are synced like any other" {
  with_server(admin => {
    add_product(admin, "null", 2)
    add_group(admin, "null", [])
    expect grant(admin, "null", "null").status() == 204

    _ = run_sync(admin, `{"people":["null","o'neil"],"groups":{"null":["null","o'neil"]}}`)
    expect holders(admin, "null") == ["null", "o'neil"]
    _ = run_sync(admin, empty_export)
    expect holders(admin, "null").is_empty() and listed(admin, "/people", "name").is_empty()
  })
}

test "a sync that's short of seats is refused whole, and goes through once they're bought" {
  with_server(admin => {
    set_up_school(admin)
    directory = `{"people":["ann","cy","di"],"groups":{"art":["ann","cy","di"],"math":[]}}`
    plan = admin.post("/reconcile", directory)
    before = stored_rows()
    expect apply(admin, plan, directory).text_at("code") == "not_enough_seats"
    expect stored_rows() == before

    expect buy(admin, "cad", 1).status() == 204
    expect apply(admin, plan, directory).status() == 200
    expect holders(admin, "cad") == ["ann", "cy", "di"]
  })
}

test "shortages are in the order of their products' names, and a refusal gives the first" {
  with_server(admin => {
    add_group(admin, "art", [])
    for (product, seats) in [("paint", 1), ("cad", 2)] {
      add_product(admin, product, seats)
      expect grant(admin, product, "art").status() == 204
    }

    directory = `{"people":["ann","bo","cy"],"groups":{"art":["ann","bo","cy"]}}`
    plan = admin.post("/reconcile", directory)
    expect plan.json_at("shortages")
      == `[{"product":"cad","needed":3,"purchased":2},{"product":"paint","needed":3,"purchased":1}]`

    refused = apply(admin, plan, directory)
    expect refused.status() == 409 and refused.text_at("code") == "not_enough_seats"
    expect refused.text_at("error") == "That would leave cad with 3 assigned and 2 purchased."
    expect listed(admin, "/people", "name").is_empty()
  })
}

test "a plan can be applied a second time, once its changes have been undone" {
  with_server(admin => {
    script = script_with(add_key(admin))
    _ = run_sync(script, `{"people":["ann"],"groups":{"art":[]}}`)
    add_product(admin, "cad", 1)
    expect grant(admin, "cad", "art").status() == 204

    ann_joins = `{"people":["ann"],"groups":{"art":["ann"]}}`
    plan = run_sync(script, ann_joins)
    repeat = apply(script, plan, ann_joins)
    expect repeat.status() == 409 and repeat.text_at("code") == "stale_plan"
    expect admin.delete("/groups/art/members/ann").status() == 204
    expect apply(script, plan, ann_joins).status() == 200

    expect listed(admin, "/history?person=ann", "event") == ["taken", "freed", "taken"]
    entries = admin.get("/history?person=ann")
    for at in [0, 2] {
      expect entries.text_at("items.{at}.plan") == plan.text_at("id")
    }
  })
}

test "a sync is refused if it would do anything that its plan didn't list" {
  with_server(admin => {
    set_up_school(admin)
    plan = admin.post("/reconcile", cy_replaces_bo)
    expect admin.post("/sync", cy_replaces_bo).status() == 400
    expect apply(admin, plan, empty_export).text_at("code") == "stale_plan"

    add_product(admin, "paint", 2)
    expect grant(admin, "paint", "art").status() == 204
    before = stored_rows()
    expect apply(admin, plan, cy_replaces_bo).text_at("code") == "stale_plan"
    expect stored_rows() == before
  })
}

test "a sync is refused if it moves its plan's seats but changes anything else" {
  with_server(admin => {
    set_up_school(admin)
    _ = run_sync(
      admin,
      `{"people":["ann","bo","di"],"groups":{"art":["ann","bo"],"it":["di"],"pe":[]}}`,
    )
    add_people(admin, ["temp"])
    add_group(admin, "launch", [])
    reviewed = `{"people":["ann","bo","di","ed"],"groups":{"art":["ann"],"it":["di"],"pe":[]}}`
    plan = admin.post("/reconcile", reviewed)
    before = stored_rows()

    // These add, adopt and leave out a person, then a group, and then add and remove a member.
    for (part, changed) in [
      (`"ed"`, `"ed","cy"`),
      (`"ed"`, `"ed","temp"`),
      (`,"ed"`, ""),
      (`"pe":[]`, `"pe":[],"math":[]`),
      (`"pe":[]`, `"pe":[],"launch":[]`),
      (`,"pe":[]`, ""),
      (`"pe":[]`, `"pe":["ann"]`),
      (`"it":["di"]`, `"it":[]`),
    ] {
      sent = reviewed.replace(part, changed)
      expect admin.post("/reconcile", sent).json_at("products") == plan.json_at("products")
      expect apply(admin, plan, sent).text_at("code") == "stale_plan"
    }

    expect stored_rows() == before
    expect apply(admin, plan, reviewed).status() == 200
  })
}

test "a sync is saved whole or not at all, whatever fails" {
  set_time_limit(5m)
  with_server(admin => {
    set_up_school(admin)
    plan = admin.post("/reconcile", cy_replaces_bo)

    // It waits for the answer, or the sync could still be saved between the reads below.
    applied = simulate(() => apply(admin.with_timeout(30m), plan, cy_replaces_bo))
    expect becomes_true(1m, () => admin.get("/products").end is :status(200))

    people = listed(admin, "/people", "name")
    expect people == ["ann", "cy"] or (people == ["ann", "bo"] and applied.end is not :status(200))
    expect members_of(admin, "art") == people
    expect holders(admin, "cad") == people
  })
}
