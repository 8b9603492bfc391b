// Renaming people and groups. against_model.tests races renames against other changes.
import server/scenarios { TestClient, anonymous, becomes_true }
import ../main { stored_rows, with_server }
import ./helpers {
  Firm, FullProduct, add_group, add_key, add_people, add_product, apply, buy, grant_cad_three_ways,
  held_back, holders, holders_at, join, just_before, listed, members_of, rename, retire, run_sync,
  script_with, set_up_school, summaries, time_of, usage, with_firm,
}

with scenarios

const old_names: Str = `{"people":["cy","dee"],"groups":{"ops":["cy","dee"]}}`
const new_names: Str = `{"people":["cyd","dee"],"groups":{"platform":["cyd","dee"]}}`

fn firm_with_old_names(has_grants: Bool) -> Firm {
  cad = FullProduct { name: "cad", seats: 2, grantees: ["groups/ops", "people/cy"] }
  Firm { directory: old_names, products: if has_grants { [cad] } else { [] } }
}

fn give_new_names(root: TestClient) {
  expect rename(root, "/people/cy", "cyd").status() == 204
  expect rename(root, "/groups/ops", "platform").status() == 204
}

test "a person and a group go by their new names, and the old ones start again with nothing" {
  with_server(root => {
    add_people(root, ["ann", "bo"])
    add_group(root, "art", ["ann", "bo"])
    add_group(root, "it", ["ann"])

    expect rename(root, "/people/ann", "ann.lee").status() == 204
    expect root.get("/people/ann.lee").body
      == `{"name":"ann.lee","source":"manual","groups":["art","it"],"seats":[]}`
    expect root.get("/people/ann").status() == 404 and members_of(root, "art") == ["ann.lee", "bo"]

    expect rename(root, "/groups/art", "design").status() == 204
    expect listed(root, "/groups", "name") == ["design", "it"]
    expect members_of(root, "design") == ["ann.lee", "bo"]
    add_people(root, ["ann"])
    add_group(root, "art", [])
    expect root.get("/people/ann").json_at("groups") == "[]" and members_of(root, "art").is_empty()

    // A person and a group may share a name.
    expect rename(root, "/people/bo", "design").status() == 204
    expect rename(root, "/groups/it", "ann").status() == 204
    expect members_of(root, "design") == ["ann.lee", "design"]
      and members_of(root, "ann") == ["ann.lee"]
    expect summaries(root) == []
  })
}

test "a renamed person keeps their grants and seats with none to spare, and the history says so" {
  with_server(root => {
    grant_cad_three_ways(root)
    expect retire(root, "cad", 1).status() == 204
    for (product, grantee) in [("mail", "groups/it"), ("paint", "people/ann")] {
      add_product(root, product, 1)
      expect root.put("/products/{product}/{grantee}", "").status() == 204
    }

    seats = ["cad", "mail", "paint"].map(product => "/products/{product}/seats")
    (held, earlier) = (seats.map(path => root.get(path).body), root.get("/history"))
    count = earlier.int_at("items.size")
    for _ in 0..2 {
      retrying = root.with_header("idempotency-key", "wedding")
      expect rename(retrying, "/people/ann", "ann.lee").status() == 204
    }

    add_people(root, ["ann"])
    expect buy(root, "paint", 1).status() == 204
    expect root.get("/people/ann").json_at("seats") == "[]"
    expect seats.map(path => root.get(path).body)
      == held.map(body => body.replace(`"ann"`, `"ann.lee"`))

    history = root.get("/history")
    expect history.body.starts_with(earlier.body.trim_suffix("]}"))
    expect history.json_at("items.{count + 2}.why")
      == `[{"reason":"renamed","from":"ann","to":"ann.lee"}]`
    expect summaries(root)[count..] == [
      "cad revoked ann",
      "cad granted ann.lee",
      "cad freed ann renamed ann ann.lee",
      "cad taken ann.lee renamed ann ann.lee",
      "mail freed ann renamed ann ann.lee",
      "mail taken ann.lee renamed ann ann.lee",
      "paint revoked ann",
      "paint granted ann.lee",
      "paint freed ann renamed ann ann.lee",
      "paint taken ann.lee renamed ann ann.lee",
      "paint bought 1",
    ]

    // The lookups go by name, as NOTES.md says.
    at = time_of(root, "cad revoked ann")
    expect root.get("/people/ann.lee").text_at("seats.0.since") == at
    expect holders_at(root, just_before(at), "mail").text_at("items.0.person") == "ann"
    expect holders_at(root, at, "mail").text_at("items.0.person") == "ann.lee"
    expect usage(root, just_before(at), at, "mail").body
      == `{"purchased":1,"assigned":1,"peak":1,"people":2}`
  })
}

test "a renamed group keeps its members and grants, and a namesake doesn't inherit them" {
  with_server(root => {
    grant_cad_three_ways(root)
    expect retire(root, "cad", 1).status() == 204
    (ann, earlier) = (root.get("/people/ann").body, summaries(root))

    expect rename(root, "/groups/art", "design").status() == 204
    expect listed(root, "/groups", "name") == ["design", "it"]
    expect members_of(root, "design") == ["ann", "bo"]
    expect root.get("/groups/art/members").status() == 404
    expect root.get("/people/ann").body == ann.replace(`"art"`, `"design"`)
    expect summaries(root) == earlier + ["cad revoked group art", "cad granted group design"]

    add_group(root, "art", [])
    expect members_of(root, "art").is_empty() and join(root, "art", "cy").status() == 204
    expect holders(root, "cad") == ["ann", "bo"]
  })
}

test "a rename that's refused, or is to the same name, changes nothing" {
  (list, name, other, unknown) =
    each(("/people", "bo", "ann", "unknown_person"), ("/groups", "art", "it", "unknown_group"))
  with_server(root => {
    grant_cad_three_ways(root)
    (path, before) = ("{list}/{name}", stored_rows())
    taken = rename(root, path, other)
    expect taken.status() == 409 and taken.text_at("code") == "name_taken"
    for malformed in ["Bo", "", "a b", "a".repeat(255)] {
      expect rename(root, path, malformed).status() == 400
    }

    expect rename(root, "{list}/nobody", "Bo").status() == 400
    for new in ["sam", other, "nobody"] {
      missing = rename(root, "{list}/nobody", new)
      expect missing.status() == 404 and missing.text_at("code") == unknown
    }

    for client in [script_with(add_key(root)), anonymous()] {
      expect rename(client, path, "sam").status() == 401
    }

    expect rename(root, "/products/cad", "sam").status() == 404
    expect rename(root, path, name).status() == 204
    expect stored_rows() == before
  })
}

test "after a rename, an export with the new names finds nothing to change" {
  with_firm(firm_with_old_names(has_grants: each(false, true)), (root, script) => {
    give_new_names(root)
    expect listed(root, "/people", "source") == ["sync", "sync"]
    expect listed(root, "/groups", "source") == ["sync"]

    before = stored_rows()
    plan = run_sync(script, new_names)
    unchanged = `{"added":[],"adopted":[],"removed":[]}`
    expect plan.json_at("directory")
      == `{"people":` + unchanged + `,"groups":` + unchanged + `,"members":[]}`
    expect plan.json_at("products") == "[]" and stored_rows() == before
  })
}

test "after a rename, an export with the old names is treated like any other" {
  has_grants = each(false, true)
  with_firm(firm_with_old_names(has_grants), (root, script) => {
    give_new_names(root)
    plan = script.post("/reconcile", old_names)
    expect plan.json_at("directory.people") == `{"added":["cy"],"adopted":[],"removed":["cyd"]}`
    expect plan.json_at("directory.groups")
      == `{"added":["ops"],"adopted":[],"removed":["platform"]}`
    if has_grants {
      _ = held_back(script, plan, old_names)
    } else {
      expect apply(script, plan, old_names).status() == 200
    }
  })
}

test "a plan from before a rename is stale if it has the old name" {
  with_firm(firm_with_old_names(has_grants: each(false, true)), (root, script) => {
    give_new_names(root)
    dee_leaves = `{"people":["cyd","dee"],"groups":{"platform":["cyd"]}}`
    plan = script.post("/reconcile", dee_leaves)
    expect rename(root, "/people/dee", "di").status() == 204
    stale = apply(script, plan, dee_leaves)
    expect stale.status() == 409 and stale.text_at("code") == "stale_plan"
    expect members_of(root, "platform") == ["cyd", "di"]
  })
}

test "a rename is saved whole or not at all, whatever fails" {
  set_time_limit(5m)
  (list, name) = each(("/people", "ann"), ("/groups", "art"))
  with_server(admin => {
    set_up_school(admin)
    expect admin.put("/products/cad/people/ann", "").status() == 204
    paths = ["/people", "/groups", "/products/cad", "/products/cad/seats"]
    (rows, before) = (stored_rows(), paths.map(path => admin.get(path).body))

    // The new name is listed in the same place as the old one.
    renamed = simulate(() => rename(admin, "{list}/{name}", "al"))
    expect becomes_true(1m, () => admin.get("/products").end is :status(200))
    expect (stored_rows() == rows and renamed.end is not :status(204))
      or paths.map(path => admin.get(path).body)
        == before.map(body => body.replace("\"{name}\"", `"al"`))
  })
}
