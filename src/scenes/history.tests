// What the history records, and reading it.
import json
import sql
import tasks
import time
import server/db { Schema }
import server/scenarios { TestClient, start, wait }
import ../database
import ../main { with_server, with_server_on }
import ./helpers {
  add_admin, add_people, add_product, apply, buy, cy_replaces_bo, dee_replaces_cy, empty_export,
  field_of, grant, grant_cad_three_ways, join, listed, old_school, pass_a_seat_along, password_of,
  remove_admin, retire, run_sync, set_up_school, summaries, summary_of, time_of,
  with_upgraded_server,
}

with scenarios

// Here art has a grant and nothing bought, mail has had all of its seats retired, and a product and
// a person have names that sort differently in most languages' collations.
const old_firm: Sql = """
  insert into product values ('paint'), ('mail'), ('c-z'), ('cad'), ('art');
  insert into purchase (product, seats)
  values ('paint', 1), ('mail', 2), ('mail', -2), ('cad', 2), ('c-z', 1000000), ('c-z', 1000000);
  insert into person values ('ann'), ('a.z');
  insert into staff_group values ('zoo');
  insert into group_grant values ('art', 'zoo'), ('cad', 'zoo');
  insert into person_grant values ('paint', 'ann'), ('cad', 'ann'), ('cad', 'a.z');
  insert into seat select * from person_grant
  """

// Returns the summaries of all of the pages, each of which has to be full if it has a `next`.
fn paged_summaries(admin: TestClient, query: Str, limit: Int) -> List<Text> {
  var all = List<Text>(), after = ""
  loop {
    page = json.parse(admin.get("/history?{query}&limit={limit}&after={after}").body)
    items = page.at("items").items().map(entry => summary_of(entry))
    expect items.size <= limit and (after == "" or items.size > 0)
    all += items
    after = page.at("next").opt_text() else return all
    expect items.size == limit
  }
}

// Asks for the entries after the last of `seen`, and returns all that it has seen by the end.
fn followed(admin: TestClient, take seen: List<(Text, Text)>, rounds: Int) -> List<(Text, Text)> {
  for _ in 0..rounds {
    page = admin.get("/history?after={seen.last()?.0 else ""}")
    for at in 0..page.int_at("items.size") {
      seen.push((page.text_at("items.{at}.id"), page.json_at("items.{at}")))
    }
  }

  seen
}

test "what an older version left is entered once, as one change" {
  with_upgraded_server(old_school, admin => {
    opening = admin.get("/history")
    shared = `"at":"` + opening.text_at("items.0.at") + `","by":{"opening":true},"product":"cad"`
    expect opening.body.replace(shared, "…")
      == `{"items":[`
        + `{"id":1,…,"event":"bought","seats":4},`
        + `{"id":2,…,"event":"granted","group":"art"},`
        + `{"id":3,…,"event":"granted","person":"ann"},`
        + `{"id":4,…,"event":"taken","person":"ann","why":[]},`
        + `{"id":5,…,"event":"taken","person":"bo","why":[]}]}`

    start([])
    expect admin.get("/history").body == opening.body
  })
}

test "the history is paged and narrowed, from any entry" {
  with_upgraded_server(old_firm, admin => {
    all = summaries(admin)
    expect all == [
      "art granted group zoo",
      "c-z bought 2000000",
      "cad bought 2",
      "cad granted group zoo",
      "cad granted a.z",
      "cad granted ann",
      "cad taken a.z",
      "cad taken ann",
      "paint bought 1",
      "paint granted ann",
      "paint taken ann",
    ]

    for at, id in listed(admin, "/history", "id") {
      expect summaries(admin, "after={id}") == all[at + 1..]
    }

    for limit in [1, 2, 3, 11] {
      expect paged_summaries(admin, "", limit) == all
      expect paged_summaries(admin, "product=cad", limit) == all[2..8]
      expect paged_summaries(admin, "person=ann", limit) == [all[5], all[7], all[9], all[10]]
      expect paged_summaries(admin, "person=ann&product=cad", limit) == [all[5], all[7]]
    }

    for name in ["nobody", "zoo", "Ann", "", "ann%00", "%25"] {
      for field in ["person", "product"] { expect summaries(admin, "{field}={name}") == [] }
    }

    expect summaries(admin, "after={Int.max_value()}") == []
    for query in ["after=newest", "after=1.5", "after=-1", "limit=0", "limit=1001"] {
      expect admin.get("/history?{query}").status() == 400
    }
  })
}

test "a + in a name has to be escaped to narrow the history" {
  with_server(admin => {
    add_people(admin, ["a+b@x.org"])
    add_product(admin, "cad", 1)
    expect admin.put("/products/cad/people/a+b@x.org", "").status() == 204

    expect listed(admin, "/history?person=a%2Bb@x.org", "event") == ["granted", "taken"]
    unescaped = admin.get("/history?person=a+b@x.org")
    expect unescaped.status() == 200 and unescaped.json_at("items") == "[]"
  })
}

test "the history has each purchase, grant and seat, with who changed it and why" {
  with_server(root => {
    expect root.get("/history").body == `{"items":[]}`
    grant_cad_three_ways(root)
    expect summaries(root) == [
      "cad bought 3",
      "cad granted group art",
      "cad taken ann granted art",
      "cad taken bo granted art",
      "cad granted group it",
      "cad granted ann",
    ]

    history = root.get("/history")
    expect history.json_at("items.2.why") == `[{"reason":"granted","group":"art"}]`
    for at in 0..6 {
      expect history.json_at("items.{at}.by") == `{"administrator":"root"}`
    }

    expect not history.body.contains(`"plan"`)

    times = listed(root, "/history", "at").map(at => time.parse(at) else panic("not a time"))
    expect times[1] == times[2] == times[3]
    expect times[0] < times[1] and times[3] < times[4] < times[5]
  })
}

test "refusals, repeats and dry reconciles add nothing to the history" {
  with_server(root => {
    grant_cad_three_ways(root)
    earlier = summaries(root)
    for _ in 0..2 {
      expect retire(root.with_header("idempotency-key", "spare seat"), "cad", 1).status() == 204
    }

    expect join(root, "art", "cy").status() == 409 and retire(root, "cad", 1).status() == 409
    expect grant(root, "cad", "art").status() == 204
    expect root.delete("/groups/art/members/ann").status() == 204
    expect root.post("/reconcile", dee_replaces_cy).status() == 200

    expect root.delete("/groups/art/members/bo").status() == 204
    expect join(root, "art", "cy").status() == 204
    expect summaries(root)
      == earlier + ["cad retired 1", "cad freed bo left_group art", "cad taken cy joined_group art"]
  })
}

test "the history gives a person's own grant as a reason with no group" {
  with_server(root => {
    add_people(root, ["ann"])
    add_product(root, "cad", 1)
    expect root.put("/products/cad/people/ann", "").status() == 204
    expect root.delete("/products/cad/people/ann").status() == 204
    history = root.get("/history")
    expect history.json_at("items.2.why") == `[{"reason":"granted"}]`
    expect history.json_at("items.4.why") == `[{"reason":"revoked"}]`
  })
}

test "a change's time in the history is when it was made" {
  with_server(root => {
    add_product(root, "cad", 1)
    wait(1h)
    before = Clock.now()
    expect buy(root, "cad", 2).status() == 204
    expect time.parse(time_of(root, "cad bought 2")) is some(at) and before <= at <= Clock.now()
  })
}

test "each change is later than the last in the history, even if the clock has gone back" {
  ahead: Sql = "select setval('history_last_micros', 4070908800000000)"  // the start of 2099
  with_server_on(database.Migrations.steps, [ahead], root => {
    for product in ["paint", "cad"] { add_product(root, product, 1) }
    expect listed(root, "/history", "at")
      == ["2099-01-01T00:00:00.000001Z", "2099-01-01T00:00:00.000002Z"]
  })
}

test "a sync's entries in the history name its plan, and its key or its administrator" {
  with_server(root => {
    (key, plan) = pass_a_seat_along(root)
    earlier = summaries(root)
    emptying = run_sync(root, empty_export)
    by_root: List<Text> = ["cad revoked group art", "cad freed dee person_removed"]
    expect summaries(root) == earlier + by_root

    for entry in ["cad freed cy left_group art", "cad taken dee joined_group art"] {
      expect field_of(root, entry, "by")
        == json.object().put("key", key.text_at("id")).put("label", "nightly").finish()
      expect field_of(root, entry, "plan") == plan.json_at("id")
    }

    for entry in by_root {
      expect field_of(root, entry, "by") == `{"administrator":"root"}`
      expect field_of(root, entry, "plan") == emptying.json_at("id")
    }
  })
}

test "the history outlasts the people, groups, keys and administrators that it names" {
  with_server(root => {
    (key, _) = pass_a_seat_along(root)
    earlier = summaries(root)
    for path in ["/people/ann", "/groups/art"] { expect root.delete(path).status() == 204 }
    add_people(root, ["ann"])
    expect summaries(root)
      == earlier + [
        "cad revoked ann",
        "cad freed ann person_removed",
        "cad revoked group art",
        "cad freed dee group_removed art",
      ]
    expect summaries(root, "person=ann") == [
      "cad taken ann granted art",
      "cad granted ann",
      "cad revoked ann",
      "cad freed ann person_removed",
    ]

    history = root.get("/history")
    second = add_admin("second")
    expect second.delete("/keys/{key.text_at("id")}").status() == 204
    expect remove_admin(second, "root", password_of("second")).status() == 204
    start([])
    expect second.get("/history").body == history.body
    last_id = field_of(second, "cad freed dee group_removed art", "id")
    expect second.get("/history?after={last_id}").body == `{"items":[]}`
  })
}

test "a plan from before the history began can be applied, and comes after the opening" {
  with_upgraded_server(old_school, admin => {
    // The previous version gave this id to this directory's plan, on these rows.
    id = "097075d887cb909b0bcbad4d04999560ec8962b85a4ce728487034fa5c39fed2"
    opening = summaries(admin)
    expect admin.post("/sync?plan={id}", cy_replaces_bo).status() == 200
    expect summaries(admin)
      == opening + ["cad freed bo left_group art", "cad taken cy joined_group art"]
    expect time.parse(time_of(admin, "cad taken bo")) is some(opened)
      and time.parse(time_of(admin, "cad freed bo left_group art")) is some(synced)
      and opened < synced
  })
}

test "a reader who follows the history gets each entry once, however changes overlap" {
  set_time_limit(5m)
  with_server(admin => {
    set_up_school(admin)
    add_product(admin, "paint", 1)
    plan = admin.post("/reconcile", cy_replaces_bo)
    seen = simulate(only: [], () => tasks.map_index(3, at => {
      if at == 0 { expect apply(admin, plan, cy_replaces_bo).status() == 200 }
      if at == 1 { expect buy(admin, "paint", 2).status() == 204 }
      if at == 2 { followed(admin, [], rounds: 4) } else { [] }
    }))

    all = followed(admin, seen[2], rounds: 1)
    expect all.size == 8 and all == followed(admin, [], rounds: 1)
  })
}
