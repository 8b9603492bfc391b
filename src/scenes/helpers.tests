// The helpers that several topics share. One that a single topic needs is in that topic's file.
import json { Json }
import sql
import time
import server/db { Schema }
import server/scenarios { Reply, TestClient, anonymous, as_user, start }
import ../database
import ../main { stored_rows, with_server, with_server_on }

// ## Signing in

pub const password: Str = "a password for tests"

pub fn log_in(typed: Str, name: Str = "root") -> Reply {
  anonymous().post("/login", json.object().put("name", name).put("password", typed).finish())
}

pub fn change_password(admin: TestClient, new: Str) -> Reply {
  admin.post(
    "/password",
    json.object().put("old_password", password).put("new_password", new).finish(),
  )
}

pub fn add_key(client: TestClient, typed: Str = password) -> Reply {
  client.post("/keys", json.object().put("label", "nightly").put("password", typed).finish())
}

pub fn script_with(key: Reply) -> TestClient {
  as_user("script").with_header("authorization", "Bearer {key.text_at("key")}")
}

pub fn password_of(name: Str) -> Text { "the password of {name}" }

// Restarts the server with this ADMIN_NAME, and returns a client who is signed in under it.
pub fn add_admin(name: Str) -> TestClient {
  start(["ADMIN_NAME={name}", "ADMIN_PASSWORD={password_of(name)}"])
  as_user(name).with_login(log_in(password_of(name), name))
}

pub fn remove_admin(client: TestClient, name: Str, typed: Str) -> Reply {
  client.post("/admins/removals", json.object().put("name", name).put("password", typed).finish())
}

// ## Changes by hand

pub fn add(client: TestClient, path: Str, name: Str) -> Reply {
  client.post(path, json.object().put("name", name).finish())
}

pub fn rename(client: TestClient, path: Str, name: Str) -> Reply {
  add(client, "{path}/renames", name)
}

pub fn add_people(admin: TestClient, people: [Str]) {
  for person in people { expect add(admin, "/people", person).status() == 201 }
}

pub fn add_group(admin: TestClient, name: Str, members: [Str]) {
  expect add(admin, "/groups", name).status() == 201
  for person in members { expect join(admin, name, person).status() == 204 }
}

pub fn join(admin: TestClient, group: Str, person: Str) -> Reply {
  admin.put("/groups/{group}/members/{person}", "")
}

pub fn add_product(admin: TestClient, name: Str, seats: Int) {
  expect add(admin, "/products", name).status() == 201
  expect buy(admin, name, seats).status() == 204
}

pub fn buy(admin: TestClient, product: Str, seats: Int) -> Reply {
  admin.post("/products/{product}/purchases", json.object().put("seats", seats).finish())
}

pub fn retire(admin: TestClient, product: Str, seats: Int) -> Reply {
  admin.post("/products/{product}/retirements", json.object().put("seats", seats).finish())
}

pub fn grant(admin: TestClient, product: Str, group: Str) -> Reply {
  admin.put("/products/{product}/groups/{group}", "")
}

// ## Lists

// Returns one field of each of a list's items.
pub fn listed(client: TestClient, path: Str, field: Str) -> List<Text> {
  page = client.get(path)
  List.filled_by(page.int_at("items.size"), at => page.text_at("items.{at}.{field}"))
}

pub fn holders(admin: TestClient, product: Str) -> List<Text> {
  listed(admin, "/products/{product}/seats", "person")
}

pub fn members_of(admin: TestClient, group: Str) -> List<Text> {
  listed(admin, "/groups/{group}/members", "name")
}

// ## Syncs

pub data SentDirectory is Json { people: List<Text>, groups: Map<Text, List<Text>> }

pub fn staff(first: Int, last: Int) -> List<Text> {
  List.filled_by(last - first + 1, at => "p{first + at}")
}

pub fn export_of(
  people: List<Text>,
  group: Text = "art",
  members: List<Text> = staff(1, 5),
) -> Text {
  json.encode(SentDirectory { people, groups: Map.of_pairs([(group, members)]) })
}

pub const empty_export: Str = `{"people":[],"groups":{}}`

pub fn apply(client: TestClient, plan: Reply, directory: Str) -> Reply {
  client.post("/sync?plan={plan.text_at("id")}", directory)
}

// Reconciles and applies, and returns the plan.
pub fn run_sync(client: TestClient, directory: Str) -> Reply {
  plan = client.post("/reconcile", directory)
  applied = apply(client, plan, directory)
  expect applied.status() == 200 and applied.body == plan.body
  plan
}

// Expects the key to be refused with nothing changed, and returns the message.
pub fn held_back(script: TestClient, plan: Reply, directory: Str) -> Text {
  before = stored_rows()
  refused = apply(script, plan, directory)
  expect refused.status() == 403 and refused.text_at("code") == "needs_administrator"
  expect stored_rows() == before
  refused.text_at("error")
}

// ## The history

// Returns an entry without its id, time and author, as in "cad taken ann joined_group art".
pub fn summary_of(entry: json.Node) -> Text {
  var words = [entry.at("product").text(), entry.at("event").text()].map(word => Text(word))
  if entry.at("seats").opt_int() is some(seats) { words.push("{seats}") }
  if entry.at("person").opt_text() is some(person) { words.push(person) }
  if entry.at("group").opt_text() is some(group) { words.push("group {group}") }
  if entry.at("event").text() is "freed" | "taken" {
    for why in entry.at("why").items() {
      words.push(why.at("reason").text())
      for field in ["group", "from", "to"] {
        if why.at(field).opt_text() is some(name) { words.push(name) }
      }
    }
  }

  words.join(" ")
}

pub fn summaries(admin: TestClient, query: Str = "") -> List<Text> {
  page = json.parse(admin.get("/history?{query}").body)
  page.at("items").items().map(entry => summary_of(entry))
}

// Returns a field of the one entry that has this summary, as JSON.
pub fn field_of(admin: TestClient, summary: Str, field: Str) -> Text {
  all = summaries(admin)
  expect all.count(other => other == summary) == 1
  at = all.find_where(other => other == summary) else panic("it was just counted")
  admin.get("/history").json_at("items.{at}.{field}")
}

pub fn time_of(admin: TestClient, summary: Str) -> Text {
  json.decode<Text>(field_of(admin, summary, "at"))
}

pub fn just_before(at: Str) -> Text { time.format((time.parse(at) else panic("not a time")) - 1us) }

pub fn holders_at(admin: TestClient, at: Str, product: Str = "cad") -> Reply {
  admin.get("/products/{product}/holders?at={at.percent_encode()}")
}

pub fn usage(admin: TestClient, from: Str, to: Str, product: Str = "cad") -> Reply {
  admin.get("/products/{product}/usage?from={from.percent_encode()}&to={to.percent_encode()}")
}

// ## Starting points

// Each of `grantees` is the end of a grant's path, as in "groups/art". They need all of the seats.
pub data FullProduct { name: Text, seats: Int, grantees: List<Text> }

pub data Firm { directory: Text, products: List<FullProduct> }

// Gives the scene the administrator, and a key that has synced the firm's directory.
pub fn with_firm(firm: Firm, scene: fn(TestClient, TestClient)) {
  with_server(admin => {
    script = script_with(add_key(admin))
    _ = run_sync(script, firm.directory)
    for product in firm.products {
      add_product(admin, product.name, product.seats)
      for grantee in product.grantees {
        expect admin.put("/products/{product.name}/{grantee}", "").status() == 204
      }

      expect holders(admin, product.name).size == product.seats
    }

    scene(admin, script)
  })
}

// Ann and bo hold the only two seats of cad, through art.
pub fn set_up_school(admin: TestClient) {
  _ = run_sync(admin, `{"people":["ann","bo"],"groups":{"art":["ann","bo"]}}`)
  add_product(admin, "cad", 2)
  expect grant(admin, "cad", "art").status() == 204
}

pub const cy_replaces_bo: Str = `{"people":["ann","cy"],"groups":{"art":["ann","cy"]}}`

// Gives the scene a server that has just started on rows which the version before the history left.
pub fn with_upgraded_server(rows: Sql, scene: fn(TestClient)) {
  steps = database.Migrations.steps
  first_of_history = steps.find_where(step => {
    step.statement().text_if_constant() is some(text) and text.contains("table history_start")
  })

  with_server_on(steps[..first_of_history else panic("a step adds the history")], [rows], scene)
}

pub const old_school: Sql = """
  insert into product values ('cad'), ('mail');
  insert into purchase (product, seats) values ('cad', 5), ('cad', -1);
  insert into person values ('bo'), ('ann');
  insert into staff_group values ('art');
  insert into membership values ('art', 'bo'), ('art', 'ann');
  insert into person_grant values ('cad', 'ann');
  insert into group_grant values ('cad', 'art');
  insert into seat values ('cad', 'bo'), ('cad', 'ann')
  """

// Ann holds one of cad's three seats through art, it and a grant of her own, and bo one through
// art. Cy is in no group.
pub fn grant_cad_three_ways(root: TestClient) {
  add_people(root, ["ann", "bo", "cy"])
  add_product(root, "cad", 3)
  add_group(root, "art", ["ann", "bo"])
  add_group(root, "it", ["ann"])
  for grantee in ["groups/art", "groups/it", "people/ann"] {
    expect root.put("/products/cad/{grantee}", "").status() == 204
  }
}

pub const dee_replaces_cy: Str = `{"people":["cy","dee"],"groups":{"art":["dee"]}}`

// Starting from empty data, this passes bo's seat to cy by hand, and then to dee by a key's sync.
// Returns that key and its plan.
pub fn pass_a_seat_along(root: TestClient) -> (Reply, Reply) {
  grant_cad_three_ways(root)
  expect retire(root, "cad", 1).status() == 204
  for person in ["ann", "bo"] {
    expect root.delete("/groups/art/members/{person}").status() == 204
  }

  expect join(root, "art", "cy").status() == 204
  key = add_key(root)
  plan = run_sync(script_with(key), dee_replaces_cy)

  expect summaries(root) == [
    "cad bought 3",
    "cad granted group art",
    "cad taken ann granted art",
    "cad taken bo granted art",
    "cad granted group it",
    "cad granted ann",
    "cad retired 1",
    "cad freed bo left_group art",
    "cad taken cy joined_group art",
    "cad freed cy left_group art",
    "cad taken dee joined_group art",
  ]
  (key, plan)
}
