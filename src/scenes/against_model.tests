// Compares the server with src/model.tests.
import json
import tasks
import time
import server/scenarios { Reply, TestClient }
import ../main { stored_rows, with_server }
import ../model { Action, Group, Listing, Model, Outcome, Person, Product }
import ./helpers {
  SentDirectory, add, add_key, apply, buy, grant, holders_at, join, rename, retire, script_with,
  summaries, usage,
}

with scenarios

// ## Acting on both, and comparing them

fn body_of(listing: Listing) -> Text {
  members_of_groups = listing.groups.map(group => {
    members = listing.people.filter(person => listing.members.has((group, person)))
    ("{group}", members.map(person => "{person}"))
  })

  json.encode(SentDirectory {
    people: listing.people.map(person => "{person}"),
    groups: Map.of_pairs(members_of_groups),
  })
}

// Makes a dry reconcile, and expects all of its plan to be the model's.
fn reconcile_like(admin: TestClient, expected: Model, listing: Listing) -> Reply {
  rows = stored_rows()
  plan = admin.post("/reconcile", body_of(listing))
  expect stored_rows() == rows

  changes = expected.changes_for(listing)
  expect plan.json_at("directory") == json.encode(changes.directory)
  expect plan.json_at("products") == json.encode(changes.products)
  expect plan.json_at("shortages") == json.encode(expected.shortages_for(listing))
  expect plan.json_at("needs_administrator") == json.encode(expected.needs_administrator(listing))
  plan
}

fn send(admin: TestClient, action: Action, before: Model) -> Reply {
  match action {
    :add_person(person) => add(admin, "/people", person.name)
    :remove_person(person) => admin.delete("/people/{person}")
    :rename_person(from, to) => rename(admin, "/people/{from}", to.name)
    :add_group(group) => add(admin, "/groups", group.name)
    :remove_group(group) => admin.delete("/groups/{group}")
    :rename_group(from, to) => rename(admin, "/groups/{from}", to.name)
    :join(group, person) => join(admin, group.name, person.name)
    :leave(group, person) => admin.delete("/groups/{group}/members/{person}")
    :grant_group(product, group) => grant(admin, product.name, group.name)
    :revoke_group(product, group) => admin.delete("/products/{product}/groups/{group}")
    :grant_person(product, person) => admin.put("/products/{product}/people/{person}", "")
    :revoke_person(product, person) => admin.delete("/products/{product}/people/{person}")
    :buy(product) => buy(admin, product.name, 1)
    :retire(product) => retire(admin, product.name, 1)
    :sync(listing) => apply(admin, reconcile_like(admin, before, listing), body_of(listing))
    :sync_by_key(listing) =>
      apply(script_with(add_key(admin)), reconcile_like(admin, before, listing), body_of(listing))
  }
}

fn expect_same_state(admin: TestClient, expected: Model) {
  expect admin.get("/people").json_at("items") == json.encode(expected.listed_people())
  expect admin.get("/groups").json_at("items") == json.encode(expected.listed_groups())
  for group in expected.groups {
    expect admin.get("/groups/{group}/members").json_at("items")
      == json.encode(expected.listed_members(group))
  }

  expect admin.get("/products").json_at("items") == json.encode(expected.listed_products())
  for product in Product.all {
    expect admin.get("/products/{product}/seats").json_at("items")
      == json.encode(expected.listed_seats(product))
    expect admin.get("/products/{product}").body
      == json.encode(expected.listed_products()[Int(product)])
  }

  expect summaries(admin) == expected.past.flat_map(change => change.entries)
}

// Expects each change to have an author and a later time, and returns those times.
fn times_of_changes(admin: TestClient, expected: Model) -> List<Moment> {
  history = json.parse(admin.get("/history").body)
  entries = history.at("items").items().map(entry => entry)
  var times = List<Moment>(), first = 0
  for change in expected.past {
    at = entries[first].at("at").decode<Moment>()
    expect times.all(earlier => earlier < at)
    for entry in entries[first..first + change.entries.size] {
      expect entry.at("at").decode<Moment>() == at
      expect (entry.at("by").at("key").opt_text() is not none) == (change.action is :sync_by_key(_))
      expect (entry.at("plan").opt_text() is not none)
        == (change.action is :sync(_) | :sync_by_key(_))
    }

    times.push(at)
    first += change.entries.size
  }

  times
}

fn expect_same_lookups(admin: TestClient, expected: Model) {
  times = times_of_changes(admin, expected)
  for person in expected.people {
    expect admin.get("/people/{person}").body == json.encode(expected.profile(person, times))
  }

  // The spans are single moments, pairs of changes, and all that came after a change.
  for product in Product.all {
    for last, at in times {
      expect holders_at(admin, time.format(at), product.name).json_at("items")
        == json.encode(expected.holders_after(last, product, times))
      for (from, to) in [(last, last), (max(last - 1, 0), last), (last, times.size - 1)] {
        expect usage(admin, time.format(times[from]), time.format(times[to]), product.name).body
          == json.encode(expected.usage(from, to, product))
      }
    }
  }
}

// With people in granted groups and seats scarce from the start, most actions matter.
fn busy_start() -> List<Action> {
  listing = Listing {
    people: Set.of([Person.ann, :bo]),
    groups: Set.of([Group.art]),
    members: Set.of([(Group.art, Person.ann), (:art, :bo)]),
  }

  [
    :sync(listing),
    :add_person(:cy),
    :add_group(:math),
    :join(:math, :ann),
    :buy(:cad),
    :buy(:cad),
    :buy(:paint),
    :buy(:paint),
    :grant_group(:cad, :art),
    :grant_group(:cad, :math),
    :grant_group(:paint, :math),
  ]
}

// After `busy_start`, this removes bo and art, adopts cy and math, and moves cy into math.
fn reorganized() -> Listing {
  Listing {
    people: Set.of([Person.ann, :cy]),
    groups: Set.of([Group.math]),
    members: Set.of([(Group.math, Person.ann), (:math, :cy)]),
  }
}

// Gives the scene a server and a model that have both taken `busy_start`'s actions.
fn with_busy_server(scene: fn(TestClient, edit Model)) {
  with_server(admin => {
    for product in Product.all { expect add(admin, "/products", product.name).status() == 201 }
    var expected = Model {}
    for action in busy_start() { act_on_both(admin, edit expected, action) }
    scene(admin, edit expected)
  })
}

fn act_on_both(admin: TestClient, edit expected: Model, action: Action) {
  status = send(admin, action, expected).status()
  expect status == expected.act(action)
}

// ## One change after another

type Actions = List<Action> where it.size <= 16

// `busy_start` uses every name, so a rename only goes through after a removal.
fn renames_to_freed_names() -> List<(Action, Action)> {
  var pairs = List<(Action, Action)>()
  for to in Person.all {
    for from in Person.all { pairs.push((:remove_person(to), :rename_person(from, to))) }
  }

  for to in Group.all {
    for from in Group.all { pairs.push((:remove_group(to), :rename_group(from, to))) }
  }

  pairs
}

test "the server agrees with the model" (actions: Actions, last: Listing) {
  set_time_limit(5m)
  with_busy_server((admin, edit expected) => {
    for action in actions + [Action.sync(last)] {
      act_on_both(admin, edit expected, action)
      expect_same_state(admin, expected)
    }

    expect_same_lookups(admin, expected)
  })
}

test "the server agrees with the model on a rename to a name that was used before" {
  set_time_limit(5m)
  pairs = renames_to_freed_names()
  (removal, renaming) = pairs[each(0..pairs.size)]
  with_busy_server((admin, edit expected) => {
    for action in [:grant_person(:paint, :bo), removal, renaming, Action.sync(reorganized())] {
      act_on_both(admin, edit expected, action)
      expect_same_state(admin, expected)
      expect_same_lookups(admin, expected)
    }
  })
}

// ## A plan that's applied after other changes

fn outcome_of(applied: Reply) -> Outcome? {
  if applied.status() == 200 { return :applied }
  expect applied.status() == 409
  Outcome.from_name(applied.text_at("code"))
}

fn expect_late_sync_like_model(listing: Listing, meanwhile: [Action]) {
  with_busy_server((admin, edit expected) => {
    (plan, reviewed) = (reconcile_like(admin, expected, listing), expected.changes_for(listing))
    for action in meanwhile { act_on_both(admin, edit expected, action) }

    outcome = outcome_of(apply(admin, plan, body_of(listing)))
    expect outcome == expected.apply_reviewed(reviewed, listing)
    expect_same_state(admin, expected)
  })
}

type FewActions = List<Action> where it.size <= 4

// Expects the replies and the state to be those of one request coming wholly before the other.
// Choose an action whose replies tell the two orders apart.
fn race_sync_against(action: Action, earlier: [Action] = []) {
  with_busy_server((admin, edit before) => {
    for step in earlier { act_on_both(admin, edit before, step) }
    listing = reorganized()
    (plan, reviewed) = (reconcile_like(admin, before, listing), before.changes_for(listing))
    replies = simulate(only: [], () => tasks.map_index(2, at => {
      if at == 0 { apply(admin, plan, body_of(listing)) } else { send(admin, action, before) }
    }))

    (outcome, status) = (outcome_of(replies[0]), replies[1].status())
    var sync_first = copy before, hand_first = copy before
    fits_sync_first =
      outcome == sync_first.apply_reviewed(reviewed, listing) and status == sync_first.act(action)
    fits_hand_first =
      status == hand_first.act(action) and outcome == hand_first.apply_reviewed(reviewed, listing)
    expect fits_sync_first or fits_hand_first
    expect_same_state(admin, if fits_sync_first { sync_first } else { hand_first })
  })
}

test "after any one change by hand, a plan is applied only if it's still exact" {
  set_time_limit(5m)
  actions = model.changes_by_hand()
  expect_late_sync_like_model(reorganized(), [actions[each(0..actions.size)]])
}

test "after several changes, a plan is applied only if it's still exact" (
  listing: Listing,
  meanwhile: FewActions,
) {
  set_time_limit(5m)
  expect_late_sync_like_model(listing, meanwhile)
}

test "a sync races a change to the members of its groups" {
  set_time_limit(5m)
  race_sync_against(each(Action.join(:math, :bo), Action.leave(:math, :ann)))
}

test "a sync races a grant to a group or a person that it changes" {
  set_time_limit(5m)
  race_sync_against(each(Action.grant_group(:paint, :art), Action.grant_person(:cad, :bo)))
}

test "a sync races the retirement of a seat that it needs" {
  set_time_limit(5m)
  race_sync_against(:retire(:paint))
}

test "a sync races the rename of a person whom it removes, to a name that it adds" {
  set_time_limit(5m)
  race_sync_against(:rename_person(:bo, :cy), earlier: [:remove_person(:cy)])
}

test "a sync races the rename of a group that it removes, to a name that it adds" {
  set_time_limit(5m)
  race_sync_against(:rename_group(:art, :math), earlier: [:remove_group(:math)])
}

// ## A rename that races another change by hand

// Expects the replies and the state to be those of one request coming wholly before the other.
fn race_by_hand(earlier: [Action], actions: [Action; 2]) {
  with_busy_server((admin, edit before) => {
    for action in earlier { act_on_both(admin, edit before, action) }
    statuses = simulate(only: [], () => {
      tasks.map_index(2, at => send(admin, actions[at], before).status())
    })

    // Both orders may give the same replies, but then the history tells them apart.
    history = summaries(admin)
    fitting = [(0, 1), (1, 0)].filter_map(((first, second)) => {
      var expected = copy before
      fits = statuses[first] == expected.act(actions[first])
        and statuses[second] == expected.act(actions[second])
        and history == expected.past.flat_map(change => change.entries)
      if fits { expected } else { none }
    })

    expect not fitting.is_empty()
    expect_same_state(admin, fitting[0])
  })
}

test "a person's rename races a change to either name, or to their group" {
  set_time_limit(5m)
  other = each(
    Action.rename_person(:ann, :cy),
    Action.grant_person(:paint, :bo),
    Action.join(:math, :bo),
    Action.revoke_group(:cad, :art),
  )
  race_by_hand([:remove_person(:cy)], [:rename_person(:bo, :cy), other])
}

test "a group's rename races a change to its grants or its members" {
  set_time_limit(5m)
  other = each(
    Action.grant_group(:paint, :art),
    Action.join(:art, :cy),
    Action.leave(:art, :bo),
    Action.remove_person(:bo),
  )
  race_by_hand([:remove_group(:math), :buy(:cad)], [:rename_group(:art, :math), other])
}
