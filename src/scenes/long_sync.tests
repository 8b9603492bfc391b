// What happens during a sync that's stalled. test/waiting.py has the cases that need a real clock.
import tasks
import server/db
import server/scenarios { Reply, TestClient, as_user, wait }
import server/test_db
import ../main { stored_rows, sync_time_limit, with_server }
import ../turns
import ./helpers {
  add, add_admin, add_group, add_key, add_people, add_product, apply, buy, change_password,
  cy_replaces_bo, grant, holders, join, listed, log_in, password, password_of, remove_admin, rename,
  retire, script_with, set_up_school,
}

with scenarios

// Has a sync replace bo with cy, and stalls it as it removes bo, when it has already saved cad. It
// goes on once it has been stalled for that long. Returns its reply, and what `meanwhile` did.
fn during_sync<R: Owned>(
  syncer: TestClient,
  stalled_for: Duration,
  meanwhile: concurrent fn() -> R,
) -> (Reply, R) {
  plan = syncer.post("/reconcile", cy_replaces_bo)
  (_, synced, result) = tasks.all(
    () => lock_person("bo", stalled_for),
    () => {
      wait(1s)
      apply(syncer.with_timeout(30m), plan, cy_replaces_bo)
    },
    () => {
      wait(5s)
      meanwhile()
    },
  )
  (synced, result)
}

fn lock_person(name: Str, lasting: Duration) {
  var own = test_db.of_scene()
  own.idle_transaction_timeout = none
  with db.Pool = db.new_pool(), db.Db = own {
    db.transaction_no_retry(tx => {
      _ = tx.one<Text>(db.unchecked("select name from person where name = {name} for update"))
      wait(lasting)
    })
  }
}

type Ending = revocation | logout | new_password | removal

// Returns a second administrator, and a caller whose access this would end.
fn parties_to(ending: Ending, root: TestClient) -> (TestClient, TestClient) {
  second = add_admin("second")
  (second, if ending is :revocation { script_with(add_key(root)) } else { root })
}

fn end_access(ending: Ending, caller: TestClient, second: TestClient) -> Reply {
  (own, other) = (caller.with_timeout(30m), second.with_timeout(30m))
  match ending {
    :revocation => other.delete("/keys/{listed(other, "/keys", "id")[0]}")
    :logout => own.post("/logout", "")
    :new_password => change_password(own, "a newer secret")
    :removal => remove_admin(other, "root", password_of("second"))
  }
}

// Expects a login and reads of each kind to be answered at once.
fn expect_prompt_service(name: Str = "root", typed: Str = password) {
  began = Clock.monotonic()
  reader = as_user("reader").with_login(log_in(typed, name))
  for path in ["/groups", "/history", "/people/ann"] { expect reader.get(path).status() == 200 }
  expect Clock.monotonic() - began < 2s
}

// The kinds of change by hand. None of these alters the plan to replace bo with cy.
type Unrelated =
  | purchase
  | retirement
  | grant
  | group_grant
  | joining
  | newcomer
  | renaming
  | leaver

// Makes a change of this kind. Each `number` has a person and a group of its own.
fn change_unrelated(kind: Unrelated, admin: TestClient, number: Int) -> Reply {
  temp = "temp{number}"
  match kind {
    :purchase => buy(admin, "paint", 1)
    :retirement => retire(admin, "paint", 1)
    :grant => admin.put("/products/paint/people/{temp}", "")
    :group_grant => grant(admin, "paint", temp)
    :joining => join(admin, "club", temp)
    :newcomer => add(admin, "/people", "new{number}")
    :renaming => rename(admin, "/people/{temp}", "new{number}")
    :leaver => admin.delete("/people/{temp}")
  }
}

test "a key is revoked during its own long sync, and saves nothing afterward" {
  with_server(admin => {
    set_up_school(admin)
    key = add_key(admin)
    script = script_with(key)
    (synced, (revoked, rows)) = during_sync(script, 2m, () => {
      (admin.with_timeout(30m).delete("/keys/{key.text_at("id")}"), stored_rows())
    })

    expect revoked.status() == 204 and synced.status() == 200 and stored_rows() == rows
    expect script.post("/reconcile", cy_replaces_bo).status() == 401
  })
}

test "an administrator changes their password during their own long sync" {
  with_server(admin => {
    set_up_school(admin)
    (synced, changed) =
      during_sync(admin, 2m, () => change_password(admin.with_timeout(30m), "a newer secret"))

    expect changed.status() == 200 and synced.status() == 200
    expect log_in(password).status() == 401 and log_in("a newer secret").status() == 200
  })
}

test "whatever ends a caller's access outwaits their longest sync, and then they save nothing" {
  set_time_limit(5m)
  ending = each(Ending.all)
  longest = sync_time_limit()
  with_server(root => {
    set_up_school(root)
    (second, caller) = parties_to(ending, root)
    (synced, (ended, rows)) =
      during_sync(caller, longest - 10s, () => (end_access(ending, caller, second), stored_rows()))

    expect ended.status() == if ending is :new_password { 200 } else { 204 }
    expect synced.status() == 200
    directory = `{"people":["ann"],"groups":{"art":["ann"]}}`
    expect apply(caller, second.post("/reconcile", directory), directory).status() == 401
    expect stored_rows() == rows
  })
}

test "others can sign in, however often someone asks to end a syncing caller's access" {
  set_time_limit(5m)
  ending = each(Ending.all)
  with_server(root => {
    set_up_school(root)
    (second, caller) = parties_to(ending, root)
    (synced, statuses) = during_sync(caller, 2m, () => tasks.map_index(21, at => {
      wait(at * 100ms)
      if at < 20 { return end_access(ending, caller, second).status() }
      expect_prompt_service("second", password_of("second"))
      200
    }))

    expect synced.status() == 200 and statuses[0] is 200 | 204
    expect statuses.all(status => status < 500)
    expect caller.post("/reconcile", cy_replaces_bo).status() == 401
  })
}

test "a sync goes through, however often a change that leaves its plan as it was is made" {
  set_time_limit(5m)
  kind = each(Unrelated.all)
  with_server(admin => {
    set_up_school(admin)
    add_product(admin, "paint", 100)
    add_group(admin, "club", [])
    expect grant(admin, "paint", "club").status() == 204
    rounds = 20
    for number in 0..rounds {
      add_people(admin, ["temp{number}"])
      add_group(admin, "temp{number}", [])
    }

    // Each round's lock queues behind the sync, so every try is stalled while a change is made.
    plan = admin.post("/reconcile", cy_replaces_bo)
    tasks.each_index(1 + 2 * rounds, at => {
      round = at / 2
      if round == rounds {
        wait(1s)
        expect apply(admin.with_timeout(30m), plan, cy_replaces_bo).status() == 200
      } else if at % 2 == 0 {
        wait(round * 5s)
        lock_person("bo", if round == 0 { 7s } else { 5s }) catch _ {}  // It fails once bo is gone.
      } else {
        wait(round * 5s + 3s)
        expect change_unrelated(kind, admin, round).status() is 201 | 204
      }
    })

    expect holders(admin, "cad") == ["ann", "cy"]
  })
}

// slow/long_sync.py tries this with a real sync.
test "a removal can outwait the longest change that the leaver may have under way" {
  expect turns.outlasts_changes.time_limit is some(allowed) and allowed > sync_time_limit()
}
