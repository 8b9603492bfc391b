// Listing and removing administrators.
import tasks
import server/scenarios { Reply, anonymous, as_user, start, wait }
import ../main { stored_rows, with_server }
import ./helpers {
  add_admin, add_key, change_password, cy_replaces_bo, listed, log_in, password, password_of,
  remove_admin, run_sync, script_with, set_up_school,
}

with scenarios

// Returns how many wrong passwords are judged in five minutes of trying.
fn guesses_allowed(guess: fn() -> Reply) -> Int {
  deadline = Clock.now() + 5m
  var judged = 0
  while Clock.now() < deadline {
    status = guess().status()
    expect status == 403 or status == 429
    if status == 403 { judged += 1 }
    wait(1s)
  }

  judged
}

test "administrators are listed in the order that they were added, and only to each other" {
  with_server(root => {
    for name in ["second", "Zoe", "ann@example.org", "bo"] { _ = add_admin(name) }
    expect root.get("/admins").json_at("items.0") == `{"name":"root"}`
    expect listed(root, "/admins", "name") == ["root", "second", "Zoe", "ann@example.org", "bo"]
    expect script_with(add_key(root)).get("/admins").status() == 401
    expect anonymous().get("/admins").status() == 401
  })
}

test "an administrator removes another, with their own password" {
  with_server(root => {
    (second, its_password) = (add_admin("second"), password_of("second"))
    for name in ["root", "second", "nobody"] {
      guessed = remove_admin(second, name, password)
      expect guessed.status() == 403 and guessed.text_at("code") == "bad_password"
    }

    expect remove_admin(second, "nobody", its_password).status() == 404
    own = remove_admin(second, "second", its_password)
    expect own.status() == 409 and own.text_at("code") == "own_account"
    expect remove_admin(script_with(add_key(root)), "second", password).status() == 401
    expect remove_admin(anonymous(), "second", password).status() == 401
    expect listed(root, "/admins", "name") == ["root", "second"]

    expect remove_admin(second, "root", its_password).status() == 204
    expect listed(second, "/admins", "name") == ["second"]
    expect remove_admin(second, "root", its_password).status() == 404
  })
}

test "a removed administrator is shut out for good, and their keys and grants stay" {
  with_server(root => {
    set_up_school(root)
    (key, spare) = (add_key(root), as_user("spare").with_login(log_in(password)))
    second = add_admin("second")
    before = stored_rows()
    expect remove_admin(second, "root", password_of("second")).status() == 204
    expect stored_rows() == before

    for session in [root, spare] {
      expect session.get("/products").status() == 401 and add_key(session).status() == 401
      expect session.post("/reconcile", cy_replaces_bo).status() == 401
      expect change_password(session, "a newer secret").status() == 401
      expect remove_admin(session, "second", password).status() == 401
    }

    expect log_in(password).status() == 401
    for name in ["root", "ROOT", " root "] {
      start(["ADMIN_NAME={name}", "ADMIN_PASSWORD={password}"])
      expect log_in(password, name).status() == 401 and root.get("/products").status() == 401
      expect listed(second, "/admins", "name") == ["second"]
    }

    script = script_with(key)
    _ = run_sync(script, cy_replaces_bo)
    expect script.get("/admins").status() == 401
    expect remove_admin(script, "second", password).status() == 401

    expect listed(second, "/keys", "id") == [key.text_at("id")]
    expect second.delete("/keys/{key.text_at("id")}").status() == 204
    expect script.post("/reconcile", cy_replaces_bo).status() == 401
  })
}

test "a name finds an administrator to remove exactly if it does at login" {
  (name, typed) = each(
    ("Zoë", "zOË"),
    ("Zoë", "Zoe\u{308}"),
    ("Zoë", "Zoe"),
    ("ann@example.org", "Ann@Example.org"),
    ("ann lee", " ann lee\n"),
    ("ann lee", "ann  lee"),
    ("ann", "ann\u{0}"),
    ("ann", "a%"),
    ("ann", ""),
    ("ann", "n".repeat(5000)),
  )
  with_server(root => {
    other = add_admin(name)
    is_match = log_in(password_of(name), typed).status() == 200
    expect remove_admin(other, typed, password_of(name)).status()
      == if is_match { 409 } else { 404 }
    expect remove_admin(root, typed, password).status() == if is_match { 204 } else { 404 }
  })
}

test "guesses at a removal's password are slowed as those at a new key's are" {
  with_server(root => {
    second = add_admin("second")
    at_keys = guesses_allowed(() => add_key(root, "a wrong guess"))
    at_removals = guesses_allowed(() => remove_admin(second, "root", "a wrong guess"))
    expect at_removals == at_keys and at_removals < 30
  })
}

// ## Races

// Each of these administrators asks to remove the next, and the last asks to remove the first.
fn remove_in_a_ring(names: [Str]) {
  with_server(root => {
    clients = names.map(add_admin)
    expect remove_admin(clients[0], "root", password_of(names[0])).status() == 204
    expect root.get("/admins").status() == 401

    statuses = simulate(only: [], () => tasks.map_index(names.size, at => {
      remove_admin(clients[at], names[(at + 1) % names.size], password_of(names[at])).status()
    }))

    expect statuses.has(204) and not statuses.all(status => status == 204)
    for at, status in statuses {
      next = (at + 1) % names.size

      // Only someone who was removed is refused. It's 403 if that came just before their password
      // was checked.
      expect statuses[next] == 204 or (status == 204 and statuses[next] is 401 | 403)
      expected = if status == 204 { 401 } else { 200 }
      expect log_in(password_of(names[next]), names[next]).status() == expected
      expect clients[next].get("/admins").status() == expected
    }
  })
}

test "when administrators remove each other at once, one remains" {
  set_time_limit(5m)
  remove_in_a_ring(["ann", "bo", "cy"][..each(2, 3)])
}

test "logging in or changing the password as one is removed keeps no access" {
  set_time_limit(5m)
  is_login = each(true, false)
  with_server(root => {
    second = add_admin("second")
    replies = simulate(only: [], () => tasks.map_index(2, at => {
      if at == 0 { return remove_admin(second, "root", password_of("second")) }
      if is_login { log_in(password) } else { change_password(root, "a newer secret") }
    }))

    expect replies[0].status() == 204 and listed(second, "/admins", "name") == ["second"]
    expect log_in(password).status() == 401 and log_in("a newer secret").status() == 401
    if replies[1].status() == 200 {
      expect as_user("late").with_login(replies[1]).get("/products").status() == 401
    }
  })
}
