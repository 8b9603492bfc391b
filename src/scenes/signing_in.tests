// Sessions and keys, and what each kind of caller may reach.
import server/access_test { Customer }
import server/scenarios { anonymous, as_user }
import server/two_worlds
import ../main { with_server }
import ./helpers {
  add_group, add_key, add_people, add_product, change_password, cy_replaces_bo, empty_export, grant,
  holders, listed, log_in, password, run_sync, script_with, set_up_school,
}

with scenarios

test "a session needs the password, and ends at a logout or a new password" {
  with_server(admin => {
    expect log_in("a wrong guess").status() == 401

    spare = as_user("spare").with_login(log_in(password))
    expect spare.post("/logout", "").status() == 204
    expect spare.get("/products").status() == 401 and admin.get("/products").status() == 200

    renewed = as_user("renewed").with_login(change_password(admin, "a newer secret"))
    expect admin.get("/products").status() == 401 and renewed.get("/products").status() == 200
    expect log_in(password).status() == 401 and log_in("a newer secret").status() == 200
  })
}

test "a key syncs, even after a new password, until it's revoked" {
  with_server(admin => {
    set_up_school(admin)
    expect add_key(admin, "a wrong guess").status() == 403
    key = add_key(admin)
    expect listed(admin, "/keys", "id") == [key.text_at("id")]
    expect not admin.get("/keys").contains(key.text_at("key"))

    expect change_password(script_with(key), "a newer secret").status() == 401
    renewed = as_user("renewed").with_login(change_password(admin, "a newer secret"))
    _ = run_sync(script_with(key), cy_replaces_bo)
    expect holders(renewed, "cad") == ["ann", "cy"]

    expect renewed.delete("/keys/mistyped").status() == 404
    expect renewed.delete("/keys/{key.text_at("id")}").status() == 204
    expect script_with(key).post("/reconcile", cy_replaces_bo).status() == 401
  })
}

// This finds each route by itself, including any that are added later.
test "a key is refused by every route but the sync's" {
  set_time_limit(5m)
  access_test.run(
    scene => with_server(_ => scene()),
    name => {
      admin = as_user("admin").with_login(log_in(password))
      add_people(admin, [name])
      add_group(admin, name, [name])
      add_product(admin, name, 9)
      expect grant(admin, name, name).status() == 204
      expect admin.put("/products/{name}/people/{name}", "").status() == 204
      script = script_with(add_key(admin))
      _ = run_sync(script, empty_export)
      Customer {
        people: [admin, script],
        refused: [(script, "/* except /reconcile /sync /login /healthz")],
      }
    },
    [
      :shared("/*"),
      :untested("/password"),  // It would end the set-up's sessions, so the test above tries it.
    ],
  )
}

test "a stranger can't tell that there are any people, groups, products or keys" {
  set_time_limit(10m)
  two_worlds.run(
    scene => with_server(_ => scene()),
    worlds => {
      admin = as_user("admin").with_login(log_in(password))
      _ = worlds.secretly(owner: admin, outsiders: [anonymous()], () => {
        add_people(admin, ["ann"])
        add_group(admin, "art", ["ann"])
        add_product(admin, "cad", 1)
        expect grant(admin, "cad", "art").status() == 204
        add_key(admin)
      })
    },
  )
}
