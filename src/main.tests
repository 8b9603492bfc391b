// These tests run the real server beside an empty database, on a simulated network and clock.
import json
import keys { FakeKeys }
import server/db { Schema }
import server/scenarios { Reply, TestClient, anonymous, as_user }
import server/test_db

with scenarios

const admin_token: Str = "the admin's token for tests"

// The test database accepts any client, so its password is empty.
with Keys, KeyChecks =
  FakeKeys.with_keys([("DATABASE_URL", "".bytes), ("ADMIN_TOKEN", admin_token.bytes)])

// Gives the scene a client who is signed in as the administrator.
fn with_server(scene: fn(TestClient)) {
  test_db.run(main, database.Migrations.steps, () => {
    scene(as_user("admin").with_header("authorization", "Bearer {admin_token}"))
  })
}

fn add(client: TestClient, path: Str, name: Str) -> Reply {
  client.post(path, json.object().put("name", name).finish())
}

// ## Products

test "the administrator adds a product under a name that's free" {
  with_server(admin => {
    expect add(anonymous(), "/products", "cad").status() == 401
    expect add(admin, "/products", "cad").status() == 201
    expect add(admin, "/products", "cad").text_at("code") == "name_taken"
    expect add(admin, "/products", "CAD").status() == 400
  })
}
