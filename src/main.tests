// These tests run the real server beside an empty database, on a simulated network and clock.
import json
import keys { FakeKeys }
import server/db { Schema }
import server/scenarios { Reply, TestClient, anonymous, as_user }
import server/test_db

with scenarios

// The test database accepts any client, so its password is empty.
with Keys, KeyChecks = FakeKeys.with_keys([("DATABASE_URL", "".bytes)])

fn password_of(name: Str) -> Text { "the password of {name}" }

fn with_server(scene: fn()) {
  admin_password = "ADMIN_PASSWORD={password_of("admin")}"
  test_db.run(
    main,
    database.Migrations.steps,
    settings: ["ADMIN_NAME=admin", admin_password],
    scene,
  )
}

fn try_log_in(name: Str, password: Str) -> Reply {
  anonymous().post("/login", json.object().put("name", name).put("password", password).finish())
}

fn log_in(name: Str) -> TestClient {
  as_user(name).with_login(try_log_in(name, password_of(name)))
}

fn add_hall(client: TestClient, name: Str) -> Reply {
  client.post("/halls", json.object().put("name", name).finish())
}

test "adding a hall takes a login, and a valid name that's free" {
  with_server(() => {
    expect try_log_in("admin", "a wrong guess").status() == 401
    expect add_hall(anonymous(), "east").status() == 401

    admin = log_in("admin")
    expect add_hall(admin, "east").status() == 201
    expect add_hall(admin, "east").status() == 409
    expect add_hall(admin, "east/west").status() == 400
  })
}
