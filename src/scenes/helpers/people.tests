// Clients who are signed in: admins, engineers, a hall's staff and the building controller.
import json
import server/scenarios { Reply, TestClient, anonymous, as_user, start }

pub fn password_of(name: Str) -> Text { "the password of {name}" }

pub fn try_log_in(name: Str, password: Str) -> Reply {
  anonymous().post("/login", json.object().put("name", name).put("password", password).finish())
}

pub fn log_in(name: Str) -> TestClient {
  as_user(name).with_login(try_log_in(name, password_of(name)))
}

pub fn add_account(admin: TestClient, name: Str, role: Str, hall: Str? = none) -> Reply {
  var body = json.object().put("name", name).put("password", password_of(name)).put("role", role)
  if hall is some(own) { body = body.put("hall", own) }
  admin.post("/accounts", body.finish())
}

pub fn new_engineer(admin: TestClient, name: Str) -> TestClient {
  expect add_account(admin, name, "engineer").status() == 201
  log_in(name)
}

pub fn new_staff(admin: TestClient, name: Str, hall: Str) -> TestClient {
  expect add_account(admin, name, "hall_staff", hall).status() == 201
  log_in(name)
}

// Starts the server again with `name` in its settings.
pub fn restart_with_admin(name: Str) {
  start(["ADMIN_NAME={name}", "ADMIN_PASSWORD={password_of(name)}"])
}

pub fn new_admin(name: Str) -> TestClient {
  restart_with_admin(name)
  log_in(name)
}

pub fn account_path(admin: TestClient, name: Str) -> Text {
  listing = admin.get("/accounts")
  names = List.filled_by(listing.int_at("items.size"), nth => listing.text_at("items.{nth}.name"))
  at = names.find(name) else panic("there's an account with that name")
  "/accounts/{listing.text_at("items.{at}.id")}"
}

pub fn add_key(client: TestClient, password: Str) -> Reply {
  client.post(
    "/controller-keys",
    json.object().put("label", "bms").put("password", password).finish(),
  )
}

pub fn with_key(key: Str) -> TestClient {
  as_user("controller").with_header("authorization", "Bearer {key}")
}

pub fn new_controller(admin: TestClient) -> TestClient {
  with_key(add_key(admin, password_of(admin.name)).text_at("key"))
}
