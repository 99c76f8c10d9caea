// A request is refused if it has a parameter or a body that its route doesn't take.
import json
import server/scenarios { TestClient, anonymous, as_user, served_routes }
import /src/main
import ./helpers/people { add_account, add_key, log_in, new_staff, password_of }
import ./helpers/requests {
  Event, all_settings, far_future, is_bad_field, kept_plans, removed_by, report, settled, tag_of,
}
import ./helpers/samples { pair, three_fans, with_four_plans, with_three_fans }

with main

test "a zone's report that names a fan is refused, and doesn't fail the zone" {
  with_three_fans((_, controller) => {
    expect is_bad_field(controller.post("/halls/east/zones/b/failure?fan=b2", ""), "fan")
    expect controller.post("/halls/east/zones/b/failure", `{"fan": "b2"}`).status() == 400
    before = settled(controller)
    expect before.revision == 1 and all_settings(before) == [100, 45, 45]

    reply = controller.post("/halls/east/zones/b/fans/b2/failure", `{}`)
    expect reply.status() == 202 and reply.int_at("revision") == 2
    plan = settled(controller)
    expect all_settings(plan) == [140, 70, 0] and plan.shortfall == 0
  })
}

test "a clearing that asks for a dry run is refused, and removes nothing" {
  with_three_fans((admin, controller) => {
    for event in Event.all {
      _ = report(controller, :zone("a"), event)
      _ = settled(controller)
    }

    path = "/halls/east/plans?before=2999-01-01T00:00:00Z"
    for extra in ["dry_run=1", "dry_run=", "dry_run"] {
      expect is_bad_field(admin.delete("{path}&{extra}"), "dry_run") and kept_plans(admin).size == 3
    }

    expect removed_by(admin.delete(path)) == 2
  })
}

test "an unknown parameter is refused, in the same words whether or not the hall exists" {
  with_three_fans((admin, _) => {
    tag = tag_of(admin)
    expect is_bad_field(admin.get("/zones?hall=west"), "hall")
    expect is_bad_field(admin.get("/halls?sort=name"), "sort")
    expect is_bad_field(admin.get("/halls/east/plan?revision=1"), "revision")
    expect is_bad_field(admin.put("/halls/east/layout?dry_run=1", pair), "dry_run")
    expect tag_of(admin) == tag and anonymous().get("/healthz?x=1").status() == 200

    eli = new_staff(admin, "eli", "east")
    (west, nowhere) = (eli.get("/halls/west/plan?x=1"), eli.get("/halls/nowhere/plan?x=1"))
    expect is_bad_field(west, "x") and is_bad_field(nowhere, "x") and west.body == nowhere.body
  })
}

test "a report's empty object may be padded with spaces, up to 64 KiB" {
  with_three_fans((_, controller) => {
    path = "/halls/east/zones/a/failure"
    expect controller.post(path, ` { }`.pad_end(65_537)).status() == 413
    expect settled(controller).revision == 1

    reply = controller.post(path, ` { }`.pad_end(65_536))
    expect reply.status() == 202 and reply.int_at("revision") == 2
    expect settled(controller).shortfall == 77.5
  })
}

test "a read's body and a login's unknown field are ignored, and a logout takes an empty object" {
  with_three_fans((admin, controller) => {
    _ = report(controller, :zone("a"), :failure)
    _ = settled(controller)
    expect admin.call("GET", "/halls/east/plan", `{"revision": 1}`).int_at("revision") == 2

    login = json.object().put("name", "admin").put("password", password_of("admin"))
    reply = anonymous().post("/login", login.put("remember", true).finish())
    remembered = as_user("admin").with_login(reply)
    expect remembered.post("/logout", `{}`).status() == 204
    expect remembered.get("/halls").status() == 401
  })
}

// ## Every route

// Each parameter that some route takes, with a value that suits it, and the routes that README.md
// gives it.
const parameters: List<(Text, Text, List<Text>)> = [
  ("filter", "true", ["GET /zones", "GET /fans", "GET /plans"]),
  ("sort", "hall", ["GET /zones", "GET /fans", "GET /plans"]),
  ("limit", "1", ["GET /zones", "GET /fans", "GET /plans", "GET /halls", "GET /accounts"]),
  ("after", "", ["GET /zones", "GET /fans", "GET /plans", "GET /halls", "GET /accounts"]),
  ("before", far_future, ["DELETE /halls/:hall/plans"]),
]

// A request that would work. Its `target` has all of the route's parameters, and ends in ? or &.
data Sample { route: Text, sender: TestClient, method: Text, target: Text, body: Text }

fn sample_body(route: Str) -> Text {
  password = password_of("admin")
  login = json.object().put("password", password)
  match route {
    "POST /login" => login.put("name", "admin").finish()
    "POST /password" =>
      json.object().put("old_password", password).put("new_password", password).finish()
    "POST /accounts" => login.put("name", "ann").put("role", "engineer").finish()
    "POST /controller-keys" => login.put("label", "bms").finish()
    "POST /halls" => `{"name":"north"}`
    "PUT /halls/:hall/layout" => three_fans
    else => ""
  }
}

fn all_that_is_shown(admin: TestClient) -> List<Text> {
  paths: List<Text> = ["/halls", "/plans", "/accounts", "/controller-keys"]
  paths.map(path => admin.get(path).body)
}

// Has `spoil` send bad versions of a request to each route, including any that's added later. Those
// must change nothing, and the request itself must then work.
fn spoil_each_route(spoil: fn(Sample)) {
  with_four_plans((first, controller) => {
    account = add_account(first, "eve", "engineer").text_at("id")
    key = add_key(first, password_of("admin")).text_at("id")
    expect served_routes().size > 1
    for (method, pattern) in served_routes() {
      if pattern == "/healthz" { continue }

      (route, admin) = ("{method} {pattern}", log_in("admin"))
      path = pattern
        .replace(":hall", "east")
        .replace(":zone", "a")
        .replace(":fan", "a1")
        .replace(":revision", "{settled(controller).revision}")
        .replace(":id", if pattern.starts_with("/accounts") { account } else { key })
      var target = "{path}?"
      for (name, value, routes) in parameters {
        if routes.has(route) { target += "{name}={value}&" }
      }

      sender = if pattern.contains(":zone") { controller } else { admin }
      sample = Sample { route, sender, method, target, body: sample_body(route) }
      before = all_that_is_shown(admin)
      spoil(sample)
      expect all_that_is_shown(admin) == before
      expect sender.call(method, target, sample.body).status() < 300
      if method == "GET" { expect sender.call("HEAD", target, "").status() == 200 }
    }
  })
}

test "every route refuses each parameter that isn't its own, and changes nothing" {
  set_time_limit(5m)
  spoil_each_route(sample => {
    var extras: List<(Text, Text)> = [
      ("x=1", "x"),
      ("x=", "x"),
      ("x", "x"),
      ("x=1&x=2", "x"),
      ("%78=%ff", "x"),
      ("hall=east", "hall"),
      ("Limit=1", "Limit"),
      ("limit%5B%5D=1", "limit[]"),
      ("+limit=1", " limit"),
      ("%C3%A9=1", "é"),
    ]
    for (name, value, routes) in parameters {
      if not routes.has(sample.route) { extras.push(("{name}={value}", name)) }
    }

    for (extra, name) in extras {
      expect is_bad_field(
        sample.sender.call(sample.method, sample.target + extra, sample.body),
        name,
      )
    }

    for unnamed in ["=1", "%ff=1", "%00", "%"] {
      expect sample.sender.call(sample.method, sample.target + unnamed, sample.body).status() == 400
    }
  })
}

test "every write that takes no body refuses one, and changes nothing" {
  set_time_limit(5m)
  spoil_each_route(sample => if sample.method != "GET" and sample.body.is_empty() {
    for body in [`{"dry_run":true}`, `{"fan":null}`, "[]", "null", `""`, "0", " ", `{`, `{}{}`] {
      expect sample.sender.call(sample.method, sample.target, body).status() == 400
    }

    expect sample.sender.call(sample.method, sample.target, "dry_run=1", :form).status() == 400
  })
}
