// These tests run the real server beside an empty database, on a simulated network and clock.
import error
import json
import sql
import tasks
import server/access_test { Customer }
import server/db { Schema }
import server/request_search
import server/scenarios {
  Reply, TestClient, anonymous, as_user, becomes_true, kill, served_routes, set_peer, start, wait,
}
import server/test_db
import server/two_worlds
import ./audit
import ./scenes/helpers/direct_sql { run_sql }
import ./scenes/helpers/model { audit_hall, hall_of }
import ./scenes/helpers/people {
  add_account, add_key, log_in, new_admin, new_controller, new_engineer, new_staff, password_of,
  try_log_in,
}
import ./scenes/helpers/requests {
  Event, Subject, add_hall, all_settings, clear, created_at, far_future, is_bad_field, kept_plans,
  removed_by, report, search, settled, settled_plan, tag_of,
}
import ./scenes/helpers/samples {
  pair, row_of_three, set_up_hall, three_fans, with_four_plans, with_hall, with_three_fans,
}

with main

pub fn with_server(scene: fn()) {
  admin_password = "ADMIN_PASSWORD={password_of("admin")}"
  test_db.run(
    main,
    database.Migrations.steps,
    settings: ["ADMIN_NAME=admin", admin_password],
    scene,
  )
}

// ## Plans

test "staff read only their own hall's plans" {
  with_server(() => {
    admin = log_in("admin")
    for hall in ["east", "west"] { set_up_hall(admin, hall) }
    staff = new_staff(admin, "wes", "west")
    for path in ["plan", "plans/1"] {
      expect staff.get("/halls/west/{path}").status() == 200
      expect staff.get("/halls/east/{path}").status() == 404
    }
  })
}

// What the build before fan reports saved for a hall whose only zone has failed. It's one
// statement, since the database checks the hall at each commit.
const earlier_rows: Sql = """
  do $$ begin
  insert into hall values ('east', 2, 2, 1);
  insert into zone values ('east', 'a', 100);
  insert into fan values ('east', 'a', 'a1', 180);
  insert into failure values ('east', 'a');
  insert into plan values ('east', 1, now(), 0, 80, 0, false), ('east', 2, now(), 1, 0, 100, false);
  insert into plan_zone values
    ('east', 1, 'a', 100, false, 100, 0, 80, 0, 0), ('east', 2, 'a', 100, true, 0, 0, 0, 0, 100);
  insert into plan_fan values ('east', 1, 'a', 'a1', 180, 100), ('east', 2, 'a', 'a1', 180, 0);
  end $$
  """

test "plans from before fan reports keep their numbers, and show no dead fan or weak zone" {
  test_db.run(
    main,
    database.Migrations.steps[..18],
    settings: ["ADMIN_NAME=admin", "ADMIN_PASSWORD={password_of("admin")}"],
    inserts: [earlier_rows],
    () => {
      admin = log_in("admin")
      layout = `{"zones":[{"name":"a","required":100,"fans":[{"name":"a1","rated_max":180}]}]}`
      audit_hall(admin, "east", [audit.Hall {}, hall_of(layout, []), hall_of(layout, ["a"])])
    },
  )
}

// ## Failures and repairs

test "a server that loses its database for a moment while it starts still comes up" {
  set_time_limit(5m)
  with_server(() => {
    lag = 1ms * each(0..120)
    kill()
    _ = tasks.all(
      () => start([]),
      () => {
        wait(lag)
        set_peer("sql", :down)
        wait(50ms)
        set_peer("sql", :ok)
      },
    )

    expect becomes_true(1m, () => try_log_in("admin", password_of("admin")).end is :status(200))
  })
}

// ## The database's own rules

fn refusal_of(statements: [sql.Statement]) -> error.Error? {
  run_sql(statements) catch e { return e }
  none
}

fn violates(constraint: Str, statement: sql.Statement) -> Bool {
  refusal_of([statement]) is some(e) and "{e.detail()}".contains(constraint)
}

// It has to be a 500, or the search for a bad request would take it for a fair refusal.
fn breaks(rule: Str, statements: [sql.Statement]) -> Bool {
  refusal_of(statements) is some(e) and e.status == 500 and "{e.detail()}".contains(rule)
}

// With `b` flat out, `a` is 77.50 short if it has failed. It's weak, and 17.50 short, if `a1` has.
const zone_a: Subject = :zone("a")
const fan_a1: Subject = :fan("a", "a1")

// The failure of `subject` is in plan 2, which the scene has to leave as it is.
fn with_failure(subject: Subject, scene: fn()) {
  with_hall((_, controller) => {
    expect report(controller, subject, :failure).status() == 202
    before = settled_plan(controller).body
    scene()
    expect controller.get("/halls/east/plan").body == before
  })
}

test "the database itself refuses a row that breaks a rule" {
  with_failure(zone_a, () => {
    expect refusal_of(["update plan_fan set setting = setting where true"]) is none
    expect violates("within_rating", "update plan_fan set setting = rated_max + 1 where true")
    expect violates(
      "survivor_is_supplied",
      "update plan_zone set airflow = required - 1 where true",
    )
    expect violates(
      "shortfall_is_exact",
      "update plan_zone set is_failed = true, delivered = required - 0.01 where true",
    )
    expect breaks("plan_never_goes_back", ["update hall set planned_revision = 1 where true"])
  })
}

test "the database refuses a layout that the current plan isn't for" {
  with_failure(zone_a, () => {
    expect breaks("zones_are_the_layouts", ["update zone set required = 21 where name = 'c'"])
    expect breaks("zones_are_the_layouts", ["insert into zone values ('east', 'd', 0)"])
    expect breaks("ratings_are_the_layouts", ["update fan set rated_max = 139 where name = 'b1'"])
    expect breaks("ratings_are_the_layouts", ["insert into fan values ('east', 'c', 'c2', 0)"])
    expect breaks("ratings_are_the_layouts", ["delete from fan where name = 'a2'"])
    expect breaks("delivered_is_exact", ["update coupling set percent = 44 where neighbour = 'a'"])
    expect breaks("delivered_is_exact", ["delete from coupling where neighbour = 'a'"])
    expect breaks("no_needless_shortfall", ["insert into coupling values ('east', 'c', 'a', 1)"])
  })
}

test "the database refuses a current plan whose numbers don't agree" {
  with_failure(zone_a, () => {
    expect breaks("ratings_are_the_layouts", [
      "update plan_fan set rated_max = 141, setting = 141 where name = 'b1'",
    ])
    expect breaks("ratings_are_the_layouts", ["delete from plan_fan where name = 'a2'"])
    expect breaks("zone_reports_its_fans", ["update plan_fan set setting = 19 where name = 'c1'"])
    expect breaks("zone_reports_its_fans", ["update plan_zone set increase = 1 where name = 'c'"])
    expect breaks("zone_reports_its_fans", ["update plan_zone set headroom = 0 where name = 'c'"])
    expect breaks("zone_reports_its_fans", [
      "update plan_fan set setting = 1 where name = 'a1' and revision = 2",
      "update plan_zone set airflow = 1 where is_failed",
    ])
    expect breaks("delivered_is_exact", [
      "update plan_zone set delivered = 100, shortfall = 0 where is_failed",
    ])
    expect breaks("delivered_is_exact", ["update plan_zone set delivered = 1 where name = 'c'"])
    expect breaks("totals_are_exact", ["update plan set shortfall = 0 where true"])
    expect breaks("totals_are_exact", ["update plan set headroom = 0 where true"])
    expect breaks("totals_are_exact", ["update plan set failed_zones = 0 where true"])
    expect breaks("totals_are_exact", ["update plan set overcounts = true where true"])

    // No plan was saved with this revision.
    expect breaks("zones_are_the_layouts", [
      "update hall set revision = 3, planned_revision = 3 where true",
    ])
  })
}

test "the database refuses a report that would leave a wrong plan looking fresh" {
  with_failure(zone_a, () => {
    rule = "fresh_plan_has_every_report"
    expect breaks(rule, ["insert into failure values ('east', 'b')"])
    expect breaks(rule, ["delete from failure where true"])
    expect breaks(rule, ["update hall set revision = 1 where true"])
  })
}

test "the database refuses to drop a failed zone, even if the plan agrees" {
  with_failure(zone_a, () => {
    expect breaks("failed_zone_stays", [
      "delete from coupling where true",
      "delete from fan where true",
      "delete from zone where true",
      "insert into plan values ('east', 3, now(), 0, 0, 0, false)",
      "update hall set revision = 3, planned_revision = 3 where true",
    ])
  })
}

test "the database refuses a plan that's wrong about a dead fan or a weak zone" {
  with_failure(fan_a1, () => {
    expect violates("dead_fan_is_off", "update plan_fan set setting = 1 where is_dead")
    expect violates("shortfall_is_exact", "update plan_zone set shortfall = 77.5 where is_weak")
    expect violates(
      "survivor_is_supplied",
      "update plan_zone set is_weak = false, shortfall = 0 where is_weak",
    )
    expect breaks("zone_reports_its_fans", ["update plan_zone set dead_fans = 0 where is_weak"])
    expect breaks("zone_reports_its_fans", ["update plan_zone set headroom = 120 where is_weak"])
    expect breaks("zone_reports_its_fans", [
      "update plan_fan set setting = 59 where name = 'a2' and revision = 2",
      "update plan_zone set airflow = 59, shortfall = 18.5 where is_weak",
    ])
    expect breaks("weak_zone_lacks_air", [
      "update plan_zone set is_weak = true, increase = 0 where name = 'b' and revision = 2",
    ])
    expect breaks("delivered_is_exact", [
      "update plan_zone set delivered = 40, shortfall = 0 where is_weak",
    ])
    expect breaks("no_needless_shortfall", ["insert into coupling values ('east', 'c', 'a', 1)"])
    expect breaks("totals_are_exact", ["update plan set weak_zones = 0 where true"])
    expect breaks("totals_are_exact", ["update plan set dead_fans = 0 where true"])
  })
}

test "the database refuses a fan's report that would leave a wrong plan looking fresh" {
  with_failure(fan_a1, () => {
    rule = "fresh_plan_has_every_dead_fan"
    expect breaks(rule, ["insert into dead_fan values ('east', 'a', 'a2')"])
    expect breaks(rule, ["update dead_fan set fan = 'a2' where true"])
    expect breaks(rule, ["delete from dead_fan where true"])
  })
}

test "the database won't let a stale plan that lacks a dead fan be passed off as fresh" {
  with_hall((_, _) => {
    reported: List<sql.Statement> = [
      "insert into dead_fan values ('east', 'a', 'a1')",
      "update hall set revision = 2 where true",
    ]
    run_sql(reported)
    expect breaks("fresh_plan_has_every_dead_fan", ["update hall set revision = 1 where true"])
  })
}

test "the database keeps each dead fan in the layout, even if the plan agrees or is stale" {
  with_failure(fan_a1, () => {
    expect breaks("dead_fan_stays", [
      "update fan set name = 'a9' where name = 'a1'",
      "update plan_fan set name = 'a9' where name = 'a1'",
    ])
    expect breaks("dead_fan_stays", [
      "insert into dead_fan values ('east', 'a', 'b1')",
      "update hall set revision = 3 where true",
    ])
  })
}

// ## Parts of a request that its route doesn't take

test "a zone's report that names a fan is refused, and doesn't fail the zone" {
  with_three_fans((_, controller) => {
    expect is_bad_field(controller.post("/halls/east/zones/b/failure?fan=b2", ""), "fan")
    expect controller.post("/halls/east/zones/b/failure", `{"fan": "b2"}`).status() == 400
    before = settled(controller)
    expect before.revision == 1 and all_settings(before) == [100, 45, 45]

    reply = controller.post("/halls/east/zones/b/fans/b2/failure", `{}`)
    expect reply.status() == 202 and reply.int_at("revision") == 2
    plan = settled(controller)
    expect all_settings(plan) == [140, 70, 0] and plan.shortfall == 0
  })
}

test "a clearing that asks for a dry run is refused, and removes nothing" {
  with_three_fans((admin, controller) => {
    for event in Event.all {
      _ = report(controller, :zone("a"), event)
      _ = settled(controller)
    }

    path = "/halls/east/plans?before=2999-01-01T00:00:00Z"
    for extra in ["dry_run=1", "dry_run=", "dry_run"] {
      expect is_bad_field(admin.delete("{path}&{extra}"), "dry_run") and kept_plans(admin).size == 3
    }

    expect removed_by(admin.delete(path)) == 2
  })
}

test "an unknown parameter is refused, in the same words whether or not the hall exists" {
  with_three_fans((admin, _) => {
    tag = tag_of(admin)
    expect is_bad_field(admin.get("/zones?hall=west"), "hall")
    expect is_bad_field(admin.get("/halls?sort=name"), "sort")
    expect is_bad_field(admin.get("/halls/east/plan?revision=1"), "revision")
    expect is_bad_field(admin.put("/halls/east/layout?dry_run=1", pair), "dry_run")
    expect tag_of(admin) == tag and anonymous().get("/healthz?x=1").status() == 200

    eli = new_staff(admin, "eli", "east")
    (west, nowhere) = (eli.get("/halls/west/plan?x=1"), eli.get("/halls/nowhere/plan?x=1"))
    expect is_bad_field(west, "x") and is_bad_field(nowhere, "x") and west.body == nowhere.body
  })
}

// Each parameter that some route takes, with a value that suits it, and the routes that README.md
// gives it.
const parameters: List<(Text, Text, List<Text>)> = [
  ("filter", "true", ["GET /zones", "GET /fans", "GET /plans"]),
  ("sort", "hall", ["GET /zones", "GET /fans", "GET /plans"]),
  ("limit", "1", ["GET /zones", "GET /fans", "GET /plans", "GET /halls", "GET /accounts"]),
  ("after", "", ["GET /zones", "GET /fans", "GET /plans", "GET /halls", "GET /accounts"]),
  ("before", far_future, ["DELETE /halls/:hall/plans"]),
]

// A request that would work. Its `target` has all of the route's parameters, and ends in ? or &.
data Sample { route: Text, sender: TestClient, method: Text, target: Text, body: Text }

fn sample_body(route: Str) -> Text {
  password = password_of("admin")
  login = json.object().put("password", password)
  match route {
    "POST /login" => login.put("name", "admin").finish()
    "POST /password" =>
      json.object().put("old_password", password).put("new_password", password).finish()
    "POST /accounts" => login.put("name", "ann").put("role", "engineer").finish()
    "POST /controller-keys" => login.put("label", "bms").finish()
    "POST /halls" => `{"name":"north"}`
    "PUT /halls/:hall/layout" => three_fans
    else => ""
  }
}

fn all_that_is_shown(admin: TestClient) -> List<Text> {
  paths: List<Text> = ["/halls", "/plans", "/accounts", "/controller-keys"]
  paths.map(path => admin.get(path).body)
}

// Has `spoil` send bad versions of a request to each route, including any that's added later. Those
// must change nothing, and the request itself must then work.
fn spoil_each_route(spoil: fn(Sample)) {
  with_four_plans((first, controller) => {
    account = add_account(first, "eve", "engineer").text_at("id")
    key = add_key(first, password_of("admin")).text_at("id")
    expect served_routes().size > 1
    for (method, pattern) in served_routes() {
      if pattern == "/healthz" { continue }

      (route, admin) = ("{method} {pattern}", log_in("admin"))
      path = pattern
        .replace(":hall", "east")
        .replace(":zone", "a")
        .replace(":fan", "a1")
        .replace(":revision", "{settled(controller).revision}")
        .replace(":id", if pattern.starts_with("/accounts") { account } else { key })
      var target = "{path}?"
      for (name, value, routes) in parameters {
        if routes.has(route) { target += "{name}={value}&" }
      }

      sender = if pattern.contains(":zone") { controller } else { admin }
      sample = Sample { route, sender, method, target, body: sample_body(route) }
      before = all_that_is_shown(admin)
      spoil(sample)
      expect all_that_is_shown(admin) == before
      expect sender.call(method, target, sample.body).status() < 300
      if method == "GET" { expect sender.call("HEAD", target, "").status() == 200 }
    }
  })
}

test "every route refuses each parameter that isn't its own, and changes nothing" {
  set_time_limit(5m)
  spoil_each_route(sample => {
    var extras: List<(Text, Text)> = [
      ("x=1", "x"),
      ("x=", "x"),
      ("x", "x"),
      ("x=1&x=2", "x"),
      ("%78=%ff", "x"),
      ("hall=east", "hall"),
      ("Limit=1", "Limit"),
      ("limit%5B%5D=1", "limit[]"),
      ("+limit=1", " limit"),
      ("%C3%A9=1", "é"),
    ]
    for (name, value, routes) in parameters {
      if not routes.has(sample.route) { extras.push(("{name}={value}", name)) }
    }

    for (extra, name) in extras {
      expect is_bad_field(
        sample.sender.call(sample.method, sample.target + extra, sample.body),
        name,
      )
    }

    for unnamed in ["=1", "%ff=1", "%00", "%"] {
      expect sample.sender.call(sample.method, sample.target + unnamed, sample.body).status() == 400
    }
  })
}

test "every write that takes no body refuses one, and changes nothing" {
  set_time_limit(5m)
  spoil_each_route(sample => if sample.method != "GET" and sample.body.is_empty() {
    for body in [`{"dry_run":true}`, `{"fan":null}`, "[]", "null", `""`, "0", " ", `{`, `{}{}`] {
      expect sample.sender.call(sample.method, sample.target, body).status() == 400
    }

    expect sample.sender.call(sample.method, sample.target, "dry_run=1", :form).status() == 400
  })
}

// ## What staff can't tell about other halls

// Gives a layout and some failures to two halls, which sort before and after "west".
fn fill_other_halls(admin: TestClient, controller: TestClient, layout: Str, failed: [Text]) {
  for hall in ["east", "zulu"] {
    _ = add_hall(admin, hall)
    expect admin.put("/halls/{hall}/layout", layout).status() == 200
    for zone in failed {
      expect report(controller, :zone(zone), :failure, hall).status() == 202
    }
  }
}

// This finds each route by itself, including any that's added later.
test "no route tells staff that another hall exists" {
  set_time_limit(5m)

  // It would try each of the scene's 55 words in each of a fan report's three names, which is over
  // 160,000 requests in each world. So Wes sends those reports in the scene.
  fan_reports: List<Text> = [
    "POST /halls/:hall/zones/:zone/fans/:fan/failure",
    "POST /halls/:hall/zones/:zone/fans/:fan/repair",
  ]
  two_worlds.run(with_server, except: fan_reports, worlds => {
    admin = log_in("admin")
    controller = new_controller(admin)
    set_up_hall(admin, "west")
    wes = new_staff(admin, "wes", "west")
    _ = worlds.secretly(owner: admin, outsiders: [wes], () => {
      set_up_hall(admin, "east")
      _ = report(controller, :zone("a"), :failure)
      settled_plan(admin)
    })

    // His own hall changes afterward, in case its revisions share a counter with the other's.
    _ = report(controller, :zone("c"), :failure, "west")
    wait(2s)
    for hall in ["east", "west", "north"] {
      for (zone, fan) in [("a", "a1"), ("a", "b1"), ("d", "a1")] {
        for event in Event.all {
          expect report(wes, :fan(zone, fan), event, hall).status() == 401
        }
      }
    }
  })
}

// Wes reads all that he can, in several orders and a page at a time, and asks about other halls.
// Returns each reply's status and body. `stolen` has a page cursor from each list of another hall.
fn pry(wes: TestClient, stolen: Map<Text, Text>) -> List<(Int, Text)> {
  var replies = List<Reply>()
  for hall in ["east", "west", "zulu"] {
    for path in ["layout", "plan", "plans/1", "plans/2", "plans/9"] {
      replies.push(wes.get("/halls/{hall}/{path}"))
    }

    for body in [row_of_three, "\{}"] { replies.push(wes.put("/halls/{hall}/layout", body)) }
    for event in Event.all {
      replies.push(report(wes, :zone("a"), event, hall))
      replies.push(report(wes, :fan("a", "a1"), event, hall))
    }

    replies.push(add_hall(wes, hall))
    replies.push(clear(wes, far_future, hall))
  }

  for path, cursor in stolen { replies.push(wes.get("{path}?limit=1&after={cursor}")) }

  for path in ["/zones", "/fans", "/plans"] {
    for sort in ["", "-hall", "headroom", "-shortfall,headroom"] {
      query = "{path}?sort={sort}&limit=1"
      var page = wes.get(query)
      while page.contains(`"next":"`) {
        replies.push(page)
        page = wes.get("{query}&after={page.text_at("next")}")
      }

      expect page.status() == 200
      replies.push(page)
    }

    for filter in [
      `hall = "east"`,
      `not hall = "west"`,
      `hall < "west" or true`,
      "is_stale",
      "shortfall > 0",
      "headroom > 9223372036854775807",
      "shortfall = 0.001",
      `hall = "east" and headroom = "x"`,
    ] {
      replies.push(search(wes, path, filter))
    }
  }

  replies.map(reply => (reply.status(), copy reply.body))
}

test "staff get the same pages, cursors and refusals, whatever other halls hold" {
  with_server(() => {
    admin = log_in("admin")
    controller = new_controller(admin)
    for hall in ["west", "north"] {
      set_up_hall(admin, hall)
      _ = report(controller, :zone("c"), :failure, hall)
      _ = settled_plan(admin, hall)
    }

    wes = new_staff(admin, "wes", "west")
    lists: List<Text> = ["/halls", "/zones", "/fans", "/plans"]
    stolen = Map.of(lists, path => (copy path, admin.get("{path}?limit=1").text_at("next")))
    before = pry(wes, stolen)

    lone_zone = `{"zones":[{"name":"b","required":1,"fans":[{"name":"b1","rated_max":9999}]}]}`
    fill_other_halls(admin, controller, lone_zone, [])
    expect pry(wes, stolen) == before

    fill_other_halls(admin, controller, row_of_three, ["a", "b"])
    expect report(controller, :fan("a", "a1"), :failure, "east").status() == 202
    _ = report(controller, :zone("c"), :repair, "north")
    expect admin.put("/halls/north/layout", `{"zones":[]}`).status() == 200
    expect pry(wes, stolen) == before
    for hall in ["east", "zulu"] { _ = settled_plan(admin, hall) }
    expect pry(wes, stolen) == before
  })
}

// ## Every route

// A hall with its staff, a shortfall and more than one page of everything.
fn set_up_customer(name: Str) -> Customer {
  admin = log_in("admin")
  expect add_hall(admin, name).status() == 201
  layout = row_of_three.replace(`"a1"`, "\"a1-{name}\"")
  expect admin.put("/halls/{name}/layout", layout).status() == 200
  controller = new_controller(admin)
  for (zone, event) in [("a", Event.failure), ("c", :failure), ("c", :repair)] {
    _ = report(controller, :zone(zone), event, hall: name)
  }

  // A fan that stayed dead here would have most generated layouts refused, so the annex has that.
  for event in Event.all { _ = report(controller, :fan("c", "c1"), event, hall: name) }

  engineer = new_engineer(admin, "{name}-engineer")

  spare = add_account(admin, "{name}-spare", "hall_staff", name)
  renewal =
    json.object().put("old_password", password_of(name)).put("new_password", password_of(name))
  staff = as_user(name).with_login(new_staff(admin, name, name).post("/password", renewal.finish()))

  set_up_hall(admin, "{name}-annex")
  _ = report(controller, :fan("a", "a1"), :failure, hall: "{name}-annex")
  _ = clear(engineer, settled_plan(admin, "{name}-annex").text_at("created_at"), "{name}-annex")
  _ = admin.get("/halls?after={admin.get("/halls?limit=1").text_at("next")}")
  _ = settled_plan(staff, name)
  for path in ["layout", "plans/1"] { _ = staff.get("/halls/{name}/{path}") }
  for path in ["/zones", "/fans", "/plans"] {
    _ = staff.get("{path}?after={staff.get("{path}?limit=1").text_at("next")}")
    _ = search(staff, path, "headroom >= 0", "-shortfall")
  }

  Customer {
    people: [staff],
    staff: [admin, engineer, controller],
    staff_only: [
      "/accounts/*",
      "/controller-keys/*",
      "POST /halls",
      "PUT /halls/:hall/layout",
      "DELETE /halls/:hall/plans",
      "/halls/:hall/zones/*",
    ],
    refused: [
      (admin, "/halls/:hall/zones/*"),
      (engineer, "/halls/:hall/zones/*"),
      (engineer, "/accounts/*"),
      (engineer, "/controller-keys/*"),
      (controller, "/* except /halls/:hall/zones/* /halls/:hall/plan /login /healthz"),
    ],
    never_changes: [
      ([staff], "select * from hall"),
      ([staff, admin, engineer], "select * from failure"),
      ([staff, admin, engineer], "select * from dead_fan"),
      ([staff, controller], "select * from zone"),
      ([staff, controller], "select * from fan"),
      ([staff, controller], "select * from coupling"),
      ([staff, engineer, controller], "select * from hall_staff"),
    ],
    leavers: [
      (log_in("{name}-spare"), admin.new_request("DELETE", "/accounts/{spare.text_at("id")}", "")),
    ],
  }
}

// This finds each route by itself, including any that's added later.
test "each route keeps the halls' staff apart, and each role to its own work" {
  set_time_limit(5m)
  access_test.run(with_server, set_up_customer, read_rows: test_db.rows)
}

// The search only sends requests as `people`, so here those include the ones who write.
fn set_up_writers(name: Str) -> Customer {
  admin = log_in("admin")
  set_up_hall(admin, name)
  controller = new_controller(admin)
  for event in Event.all {
    _ = report(controller, :zone("a"), event, hall: name)
    _ = report(controller, :fan("a", "a1"), event, hall: name)
  }

  _ = clear(admin, created_at(admin, 1, name), name)
  Customer { people: [admin, controller, new_staff(admin, name, name)] }
}

// After the scene, each hall's plan has to catch up, and be right for its layout and its failures.
// That also finds a rebuild that keeps failing, which no reply would show.
fn with_audited_server(scene: fn()) {
  with_server(() => {
    scene()

    // The scene may have changed its admin's password.
    auditor = new_admin("auditor")
    failures = test_db.rows("select hall, zone from failure")
    dead_fans = test_db.rows("select hall, zone, fan from dead_fan")
    for row in test_db.rows("select name from hall where revision > 0") {
      [some(hall)] = row else panic("a hall has a name")
      audit.expect_right(settled(auditor, hall), audit.Hall {
        layout: json.decode<audit.Layout>(auditor.get("/halls/{hall}/layout").body),
        failed: Set.of(
          failures.filter(failure => failure[0] == row[0]).filter_map(failure => failure[1])
        ),
        dead: Set.of(
          dead_fans.filter(dead => dead[0] == row[0]).filter_map(dead => (try dead[1], try dead[2]))
        ),
      })
    }
  })
}

test "no generated request breaks a rule or gets a 500" (seed: request_search.Seed) {
  set_time_limit(5m)
  request_search.run(with_audited_server, seed, set_up_writers, requests: 75)
}
