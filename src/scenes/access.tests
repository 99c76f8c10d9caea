// Each role keeps to its own work, and a hall's staff can tell nothing about other halls.
import json
import server/access_test { Customer }
import server/scenarios { Reply, TestClient, as_user, wait }
import server/test_db
import server/two_worlds
import /src/main { with_server }
import ./helpers/people {
  add_account, log_in, new_controller, new_engineer, new_staff, password_of,
}
import ./helpers/requests { Event, add_hall, clear, far_future, report, search, settled_plan }
import ./helpers/samples { row_of_three, set_up_hall }

with main

// ## What staff can't tell about other halls

test "staff read only their own hall's plans" {
  with_server(() => {
    admin = log_in("admin")
    for hall in ["east", "west"] { set_up_hall(admin, hall) }
    staff = new_staff(admin, "wes", "west")
    for path in ["plan", "plans/1"] {
      expect staff.get("/halls/west/{path}").status() == 200
      expect staff.get("/halls/east/{path}").status() == 404
    }
  })
}

// This finds each route by itself, including any that's added later.
test "no route tells staff that another hall exists" {
  set_time_limit(5m)

  // It would try each of the scene's 55 words in each of a fan report's three names, which is over
  // 160,000 requests in each world. So Wes sends those reports in the scene.
  fan_reports: List<Text> = [
    "POST /halls/:hall/zones/:zone/fans/:fan/failure",
    "POST /halls/:hall/zones/:zone/fans/:fan/repair",
  ]
  two_worlds.run(with_server, except: fan_reports, worlds => {
    admin = log_in("admin")
    controller = new_controller(admin)
    set_up_hall(admin, "west")
    wes = new_staff(admin, "wes", "west")
    _ = worlds.secretly(owner: admin, outsiders: [wes], () => {
      set_up_hall(admin, "east")
      _ = report(controller, :zone("a"), :failure)
      settled_plan(admin)
    })

    // His own hall changes afterward, in case its revisions share a counter with the other's.
    _ = report(controller, :zone("c"), :failure, "west")
    wait(2s)
    for hall in ["east", "west", "north"] {
      for (zone, fan) in [("a", "a1"), ("a", "b1"), ("d", "a1")] {
        for event in Event.all {
          expect report(wes, :fan(zone, fan), event, hall).status() == 401
        }
      }
    }
  })
}

// Gives a layout and some failures to two halls, which sort before and after "west".
fn fill_other_halls(admin: TestClient, controller: TestClient, layout: Str, failed: [Text]) {
  for hall in ["east", "zulu"] {
    _ = add_hall(admin, hall)
    expect admin.put("/halls/{hall}/layout", layout).status() == 200
    for zone in failed {
      expect report(controller, :zone(zone), :failure, hall).status() == 202
    }
  }
}

// Wes reads all that he can, in several orders and a page at a time, and asks about other halls.
// Returns each reply's status and body. `stolen` has a page cursor from each list of another hall.
fn pry(wes: TestClient, stolen: Map<Text, Text>) -> List<(Int, Text)> {
  var replies = List<Reply>()
  for hall in ["east", "west", "zulu"] {
    for path in ["layout", "plan", "plans/1", "plans/2", "plans/9"] {
      replies.push(wes.get("/halls/{hall}/{path}"))
    }

    for body in [row_of_three, "\{}"] { replies.push(wes.put("/halls/{hall}/layout", body)) }
    for event in Event.all {
      replies.push(report(wes, :zone("a"), event, hall))
      replies.push(report(wes, :fan("a", "a1"), event, hall))
    }

    replies.push(add_hall(wes, hall))
    replies.push(clear(wes, far_future, hall))
  }

  for path, cursor in stolen { replies.push(wes.get("{path}?limit=1&after={cursor}")) }

  for path in ["/zones", "/fans", "/plans"] {
    for sort in ["", "-hall", "headroom", "-shortfall,headroom"] {
      query = "{path}?sort={sort}&limit=1"
      var page = wes.get(query)
      while page.contains(`"next":"`) {
        replies.push(page)
        page = wes.get("{query}&after={page.text_at("next")}")
      }

      expect page.status() == 200
      replies.push(page)
    }

    for filter in [
      `hall = "east"`,
      `not hall = "west"`,
      `hall < "west" or true`,
      "is_stale",
      "shortfall > 0",
      "headroom > 9223372036854775807",
      "shortfall = 0.001",
      `hall = "east" and headroom = "x"`,
    ] {
      replies.push(search(wes, path, filter))
    }
  }

  replies.map(reply => (reply.status(), copy reply.body))
}

test "staff get the same pages, cursors and refusals, whatever other halls hold" {
  with_server(() => {
    admin = log_in("admin")
    controller = new_controller(admin)
    for hall in ["west", "north"] {
      set_up_hall(admin, hall)
      _ = report(controller, :zone("c"), :failure, hall)
      _ = settled_plan(admin, hall)
    }

    wes = new_staff(admin, "wes", "west")
    lists: List<Text> = ["/halls", "/zones", "/fans", "/plans"]
    stolen = Map.of(lists, path => (copy path, admin.get("{path}?limit=1").text_at("next")))
    before = pry(wes, stolen)

    lone_zone = `{"zones":[{"name":"b","required":1,"fans":[{"name":"b1","rated_max":9999}]}]}`
    fill_other_halls(admin, controller, lone_zone, [])
    expect pry(wes, stolen) == before

    fill_other_halls(admin, controller, row_of_three, ["a", "b"])
    expect report(controller, :fan("a", "a1"), :failure, "east").status() == 202
    _ = report(controller, :zone("c"), :repair, "north")
    expect admin.put("/halls/north/layout", `{"zones":[]}`).status() == 200
    expect pry(wes, stolen) == before
    for hall in ["east", "zulu"] { _ = settled_plan(admin, hall) }
    expect pry(wes, stolen) == before
  })
}

// ## Every route, as every role

// A hall with its staff, a shortfall and more than one page of everything.
fn set_up_customer(name: Str) -> Customer {
  admin = log_in("admin")
  expect add_hall(admin, name).status() == 201
  layout = row_of_three.replace(`"a1"`, "\"a1-{name}\"")
  expect admin.put("/halls/{name}/layout", layout).status() == 200
  controller = new_controller(admin)
  for (zone, event) in [("a", Event.failure), ("c", :failure), ("c", :repair)] {
    _ = report(controller, :zone(zone), event, hall: name)
  }

  // A fan that stayed dead here would have most generated layouts refused, so the annex has that.
  for event in Event.all { _ = report(controller, :fan("c", "c1"), event, hall: name) }

  engineer = new_engineer(admin, "{name}-engineer")

  spare = add_account(admin, "{name}-spare", "hall_staff", name)
  renewal =
    json.object().put("old_password", password_of(name)).put("new_password", password_of(name))
  staff = as_user(name).with_login(new_staff(admin, name, name).post("/password", renewal.finish()))

  set_up_hall(admin, "{name}-annex")
  _ = report(controller, :fan("a", "a1"), :failure, hall: "{name}-annex")
  _ = clear(engineer, settled_plan(admin, "{name}-annex").text_at("created_at"), "{name}-annex")
  _ = admin.get("/halls?after={admin.get("/halls?limit=1").text_at("next")}")
  _ = settled_plan(staff, name)
  for path in ["layout", "plans/1"] { _ = staff.get("/halls/{name}/{path}") }
  for path in ["/zones", "/fans", "/plans"] {
    _ = staff.get("{path}?after={staff.get("{path}?limit=1").text_at("next")}")
    _ = search(staff, path, "headroom >= 0", "-shortfall")
  }

  Customer {
    people: [staff],
    staff: [admin, engineer, controller],
    staff_only: [
      "/accounts/*",
      "/controller-keys/*",
      "POST /halls",
      "PUT /halls/:hall/layout",
      "DELETE /halls/:hall/plans",
      "/halls/:hall/zones/*",
    ],
    refused: [
      (admin, "/halls/:hall/zones/*"),
      (engineer, "/halls/:hall/zones/*"),
      (engineer, "/accounts/*"),
      (engineer, "/controller-keys/*"),
      (controller, "/* except /halls/:hall/zones/* /halls/:hall/plan /login /healthz"),
    ],
    never_changes: [
      ([staff], "select * from hall"),
      ([staff, admin, engineer], "select * from failure"),
      ([staff, admin, engineer], "select * from dead_fan"),
      ([staff, controller], "select * from zone"),
      ([staff, controller], "select * from fan"),
      ([staff, controller], "select * from coupling"),
      ([staff, engineer, controller], "select * from hall_staff"),
    ],
    leavers: [
      (log_in("{name}-spare"), admin.new_request("DELETE", "/accounts/{spare.text_at("id")}", "")),
    ],
  }
}

// This finds each route by itself, including any that's added later.
test "each route keeps the halls' staff apart, and each role to its own work" {
  set_time_limit(5m)
  access_test.run(with_server, set_up_customer, read_rows: test_db.rows)
}
