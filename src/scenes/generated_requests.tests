// Sends generated requests to every route, and then judges each hall's plan.
import json
import server/access_test { Customer }
import server/request_search
import server/test_db
import /src/audit
import /src/main { with_server }
import ./helpers/people { log_in, new_admin, new_controller, new_staff }
import ./helpers/requests { Event, clear, created_at, report, settled }
import ./helpers/samples { set_up_hall }

with main

// The search only sends requests as `people`, so here those include the ones who write.
fn set_up_writers(name: Str) -> Customer {
  admin = log_in("admin")
  set_up_hall(admin, name)
  controller = new_controller(admin)
  for event in Event.all {
    _ = report(controller, :zone("a"), event, hall: name)
    _ = report(controller, :fan("a", "a1"), event, hall: name)
  }

  _ = clear(admin, created_at(admin, 1, name), name)
  Customer { people: [admin, controller, new_staff(admin, name, name)] }
}

// After the scene, each hall's plan has to catch up, and be right for its layout and its failures.
// That also finds a rebuild that keeps failing, which no reply would show.
fn with_audited_server(scene: fn()) {
  with_server(() => {
    scene()

    // The scene may have changed its admin's password.
    auditor = new_admin("auditor")
    failures = test_db.rows("select hall, zone from failure")
    dead_fans = test_db.rows("select hall, zone, fan from dead_fan")
    for row in test_db.rows("select name from hall where revision > 0") {
      [some(hall)] = row else panic("a hall has a name")
      audit.expect_right(settled(auditor, hall), audit.Hall {
        layout: json.decode<audit.Layout>(auditor.get("/halls/{hall}/layout").body),
        failed: Set.of(
          failures.filter(failure => failure[0] == row[0]).filter_map(failure => failure[1])
        ),
        dead: Set.of(
          dead_fans.filter(dead => dead[0] == row[0]).filter_map(dead => (try dead[1], try dead[2]))
        ),
      })
    }
  })
}

test "no generated request breaks a rule or gets a 500" (seed: request_search.Seed) {
  set_time_limit(5m)
  request_search.run(with_audited_server, seed, set_up_writers, requests: 75)
}
