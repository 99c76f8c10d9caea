// Sample layouts, and scenes that begin with halls which have them.
import server/scenarios { Reply, TestClient }
import /src/main { with_server }
import ./people { log_in, new_controller }
import ./requests { Event, add_hall, report, settled_plan }

// ## Layouts

// Three zones in a row. `a` can spare 80 units, `b` 50 and `c` 200.
pub const row_of_three: Str = `
  {"zones":[
  {"name":"a","required":100,"fans":[{"name":"a1","rated_max":120},{"name":"a2","rated_max":60}],
    "reaches":{"b":50}},
  {"name":"b","required":90,"fans":[{"name":"b1","rated_max":140}],"reaches":{"a":45,"c":45}},
  {"name":"c","required":20,"fans":[{"name":"c1","rated_max":220}],"reaches":{"b":30}}]}
  `

// The settings of a1, a2, b1 and c1.
pub fn settings_in(plan: Reply) -> List<Int> {
  fans: List<Text> = ["0.fans.0", "0.fans.1", "1.fans.0", "2.fans.0"]
  fans.map(fan => plan.int_at("zones.{fan}.setting"))
}

// Its zones, its fans and its couplings all differ from the row of three's.
pub const refitted: Str = `
  {"zones":[
  {"name":"a","required":30,"fans":[{"name":"a1","rated_max":70}],"reaches":{"b":25,"d":5}},
  {"name":"b","required":50,"fans":[{"name":"b1","rated_max":25},{"name":"b2","rated_max":25}],
    "reaches":{"d":60}},
  {"name":"d","required":10,"fans":[{"name":"d1","rated_max":40}],"reaches":{"b":99}}]}
  `

// Two zones with one fan each.
pub const pair: Str = `
  {"zones":[
  {"name":"a","required":100,"fans":[{"name":"a1","rated_max":180}],"reaches":{"b":50}},
  {"name":"b","required":90,"fans":[{"name":"b1","rated_max":140}],"reaches":{"a":45}}]}
  `

pub const b_alone: Str =
  `{"zones":[{"name":"b","required":90,"fans":[{"name":"b1","rated_max":140}]}]}`

pub const three_fans: Str = `
  {"zones":[
  {"name":"a","required":100,"fans":[{"name":"a1","rated_max":180}],"reaches":{"b":50}},
  {"name":"b","required":90,"fans":[{"name":"b1","rated_max":70},{"name":"b2","rated_max":70}],
    "reaches":{"a":45}}]}
  `

// `a` can do without one of its fans.
pub const five_fans: Str = `
  {"zones":[
  {"name":"a","required":120,"fans":[{"name":"a1","rated_max":60},{"name":"a2","rated_max":60},
    {"name":"a3","rated_max":60}],"reaches":{"b":50}},
  {"name":"b","required":90,"fans":[{"name":"b1","rated_max":70},{"name":"b2","rated_max":70}],
    "reaches":{"a":45}}]}
  `

pub fn compact(text: Str) -> Text { text.replace("\n", "").replace(" ", "") }

// ## Halls

pub const hall_names: List<Text> = ["east", "west"]

pub fn set_up_hall(engineer: TestClient, hall: Str) {
  expect add_hall(engineer, hall).status() == 201
  expect engineer.put("/halls/{hall}/layout", row_of_three).status() == 200
}

// The scene gets an admin and the controller, and the hall "east" is a row of three.
pub fn with_hall(scene: fn(TestClient, TestClient)) {
  with_server(() => {
    admin = log_in("admin")
    set_up_hall(admin, "east")
    scene(admin, new_controller(admin))
  })
}

// The same, but "east" has then been given `layout`, and so is at revision 2.
pub fn with_layout(layout: Str, scene: fn(TestClient, TestClient)) {
  with_hall((admin, controller) => {
    expect admin.put("/halls/east/layout", layout).status() == 200
    scene(admin, controller)
  })
}

// The scene gets an admin and the controller, and "east" and "west" each have three fans.
pub fn with_three_fans(scene: fn(TestClient, TestClient)) {
  with_server(() => {
    admin = log_in("admin")
    for hall in hall_names {
      _ = add_hall(admin, hall)
      expect admin.put("/halls/{hall}/layout", three_fans).int_at("revision") == 1
    }

    scene(admin, new_controller(admin))
  })
}

// Gives a new hall five fans, and four plans. Only `a1` is dead in the last.
pub fn make_four_plans(admin: TestClient, controller: TestClient, hall: Str) {
  _ = add_hall(admin, hall)
  expect admin.put("/halls/{hall}/layout", five_fans).int_at("revision") == 1
  for (fan, event) in [("a1", Event.failure), ("a2", :failure), ("a2", :repair)] {
    _ = report(controller, :fan("a", fan), event, hall)
    _ = settled_plan(controller, hall)
  }
}

// The scene gets an admin and the controller, and the hall "east" has four plans.
pub fn with_four_plans(scene: fn(TestClient, TestClient)) {
  with_server(() => {
    admin = log_in("admin")
    controller = new_controller(admin)
    make_four_plans(admin, controller, "east")
    scene(admin, controller)
  })
}

// Saves the five fans' layout again and again, which makes a plan each time.
pub fn add_plans(admin: TestClient, count: Int, hall: Str = "east") {
  for _ in 0..count {
    expect admin.put("/halls/{hall}/layout", five_fans).status() == 200
  }
}
