// What the published plan says as zones and fans fail and are repaired.
import json
import /src/audit
import /src/main
import ../helpers/model { hall_of }
import ../helpers/requests {
  all_settings, fail_in_a, plan_in, reads_until, report, settled, settled_plan,
}
import ../helpers/samples {
  five_fans, row_of_three, set_up_hall, settings_in, with_hall, with_layout,
}

with main

// ## Failed zones

test "a failure raises the neighbours, and its repair lowers them again" {
  with_hall((admin, controller) => {
    set_up_hall(admin, "west")
    reply = report(controller, :zone("b"), :failure)
    expect reply.status() == 202 and reply.int_at("revision") == 2

    // 80 more from a at 50%, and 167 more from c at 30%.
    plan = settled_plan(controller)
    expect plan.int_at("revision") == 2 and settings_in(plan) == [120, 60, 0, 187]
    expect plan.json_at("zones.1.delivered") == "90.10" and plan.json_at("shortfall") == "0.00"
    expect settings_in(settled_plan(controller, "west")) == [66, 34, 90, 20]

    expect report(controller, :zone("b"), :repair).int_at("revision") == 3
    expect settings_in(settled_plan(controller)) == [66, 34, 90, 20]
  })
}

test "a plan reports the exact shortfall" {
  with_hall((_, controller) => {
    _ = report(controller, :zone("a"), :failure)
    plan = settled_plan(controller)
    expect settings_in(plan) == [0, 0, 140, 20] and plan.int_at("failed_zones") == 1
    expect plan.json_at("zones.0.delivered") == "22.50"
      and plan.json_at("zones.0.shortfall") == "77.50"

    _ = report(controller, :zone("b"), :failure)
    expect settled_plan(controller).json_at("shortfall") == "130.00"
  })
}

test "a plan says when it counts more air than a zone adds" {
  with_hall((admin, controller) => {
    _ = admin.put("/halls/east/layout", row_of_three.replace(`"c":45`, `"c":56`))
    _ = report(controller, :zone("a"), :failure)
    expect settled_plan(controller).json_at("overcounts") == "false"
    _ = report(controller, :zone("c"), :failure)
    expect settled_plan(controller).json_at("overcounts") == "true"
  })
}

// `p` and `q` are alike in all but their names.
const tied: Str = `
  {"zones":[
  {"name":"p","required":100,"reaches":{"x":50},
    "fans":[{"name":"p1","rated_max":50},{"name":"p2","rated_max":50},{"name":"p3","rated_max":50}]},
  {"name":"q","required":100,"reaches":{"x":50},
    "fans":[{"name":"q1","rated_max":50},{"name":"q2","rated_max":50},{"name":"q3","rated_max":50}]},
  {"name":"x","required":30,"fans":[{"name":"x1","rated_max":30}]}]}
  `

fn in_reverse(layout: Str) -> Text {
  var reversed = json.decode<audit.Layout>(layout)
  reversed.zones.reverse()
  for edit zone in reversed.zones { zone.fans.reverse() }
  json.encode(reversed)
}

test "ties between zones and between fans go by name, however the layout lists them" {
  layout: Text = each(tied, in_reverse(tied))
  with_layout(layout, (_, controller) => {
    expect all_settings(settled(controller)) == [33, 33, 34, 33, 33, 34, 30]

    _ = report(controller, :zone("x"), :failure)
    plan = settled(controller)
    expect plan.zones.map(zone => zone.increase) == [10, 50, 0]
    expect all_settings(plan) == [36, 36, 38, 50, 50, 50, 0]
    expect plan.zones[2].delivered == 30 and plan.shortfall == 0
  })
}

test "a plan that's read while it's rebuilt is whole, and says that it's stale until it's new" {
  set_time_limit(5m)
  with_hall((_, controller) => {
    plans = simulate(only: [], () => {
      expect report(controller, :zone("b"), :failure).status() == 202
      reads_until(controller, "/halls/east/plan", `"revision":2`).map(plan_in)
    })

    for plan in plans {
      expect plan.is_current and plan.is_stale == (plan.revision == 1)
      audit.expect_right(plan, hall_of(row_of_three, if plan.is_stale { [] } else { ["b"] }))
    }
  })
}

// ## Dead fans

test "a zone absorbs one dead fan, until it's repaired" {
  with_layout(five_fans, (_, controller) => {
    before = settled(controller)
    expect all_settings(before) == [40, 40, 40, 45, 45]
    reply = report(controller, :fan("a", "a1"), :failure)
    expect reply.status() == 202 and reply.int_at("revision") == 3

    plan = settled(controller)
    a = plan.zones[0]
    expect all_settings(plan) == [0, 60, 60, 45, 45] and a.fans[0].is_dead and a.fans[0].is_failed
    expect not a.is_failed
      and not a.is_weak
      and a.headroom == 0
      and plan.zones[1] == before.zones[1]
    expect (plan.dead_fans, plan.weak_zones, plan.failed_zones) == (1, 0, 0)
    expect plan.headroom == 50 and plan.shortfall == 0
    expect report(controller, :fan("a", "a1"), :failure).body == reply.body

    expect report(controller, :fan("a", "a1"), :repair).int_at("revision") == 4
    expect settled(controller).zones == before.zones
  })
}

test "a zone that can't meet its requirement is weak, even with every fan dead" {
  with_layout(five_fans, (_, controller) => {
    fail_in_a(controller, ["a1", "a2"])
    two = settled(controller)
    expect two.zones[0].is_weak and two.zones[0].airflow == 60
    expect all_settings(two) == [0, 0, 60, 70, 70] and two.zones[0].delivered == 22.5
    expect two.zones[0].shortfall == 37.5 and two.shortfall == 37.5

    fail_in_a(controller, ["a3"])
    all = settled(controller)
    expect all.shortfall == 97.5 and all.zones[0].is_weak and not all.zones[0].is_failed
    expect (all.dead_fans, all.weak_zones, all.failed_zones) == (3, 1, 0)
  })
}

test "a zone with dead fans has less to spare for a failed neighbour" {
  with_layout(five_fans, (_, controller) => {
    _ = report(controller, :zone("b"), :failure)
    whole = settled(controller)
    expect whole.zones[0].increase == 60 and whole.zones[1].shortfall == 60

    fail_in_a(controller, ["a1"])
    one = settled(controller)
    expect one.zones[0].increase == 0 and one.zones[1].shortfall == 90

    fail_in_a(controller, ["a2"])
    two = settled(controller)
    expect two.zones[0].shortfall == 60 and two.shortfall == 150
  })
}

test "reports on a fan and on its zone don't end each other" {
  with_layout(five_fans, (_, controller) => {
    fail_in_a(controller, ["a1"])
    one_dead = settled(controller)
    _ = report(controller, :zone("a"), :failure)
    a = settled(controller).zones[0]
    expect a.fans.all(fan => fan.setting == 0 and fan.is_failed)
    expect a.fans.map(fan => fan.is_dead) == [true, false, false]
    expect not a.is_weak and a.dead_fans == 1 and a.shortfall == 97.5

    _ = report(controller, :zone("a"), :repair)
    expect settled(controller) == audit.Plan { ..one_dead, revision: 5 }

    _ = report(controller, :zone("a"), :failure)
    _ = report(controller, :fan("a", "a1"), :repair)
    plan = settled(controller)
    expect plan.zones[0].is_failed and plan.zones[0].dead_fans == 0 and plan.dead_fans == 0
  })
}

// `m` reaches both `a` and `b`, and `p` and `q` reach one each.
const around_m: Str = `
  {"zones":[
  {"name":"a","required":100,"fans":[{"name":"big","rated_max":100},{"name":"small","rated_max":20}]},
  {"name":"b","required":100,"fans":[{"name":"f","rated_max":100}]},
  {"name":"m","required":100,"fans":[{"name":"f","rated_max":200}],"reaches":{"a":80,"b":80}},
  {"name":"p","required":100,"fans":[{"name":"f","rated_max":200}],"reaches":{"a":50}},
  {"name":"q","required":100,"fans":[{"name":"f","rated_max":300}],"reaches":{"b":50}}]}
  `

test "a coupling to a weak zone counts toward being shared" {
  with_hall((admin, controller) => {
    _ = admin.put("/halls/east/layout", around_m)
    fail_in_a(controller, ["big"])
    weak = settled(controller)
    expect all_settings(weak) == [0, 20, 100, 200, 100, 100] and weak.zones[0].delivered == 80

    _ = report(controller, :zone("b"), :failure)
    both = settled(controller)
    expect both.zones.map(zone => zone.increase) == [0, 0, 38, 100, 140]
    expect both.zones[0].delivered == 80.4 and both.zones[1].delivered == 100.4
    expect both.shortfall == 0 and both.overcounts
  })
}
