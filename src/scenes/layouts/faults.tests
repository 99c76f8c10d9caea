// A new layout has to keep each failed zone and each dead fan.
import sql
import tasks
import server/scenarios { Reply, TestClient, wait }
import /src/audit
import /src/main
import ../helpers/direct_sql { remember_failure, while_locked }
import ../helpers/model { after_report, audit_hall, hall_of, make_change }
import ../helpers/requests {
  Subject, fail_in_a, is_outdated, is_refused_for, plan_in, report, save_if, settled, settled_plan,
  tag_of,
}
import ../helpers/samples {
  b_alone, compact, five_fans, pair, refitted, row_of_three, settings_in, with_hall, with_layout,
}

with main

// ## Failed zones

test "a failed zone can't be renamed or dropped until it's repaired" {
  with_layout(pair, (admin, controller) => {
    renamed = pair.replace(`"a"`, `"a2"`)
    tag = tag_of(admin)
    _ = report(controller, :zone("a"), :failure)
    expect is_refused_for(admin.put("/halls/east/layout", renamed), :zone("a"))
    expect is_refused_for(admin.put("/halls/east/layout", b_alone), :zone("a"))

    expect admin.get("/halls/east/layout").body == compact(pair) and tag_of(admin) == tag
    plan = settled_plan(controller)
    expect plan.int_at("zones.1.airflow") == 140 and plan.json_at("shortfall") == "77.50"

    _ = report(controller, :zone("a"), :repair)
    expect admin.put("/halls/east/layout", renamed).status() == 200
  })
}

test "a failed zone can still be edited" {
  with_layout(pair, (admin, controller) => {
    _ = report(controller, :zone("a"), :failure)
    emptied = pair.replace(`"required":100`, `"required":0`)
    expect admin.put("/halls/east/layout", emptied).status() == 200
    plan = controller.get("/halls/east/plan")
    expect plan.json_at("zones.0.is_failed") == "true" and plan.int_at("zones.1.airflow") == 90
    expect plan.json_at("shortfall") == "0.00"
  })
}

test "a refusal names the first failed zone that's left out" {
  with_hall((admin, controller) => {
    for zone in ["c", "b", "a"] { _ = report(controller, :zone(zone), :failure) }
    expect is_refused_for(admin.put("/halls/east/layout", `{"zones":[]}`), :zone("a"))
    expect is_refused_for(admin.put("/halls/east/layout", pair), :zone("c"))
  })
}

test "a failed zone stays in the plan, whichever zones fail and whichever a layout keeps" {
  set_time_limit(5m)
  with_hall((admin, controller) => {
    whole = hall_of(row_of_three, [])
    var history: List<audit.Hall> = [audit.Hall {}, whole]
    for zone in whole.layout.zones {
      if each(false, true) {
        make_change(admin, controller, "east", :report(:zone(zone.name), :failure), edit history)
      }
    }

    for kept in ["", "a", "b", "c", "ab", "ac", "bc"] {
      zones = whole.layout.zones
        .filter(zone => kept.contains(zone.name))
        .map(zone => audit.Zone { ..copy zone, reaches: Map() })
      make_change(admin, controller, "east", :layout(audit.Layout { zones }), edit history)
      plan = settled(controller)
      expect plan.failed_zones == history[history.size - 1].failed.size
      make_change(admin, controller, "east", :layout(whole.layout), edit history)
    }

    audit_hall(admin, "east", history)
  })
}

test "a failure outside the layout blocks nothing, and only a repair ends it" {
  with_hall((admin, controller) => {
    _ = admin.put("/halls/east/layout", `{"zones":[]}`)
    for zone in ["a", "b"] { remember_failure("east", zone) }
    expect admin.put("/halls/east/layout", `{"zones":[]}`).status() == 200
    expect report(controller, :zone("a"), :repair).status() == 202
    _ = admin.put("/halls/east/layout", row_of_three)
    expect settings_in(admin.get("/halls/east/plan")) == [120, 60, 0, 187]
  })
}

// ## Dead fans

test "a dead fan can't be renamed, moved or dropped until it's repaired" {
  with_layout(five_fans, (admin, controller) => {
    a1 = `{"name":"a1","rated_max":60},`
    renamed = five_fans.replace(`"a1"`, `"a9"`)
    moved = five_fans.replace(a1, "").replace(`{"name":"b1"`, a1 + `{"name":"b1"`)
    tag = tag_of(admin)
    fail_in_a(controller, ["a1"])
    layouts: List<Text> = [renamed, moved, b_alone, five_fans.replace(`"a"`, `"c"`)]
    for layout in layouts {
      expect is_refused_for(admin.put("/halls/east/layout", layout), :fan("a", "a1"))
    }

    expect admin.get("/halls/east/layout").body == compact(five_fans) and tag_of(admin) == tag

    // Every other refusal comes first.
    expect admin.put("/halls/east/layout", renamed.replace(`"b":50`, `"d":50`)).status() == 400
    expect is_outdated(save_if(admin, `"east:0"`, renamed))
    _ = report(controller, :zone("a"), :failure)
    expect is_refused_for(admin.put("/halls/east/layout", b_alone), :zone("a"))
    expect is_refused_for(admin.put("/halls/east/layout", renamed), :fan("a", "a1"))

    _ = report(controller, :zone("a"), :repair)
    _ = report(controller, :fan("a", "a1"), :repair)
    expect admin.put("/halls/east/layout", renamed).status() == 200
  })
}

test "a fan stays dead through new layouts, and its failure doesn't change the tag" {
  with_layout(five_fans, (admin, controller) => {
    tag = tag_of(admin)
    fail_in_a(controller, ["a1"])
    raised = five_fans.replace(`"required":120`, `"required":130`)
    expect save_if(admin, tag, raised).status() == 200
    plan = plan_in(controller.get("/halls/east/plan"))
    expect plan.zones[0].is_weak and plan.zones[0].airflow == 120 and plan.zones[1].increase == 23
    expect plan.zones[0].delivered == 10.35 and plan.shortfall == 0

    rerated = raised.replace(`"a1","rated_max":60`, `"a1","rated_max":500`)
    expect admin.put("/halls/east/layout", rerated).status() == 200
    a = plan_in(controller.get("/halls/east/plan")).zones[0]
    expect a.fans[0].rated_max == 500 and a.fans[0].setting == 0 and a.headroom == 0
  })
}

test "a refusal names the first dead fan that's left out, by its zone's name and then its own" {
  with_hall((admin, controller) => {
    // Joined by a slash, the longer zone's fans would sort first.
    (short, long, last_fan) = ("a".repeat(62), "a".repeat(62) + ".1", "z".repeat(64))
    layout = five_fans
      .replace(`"a"`, "\"{long}\"")
      .replace(`"b"`, "\"{short}\"")
      .replace(`"b2"`, "\"{last_fan}\"")
    expect admin.put("/halls/east/layout", layout).status() == 200

    dead: List<(Text, Text)> = [(long, "a1"), (short, last_fan), (short, "b1")]
    for (zone, fan) in dead {
      _ = report(controller, :fan(zone, fan), :failure)
      expect is_refused_for(admin.put("/halls/east/layout", `{"zones":[]}`), :fan(zone, fan))
    }
  })
}

// ## Failures that come during a save

// Reports that `subject` has failed, just as `current` is replaced by a layout that's `without` it.
fn expect_just_one_accepted(subject: Subject, current: Str, without: Str) {
  with_layout(current, (admin, controller) => {
    // A report takes more steps to reach the hall's lock, so the layout needs a lag to ever lose.
    lag = 1ms * each(0..20)
    (failure, saved) = tasks.all(
      () => report(controller, subject, :failure),
      () => {
        wait(lag)
        admin.put("/halls/east/layout", without)
      },
    )

    is_saved = saved.status() == 200
    expect is_saved or is_refused_for(saved, subject)
    expect failure.status() == if is_saved { 404 } else { 202 }
    failed = after_report(hall_of(current, []), subject, :failure)
    audit.expect_right(settled(controller), if is_saved { hall_of(without, []) } else { failed })
  })
}

test "if a failure and a layout without its zone arrive together, just one is accepted" {
  set_time_limit(5m)
  expect_just_one_accepted(:zone("a"), pair, b_alone)
}

test "if a fan's failure and a layout without it arrive together, just one is accepted" {
  set_time_limit(5m)
  expect_just_one_accepted(:fan("a", "a1"), five_fans, five_fans.replace(`"a1"`, `"a9"`))
}

// Saves the refitted layout, and has `subject` fail at each step of writing it.
fn refit_while_failing(admin: TestClient, controller: TestClient, subject: Subject) -> Reply {
  slow_step: sql.Statement = each(
    "lock table coupling in exclusive mode",
    "lock table fan in exclusive mode",
    "lock table zone in exclusive mode",
  )

  (_, replaced) = tasks.all(
    () => while_locked(slow_step, () => {
      wait(2s)
      expect report(controller.with_timeout(2s), subject, :failure).int_at("revision") == 2
    }),
    () => {
      wait(1s)
      admin.put("/halls/east/layout", refitted)
    },
  )

  replaced
}

test "a report is acknowledged while a new layout is being written, and is in its plan" {
  with_hall((admin, controller) => {
    expect refit_while_failing(admin, controller, :zone("b")).int_at("revision") == 3
    audit.expect_right(plan_in(admin.get("/halls/east/plans/3")), hall_of(refitted, ["b"]))
  })
}

test "a layout is refused if a zone that it leaves out fails while it's being written" {
  with_hall((admin, controller) => {
    expect is_refused_for(refit_while_failing(admin, controller, :zone("c")), :zone("c"))
    audit.expect_right(settled(controller), hall_of(row_of_three, ["c"]))
  })
}

test "a fan that fails while a layout is being written is in its plan, or else has it refused" {
  with_hall((admin, controller) => {
    fan: Text = each("a1", "a2")  // The refitted layout only has the first.
    reply = refit_while_failing(admin, controller, :fan("a", fan))
    expect if fan == "a1" { reply.status() == 200 } else { is_refused_for(reply, :fan("a", "a2")) }
    layout = if fan == "a1" { refitted } else { row_of_three }
    audit.expect_right(settled(controller), hall_of(layout, [], [("a", fan)]))
  })
}
