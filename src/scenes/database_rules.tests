// The database refuses a write that breaks a rule, even one that doesn't come from the server.
import error
import sql
import /src/main
import ./helpers/direct_sql { run_sql }
import ./helpers/requests { Subject, report, settled_plan }
import ./helpers/samples { with_hall }

with main

fn refusal_of(statements: [sql.Statement]) -> error.Error? {
  run_sql(statements) catch e { return e }
  none
}

fn violates(constraint: Str, statement: sql.Statement) -> Bool {
  refusal_of([statement]) is some(e) and "{e.detail()}".contains(constraint)
}

// It has to be a 500, or the search for a bad request would take it for a fair refusal.
fn breaks(rule: Str, statements: [sql.Statement]) -> Bool {
  refusal_of(statements) is some(e) and e.status == 500 and "{e.detail()}".contains(rule)
}

// With `b` flat out, `a` is 77.50 short if it has failed. It's weak, and 17.50 short, if `a1` has.
const zone_a: Subject = :zone("a")
const fan_a1: Subject = :fan("a", "a1")

// The failure of `subject` is in plan 2, which the scene has to leave as it is.
fn with_failure(subject: Subject, scene: fn()) {
  with_hall((_, controller) => {
    expect report(controller, subject, :failure).status() == 202
    before = settled_plan(controller).body
    scene()
    expect controller.get("/halls/east/plan").body == before
  })
}

// ## Plans and failed zones

test "the database itself refuses a row that breaks a rule" {
  with_failure(zone_a, () => {
    expect refusal_of(["update plan_fan set setting = setting where true"]) is none
    expect violates("within_rating", "update plan_fan set setting = rated_max + 1 where true")
    expect violates(
      "survivor_is_supplied",
      "update plan_zone set airflow = required - 1 where true",
    )
    expect violates(
      "shortfall_is_exact",
      "update plan_zone set is_failed = true, delivered = required - 0.01 where true",
    )
    expect breaks("plan_never_goes_back", ["update hall set planned_revision = 1 where true"])
  })
}

test "the database refuses a layout that the current plan isn't for" {
  with_failure(zone_a, () => {
    expect breaks("zones_are_the_layouts", ["update zone set required = 21 where name = 'c'"])
    expect breaks("zones_are_the_layouts", ["insert into zone values ('east', 'd', 0)"])
    expect breaks("ratings_are_the_layouts", ["update fan set rated_max = 139 where name = 'b1'"])
    expect breaks("ratings_are_the_layouts", ["insert into fan values ('east', 'c', 'c2', 0)"])
    expect breaks("ratings_are_the_layouts", ["delete from fan where name = 'a2'"])
    expect breaks("delivered_is_exact", ["update coupling set percent = 44 where neighbour = 'a'"])
    expect breaks("delivered_is_exact", ["delete from coupling where neighbour = 'a'"])
    expect breaks("no_needless_shortfall", ["insert into coupling values ('east', 'c', 'a', 1)"])
  })
}

test "the database refuses a current plan whose numbers don't agree" {
  with_failure(zone_a, () => {
    expect breaks("ratings_are_the_layouts", [
      "update plan_fan set rated_max = 141, setting = 141 where name = 'b1'",
    ])
    expect breaks("ratings_are_the_layouts", ["delete from plan_fan where name = 'a2'"])
    expect breaks("zone_reports_its_fans", ["update plan_fan set setting = 19 where name = 'c1'"])
    expect breaks("zone_reports_its_fans", ["update plan_zone set increase = 1 where name = 'c'"])
    expect breaks("zone_reports_its_fans", ["update plan_zone set headroom = 0 where name = 'c'"])
    expect breaks("zone_reports_its_fans", [
      "update plan_fan set setting = 1 where name = 'a1' and revision = 2",
      "update plan_zone set airflow = 1 where is_failed",
    ])
    expect breaks("delivered_is_exact", [
      "update plan_zone set delivered = 100, shortfall = 0 where is_failed",
    ])
    expect breaks("delivered_is_exact", ["update plan_zone set delivered = 1 where name = 'c'"])
    expect breaks("totals_are_exact", ["update plan set shortfall = 0 where true"])
    expect breaks("totals_are_exact", ["update plan set headroom = 0 where true"])
    expect breaks("totals_are_exact", ["update plan set failed_zones = 0 where true"])
    expect breaks("totals_are_exact", ["update plan set overcounts = true where true"])

    // No plan was saved with this revision.
    expect breaks("zones_are_the_layouts", [
      "update hall set revision = 3, planned_revision = 3 where true",
    ])
  })
}

test "the database refuses a report that would leave a wrong plan looking fresh" {
  with_failure(zone_a, () => {
    rule = "fresh_plan_has_every_report"
    expect breaks(rule, ["insert into failure values ('east', 'b')"])
    expect breaks(rule, ["delete from failure where true"])
    expect breaks(rule, ["update hall set revision = 1 where true"])
  })
}

test "the database refuses to drop a failed zone, even if the plan agrees" {
  with_failure(zone_a, () => {
    expect breaks("failed_zone_stays", [
      "delete from coupling where true",
      "delete from fan where true",
      "delete from zone where true",
      "insert into plan values ('east', 3, now(), 0, 0, 0, false)",
      "update hall set revision = 3, planned_revision = 3 where true",
    ])
  })
}

// ## Dead fans and weak zones

test "the database refuses a plan that's wrong about a dead fan or a weak zone" {
  with_failure(fan_a1, () => {
    expect violates("dead_fan_is_off", "update plan_fan set setting = 1 where is_dead")
    expect violates("shortfall_is_exact", "update plan_zone set shortfall = 77.5 where is_weak")
    expect violates(
      "survivor_is_supplied",
      "update plan_zone set is_weak = false, shortfall = 0 where is_weak",
    )
    expect breaks("zone_reports_its_fans", ["update plan_zone set dead_fans = 0 where is_weak"])
    expect breaks("zone_reports_its_fans", ["update plan_zone set headroom = 120 where is_weak"])
    expect breaks("zone_reports_its_fans", [
      "update plan_fan set setting = 59 where name = 'a2' and revision = 2",
      "update plan_zone set airflow = 59, shortfall = 18.5 where is_weak",
    ])
    expect breaks("weak_zone_lacks_air", [
      "update plan_zone set is_weak = true, increase = 0 where name = 'b' and revision = 2",
    ])
    expect breaks("delivered_is_exact", [
      "update plan_zone set delivered = 40, shortfall = 0 where is_weak",
    ])
    expect breaks("no_needless_shortfall", ["insert into coupling values ('east', 'c', 'a', 1)"])
    expect breaks("totals_are_exact", ["update plan set weak_zones = 0 where true"])
    expect breaks("totals_are_exact", ["update plan set dead_fans = 0 where true"])
  })
}

test "the database refuses a fan's report that would leave a wrong plan looking fresh" {
  with_failure(fan_a1, () => {
    rule = "fresh_plan_has_every_dead_fan"
    expect breaks(rule, ["insert into dead_fan values ('east', 'a', 'a2')"])
    expect breaks(rule, ["update dead_fan set fan = 'a2' where true"])
    expect breaks(rule, ["delete from dead_fan where true"])
  })
}

test "the database won't let a stale plan that lacks a dead fan be passed off as fresh" {
  with_hall((_, _) => {
    reported: List<sql.Statement> = [
      "insert into dead_fan values ('east', 'a', 'a1')",
      "update hall set revision = 2 where true",
    ]
    run_sql(reported)
    expect breaks("fresh_plan_has_every_dead_fan", ["update hall set revision = 1 where true"])
  })
}

test "the database keeps each dead fan in the layout, even if the plan agrees or is stale" {
  with_failure(fan_a1, () => {
    expect breaks("dead_fan_stays", [
      "update fan set name = 'a9' where name = 'a1'",
      "update plan_fan set name = 'a9' where name = 'a1'",
    ])
    expect breaks("dead_fan_stays", [
      "insert into dead_fan values ('east', 'a', 'b1')",
      "update hall set revision = 3 where true",
    ])
  })
}
