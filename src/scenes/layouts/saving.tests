// Saving and reading a layout, which is published together with its plan.
import tasks
import server/scenarios { anonymous }
import /src/audit
import /src/main { with_server }
import ../helpers/model { hall_of }
import ../helpers/people { log_in, new_staff }
import ../helpers/requests {
  is_bad_field, is_outdated, plan_in, reads_until, report, save_if, settled, settled_plan, tag_of,
}
import ../helpers/samples {
  compact, refitted, row_of_three, set_up_hall, settings_in, three_fans, with_hall, with_three_fans,
}

with main

test "an engineer replaces a hall's layout, and only its own staff read it" {
  with_server(() => {
    admin = log_in("admin")
    for hall in ["east", "west"] { set_up_hall(admin, hall) }
    staff = new_staff(admin, "wes", "west")
    expect admin.put("/halls/east/layout", `{"zones":[]}`).status() == 200
    expect admin.get("/halls/east/layout").body == `{"zones":[]}`
    expect admin.put("/halls/north/layout", row_of_three).status() == 404

    expect staff.get("/halls/west/layout").body == compact(row_of_three)
    expect staff.get("/halls/east/layout").status() == 404
    expect staff.put("/halls/west/layout", row_of_three).status() == 403
  })
}

test "a bad layout is refused, with the place of its fault, and changes nothing" {
  with_server(() => {
    admin = log_in("admin")
    set_up_hall(admin, "east")
    for (good, bad, field) in [
      (`"required":90`, `"required":141`, "zones[1]"),
      (`"rated_max":60`, `"rated_max":60.5`, "zones[0].fans[1].rated_max"),
      (`"name":"c"`, `"name":"a"`, "zones[2].name"),
      (`"name":"a2"`, `"name":"a1"`, "zones[0].fans[1].name"),
      (`"b":50`, `"a":50`, "zones[0].reaches"),
      (`"b":30`, `"d":30`, "zones[2].reaches"),
    ] {
      reply = admin.put("/halls/east/layout", row_of_three.replace(good, bad))
      expect reply.status() == 400 and reply.text_at("field") == field
    }

    expect admin.get("/halls/east/layout").body == compact(row_of_three)
  })
}

test "a save is judged by its caller, its parameters, its layout, its hall and then its tag" {
  with_three_fans((admin, _) => {
    bad = three_fans.replace(`"b":50`, `"c":50`)
    expect anonymous().put("/halls/nowhere/layout?x=1", bad).status() == 401
    expect new_staff(admin, "eli", "east").put("/halls/nowhere/layout?x=1", bad).status() == 403
    expect is_bad_field(admin.put("/halls/nowhere/layout?x=1", bad), "x")
    expect is_bad_field(admin.put("/halls/nowhere/layout", bad), "zones[0].reaches")

    tag = tag_of(admin)
    expect save_if(admin, tag, three_fans, "nowhere").status() == 404
    expect is_outdated(save_if(admin, "{tag}, {tag}", three_fans))
    expect settled(admin).revision == 1
  })
}

test "a layout is planned at once, and earlier plans stay as they were" {
  with_server(() => {
    admin = log_in("admin")
    set_up_hall(admin, "east")
    expect settings_in(admin.get("/halls/east/plan")) == [66, 34, 90, 20]

    derated = row_of_three.replace(`"rated_max":120`, `"rated_max":40`)
    expect admin.put("/halls/east/layout", derated).int_at("revision") == 2
    current = admin.get("/halls/east/plan")
    expect settings_in(current) == [40, 60, 90, 20] and current.int_at("headroom") == 250
    expect current.json_at("is_current") == "true" and current.json_at("is_stale") == "false"

    first = admin.get("/halls/east/plans/1")
    expect settings_in(first) == [66, 34, 90, 20] and first.json_at("is_current") == "false"
    expect admin.get("/halls/east/plans/3").status() == 404
  })
}

test "whatever fails, a new layout and its plan are saved together or not at all" {
  set_time_limit(5m)
  with_hall((admin, controller) => {
    _ = report(controller, :zone("b"), :failure)
    _ = settled_plan(controller)
    old_tag = tag_of(admin)
    retrying = admin.with_header("idempotency-key", "refit")
    reply = simulate(() => retrying.put("/halls/east/layout", refitted))

    // This doesn't wait for a job, since a lowered rating has to apply at once.
    plan = plan_in(controller.get("/halls/east/plan"))
    is_saved = reply.end is :status(200) or plan.revision != 2
    layout = if is_saved { refitted } else { row_of_three }
    expect admin.get("/halls/east/layout").body == compact(layout) and not plan.is_stale
    expect (tag_of(admin) != old_tag) == is_saved
    audit.expect_right(plan, hall_of(layout, ["b"]))

    expect retrying.put("/halls/east/layout", refitted).int_at("revision") == 3
    audit.expect_right(plan_in(controller.get("/halls/east/plan")), hall_of(refitted, ["b"]))
  })
}

test "a layout or a plan that's read while it's replaced is all old or all new" {
  set_time_limit(5m)
  with_hall((admin, controller) => {
    _ = report(controller, :zone("b"), :failure)
    _ = settled_plan(controller)
    paths: List<Text> = ["/halls/east/layout", "/halls/east/plan", "/zones", "/fans"]
    before = paths.map(path => admin.get(path).body)
    old_tag = tag_of(admin)

    seen = simulate(only: [], () => tasks.map_index(paths.size + 1, at => {
      if at < paths.size { return reads_until(admin, paths[at], `"d"`) }
      [admin.put("/halls/east/layout", refitted)]
    }))

    audit.expect_right(plan_in(admin.get("/halls/east/plan")), hall_of(refitted, ["b"]))
    for at, path in paths {
      bodies = seen[at].map(reply => reply.body)
      expect bodies == List.filled(bodies.size - 1, before[at]) + [admin.get(path).body]
    }

    tags = seen[0].map(reply => reply.header("etag"))
    expect tags == List.filled(tags.size - 1, old_tag) + [tag_of(admin)]
  })
}
