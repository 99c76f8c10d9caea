// When a plan says that it was created.
import json
import sql
import tasks
import server/scenarios { TestClient, wait }
import /src/main
import ../helpers/direct_sql { run_sql, while_locked }
import ../helpers/requests {
  Subject, clear, created_at, items_of, moment, reads_until, removed_by, report, settled,
}
import ../helpers/samples { add_plans, row_of_three, set_up_hall, with_hall }

with main

data Dated is json.Json { revision: Int, created_at: Moment }

// Sends reports and layouts, a moment apart. Returns when each was sent, and its revision.
// Every report is news, since each is a different failure.
fn send_changes(
  admin: TestClient,
  controller: TestClient,
  are_layouts: [Bool],
) -> List<(Moment, Int)> {
  subjects: List<Subject> = [:zone("a"), :fan("b", "b1"), :zone("c")]
  tasks.map_index(are_layouts.size, at => {
    wait(100ms + 700ms * at)
    sent_at = Clock.now()
    reply = if are_layouts[at] {
      admin.put("/halls/east/layout", row_of_three)
    } else {
      report(controller, subjects[at], :failure)
    }

    (sent_at, reply.int_at("revision"))
  })
}

test "a plan is dated after all that it shows, and before it's read, wherever it was held up" {
  set_time_limit(5m)
  with_hall((admin, controller) => {
    slow_step: sql.Statement = each(
      "select pg_advisory_xact_lock(hashtextextended(current_schema() || ' plans east', 0))",
      "lock table coupling in exclusive mode",
      "lock table plan_fan in exclusive mode",
      "update hall set revision = revision where true",
    )
    are_layouts = [each(false, true), each(false, true), each(false, true)]
    (_, changes) = tasks.all(
      () => while_locked(slow_step, () => wait(2500ms)),
      () => send_changes(admin, controller, are_layouts),
    )

    _ = reads_until(controller, "/halls/east/plan", `"is_stale":false`)
    read_at = Clock.now()
    plans = items_of<Dated>(admin, "/plans", "east")
    expect (plans.map(plan => plan.created_at) + [read_at]).is_sorted()
    for (sent_at, revision) in changes {
      showing = plans.filter(plan => plan.revision >= revision)
      expect not showing.is_empty() and showing.all(plan => plan.created_at >= sent_at)

      _ = removed_by(clear(admin, "{sent_at}"))
      expect items_of<Dated>(admin, "/plans", "east").last_items(showing.size) == showing
    }
  })
}

test "a hall's dates don't go back when the clock does" {
  with_hall((admin, controller) => {
    ahead = Clock.now() + 1h
    run_sql(["update plan set created_at = {ahead} where true"])
    add_plans(admin, 1)
    _ = report(controller, :zone("a"), :failure)
    _ = settled(controller)
    expect items_of<Dated>(admin, "/plans", "east").map(plan => plan.created_at) == [ahead; 3]

    set_up_hall(admin, "west")
    expect moment(created_at(admin, 1, "west")) <= Clock.now()
  })
}
