// Reports that come while their hall is busy keep their order, and wait no longer than they must.
import random
import sim
import sql
import tasks
import server/scenarios { Reply, TestClient, wait }
import /src/audit
import /src/main
import ../helpers/direct_sql { run_sql, while_locked }
import ../helpers/model { Change, after_report, audit_hall, hall_of, make_change }
import ../helpers/requests { Event, Subject, report, settled, settled_plan }
import ../helpers/samples { row_of_three, set_up_hall, with_hall }

with main

data Report { subject: Subject, event: Event }

// Sends each a moment after the one before it, without waiting for its reply.
fn report_in_turn(controller: TestClient, reports: [Report]) -> List<Reply> {
  tasks.map_index(reports.size, at => {
    wait(40ms * at)
    report(controller, reports[at].subject, reports[at].event)
  })
}

// Runs `scene`, while east is held for two seconds, as it is by a plan that's being published.
fn while_east_is_held<T: Owned>(scene: fn() -> T) -> T {
  (result, _) = tasks.all(
    () => {
      wait(100ms)
      scene()
    },
    () => while_locked("update hall set revision = revision where name = 'east'", () => wait(2s)),
  )

  result
}

test "a repair that's waiting for its hall doesn't undo a failure that came after it" {
  set_time_limit(5m)
  with_hall((_, controller) => {
    _ = report(controller, :zone("b"), :failure)
    flap = [
      Report { subject: :zone("b"), event: :repair },
      Report { subject: :zone("b"), event: :failure },
    ]

    // Postgres chooses which waiter goes next, so one try isn't enough.
    for _ in 0..10 {
      _ = while_east_is_held(
        () => report_in_turn(controller, List.filled_by(12, at => flap[at % 2]))
      )
      expect settled_plan(controller).int_at("failed_zones") == 1
    }
  })
}

// There may be more reports waiting than the server has connections.
test "reports count in the order that they arrive, however many have to wait" (seed: sim.Seed) {
  set_time_limit(5m)
  with_hall((_, controller) => {
    var rng = random.new(seed), hall = hall_of(row_of_three, []), revision = 1
    for count in [6, 12, 40] {
      reports = List.filled_by(count, _ => Report {
        subject: :zone(["a", "b", "c"][rng.below(3)]),
        event: Event.all[rng.below(2)],
      })

      replies = while_east_is_held(() => report_in_turn(controller, reports))
      for at, sent in reports {
        after = after_report(hall, sent.subject, sent.event)
        if after != hall { revision += 1 }
        hall = after
        expect replies[at].int_at("revision") == revision
      }

      audit.expect_right(settled(controller), hall)
    }
  })
}

test "reports still count if their numbers start again, as when a database is moved" {
  with_hall((_, controller) => {
    for event in Event.all { _ = report(controller, :zone("b"), event) }
    run_sql(["alter sequence report_number restart"])
    _ = report(controller, :zone("b"), :failure)
    expect settled_plan(controller).int_at("failed_zones") == 1
  })
}

test "reports that wait for one hall don't hold up another" {
  with_hall((admin, controller) => {
    set_up_hall(admin, "west")
    (waited, _) = while_east_is_held(
      () => tasks.all(
        () => tasks.map_index(40, _ => report(controller, :zone("a"), :failure)),
        () => {
          wait(500ms)
          expect report(controller.with_timeout(1s), :zone("b"), :failure, "west").status() == 202
        },
      )
    )

    expect waited.all(reply => reply.status() == 202)
  })
}

test "a report is acknowledged wherever a rebuild is held up, and each plan is right for its time" {
  with_hall((admin, controller) => {
    var history: List<audit.Hall> = [audit.Hall {}, hall_of(row_of_three, [])]
    var changes: List<Change> = [
      :report(:zone("a"), :failure),
      :report(:zone("b"), :failure),
      :report(:zone("a"), :repair),
    ]
    steps: List<sql.Statement> = [
      "lock table fan",
      "lock table coupling",
      "lock table plan in exclusive mode",
      "lock table plan_zone in exclusive mode",
      "lock table plan_fan in exclusive mode",
    ]
    at = each(0..steps.size)

    // The first lock stands in for a slow read, but also keeps a report from looking its fan up.
    if at > 0 { changes.push(:report(:fan("a", "a1"), :failure)) }

    while_locked(
      steps[at],
      () => for change in changes {
        make_change(admin, controller.with_timeout(2s), "east", change, edit history)
        wait(1s)  // The job gets as far as it can.
      },
    )

    audit_hall(admin, "east", history)
  })
}
