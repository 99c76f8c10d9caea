// Who may report a failure or a repair, and that each report counts exactly once.
import tasks
import server/scenarios { Reply, TestClient, anonymous, wait }
import /src/audit
import /src/main
import ../helpers/model { hall_of }
import ../helpers/people { log_in, new_controller, new_engineer, restart_with_admin }
import ../helpers/requests { Event, Subject, report, settled, settled_plan }
import ../helpers/samples { five_fans, row_of_three, settings_in, with_hall, with_layout }

with main

// ## Who reports, and on what

test "only the controller reports, on a zone that exists, and a repeat changes nothing" {
  with_hall((admin, controller) => {
    for event in Event.all {
      expect report(admin, :zone("b"), event).status() == 401
      expect report(anonymous(), :zone("b"), event).status() == 401
      expect report(controller, :zone("d"), event).status() == 404
      expect report(controller, :zone("b"), event, hall: "north").status() == 404
    }

    expect report(controller, :zone("b"), :repair).int_at("revision") == 1
    for _ in 0..2 {
      expect report(controller, :zone("b"), :failure).int_at("revision") == 2
    }

    _ = admin.delete("/controller-keys/{admin.get("/controller-keys").text_at("0.id")}")
    expect report(controller, :zone("b"), :repair).status() == 401
  })
}

test "only the controller reports, on a fan that's in the zone, and once for each idempotency key" {
  with_layout(five_fans, (admin, controller) => {
    eve = new_engineer(admin, "eve")
    for event in Event.all {
      expect report(eve, :fan("a", "a3"), event).status() == 401
      expect report(controller, :fan("a", "b1"), event).status() == 404
      expect report(controller, :fan("d", "a1"), event).status() == 404
      expect report(controller, :fan("a", "a1"), event, hall: "north").status() == 404
      expect report(controller, :zone("a%2Fa1"), event).text_at("code") == "odd_path"
    }

    expect report(controller, :fan("a", "a1"), :repair).int_at("revision") == 2
    retrying = controller.with_header("idempotency-key", "event 1")
    _ = report(retrying, :fan("a", "a1"), :failure)
    for reused in [
      report(retrying, :zone("a"), :failure),
      report(retrying, :fan("a", "a2"), :failure),
    ] {
      expect reused.status() == 409 and reused.text_at("code") == "key_reused"
    }

    _ = report(controller, :fan("a", "a1"), :repair)
    expect report(retrying, :fan("a", "a1"), :failure).int_at("revision") == 3
    audit.expect_right(settled(controller), hall_of(five_fans, []))
  })
}

// ## Retries

test "a late retry of a failure doesn't undo its repair" {
  with_hall((_, controller) => {
    retrying = controller.with_header("idempotency-key", "event 1")
    _ = report(retrying, :zone("b"), :failure)
    _ = report(controller, :zone("b"), :repair)
    expect report(retrying, :zone("b"), :failure).int_at("revision") == 2
    expect report(controller.with_header("idempotency-key", " "), :zone("b"), :failure).status()
      == 400
    expect settled_plan(controller).int_at("failed_zones") == 0
  })
}

test "a repair that's retried with a new key doesn't undo a later failure" {
  with_hall((admin, controller) => {
    _ = report(controller, :zone("b"), :failure)
    _ = report(controller.with_header("idempotency-key", "event 2"), :zone("b"), :repair)
    _ = report(controller, :zone("b"), :failure)
    _ = report(new_controller(admin).with_header("idempotency-key", "event 2"), :zone("b"), :repair)
    expect settled_plan(controller).int_at("failed_zones") == 1
  })
}

test "a report counts once, whatever becomes of the controller's keys before it's retried" {
  with_hall((admin, controller) => {
    (event, opposite) = each((Event.failure, Event.repair), (:repair, :failure))
    _ = report(controller, :zone("b"), opposite)
    first = report(controller.with_header("idempotency-key", "event"), :zone("b"), event)
    _ = report(controller, :zone("b"), opposite)
    before = settled_plan(controller).body

    if each(false, true) {
      _ = admin.delete("/controller-keys/{admin.get("/controller-keys").text_at("0.id")}")
    }

    restart_with_admin("other")
    renewed = new_controller(log_in(each("admin", "other")))
    retrying = renewed.with_header("idempotency-key", "event")
    retried = report(retrying, :zone("b"), event)
    expect retried.status() == 202 and retried.body == first.body

    // Nor can the same idempotency key be used for another report.
    expect report(retrying, :zone("b"), opposite).text_at("code") == "key_reused"
    expect report(retrying, :zone("c"), event).text_at("code") == "key_reused"
    expect settled_plan(renewed).body == before
  })
}

// ## Races and faults

test "reports and a new layout that arrive together all reach the plan" {
  with_hall((admin, controller) => {
    derated = row_of_three.replace(`"rated_max":140`, `"rated_max":100`)
    _ = report(controller, :zone("b"), :failure)
    replies = simulate(only: [], () => {
      tasks.map_index(4, at => match at {
        0 => report(controller, :zone("a"), :failure)
        1 => report(controller, :zone("b"), :repair)
        2 => report(controller, :zone("c"), :failure)
        else => admin.put("/halls/east/layout", derated)
      })
    })

    expect replies.map(reply => reply.int_at("revision")).sorted() == [3, 4, 5, 6]
    plan = settled_plan(controller)
    expect plan.int_at("revision") == 6 and settings_in(plan) == [0, 0, 100, 0]
    expect plan.json_at("shortfall") == "111.00"
  })
}

// Sends a report through simulated faults, and again if it wasn't acknowledged. Returns the plan
// that follows. Each kind of report has a test of its own, since a test only tries so many faults.
fn report_through_faults(controller: TestClient, subject: Subject, event: Event) -> Reply {
  reply = simulate(() => {
    sent = report(controller, subject, event)
    wait(1s)  // The job runs in this time.
    sent
  })

  if reply.end is not :status(202) { expect report(controller, subject, event).status() == 202 }
  settled_plan(controller)
}

test "whatever fails, an acknowledged report reaches the plan" {
  set_time_limit(5m)
  with_hall((_, controller) => {
    plan = report_through_faults(controller, :zone("b"), :failure)
    expect plan.int_at("revision") == 2 and settings_in(plan) == [120, 60, 0, 187]
  })
}

test "whatever fails, an acknowledged repair reaches the plan" {
  set_time_limit(5m)
  with_hall((_, controller) => {
    _ = report(controller, :zone("b"), :failure)
    _ = settled_plan(controller)
    plan = report_through_faults(controller, :zone("b"), :repair)
    expect plan.int_at("revision") == 3 and settings_in(plan) == [66, 34, 90, 20]
  })
}

test "whatever fails, a fan's acknowledged failure reaches the plan" {
  set_time_limit(5m)
  with_hall((_, controller) => {
    plan = report_through_faults(controller, :fan("a", "a1"), :failure)
    expect plan.int_at("revision") == 2 and settings_in(plan) == [0, 60, 140, 20]
  })
}
