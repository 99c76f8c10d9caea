// Clearing out a hall's old plans.
import json
import random
import sim
import sql
import tasks
import server/scenarios { Reply, TestClient, anonymous, kill, start, wait }
import /src/audit
import /src/main { with_server }
import ../helpers/direct_sql { run_sql, while_locked }
import ../helpers/model { hall_of }
import ../helpers/people { log_in, new_controller, new_engineer, new_staff }
import ../helpers/requests {
  Event, add_hall, all_settings, clear, created_at, far_future, kept_plans, listed, moment, plan_in,
  reads_until, removed_by, report, settled, tag_of,
}
import ../helpers/samples {
  add_plans, compact, five_fans, hall_names, make_four_plans, set_up_hall, with_four_plans,
  with_three_fans,
}

with main

// ## What's removed

test "clearing removes the plans from before a time, and leaves the rest as they were" {
  with_four_plans((admin, _) => {
    eve = new_engineer(admin, "eve")
    (plans, third) = (kept_plans(eve), created_at(eve, 3))
    reply = clear(eve, third)
    expect reply.status() == 200 and reply.body == `{"removed":2}`

    for revision in [1, 2] {
      expect eve.get("/halls/east/plans/{revision}").status() == 404
    }

    expect listed(eve.get("/plans"), "revision") == "east/3 east/4"
    expect kept_plans(eve) == plans[2..]
    plan = plan_in(eve.get("/halls/east/plans/3"))
    expect plan.zones.size == 2 and all_settings(plan).size == 5 and plan.shortfall == 37.5
    expect removed_by(clear(eve, third)) == 0
  })
}

test "a plan is only cleared if it's earlier than the time, by as little as a microsecond" {
  with_four_plans((admin, _) => {
    (plans, first) = (kept_plans(admin), created_at(admin, 1))
    times: List<Text> = [first, "2020-01-01T00:00:00Z", "0000-01-01T00:00:00Z"]
    for before in times { expect removed_by(clear(admin, before)) == 0 }
    expect kept_plans(admin) == plans

    expect removed_by(clear(admin, "{moment(first) + 1us}")) == 1
    expect kept_plans(admin) == plans[1..]
  })
}

test "a clearing's time may have an offset, and its idempotency key is ignored" {
  with_three_fans((admin, controller) => {
    for event in Event.all {
      _ = report(controller, :zone("a"), event)
      _ = settled(controller)
    }

    plans = kept_plans(admin)
    second = "{moment(created_at(admin, 2)) + 1h}".replace("Z", "+01:00")
    path = "/halls/east/plans?before={second.percent_encode()}"
    retrying = admin.with_header("idempotency-key", "clearing 1")
    for removed in [1, 0] {
      expect removed_by(retrying.call("DELETE", path, `{}`)) == removed
    }

    expect plans.size == 3 and kept_plans(admin) == plans[1..]
  })
}

test "clearing leaves the layout and its tag, and revisions go on counting" {
  with_four_plans((admin, controller) => {
    tag = tag_of(admin)
    expect removed_by(clear(admin, created_at(admin, 3))) == 2
    expect admin.get("/halls/east/layout").body == compact(five_fans) and tag_of(admin) == tag
    expect admin.get("/halls").json_at("items")
      == `[{"name":"east","revision":4,"planned_revision":4}]`

    expect report(controller, :zone("b"), :failure).int_at("revision") == 5
    plan = settled(controller)
    expect plan.revision == 5 and plan.dead_fans == 1 and plan.shortfall == 90
  })
}

test "clearing one hall leaves another's earlier plans whole" {
  with_server(() => {
    admin = log_in("admin")
    controller = new_controller(admin)
    for hall in ["west", "east"] { make_four_plans(admin, controller, hall) }
    west = kept_plans(admin, "west")
    expect removed_by(clear(admin, created_at(admin, 3))) == 2
    expect west.size == 4 and kept_plans(admin, "west") == west
  })
}

test "the current plan is never cleared, however old or stale it is" {
  with_four_plans((admin, controller) => {
    // This makes it stale as a report does, but with no job to replace it.
    if each(false, true) { run_sql(["update hall set revision = 5 where true"]) }

    current = controller.get("/halls/east/plan").body
    expect removed_by(clear(admin, far_future)) == 3
    expect kept_plans(admin) == [current] and controller.get("/halls/east/plan").body == current

    _ = report(controller, :zone("b"), :failure)
    audit.expect_right(settled(controller), hall_of(five_fans, ["b"], [("a", "a1")]))
    expect removed_by(clear(admin, far_future)) == 1
  })
}

// Plans from earlier builds keep their dates, which needn't be in order of revision.
test "just a hall's earlier plans are cleared, in whatever order they came" (seed: sim.Seed) {
  set_time_limit(5m)
  with_server(() => {
    var rng = random.new(seed)
    admin = log_in("admin")
    start_of_year = moment("2027-01-01T00:00:00Z")
    for hall in hall_names {
      _ = add_hall(admin, hall)
      count = 1 + rng.below(18)
      add_plans(admin, count, hall)
      for revision in 1..=count {
        made = start_of_year + 1us * rng.below(6)
        run_sql([
          "update plan set created_at = {made} where hall = {hall} and revision = {revision}",
        ])
      }
    }

    var kept = hall_names.map(hall => kept_plans(admin, hall))
    for _ in 0..3 {
      (at, before) = (rng.below(2), start_of_year + 1us * rng.below(7))
      count = kept[at].size
      kept[at].retain(body => {
        plan = json.parse(body)
        plan.at("is_current").bool() or moment(plan.at("created_at").text()) >= before
      })

      expect removed_by(clear(admin, "{before}", hall_names[at])) == count - kept[at].size
      expect hall_names.map(hall => kept_plans(admin, hall)) == kept
    }
  })
}

// ## Refusals

test "clearing takes an engineer and a time" {
  with_four_plans((admin, controller) => {
    _ = add_hall(admin, "west")
    (plans, third) = (kept_plans(admin), created_at(admin, 3))
    for (client, status) in [
      (anonymous(), 401),
      (controller, 401),
      (new_staff(admin, "eli", "east"), 403),
      (new_staff(admin, "wes", "west"), 403),
    ] {
      (reply, saved) = (clear(client, third), client.put("/halls/east/layout", five_fans))
      expect reply.status() == status and reply.body == saved.body
    }

    eve = new_engineer(admin, "eve")
    expect eve.delete("/halls/east/plans").status() == 400
    for before in ["", "yesterday", "2027-02-30T00:00:00Z", "2030-01-01", "2030-01-01T00:00:00"] {
      expect clear(eve, before).status() == 400
    }

    expect plans.size == 4 and kept_plans(admin) == plans
  })
}

test "clearing needs a hall, but not a layout" {
  with_four_plans((admin, _) => {
    _ = add_hall(admin, "west")
    third = created_at(admin, 3)
    expect clear(admin, third, "north").status() == 404
    expect clear(admin, "yesterday", "north").status() == 400
    expect removed_by(clear(admin, third, "west")) == 0
  })
}

// ## Races and faults

test "two engineers who clear at once remove each plan once, and a reader gets all of it or none" {
  set_time_limit(5m)
  with_four_plans((admin, _) => {
    engineers = [new_engineer(admin, "eve"), new_engineer(admin, "ed")]
    (plans, third) = (kept_plans(admin), created_at(admin, 3))
    (cleared, reads) = simulate(
      only: [],
      () => tasks.all(
        () => tasks.map_index(2, at => clear(engineers[at], third)),
        // These begin a moment apart, so that one is at each of its steps when the plan goes.
        () => tasks.map_index(10, at => {
          wait(1ms * at)
          reads_until(admin, "/halls/east/plans/2", "it wasn't found")
        }),
      ),
    )

    expect cleared.sum(removed_by) == 2 and kept_plans(admin) == plans[2..]
    for replies in reads {
      expect replies.all(read => read.status() == 404 or read.body == plans[1])
    }
  })
}

test "whatever fails, a clearing leaves only whole plans, and can be sent again" {
  set_time_limit(5m)
  with_four_plans((admin, _) => {
    add_plans(admin, 5)
    (plans, eighth) = (kept_plans(admin), created_at(admin, 8))
    reply = simulate(() => clear(admin, eighth))

    // A clearing whose reply was lost may still be running.
    wait(1m)
    kept = kept_plans(admin)
    expect kept.size >= 2 and kept == plans.last_items(kept.size)
    if reply.end is :status(200) { expect kept.size == 2 }
    expect removed_by(clear(admin, eighth)) == kept.size - 2 and kept_plans(admin) == plans[7..]
  })
}

// Starts `count` clearings of all but the current plan, and runs `scene` while the first is held up
// by `lock`. Returns their replies.
fn while_clearing(admin: TestClient, count: Int, lock: sql.Statement, scene: fn()) -> List<Reply> {
  (_, replies) = tasks.all(
    () => while_locked(lock, () => {
      wait(2s)
      scene()
    }),
    () => tasks.map_index(count, _ => {
      wait(1s)
      clear(admin, far_future)
    }),
  )

  replies
}

test "a plan is whole while it's half cleared, and after a crash just then" {
  with_four_plans((admin, _) => {
    plans = kept_plans(admin)
    lock: sql.Statement =
      each("lock table plan_zone in share mode", "lock table plan in share mode")
    _ = while_clearing(admin, 1, lock, () => {
      for at, plan in plans { expect admin.get("/halls/east/plans/{at + 1}").body == plan }
      kill()
    })

    // A batch's commit is sent along with its deletes, so Postgres may still finish it.
    start([])
    kept = kept_plans(admin)
    expect kept == plans or kept == plans[3..]
    expect removed_by(clear(admin, far_future)) == kept.size - 1
  })
}

test "a report doesn't wait for a clearing, however many there are, and its plan waits for one batch" {
  with_four_plans((admin, controller) => {
    set_up_hall(admin, "west")
    add_plans(admin, 8)
    hasty = controller.with_timeout(1s)
    lock: sql.Statement = "select 1 from plan where hall = 'east' and revision = 2 for update"
    replies = while_clearing(admin, each(1, 40), lock, () => {
      expect report(hasty, :zone("b"), :failure).status() == 202
      expect report(hasty, :fan("a", "a1"), :repair).status() == 202
      expect report(hasty, :zone("b"), :failure, "west").status() == 202
      wait(2s)
      expect hasty.get("/halls/west/plan").int_at("failed_zones") == 1
    })

    // The twelfth plan could only be removed if it was replaced before the last batch.
    expect replies.sum(removed_by) == 12
    audit.expect_right(settled(controller), hall_of(five_fans, ["b"]))
  })
}
