// Sends random layouts and reports, and judges each plan by the spec's own words.
import random
import sim
import server/scenarios { kill, start, wait }
import /src/audit
import /src/main { with_server }
import ../helpers/direct_sql { remember_failure }
import ../helpers/model { Change, audit_hall, make_change }
import ../helpers/people { log_in, new_controller }
import ../helpers/requests { add_hall, plan_in }
import ../helpers/samples { hall_names }

with main

// The same few names are in every hall and zone, and aren't listed in order.
const zone_names: List<Text> = ["a", "B", "a.1", "10", "9"]
const fan_names: List<Text> = ["x", "a", "X"]

// This draws evenly. A test's generated parameters are so small that few plans would raise a fan.
fn draw_layout(edit rng: random.Rng) -> audit.Layout {
  most = [3, 200, 200, 100_000_000][rng.below(4)]
  names = zone_names.filter(_ => rng.below(8) > 0)
  zones = names.map(name => {
    fans = fan_names
      .filter(_ => rng.below(4) > 0)
      .map(fan => audit.Fan { name: fan, rated_max: rng.below(most + 1) })
    neighbours = names.filter(other => other != name and rng.below(4) > 0)
    audit.Zone {
      name,
      required: rng.below(min(fans.sum(fan => fan.rated_max), most) + 1),
      fans,
      reaches: Map.of(neighbours, other => (copy other, (rng.below(121) - 10).clamp(0, 100))),
    }
  })

  audit.Layout { zones }
}

fn draw_change(edit rng: random.Rng) -> Change {
  zone = zone_names[rng.below(zone_names.size)]
  match rng.below(5) {
    0 | 1 => :report(:zone(zone), :failure)
    2 | 3 => :report(:zone(zone), :repair)
    else => :layout(draw_layout(edit rng))
  }
}

// Few new layouts would have every dead fan, so this often just changes the requirements.
fn draw_fan_change(edit rng: random.Rng, layout: audit.Layout) -> Change {
  (zone, fan) = (zone_names[rng.below(zone_names.size)], fan_names[rng.below(fan_names.size)])
  match rng.below(10) {
    0..=4 => :report(:fan(zone, fan), :failure)
    5 | 6 => :report(:fan(zone, fan), :repair)
    7 => {
      var changed = copy layout
      for edit each_zone in changed.zones { each_zone.required = rng.below(each_zone.required + 1) }
      :layout(changed)
    }
    else => draw_change(edit rng)
  }
}

test "every plan that's served is right, whatever the layouts and reports" (seed: sim.Seed) {
  set_time_limit(5m)
  with_server(() => {
    var rng = random.new(seed)
    admin = log_in("admin")
    controller = new_controller(admin)
    var histories = List.filled(2, List.filled(1, audit.Hall {}))
    for at, hall in hall_names {
      _ = add_hall(admin, hall)
      for zone in zone_names.filter(_ => rng.below(4) == 0) {
        remember_failure(hall, zone)
        histories[at][0].failed.add(zone)
      }

      make_change(admin, controller, hall, :layout(draw_layout(edit rng)), edit histories[at])
    }

    for turn in 0..48 {
      at = rng.below(2)
      hall = hall_names[at]
      edit history = histories[at]

      // Fans only begin to fail halfway, since they'd have most of the new layouts refused.
      change = if turn < 24 {
        draw_change(edit rng)
      } else {
        draw_fan_change(edit rng, history[history.size - 1].layout)
      }

      make_change(admin, controller, hall, change, edit history)

      // The plan may lag behind a report, but never behind the ratings.
      plan = plan_in(controller.get("/halls/{hall}/plan"))
      expect plan.is_stale == (plan.revision < history.size - 1)
      audit.expect_right(plan, audit.Hall {
        layout: history[history.size - 1].layout,
        failed: history[plan.revision].failed,
        dead: history[plan.revision].dead,
      })

      if rng.below(2) == 0 { wait(1s) }
      if rng.below(10) == 0 {
        kill()
        start([])
      }
    }

    for at, hall in hall_names { audit_hall(admin, hall, histories[at]) }
  })
}
