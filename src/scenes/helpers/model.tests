// A model of what each report and layout makes of a hall. It shares no code with the server.
// src/audit.tests then judges whether a plan is right for that hall.
import json
import server/scenarios { TestClient }
import /src/audit
import ./requests { Event, Subject, is_refused_for, items_of, plan_in, report, settled }

pub fn hall_of(layout: Str, failed: [Text], dead: [(Text, Text)] = []) -> audit.Hall {
  audit.Hall {
    layout: json.decode<audit.Layout>(layout),
    failed: Set.of(failed),
    dead: Set.of(dead),
  }
}

fn has_zone(layout: audit.Layout, zone: Str) -> Bool {
  layout.zones.any(found => found.name == zone)
}

fn has_fan(layout: audit.Layout, zone: Str, fan: Str) -> Bool {
  layout.zones.any(found => found.name == zone and found.fans.any(own => own.name == fan))
}

// A zone that has failed can be repaired even if it's not in the layout.
fn can_report(hall: audit.Hall, subject: Subject, event: Event) -> Bool {
  match subject {
    :zone(zone) => has_zone(hall.layout, zone) or (event is :repair and hall.failed.has(zone))
    :fan(zone, fan) => has_fan(hall.layout, zone, fan)
  }
}

pub fn after_report(before: audit.Hall, subject: Subject, event: Event) -> audit.Hall {
  var after = copy before
  match (subject, event) {
    (:zone(zone), :failure) => _ = after.failed.add(zone)
    (:zone(zone), :repair) => _ = after.failed.swap_remove(zone)
    (:fan(zone, fan), :failure) => _ = after.dead.add((zone, fan))
    (:fan(zone, fan), :repair) => _ = after.dead.swap_remove((zone, fan))
  }

  after
}

pub type Change = report(Subject, Event) | layout(audit.Layout)

// Sends `change`, and adds to `history` if the hall should now have a new revision.
pub fn make_change(
  admin: TestClient,
  controller: TestClient,
  hall: Str,
  change: Change,
  edit history: List<audit.Hall>,
) {
  before = copy history[history.size - 1]
  reply = match change {
    :layout(layout) => {
      sent = admin.put("/halls/{hall}/layout", json.encode(layout))
      lost = before.layout.zones
        .map(zone => zone.name)
        .filter(name => before.failed.has(name) and not has_zone(layout, name))
      if lost.min() is some(first) {
        expect is_refused_for(sent, :zone(first))
        return
      }

      lost_fans = before.dead.keys().filter(((zone, fan)) => not has_fan(layout, zone, fan))
      if lost_fans.min() is some((zone, fan)) {
        expect is_refused_for(sent, :fan(zone, fan))
        return
      }

      history.push(audit.Hall { ..copy before, layout })
      sent
    }
    :report(subject, event) => {
      sent = report(controller, subject, event, hall)
      is_known = can_report(before, subject, event)
      expect sent.status() == if is_known { 202 } else { 404 }
      if not is_known { return }

      after = after_report(before, subject, event)
      if after != before { history.push(after) }
      sent
    }
  }

  expect reply.int_at("revision") == history.size - 1
}

// `history` has what the hall was at each revision, from 0. This waits for the plan of the last.
pub fn audit_hall(reader: TestClient, hall: Str, history: [audit.Hall]) {
  current = settled(reader, hall)
  expect current.hall == hall and current.revision == history.size - 1 and current.is_current
  audit.expect_right(current, history[current.revision])

  audit.expect_listed(
    current,
    items_of<audit.ZonePlan>(reader, "/zones", hall),
    items_of<audit.ListedFan>(reader, "/fans", hall),
  )

  for summary in items_of<audit.Plan>(reader, "/plans", hall) {
    plan = plan_in(reader.get("/halls/{hall}/plans/{summary.revision}"))
    expect summary == audit.Plan { ..copy plan, zones: [] }
    expect plan.is_current == (plan == current) and plan.is_stale != plan.is_current
    audit.expect_right(plan, history[plan.revision])
  }
}
