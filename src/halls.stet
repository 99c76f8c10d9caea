// The building's halls and their layouts, which engineers keep.
import error
import json { Json }
import sql { Row }
import server/db { Page, Tx }
import server/http { Request }
import server/owned
import server/verbs { Verbs }
import ./access { Engineer, LockedHall, Viewer }
import ./layout { Layout, Problem }
import ./layout_rows
import ./layout_tags { Tagged }
import ./name { Name }
import ./publishing { Revision }

pub fn add_routes(edit router: http.Router<Text>) {
  router.change("POST /halls", add_hall)
  router.query("GET /halls", list_halls)

  // The largest layout that the quotas allow is about 6 MB.
  router.with(http.Options { max_body: 16 << 20, cpu: 5s }, group => {
    group.change("PUT /halls/:hall/layout", replace_layout)
    group.query("GET /halls/:hall/layout", show_layout)
  })
}

data Hall is Json, Row { name: Text, revision: Int, planned_revision: Int }

fn list_halls(viewer: Viewer, edit tx: Tx, paging: owned.Wanted<100>) -> Page<Hall> {
  tx.page<Hall>(viewer.halls(), "name", paging.page())
}

data NewHall is Json { name: Name }

fn add_hall(engineer: Engineer, edit tx: Tx, new: NewHall) -> http.Response {
  added = tx.execute_and_count(
    "insert into {access.all_halls(engineer)} (name) values ({new.name}) on conflict do nothing"
  )
  if added == 0 {
    fail error.conflict("there's already a hall with that name", code: "taken")
  }

  http.empty(201)
}

fn show_layout(viewer: Viewer, edit tx: Tx, hall: Name) -> Tagged<Layout> {
  found = viewer.hall(edit tx, hall)
  Tagged { body: layout_rows.load(edit tx, found), tag: layout_tags.current(edit tx, found) }
}

// The new plan is published in the same transaction. Otherwise the old one could briefly set a fan
// above a rating that has just been lowered.
fn replace_layout(
  engineer: Engineer,
  edit tx: Tx,
  request: Request,
  hall: Name,
  new: Layout,
) -> Tagged<Revision> {
  claim if succeeds {
    after publishing.next_revision(_, changed) returned _ {
      any publishing.bring_up_to_date(_, planned) returned _ {
        planned.hall.name == changed.hall.name
      }
    }
  }

  if new.problem() is some(problem) { fail refusal(problem) }
  locked = access.lock_for_engineer(engineer, edit tx, hall)
  layout_tags.check_if_match(edit tx, locked, request)
  dropped = layout_rows.left_out_of(edit tx, locked, new)
  layout_rows.replace(edit tx, locked, new)

  // A failure is either saved before this lock is taken, or sees the new layout after the commit.
  locked_hall = locked.lock_hall(edit tx)
  check_none_failed(edit tx, locked_hall, dropped)
  check_dead_fans_kept(edit tx, locked_hall)
  revision = publishing.next_revision(edit tx, locked_hall)
  publishing.bring_up_to_date(edit tx, locked)
  Tagged { body: revision, tag: layout_tags.renew(edit tx, locked_hall) }
}

fn check_none_failed(edit tx: Tx, locked: LockedHall, zones: [Text]) {
  first = tx.one<Text>(
    "select zone from {locked.failures()} where zone = any({zones}) order by zone limit 1"
  ) else return

  reason: error.Sentence = "this zone has failed, and has to stay in the layout until it's repaired"
  fail error.with_field(error.conflict(reason, code: "zone_failed"), first)
}

data DeadFan is Row { zone: Text, fan: Text }

// Call this once the new layout is written. It has `except` and not a join, which Postgres might
// run as nested loops, since it has no statistics on those rows yet.
fn check_dead_fans_kept(edit tx: Tx, locked: LockedHall) {
  first = tx.one<DeadFan>("""
    select zone, fan from {locked.dead_fans()} except select zone, name from {locked.hall.fans()}
    order by zone, fan limit 1
    """)
    else return

  reason: error.Sentence = "this fan is dead, and has to stay in its zone until it's repaired"
  fail error.with_field(error.conflict(reason, code: "fan_failed"), "{first.zone}/{first.fan}")
}

fn refusal(problem: Problem) -> error.Error {
  (reason, field): (error.Sentence, Text) = match problem {
    :repeated_zone(zone) => ("two zones have this name", "zones[{zone}].name")
    :repeated_fan(zone, fan) =>
      ("two of a zone's fans have this name", "zones[{zone}].fans[{fan}].name")
    :reaches_itself(zone) => ("a zone can't be its own neighbour", "zones[{zone}].reaches")
    :unknown_neighbour(zone) => ("a neighbour isn't in the layout", "zones[{zone}].reaches")
  }

  error.with_field(error.bad_request(reason), field)
}
