// The building's halls and their layouts, which engineers keep.
import error
import json { Json }
import sql { Row }
import server/db { Page, Tx }
import server/http { Request, SignedIn }
import server/owned
import server/repeats
import server/slots
import server/verbs { Caller, Verbs }
import ./access { Engineer, LockedHall, Viewer }
import ./layout { Layout, Problem }
import ./layout_rows
import ./layout_tags { Tagged }
import ./name { Name }
import ./publishing { Revision }

pub fn add_routes(edit router: http.Router<Text>) {
  router.change("POST /halls", add_hall)
  router.query("GET /halls", list_halls)

  // The largest layout that the quotas allow is about 6 MB.
  router.with(http.Options { max_body: 16 << 20, cpu: 5s }, group => {
    // However long a save has waited, it has the usual 30 s once it begins.
    group.with(http.Options { time_limit: max_wait + 30s }, saves => {
      saves.writes(save_route, save_in_turn)
    })

    group.query("GET /halls/:hall/layout", show_layout)
  })
}

data Hall is Json, Row { name: Text, revision: Int, planned_revision: Int }

fn list_halls(viewer: Viewer, edit tx: Tx, paging: owned.Wanted<100>) -> Page<Hall> {
  tx.page<Hall>(viewer.halls(), "name", paging.page())
}

data NewHall is Json { name: Name }

fn add_hall(engineer: Engineer, edit tx: Tx, new: NewHall) -> http.Response {
  added = tx.execute_and_count(
    "insert into {access.all_halls(engineer)} (name) values ({new.name}) on conflict do nothing"
  )
  if added == 0 {
    fail error.conflict("there's already a hall with that name", code: "taken")
  }

  http.empty(201)
}

fn show_layout(viewer: Viewer, edit tx: Tx, hall: Name) -> Tagged<Layout> {
  found = viewer.hall(edit tx, hall)
  Tagged { body: layout_rows.load(edit tx, found), tag: layout_tags.current(edit tx, found) }
}

// This route is put together by hand, since `change` would take a connection before it waited.
data Save { hall: Name, new: Layout }

const save_route = http.plan<http.Writes, Text, SignedIn<Text>>(
  "PUT /halls/:hall/layout",
  Engineer.checks,
  http.taken_by<Save>,
  role: Engineer.role,
)

// How long a save may wait for its turn.
const max_wait = 25s

// A save holds a connection, and can keep its hall's report and rebuild waiting with two more. Two
// saves and a clearing still leave connections, and one of the four rebuilds, for other halls.
fn save_in_turn(call: http.Call<SignedIn<Text>>) -> http.Response {
  deadline = Clock.monotonic() + max_wait

  // A hall's saves queue first, so that one busy hall takes only one of the two turns.
  slots.run_when_free("saves of {call.sent().param("hall")}", () => 1, max_wait, () => {
    slots.run_when_free("saves", () => 2, deadline - Clock.monotonic(), () => save_once(call))
      else fail error.unavailable("too many layouts are being saved")
  }) else fail error.unavailable("too many of a hall's layouts are being saved")
}

// This is the transaction that `change` runs, so a repeat gets the first reply.
fn save_once(call: http.Call<SignedIn<Text>>) -> http.Response {
  verbs.change_once<http.Router<Text>, Engineer, Save, Tagged<Revision>, error.Error>(
    call,
    repeats.key_sent(call),
    :optional,
    (engineer, tx) => {
      Save { hall, new } = call.inputs<Save>()
      replace_layout(engineer, edit tx, call.request, hall, new)
    },
  )
}

// The new plan is published in the same transaction. Otherwise the old one could briefly set a fan
// above a rating that has just been lowered.
fn replace_layout(
  engineer: Engineer,
  edit tx: Tx,
  request: Request,
  hall: Name,
  new: Layout,
) -> Tagged<Revision> {
  claim if succeeds {
    after publishing.next_revision(_, changed) returned _ {
      any publishing.bring_up_to_date(_, planned) returned _ {
        planned.hall.name == changed.hall.name
      }
    }
  }

  if new.problem() is some(problem) { fail refusal(problem) }
  locked = access.lock_for_engineer(engineer, edit tx, hall)
  layout_tags.check_if_match(edit tx, locked, request)
  dropped = layout_rows.left_out_of(edit tx, locked, new)
  layout_rows.replace(edit tx, locked, new)

  // A failure is either saved before this lock is taken, or sees the new layout after the commit.
  locked_hall = locked.lock_hall(edit tx)
  check_none_failed(edit tx, locked_hall, dropped)
  check_dead_fans_kept(edit tx, locked_hall)
  revision = publishing.next_revision(edit tx, locked_hall)
  publishing.bring_up_to_date(edit tx, locked)
  Tagged { body: revision, tag: layout_tags.renew(edit tx, locked_hall) }
}

fn check_none_failed(edit tx: Tx, locked: LockedHall, zones: [Text]) {
  first = tx.one<Text>(
    "select zone from {locked.failures()} where zone = any({zones}) order by zone limit 1"
  ) else return

  reason: error.Sentence = "this zone has failed, and has to stay in the layout until it's repaired"
  fail error.with_field(error.conflict(reason, code: "zone_failed"), first)
}

data DeadFan is Row { zone: Text, fan: Text }

// Call this once the new layout is written. It has `except` and not a join, which Postgres might
// run as nested loops, since it has no statistics on those rows yet.
fn check_dead_fans_kept(edit tx: Tx, locked: LockedHall) {
  first = tx.one<DeadFan>("""
    select zone, fan from {locked.dead_fans()} except select zone, name from {locked.hall.fans()}
    order by zone, fan limit 1
    """)
    else return

  reason: error.Sentence = "this fan is dead, and has to stay in its zone until it's repaired"
  fail error.with_field(error.conflict(reason, code: "fan_failed"), "{first.zone}/{first.fan}")
}

fn refusal(problem: Problem) -> error.Error {
  (reason, field): (error.Sentence, Text) = match problem {
    :repeated_zone(zone) => ("two zones have this name", "zones[{zone}].name")
    :repeated_fan(zone, fan) =>
      ("two of a zone's fans have this name", "zones[{zone}].fans[{fan}].name")
    :reaches_itself(zone) => ("a zone can't be its own neighbour", "zones[{zone}].reaches")
    :unknown_neighbour(zone) => ("a neighbour isn't in the layout", "zones[{zone}].reaches")
  }

  error.with_field(error.bad_request(reason), field)
}
