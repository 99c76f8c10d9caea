// The building controller reports failures and repairs, and a job rebuilds the hall's plan.
import error
import server/db { Tx }
import server/http { Accepted, Request }
import server/jobs
import server/jobs_sql
import server/repeats
import server/row
import server/slots
import server/verbs { Verbs }
import ./access { Controller, LockedHall }
import ./connections
import ./name { Name }
import ./publishing { Revision }
import ./strict { Inputs }

pub fn add_routes(edit router: http.Router<Text>) {
  router.with(access.controller_only, group => {
    group.write("POST /halls/:hall/zones/:zone/failure", report_failure)
    group.write("POST /halls/:hall/zones/:zone/repair", report_repair)
    group.write("POST /halls/:hall/zones/:zone/fans/:fan/failure", report_fan_failure)
    group.write("POST /halls/:hall/zones/:zone/fans/:fan/repair", report_fan_repair)
  })

  router.background(run_rebuilds)
}

// A route refuses any query parameter, and a write any body, that isn't listed here.
pub const inputs: List<Inputs> = []

type Event = failure | repair

// With no fan, it's about the whole zone.
data Report { hall: Name, zone: Name, fan: Name? = none, event: Event }

// What it's about, as `zone` or `zone/fan`. No name has a slash, so the two can't be confused.
fn Report.subject(self) -> Text {
  if @fan is some(fan) { "{@zone}/{fan}" } else { @zone }
}

fn report_failure(
  controller: Controller,
  request: Request,
  hall: Name,
  zone: Name,
) -> Accepted<Revision> {
  receive(controller, request, Report { hall, zone, event: :failure })
}

fn report_repair(
  controller: Controller,
  request: Request,
  hall: Name,
  zone: Name,
) -> Accepted<Revision> {
  receive(controller, request, Report { hall, zone, event: :repair })
}

fn report_fan_failure(
  controller: Controller,
  request: Request,
  hall: Name,
  zone: Name,
  fan: Name,
) -> Accepted<Revision> {
  receive(controller, request, Report { hall, zone, fan, event: :failure })
}

fn report_fan_repair(
  controller: Controller,
  request: Request,
  hall: Name,
  zone: Name,
  fan: Name,
) -> Accepted<Revision> {
  receive(controller, request, Report { hall, zone, fan, event: :repair })
}

fn receive(controller: Controller, request: Request, report: Report) -> Accepted<Revision> {
  key = idempotency_key(request)
  number = next_number()

  // A hall's reports queue here, in order. If they all waited for its lock, each would hold a
  // connection, and Postgres would wake them in any order.
  queue = "reports of {report.hall}"
  outcome = slots.run_when_free(queue, () => connections.reports_per_hall, 25s, () => {
    db.transaction(tx => tx.once(key, same => save(controller, edit same, report, number)))
  }) else fail error.unavailable("a hall's reports have waited too long")

  match outcome {
    :first(revision) | :repeat(revision) => Accepted(revision)
    :different =>
      fail error.conflict("this key was already used for a different request", code: "key_reused")
    :running => fail repeats.still_running()
  }
}

// Every copy of the server draws from one sequence, before a report waits for anything.
fn next_number() -> Int {
  row.required(db.beside_the_request(() => db.execute_one<Int>("select nextval('report_number')")))
}

// The library would give each API key its own idempotency keys. These are the controller's, so a
// retry is known for one even if its API key has been replaced.
fn idempotency_key(request: Request) -> repeats.Key? {
  sent = try request.header("idempotency-key")
  if sent.is_empty() {
    fail error.bad_request("an idempotency-key can't be empty", code: "odd_key")
  }

  repeats.key(request, whose: Text("controller"), text: sent, compared: "")
}

fn save(controller: Controller, edit tx: Tx, report: Report, number: Int) -> Revision {
  locked = access.lock_for_controller(controller, edit tx, report.hall)
  is_news = mark_as_last(edit tx, locked, report.subject(), number)
    and match (report.event, report.fan) {
      (:failure, none) => add_failure(edit tx, locked, report.zone)
      (:repair, none) => remove_failure(edit tx, locked, report.zone)
      (:failure, some(fan)) => add_dead_fan(edit tx, locked, report.zone, fan)
      (:repair, some(fan)) => remove_dead_fan(edit tx, locked, report.zone, fan)
    }

  acknowledge(edit tx, locked, is_news)
}

// Returns false if a later report on the subject got here first, as it can from another copy.
//
// The table has a row for each subject. Its column is called `zone` because it's older than fans'
// reports, and renaming it would break the copies that are still running during a deploy.
fn mark_as_last(edit tx: Tx, locked: LockedHall, subject: Str, number: Int) -> Bool {
  // A number that's ahead of the sequence isn't a later report's. The sequence has been set back.
  later = tx.one<Int>("""
    select number from (select zone as subject, number from {locked.last_reports()}) latest
    where subject = {subject} and number > {number} and number <= (select last_value from report_number)
    """)
  if later is not none { return false }

  tx.execute("""
    insert into {locked.last_reports()} (hall, zone, number) values ({locked.hall.name}, {subject}, {number})
    on conflict (hall, zone) do update set number = excluded.number
    """)
  true
}

// Returns whether the zone was working.
fn add_failure(edit tx: Tx, locked: LockedHall, zone: Str) -> Bool {
  check_zone_exists(edit tx, locked, zone)
  added = tx.execute_and_count(
    "insert into {locked.failures()} (hall, zone) values ({locked.hall.name}, {zone}) on conflict do nothing"
  )
  added > 0
}

// Returns whether the zone had failed. If so, it can be repaired even once it's out of the layout.
fn remove_failure(edit tx: Tx, locked: LockedHall, zone: Str) -> Bool {
  removed = tx.execute_and_count("delete from {locked.failures()} where zone = {zone}")
  if removed == 0 { check_zone_exists(edit tx, locked, zone) }
  removed > 0
}

fn check_zone_exists(edit tx: Tx, locked: LockedHall, zone: Str) {
  _ = error.found(tx.one<Text>("select name from {locked.hall.zones()} where name = {zone}"))
}

// Returns whether the fan was working.
fn add_dead_fan(edit tx: Tx, locked: LockedHall, zone: Str, fan: Str) -> Bool {
  check_fan_exists(edit tx, locked, zone, fan)
  added = tx.execute_and_count("""
    insert into {locked.dead_fans()} (hall, zone, fan) values ({locked.hall.name}, {zone}, {fan})
    on conflict do nothing
    """)
  added > 0
}

// Returns whether the fan was dead.
fn remove_dead_fan(edit tx: Tx, locked: LockedHall, zone: Str, fan: Str) -> Bool {
  check_fan_exists(edit tx, locked, zone, fan)
  tx.execute_and_count("delete from {locked.dead_fans()} where zone = {zone} and fan = {fan}") > 0
}

fn check_fan_exists(edit tx: Tx, locked: LockedHall, zone: Str, fan: Str) {
  _ = error.found(
    tx.one<Text>("select name from {locked.hall.fans()} where zone = {zone} and name = {fan}")
  )
}

// The job is saved with the report, so neither can be lost without the other.
fn acknowledge(edit tx: Tx, locked: LockedHall, is_news: Bool) -> Revision {
  claim if succeeds and is_news {
    any jobs_sql.Queue.add<Rebuilds, Text>(_, _, owner, _, _, _) returned _ {
      owner == locked.hall.name
    }
  }

  claim before publishing.next_revision(_, changed) {
    is_news and changed.hall.name == locked.hall.name
  }

  if not is_news { return publishing.latest_revision(edit tx, locked) }
  Rebuilds {}.add(edit tx, locked.hall.name, "")
  publishing.next_revision(edit tx, locked)
}

// A job's owner is its hall. It holds nothing else, since it plans the hall as it is by then. So a
// burst of reports needs few plans, and a job that's late or repeated does no harm.
type Rebuilds {}
Rebuilds is jobs_sql.Queue<Text> { name = "rebuilds" }

fn run_rebuilds() {
  // A hall is overheating while its job waits, so it's retried quickly and never given up.
  options = jobs.Options {
    waits: [1s, 2s, 5s],
    give_up: :not_ever,
    max_concurrent: connections.rebuilds,
    max_concurrent_per_owner: connections.rebuilds_per_hall,
  }

  Rebuilds {}.run_calls(:exact, rebuild, options)
}

fn rebuild(hall: Text, _job: jobs.Job<Text>) {
  db.transaction(tx => publishing.bring_up_to_date(edit tx, access.lock_for_job(edit tx, hall)))
}
