// The building controller reports failures and repairs, and a job rebuilds the hall's plan.
import error
import server/db { Tx }
import server/http { Accepted }
import server/jobs
import server/jobs_sql
import server/verbs { Verbs }
import ./access { Controller, LockedHall }
import ./name { Name }
import ./publishing { Revision }

pub fn add_routes(edit router: http.Router<Text>) {
  router.with(access.controller_only, group => {
    group.change("POST /halls/:hall/zones/:zone/failure", report_failure)
    group.change("POST /halls/:hall/zones/:zone/repair", report_repair)
  })

  router.background(run_rebuilds)
}

fn report_failure(
  controller: Controller,
  edit tx: Tx,
  hall: Name,
  zone: Name,
) -> Accepted<Revision> {
  locked = access.lock_for_controller(controller, edit tx, hall)
  check_zone_exists(edit tx, locked, zone)
  added = tx.execute_and_count(
    "insert into {locked.failures()} (hall, zone) values ({hall}, {zone}) on conflict do nothing"
  )
  acknowledge(edit tx, locked, is_news: added > 0)
}

// A zone that failed and was then taken out of the layout can still be repaired.
fn report_repair(
  controller: Controller,
  edit tx: Tx,
  hall: Name,
  zone: Name,
) -> Accepted<Revision> {
  locked = access.lock_for_controller(controller, edit tx, hall)
  removed = tx.execute_and_count("delete from {locked.failures()} where zone = {zone}")
  if removed == 0 { check_zone_exists(edit tx, locked, zone) }
  acknowledge(edit tx, locked, is_news: removed > 0)
}

fn check_zone_exists(edit tx: Tx, locked: LockedHall, zone: Str) {
  _ = error.found(tx.one<Text>("select name from {locked.hall.zones()} where name = {zone}"))
}

// The job is saved with the report, so neither can be lost without the other.
fn acknowledge(edit tx: Tx, locked: LockedHall, is_news: Bool) -> Accepted<Revision> {
  claim if succeeds and is_news {
    any jobs_sql.Queue.add<Rebuilds, Text>(_, _, owner, _, _, _) returned _ {
      owner == locked.hall.name
    }
  }

  claim before publishing.next_revision(_, changed) {
    is_news and changed.hall.name == locked.hall.name
  }

  if not is_news { return Accepted(publishing.latest_revision(edit tx, locked)) }
  Rebuilds {}.add(edit tx, locked.hall.name, "")
  Accepted(publishing.next_revision(edit tx, locked))
}

// A job's owner is its hall. It holds nothing else, since it plans the hall as it is by then. So a
// burst of reports needs few plans, and a job that's late or repeated does no harm.
type Rebuilds {}
Rebuilds is jobs_sql.Queue<Text> { name = "rebuilds" }

fn run_rebuilds() {
  // A hall is overheating while its job waits, so it's retried quickly and never given up.
  options = jobs.Options {
    waits: [1s, 2s, 5s],
    give_up: :not_ever,
    max_concurrent: 4,
    max_concurrent_per_owner: 1,
  }

  Rebuilds {}.run_calls(:exact, rebuild, options)
}

fn rebuild(hall: Text, _job: jobs.Job<Text>) {
  db.transaction(tx => publishing.bring_up_to_date(edit tx, access.lock_for_job(edit tx, hall)))
}
