// Who is calling, and which rows they may reach. A statement takes each table from one of these
// functions, so a handler can't forget whose rows they are.

import error
import json { Json }
import sql { Row }
import server/api_keys_sql
import server/auth
import server/db { Tx }
import server/http
import server/members_sql
import server/tables
import server/verbs
import ./database

// ## Callers

// In order of rank, since the library knows a role by its number.
pub type Role = hall_staff | engineer | admin
pub Role is Json

// An engineer or an admin.
pub type Engineer = verbs.HasRole<Text, 1>

pub type Admin = http.Staff<Text>

// Someone who may read one hall, or all of them.
pub check Viewer { scope: Scope }
type Scope = every_hall | one_hall(Text)

pub Viewer is verbs.Caller<Text> {
  checks = ["hall"]
  fn admit(take by: http.SignedIn<Text>, _given: (), edit tx: Tx) -> Viewer {
    if by.role >= Int(Role.engineer) or is_controller(by) { return Viewer { scope: :every_hall } }
    hall = tx.one<Text>("select hall from {HallStaff.rows()} where member_id = {by.id}")
      else fail error.forbidden()
    Viewer { scope: :one_hall(hall) }
  }
}

// Every API key is the building controller's. The library refuses one on any route that doesn't
// list its kind, which is "device".
fn is_controller(caller: http.SignedIn<Text>) -> Bool {
  api_keys_sql.caller_key_id(caller) is not none
}

pub check Controller { by: http.SignedIn<Text> }

pub Controller is verbs.Caller<Text> {
  checks = ["controller"]
  fn admit(take by: http.SignedIn<Text>, _given: (), edit _tx: verbs.NoDatabase) -> Controller {
    if not is_controller(by) { fail error.forbidden() }
    Controller { by }
  }
}

pub const controller_only = http.Options { caller_kinds: ["device"] }
pub const people_and_controller = http.Options { caller_kinds: ["_", "device"] }

pub fn sign_in(request: http.SignInRequest) -> auth.SignIn<Text> {
  person = members_sql.identify_caller(request, database.accounts)
  if person is not :unknown { return person }
  api_keys_sql.by_api_key(request.bearer(), members_sql.account_of)
}

// ## Tables

pub type Halls {}
Halls is tables.Shared { name = "hall" }

pub type HallStaff {}
HallStaff is tables.Shared { name = "hall_staff" }

pub type Zones {}
Zones is tables.Shared { name = "zone" }

pub type Fans {}
Fans is tables.Shared { name = "fan" }

pub type Couplings {}
Couplings is tables.Shared { name = "coupling" }

pub type Failures {}
Failures is tables.Shared { name = "failure" }

pub type DeadFans {}
DeadFans is tables.Shared { name = "dead_fan" }

// Its `zone` column has a report's subject, which for a fan is `zone/fan`.
pub type LastReports {}
LastReports is tables.Shared { name = "last_report" }

pub type Plans {}
Plans is tables.Shared { name = "plan" }

pub type PlanZones {}
PlanZones is tables.Shared { name = "plan_zone" }

pub type PlanFans {}
PlanFans is tables.Shared { name = "plan_fan" }

pub fn all_halls(_engineer: Engineer) -> sql.Writable<Halls, sql.Everyone> { Halls.rows() }

pub fn hall_staff(_admin: Admin) -> sql.Writable<HallStaff, sql.Everyone> { HallStaff.rows() }

pub fn hall_exists(_admin: Admin, edit tx: Tx, name: Str) -> Bool {
  tx.one<Text>("select name from {Halls.rows()} where name = {name}") is not none
}

pub fn Viewer.halls(self) -> sql.Rows<Halls> {
  match @scope {
    :every_hall => Halls.rows().read_only()
    :one_hall(hall) => Halls.rows().where("name = {hall}").read_only()
  }
}

pub fn Viewer.plans(self) -> sql.Rows<Plans> { @narrow(Plans.rows()) }
pub fn Viewer.plan_zones(self) -> sql.Rows<PlanZones> { @narrow(PlanZones.rows()) }
pub fn Viewer.plan_fans(self) -> sql.Rows<PlanFans> { @narrow(PlanFans.rows()) }

fn Viewer.narrow<T: sql.Named>(self, take rows: sql.Writable<T, sql.Everyone>) -> sql.Rows<T> {
  match @scope {
    :every_hall => rows.read_only()
    :one_hall(hall) => rows.where("hall = {hall}").read_only()
  }
}

// ## Reading one hall

// A hall that the caller may read.
pub check Hall { pub readonly name: Text }

// Another hall gets 404, as if it didn't exist.
pub fn Viewer.hall(self, edit tx: Tx, name: Str) -> Hall {
  Hall { name: error.found(tx.one<Text>("select name from {@halls()} where name = {name}")) }
}

pub fn Hall.row(self) -> sql.Rows<Halls> { Halls.rows().where("name = {@name}").read_only() }
pub fn Hall.zones(self) -> sql.Rows<Zones> { Zones.rows().where("hall = {@name}").read_only() }
pub fn Hall.fans(self) -> sql.Rows<Fans> { Fans.rows().where("hall = {@name}").read_only() }

pub fn Hall.couplings(self) -> sql.Rows<Couplings> {
  Couplings.rows().where("hall = {@name}").read_only()
}

// ## Changing one hall
// Transactions are read committed, and a hall's rows can only be written through one of its two
// locks. Layouts and plans are slow to write, so they have their own, which a report never takes.

// The lock on a hall's reports and its count of revisions.
pub check LockedHall { pub readonly hall: Hall }

fn lock(edit tx: Tx, name: Str) -> LockedHall {
  claim if succeeds { result.hall.name == name }

  _ = error.found(
    tx.one<Text>("select name from {Halls.rows()} where name = {name} for no key update")
  )
  LockedHall { hall: Hall { name } }
}

pub fn lock_for_controller(controller: Controller, edit tx: Tx, name: Str) -> LockedHall {
  // This holds the key too, so that nothing is saved with it once it's been revoked.
  _ = api_keys_sql.lock_device(edit tx, controller.by)
  lock(edit tx, name)
}

pub fn LockedHall.failures(self) -> sql.Writable<Failures, sql.Everyone> {
  Failures.rows().restrict_to("hall = {@hall.name}")
}

pub fn LockedHall.dead_fans(self) -> sql.Writable<DeadFans, sql.Everyone> {
  DeadFans.rows().restrict_to("hall = {@hall.name}")
}

pub fn LockedHall.last_reports(self) -> sql.Writable<LastReports, sql.Everyone> {
  LastReports.rows().restrict_to("hall = {@hall.name}")
}

pub fn LockedHall.row(self) -> sql.Writable<Halls, sql.Everyone> {
  Halls.rows().restrict_to("name = {@hall.name}")
}

// The lock on a hall's layout and plans. Reports can still be saved while it's held.
pub check LockedPlans { pub readonly hall: Hall }

fn lock_plans(edit tx: Tx, name: Str) -> LockedPlans {
  tx.execute(
    "select pg_advisory_xact_lock(hashtextextended(current_schema() || ' plans ' || {name}, 0))"
  )
  found = tx.one<Text>("select name from {Halls.rows()} where name = {name}")
  LockedPlans { hall: Hall { name: error.found(found) } }
}

pub fn lock_for_engineer(_engineer: Engineer, edit tx: Tx, name: Str) -> LockedPlans {
  lock_plans(edit tx, name)
}

// This has no caller to check, so package.stet lets only reports.stet use it.
pub fn lock_for_job(edit tx: Tx, name: Str) -> LockedPlans { lock_plans(edit tx, name) }

// Reports wait from here until the commit, so call this as late as possible.
pub fn LockedPlans.lock_hall(self, edit tx: Tx) -> LockedHall {
  claim if succeeds { result.hall.name == @hall.name }

  lock(edit tx, @hall.name)
}

pub fn LockedPlans.failures(self) -> sql.Rows<Failures> {
  Failures.rows().where("hall = {@hall.name}").read_only()
}

pub fn LockedPlans.dead_fans(self) -> sql.Rows<DeadFans> {
  DeadFans.rows().where("hall = {@hall.name}").read_only()
}

pub fn LockedPlans.zones(self) -> sql.Writable<Zones, sql.Everyone> {
  Zones.rows().restrict_to("hall = {@hall.name}")
}

pub fn LockedPlans.fans(self) -> sql.Writable<Fans, sql.Everyone> {
  Fans.rows().restrict_to("hall = {@hall.name}")
}

pub fn LockedPlans.couplings(self) -> sql.Writable<Couplings, sql.Everyone> {
  Couplings.rows().restrict_to("hall = {@hall.name}")
}

pub fn LockedPlans.plans(self) -> sql.Writable<Plans, sql.Everyone> {
  Plans.rows().restrict_to("hall = {@hall.name}")
}

pub fn LockedPlans.plan_zones(self) -> sql.Writable<PlanZones, sql.Everyone> {
  PlanZones.rows().restrict_to("hall = {@hall.name}")
}

pub fn LockedPlans.plan_fans(self) -> sql.Writable<PlanFans, sql.Everyone> {
  PlanFans.rows().restrict_to("hall = {@hall.name}")
}
