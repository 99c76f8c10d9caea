// The tables, and how accounts are kept.
import server/api_keys_sql
import server/db
import server/db_rules
import server/idempotency_sql
import server/jobs_sql
import server/members
import server/members_sql
import server/session_sql
import ./plan_rules
import ./replaced_rules

pub const accounts = members_sql.Accounts { options: members.Options { token_transport: :bearer } }

pub type Migrations {}

// At startup the server runs any of these that it hasn't run before. To change a table, add a step
// at the end, and never edit one that has run.
pub Migrations is db.Schema {
  steps = [
    db.app_id("4429b6607ff8dec1"),
    idempotency_sql.create_table,
    members_sql.create_table,
    session_sql.create_table,
    db.step("create_hall", "create table hall (name text primary key)"),
    db.step(
      "create_hall_staff",
      """
        create table hall_staff (
          member_id text primary key references st_member on delete cascade,
          hall text not null references hall)
        """,
    ),
    db.step(
      "create_layout",
      """
        create table zone (
          hall text not null references hall,
          name text not null,
          required bigint not null check (required >= 0),
          primary key (hall, name));
        create table fan (
          hall text not null,
          zone text not null,
          name text not null,
          rated_max bigint not null check (rated_max >= 0),
          primary key (hall, zone, name),
          foreign key (hall, zone) references zone);
        create table coupling (
          hall text not null,
          zone text not null,
          neighbour text not null check (neighbour <> zone),
          percent bigint not null check (percent between 0 and 100),
          primary key (hall, zone, neighbour),
          foreign key (hall, zone) references zone,
          foreign key (hall, neighbour) references zone);
        create index coupling_by_neighbour on coupling (hall, neighbour)
        """,
    ),
    // A hall's revision counts the changes that call for a new plan, and a plan has the revision
    // that it was built from. A plan copies what it needs of the layout, and never changes.
    db.step(
      "create_plan",
      """
        alter table hall
          add column revision bigint not null default 0,
          add column planned_revision bigint not null default 0;
        create table plan (
          hall text not null references hall,
          revision bigint not null,
          created_at timestamptz not null default now(),
          failed_zones bigint not null,
          headroom bigint not null,
          shortfall numeric(18, 2) not null,
          overcounts boolean not null,
          primary key (hall, revision));
        create table plan_zone (
          hall text not null,
          revision bigint not null,
          name text not null,
          required bigint not null,
          is_failed boolean not null,
          airflow bigint not null,
          increase bigint not null,
          headroom bigint not null,
          delivered numeric(18, 2) not null,
          shortfall numeric(18, 2) not null,
          primary key (hall, revision, name),
          foreign key (hall, revision) references plan,
          constraint survivor_is_supplied check (is_failed or airflow >= required),
          constraint shortfall_is_exact check (
            shortfall = case when is_failed then greatest(required - delivered, 0) else 0 end));
        create table plan_fan (
          hall text not null,
          revision bigint not null,
          zone text not null,
          name text not null,
          rated_max bigint not null,
          setting bigint not null,
          primary key (hall, revision, zone, name),
          foreign key (hall, revision, zone) references plan_zone,
          constraint within_rating check (setting between 0 and rated_max))
        """,
    ),
    db_rules.on_update(
      "plan_never_goes_back",
      "hall",
      "new.planned_revision >= old.planned_revision",
    ),
    api_keys_sql.create_table,
    jobs_sql.create_calls_table,
    // It has no key to zone, so that only a repair ends a failure, and a new layout never does.
    db.step(
      "create_failure",
      """
        create table failure (
          hall text not null references hall,
          zone text not null,
          primary key (hall, zone))
        """,
    ),
    // Earlier builds keep these rules too, so a deploy can still go back to one.
    replaced_rules.create_plan_fault.ignorable(),
    plan_rules.check_current_plans.ignorable(),
    plan_rules.fresh_plan_has_every_report.ignorable(),
    // Reports are numbered as they arrive, and each zone keeps the highest that it's had. So does
    // each fan, whose row has `zone/fan` for its zone.
    db.step(
      "create_last_report",
      """
        create sequence report_number;
        create table last_report (
          hall text not null references hall,
          zone text not null,
          number bigint not null,
          primary key (hall, zone))
        """,
    ).ignorable(),
    plan_rules.failed_zone_stays,
    // The revision at which a hall's layout was saved, which makes its tag. This isn't ignorable,
    // since an earlier build would replace layouts and leave their tags as they were.
    db.step(
      "add_layout_revision",
      "alter table hall add column layout_revision bigint not null default 0",
    ),
    // The defaults are what earlier plans show.
    db.step(
      "add_plan_dead_fans",
      """
        alter table plan
          add column weak_zones bigint not null default 0,
          add column dead_fans bigint not null default 0
        """,
    ),
    db.step(
      "add_plan_zone_dead_fans",
      """
        alter table plan_zone
          add column is_weak boolean not null default false,
          add column dead_fans bigint not null default 0
        """,
    ),
    db.step(
      "add_plan_fan_is_dead",
      "alter table plan_fan add column is_dead boolean not null default false",
    ),
    // It has no key to fan, since a report would then wait for a layout that's being written.
    db.step(
      "create_dead_fan",
      """
        create table dead_fan (
          hall text not null references hall,
          zone text not null,
          fan text not null,
          primary key (hall, zone, fan))
        """,
    ),
    // No earlier row is weak or dead, so each keeps these two steps' rules. With `not valid`, the
    // plans aren't locked while they're all read to find that out.
    db.step(
      "allow_weak_zones",
      """
        alter table plan_zone
          drop constraint survivor_is_supplied,
          add constraint survivor_is_supplied check (
            is_failed or is_weak or airflow >= required) not valid,
          drop constraint shortfall_is_exact,
          add constraint shortfall_is_exact check (shortfall = case
            when is_failed then greatest(required - delivered, 0)
            when is_weak then greatest(required - airflow - delivered, 0)
            else 0 end) not valid
        """,
    ),
    db.step(
      "dead_fan_is_off",
      "alter table plan_fan add constraint dead_fan_is_off check (not is_dead or setting = 0) not valid",
    ),
    plan_rules.plan_fault_with_dead_fans,
    plan_rules.check_dead_fans,
  ]
}
