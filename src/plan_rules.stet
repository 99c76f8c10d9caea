// What the database checks of a hall's current plan before each commit, whichever route, job or
// program wrote it. These are migrations, so to change one, add a step that replaces it, and move
// the old one to src/replaced_rules.stet. All that's here is in force.
//
// The airflow rules have triggers of their own, which run once for each statement. Those of
// server/db_rules run for each row, which about doubles the time that a large hall is locked.
import server/db
import server/db_rules

// The function plan_fault returns the first rule that a hall's plan breaks, or null. A zone's
// `ratings` are those of its working fans. A hall's rows are often newer than the statistics, so
// Postgres is kept from nested loops, which would then take minutes.
pub const plan_fault_with_dead_fans = db.step(
  "plan_fault_with_dead_fans",
  """
    create or replace function plan_fault(text, bigint) returns text language sql stable
    set enable_nestloop = off set enable_seqscan = off set jit = off
    as $$
      with
        zones as (select * from plan_zone where hall = $1 and revision = $2),
        fans as (select * from plan_fan where hall = $1 and revision = $2),
        moved as (
          select zone as name, sum(setting) as settings, count(*) filter (where is_dead) as dead,
            sum(rated_max) filter (where not is_dead) as ratings
          from fans group by zone),
        flows as (
          select zone, neighbour, percent, source.increase, source.headroom, target.shortfall
          from coupling
          join zones source on source.name = coupling.zone
          join zones target on target.name = coupling.neighbour and (target.is_failed or target.is_weak)
          where coupling.hall = $1),
        reaching as (
          select neighbour as name, sum(increase * percent) as hundredths
          from flows group by neighbour)
      select case
        when exists (
          select from zones full join (select * from zone where hall = $1) layout using (name)
          where zones.required is distinct from layout.required)
        then 'zones_are_the_layouts'

        when exists (
          select from fans full join (select * from fan where hall = $1) layout using (zone, name)
          where fans.rated_max is distinct from layout.rated_max)
        then 'ratings_are_the_layouts'

        when exists (
          select from zones left join moved using (name)
          where airflow <> coalesce(settings, 0) or dead_fans <> coalesce(dead, 0) or case
            when is_failed then (airflow, increase, headroom) <> (0, 0, 0)
            when is_weak then (airflow, increase, headroom) <> (coalesce(ratings, 0), 0, 0)
            else (increase, headroom) <> (airflow - required, coalesce(ratings, 0) - airflow) end)
        then 'zone_reports_its_fans'

        when exists (select from zones where is_weak <> (not is_failed and airflow < required))
        then 'weak_zone_lacks_air'

        when exists (
          select from zones left join reaching using (name)
          where delivered * 100 <> coalesce(hundredths, 0))
        then 'delivered_is_exact'

        when exists (select from flows where shortfall > 0 and percent > 0 and headroom > 0)
        then 'no_needless_shortfall'

        when $2 > 0 and not exists (
          select from plan
          where hall = $1 and revision = $2
            and failed_zones = (select count(*) from zones where is_failed)
            and weak_zones = (select count(*) from zones where is_weak)
            and dead_fans = (select count(*) from fans where is_dead)
            and headroom = (select coalesce(sum(headroom), 0) from zones)
            and shortfall = (select coalesce(sum(shortfall), 0) from zones)
            and overcounts = exists (
              select from flows where increase > 0 group by zone having sum(percent) > 100))
        then 'totals_are_exact'
      end
    $$
    """,
)

// A write to a hall's layout or plans puts the hall in hall_to_check, and the commit checks it and
// takes it out. That table's key also makes two such writers take turns. A refusal has the same
// error code as those of db_rules, so it's a 500 that logs the rule, and not the caller's fault.
pub const check_current_plans = db.step(
  "check_current_plans",
  """
    lock table hall in exclusive mode;
    create table hall_to_check (hall text primary key);

    create function check_hall() returns trigger language plpgsql as $$
    declare fault text := (select plan_fault(name, planned_revision) from hall where name = new.hall);
    begin
      if fault is not null then
        raise 'the plan of hall % would break the rule %', new.hall, fault
          using errcode = '23R01', constraint = fault;
      end if;
      delete from hall_to_check where hall = new.hall;
      return null;
    end $$;

    create constraint trigger check_hall after insert on hall_to_check
      deferrable initially deferred for each row execute function check_hall();

    create function note_changed_halls() returns trigger language plpgsql as $$
    begin
      if tg_level = 'ROW' then
        insert into hall_to_check values (new.name) on conflict do nothing;
      else
        insert into hall_to_check select distinct hall from changed on conflict do nothing;
      end if;
      return null;
    end $$;

    create trigger note_published after update of planned_revision on hall
      for each row execute function note_changed_halls();

    do $$
    declare watched text; event text; side text;
    begin
      foreach watched in array array['zone', 'fan', 'coupling', 'plan', 'plan_zone', 'plan_fan'] loop
        for event, side in values ('insert', 'new'), ('update', 'new'), ('update', 'old'), ('delete', 'old') loop
          execute format(
            'create trigger note_%2$s_%3$s after %2$s on %1$I referencing %3$s table as changed
              for each statement execute function note_changed_halls()',
            watched, event, side);
        end loop;
      end loop;
    end $$;

    insert into hall_to_check select name from hall
    """,
)

// Unless a plan says that it's stale, its failed zones are just those that the controller reported.
pub const fresh_plan_has_every_report = db_rules.always(
  "fresh_plan_has_every_report",
  "hall",
  """
    hall.revision > hall.planned_revision or hall.revision = hall.planned_revision and not exists (
      select 1 from plan_zone planned
      where planned.hall = hall.name and planned.revision = hall.planned_revision
        and planned.is_failed <> exists (
          select 1 from failure where failure.hall = hall.name and failure.zone = planned.name))
    """,
)

// A failed zone can't leave its hall's layout, and so can't leave the plan, until it's repaired. A
// new layout deletes every zone, so this asks whether it's back by the commit.
pub const failed_zone_stays = db_rules.on_delete(
  "failed_zone_stays",
  "zone",
  """
    not exists (select 1 from failure where failure.hall = old.hall and failure.zone = old.name)
      or exists (select 1 from zone kept where kept.hall = old.hall and kept.name = old.name)
    """,
)

// A dead fan can't leave its hall's layout, and so can't leave the plan, until it's repaired. And
// unless a plan says that it's stale, its dead fans are just those that the controller reported.
//
// These are checked with plan_fault. A write to dead_fan only calls for that if it could break one,
// so a report, which makes the plan stale, never waits for a rebuild's turn at hall_to_check.
pub const check_dead_fans = db.step(
  "check_dead_fans",
  """
    create function check_dead_fans() returns trigger language plpgsql set jit = off as $$
    declare fault text := (
      with
        reported as (select zone, fan from dead_fan where hall = new.hall),
        planned as (
          select zone, name from plan_fan
          where hall = new.hall and is_dead
            and revision = (select planned_revision from hall where name = new.hall))
      select case
        when exists (table reported except select zone, name from fan where hall = new.hall)
        then 'dead_fan_stays'

        when (select revision = planned_revision from hall where name = new.hall)
          and exists ((table reported except table planned) union all (table planned except table reported))
        then 'fresh_plan_has_every_dead_fan'
      end);
    begin
      if fault is not null then
        raise 'the plan of hall % would break the rule %', new.hall, fault
          using errcode = '23R01', constraint = fault;
      end if;
      return null;
    end $$;

    create constraint trigger check_dead_fans after insert on hall_to_check
      deferrable initially deferred for each row execute function check_dead_fans();

    create function note_changed_dead_fan() returns trigger language plpgsql as $$
    begin
      insert into hall_to_check
        select name from hall
        where name in (old.hall, new.hall) and (revision = planned_revision or tg_op <> 'DELETE'
          and not exists (select from fan where (hall, zone, name) = (new.hall, new.zone, new.fan)))
        on conflict do nothing;
      return null;
    end $$;

    create constraint trigger note_changed after insert or update or delete on dead_fan
      deferrable initially deferred for each row execute function note_changed_dead_fan();

    create trigger note_set_back after update of revision on hall
      for each row when (new.revision < old.revision) execute function note_changed_halls()
    """,
)
