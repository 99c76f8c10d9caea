// Migrations whose rules are no longer in force. They stay because a step that has run can't be
// edited or removed. Today's rules are in src/plan_rules.stet.
import server/db

// This knew nothing of dead fans or weak zones. `plan_fault_with_dead_fans` replaces it.
pub const create_plan_fault = db.step(
  "create_plan_fault",
  """
    create function plan_fault(text, bigint) returns text language sql stable
    set enable_nestloop = off set enable_seqscan = off set jit = off
    as $$
      with
        zones as (select * from plan_zone where hall = $1 and revision = $2),
        fans as (select * from plan_fan where hall = $1 and revision = $2),
        moved as (
          select zone as name, sum(setting) as settings, sum(rated_max) as ratings
          from fans group by zone),
        flows as (
          select zone, neighbour, percent, source.increase, source.headroom, target.shortfall
          from coupling
          join zones source on source.name = coupling.zone
          join zones target on target.name = coupling.neighbour and target.is_failed
          where coupling.hall = $1),
        reaching as (
          select neighbour as name, sum(increase * percent) as hundredths
          from flows group by neighbour)
      select case
        when exists (
          select from zones full join (select * from zone where hall = $1) layout using (name)
          where zones.required is distinct from layout.required)
        then 'zones_are_the_layouts'

        when exists (
          select from fans full join (select * from fan where hall = $1) layout using (zone, name)
          where fans.rated_max is distinct from layout.rated_max)
        then 'ratings_are_the_layouts'

        when exists (
          select from zones left join moved using (name)
          where airflow <> coalesce(settings, 0) or case
            when is_failed then (airflow, increase, headroom) <> (0, 0, 0)
            else (increase, headroom) <> (airflow - required, coalesce(ratings, 0) - airflow) end)
        then 'zone_reports_its_fans'

        when exists (
          select from zones left join reaching using (name)
          where delivered * 100 <> coalesce(hundredths, 0))
        then 'delivered_is_exact'

        when exists (select from flows where shortfall > 0 and percent > 0 and headroom > 0)
        then 'no_needless_shortfall'

        when $2 > 0 and not exists (
          select from plan
          where hall = $1 and revision = $2
            and failed_zones = (select count(*) from zones where is_failed)
            and headroom = (select coalesce(sum(headroom), 0) from zones)
            and shortfall = (select coalesce(sum(shortfall), 0) from zones)
            and overcounts = exists (
              select from flows where increase > 0 group by zone having sum(percent) > 100))
        then 'totals_are_exact'
      end
    $$
    """,
)
