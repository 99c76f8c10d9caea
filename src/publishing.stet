// Builds a hall's plan from its stored layout and failures, and publishes it.
import json { Json }
import sql { Row }
import server/db { Tx }
import server/row
import ./access { LockedHall, LockedPlans }
import ./faults { Faults }
import ./hall_plan { HallPlan, Totals }
import ./layout_rows
import ./planner { FanPlan, ZonePlan }

// A change is in every plan whose revision is at least this.
pub data Revision { revision: Int }
pub Revision is Json { is_saved = true }
pub Revision is Row

pub fn latest_revision(edit tx: Tx, locked: LockedHall) -> Revision {
  row.required(tx.one<Revision>("select revision from {locked.row()}"))
}

// Records a change that calls for a new plan.
pub fn next_revision(edit tx: Tx, locked: LockedHall) -> Revision {
  row.required(
    tx.execute_one<Revision>(
      "update {locked.row()} set revision = revision + 1 where true returning revision"
    )
  )
}

data Unplanned is Row { revision: Int, failed: List<Text>, dead: json.AsText<Map<Text, Set<Text>>> }

// Does nothing if the published plan already has every change.
pub fn bring_up_to_date(edit tx: Tx, locked: LockedPlans) {
  // This is one statement, so that no report can come between the revision and its failures.
  Unplanned { revision, failed, dead } = tx.one<Unplanned>("""
    select revision, array(select zone from {locked.failures()}) as failed,
      coalesce((
        select json_object_agg(zone, fans)
        from (select zone, json_agg(fan) as fans from {locked.dead_fans()} group by zone) by_zone
      ), json_build_object()) as dead
    from {locked.hall.row()} where revision > planned_revision
    """)
    else return

  layout = layout_rows.load(edit tx, locked.hall)
  faults = Faults { failed: Set.of(failed), dead: dead.value }
  save(edit tx, locked, revision, hall_plan.build(layout, faults))
  hall = locked.lock_hall(edit tx)
  tx.must_change("update {hall.row()} set planned_revision = {revision} where true")
}

data PlanRow is Row { hall: Text, revision: Int, created_at: Moment, totals: Totals }
data ZoneRow is Row { hall: Text, revision: Int, plan: ZonePlan }
data FanRow is Row { hall: Text, revision: Int, zone: Text, plan: FanPlan }

fn save(edit tx: Tx, locked: LockedPlans, revision: Int, built: HallPlan) {
  hall = locked.hall.name
  zones = built.zones.map(plan => ZoneRow { hall, revision, plan })
  fans = built.zones.flat_map(zone => zone.fans.map(plan => FanRow {
    hall,
    revision,
    zone: zone.name,
    plan,
  }))

  created_at = next_date(edit tx, locked)
  tx.insert(locked.plans(), PlanRow { hall, revision, created_at, totals: built.totals })
  _ = tx.insert_all(locked.plan_zones(), zones)
  _ = tx.insert_all(locked.plan_fans(), fans)
}

// Call this once all that the plan shows has been read. `now()` is when the transaction began,
// which may be long before that. If the clock has been set back, the hall's dates stand still.
fn next_date(edit tx: Tx, locked: LockedPlans) -> Moment {
  row.required(tx.one<Moment>("""
    select greatest(clock_timestamp(), max(created_at)) from {locked.plans()}
    where revision = (select planned_revision from {locked.hall.row()})
    """))
}
