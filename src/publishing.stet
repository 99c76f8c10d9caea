// Builds a hall's plan from its stored layout and failures, and publishes it.
import json { Json }
import sql { Row }
import server/db { Tx }
import server/row
import ./access { LockedHall }
import ./layout_rows
import ./planner { CoupledAirflow, FanPlan, ZonePlan }

// A change is in every plan whose revision is at least this.
pub data Revision { revision: Int }
pub Revision is Json
pub Revision is Row

pub fn latest_revision(edit tx: Tx, locked: LockedHall) -> Revision {
  row.required(tx.one<Revision>("select revision from {locked.row()}"))
}

// Records a change that calls for a new plan.
pub fn next_revision(edit tx: Tx, locked: LockedHall) -> Revision {
  row.required(
    tx.execute_one<Revision>(
      "update {locked.row()} set revision = revision + 1 where true returning revision"
    )
  )
}

// Does nothing if the published plan already has every change.
pub fn bring_up_to_date(edit tx: Tx, locked: LockedHall) {
  revision =
    tx.one<Int>("select revision from {locked.row()} where revision > planned_revision") else return

  zones = layout_rows.load(edit tx, locked.hall).zones
  failed = Set.of(tx.all<Text>("select zone from {locked.failures()}"))
  plans = planner.plan(zones, failed)
  tx.insert(locked.plans(), PlanRow {
    hall: locked.hall.name,
    revision,
    failed_zones: plans.count(zone => zone.is_failed),
    headroom: plans.sum(zone => zone.headroom),
    shortfall: plans.sum(zone => zone.shortfall),
    overcounts: planner.overcounts(zones, failed, plans),
  })

  save_zones(edit tx, locked, revision, plans)
  tx.must_change("update {locked.row()} set planned_revision = {revision} where true")
}

data PlanRow is Row {
  hall: Text,
  revision: Int,
  failed_zones: Int,
  headroom: Int,
  shortfall: CoupledAirflow,
  overcounts: Bool,
}

data ZoneRow is Row { hall: Text, revision: Int, plan: ZonePlan }
data FanRow is Row { hall: Text, revision: Int, zone: Text, plan: FanPlan }

fn save_zones(edit tx: Tx, locked: LockedHall, revision: Int, plans: [ZonePlan]) {
  hall = locked.hall.name
  zones = plans.map(plan => ZoneRow { hall, revision, plan })
  fans =
    plans.flat_map(zone => zone.fans.map(plan => FanRow { hall, revision, zone: zone.name, plan }))
  _ = tx.insert_all(locked.plan_zones(), zones)
  _ = tx.insert_all(locked.plan_fans(), fans)
}
