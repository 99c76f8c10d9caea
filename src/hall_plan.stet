// A whole hall's plan: each zone's, and the totals that an engineer reads first.
import sql { Row }
import ./faults { Faults }
import ./layout { Layout, Zone }
import ./planner {
  CoupledAirflow, ZonePlan, lacking, measured, percent_counted, shared_air, unshared_air,
}
import ./sharing { is_shared, percent_to_needy }

pub data Totals {
  failed_zones: Int,
  weak_zones: Int,
  dead_fans: Int,
  headroom: Int,
  shortfall: CoupledAirflow,
  overcounts: Bool,  // Some zone is counted as giving more air than it adds.
}

pub Totals is Row

// Other modules can't make or change one, so its totals are always those of its zones.
pub type HallPlan { pub readonly zones: List<ZonePlan>, pub readonly totals: Totals }

pub fn build(hall: Layout, faults: Faults) -> HallPlan {
  // A rebuild is retried until it works, so a panic here would leave the plan stale for good.
  claim never panics
  claim terminates

  claim result.zones == planner.plan(hall.zones, faults)
  claim result.totals.failed_zones == hall.zones.count(zone => faults.failed.has(zone.name))
  claim result.totals.weak_zones == result.zones.count(zone => zone.is_weak)
  claim result.totals.dead_fans == result.zones.sum(zone => zone.dead_fans)
  claim result.totals.headroom == result.zones.sum(zone => zone.headroom)
  claim result.totals.shortfall.units == result.zones.sum(zone => zone.shortfall.units)

  // One zone's surplus never hides another's shortfall.
  claim (result.totals.shortfall.units == 0) == every zone in result.zones {
    100 * zone.airflow + zone.delivered.units >= 100 * zone.required
  }

  // It overcounts just if a raised zone's couplings to the needy zones total over 100%.
  claim result.totals.overcounts == any at, zone in hall.zones {
    result.zones[at].increase > 0 and percent_counted(zone, result.zones) > 100
  }

  // Unless it says so, a plan never delivers more air than its fans add.
  claim result.totals.overcounts
    or result.zones.sum(zone => zone.delivered.units)
      <= 100 * result.zones.sum(zone => zone.increase)

  // It never overcounts if the unshared zones alone could leave the same shortfalls.
  claim not result.totals.overcounts or any needy in result.zones {
    needy.is_needy()
      and needy.shortfall.units
        < 100 * lacking(needy) - unshared_air(needy.name, hall.zones, result.zones)
  }

  zones = planner.plan(hall.zones, faults)
  totals = Totals {
    failed_zones: zones.count(zone => zone.is_failed),
    weak_zones: zones.count(zone => zone.is_weak),
    dead_fans: zones.sum(zone => zone.dead_fans),
    headroom: zones.sum(zone => zone.headroom),
    shortfall: zones.sum(zone => zone.shortfall),
    overcounts: overcounts(hall.zones, zones),
  }

  proof if not totals.overcounts {
    no_air_is_made_up(hall.zones, zones, zones.size)
    prove zones[..zones.size] == zones
    prove zones.sum(target => received(target, hall.zones, zones, zones.size))
      <= 100 * zones.sum(zone => zone.increase)
    sum_same(
      zones,
      zone => zone.delivered.units,
      zone => received(zone, hall.zones, zones, zones.size),
    )
  }

  proof if totals.overcounts { overcounting_helps(hall.zones, zones) }
  HallPlan { zones, totals }
}

fn overcounts(zones: [Zone], plans: [ZonePlan]) -> Bool {
  require plans.size == zones.size
  claim result == any at, zone in zones {
    plans[at].increase > 0 and percent_counted(zone, plans) > 100
  }

  needy = needy_names(plans)
  for at, zone in zones {
    if plans[at].increase > 0 and is_shared(percent_to_needy(zone, needy)) { return true }
  }

  false
}

fn needy_names(plans: [ZonePlan]) -> List<Text> {
  claim every source: Zone {
    result.sum(target => measured(source, target)) == percent_counted(source, plans)
  }

  var names = List<Text>()
  for plan in plans {
    if plan.is_needy() { names.push(plan.name) }
  }

  names
}

// What the first `count` zones deliver to `target`, in hundredths.
spec fn received(target: ZonePlan, zones: [Zone], plans: [ZonePlan], count: Int) -> Int {
  require 0 <= count <= zones.size and plans.size == zones.size

  if target.is_needy() {
    range_list(0, count).sum(at => plans[at].increase * measured(zones[at], target.name))
  } else {
    0
  }
}

// Adds the zones one at a time. None delivers more, to all needy zones together, than it adds.
proof fn no_air_is_made_up(zones: [Zone], plans: [ZonePlan], count: Int) {
  require 0 <= count <= zones.size and plans.size == zones.size
  require every at, zone in zones {
    plans[at].increase >= 0 and (plans[at].increase == 0 or percent_counted(zone, plans) <= 100)
  }

  claim plans.sum(target => received(target, zones, plans, count))
    <= 100 * plans[..count].sum(plan => plan.increase)

  if count > 0 {
    last = count - 1
    no_air_is_made_up(zones, plans, last)
    sum_scaled(
      plans,
      plans[last].increase,
      target => if target.is_needy() { measured(zones[last], target.name) } else { 0 },
      target => received(target, zones, plans, count) - received(target, zones, plans, last),
    )
  }
}

// A shared zone that's the last resort leaves some needy zone better off than the unshared ones
// could.
proof fn overcounting_helps(zones: [Zone], plans: [ZonePlan]) {
  require plans.size == zones.size
  require every planned in plans { planned.increase >= 0 }
  require every needy in plans {
    if needy.is_needy() and needy.shortfall.units > 0 {
      needy.shortfall.units == 100 * lacking(needy) - received(needy, zones, plans, zones.size)
        and every at, zone in zones { measured(zone, needy.name) == 0 or plans[at].headroom == 0 }
    }
  }

  require any at, raised in zones {
    plans[at].increase > 0 and percent_counted(raised, plans) > 100 and any needy in plans {
      needy.is_needy()
        and measured(raised, needy.name) > max(
          unshared_air(needy.name, zones, plans)
            + shared_air(needy.name, zones, plans)
            - 100 * lacking(needy),
          0,
        )
    }
  }

  claim any needy in plans {
    needy.is_needy()
      and needy.shortfall.units < 100 * lacking(needy) - unshared_air(needy.name, zones, plans)
  }

  prove every needy in plans {
    if needy.is_needy() and needy.shortfall.units > 0 {
      received(needy, zones, plans, zones.size)
        == unshared_air(needy.name, zones, plans) + shared_air(needy.name, zones, plans)
    }
  }

  prove every needy in plans {
    every at, raised in zones {
      if plans[at].increase > 0 and percent_counted(raised, plans) > 100 {
        shared_air(needy.name, zones, plans) >= measured(raised, needy.name)
      }
    }
  }
}
