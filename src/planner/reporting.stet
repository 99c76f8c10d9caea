// The planner's second step, which sets each zone's fans, and reports what the increases achieve.
part of planner

fn zone_plan(at: Int, zones: [Zone], faults: Faults, increases: [Int]) -> ZonePlan {
  require 0 <= at < zones.size and increases.size == zones.size
  proved require 0 <= increases[at] <= faults.spare(zones[at])
  claim is_plan_of(result, zones[at], faults) and is_consistent(result)
  claim shows_increases(result, at, zones, faults, increases)

  zone = zones[at]
  if faults.is_needy(zone) {
    needy_zone(zone, faults, hundredths_reaching(zone.name, zones, increases))
  } else {
    surviving_zone(zone, faults, increases[at])
  }
}

fn surviving_zone(zone: Zone, faults: Faults, increase: Int) -> ZonePlan {
  require not faults.is_needy(zone) and 0 <= increase <= faults.spare(zone)
  claim never panics
  claim is_plan_of(result, zone, faults) and reports_its_fans(result) and has_safe_settings(result)
  claim working_ratings(result) >= zone.required

  fans =
    fan_plans(zone, faults, fan_settings.for_zone(faults.limits(zone), zone.required, increase))
  ZonePlan {
    name: zone.name,
    required: zone.required,
    is_failed: false,
    is_weak: false,
    dead_fans: fans.count(fan => fan.is_dead),
    fans,
    airflow: zone.required + increase,
    increase,
    headroom: faults.spare(zone) - increase,
    delivered: 0,
    shortfall: 0,
  }
}

// Its fans move all that they can, which in a failed zone is nothing.
fn needy_zone(zone: Zone, faults: Faults, hundredths: Int) -> ZonePlan {
  require faults.is_needy(zone)
  claim is_plan_of(result, zone, faults) and reports_its_fans(result) and has_safe_settings(result)
  claim result.is_failed or working_ratings(result) < zone.required
  claim lacking(result) == faults.need(zone)

  fans = fan_plans(zone, faults, faults.limits(zone))
  is_failed = faults.failed.has(zone.name)
  ZonePlan {
    name: zone.name,
    required: zone.required,
    is_failed,
    is_weak: not is_failed,
    dead_fans: fans.count(fan => fan.is_dead),
    fans,
    airflow: faults.capacity(zone),
    increase: 0,
    headroom: 0,
    delivered: CoupledAirflow.units(hundredths),
    shortfall: CoupledAirflow.units(max(100 * faults.need(zone) - hundredths, 0)),
  }
}

fn fan_plans(zone: Zone, faults: Faults, settings: [Int]) -> List<FanPlan> {
  require settings.size == zone.fans.size
  claim result.sum(fan => fan.setting) == settings.sum()
  claim faults.failed.has(zone.name)
    or result.sum(fan => if fan.is_dead { 0 } else { fan.rated_max }) == faults.capacity(zone)

  List.filled_by(zone.fans.size, at => {
    fan = zone.fans[at]
    is_dead = faults.is_dead(zone, fan)
    FanPlan {
      name: fan.name,
      rated_max: fan.rated_max,
      setting: settings[at],
      is_dead,
      is_failed: is_dead or faults.failed.has(zone.name),
    }
  })
}
