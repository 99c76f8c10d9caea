// The terms in which the planner's promises are stated. They never run. Keep them apart from the
// code that they judge, however alike they look, so that one slip can't change both.
part of planner

// The plan has the zone's own name, requirement and fans, and just the faults that were reported.
spec fn is_plan_of(planned: ZonePlan, zone: Zone, faults: Faults) -> Bool {
  planned.name == zone.name
    and planned.required == zone.required
    and planned.is_failed == faults.failed.has(zone.name)
    and planned.fans.size == zone.fans.size
    and every at, fan in zone.fans {
      planned.fans[at].name == fan.name
        and planned.fans[at].rated_max == fan.rated_max
        and planned.fans[at].is_dead == was_reported(fan, zone, faults)
        and planned.fans[at].is_failed == (planned.fans[at].is_dead or planned.is_failed)
    }
}

spec fn moved(zone: ZonePlan) -> Int { zone.fans.sum(fan => fan.setting) }

spec fn working_ratings(zone: ZonePlan) -> Int {
  zone.fans.sum(fan => if fan.is_dead { 0 } else { fan.rated_max })
}

// A zone's requirement less its airflow.
pub spec fn lacking(zone: ZonePlan) -> Int { zone.required - zone.airflow }

spec fn reports_its_fans(zone: ZonePlan) -> Bool {
  zone.airflow == moved(zone)
    and zone.dead_fans == zone.fans.count(fan => fan.is_dead)
    and if zone.is_needy() {
      zone.increase == 0 and zone.headroom == 0
    } else {
      zone.increase == moved(zone) - zone.required
        and zone.headroom == working_ratings(zone) - moved(zone)
    }
}

// The coupling as the engineers gave it. Zones that have none aren't neighbours.
pub spec fn measured(source: Zone, target: Str) -> Int {
  if source.reaches.get(target) is some(percent) { percent } else { 0 }
}

// One unit less from `source` would take more from `target` than it has over its need.
spec fn needs_last_unit(source: Zone, target: Str, surplus: Int) -> Bool {
  measured(source, target) > max(surplus, 0)
}

// How much of a zone's increase is counted as reaching one needy zone or another. If that's over
// 100%, the zone is shared.
pub spec fn percent_counted(source: Zone, plans: [ZonePlan]) -> Int {
  plans.sum(target => if target.is_needy() { measured(source, target.name) } else { 0 })
}

// What the unshared zones would deliver to `target` if they were flat out, in hundredths.
pub spec fn unshared_air(target: Str, zones: [Zone], plans: [ZonePlan]) -> Int {
  require plans.size == zones.size

  range_list(0, zones.size).sum(at => {
    if percent_counted(zones[at], plans) > 100 {
      0
    } else {
      (plans[at].increase + plans[at].headroom) * measured(zones[at], target)
    }
  })
}

// What the shared zones deliver to `target` as they're planned, in hundredths.
pub spec fn shared_air(target: Str, zones: [Zone], plans: [ZonePlan]) -> Int {
  require plans.size == zones.size

  range_list(0, zones.size).sum(at => {
    if percent_counted(zones[at], plans) > 100 {
      plans[at].increase * measured(zones[at], target)
    } else {
      0
    }
  })
}
