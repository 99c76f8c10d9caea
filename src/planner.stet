// Decides how far each zone is raised to cover the needy ones, which are those that are failed or
// weak, and reports what that achieves.
//
// An increase times a percentage is a whole number of hundredths of a unit. So the sums here are in
// hundredths, and nothing is ever rounded.
import json { Json }
import sql { Row }
import ./fan_settings
import ./faults { Faults, flat_out, was_reported }
import ./layout { Percent, Zone, max_airflow, max_capacity, max_fans_per_zone, max_zones }
import ./sharing

// Airflow that has passed through a coupling.
pub type CoupledAirflow = Decimal(2)

pub data FanPlan {
  name: Text,
  rated_max: Int,
  setting: Int,
  is_dead: Bool,
  is_failed: Bool = false,  // It's dead, or its zone has failed.
}

pub FanPlan is Json

// Its zone's row says the rest, so plans from before fans could be reported need no rewriting.
pub FanPlan is Row { skip is_failed }

pub data ZonePlan {
  name: Text,
  required: Int,
  is_failed: Bool,  // The whole zone was reported.
  is_weak: Bool,    // It wasn't, but its working fans can't meet its requirement.
  dead_fans: Int,
  fans: List<FanPlan> = [],
  airflow: Int,               // what its own fans move
  increase: Int,              // the part of that which is above its requirement
  headroom: Int,              // how much more its fans could move
  delivered: CoupledAirflow,  // what a needy zone gets from its neighbours
  shortfall: CoupledAirflow,  // what a needy zone still lacks
}

pub ZonePlan is Json
pub ZonePlan is Row { skip fans }

pub fn ZonePlan.is_needy(self) -> Bool { @is_failed or @is_weak }

// Returns a plan for each of `zones`, in order.
pub fn plan(zones: [Zone], faults: Faults) -> List<ZonePlan> {
  require zones.size <= max_zones
  claim never panics
  claim result.size == zones.size
  claim every at, zone in zones { is_plan_of(result[at], zone, faults) }

  // No fan is set above its rated maximum.
  claim every zone in result {
    every fan in zone.fans { 0 <= fan.setting <= fan.rated_max }
  }

  // A dead fan is asked for nothing, and nor is any fan of a failed zone.
  claim every zone in result {
    every fan in zone.fans {
      if fan.is_dead or zone.is_failed { fan.setting == 0 }
    }
  }

  // A zone is weak just if it hasn't failed, and its working fans can't meet its requirement.
  claim every zone in result {
    zone.is_weak == (not zone.is_failed and working_ratings(zone) < zone.required)
  }

  // A surviving zone's fans move at least what it requires.
  claim every zone in result { zone.is_needy() or moved(zone) >= zone.required }

  // A weak zone's working fans run at their ratings.
  claim every zone in result {
    every fan in zone.fans {
      if zone.is_weak and not fan.is_dead { fan.setting == fan.rated_max }
    }
  }

  // What's reported of a zone is what its fans are set to do.
  claim every zone in result { reports_its_fans(zone) }

  // A needy zone is delivered the sum of each increase times its coupling, and no other has any.
  claim every zone in result {
    if zone.is_needy() {
      zone.delivered.units
        == range_list(0, zones.size).sum(at => result[at].increase * measured(zones[at], zone.name))
    } else {
      zone.delivered.units == 0
    }
  }

  // Whatever that and its own fans leave of a zone's requirement is its shortfall.
  claim every zone in result {
    zone.shortfall.units == max(100 * lacking(zone) - zone.delivered.units, 0)
  }

  // No zone goes short while one of its own working fans could give more.
  claim every zone in result {
    every fan in zone.fans {
      if zone.shortfall.units > 0 { fan.is_failed or fan.setting == fan.rated_max }
    }
  }

  // No zone goes short while a neighbour that reaches it could give more.
  claim every short in result {
    every at, neighbour in zones {
      if short.shortfall.units > 0 and measured(neighbour, short.name) > 0 {
        result[at].headroom == 0
      }
    }
  }

  // A zone is only raised if one unit less would leave a needy zone short, or shorter. So with no
  // failure, none is.
  claim every at, raised in zones {
    result[at].increase == 0 or any needy in result {
      needy.is_needy()
        and needs_last_unit(raised, needy.name, needy.delivered.units - 100 * lacking(needy))
    }
  }

  // A shared zone is the last resort. It's only raised if that would still be so with every
  // unshared zone flat out, and the other shared zones as planned.
  claim every at, raised in zones {
    result[at].increase == 0 or percent_counted(raised, result) <= 100 or any needy in result {
      needy.is_needy()
        and needs_last_unit(
          raised,
          needy.name,
          unshared_air(needy.name, zones, result)
            + shared_air(needy.name, zones, result)
            - 100 * lacking(needy),
        )
    }
  }

  // So the whole hall's totals can't overflow.
  claim every zone in result {
    0 <= zone.headroom <= max_capacity
      and 0 <= zone.shortfall.units <= 100 * max_airflow
      and 0 <= zone.dead_fans <= max_fans_per_zone
  }

  increases = choose_increases(zones, faults)
  var plans = List<ZonePlan>()
  for at, zone in zones {
    invariant plans.size == at
    invariant every done, planned in plans { is_plan_of(planned, zones[done], faults) }
    invariant every planned in plans { reports_its_fans(planned) and has_safe_settings(planned) }
    invariant every planned in plans {
      planned.shortfall.units == max(100 * lacking(planned) - planned.delivered.units, 0)
        and 0 <= planned.shortfall.units <= 100 * max_airflow
        and (planned.is_needy() or planned.delivered.units == 0)
    }

    invariant every planned in plans {
      planned.is_weak == (not planned.is_failed and working_ratings(planned) < planned.required)
    }

    invariant every done, planned in plans {
      planned.is_needy() == faults.is_needy(zones[done])
        and if planned.is_needy() {
          lacking(planned) == faults.need(zones[done])
        } else {
          lacking(planned) <= 0
        }
    }

    invariant every done, planned in plans {
      planned.increase == increases[done]
        and if planned.is_needy() {
          planned.delivered.units == reaching(planned.name, zones, increases)
        }
    }

    invariant every done, planned in plans {
      if increases[done] == faults.spare(zones[done]) { planned.headroom == 0 }
    }

    invariant every done, planned in plans {
      planned.increase + planned.headroom == flat_out(zones[done], faults)
    }

    plans.push(
      if faults.is_needy(zone) {
        needy_zone(zone, faults, hundredths_reaching(zone.name, zones, increases))
      } else {
        surviving_zone(zone, faults, increases[at])
      }
    )
  }

  prove every zone in plans {
    reaching(zone.name, zones, increases)
      == range_list(0, zones.size).sum(at => plans[at].increase * measured(zones[at], zone.name))
  } by {
    sum_same(
      range_list(0, zones.size),
      at => increases[at] * measured(zones[at], zone.name),
      at => plans[at].increase * measured(zones[at], zone.name),
    )
  }

  prove every zone in zones {
    (percent_counted(zone, plans) > 100) == is_shared(zone, zones, faults)
  } by {
    counted_from_zones(zone, zones, faults, plans)
  }

  prove every zone in zones {
    reaching_at_best(zone.name, zones, faults, increases)
      == unshared_air(zone.name, zones, plans) + shared_air(zone.name, zones, plans)
  } by {
    plans_at_best(zone.name, zones, faults, increases, plans)
  }

  prove every raised in zones {
    if is_last_resort(raised, zones, faults, increases) {
      any needy in plans {
        needy.is_needy()
          and needs_last_unit(
            raised,
            needy.name,
            unshared_air(needy.name, zones, plans)
              + shared_air(needy.name, zones, plans)
              - 100 * lacking(needy),
          )
      }
    }
  } by {
    last_resort_in_plans(raised, zones, faults, increases, plans)
  }

  plans
}

// The plan has the zone's own name, requirement and fans, and just the faults that were reported.
spec fn is_plan_of(planned: ZonePlan, zone: Zone, faults: Faults) -> Bool {
  planned.name == zone.name
    and planned.required == zone.required
    and planned.is_failed == faults.failed.has(zone.name)
    and planned.fans.size == zone.fans.size
    and every at, fan in zone.fans {
      planned.fans[at].name == fan.name
        and planned.fans[at].rated_max == fan.rated_max
        and planned.fans[at].is_dead == was_reported(fan, zone, faults)
        and planned.fans[at].is_failed == (planned.fans[at].is_dead or planned.is_failed)
    }
}

spec fn moved(zone: ZonePlan) -> Int { zone.fans.sum(fan => fan.setting) }

spec fn has_safe_settings(zone: ZonePlan) -> Bool {
  every fan in zone.fans {
    0 <= fan.setting <= fan.rated_max
      and fan.is_failed == (fan.is_dead or zone.is_failed)
      and if fan.is_failed {
        fan.setting == 0
      } else {
        not zone.is_needy() or fan.setting == fan.rated_max
      }
  }
}

spec fn working_ratings(zone: ZonePlan) -> Int {
  zone.fans.sum(fan => if fan.is_dead { 0 } else { fan.rated_max })
}

// A zone's requirement less its airflow.
pub spec fn lacking(zone: ZonePlan) -> Int { zone.required - zone.airflow }

spec fn reports_its_fans(zone: ZonePlan) -> Bool {
  zone.airflow == moved(zone)
    and zone.dead_fans == zone.fans.count(fan => fan.is_dead)
    and if zone.is_needy() {
      zone.increase == 0 and zone.headroom == 0
    } else {
      zone.increase == moved(zone) - zone.required
        and zone.headroom == working_ratings(zone) - moved(zone)
    }
}

// The coupling as the engineers gave it. Zones that have none aren't neighbours.
pub spec fn measured(source: Zone, target: Str) -> Int {
  if source.reaches.get(target) is some(percent) { percent } else { 0 }
}

// One unit less from `source` would take more from `target` than it has over its need.
spec fn needs_last_unit(source: Zone, target: Str, surplus: Int) -> Bool {
  measured(source, target) > max(surplus, 0)
}

// How much of a zone's increase is counted as reaching one needy zone or another. If that's over
// 100%, the zone is shared.
pub spec fn percent_counted(source: Zone, plans: [ZonePlan]) -> Int {
  plans.sum(target => if target.is_needy() { measured(source, target.name) } else { 0 })
}

// What the unshared zones would deliver to `target` if they were flat out, in hundredths.
pub spec fn unshared_air(target: Str, zones: [Zone], plans: [ZonePlan]) -> Int {
  require plans.size == zones.size

  range_list(0, zones.size).sum(at => {
    if percent_counted(zones[at], plans) > 100 {
      0
    } else {
      (plans[at].increase + plans[at].headroom) * measured(zones[at], target)
    }
  })
}

// What the shared zones deliver to `target` as they're planned, in hundredths.
pub spec fn shared_air(target: Str, zones: [Zone], plans: [ZonePlan]) -> Int {
  require plans.size == zones.size

  range_list(0, zones.size).sum(at => {
    if percent_counted(zones[at], plans) > 100 {
      plans[at].increase * measured(zones[at], target)
    } else {
      0
    }
  })
}

fn surviving_zone(zone: Zone, faults: Faults, increase: Int) -> ZonePlan {
  require not faults.is_needy(zone) and 0 <= increase <= faults.spare(zone)
  claim never panics
  claim is_plan_of(result, zone, faults) and reports_its_fans(result) and has_safe_settings(result)
  claim working_ratings(result) >= zone.required

  fans =
    fan_plans(zone, faults, fan_settings.for_zone(faults.limits(zone), zone.required, increase))
  ZonePlan {
    name: zone.name,
    required: zone.required,
    is_failed: false,
    is_weak: false,
    dead_fans: fans.count(fan => fan.is_dead),
    fans,
    airflow: zone.required + increase,
    increase,
    headroom: faults.spare(zone) - increase,
    delivered: 0,
    shortfall: 0,
  }
}

// Its fans move all that they can, which in a failed zone is nothing.
fn needy_zone(zone: Zone, faults: Faults, hundredths: Int) -> ZonePlan {
  require faults.is_needy(zone)
  claim is_plan_of(result, zone, faults) and reports_its_fans(result) and has_safe_settings(result)
  claim result.is_failed or working_ratings(result) < zone.required
  claim lacking(result) == faults.need(zone)

  fans = fan_plans(zone, faults, faults.limits(zone))
  is_failed = faults.failed.has(zone.name)
  ZonePlan {
    name: zone.name,
    required: zone.required,
    is_failed,
    is_weak: not is_failed,
    dead_fans: fans.count(fan => fan.is_dead),
    fans,
    airflow: faults.capacity(zone),
    increase: 0,
    headroom: 0,
    delivered: CoupledAirflow.units(hundredths),
    shortfall: CoupledAirflow.units(max(100 * faults.need(zone) - hundredths, 0)),
  }
}

fn fan_plans(zone: Zone, faults: Faults, settings: [Int]) -> List<FanPlan> {
  require settings.size == zone.fans.size
  claim result.sum(fan => fan.setting) == settings.sum()
  claim faults.failed.has(zone.name)
    or result.sum(fan => if fan.is_dead { 0 } else { fan.rated_max }) == faults.capacity(zone)

  List.filled_by(zone.fans.size, at => {
    fan = zone.fans[at]
    is_dead = faults.is_dead(zone, fan)
    FanPlan {
      name: fan.name,
      rated_max: fan.rated_max,
      setting: settings[at],
      is_dead,
      is_failed: is_dead or faults.failed.has(zone.name),
    }
  })
}

// Starts with every surviving zone flat out, which is the best that any needy zone can get. Then
// turns each down as far as the needy zones can bear. The shared zones go first, while the others
// are still flat out. Within each group, it begins with the one that helps the needy zones least.
fn choose_increases(zones: [Zone], faults: Faults) -> List<Int> {
  require zones.size <= max_zones
  claim never panics
  claim result.size == zones.size
  claim every at, zone in zones { 0 <= result[at] <= faults.spare(zone) }
  claim every zone in zones {
    if faults.is_needy(zone) { is_best_served(zone, zones, faults, result) }
  }

  claim every at, raised in zones {
    result[at] == 0 or any zone in zones {
      faults.is_needy(zone)
        and needs_last_unit(
          raised,
          zone.name,
          reaching(zone.name, zones, result) - 100 * faults.need(zone),
        )
    }
  }

  claim every at, raised in zones {
    result[at] == 0
      or not is_shared(raised, zones, faults)
      or is_last_resort(raised, zones, faults, result)
  }

  var increases = zones.map(zone => faults.spare(zone))
  needy = zones.filter(zone => faults.is_needy(zone))

  // How many hundredths more than its need reach each needy zone. It's negative if it's short.
  var surpluses =
    needy.map(zone => hundredths_reaching(zone.name, zones, increases) - 100 * faults.need(zone))

  needy_names: List<Text> = needy.map(zone => zone.name)
  to_needy = zones.map(zone => sharing.percent_to_needy(zone, needy_names))
  order = List
    .filled_by(zones.size, at => at)
    .sorted_by(at => (not sharing.is_shared(to_needy[at]), to_needy[at]))
  prove every at in 0..zones.size { order.has(at) }
  prove every at, zone in zones { (to_needy[at] > 100) == is_shared(zone, zones, faults) }
  prove every turn in 1..order.size {
    to_needy[order[turn]] <= 100 or to_needy[order[turn - 1]] > 100
  }

  for turn, at in order {
    invariant increases.size == zones.size and surpluses.size == needy.size
    invariant every other, zone in zones { 0 <= increases[other] <= faults.spare(zone) }
    invariant every nth, zone in needy {
      surpluses[nth] == reaching(zone.name, zones, increases) - 100 * faults.need(zone)
    }

    invariant every surplus in surpluses {
      -100 * max_airflow <= surplus <= max_zones * max_capacity * 100
    }

    invariant every zone in needy { is_best_served(zone, zones, faults, increases) }
    invariant every done in order[..turn] {
      increases[done] == 0
        or any nth, zone in needy { needs_last_unit(zones[done], zone.name, surpluses[nth]) }
    }

    invariant if turn < order.size and to_needy[order[turn]] > 100 {
      every other, zone in zones {
        to_needy[other] > 100 or increases[other] == flat_out(zone, faults)
      }
    }

    invariant every done in order[..turn] {
      increases[done] == 0
        or to_needy[done] <= 100
        or is_last_resort(zones[done], zones, faults, increases)
    }

    percents = needy.map(zone => zones[at].coupling_to(zone.name))
    cut = bearable_cut(increases[at], percents, surpluses)
    spec before = increases
    increases[at] -= cut
    surpluses = List.filled_by(needy.size, nth => surpluses[nth] - cut * percents[nth])
    prove every zone in needy {
      reaching(zone.name, zones, increases)
        == reaching(zone.name, zones, before) - cut * measured(zones[at], zone.name)
    } by {
      cut_lowers_reach(zone.name, zones, before, increases, at, cut)
    }

    prove every zone in zones {
      reaching_at_best(zone.name, zones, faults, increases)
        <= reaching_at_best(zone.name, zones, faults, before)
    } by {
      cut_never_helps(zone.name, zones, faults, before, increases)
    }

    prove every zone in needy {
      to_needy[at] <= 100
        or reaching_at_best(zone.name, zones, faults, increases)
          == reaching(zone.name, zones, increases)
    } by {
      already_at_best(zone.name, zones, faults, increases)
    }

    prove increases[at] == 0 or any zone in needy {
      needs_last_unit(
        zones[at],
        zone.name,
        reaching(zone.name, zones, increases) - 100 * faults.need(zone),
      )
    }

    prove increases[at] == 0
      or to_needy[at] <= 100
      or is_last_resort(zones[at], zones, faults, increases)
  }

  increases
}

// How much of a zone's increase can go, without any needy zone becoming short, or shorter. The
// lists have its coupling to each of those, and their surpluses.
fn bearable_cut(increase: Int, percents: [Percent], surpluses: [Int]) -> Int {
  require increase >= 0 and percents.size == surpluses.size
  claim 0 <= result <= increase
  claim every nth, percent in percents {
    result * percent <= max(surpluses[nth], 0)
      and (result == 0 or percent == 0 or surpluses[nth] > 0)
  }

  claim result == increase
    or any nth, percent in percents { percent > max(surpluses[nth] - result * percent, 0) }

  var cut = increase
  for nth, percent in percents {
    if percent > 0 { cut = min(cut, max(surpluses[nth], 0) / percent) }
  }

  cut
}

fn hundredths_reaching(target: Str, zones: [Zone], increases: [Int]) -> Int {
  require increases.size == zones.size <= max_zones
  require increases.all(increase => 0 <= increase <= max_capacity)
  claim never panics
  claim result == reaching(target, zones, increases)
  claim 0 <= result <= max_zones * max_capacity * 100

  var total = 0
  for at, source in zones {
    invariant 0 <= total <= at * max_capacity * 100

    total += increases[at] * source.coupling_to(target)
  }

  total
}

spec fn reaching(target: Str, zones: [Zone], increases: [Int]) -> Int {
  range_list(0, zones.size).sum(at => increases[at] * measured(zones[at], target))
}

// A needy zone is either covered, or has every neighbour that reaches it flat out.
spec fn is_best_served(needy: Zone, zones: [Zone], faults: Faults, increases: [Int]) -> Bool {
  reaching(needy.name, zones, increases) >= 100 * faults.need(needy) or every at, zone in zones {
    measured(zone, needy.name) == 0 or increases[at] == faults.spare(zone)
  }
}

spec fn is_shared(source: Zone, zones: [Zone], faults: Faults) -> Bool {
  zones.filter(zone => faults.is_needy(zone)).sum(target => measured(source, target.name)) > 100
}

// What one zone would deliver to `target`, if every unshared zone were flat out.
spec fn best_from(at: Int, target: Str, zones: [Zone], faults: Faults, increases: [Int]) -> Int {
  require 0 <= at < zones.size and increases.size == zones.size

  increase = if is_shared(zones[at], zones, faults) {
    increases[at]
  } else {
    flat_out(zones[at], faults)
  }

  increase * measured(zones[at], target)
}

spec fn reaching_at_best(target: Str, zones: [Zone], faults: Faults, increases: [Int]) -> Int {
  require increases.size == zones.size

  range_list(0, zones.size).sum(at => best_from(at, target, zones, faults, increases))
}

// One unit less would hurt a needy zone, even with every unshared zone flat out.
spec fn is_last_resort(raised: Zone, zones: [Zone], faults: Faults, increases: [Int]) -> Bool {
  require increases.size == zones.size

  any zone in zones {
    faults.is_needy(zone)
      and needs_last_unit(
        raised,
        zone.name,
        reaching_at_best(zone.name, zones, faults, increases) - 100 * faults.need(zone),
      )
  }
}

// So a shared zone that's needed at its own turn is still needed after the later ones.
proof fn cut_never_helps(target: Str, zones: [Zone], faults: Faults, before: [Int], after: [Int]) {
  require before.size == zones.size and after.size == zones.size
  require every at, increase in after { increase <= before[at] }
  claim reaching_at_best(target, zones, faults, after)
    <= reaching_at_best(target, zones, faults, before)
}

// This applies at each shared zone's turn, since no unshared zone has had its own yet.
proof fn already_at_best(target: Str, zones: [Zone], faults: Faults, increases: [Int]) {
  require increases.size == zones.size

  spec is_flat_out = every at, zone in zones {
    is_shared(zone, zones, faults) or increases[at] == flat_out(zone, faults)
  }

  claim if is_flat_out {
    reaching_at_best(target, zones, faults, increases) == reaching(target, zones, increases)
  }
}

// The plans say the same of shared zones as the increases that they were made from.
proof fn plans_at_best(
  target: Str,
  zones: [Zone],
  faults: Faults,
  increases: [Int],
  plans: [ZonePlan],
) {
  require increases.size == zones.size and plans.size == zones.size
  require every at, zone in zones {
    plans[at].increase == increases[at]
      and plans[at].increase + plans[at].headroom == flat_out(zone, faults)
      and (percent_counted(zone, plans) > 100) == is_shared(zone, zones, faults)
  }

  claim reaching_at_best(target, zones, faults, increases)
    == unshared_air(target, zones, plans) + shared_air(target, zones, plans)
}

// So the zone for which a shared one is the last resort can be found among the plans.
proof fn last_resort_in_plans(
  raised: Zone,
  zones: [Zone],
  faults: Faults,
  increases: [Int],
  plans: [ZonePlan],
) {
  require increases.size == zones.size and plans.size == zones.size
  require every at, zone in zones {
    plans[at].name == zone.name
      and if faults.is_needy(zone) {
        plans[at].is_needy() and lacking(plans[at]) == faults.need(zone)
      }
  }

  require every zone in zones {
    reaching_at_best(zone.name, zones, faults, increases)
      == unshared_air(zone.name, zones, plans) + shared_air(zone.name, zones, plans)
  }

  claim if is_last_resort(raised, zones, faults, increases) {
    any needy in plans {
      needy.is_needy()
        and needs_last_unit(
          raised,
          needy.name,
          unshared_air(needy.name, zones, plans)
            + shared_air(needy.name, zones, plans)
            - 100 * lacking(needy),
        )
    }
  }
}

proof fn counted_from_zones(source: Zone, zones: [Zone], faults: Faults, plans: [ZonePlan]) {
  require plans.size == zones.size
  require every at, zone in zones {
    plans[at].name == zone.name and plans[at].is_needy() == faults.is_needy(zone)
  }

  claim percent_counted(source, plans)
    == zones.filter(zone => faults.is_needy(zone)).sum(target => measured(source, target.name))
}

proof fn cut_lowers_reach(
  target: Str,
  zones: [Zone],
  before: [Int],
  after: [Int],
  at: Int,
  cut: Int,
) {
  require 0 <= at < zones.size and before.size == zones.size
  require after == before.with_item_at(at, before[at] - cut)
  claim reaching(target, zones, after)
    == reaching(target, zones, before) - cut * measured(zones[at], target)

  sum_differs_at(
    range_list(0, zones.size),
    at,
    other => after[other] * measured(zones[other], target),
    other => before[other] * measured(zones[other], target),
  )
}
