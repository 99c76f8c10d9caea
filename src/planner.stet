// Decides how far each zone is raised to cover the failed ones, and reports what that achieves.
//
// An increase times a percentage is a whole number of hundredths of a unit. So the sums here are in
// hundredths, and nothing is ever rounded.
import json { Json }
import sql { Row }
import ./fan_settings
import ./layout { Percent, Zone, max_airflow, max_capacity, max_zones }

// Airflow that has passed through a coupling.
pub type CoupledAirflow = Decimal(2)

pub data FanPlan {
  name: Text,
  rated_max: Int,
  setting: Int,
  is_dead: Bool,
  is_failed: Bool = false,  // It's dead, or its zone has failed.
}

pub FanPlan is Json

// Its zone's row says the rest, so plans from before fans could be reported need no rewriting.
pub FanPlan is Row { skip is_failed }

pub data ZonePlan {
  name: Text,
  required: Int,
  is_failed: Bool,  // The whole zone was reported.
  is_weak: Bool,    // It wasn't, but its working fans can't meet its requirement.
  dead_fans: Int,
  fans: List<FanPlan> = [],
  airflow: Int,               // what its own fans move
  increase: Int,              // the part of that which is above its requirement
  headroom: Int,              // how much more its fans could move
  delivered: CoupledAirflow,  // what a failed zone gets from its neighbours
  shortfall: CoupledAirflow,  // what a failed zone still lacks
}

pub ZonePlan is Json
pub ZonePlan is Row { skip fans }

// Returns a plan for each of `zones`, in order, given the names of those whose fans are dead.
pub fn plan(zones: [Zone], failed: Set<Text>) -> List<ZonePlan> {
  require zones.size <= max_zones
  claim never panics
  claim result.size == zones.size
  claim every at, zone in zones { is_plan_of(result[at], zone, failed) }

  // No fan is set above its rated maximum.
  claim every zone in result {
    every fan in zone.fans { 0 <= fan.setting <= fan.rated_max }
  }

  // A surviving zone's fans move at least what it requires, and a dead fan is asked for nothing.
  claim every zone in result {
    if zone.is_failed {
      zone.fans.all(fan => fan.setting == 0)
    } else {
      moved(zone) >= zone.required
    }
  }

  // What's reported of a zone is what its fans are set to do.
  claim every zone in result { reports_its_fans(zone) }

  // A failed zone is delivered the sum of each increase times its coupling, and no other has any.
  claim every zone in result {
    if zone.is_failed {
      zone.delivered.units
        == range_list(0, zones.size).sum(at => result[at].increase * measured(zones[at], zone.name))
    } else {
      zone.delivered.units == 0
    }
  }

  // Whatever that leaves of its requirement is its shortfall.
  claim every zone in result {
    zone.shortfall.units
      == if zone.is_failed { max(100 * zone.required - zone.delivered.units, 0) } else { 0 }
  }

  // No zone goes short while a neighbour that reaches it could give more.
  claim every short in result {
    every at, neighbour in zones {
      if short.shortfall.units > 0 and measured(neighbour, short.name) > 0 {
        result[at].headroom == 0
      }
    }
  }

  // A zone is only raised if one unit less would leave a failed zone short, or shorter. So with no
  // failure, none is.
  claim every at, raised in zones {
    result[at].increase == 0 or any needy in result {
      needy.is_failed
        and needs_last_unit(raised, needy.name, needy.delivered.units - 100 * needy.required)
    }
  }

  // A shared zone is the last resort. It's only raised if that would still be so with every
  // unshared zone flat out, and the other shared zones as planned.
  claim every at, raised in zones {
    result[at].increase == 0 or percent_counted(raised, result) <= 100 or any needy in result {
      needy.is_failed
        and needs_last_unit(
          raised,
          needy.name,
          unshared_air(needy.name, zones, result)
            + shared_air(needy.name, zones, result)
            - 100 * needy.required,
        )
    }
  }

  // So the whole hall's totals can't overflow.
  claim every zone in result {
    0 <= zone.headroom <= max_capacity and 0 <= zone.shortfall.units <= 100 * max_airflow
  }

  increases = choose_increases(zones, failed)
  var plans = List<ZonePlan>()
  for at, zone in zones {
    invariant plans.size == at
    invariant every done, planned in plans {
      planned.increase == increases[done]
        and if planned.is_failed {
          planned.delivered.units == reaching(planned.name, zones, increases)
        }
    }

    invariant every done, planned in plans {
      if increases[done] == most_increase(zones[done], failed) { planned.headroom == 0 }
    }

    invariant every done, planned in plans {
      planned.increase + planned.headroom == flat_out(zones[done], failed)
    }

    plans.push(
      if failed.has(zone.name) {
        failed_zone(zone, hundredths_reaching(zone.name, zones, increases))
      } else {
        surviving_zone(zone, increases[at])
      }
    )
  }

  prove every zone in plans {
    reaching(zone.name, zones, increases)
      == range_list(0, zones.size).sum(at => plans[at].increase * measured(zones[at], zone.name))
  } by {
    sum_same(
      range_list(0, zones.size),
      at => increases[at] * measured(zones[at], zone.name),
      at => plans[at].increase * measured(zones[at], zone.name),
    )
  }

  prove every zone in zones {
    (percent_counted(zone, plans) > 100) == is_shared(zone, zones, failed)
  } by {
    counted_from_zones(zone, zones, failed, plans)
  }

  prove every zone in zones {
    reaching_at_best(zone.name, zones, failed, increases)
      == unshared_air(zone.name, zones, plans) + shared_air(zone.name, zones, plans)
  } by {
    plans_at_best(zone.name, zones, failed, increases, plans)
  }

  plans
}

// The plan has the zone's own name, requirement and fans.
spec fn is_plan_of(planned: ZonePlan, zone: Zone, failed: Set<Text>) -> Bool {
  planned.name == zone.name
    and planned.required == zone.required
    and planned.is_failed == failed.has(zone.name)
    and planned.fans.size == zone.fans.size
    and every at, fan in zone.fans {
      planned.fans[at].name == fan.name and planned.fans[at].rated_max == fan.rated_max
    }
}

spec fn moved(zone: ZonePlan) -> Int { zone.fans.sum(fan => fan.setting) }

spec fn reports_its_fans(zone: ZonePlan) -> Bool {
  zone.airflow == moved(zone)
    and if zone.is_failed {
      zone.increase == 0 and zone.headroom == 0
    } else {
      zone.increase == moved(zone) - zone.required
        and zone.headroom == zone.fans.sum(fan => fan.rated_max) - moved(zone)
    }
}

// The coupling as the engineers gave it. Zones that have none aren't neighbours.
pub spec fn measured(source: Zone, target: Str) -> Int {
  if source.reaches.get(target) is some(percent) { percent } else { 0 }
}

// One unit less from `source` would take more from `target` than it has over its requirement.
spec fn needs_last_unit(source: Zone, target: Str, surplus: Int) -> Bool {
  measured(source, target) > max(surplus, 0)
}

// How much of a zone's increase is counted as reaching one failed zone or another. If that's over
// 100%, the zone is shared.
pub spec fn percent_counted(source: Zone, plans: [ZonePlan]) -> Int {
  plans.sum(target => if target.is_failed { measured(source, target.name) } else { 0 })
}

// What the unshared zones would deliver to `target` if they were flat out, in hundredths.
pub spec fn unshared_air(target: Str, zones: [Zone], plans: [ZonePlan]) -> Int {
  require plans.size == zones.size

  range_list(0, zones.size).sum(at => {
    if percent_counted(zones[at], plans) > 100 {
      0
    } else {
      (plans[at].increase + plans[at].headroom) * measured(zones[at], target)
    }
  })
}

// What the shared zones deliver to `target` as they're planned, in hundredths.
pub spec fn shared_air(target: Str, zones: [Zone], plans: [ZonePlan]) -> Int {
  require plans.size == zones.size

  range_list(0, zones.size).sum(at => {
    if percent_counted(zones[at], plans) > 100 {
      plans[at].increase * measured(zones[at], target)
    } else {
      0
    }
  })
}

fn surviving_zone(zone: Zone, increase: Int) -> ZonePlan {
  require 0 <= increase <= zone.spare()
  claim never panics

  settings = fan_settings.for_zone(zone, increase)
  ZonePlan {
    name: zone.name,
    required: zone.required,
    is_failed: false,
    is_weak: false,
    dead_fans: 0,
    fans: List.filled_by(zone.fans.size, at => {
      FanPlan {
        name: zone.fans[at].name,
        rated_max: zone.fans[at].rated_max,
        setting: settings[at],
        is_dead: false,
      }
    }),
    airflow: zone.required + increase,
    increase,
    headroom: zone.spare() - increase,
    delivered: 0,
    shortfall: 0,
  }
}

fn failed_zone(zone: Zone, hundredths: Int) -> ZonePlan {
  ZonePlan {
    name: zone.name,
    required: zone.required,
    is_failed: true,
    is_weak: false,
    dead_fans: 0,
    fans: zone.fans.map(fan => FanPlan {
      name: fan.name,
      rated_max: fan.rated_max,
      setting: 0,
      is_dead: false,
      is_failed: true,
    }),
    airflow: 0,
    increase: 0,
    headroom: 0,
    delivered: CoupledAirflow.units(hundredths),
    shortfall: CoupledAirflow.units(max(100 * zone.required - hundredths, 0)),
  }
}

// Starts with every surviving zone flat out, which is the best that any failed zone can get. Then
// turns each down as far as the failed zones can bear. The shared zones go first, while the others
// are still flat out. Within each group, it begins with the one that helps the failed zones least.
fn choose_increases(zones: [Zone], failed: Set<Text>) -> List<Int> {
  require zones.size <= max_zones
  claim never panics
  claim result.size == zones.size
  claim every at, zone in zones { 0 <= result[at] <= most_increase(zone, failed) }
  claim every zone in zones {
    if failed.has(zone.name) { is_best_served(zone, zones, failed, result) }
  }

  claim every at, raised in zones {
    result[at] == 0 or any zone in zones {
      failed.has(zone.name)
        and needs_last_unit(
          raised,
          zone.name,
          reaching(zone.name, zones, result) - 100 * zone.required,
        )
    }
  }

  claim every at, raised in zones {
    result[at] == 0
      or not is_shared(raised, zones, failed)
      or is_last_resort(raised, zones, failed, result)
  }

  var increases = zones.map(zone => most_increase(zone, failed))
  dead = zones.filter(zone => failed.has(zone.name))

  // How many hundredths more than its requirement reach each dead zone. It's negative if it's
  // short.
  var surpluses =
    dead.map(zone => hundredths_reaching(zone.name, zones, increases) - 100 * zone.required)

  ranks = zones.map(zone => usefulness(zone, dead))
  order = List.filled_by(zones.size, at => at).sorted_by(at => (ranks[at] <= 100, ranks[at]))
  prove every at in 0..zones.size { order.has(at) }
  prove every at, zone in zones { (ranks[at] > 100) == is_shared(zone, zones, failed) }
  prove every turn in 1..order.size { ranks[order[turn]] <= 100 or ranks[order[turn - 1]] > 100 }
  for turn, at in order {
    invariant increases.size == zones.size and surpluses.size == dead.size
    invariant every other, zone in zones { 0 <= increases[other] <= most_increase(zone, failed) }
    invariant every nth, zone in dead {
      surpluses[nth] == reaching(zone.name, zones, increases) - 100 * zone.required
    }

    invariant every surplus in surpluses {
      -100 * max_airflow <= surplus <= max_zones * max_capacity * 100
    }

    invariant every zone in dead { is_best_served(zone, zones, failed, increases) }
    invariant every done in order[..turn] {
      increases[done] == 0
        or any nth, zone in dead { needs_last_unit(zones[done], zone.name, surpluses[nth]) }
    }

    invariant if turn < order.size and ranks[order[turn]] > 100 {
      every other, zone in zones {
        ranks[other] > 100 or increases[other] == flat_out(zone, failed)
      }
    }

    invariant every done in order[..turn] {
      increases[done] == 0
        or ranks[done] <= 100
        or is_last_resort(zones[done], zones, failed, increases)
    }

    percents = dead.map(zone => zones[at].coupling_to(zone.name))
    cut = bearable_cut(increases[at], percents, surpluses)
    spec before = increases
    increases[at] -= cut
    surpluses = List.filled_by(dead.size, nth => surpluses[nth] - cut * percents[nth])
    prove every zone in dead {
      reaching(zone.name, zones, increases)
        == reaching(zone.name, zones, before) - cut * measured(zones[at], zone.name)
    } by {
      cut_lowers_reach(zone.name, zones, before, increases, at, cut)
    }

    prove every zone in zones {
      reaching_at_best(zone.name, zones, failed, increases)
        <= reaching_at_best(zone.name, zones, failed, before)
    } by {
      cut_never_helps(zone.name, zones, failed, before, increases)
    }

    prove every zone in dead {
      ranks[at] <= 100
        or reaching_at_best(zone.name, zones, failed, increases)
          == reaching(zone.name, zones, increases)
    } by {
      already_at_best(zone.name, zones, failed, increases)
    }

    prove increases[at] == 0
      or ranks[at] <= 100
      or is_last_resort(zones[at], zones, failed, increases)
  }

  increases
}

fn most_increase(zone: Zone, failed: Set<Text>) -> Int {
  claim 0 <= result <= max_capacity

  if failed.has(zone.name) { 0 } else { zone.spare() }
}

// How much of a zone's increase can go, without any dead zone becoming short, or shorter. The lists
// have its coupling to each of those, and their surpluses.
fn bearable_cut(increase: Int, percents: [Percent], surpluses: [Int]) -> Int {
  require increase >= 0 and percents.size == surpluses.size
  claim 0 <= result <= increase
  claim every nth, percent in percents {
    result * percent <= max(surpluses[nth], 0)
      and (result == 0 or percent == 0 or surpluses[nth] > 0)
  }

  claim result == increase
    or any nth, percent in percents { percent > max(surpluses[nth] - result * percent, 0) }

  var cut = increase
  for nth, percent in percents {
    if percent > 0 { cut = min(cut, max(surpluses[nth], 0) / percent) }
  }

  cut
}

fn hundredths_reaching(target: Str, zones: [Zone], increases: [Int]) -> Int {
  require increases.size == zones.size <= max_zones
  require increases.all(increase => 0 <= increase <= max_capacity)
  claim never panics
  claim result == reaching(target, zones, increases)
  claim 0 <= result <= max_zones * max_capacity * 100

  var total = 0
  for at, source in zones {
    invariant 0 <= total <= at * max_capacity * 100

    total += increases[at] * source.coupling_to(target)
  }

  total
}

spec fn reaching(target: Str, zones: [Zone], increases: [Int]) -> Int {
  range_list(0, zones.size).sum(at => increases[at] * measured(zones[at], target))
}

// A failed zone is either covered, or has every neighbour that reaches it flat out.
spec fn is_best_served(dead: Zone, zones: [Zone], failed: Set<Text>, increases: [Int]) -> Bool {
  reaching(dead.name, zones, increases) >= 100 * dead.required or every at, zone in zones {
    measured(zone, dead.name) == 0 or increases[at] == most_increase(zone, failed)
  }
}

spec fn is_shared(source: Zone, zones: [Zone], failed: Set<Text>) -> Bool {
  zones.filter(zone => failed.has(zone.name)).sum(target => measured(source, target.name)) > 100
}

spec fn flat_out(zone: Zone, failed: Set<Text>) -> Int {
  if failed.has(zone.name) { 0 } else { zone.fans.sum(fan => fan.rated_max) - zone.required }
}

// What one zone would deliver to `target`, if every unshared zone were flat out.
spec fn best_from(at: Int, target: Str, zones: [Zone], failed: Set<Text>, increases: [Int]) -> Int {
  require 0 <= at < zones.size and increases.size == zones.size

  increase = if is_shared(zones[at], zones, failed) {
    increases[at]
  } else {
    flat_out(zones[at], failed)
  }

  increase * measured(zones[at], target)
}

spec fn reaching_at_best(target: Str, zones: [Zone], failed: Set<Text>, increases: [Int]) -> Int {
  require increases.size == zones.size

  range_list(0, zones.size).sum(at => best_from(at, target, zones, failed, increases))
}

// One unit less would hurt a failed zone, even with every unshared zone flat out.
spec fn is_last_resort(raised: Zone, zones: [Zone], failed: Set<Text>, increases: [Int]) -> Bool {
  require increases.size == zones.size

  any zone in zones {
    failed.has(zone.name)
      and needs_last_unit(
        raised,
        zone.name,
        reaching_at_best(zone.name, zones, failed, increases) - 100 * zone.required,
      )
  }
}

// So a shared zone that's needed at its own turn is still needed after the later ones.
proof fn cut_never_helps(
  target: Str,
  zones: [Zone],
  failed: Set<Text>,
  before: [Int],
  after: [Int],
) {
  require before.size == zones.size and after.size == zones.size
  require every at, increase in after { increase <= before[at] }
  claim reaching_at_best(target, zones, failed, after)
    <= reaching_at_best(target, zones, failed, before)
}

// This applies at each shared zone's turn, since no unshared zone has had its own yet.
proof fn already_at_best(target: Str, zones: [Zone], failed: Set<Text>, increases: [Int]) {
  require increases.size == zones.size

  spec is_flat_out = every at, zone in zones {
    is_shared(zone, zones, failed) or increases[at] == flat_out(zone, failed)
  }

  claim if is_flat_out {
    reaching_at_best(target, zones, failed, increases) == reaching(target, zones, increases)
  }
}

// The plans say the same of shared zones as the increases that they were made from.
proof fn plans_at_best(
  target: Str,
  zones: [Zone],
  failed: Set<Text>,
  increases: [Int],
  plans: [ZonePlan],
) {
  require increases.size == zones.size and plans.size == zones.size
  require every at, zone in zones {
    plans[at].increase == increases[at]
      and plans[at].increase + plans[at].headroom == flat_out(zone, failed)
      and (percent_counted(zone, plans) > 100) == is_shared(zone, zones, failed)
  }

  claim reaching_at_best(target, zones, failed, increases)
    == unshared_air(target, zones, plans) + shared_air(target, zones, plans)
}

proof fn counted_from_zones(source: Zone, zones: [Zone], failed: Set<Text>, plans: [ZonePlan]) {
  require plans.size == zones.size
  require every at, zone in zones {
    plans[at].name == zone.name and plans[at].is_failed == failed.has(zone.name)
  }

  claim percent_counted(source, plans)
    == zones.filter(zone => failed.has(zone.name)).sum(target => measured(source, target.name))
}

proof fn cut_lowers_reach(
  target: Str,
  zones: [Zone],
  before: [Int],
  after: [Int],
  at: Int,
  cut: Int,
) {
  require 0 <= at < zones.size and before.size == zones.size
  require after == before.with_item_at(at, before[at] - cut)
  claim reaching(target, zones, after)
    == reaching(target, zones, before) - cut * measured(zones[at], target)

  sum_differs_at(
    range_list(0, zones.size),
    at,
    other => after[other] * measured(zones[other], target),
    other => before[other] * measured(zones[other], target),
  )
}

// The total of a zone's couplings to the failed zones. It's shared if that's over 100.
fn usefulness(zone: Zone, dead: [Zone]) -> Int {
  claim result == dead.sum(target => measured(zone, target.name))

  var total = 0
  for target in dead { total += zone.coupling_to(target.name) }
  total
}
