// Decides how far each zone is raised to cover the failed ones, and reports what that achieves.
//
// An increase times a percentage is a whole number of hundredths of a unit. So the sums here are in
// hundredths, and nothing is ever rounded.
import json { Json }
import sql { Row }
import ./fan_settings
import ./layout { Zone }

// Airflow that has passed through a coupling.
pub type CoupledAirflow = Decimal(2)

pub data FanPlan { name: Text, rated_max: Int, setting: Int }
pub FanPlan is Json
pub FanPlan is Row

pub data ZonePlan {
  name: Text,
  required: Int,
  is_failed: Bool,
  fans: List<FanPlan> = [],
  airflow: Int,               // what its own fans move
  increase: Int,              // the part of that which is above its requirement
  headroom: Int,              // how much more its fans could move
  delivered: CoupledAirflow,  // what a failed zone gets from its neighbours
  shortfall: CoupledAirflow,  // what a failed zone still lacks
}

pub ZonePlan is Json
pub ZonePlan is Row { skip fans }

// Returns a plan for each of `zones`, in order, given the names of those whose fans are dead.
pub fn plan(zones: [Zone], failed: Set<Text>) -> List<ZonePlan> {
  increases = choose_increases(zones, failed)
  var plans = List<ZonePlan>()
  for at, zone in zones {
    plans.push(
      if failed.has(zone.name) {
        failed_zone(zone, hundredths_reaching(zone.name, zones, increases))
      } else {
        surviving_zone(zone, increases[at])
      }
    )
  }

  plans
}

// Whether a raised zone's couplings to the failed zones total over 100%, so that the plan counts
// more air than that zone adds.
pub fn overcounts(zones: [Zone], failed: Set<Text>, plans: [ZonePlan]) -> Bool {
  for at, zone in zones {
    if plans[at].increase > 0 and usefulness(zone, failed) > 100 { return true }
  }

  false
}

fn surviving_zone(zone: Zone, increase: Int) -> ZonePlan {
  settings = fan_settings.for_zone(zone, increase)
  ZonePlan {
    name: zone.name,
    required: zone.required,
    is_failed: false,
    fans: List.filled_by(zone.fans.size, at => {
      FanPlan {
        name: zone.fans[at].name,
        rated_max: zone.fans[at].rated_max,
        setting: settings[at],
      }
    }),
    airflow: zone.required + increase,
    increase,
    headroom: zone.spare() - increase,
    delivered: 0,
    shortfall: 0,
  }
}

fn failed_zone(zone: Zone, hundredths: Int) -> ZonePlan {
  ZonePlan {
    name: zone.name,
    required: zone.required,
    is_failed: true,
    fans: zone.fans.map(fan => FanPlan { name: fan.name, rated_max: fan.rated_max, setting: 0 }),
    airflow: 0,
    increase: 0,
    headroom: 0,
    delivered: CoupledAirflow.units(hundredths),
    shortfall: CoupledAirflow.units(max(100 * zone.required - hundredths, 0)),
  }
}

// Starts with every surviving zone flat out, which is the best that any failed zone can get. Then
// turns each down as far as the failed zones can bear, beginning with the one that helps them
// least.
fn choose_increases(zones: [Zone], failed: Set<Text>) -> List<Int> {
  var increases = zones.map(zone => if failed.has(zone.name) { 0 } else { zone.spare() })

  var needs = List<Need>()
  for zone in zones {
    if not failed.has(zone.name) { continue }
    surplus = hundredths_reaching(zone.name, zones, increases) - 100 * zone.required
    needs.push(Need { zone: zone.name, surplus })
  }

  ranks = zones.map(zone => usefulness(zone, failed))
  for at in List.filled_by(zones.size, at => at).sorted_by(at => ranks[at]) {
    cut = bearable_cut(zones[at], increases[at], needs)
    increases[at] -= cut
    for edit need in needs { need.surplus -= cut * zones[at].coupling_to(need.zone) }
  }

  increases
}

// A failed zone, and how many hundredths more than its requirement reach it. That's negative if
// it's short.
type Need { zone: Text, surplus: Int }

// How much of `source`'s increase can go, without any failed zone becoming short, or shorter.
fn bearable_cut(source: Zone, increase: Int, needs: [Need]) -> Int {
  var cut = increase
  for need in needs {
    percent = source.coupling_to(need.zone)
    if percent > 0 { cut = min(cut, max(need.surplus, 0) / percent) }
  }

  cut
}

fn hundredths_reaching(target: Str, zones: [Zone], increases: [Int]) -> Int {
  var total = 0
  for at, source in zones { total += increases[at] * source.coupling_to(target) }
  total
}

// The total of a zone's couplings to the failed zones.
fn usefulness(zone: Zone, failed: Set<Text>) -> Int {
  var total = 0
  for neighbour, percent in zone.reaches {
    if failed.has(neighbour) { total += percent }
  }

  total
}
