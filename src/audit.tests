// Judges what the server shows of a plan, by the spec's own words. It shares no code or types with
// the server, so that one slip can't change both.
import json { Json }

// ## What the server was told

pub data Fan { name: Text, rated_max: Int }
pub data Zone { name: Text, required: Int, fans: List<Fan>, reaches: Map<Text, Int> = Map() }
pub data Layout { zones: List<Zone> = [] }
pub Layout is Json

// A hall at one revision. `dead` has each dead fan's zone and name.
pub data Hall {
  layout: Layout = Layout {},
  failed: Set<Text> = Set(),
  dead: Set<(Text, Text)> = Set(),
}

// ## What it shows

pub type Amount = Decimal(2)

pub data FanPlan { name: Text, rated_max: Int, setting: Int, is_dead: Bool, is_failed: Bool }

pub data ZonePlan {
  name: Text,
  required: Int,
  is_failed: Bool,
  is_weak: Bool,
  dead_fans: Int,
  fans: List<FanPlan> = [],
  airflow: Int,
  increase: Int,
  headroom: Int,
  delivered: Amount,
  shortfall: Amount,
}

pub ZonePlan is Json

pub data Plan {
  hall: Text,
  revision: Int,
  is_current: Bool,
  is_stale: Bool,
  failed_zones: Int,
  weak_zones: Int,
  dead_fans: Int,
  headroom: Int,
  shortfall: Amount,
  overcounts: Bool,
  zones: List<ZonePlan> = [],
}

pub Plan is Json

// ## The rules

// Only the fans' settings are taken from `plan`. Every other number in it has to follow from those.
pub fn expect_right(plan: Plan, hall: Hall) {
  zones = hall.layout.zones.sorted_by(zone => zone.name[..])
  expect plan.zones.map(zone => zone.name) == zones.map(zone => zone.name)

  var overcounts = false
  for at, zone in zones {
    shown = plan.zones[at]
    expect shown.required == zone.required and shown.is_failed == hall.failed.has(zone.name)
    expect shown.fans.map(fan => Fan { name: fan.name, rated_max: fan.rated_max })
      == zone.fans.sorted_by(fan => fan.name[..])
    expect shown.fans.all(fan => 0 <= fan.setting <= fan.rated_max)
    expect shown.airflow == shown.fans.sum(fan => fan.setting)
    for fan in shown.fans {
      expect fan.is_dead == hall.dead.has((zone.name, fan.name))
      expect fan.is_failed == (fan.is_dead or shown.is_failed)
      if fan.is_failed { expect fan.setting == 0 }
    }

    expect shown.dead_fans == shown.fans.count(fan => fan.is_dead)
    expect shown.is_weak
      == (not shown.is_failed and shown.working().sum(fan => fan.rated_max) < zone.required)
    if not shown.survives() {
      expect_covered(shown, zones, plan)
    } else {
      expect_supplied(shown, zone, plan)
      if shown.increase > 0 and is_shared(zone, plan) {
        expect_last_resort(zone, zones, plan)
        overcounts = true
      }
    }
  }

  expect plan.failed_zones == plan.zones.count(zone => zone.is_failed)
  expect plan.weak_zones == plan.zones.count(zone => zone.is_weak)
  expect plan.dead_fans == plan.zones.sum(zone => zone.dead_fans)
  expect plan.headroom == plan.zones.sum(zone => zone.headroom)
  expect plan.shortfall == plan.zones.sum(zone => zone.shortfall)
  expect plan.overcounts == overcounts
}

fn ZonePlan.survives(self) -> Bool { not @is_failed and not @is_weak }
fn ZonePlan.working(self) -> List<FanPlan> { @fans.filter(fan => not fan.is_failed) }
fn ZonePlan.need(self) -> Int { @required - @airflow }

fn coupling(source: Zone, target: ZonePlan) -> Int { source.reaches.get(target.name) else 0 }

fn is_shared(zone: Zone, plan: Plan) -> Bool {
  plan.zones.filter(other => not other.survives()).sum(other => coupling(zone, other)) > 100
}

// With one unit less, some zone would be worse off, even with every unshared zone flat out.
fn expect_last_resort(raised: Zone, zones: [Zone], plan: Plan) {
  expect plan.zones.any(covered => {
    var hundredths = covered.delivered.units - coupling(raised, covered)
    for at, other in zones {
      if not is_shared(other, plan) {
        hundredths += plan.zones[at].headroom * coupling(other, covered)
      }
    }

    not covered.survives() and 100 * covered.need() - hundredths > covered.shortfall.units
  })
}

fn expect_supplied(survivor: ZonePlan, zone: Zone, plan: Plan) {
  expect survivor.airflow >= zone.required
  expect survivor.increase == survivor.airflow - zone.required
  expect survivor.headroom == survivor.working().sum(fan => fan.rated_max - fan.setting)
  expect survivor.delivered == 0 and survivor.shortfall == 0

  // With one unit less, some zone would be worse off.
  expect survivor.increase == 0 or plan.zones.any(other => {
    not other.survives()
      and coupling(zone, other) > 0
      and other.delivered.units - coupling(zone, other) < 100 * other.need()
  })
}

fn expect_covered(covered: ZonePlan, zones: [Zone], plan: Plan) {
  expect covered.working().all(fan => fan.setting == fan.rated_max)
  expect covered.increase == 0 and covered.headroom == 0

  var hundredths = 0
  for at, neighbour in zones {
    hundredths += plan.zones[at].increase * coupling(neighbour, covered)
    if covered.shortfall > 0 and coupling(neighbour, covered) > 0 {
      expect plan.zones[at].headroom == 0
    }
  }

  expect covered.delivered.units == hundredths
  expect covered.shortfall.units == max(100 * covered.need() - hundredths, 0)
}

// ## Browsing

pub data ListedFan {
  zone: Text,
  name: Text,
  rated_max: Int,
  setting: Int,
  headroom: Int,
  is_dead: Bool,
  is_failed: Bool,
  shortfall: Amount,
}

pub ListedFan is Json

// The lists of a hall's zones and fans say just what its current plan does.
pub fn expect_listed(plan: Plan, zones: [ZonePlan], fans: [ListedFan]) {
  expect zones == plan.zones.map(zone => ZonePlan { ..copy zone, fans: [] })
  expect fans == plan.zones.flat_map(zone => zone.fans.map(fan => ListedFan {
    zone: zone.name,
    name: fan.name,
    rated_max: fan.rated_max,
    setting: fan.setting,
    headroom: if fan.is_failed { 0 } else { fan.rated_max - fan.setting },
    is_dead: fan.is_dead,
    is_failed: fan.is_failed,
    shortfall: zone.shortfall,
  }))
}
