// What the controller has reported broken in a hall, and what that leaves of each zone.
import ./layout { Fan, Zone, max_airflow, max_capacity }

pub data Faults {
  failed: Set<Text> = Set(),           // the zones that were reported as a whole
  dead: Map<Text, Set<Text>> = Map(),  // the fans that were reported, by their zone
}

pub fn Faults.is_dead(self, zone: Zone, fan: Fan) -> Bool {
  @dead.get(zone.name) is some(names) and names.has(fan.name)
}

// The most that each of a zone's fans can move now.
pub fn Faults.limits(self, zone: Zone) -> List<Int> {
  is_failed = @failed.has(zone.name)
  zone.fans.map(fan => if is_failed or @is_dead(zone, fan) { 0 } else { fan.rated_max })
}

pub fn Faults.capacity(self, zone: Zone) -> Int {
  claim never panics
  claim 0 <= result <= max_capacity
  claim if @failed.has(zone.name) { result == 0 }

  @limits(zone).sum()
}

// It's failed or weak. Any other zone survives.
pub fn Faults.is_needy(self, zone: Zone) -> Bool {
  @failed.has(zone.name) or @capacity(zone) < zone.required
}

// The part of its requirement that a zone's own fans can't move.
pub fn Faults.need(self, zone: Zone) -> Int {
  claim 0 <= result <= max_airflow

  max(zone.required - @capacity(zone), 0)
}

// What a zone's fans can add to its own requirement.
pub fn Faults.spare(self, zone: Zone) -> Int {
  claim 0 <= result <= max_capacity
  claim result == flat_out(zone, self)

  max(@capacity(zone) - zone.required, 0)
}

pub spec fn was_reported(fan: Fan, zone: Zone, faults: Faults) -> Bool {
  if faults.dead.get(zone.name) is some(names) { names.has(fan.name) } else { false }
}

// A zone's increase when its working fans run at their ratings.
pub spec fn flat_out(zone: Zone, faults: Faults) -> Int {
  working = zone.fans.sum(fan => if was_reported(fan, zone, faults) { 0 } else { fan.rated_max })
  if faults.failed.has(zone.name) or working < zone.required { 0 } else { working - zone.required }
}
