// A hall as its engineers describe it: its zones, their fans, and how air passes between them.
import json { Json }
import ./name { Name }

// Quotas, which are far above what a real hall has.
pub const max_zones = 500
pub const max_fans_per_zone = 64
pub const max_neighbours = 64
pub const max_airflow = 100_000_000
pub const max_capacity = max_fans_per_zone * max_airflow

// In whole units.
pub type Airflow = Int where 0 <= it <= max_airflow
pub type Percent = Int where 0 <= it <= 100

pub data Fan { name: Name, rated_max: Airflow }
pub Fan is Json

pub data Zone {
  name: Name,
  required: Airflow,
  fans: List<Fan>,
  // The couplings: how much of this zone's extra airflow reaches each neighbour.
  reaches: Map<Text, Percent> = Map(),
}
  where fans.size <= max_fans_per_zone, "has too many fans",
    reaches.size <= max_neighbours, "has too many neighbours",
    required <= fans.sum(fan => fan.rated_max), "requires more than its fans are rated for"

pub Zone is Json

pub fn Zone.coupling_to(self, neighbour: Str) -> Percent { @reaches.get(neighbour) else 0 }

pub data Layout { zones: List<Zone> } where zones.size <= max_zones, "has too many zones"
pub Layout is Json

// Each holds the positions of the zone, and the fan, where it was found.
pub type Problem =
  | repeated_zone(zone: Int)
  | repeated_fan(zone: Int, fan: Int)
  | reaches_itself(zone: Int)
  | unknown_neighbour(zone: Int)

// Returns the first name that's ambiguous, or that names no other zone.
pub fn Layout.problem(self) -> Problem? {
  var zone_names = Set<Text>()
  for at, zone in @zones {
    if not zone_names.add(zone.name) { return :repeated_zone(at) }
  }

  for at, zone in @zones {
    var fan_names = Set<Text>()
    for fan_at, fan in zone.fans {
      if not fan_names.add(fan.name) { return :repeated_fan(at, fan_at) }
    }

    for neighbour, _ in zone.reaches {
      if neighbour == zone.name { return :reaches_itself(at) }
      if not zone_names.has(neighbour) { return :unknown_neighbour(at) }
    }
  }

  none
}
