// Keeps a hall's layout in the tables zone, fan and coupling.
import sql { Row }
import server/db { Tx }
import ./access { Hall, LockedPlans }
import ./layout { Airflow, Fan, Layout, Percent, Zone }
import ./name { Name }

data ZoneRow is Row { hall: Text, name: Name, required: Airflow }
data FanRow is Row { hall: Text, zone: Text, name: Name, rated_max: Airflow }
data CouplingRow is Row { hall: Text, zone: Text, neighbour: Text, percent: Percent }

// Everything is in order of name, so a plan doesn't depend on how its layout was listed.
pub fn load(edit tx: Tx, hall: Hall) -> Layout {
  var fans = Map<Text, List<Fan>>()
  for fan in tx.all<FanRow>("select * from {hall.fans()} order by zone, name") {
    fans.get_or_insert(fan.zone, []).push(Fan { name: fan.name, rated_max: fan.rated_max })
  }

  var reaches = Map<Text, Map<Text, Percent>>()
  for row in tx.all<CouplingRow>("select * from {hall.couplings()} order by zone, neighbour") {
    reaches.get_or_insert(row.zone, Map()).put(row.neighbour, row.percent)
  }

  var zones = List<Zone>()
  for zone in tx.all<ZoneRow>("select * from {hall.zones()} order by name") {
    zones.push(Zone {
      name: zone.name,
      required: zone.required,
      fans: fans.swap_remove(zone.name) else [],
      reaches: reaches.swap_remove(zone.name) else Map(),
    })
  }

  Layout { zones }
}

// Returns the names of the zones that the hall had before.
pub fn replace(edit tx: Tx, locked: LockedPlans, new: Layout) -> List<Text> {
  hall = locked.hall.name
  var zones = List<ZoneRow>(), fans = List<FanRow>(), couplings = List<CouplingRow>()
  for zone in new.zones {
    zones.push(ZoneRow { hall, name: zone.name, required: zone.required })
    for fan in zone.fans {
      fans.push(FanRow { hall, zone: zone.name, name: fan.name, rated_max: fan.rated_max })
    }

    for neighbour, percent in zone.reaches {
      couplings.push(CouplingRow { hall, zone: zone.name, neighbour, percent })
    }
  }

  tx.execute("delete from {locked.couplings()} where true")
  tx.execute("delete from {locked.fans()} where true")
  old_zones = tx.execute_all<Text>("delete from {locked.zones()} where true returning name")
  _ = tx.insert_all(locked.zones(), zones)
  _ = tx.insert_all(locked.fans(), fans)
  _ = tx.insert_all(locked.couplings(), couplings)
  old_zones
}
