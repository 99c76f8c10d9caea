// Refuses a new layout for what it has, or for what it leaves out.
import error
import sql { Row }
import server/db { Tx }
import ./access { LockedHall }
import ./layout { Layout }

pub fn check_names(new: Layout) {
  problem = new.problem() else return
  (reason, field): (error.Sentence, Text) = match problem {
    :repeated_zone(zone) => ("two zones have this name", "zones[{zone}].name")
    :repeated_fan(zone, fan) =>
      ("two of a zone's fans have this name", "zones[{zone}].fans[{fan}].name")
    :reaches_itself(zone) => ("a zone can't be its own neighbour", "zones[{zone}].reaches")
    :unknown_neighbour(zone) => ("a neighbour isn't in the layout", "zones[{zone}].reaches")
  }

  fail error.with_field(error.bad_request(reason), field)
}

// ## A layout keeps what's broken
// Both queries take the new layout's rows away from the hall's faults, and name the first that's
// left. They have `except` and not a join, which Postgres might run as nested loops, since it has
// no statistics on those rows yet.

// Call this once the new layout is written. `old_zones` names the zones of the one that it
// replaced.
pub fn check_faults_kept(edit tx: Tx, locked: LockedHall, old_zones: [Text]) {
  check_failed_zones_kept(edit tx, locked, old_zones)
  check_dead_fans_kept(edit tx, locked)
}

// Earlier builds let a layout drop a failed zone. Such a failure blocks nothing, so only those of
// `old_zones` count. No build has let one drop a dead fan.
fn check_failed_zones_kept(edit tx: Tx, locked: LockedHall, old_zones: [Text]) {
  first = tx.one<Text>("""
    select zone from {locked.failures()} where zone = any({old_zones})
    except select name from {locked.hall.zones()} order by zone limit 1
    """)
    else return

  reason: error.Sentence = "this zone has failed, and has to stay in the layout until it's repaired"
  fail error.with_field(error.conflict(reason, code: "zone_failed"), first)
}

data DeadFan is Row { zone: Text, fan: Text }

fn check_dead_fans_kept(edit tx: Tx, locked: LockedHall) {
  first = tx.one<DeadFan>("""
    select zone, fan from {locked.dead_fans()}
    except select zone, name from {locked.hall.fans()} order by zone, fan limit 1
    """)
    else return

  reason: error.Sentence = "this fan is dead, and has to stay in its zone until it's repaired"
  fail error.with_field(error.conflict(reason, code: "fan_failed"), "{first.zone}/{first.fan}")
}
