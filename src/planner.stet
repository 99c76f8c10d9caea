// Plans a hall's zones so as to cover the needy ones, which are those that are failed or weak. The
// claims below say what a plan promises, and the rest is in src/planner/:
// - types.stet has what a plan holds.
// - increases.stet chooses how far each zone is raised.
// - reporting.stet sets the fans, and says what that achieves.
// - terms.stet defines the words that the claims use, and lemmas.stet helps to prove them.
//
// An increase times a percentage is a whole number of hundredths of a unit. So the sums here are in
// hundredths, and nothing is ever rounded.
import json { Json }
import sql { Row }
import ./fan_settings
import ./faults { Faults, flat_out, was_reported }
import ./layout { Percent, Zone, max_airflow, max_capacity, max_fans_per_zone, max_zones }
import ./sharing

part planner/types, planner/increases, planner/reporting, planner/terms, planner/lemmas

// Returns a plan for each of `zones`, in order.
pub fn plan(zones: [Zone], faults: Faults) -> List<ZonePlan> {
  require zones.size <= max_zones
  claim never panics
  claim result.size == zones.size
  claim every at, zone in zones { is_plan_of(result[at], zone, faults) }

  // No fan is set above its rated maximum.
  claim every zone in result {
    every fan in zone.fans { 0 <= fan.setting <= fan.rated_max }
  }

  // A dead fan is asked for nothing, and nor is any fan of a failed zone.
  claim every zone in result {
    every fan in zone.fans {
      if fan.is_dead or zone.is_failed { fan.setting == 0 }
    }
  }

  // A zone is weak just if it hasn't failed, and its working fans can't meet its requirement.
  claim every zone in result {
    zone.is_weak == (not zone.is_failed and working_ratings(zone) < zone.required)
  }

  // A surviving zone's fans move at least what it requires.
  claim every zone in result { zone.is_needy() or moved(zone) >= zone.required }

  // A weak zone's working fans run at their ratings.
  claim every zone in result {
    every fan in zone.fans {
      if zone.is_weak and not fan.is_dead { fan.setting == fan.rated_max }
    }
  }

  // What's reported of a zone is what its fans are set to do.
  claim every zone in result { reports_its_fans(zone) }

  // A needy zone is delivered the sum of each increase times its coupling, and no other has any.
  claim every zone in result {
    if zone.is_needy() {
      zone.delivered.units
        == range_list(0, zones.size).sum(at => result[at].increase * measured(zones[at], zone.name))
    } else {
      zone.delivered.units == 0
    }
  }

  // Whatever that and its own fans leave of a zone's requirement is its shortfall.
  claim every zone in result {
    zone.shortfall.units == max(100 * lacking(zone) - zone.delivered.units, 0)
  }

  // No zone goes short while one of its own working fans could give more.
  claim every zone in result {
    every fan in zone.fans {
      if zone.shortfall.units > 0 { fan.is_failed or fan.setting == fan.rated_max }
    }
  }

  // No zone goes short while a neighbour that reaches it could give more.
  claim every short in result {
    every at, neighbour in zones {
      if short.shortfall.units > 0 and measured(neighbour, short.name) > 0 {
        result[at].headroom == 0
      }
    }
  }

  // A zone is only raised if one unit less would leave a needy zone short, or shorter. So with no
  // failure, none is.
  claim every at, raised in zones {
    result[at].increase == 0 or any needy in result {
      needy.is_needy()
        and needs_last_unit(raised, needy.name, needy.delivered.units - 100 * lacking(needy))
    }
  }

  // A shared zone is the last resort. It's only raised if that would still be so with every
  // unshared zone flat out, and the other shared zones as planned.
  claim every at, raised in zones {
    result[at].increase == 0 or percent_counted(raised, result) <= 100 or any needy in result {
      needy.is_needy()
        and needs_last_unit(
          raised,
          needy.name,
          unshared_air(needy.name, zones, result)
            + shared_air(needy.name, zones, result)
            - 100 * lacking(needy),
        )
    }
  }

  // So the whole hall's totals can't overflow.
  claim every zone in result {
    0 <= zone.headroom <= max_capacity
      and 0 <= zone.shortfall.units <= 100 * max_airflow
      and 0 <= zone.dead_fans <= max_fans_per_zone
  }

  increases = choose_increases(zones, faults)
  plans = List.filled_by(zones.size, at => zone_plan(at, zones, faults, increases))
  proof plans_agree(zones, faults, increases, plans)
  plans
}
