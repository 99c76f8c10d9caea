// The lemmas and terms that only the planner's proofs use. Nothing here runs, or is promised to a
// caller.
part of planner

// ## For choosing the increases

spec fn reaching(target: Str, zones: [Zone], increases: [Int]) -> Int {
  range_list(0, zones.size).sum(at => increases[at] * measured(zones[at], target))
}

// A needy zone is either covered, or has every neighbour that reaches it flat out.
spec fn is_best_served(needy: Zone, zones: [Zone], faults: Faults, increases: [Int]) -> Bool {
  reaching(needy.name, zones, increases) >= 100 * faults.need(needy) or every at, zone in zones {
    measured(zone, needy.name) == 0 or increases[at] == faults.spare(zone)
  }
}

spec fn is_shared(source: Zone, zones: [Zone], faults: Faults) -> Bool {
  zones.filter(zone => faults.is_needy(zone)).sum(target => measured(source, target.name)) > 100
}

spec fn are_unshared_flat_out(zones: [Zone], faults: Faults, increases: [Int]) -> Bool {
  require increases.size == zones.size

  every at, zone in zones {
    is_shared(zone, zones, faults) or increases[at] == flat_out(zone, faults)
  }
}

// What one zone would deliver to `target`, if every unshared zone were flat out.
spec fn best_from(at: Int, target: Str, zones: [Zone], faults: Faults, increases: [Int]) -> Int {
  require 0 <= at < zones.size and increases.size == zones.size

  increase = if is_shared(zones[at], zones, faults) {
    increases[at]
  } else {
    flat_out(zones[at], faults)
  }

  increase * measured(zones[at], target)
}

spec fn reaching_at_best(target: Str, zones: [Zone], faults: Faults, increases: [Int]) -> Int {
  require increases.size == zones.size

  range_list(0, zones.size).sum(at => best_from(at, target, zones, faults, increases))
}

// One unit less would hurt a needy zone, even with every unshared zone flat out.
spec fn is_last_resort(raised: Zone, zones: [Zone], faults: Faults, increases: [Int]) -> Bool {
  require increases.size == zones.size

  any zone in zones {
    faults.is_needy(zone)
      and needs_last_unit(
        raised,
        zone.name,
        reaching_at_best(zone.name, zones, faults, increases) - 100 * faults.need(zone),
      )
  }
}

// What becomes of the air that reaches each zone, when the one at `at` is turned down by `cut`.
proof fn effects_of_cut(
  zones: [Zone],
  faults: Faults,
  before: [Int],
  after: [Int],
  at: Int,
  cut: Int,
) {
  require 0 <= at < zones.size and before.size == zones.size and cut >= 0
  require after == before.with_item_at(at, before[at] - cut)
  claim every zone in zones {
    reaching(zone.name, zones, after)
      == reaching(zone.name, zones, before) - cut * measured(zones[at], zone.name)
  } by {
    cut_lowers_reach(zone.name, zones, before, after, at, cut)
  }

  // So a shared zone that's needed at its own turn is still needed after the later ones.
  claim every zone in zones {
    reaching_at_best(zone.name, zones, faults, after)
      <= reaching_at_best(zone.name, zones, faults, before)
  }

  claim every zone in zones {
    if are_unshared_flat_out(zones, faults, after) {
      reaching_at_best(zone.name, zones, faults, after) == reaching(zone.name, zones, after)
    }
  } by {
    already_at_best(zone.name, zones, faults, after)
  }
}

proof fn cut_lowers_reach(
  target: Str,
  zones: [Zone],
  before: [Int],
  after: [Int],
  at: Int,
  cut: Int,
) {
  require 0 <= at < zones.size and before.size == zones.size
  require after == before.with_item_at(at, before[at] - cut)
  claim reaching(target, zones, after)
    == reaching(target, zones, before) - cut * measured(zones[at], target)

  sum_differs_at(
    range_list(0, zones.size),
    at,
    other => after[other] * measured(zones[other], target),
    other => before[other] * measured(zones[other], target),
  )
}

// This applies at each shared zone's turn, since no unshared zone has had its own yet.
proof fn already_at_best(target: Str, zones: [Zone], faults: Faults, increases: [Int]) {
  require increases.size == zones.size
  claim if are_unshared_flat_out(zones, faults, increases) {
    reaching_at_best(target, zones, faults, increases) == reaching(target, zones, increases)
  }
}

// ## For reporting them

spec fn has_safe_settings(zone: ZonePlan) -> Bool {
  every fan in zone.fans {
    0 <= fan.setting <= fan.rated_max
      and fan.is_failed == (fan.is_dead or zone.is_failed)
      and if fan.is_failed {
        fan.setting == 0
      } else {
        not zone.is_needy() or fan.setting == fan.rated_max
      }
  }
}

// A zone's numbers agree with each other, and with its fans.
spec fn is_consistent(zone: ZonePlan) -> Bool {
  reports_its_fans(zone)
    and has_safe_settings(zone)
    and zone.is_weak == (not zone.is_failed and working_ratings(zone) < zone.required)
    and zone.shortfall.units == max(100 * lacking(zone) - zone.delivered.units, 0)
    and zone.shortfall.units <= 100 * max_airflow
}

// `planned` says what the increases ask of the zone at `at`, and what they deliver to it.
spec fn shows_increases(
  planned: ZonePlan,
  at: Int,
  zones: [Zone],
  faults: Faults,
  increases: [Int],
) -> Bool {
  require 0 <= at < zones.size and increases.size == zones.size

  planned.name == zones[at].name
    and planned.is_needy() == faults.is_needy(zones[at])
    and planned.increase == increases[at]
    and planned.increase + planned.headroom == flat_out(zones[at], faults)
    and if planned.is_needy() {
      lacking(planned) == faults.need(zones[at])
        and planned.delivered.units == reaching(planned.name, zones, increases)
    } else {
      lacking(planned) <= 0 and planned.delivered.units == 0
    }
}

// Restates what's known of the increases in terms of the plans that show them.
proof fn plans_agree(zones: [Zone], faults: Faults, increases: [Int], plans: [ZonePlan]) {
  require increases.size == zones.size and plans.size == zones.size
  require every at, planned in plans { shows_increases(planned, at, zones, faults, increases) }
  claim every zone in plans {
    reaching(zone.name, zones, increases)
      == range_list(0, zones.size).sum(at => plans[at].increase * measured(zones[at], zone.name))
  } by {
    sum_same(
      range_list(0, zones.size),
      at => increases[at] * measured(zones[at], zone.name),
      at => plans[at].increase * measured(zones[at], zone.name),
    )
  }

  claim every zone in zones {
    (percent_counted(zone, plans) > 100) == is_shared(zone, zones, faults)
  } by {
    counted_from_zones(zone, zones, faults, plans)
  }

  claim every zone in zones {
    reaching_at_best(zone.name, zones, faults, increases)
      == unshared_air(zone.name, zones, plans) + shared_air(zone.name, zones, plans)
  } by {
    plans_at_best(zone.name, zones, faults, increases, plans)
  }

  // The zone for which a shared one is the last resort can be found among the plans.
  claim every raised in zones {
    if is_last_resort(raised, zones, faults, increases) {
      any needy in plans {
        needy.is_needy()
          and needs_last_unit(
            raised,
            needy.name,
            unshared_air(needy.name, zones, plans)
              + shared_air(needy.name, zones, plans)
              - 100 * lacking(needy),
          )
      }
    }
  }
}

proof fn counted_from_zones(source: Zone, zones: [Zone], faults: Faults, plans: [ZonePlan]) {
  require plans.size == zones.size
  require every at, zone in zones {
    plans[at].name == zone.name and plans[at].is_needy() == faults.is_needy(zone)
  }

  claim percent_counted(source, plans)
    == zones.filter(zone => faults.is_needy(zone)).sum(target => measured(source, target.name))
}

// The plans say the same of shared zones as the increases that they were made from.
proof fn plans_at_best(
  target: Str,
  zones: [Zone],
  faults: Faults,
  increases: [Int],
  plans: [ZonePlan],
) {
  require increases.size == zones.size and plans.size == zones.size
  require every at, zone in zones {
    plans[at].increase == increases[at]
      and plans[at].increase + plans[at].headroom == flat_out(zone, faults)
      and (percent_counted(zone, plans) > 100) == is_shared(zone, zones, faults)
  }

  claim reaching_at_best(target, zones, faults, increases)
    == unshared_air(target, zones, plans) + shared_air(target, zones, plans)
}
