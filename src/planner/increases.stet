// The planner's first step, which chooses how far each zone is raised.
part of planner

// Starts with every surviving zone flat out, which is the best that any needy zone can get. Then
// turns each down as far as the needy zones can bear. The shared zones go first, while the others
// are still flat out. Within each group, it begins with the one that helps the needy zones least.
fn choose_increases(zones: [Zone], faults: Faults) -> List<Int> {
  require zones.size <= max_zones
  claim never panics
  claim result.size == zones.size
  claim every at, zone in zones { 0 <= result[at] <= faults.spare(zone) }
  claim every zone in zones {
    if faults.is_needy(zone) { is_best_served(zone, zones, faults, result) }
  }

  claim every at, raised in zones {
    result[at] == 0 or any zone in zones {
      faults.is_needy(zone)
        and needs_last_unit(
          raised,
          zone.name,
          reaching(zone.name, zones, result) - 100 * faults.need(zone),
        )
    }
  }

  claim every at, raised in zones {
    result[at] == 0
      or not is_shared(raised, zones, faults)
      or is_last_resort(raised, zones, faults, result)
  }

  var increases = zones.map(zone => faults.spare(zone))
  needy = zones.filter(zone => faults.is_needy(zone))

  // How many hundredths more than its need reach each needy zone. It's negative if it's short.
  var surpluses =
    needy.map(zone => hundredths_reaching(zone.name, zones, increases) - 100 * faults.need(zone))

  needy_names: List<Text> = needy.map(zone => zone.name)
  to_needy = zones.map(zone => sharing.percent_to_needy(zone, needy_names))
  order = List
    .filled_by(zones.size, at => at)
    .sorted_by(at => (not sharing.is_shared(to_needy[at]), to_needy[at]))
  prove every at in 0..zones.size { order.has(at) }
  prove every at, zone in zones { (to_needy[at] > 100) == is_shared(zone, zones, faults) }
  prove every turn in 1..order.size {
    to_needy[order[turn]] <= 100 or to_needy[order[turn - 1]] > 100
  }

  for turn, at in order {
    invariant increases.size == zones.size and surpluses.size == needy.size
    invariant every other, zone in zones { 0 <= increases[other] <= faults.spare(zone) }
    invariant every nth, zone in needy {
      surpluses[nth] == reaching(zone.name, zones, increases) - 100 * faults.need(zone)
    }

    invariant every surplus in surpluses {
      -100 * max_airflow <= surplus <= max_zones * max_capacity * 100
    }

    invariant every zone in needy { is_best_served(zone, zones, faults, increases) }
    invariant every done in order[..turn] {
      increases[done] == 0
        or any nth, zone in needy { needs_last_unit(zones[done], zone.name, surpluses[nth]) }
    }

    invariant if turn < order.size and to_needy[order[turn]] > 100 {
      every other, zone in zones {
        to_needy[other] > 100 or increases[other] == flat_out(zone, faults)
      }
    }

    invariant every done in order[..turn] {
      increases[done] == 0
        or to_needy[done] <= 100
        or is_last_resort(zones[done], zones, faults, increases)
    }

    percents = needy.map(zone => zones[at].coupling_to(zone.name))
    cut = bearable_cut(increases[at], percents, surpluses)
    spec before = increases
    increases[at] -= cut
    surpluses = List.filled_by(needy.size, nth => surpluses[nth] - cut * percents[nth])
    prove every zone in needy {
      reaching(zone.name, zones, increases)
        == reaching(zone.name, zones, before) - cut * measured(zones[at], zone.name)
    } by {
      cut_lowers_reach(zone.name, zones, before, increases, at, cut)
    }

    prove every zone in zones {
      reaching_at_best(zone.name, zones, faults, increases)
        <= reaching_at_best(zone.name, zones, faults, before)
    } by {
      cut_never_helps(zone.name, zones, faults, before, increases)
    }

    prove every zone in needy {
      to_needy[at] <= 100
        or reaching_at_best(zone.name, zones, faults, increases)
          == reaching(zone.name, zones, increases)
    } by {
      already_at_best(zone.name, zones, faults, increases)
    }

    prove increases[at] == 0 or any zone in needy {
      needs_last_unit(
        zones[at],
        zone.name,
        reaching(zone.name, zones, increases) - 100 * faults.need(zone),
      )
    }

    prove increases[at] == 0
      or to_needy[at] <= 100
      or is_last_resort(zones[at], zones, faults, increases)
  }

  increases
}

// How much of a zone's increase can go, without any needy zone becoming short, or shorter. The
// lists have its coupling to each of those, and their surpluses.
fn bearable_cut(increase: Int, percents: [Percent], surpluses: [Int]) -> Int {
  require increase >= 0 and percents.size == surpluses.size
  claim 0 <= result <= increase
  claim every nth, percent in percents {
    result * percent <= max(surpluses[nth], 0)
      and (result == 0 or percent == 0 or surpluses[nth] > 0)
  }

  claim result == increase
    or any nth, percent in percents { percent > max(surpluses[nth] - result * percent, 0) }

  var cut = increase
  for nth, percent in percents {
    if percent > 0 { cut = min(cut, max(surpluses[nth], 0) / percent) }
  }

  cut
}

fn hundredths_reaching(target: Str, zones: [Zone], increases: [Int]) -> Int {
  require increases.size == zones.size <= max_zones
  require increases.all(increase => 0 <= increase <= max_capacity)
  claim never panics
  claim result == reaching(target, zones, increases)
  claim 0 <= result <= max_zones * max_capacity * 100

  var total = 0
  for at, source in zones {
    invariant 0 <= total <= at * max_capacity * 100

    total += increases[at] * source.coupling_to(target)
  }

  total
}
