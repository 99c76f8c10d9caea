// The planner's first step, which chooses how far each zone is raised.
part of planner

// Starts with every surviving zone flat out, which is the best that any needy zone can get. Then
// turns each down as far as the needy zones can bear.
fn choose_increases(zones: [Zone], faults: Faults) -> List<Int> {
  require zones.size <= max_zones
  claim never panics
  claim result.size == zones.size
  claim every at, zone in zones { 0 <= result[at] <= faults.spare(zone) }
  claim every zone in zones {
    if faults.is_needy(zone) { is_best_served(zone, zones, faults, result) }
  }

  claim every at, raised in zones {
    result[at] == 0 or any zone in zones {
      faults.is_needy(zone)
        and needs_last_unit(
          raised,
          zone.name,
          reaching(zone.name, zones, result) - 100 * faults.need(zone),
        )
    }
  }

  claim every at, raised in zones {
    result[at] == 0
      or not is_shared(raised, zones, faults)
      or is_last_resort(raised, zones, faults, result)
  }

  var increases = zones.map(zone => faults.spare(zone))
  needy = zones.filter(zone => faults.is_needy(zone))

  // How many hundredths more than its need reach each needy zone. It's negative if it's short.
  var surpluses =
    needy.map(zone => hundredths_reaching(zone.name, zones, increases) - 100 * faults.need(zone))

  names: List<Text> = needy.map(zone => zone.name)
  percents_to_needy = zones.map(zone => sharing.percent_to_needy(zone, names))
  prove every at, zone in zones {
    (percents_to_needy[at] > 100) == is_shared(zone, zones, faults)
  }

  order = turn_down_order(percents_to_needy)
  for turn, at in order {
    invariant increases.size == zones.size and surpluses.size == needy.size
    invariant every other, zone in zones { 0 <= increases[other] <= faults.spare(zone) }
    invariant every nth, zone in needy {
      surpluses[nth] == reaching(zone.name, zones, increases) - 100 * faults.need(zone)
    }

    invariant every surplus in surpluses {
      -100 * max_airflow <= surplus <= max_zones * max_capacity * 100
    }

    invariant every zone in needy { is_best_served(zone, zones, faults, increases) }
    invariant every done in order[..turn] {
      increases[done] == 0
        or any nth, zone in needy { needs_last_unit(zones[done], zone.name, surpluses[nth]) }
    }

    invariant if turn < order.size and is_shared(zones[order[turn]], zones, faults) {
      are_unshared_flat_out(zones, faults, increases)
    }

    invariant every done in order[..turn] {
      increases[done] == 0
        or not is_shared(zones[done], zones, faults)
        or is_last_resort(zones[done], zones, faults, increases)
    }

    couplings = needy.map(zone => zones[at].coupling_to(zone.name))
    cut = bearable_cut(increases[at], couplings, surpluses)
    spec before = increases
    increases[at] -= cut
    surpluses = List.filled_by(needy.size, nth => surpluses[nth] - cut * couplings[nth])

    proof effects_of_cut(zones, faults, before, increases, at, cut)
    prove increases[at] == 0 or any zone in needy {
      needs_last_unit(
        zones[at],
        zone.name,
        reaching(zone.name, zones, increases) - 100 * faults.need(zone),
      )
    }

    prove increases[at] == 0
      or not is_shared(zones[at], zones, faults)
      or is_last_resort(zones[at], zones, faults, increases)
  }

  increases
}

// Returns the zones' positions. The shared zones go first, while the others are still flat out.
// Within each group, it begins with the one that helps the needy zones least.
fn turn_down_order(percents_to_needy: [Int]) -> List<Int> {
  claim every at in result { 0 <= at < percents_to_needy.size }
  claim every at in 0..percents_to_needy.size { result.has(at) }
  claim every turn in 1..result.size {
    if percents_to_needy[result[turn]] > 100 { percents_to_needy[result[turn - 1]] > 100 }
  }

  positions = List.filled_by(percents_to_needy.size, at => at)
  positions.sorted_by(at => (not sharing.is_shared(percents_to_needy[at]), percents_to_needy[at]))
}

// How much of a zone's increase can go, without any needy zone becoming short, or shorter. The
// lists have its coupling to each of those, and their surpluses.
fn bearable_cut(increase: Int, couplings: [Percent], surpluses: [Int]) -> Int {
  require increase >= 0 and couplings.size == surpluses.size
  claim 0 <= result <= increase
  claim every nth, percent in couplings {
    result * percent <= max(surpluses[nth], 0)
      and (result == 0 or percent == 0 or surpluses[nth] > 0)
  }

  claim result == increase
    or any nth, percent in couplings { percent > max(surpluses[nth] - result * percent, 0) }

  var cut = increase
  for nth, percent in couplings {
    if percent > 0 { cut = min(cut, max(surpluses[nth], 0) / percent) }
  }

  cut
}

fn hundredths_reaching(target: Str, zones: [Zone], increases: [Int]) -> Int {
  require increases.size == zones.size <= max_zones
  require increases.all(increase => 0 <= increase <= max_capacity)
  claim never panics
  claim result == reaching(target, zones, increases)
  claim 0 <= result <= max_zones * max_capacity * 100

  var total = 0
  for at, source in zones {
    invariant 0 <= total <= at * max_capacity * 100

    total += increases[at] * source.coupling_to(target)
  }

  total
}
