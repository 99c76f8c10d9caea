import ./layout { Airflow, Fan, Percent }

// A zone with one fan.
fn zone(name: Str, required: Airflow, rated_max: Airflow, reaches: [(Text, Percent)] = []) -> Zone {
  Zone { name, required, fans: [Fan { name: "f", rated_max }], reaches: Map.of_pairs(reaches) }
}

fn totals_for(zones: [Zone], failed: [Text]) -> Totals {
  build(Layout { zones }, Faults { failed: Set.of(failed) }).totals
}

test "a plan overcounts if a raised zone's couplings to the failed ones are over 100%" {
  to_c: Percent = each(40, 41)
  zones = [zone("a", 30, 30), zone("b", 0, 500, [("a", 60), ("c", to_c)]), zone("c", 4, 4)]
  expect totals_for(zones, ["a", "c"]).overcounts == (to_c == 41)
  expect not totals_for(zones, ["a"]).overcounts
}

// `m` reaches both `a` and `b`, and `p` and `q` reach one each.
fn plan_around_m(p_rating: Airflow, failed: [Text]) -> HallPlan {
  zones: List<Zone> = [
    zone("a", 80, 100),
    zone("b", 80, 100),
    zone("m", 100, 200, [("a", 80), ("b", 80)]),
    zone("p", 100, p_rating, [("a", 50)]),
    zone("q", 100, 300, [("b", 50)]),
  ]
  build(Layout { zones }, Faults { failed: Set.of(failed) })
}

fn increases_in(built: HallPlan) -> List<Int> { built.zones.map(planned => planned.increase) }

test "a shared zone isn't raised if the others can cover the loss" {
  expect increases_in(plan_around_m(300, ["a"])) == [0, 0, 100, 0, 0]

  built = plan_around_m(300, ["a", "b"])
  expect increases_in(built) == [0, 0, 0, 160, 160]
  expect built.zones[0].delivered == 80 and built.zones[1].delivered == 80
  expect not built.totals.overcounts
}

test "a shared zone makes up just what the others can't" {
  built = plan_around_m(200, ["a", "b"])
  expect increases_in(built) == [0, 0, 38, 100, 100]
  expect built.zones[0].delivered == 80.4 and built.zones[1].delivered == 80.4
  expect built.totals.shortfall == 0 and built.totals.overcounts
}

test "a zone that isn't raised can't overcount" {
  zones = [zone("a", 30, 30), zone("b", 5, 5, [("a", 100), ("c", 100)]), zone("c", 4, 4)]
  expect not totals_for(zones, ["a", "c"]).overcounts
}

test "one zone's surplus doesn't offset another's shortfall, and only the layout's zones count" {
  zones = [
    zone("a", 1, 1),
    zone("b", 0, 50, [("a", 90), ("c", 1)]),
    zone("c", 4, 4),
    zone("d", 2, 9),
  ]
  expect totals_for(zones, ["a", "c", "gone"]) == Totals {
    failed_zones: 2,
    weak_zones: 0,
    dead_fans: 0,
    headroom: 7,
    shortfall: 3.5,
    overcounts: false,
  }
}
