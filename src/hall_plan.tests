import ./layout { Airflow, Fan, Percent }

// A zone with one fan.
fn zone(name: Str, required: Airflow, rated_max: Airflow, reaches: [(Text, Percent)] = []) -> Zone {
  Zone { name, required, fans: [Fan { name: "f", rated_max }], reaches: Map.of_pairs(reaches) }
}

fn totals_for(zones: [Zone], failed: [Text]) -> Totals {
  build(Layout { zones }, Set.of(failed)).totals
}

test "a plan overcounts if a raised zone's couplings to the failed ones are over 100%" {
  to_c: Percent = each(40, 41)
  zones = [zone("a", 30, 30), zone("b", 0, 500, [("a", 60), ("c", to_c)]), zone("c", 4, 4)]
  expect totals_for(zones, ["a", "c"]).overcounts == (to_c == 41)
  expect not totals_for(zones, ["a"]).overcounts
}

test "a zone that isn't raised can't overcount" {
  zones = [zone("a", 30, 30), zone("b", 5, 5, [("a", 100), ("c", 100)]), zone("c", 4, 4)]
  expect not totals_for(zones, ["a", "c"]).overcounts
}

test "one zone's surplus doesn't offset another's shortfall, and only the layout's zones count" {
  zones = [
    zone("a", 1, 1),
    zone("b", 0, 50, [("a", 90), ("c", 1)]),
    zone("c", 4, 4),
    zone("d", 2, 9),
  ]
  expect totals_for(zones, ["a", "c", "gone"])
    == Totals { failed_zones: 2, headroom: 7, shortfall: 3.5, overcounts: false }
}
