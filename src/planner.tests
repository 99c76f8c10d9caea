import random
import ./layout { Airflow, Fan }

// A zone with one fan.
fn zone(name: Str, required: Airflow, rated_max: Airflow, reaches: [(Text, Percent)] = []) -> Zone {
  Zone { name, required, fans: [Fan { name: "f", rated_max }], reaches: Map.of_pairs(reaches) }
}

fn plan_for(zones: [Zone], failed: [Text]) -> List<ZonePlan> {
  plan(zones, Faults { failed: Set.of(failed) })
}

fn airflows(plans: [ZonePlan]) -> List<Int> { plans.map(each_plan => each_plan.airflow) }

test "with no failure, each zone moves just what it requires" {
  expect airflows(plan_for([zone("a", 10, 50, [("b", 50)]), zone("b", 20, 50)], [])) == [10, 20]
  expect plan_for([], ["a"]) == []
}

test "the best-coupled neighbour is raised first, and a zone that isn't one is left alone" {
  plans = plan_for(
    [
      zone("failed", 100, 150, [("far", 90)]),
      zone("loose", 50, 500, [("failed", 25)]),
      zone("tight", 50, 150, [("failed", 80)]),
      zone("far", 50, 500, [("loose", 90), ("failed", 0)]),
    ],
    ["failed"],
  )

  expect airflows(plans) == [0, 130, 150, 50]
  expect plans[0].delivered == 100 and plans[0].shortfall == 0
}

test "a shortfall is exact, down to a fraction of a unit" {
  plans = plan_for([zone("failed", 2, 2), zone("b", 10, 15, [("failed", 33)])], ["failed"])
  expect plans[0].delivered == 1.65 and plans[0].shortfall == 0.35
}

test "an increase is rounded up to cover the loss" {
  plans = plan_for([zone("failed", 10, 10), zone("b", 0, 99, [("failed", 30)])], ["failed"])
  expect plans[1].increase == 34 and plans[0].delivered == 10.2 and plans[0].shortfall == 0
}

test "a failed neighbour gives nothing" {
  plans = plan_for([zone("a", 10, 99, [("b", 90)]), zone("b", 20, 99, [("a", 90)])], ["a", "b"])
  expect airflows(plans) == [0, 0] and plans[0].shortfall == 10 and plans[1].shortfall == 20
}

test "one increase reaches two failed zones" {
  to_c: Percent = each(40, 41)
  zones = [zone("a", 30, 30), zone("b", 0, 500, [("a", 60), ("c", to_c)]), zone("c", 4, 4)]
  plans = plan_for(zones, ["a", "c"])
  expect airflows(plans) == [0, 50, 0] and plans[2].delivered.units == 50 * to_c
}

// ## Dead fans

// Its fans are named by their positions.
fn zone_of_fans(
  name: Str,
  required: Airflow,
  ratings: [Airflow],
  reaches: [(Text, Percent)] = [],
) -> Zone {
  fans = List.filled_by(ratings.size, at => Fan { name: "{at}", rated_max: ratings[at] })
  Zone { name, required, fans, reaches: Map.of_pairs(reaches) }
}

fn dead_in_a(fans: [Text]) -> Faults { Faults { dead: Map.of_pairs([("a", Set.of(fans))]) } }

fn settings_of(planned: ZonePlan) -> List<Int> { planned.fans.map(fan => fan.setting) }

test "a zone survives just while its working fans can meet its requirement" {
  required: Airflow = each(120, 121)
  zones = [zone_of_fans("a", required, [60, 60, 60]), zone_of_fans("b", 0, [9], [("a", 50)])]
  plans = plan(zones, dead_in_a(["0"]))
  expect settings_of(plans[0]) == [0, 60, 60] and plans[0].headroom == 0
  expect plans[0].is_weak == (required == 121) and plans[1].increase == 2 * (required - 120)
  expect plans[1].dead_fans == 0
}

test "a zone with no working fan is weak, unless it requires nothing" {
  required: Airflow = each(0, 1)
  [planned] = plan([zone_of_fans("a", required, [5])], dead_in_a(["0"])) else panic("one zone")
  expect planned.is_weak == (required == 1) and not planned.is_failed
  expect planned.shortfall.units == 100 * required
}

test "a surviving zone's working fans are set as if the dead one weren't there" {
  ratings: List<Airflow> = [each(1, 7), each(0, 4, 9), each(2, 5)]
  for required in 0..=ratings.sum() {
    for dead_at in 0..=3 {
      var with_dead = copy ratings
      with_dead.insert(dead_at, 50)
      plans = plan([zone_of_fans("a", required, with_dead, [("b", 100)]), zone("b", 3, 3)], Faults {
        ..dead_in_a(["{dead_at}"]),
        failed: Set.of(["b"]),
      })

      without =
        plan_for([zone_of_fans("a", required, ratings, [("b", 100)]), zone("b", 3, 3)], ["b"])
      var settings = settings_of(without[0])
      settings.insert(dead_at, 0)
      expect settings_of(plans[0]) == settings and plans[1] == without[1]
    }
  }
}

test "a weak zone's neighbours are planned as for a failed zone that requires just its need" {
  need: Airflow = each(1, 30, 80)
  others: List<Zone> = [
    zone("b", 100, 100),
    zone("m", 100, 200, [("a", 80), ("b", 80)]),
    zone("p", 100, each(100, 200), [("a", 50)]),
    zone("q", 100, each(100, 300), [("b", 50)]),
  ]
  weak = plan([zone_of_fans("a", need + 20, [100, 20], [("b", 90)])] + others, Faults {
    ..dead_in_a(["0"]),
    failed: Set.of(["b"]),
  })

  failed = plan_for([zone("a", need, need)] + others, ["a", "b"])
  expect weak[1..] == failed[1..] and settings_of(weak[0]) == [0, 20]
  expect weak[0].delivered == failed[0].delivered and weak[0].shortfall == failed[0].shortfall
}

// ## Any hall of four zones, against the spec's own words

type Small = Int where 0 <= it <= 12
type Sketch { required: Small, spare: Small, is_failed: Bool, percents: [Percent; 4] }

fn plan_sketches(sketches: [Sketch; 4]) -> List<ZonePlan> {
  var zones = List<Zone>(), failed = List<Text>()
  for at, sketch in sketches {
    reaches =
      List.filled_by(4, to => ("z{to}", sketch.percents[to])).filter(pair => pair.0 != "z{at}")
    zones.push(zone("z{at}", sketch.required, sketch.required + sketch.spare, reaches))
    if sketch.is_failed { failed.push("z{at}") }
  }

  plan_for(zones, failed)
}

// In hundredths.
fn model_delivered(sketches: [Sketch; 4], increases: [Int], to: Int) -> Int {
  List.filled_by(4, from => increases[from] * sketches[from].percents[to]).sum()
}

fn model_shortfalls(sketches: [Sketch; 4], increases: [Int]) -> List<Int> {
  List.filled_by(4, to => {
    missing = 100 * sketches[to].required - model_delivered(sketches, increases, to)
    if sketches[to].is_failed and missing > 0 { missing } else { 0 }
  })
}

test "each shortfall is the least possible, and no zone is raised further than that takes" (
  sketches: [Sketch; 4],
) {
  plans = plan_sketches(sketches)
  increases = plans.map(each_plan => each_plan.increase)
  flat_out: List<Int> = sketches.map(sketch => if sketch.is_failed { 0 } else { sketch.spare })
  least = model_shortfalls(sketches, flat_out)
  expect plans.map(each_plan => each_plan.shortfall.units) == least

  for at, sketch in sketches {
    expect 0 <= increases[at] <= flat_out[at]
    if sketch.is_failed {
      expect plans[at].delivered.units == model_delivered(sketches, increases, at)
    } else {
      expect plans[at].fans[0].setting == sketch.required + increases[at]
    }

    if increases[at] > 0 {
      var lower = copy increases
      lower[at] -= 1
      expect model_shortfalls(sketches, lower) != least
    }
  }
}

test "one failure is covered with the least extra airflow in all" (drawn: [Sketch; 4]) {
  var sketches = drawn
  for at in 0..4 { sketches[at].is_failed = at == 0 }
  plans = plan_sketches(sketches)
  total = plans.sum(each_plan => each_plan.increase)

  for b in 0..=sketches[1].spare {
    for c in 0..=sketches[2].spare {
      for d in 0..=sketches[3].spare {
        if b + c + d < total {
          expect model_shortfalls(sketches, [0, b, c, d])[0] > plans[0].shortfall.units
        }
      }
    }
  }
}

// This draws evenly, since few generated sketches would have two failures and a choice of cover.
fn draw(edit rng: random.Rng, is_failed: Bool) -> Sketch {
  var percents: [Percent; 4] = [0; 4]
  for edit percent in percents { percent = [0, 50, rng.below(101)][rng.below(3)] }
  Sketch { required: rng.below(7), spare: rng.below(13), is_failed, percents }
}

test "a shared zone is only raised if the unshared ones, flat out, couldn't take its last unit" (
  seed: u64,
) {
  var rng = random.new(seed)
  sketches = [
    draw(edit rng, true),
    draw(edit rng, true),
    draw(edit rng, false),
    draw(edit rng, false),
  ]
  plans = plan_sketches(sketches)
  is_shared = sketches.map(sketch => sketch.percents[0] + sketch.percents[1] > 100)
  for raised in 2..4 {
    if not is_shared[raised] or plans[raised].increase == 0 { continue }
    var lower = List.filled_by(4, at => {
      plans[at].increase + if is_shared[at] { 0 } else { plans[at].headroom }
    })

    lower[raised] -= 1
    expect model_shortfalls(sketches, lower) != plans.map(each_plan => each_plan.shortfall.units)
  }
}
