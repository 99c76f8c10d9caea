import ./layout { Airflow, Fan }

fn zone_with(required: Airflow, ratings: [Airflow]) -> Zone {
  Zone { name: "a", required, fans: ratings.map(rated_max => Fan { name: "f", rated_max }) }
}

expect for_zone(zone_with(60, [100, 50]), 0) == [40, 20]
expect for_zone(zone_with(60, [100, 50]), 30) == [60, 30]
expect for_zone(zone_with(2, [1, 0, 1, 1, 0]), 1) == [1, 0, 1, 1, 0]
expect for_zone(zone_with(0, []), 0) == []

test "in every small zone, the settings add up, stay in range and never drop below normal" {
  ratings: List<Airflow> = [each(0..4), each(0..4), each(0..4)]
  for required in 0..=ratings.sum() {
    zone = zone_with(required, ratings)
    normal = for_zone(zone, 0)
    for increase in 0..=ratings.sum() - required {
      settings = for_zone(zone, increase)
      expect settings.sum() == required + increase
      for at, setting in settings { expect 0 <= normal[at] <= setting <= ratings[at] }
    }
  }
}

test "the largest zone can run flat out" {
  most = layout.max_airflow
  zone = zone_with(most, List.filled(layout.max_fans_per_zone, most))
  expect for_zone(zone, zone.spare()) == List.filled(layout.max_fans_per_zone, most)
}
