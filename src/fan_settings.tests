expect for_zone([100, 50], 60, 0) == [40, 20]
expect for_zone([100, 50], 60, 30) == [60, 30]
expect for_zone([1, 0, 1, 1, 0], 2, 1) == [1, 0, 1, 1, 0]
expect for_zone([], 0, 0) == []

test "in every small zone, the settings add up, stay in range and never drop below normal" {
  ratings: List<Int> = [each(0..4), each(0..4), each(0..4)]
  for required in 0..=ratings.sum() {
    normal = for_zone(ratings, required, 0)
    for increase in 0..=ratings.sum() - required {
      settings = for_zone(ratings, required, increase)
      expect settings.sum() == required + increase
      for at, setting in settings { expect 0 <= normal[at] <= setting <= ratings[at] }
    }
  }
}

test "the largest zone can run flat out" {
  ratings: List<Int> = List.filled(max_fans_per_zone, max_airflow)
  expect for_zone(ratings, max_airflow, max_capacity - max_airflow) == ratings
}
