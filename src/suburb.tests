fn limits_for(total: Population, ward_count: WardCount, tolerance: Tolerance) -> (Int, Int) {
  neighborhoods: List<Neighborhood> = [Neighborhood { name: "All", population: total }]
  limits = Suburb { neighborhoods, borders: [], communities: [], ward_count, tolerance }.limits()
  (limits.fewest, limits.most)
}

test "a ward exactly at the tolerance is allowed" { expect limits_for(3000, 3, 10) == (900, 1100) }

test "the limits round inward" {
  expect limits_for(1000, 3, 10) == (300, 366)
  expect limits_for(1000, 3, 0.25) == (333, 334)
  expect limits_for(1000, 3, 0) == (334, 333)
}

test "a tolerance above 100% leaves no minimum" { expect limits_for(900, 3, 150) == (0, 750) }

test "a suburb with nobody in it has wards of nobody" { expect limits_for(0, 2, 5) == (0, 0) }
