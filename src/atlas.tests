import ./model

test "there are as many maps as the model finds" (seed: u64) {
  suburb = model.random_suburb(seed)
  expect Atlas.new(suburb).map_count() == model.valid_maps(suburb).size
}

test "two ways to name the same wards are one map" {
  expect Atlas.new(model.grid(2, 1, 2, 0)).map_count() == 1
}

test "a corner doesn't add a map" { expect Atlas.new(model.grid(2, 2, 2, 0)).map_count() == 2 }

// The ways to divide an n by n grid into n equal connected parts are A172477 in the OEIS.
test "square grids have the published numbers of equal maps" {
  (side, maps) = each((1, 1), (2, 2), (3, 10), (4, 117), (5, 4006))
  expect Atlas.new(model.grid(side, side, side, 0)).map_count() == maps
}

// The ways to divide a grid into any number of connected parts are A145835.
test "with no population limits, a grid has the published number of maps" {
  (side, published) = each((3, 1434), (4, 1_691_690))
  var maps = 0
  for wards in 1..=side * side {
    maps += Atlas.new(model.grid(side, side, wards, 10_000)).map_count()
  }

  expect maps == published
}

test "the last of 32 places counts too" {
  expect Atlas.new(model.grid(2, 16, 16, 0)).map_count() == 1597  // A Fibonacci number.
}

test "a suburb with fewer people than wards has no maps" {
  var suburb = model.grid(2, 2, 3, 100)
  for place, edit neighborhood in suburb.neighborhoods { neighborhood.population = Int(place == 3) }

  expect Atlas.new(suburb).map_count() == 0
}
