import ./model

test "each pair is together in as many maps as in the model" (seed: u64) {
  suburb = model.each_random_suburb(seed)
  maps = model.valid_maps(suburb)
  var expected = List<Pair>()
  for b in 0..suburb.neighborhoods.size {
    for a in 0..b {
      expected.push(Pair { a, b, maps: maps.count(wards => model.are_together(wards, a, b)) })
    }
  }

  expect find(suburb, Atlas.new(suburb)) == expected.sorted_by(pair => (-pair.maps, pair.a, pair.b))
}

test "in five wards of five, every neighborhood has four companions in each map" {
  suburb = model.grid(5, 5, 5, 0)
  pairs = find(suburb, Atlas.new(suburb))
  for place in 0..25 {
    expect pairs.filter(pair => pair.a == place or pair.b == place).sum(pair => pair.maps)
      == 4 * 4006
  }
}
