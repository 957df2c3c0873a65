import ./model

test "reading in order gives each valid map once, under its number" (seed: u64) {
  suburb = model.random_suburb(seed)
  atlas = Atlas.new(suburb)
  var reader = MapReader.new(atlas), maps = List<List<Area>>()
  for number in 1..=atlas.map_count() {
    reader.turn_to(number)
    expect atlas.number_of(reader.wards) == number
    expect reader.entries.map(entry => atlas.wards[entry]) == reader.wards
    maps.push(reader.wards.sorted())
  }

  expect maps.sorted() == model.valid_maps(suburb).sorted()
}

type GridMap = Int where 1 <= it <= 117

test "a map doesn't depend on which were read before it" (numbers: [GridMap]) {
  atlas = Atlas.new(model.grid(4, 4, 4, 0))
  var reader = MapReader.new(atlas)
  for number in numbers {
    reader.turn_to(number)
    expect atlas.number_of(reader.wards) == number
  }
}
