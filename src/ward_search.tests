import ./model

fn valid_wards(suburb: Suburb) -> List<Area> {
  var found = List<Area>()
  each_valid_ward(suburb, ward => found.push(ward))
  found.sorted()
}

test "the valid wards are the model's, each once" (seed: u64) {
  suburb = model.each_random_suburb(seed)
  expect valid_wards(suburb) == model.valid_wards(suburb)
}

test "squares that touch at a corner aren't a ward" {
  expect valid_wards(model.grid(2, 2, 2, 0)) == [0b0011, 0b0101, 0b1010, 0b1100]
}

// The number of connected subgraphs of a grid is sequence A059525 in the OEIS.
test "with no population limits, a grid has the published number of connected areas" {
  expect valid_wards(model.grid(3, 3, 1, 100)).size == 218
  expect valid_wards(model.grid(4, 4, 1, 100)).size == 11_506
}

test "a group with no border between its neighborhoods needs others to link them" {
  expect valid_wards(Suburb { ..model.grid(3, 1, 1, 100), groups: [0b101] }) == [0b010, 0b111]
  expect valid_wards(Suburb { ..model.grid(2, 2, 2, 0), groups: [0b1001] }).is_empty()
}
