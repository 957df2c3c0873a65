import random

expect merge([]).is_empty()
expect merge([0b0110, 0b1001]) == [0b1001, 0b0110]
expect merge([0b011, 0b011, 0b111]) == [0b111]

test "a later wish can join two earlier ones" {
  expect merge([0b00011, 0b11000, 0b01010]) == [0b11011]
}

// Adds every wish that overlaps the area, until there are no more to add.
fn linked_to(take area: Area, wishes: [Area]) -> Area {
  for _ in wishes {
    for wish in wishes {
      if (wish & area) != 0 { area |= wish }
    }
  }

  area
}

test "each group is all that a chain of wishes links, whatever their order" (
  pairs: [(areas.Place, areas.Place)],
  seed: u64,
) {
  var wishes = pairs.map(((a, b)) => areas.only(a) | areas.only(b))
  var expected = Set.of(wishes.map(wish => linked_to(wish, wishes))).keys()
  expected.sort_by(group => areas.places(group))

  var rng = random.new(seed)
  rng.shuffle(edit wishes)
  expect merge(wishes) == expected
}
