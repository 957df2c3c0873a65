import random

expect merge([]).is_empty()
expect merge([0b0110, 0b1001]) == [0b1001, 0b0110]
expect merge([0b011, 0b011, 0b111]) == [0b111]

test "a later row can join two earlier ones" {
  expect merge([0b00011, 0b11000, 0b01010]) == [0b11011]
}

// Adds every row that overlaps the area, until there are no more to add.
fn linked_to(take area: Area, rows: [Area]) -> Area {
  for _ in rows {
    for row in rows {
      if (row & area) != 0 { area |= row }
    }
  }

  area
}

test "each group is all that a chain of rows links, whatever their order" (
  pairs: [(areas.Place, areas.Place)],
  seed: u64,
) {
  var rows = pairs.map(((a, b)) => areas.only(a) | areas.only(b))
  var expected = Set.of(rows.map(row => linked_to(row, rows))).keys()
  expected.sort_by(group => areas.places(group))

  var rng = random.new(seed)
  rng.shuffle(edit rows)
  expect merge(rows) == expected
}
