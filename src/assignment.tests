import graph
import random

type Side = Int where 0 <= it <= max_places

test "an assignment costs what the library's does, and its prices show that it's the cheapest" (
  seed: u64,
  size: Side,
) {
  var rng = random.new(seed)
  spread = each(1, 2, 10, 1_000_000)
  costs = List.filled_by(size * size, _ => rng.below(spread))
  found = solve(size, costs)
  expect found.columns.sorted() == List.filled_by(size, column => column)

  var total = 0, expected = 0
  for row, column in graph.min_cost_assignment(u32(size), u32(size), costs.map(cost => u32(cost))) {
    expected += costs[row * size + (column else panic("the table is square"))]
  }

  for row, column in found.columns {
    total += costs[row * size + column]
    for other, price in found.prices {
      expect costs[row * size + column] - found.prices[row] <= costs[other * size + column] - price
    }
  }

  expect total == expected
}
