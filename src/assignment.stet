// Gives each row of a square table its own column, at the least total cost. This is the Hungarian
// method. Nothing is proved about it, so its caller checks each answer.
import ./areas { max_places }

// Take each row's price off its costs, and the row is then among the cheapest in its own column.
// That shows that no other choice of columns costs less.
pub data Assignment { columns: List<Int>, prices: List<Int> }

type Solver {
  size: Int,
  costs: [Int],
  columns: List<Int> = [],  // The column of each row so far.
  holders: [Int?; max_places] = [none; max_places],
  row_prices: [Int; max_places] = [0; max_places],
  column_prices: [Int; max_places] = [0; max_places],
}

// The cheapest way that's known to bring a row to a column.
data Route { cost: Int, row: Int, is_settled: Bool }

// `costs` has one row after another.
pub fn solve(size: Int, costs: [Int]) -> Assignment {
  require 0 <= size <= max_places, costs.size == size * size

  var solver = Solver { size, costs }
  for _ in 0..size { solver.add_row() }
  Assignment { columns: take solver.columns, prices: copy solver.row_prices[..size] }
}

// The new row takes a column, whose holder takes another, and so on until one takes a free column.
fn Solver.add_row(edit self) {
  added = @columns.size
  var routes = [Route { cost: Int.max_value(), row: added, is_settled: false }; max_places]
  var column = @settle_next(edit routes, added, 0)
  while @holders[column] is some(holder) {
    column = @settle_next(edit routes, holder, routes[column].cost)
  }

  total = routes[column].cost
  @row_prices[added] = total
  for other, route in routes[..@size] {
    if route.is_settled and @holders[other] is some(holder) {
      @row_prices[holder] += total - route.cost
      @column_prices[other] -= total - route.cost
    }
  }

  loop {
    row = routes[column].row
    @holders[column] = row
    if row == added { break }
    column = replace(edit @columns[row], column)
  }

  @columns.push(column)
}

// One step of Dijkstra's search, from a row that it cost `so_far` to displace. Returns the nearest
// column that wasn't settled. Ties are common, and a free column wins them since it ends the
// search.
fn Solver.settle_next(self, edit routes: [Route; max_places], row: Int, so_far: Int) -> Int {
  var nearest = 0, least = Int.max_value()
  for column, cost in @costs[row * @size..(row + 1) * @size] {
    edit route = routes[column]
    if route.is_settled { continue }

    through_row = so_far + cost - @row_prices[row] - @column_prices[column]
    if through_row < route.cost { (route.cost, route.row) = (through_row, row) }
    if route.cost < least or (route.cost == least and @holders[column] is none) {
      (nearest, least) = (column, route.cost)
    }
  }

  routes[nearest].is_settled = true
  nearest
}
