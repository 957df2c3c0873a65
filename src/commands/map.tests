// The command that shows a map by its number.
import server/scenarios
import ../main { printed, problem, run_map }
import ../model
import ../town
import ./samples { square }

test "map shows a map and its scores" with scenarios {
  expect run_map(square, "1") == printed("""
    Map 1 of 2

    Ward  People  Neighborhoods
    1      1,900  Ash, Cedar
    2      2,100  Birch, Dale

    Boundary length: 2.5
    Communities split: 1 of 1 (North)
    """)
  expect run_map(square, "2").stdout.ends_with("4.25\nCommunities split: 0 of 1\n")
}

test "a number that no map has is refused" with scenarios {
  number = each("0", "-1", "3", "1,000")
  expect run_map(square, number)
    == problem("there's no map {number}: the maps are numbered from 1 to 2")
  expect run_map(square, "first") == problem(`"first" isn't a map's number`)

  thirds = square.replace("wards,2", "wards,3")
  expect run_map(thirds, "1") == problem("there's no map 1: this suburb has no valid maps")
}

test "a map's number has commas only where a population could" with scenarios {
  grid = town.rows(model.grid(5, 5, 5, 0)).join("\n")
  expect run_map(grid, "1,006").stdout.starts_with("Map 1,006 of 4,006\n")
  expect run_map(grid, "1,006") == run_map(grid, "1006")
  for typed in ["1,6", ",16", "16,", "0,016", "10,06", "1,,006", "+1,006"] {
    expect run_map(grid, typed) == problem("\"{typed}\" isn't a map's number")
  }

  expect run_map(grid, "-- -1,006") == problem(`"-1,006" isn't a map's number`)
}

test "the order of the rows doesn't change a map's number" with scenarios {
  reversed = square.lines().reversed().join("\n")
  expect run_map(reversed, "1") == run_map(square, "1")
}
