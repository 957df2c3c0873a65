// What the commands print for a town of a real size, compared with figures worked out map by map.
import server/scenarios { CommandResult }
import ../main { run_count, run_list, run_pairs, run_rank }
import ../measures { Measure }
import ../model
import ../town

// Returns the cells of each line of a report's tables, with no commas in the numbers.
fn cells_of(report: CommandResult) -> List<List<Text>> {
  report.stdout.lines().map(line => line.words().map(word => word.replace(",", "")))
}

test "what's printed for 25 uneven neighborhoods is the plain version's" with scenarios {
  suburb = town.random_town(2, 25)
  (wards, maps) = (town.valid_wards(suburb), town.valid_maps(suburb))
  text = town.rows(suburb).join("\n")
  expect run_count(text).stdout.ends_with("""
    Valid wards: {wards.size.with_commas()}
    Wards that fit into a map: {Set.of(maps.flat_map(map => map)).size.with_commas()}
    Maps: {maps.size.with_commas()}

    """)

  listed = cells_of(run_list(text))
  expect listed[4..listed.size - 2].sorted()
    == wards
      .map(ward => {
        figures: List<Text> = [
          "{model.population(suburb, ward)}",
          "{maps.count(map => map.has(ward))}",
        ]
        figures + town.names_in(suburb, ward)
      })
      .sorted()

  paired = Set.of(cells_of(run_pairs(text)).map(cells => cells.first_items(3).join(" ")))
  for b, second in suburb.neighborhoods {
    for a, first in suburb.neighborhoods[..b] {
      together = maps.count(map => model.are_together(map, a, b))
      expect paired.has("{first.name} {second.name} {together}")
    }
  }

  proposed = maps[maps.size / 2]
  rows = proposed.map(ward => "ward,W{ward},{town.names_in(suburb, ward).join(",")}")
  ranked = cells_of(run_rank(text, rows.join("\n"))).filter(cells => cells.first() == "Rank")
  expect ranked.size == 2
  for index, measure in Measure.all {
    score = model.score(suburb, proposed, measure)
    better = maps.count(map => model.score(suburb, map, measure) < score)
    expect ranked[index].join(" ") == "Rank {better + 1} of {maps.size} maps:"
  }
}
