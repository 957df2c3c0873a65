import ./atlas { numbered_maps }
import ./measures { Measure }
import ./model
import ./suburb { Distance }

test "the spread is that of the model's scores" (seed: u64, measure: Measure) {
  suburb = model.random_suburb(seed)
  scores = model.valid_maps(suburb).map(wards => model.score(suburb, wards, measure))
  if scores.is_empty() { return }

  spread = Spread.new(Atlas.new(suburb), measure.bonds(suburb))
  expect spread.lowest() == scores.min() and spread.highest() == scores.max()
  for score in Set.of(scores) {
    expect spread.maps_below(score) == scores.count(other => other < score)
    expect spread.maps_below(score + 1) == scores.count(other => other <= score)
  }
}

test "a spread over 25 neighborhoods is the same as scoring each of its maps" {
  var suburb = model.grid(5, 5, 5, 0)
  for index, edit border in suburb.borders {
    if not border.is_corner() {
      border.length = Distance.units(1 + index * index * 37 % 1000)
    }
  }

  atlas = Atlas.new(suburb)
  scores = numbered_maps(atlas).map(map => model.boundary_length(suburb, map))
  expect scores.size == 4006

  spread = Spread.new(atlas, Measure.boundary.bonds(suburb))
  for score in spread.lowest()..spread.highest() by 97 {
    expect spread.maps_below(score) == scores.count(other => other < score)
  }
}
