import ./atlas { numbered_maps }
import ./measures { Measure }
import ./model

test "the best map is the first that has the lowest score" (seed: u64, measure: Measure) {
  suburb = model.random_suburb(seed)
  atlas = Atlas.new(suburb)
  scores = numbered_maps(atlas).map(map => model.score(suburb, map, measure))
  index = scores.find_min_by(score => score) else return
  expect best_map(atlas, measure.bonds(suburb)) == index + 1
}
