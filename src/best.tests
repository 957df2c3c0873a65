import ./measures { Measure }
import ./model

test "the best map is the first that has the lowest score" (seed: u64, measure: Measure) {
  suburb = model.random_suburb(seed)
  atlas = Atlas.new(suburb)
  scores = List.filled_by(atlas.map_count(), index => {
    model.score(suburb, atlas.map_numbered(index + 1) else panic("it's in range"), measure)
  })

  index = scores.find_min_by(score => score) else return
  expect best_map(atlas, measure.bonds(suburb)) == index + 1
}
