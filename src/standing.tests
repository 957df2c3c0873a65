import ./measures { Measure }
import ./model

test "a map's standing is the model's" (seed: u64, measure: Measure, choice: u16) {
  suburb = model.each_random_suburb(seed)
  scores = model.valid_maps(suburb).map(wards => model.score(suburb, wards, measure))
  if scores.is_empty() { return }

  score = scores[choice % scores.size]
  standing = Standing.new(Atlas.new(suburb), measure.bonds(suburb), score)
  expect standing.rank() == scores.sorted().find(score).map(index => index + 1)
  expect standing.tied == scores.count(other => other == score)
  expect standing.worse == scores.count(other => other > score)

  expect standing.bands.size <= 12
  expect standing.bands.sum(band => band.maps) == scores.size
  for band in standing.bands {
    expect band.maps == scores.count(other => band.low <= other <= band.high)
  }
}

test "whole lengths get a band each" {
  suburb = model.grid(3, 3, 3, 0)
  expect Standing.new(Atlas.new(suburb), Measure.boundary.bonds(suburb), 6000).bands
    == [Band { low: 6000, high: 6000, maps: 10 }]
}

expect band_width(0, 11, 1) == 1 and band_width(0, 12, 1) == 2
expect band_width(4100, 9900, 100) == 500
