import ./model

test "every map has the model's scores" (seed: u64) {
  suburb = model.random_suburb(seed)
  for wards in model.valid_maps(suburb) {
    expect Measure.boundary.score(suburb, wards) == model.boundary_length(suburb, wards)
    expect Measure.communities.score(suburb, wards) == model.communities_split(suburb, wards)
  }
}

test "a length is printed without needless zeros" {
  expect [0, 10_000, 1_234_500].map(score => Measure.boundary.score_text(score))
    == ["0", "10", "1,234.5"]
}
