import ./model

fn only_ward(ward: Area) -> Proposal { Proposal { names: ["X"], wards: [ward] } }

test "all of a ward's pieces are named, and each corner between them" {
  expect only_ward(0b100_010_011).reason(model.grid(3, 3, 3, 0), :in_pieces(0))
    == "Ward X isn't connected. Its pieces are (N00, N01, N04) and (N08). "
      + "N04 and N08 only touch at a corner."
  expect only_ward(0b10101).reason(model.grid(5, 1, 2, 0), :in_pieces(0))
    == "Ward X isn't connected. Its pieces are (N00) and (N02) and (N04)."
}

test "a ward that misses a limit by one person is told which" {
  var suburb = model.grid(2, 1, 2, 1)
  suburb.neighborhoods[0].population = 98
  suburb.neighborhoods[1].population = 102
  expect only_ward(0b01).reason(suburb, :unbalanced(0))
    == "Ward X has 98 people, which is 1 below the minimum of 99."
  expect only_ward(0b10).reason(suburb, :unbalanced(0))
    == "Ward X has 102 people, which is 1 above the maximum of 101."
}
