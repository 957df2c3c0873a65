import ./model

fn faults_in(suburb: Suburb, wards: [Area]) -> List<Fault> {
  _ = approve(suburb, wards) catch refusal { return refusal.faults }
  []
}

test "exactly the model's maps are approved" (seed: u64) {
  suburb = model.each_random_suburb(seed)
  approved = model.divisions(suburb).filter(wards => faults_in(suburb, wards).is_empty())
  expect approved == model.valid_maps(suburb)
}

test "wards that hold together only at a corner are in pieces" {
  expect faults_in(model.grid(2, 2, 2, 0), [0b1001, 0b0110]) == [:in_pieces(0), :in_pieces(1)]
}

test "an empty ward is refused even if the tolerance allows no people" {
  expect faults_in(model.grid(2, 2, 2, 100), [0b1111, 0]) == [:empty(1)]
}

test "every fault is given, and not just the first" {
  expect faults_in(model.grid(2, 2, 2, 0), [0b0011, 0b0001, 0b0110]) == [
    :wrong_ward_count,
    :in_several_wards(0),
    :in_several_wards(1),
    :in_no_ward(3),
    :unbalanced(1),
    :in_pieces(2),
  ]
}

test "a group is separated only if no ward has it all" {
  suburb = Suburb { ..model.grid(4, 1, 2, 50), groups: [0b0110] }
  expect faults_in(suburb, [0b0011, 0b1100]) == [:separated(0b0110)]
  expect faults_in(suburb, [0b0111, 0b1100]) == [:in_several_wards(2)]
  expect faults_in(suburb, [0b0011, 0b1000]) == [:in_no_ward(2), :separated(0b0110)]
}

test "a group doesn't join the pieces of a ward" {
  suburb = Suburb { ..model.grid(2, 2, 2, 0), groups: [0b1001, 0b0110] }
  expect faults_in(suburb, [0b1001, 0b0110]) == [:in_pieces(0), :in_pieces(1)]
}
