import ./model

test "a share is rounded to a tenth of a percent" {
  expect [percent(1, 3), percent(2, 3), percent(1, 2), percent(1, 2000)]
    == ["33.3%", "66.7%", "50.0%", "0.1%"]
}

test "only never is shown as 0%, and only always as 100%" {
  most = Int.max_value()
  expect [percent(0, most), percent(1, most), percent(most - 1, most), percent(most, most)]
    == ["0.0%", "<0.1%", ">99.9%", "100.0%"]
}

// These proposals are any sets at all, so their wards overlap, leave gaps and are often empty.
test "a refusal has a line for each rule that the model says is broken" (seed: u64, drawn: [u8]) {
  suburb = model.random_suburb(seed)
  wards = drawn.map(bits => u32(bits) & suburb.everywhere())
  proposed = Proposal { names: List.filled_by(wards.size, index => "W{index}"), wards }

  var expected = List<Text>()
  if wards.size != suburb.ward_count { expected.push("- It has {wards.size.with_commas()} ward") }
  for place in 0..suburb.neighborhoods.size {
    homes = wards.count(ward => model.has(ward, place))
    if homes == 0 { expected.push("- N{place} isn't in any ward.") }
    if homes > 1 { expected.push("- N{place} is in more than one ward: W") }
  }

  for index, ward in wards {
    if ward == 0 {
      expected.push("- Ward W{index} has no neighborhoods.")
      continue
    }

    if not model.is_connected(suburb, ward) { expected.push("- Ward W{index} isn't connected.") }
    if not model.is_balanced(suburb, ward) {
      expected.push("- Ward W{index} has {model.population(suburb, ward).with_commas()} pe")
    }
  }

  _ = rules.approve(suburb, wards) catch refused {
    text = refusal(suburb, proposed, refused.faults)
    reasons = text.lines()[1..].map(line => "{line}")
    expect reasons.size == expected.size
    for index, reason in reasons { expect reason.starts_with(expected[index]) }
    return
  }

  expect expected.is_empty()
}
