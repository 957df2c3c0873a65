import ./model
import ./town

test "a share is rounded to a tenth of a percent" {
  expect [percent(1, 3), percent(2, 3), percent(1, 2), percent(1, 2000)]
    == ["33.3%", "66.7%", "50.0%", "0.1%"]
}

test "only never is shown as 0%, and only always as 100%" {
  most = Int.max_value()
  expect [percent(0, most), percent(1, most), percent(most - 1, most), percent(most, most)]
    == ["0.0%", "<0.1%", ">99.9%", "100.0%"]
}

// These proposals are any sets at all, so their wards overlap, leave gaps and are often empty.
test "a refusal has a line for each rule that the model says is broken" (seed: u64, drawn: [u8]) {
  suburb = model.each_random_suburb(seed)
  wards = drawn.map(bits => u32(bits) & suburb.everywhere())
  proposed = Proposal { names: List.filled_by(wards.size, index => Name("W{index}")), wards }

  var expected = List<Text>()
  if wards.size != suburb.ward_count { expected.push("- It has {wards.size.with_commas()} ward") }
  for place in 0..suburb.neighborhoods.size {
    homes = wards.count(ward => model.has(ward, place))
    if homes == 0 { expected.push("- N{place} isn't in any ward.") }
    if homes > 1 { expected.push("- N{place} is in more than one ward: W") }
  }

  for index, ward in wards {
    if ward == 0 {
      expected.push("- Ward W{index} has no neighborhoods.")
      continue
    }

    if not model.is_connected(suburb, ward) { expected.push("- Ward W{index} isn't connected.") }
    if not model.is_balanced(suburb, ward) {
      expected.push("- Ward W{index} has {model.population(suburb, ward).with_commas()} pe")
    }
  }

  for group in suburb.groups {
    if wards.any(ward => model.members(suburb, group).all(place => model.has(ward, place))) {
      continue
    }

    names = town.names_in(suburb, group).join(", ")
    expected.push("- These must stay together, but no ward has them all: {names}.")
  }

  _ = judge.approve(suburb, wards) catch refused {
    text = refusal(suburb, proposed, refused.faults)
    reasons = text.lines()[1..].map(line => "{line}")
    expect reasons.size == expected.size
    for index, reason in reasons { expect reason.starts_with(expected[index]) }
    return
  }

  expect expected.is_empty()
}

test "a standing's figures each go on their own line" {
  standing = Standing {
    better: 1000,
    tied: 600,
    worse: 2400,
    lowest: 1500,
    highest: 9250,
    best_map: 1234,
    bands: [],
  }

  expect standing_text(:boundary, standing, 4000) == """
    Rank 1,001 of 4,000 maps:
      1,000  25.0%  shorter
        600  15.0%  tied, including the proposal
      2,400  60.0%  longer
    The maps range from 1.5 to 9.25. Map 1,234 has the lowest.

    """
}

test "a chart marks the proposal's band, and has a bar for each band that has a map" {
  bands = [
    Band { low: 1000, high: 1900, maps: 1 },
    Band { low: 2000, high: 2900, maps: 0 },
    Band { low: 3000, high: 3900, maps: 500 },
    Band { low: 4000, high: 4900, maps: 1000 },
  ]

  expect chart(:boundary, bands, each(3000, 3400, 3900)) == """
      1 to 1.9      1  #
      2 to 2.9      0
      3 to 3.9    500  ############### <- the proposal
      4 to 4.9  1,000  ##############################

    """
}

test "each pair's share is of all the maps" {
  suburb = town.random_town(2, 25)
  maps = town.valid_maps(suburb).size
  table = pair_table(suburb, Atlas.new(suburb))
  rows = table.lines().filter(line => line.ends_with("%"))
  expect rows.size == 300
  for row in rows {
    [_, _, together, share] = row.words().list() else panic("a row has four cells")
    expect share == percent(together.replace(",", "").to_int() else panic("it's a count"), maps)
  }
}

test "count ends by naming those that the model has in no valid ward, if any" (seed: u64) {
  suburb = model.each_random_suburb(seed)
  names = model.in_no_ward(suburb, model.valid_wards(suburb)).map(place => "N{place}")
  ending = if names.is_empty() {
    "Maps: {model.valid_maps(suburb).size.with_commas()}"
  } else {
    "Maps: 0\nThese are in no valid ward: {names.join(", ")}."
  }

  expect count(suburb, Atlas.new(suburb)).ends_with("\n{ending}\n")
}
