// Suburbs of a real size, and a plain way to find their maps that's still quick enough for them.
// Like the model, it uses none of the program's functions.
import random
import ./model
import ./suburb { Border, Community, Distance, Name, Neighborhood, Suburb, Tolerance }

// A flat town, five blocks wide, in which no two populations are the same. Some borders are missing
// or only corners, and the places are shuffled, so neighbors are seldom close in the list.
pub fn random_town(seed: u64, size: Int) -> Suburb {
  var rng = random.new(seed), places = List.filled_by(size, place => place)
  rng.shuffle(edit places)

  var neighborhoods = List<Neighborhood>(), borders = List<Border>()
  for cell in 0..size {
    population = (10 + rng.below(50)) * 32 + places[cell]
    neighborhoods.push(Neighborhood { name: Name("N{cell.zero_pad(2)}"), population })
    for other in 0..cell {
      is_border = match (cell % 5 - other % 5, cell / 5 - other / 5) {
        (1, 0) | (0, 1) => rng.below(12) > 0
        (1, 1) => rng.below(3) == 0
        else => continue
      }

      length = Distance.units(if is_border { 100 + rng.below(2400) } else { 0 })
      borders.push(Border { a: places[cell], b: places[other], length })
    }
  }

  communities = List.filled_by(4, index => {
    (one, other) = (borders[rng.below(borders.size)], borders[rng.below(borders.size)])
    third = if index == 0 { other.a } else { one.a }
    Community { name: Name("C{index}"), members: u32((1 << one.a) | (1 << one.b) | (1 << third)) }
  })

  ward_count = size / 4 + rng.below(2)
  tolerances: [Tolerance; 3] = [15, 17.5, 20]
  Suburb { neighborhoods, borders, communities, ward_count, tolerance: tolerances[rng.below(3)] }
}

// Grows each connected area by every neighbor, until it has too many people. The result is sorted.
pub fn valid_wards(suburb: Suburb) -> List<u32> {
  total = suburb.neighborhoods.sum(each => each.population)
  var found = List<u32>(), seen = Set<u32>()
  var waiting = List.filled_by(suburb.neighborhoods.size, place => u32(1 << place))
  while waiting.pop() is some(area) {
    if model.is_balanced(suburb, area) {
      if model.has_all_or_none(suburb, area) { found.push(area) }
    } else if model.population(suburb, area) * suburb.ward_count > total {
      continue
    }

    for border in suburb.borders {
      if border.length == 0 or model.has(area, border.a) == model.has(area, border.b) { continue }
      grown = area | u32(1 << border.a) | u32(1 << border.b)
      if seen.add(grown) { waiting.push(grown) }
    }
  }

  found.sorted()
}

// Each map's wards are sorted, and so are the maps.
pub fn valid_maps(suburb: Suburb) -> List<List<u32>> {
  covers(valid_wards(suburb), u32((1 << suburb.neighborhoods.size) - 1), suburb.ward_count).sorted()
}

// Tries each ward that has the last open place. All of `wards` are within `open`.
fn covers(wards: [u32], open: u32, count: Int) -> List<List<u32>> {
  var found = List<List<u32>>(), reachable: u32 = 0
  if open == 0 and count == 0 { found.push([]) }
  for ward in wards { reachable |= ward }
  if count == 0 or reachable != open { return found }

  for ward in wards {
    if ward < open - ward { continue }
    for rest in covers(wards.filter(other => (other & ward) == 0), open - ward, count - 1) {
      found.push(rest + [ward])
    }
  }

  found
}

// Returns the rows of a file that describes the suburb.
pub fn rows(suburb: Suburb) -> List<Text> {
  names = suburb.neighborhoods.map(each => each.name)
  var rows: List<Text> = ["wards,{suburb.ward_count}", "tolerance,{suburb.tolerance}%"]
  for each in suburb.neighborhoods { rows.push("neighborhood,{each.name},{each.population}") }
  for each in suburb.borders {
    rows.push("border,{names[each.a]},{names[each.b]},{each.length}")
  }

  for each in suburb.communities {
    rows.push("community,{each.name},{names_in(suburb, each.members).join(",")}")
  }

  for group in suburb.groups { rows.push("together,{names_in(suburb, group).join(",")}") }

  rows
}

pub fn names_in(suburb: Suburb, area: u32) -> List<Text> {
  model.members(suburb, area).map(place => Text(suburb.neighborhoods[place].name))
}

test "on small suburbs, this finds what trying everything does" (seed: u64) {
  suburb = model.each_random_suburb(seed)
  expect valid_wards(suburb) == model.valid_wards(suburb)
  expect valid_maps(suburb) == model.valid_maps(suburb).sorted()
}
