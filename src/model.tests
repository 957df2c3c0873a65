// A slow and obvious version of SPEC.md, and suburbs to compare the program with it on. It uses the
// program's records, but none of its functions.
import random
import ./measures { Measure }
import ./shortlist { Choice }
import ./suburb { Border, Community, Distance, Name, Neighborhood, Suburb, Tolerance, WardCount }

pub fn has(area: u32, place: Int) -> Bool { (area >> place) % 2 == 1 }

pub fn members(suburb: Suburb, area: u32) -> List<Int> {
  List.filled_by(suburb.neighborhoods.size, place => place).filter(place => has(area, place))
}

pub fn is_connected(suburb: Suburb, ward: u32) -> Bool {
  inside = members(suburb, ward)
  var reached: List<Int> = [inside.first() else return false]
  for _ in inside {
    for border in suburb.borders {
      if border.length == 0 { continue }
      if reached.has(border.a) and inside.has(border.b) { reached.push_unique(border.b) }
      if reached.has(border.b) and inside.has(border.a) { reached.push_unique(border.a) }
    }
  }

  reached.size == inside.size
}

pub fn population(suburb: Suburb, ward: u32) -> Int {
  members(suburb, ward).sum(place => suburb.neighborhoods[place].population)
}

pub fn is_balanced(suburb: Suburb, ward: u32) -> Bool {
  people = population(suburb, ward)
  total = suburb.neighborhoods.sum(each => each.population)
  (people * suburb.ward_count - total).abs() * 10_000 <= total * suburb.tolerance.units
}

pub fn has_all_or_none(suburb: Suburb, ward: u32) -> Bool {
  suburb.groups.all(
    group => Set.of(members(suburb, group).map(place => has(ward, place))).size == 1
  )
}

pub fn valid_wards(suburb: Suburb) -> List<u32> {
  List
    .filled_by(1 << suburb.neighborhoods.size, area => u32(area))
    .filter(area => is_balanced(suburb, area) and is_connected(suburb, area))
    .filter(area => has_all_or_none(suburb, area))
}

pub fn in_no_ward(suburb: Suburb, wards: [u32]) -> List<Int> {
  List
    .filled_by(suburb.neighborhoods.size, place => place)
    .filter(place => not wards.any(ward => has(ward, place)))
}

// Returns every way to sort the neighborhoods into unnamed wards, valid or not, with none empty.
pub fn divisions(suburb: Suburb) -> List<List<u32>> {
  var found: List<List<u32>> = [[]]
  for place in 0..suburb.neighborhoods.size {
    var longer = List<List<u32>>()
    for wards in found {
      longer.push(wards + [u32(1 << place)])
      for index in 0..wards.size {
        var joined = copy wards
        joined[index] += u32(1 << place)
        longer.push(joined.sorted())
      }
    }

    found = longer
  }

  found
}

// Each map's wards are sorted.
pub fn valid_maps(suburb: Suburb) -> List<List<u32>> {
  wards = Set.of(valid_wards(suburb))
  divisions(suburb)
    .filter(map => map.size == suburb.ward_count and map.all(ward => wards.has(ward)))
}

fn ward_of(wards: [u32], place: Int) -> Int {
  wards.find_where(ward => has(ward, place)) else panic("every neighborhood has a ward")
}

pub fn are_together(wards: [u32], a: Int, b: Int) -> Bool { ward_of(wards, a) == ward_of(wards, b) }

// In thousandths.
pub fn boundary_length(suburb: Suburb, wards: [u32]) -> Int {
  suburb.borders.sum(each => if are_together(wards, each.a, each.b) {
    0
  } else {
    each.length.units
  })
}

pub fn communities_split(suburb: Suburb, wards: [u32]) -> Int {
  suburb.communities.count(community => {
    Set.of(members(suburb, community.members).map(place => ward_of(wards, place))).size > 1
  })
}

pub fn score(suburb: Suburb, wards: [u32], measure: Measure) -> Int {
  match measure {
    :boundary => boundary_length(suburb, wards)
    :communities => communities_split(suburb, wards)
  }
}

// Returns the neighborhoods that aren't in the ward that's paired with their old one.
pub fn movers(suburb: Suburb, proposed: [u32], paired: [u32]) -> List<Int> {
  List
    .filled_by(suburb.neighborhoods.size, place => place)
    .filter(place => not has(paired[ward_of(proposed, place)], place))
}

pub fn people_moved(suburb: Suburb, proposed: [u32], paired: [u32]) -> Int {
  movers(suburb, proposed, paired).sum(place => suburb.neighborhoods[place].population)
}

fn orders(wards: [u32]) -> List<List<u32>> {
  if wards.is_empty() { return [[]] }
  wards.flat_map(first => orders(wards.filter(ward => ward != first)).map(rest => [first] + rest))
}

// Tries every pairing. A map's wards are numbered in the order of their first neighborhoods.
pub fn best_pairing(suburb: Suburb, proposed: [u32], map: [u32]) -> List<u32> {
  numbered = map.sorted_by(ward => members(suburb, ward)[0])
  orders(map).min_by(
    paired => (
      people_moved(suburb, proposed, paired),
      movers(suburb, proposed, paired).size,
      paired.map(ward => numbered.find(ward) else panic("it's one of the map's")),
    )
  ) else panic("there's always a pairing")
}

// Returns the rows of the table, from the better maps.
pub fn table_of(better: [Choice]) -> List<Choice> {
  better
    .filter(map => not better.any(other => {
      is_no_higher =
        other.people <= map.people and other.boundary <= map.boundary and other.split <= map.split
      is_lower =
        other.people < map.people or other.boundary < map.boundary or other.split < map.split
      is_no_higher and (is_lower or other.number < map.number)
    }))
    .sorted_by(map => (map.people, map.boundary))
}

// Puts each neighborhood in any one ward, so some wards may be empty or in pieces.
pub fn random_wards(suburb: Suburb, seed: u64) -> List<u32> {
  var rng = random.new(seed), wards = List.filled(suburb.ward_count, u32(0))
  for place in 0..suburb.neighborhoods.size { wards[rng.below(wards.size)] += u32(1 << place) }
  wards
}

// Has up to 8 neighborhoods, and often islands, corners, ties and neighborhoods with nobody in
// them.
pub fn random_suburb(seed: u64) -> Suburb {
  var rng = random.new(seed)
  size = 8 - min(rng.below(8), rng.below(8))
  spread = [1, 3, 10, 1000][rng.below(4)]
  density = 3 + rng.below(8)
  tolerances: [Tolerance; 7] = [0, 10, 25, 33.33, 50, 100, 400]

  var neighborhoods = List<Neighborhood>(), borders = List<Border>()
  for b in 0..size {
    neighborhoods.push(Neighborhood { name: Name("N{b}"), population: rng.below(spread + 1) })
    for a in 0..b {
      if rng.below(10) < density {
        borders.push(Border { a, b, length: Distance.units(rng.below(spread + 3)) })
      }
    }
  }

  var communities = List<Community>()
  for index in 0..rng.below(5) {
    first = rng.below(1 << size) & rng.below(1 << size)
    communities.push(Community {
      name: Name("C{index}"),
      members: u32(first | (1 << rng.below(size))),
    })
  }

  ward_count = 1 + rng.below(6)
  Suburb { neighborhoods, borders, communities, ward_count, tolerance: tolerances[rng.below(7)] }
}

// Keeps up to three groups together. Most lie along borders, but some are in pieces.
pub fn with_groups(take suburb: Suburb, seed: u64) -> Suburb {
  var rng = random.new(~seed), taken: u32 = 0
  for _ in 0..1 + rng.below(3) {
    var group = u32(1 << rng.below(suburb.neighborhoods.size))
    for _ in 0..1 + rng.below(2) {
      exits = suburb.borders.filter(each => has(group, each.a) != has(group, each.b))
      if rng.below(4) > 0 and rng.choice(exits) is some(border) {
        group |= u32((1 << border.a) | (1 << border.b))
      } else {
        group |= u32(1 << rng.below(suburb.neighborhoods.size))
      }
    }

    if group.count_ones() < 2 or (group & taken) != 0 { continue }
    suburb.groups.push(group)
    taken |= group
  }

  Suburb { ..suburb, groups: suburb.groups.sorted_by(group => members(suburb, group)) }
}

// A test that calls this runs twice: on the suburb as it is, and with some groups.
pub fn with_and_without_groups(suburb: Suburb, seed: u64) -> Suburb {
  each(suburb, with_groups(suburb, seed))
}

// So does one that calls this.
pub fn each_random_suburb(seed: u64) -> Suburb {
  with_and_without_groups(random_suburb(seed), seed)
}

// Equal squares, with borders of length 1 and their corners listed too.
pub fn grid(width: Int, height: Int, ward_count: WardCount, tolerance: Tolerance) -> Suburb {
  var neighborhoods = List<Neighborhood>(), borders = List<Border>()
  for b in 0..width * height {
    neighborhoods.push(Neighborhood { name: Name("N{b.zero_pad(2)}"), population: 100 })
    for a in 0..b {
      match ((a % width - b % width).abs(), b / width - a / width) {
        (1, 0) | (0, 1) => borders.push(Border { a, b, length: 1 })
        (1, 1) => borders.push(Border { a, b, length: 0 })
        else => {}
      }
    }
  }

  Suburb { neighborhoods, borders, communities: [], ward_count, tolerance }
}

// Equal neighborhoods that all border each other, so that every area is connected.
pub fn all_bordering(size: Int, ward_count: WardCount, tolerance: Tolerance) -> Suburb {
  var suburb = Suburb { ..grid(size, 1, ward_count, tolerance), borders: [] }
  for b in 0..size {
    for a in 0..b { suburb.borders.push(Border { a, b, length: 1 }) }
  }

  suburb
}
