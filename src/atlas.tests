import ./areas { Place }
import ./model
import ./suburb { Tolerance }

// Returns the maps in the order of their numbers. Each one's wards are sorted, as the model's are.
pub fn numbered_maps(atlas: Atlas) -> List<List<Area>> {
  List.filled_by(atlas.map_count(), index => {
    (atlas.map_numbered(index + 1) else panic("the number is in range")).sorted()
  })
}

test "there are as many maps as the model finds" (seed: u64) {
  suburb = model.each_random_suburb(seed)
  expect Atlas.new(suburb).map_count() == model.valid_maps(suburb).size
}

test "the numbers give each of the model's maps once" (seed: u64) {
  suburb = model.each_random_suburb(seed)
  atlas = Atlas.new(suburb)
  numbered = numbered_maps(atlas)
  expect numbered.sorted() == model.valid_maps(suburb).sorted()
  expect atlas.map_numbered(0) is none and atlas.map_numbered(numbered.size + 1) is none
}

test "a map has the same number whatever the order of its wards" (seed: u64) {
  suburb = model.each_random_suburb(seed)
  atlas = Atlas.new(suburb)
  valid = Set.of(model.valid_maps(suburb))
  for wards in model.divisions(suburb) {
    number = atlas.number_of(wards)
    expect atlas.number_of(wards.reversed()) == number
    expect (number is not none) == valid.has(wards)
    if number is some(found) { expect atlas.map_numbered(found)?.sorted() == wards }
  }
}

test "each ward is in as many maps as in the model" (seed: u64) {
  suburb = model.each_random_suburb(seed)
  var expected = Map<Area, Int>()
  for wards in model.valid_maps(suburb) {
    for ward in wards { expected.increment(ward) }
  }

  atlas = Atlas.new(suburb)
  expect atlas.wards.size == expected.size
  for index, maps in atlas.maps_per_ward() { expect expected.get(atlas.wards[index]) == maps }
}

test "two ways to name the same wards are one map" {
  expect Atlas.new(model.grid(2, 1, 2, 0)).map_count() == 1
}

test "a corner doesn't add a map" { expect Atlas.new(model.grid(2, 2, 2, 0)).map_count() == 2 }

// The ways to divide an n by n grid into n equal connected parts are A172477 in the OEIS.
test "square grids have the published numbers of equal maps" {
  (side, maps) = each((1, 1), (2, 2), (3, 10), (4, 117), (5, 4006))
  expect Atlas.new(model.grid(side, side, side, 0)).map_count() == maps
}

// The ways to divide a grid into any number of connected parts are A145835.
test "with no population limits, a grid has the published number of maps" {
  (side, published) = each((3, 1434), (4, 1_691_690))
  var maps = 0
  for wards in 1..=side * side {
    maps += Atlas.new(model.grid(side, side, wards, 10_000)).map_count()
  }

  expect maps == published
}

test "the last of 32 places counts too" {
  expect Atlas.new(model.grid(2, 16, 16, 0)).map_count() == 1597  // A Fibonacci number.
}

test "one map is found quickly, even if the tolerance rules nothing out" {
  expect Atlas.new(model.all_bordering(32, 32, 10_000)).map_count() == 1
}

test "so is one map in which a group counts as one" {
  suburb = Suburb { ..model.all_bordering(32, 25, 10_000), groups: [0xff00_0000] }
  expect Atlas.new(suburb).map_count() == 1
}

// At 10%, the large neighborhood can take none of the others, or its neighbor and up to two more.
test "a few maps are found quickly, even if one ward has nearly every neighborhood" {
  (ward_count, tolerance, maps) = each((1, 0, 1), (2, 0, 1), (3, 0, 1), (2, 10, 2 + 30 + 435))
  size = 33 - ward_count
  var suburb = model.all_bordering(32, ward_count, Tolerance(tolerance))

  // Each of the other wards has a large neighborhood, which has only one border.
  suburb.borders.retain(border => border.b < size or border.a == border.b - size)
  for edit neighborhood in suburb.neighborhoods[size..] { neighborhood.population = size * 100 }
  expect Atlas.new(suburb).map_count() == maps
}

type LargeSize = Int where 25 <= it <= 32
type Spare = Int where 0 <= it <= 2

// Trying every area that the tolerance allows would run out of time.
test "nearly as many wards as neighborhoods are counted quickly, at any tolerance" (
  size: LargeSize,
  spare: Spare,
  tolerance: Tolerance,
) {
  suburb = model.all_bordering(size, size - spare, tolerance)
  (one, two, three) = (
    Int(model.is_balanced(suburb, 0b1)),
    Int(model.is_balanced(suburb, 0b11)),
    Int(model.is_balanced(suburb, 0b111)),
  )

  // The neighborhoods that aren't alone make one pair, or else two pairs or one triple.
  pairs = size * (size - 1) / 2
  two_pairs = pairs * (size - 2) * (size - 3) / 4
  triples = pairs * (size - 2) / 3
  expected = [1, two * pairs, two * two_pairs + three * triples]
  expect Atlas.new(suburb).map_count() == one * expected[spare]
}

type Obstacle = too_big | group_too_big | group_not_linked | walled_in

// With 8 wards at 50%, a ward has at most 3/16 of the people. Dividing the rest of this suburb in
// every way would run out of time.
test "no maps are found quickly, whatever keeps a neighborhood out of every ward" (at: Place) {
  var suburb = model.all_bordering(32, 8, 50)
  (other, link) = ((at + 1) % 32, (at + 2) % 32)
  match each(Obstacle.all) {
    :too_big => suburb.neighborhoods[at].population = 800
    :group_too_big => {
      suburb.groups = [areas.only(at) | areas.only(other)]
      for place in [at, other] { suburb.neighborhoods[place].population = 400 }
    }
    :group_not_linked => {
      suburb.groups = [areas.only(at) | areas.only(other)]
      for place in [at, other] { suburb.neighborhoods[place].population = 330 }
      suburb.borders.retain(border => border.ends() != suburb.groups[0])
    }
    :walled_in => {
      for place in [other, link] { suburb.neighborhoods[place].population = 800 }
      wall = areas.only(at) | areas.only(other) | areas.only(link)
      suburb.borders.retain(
        border => not areas.has(border.ends(), at) or areas.is_within(border.ends(), wall)
      )
    }
  }

  expect Atlas.new(suburb).map_count() == 0
}

test "a suburb with fewer people than wards has no maps" {
  var suburb = model.grid(2, 2, 3, 100)
  for place, edit neighborhood in suburb.neighborhoods { neighborhood.population = Int(place == 3) }

  expect Atlas.new(suburb).map_count() == 0
}

test "many of the random suburbs have several maps, so comparing with the model means something" {
  var rich = 0
  for seed in 0..200 {
    rich += Int(Atlas.new(model.random_suburb(u64(seed))).map_count() >= 5)
  }

  expect rich >= 40
}

test "and groups often rule out some of their maps, but not all" {
  var narrowed = 0
  for seed in 0..200 {
    plain = model.random_suburb(u64(seed))
    maps = Atlas.new(model.with_groups(plain, u64(seed))).map_count()
    narrowed += Int(0 < maps < Atlas.new(plain).map_count())
  }

  expect narrowed >= 30
}

test "a count is given up to the limit, and refused only above it" (seed: u64) {
  suburb = model.each_random_suburb(seed)
  maps = model.valid_maps(suburb).size
  expect Atlas.new(suburb, max_maps: max(maps, 1)).map_count() == maps
  if maps > 1 {
    expect Atlas.new(suburb, max_maps: maps - 1) fails TooManyMaps {}
  }
}
