import graph
import random
import ./model
import ./suburb { Population, WardCount }
import ./town

test "the best pairing is the one that trying them all finds" (seed: u64, other_seed: u64) {
  suburb = model.random_suburb(seed)
  proposed = model.random_wards(suburb, other_seed)
  maps = model.divisions(suburb).filter(map => map.size == suburb.ward_count)
  var rng = random.new(other_seed)
  map = rng.choice(maps) else return
  expect best(Terrain.new(suburb), proposed, map) == model.best_pairing(suburb, proposed, map)
}

fn best_in_a_line(populations: [Population], proposed: [Area], map: [Area]) -> List<Area> {
  var suburb = model.grid(populations.size, 1, map.size, 0)
  for place, population in populations { suburb.neighborhoods[place].population = population }
  best(Terrain.new(suburb), proposed, map)
}

test "the largest overlap isn't kept if that moves more people" {
  expect best_in_a_line([4, 5, 4], [0b011, 0b100], [0b001, 0b110]) == [0b001, 0b110]
}

test "one person outweighs any number of neighborhoods" {
  populations = List.filled_by(32, place => Population(if place == 0 { 1 } else { 0 }))
  expect best_in_a_line(populations, [0, 0xffff_ffff], [1, 0xffff_fffe]) == [0xffff_fffe, 1]
}

test "a tie in people goes to the fewest neighborhoods, and then to the lowest ward numbers" {
  expect best_in_a_line([2, 1, 1], [0b111, 0], [0b001, 0b110]) == [0b110, 0b001]
  expect best_in_a_line([1, 1, 1], [0, 0b111, 0], [0b001, 0b010, 0b100]) == [0b001, 0b010, 0b100]
}

test "32 wards of a billion people are each paired with themselves" {
  map = List.filled_by(32, place => areas.only(place))
  expect best_in_a_line(List.filled(32, 1_000_000_000), map.reversed(), map) == map.reversed()
}

test "a gauge agrees with the library's solver, and its quick figure is never too high" (
  seed: u64,
  ward_count: WardCount,
) {
  suburb = Suburb { ..town.random_town(seed, 32), ward_count }
  proposed = model.random_wards(suburb, seed)
  var rng = random.new(seed), gauge = Gauge.new(suburb, proposed)
  var map = model.random_wards(suburb, seed +% 1)
  for _ in 0..8 {
    costs =
      proposed.flat_map(before => map.map(after => u32(model.population(suburb, before & ~after))))
    columns = graph.min_cost_assignment(u32(ward_count), u32(ward_count), costs)
    paired = columns.map(column => map[column else panic("the table is square")])
    fewest = model.people_moved(suburb, proposed, paired)
    expect gauge.at_least(map) <= fewest
    if rng.below(2) == 0 {
      expect gauge.fewest(map) == fewest and gauge.at_least(map) == fewest
    }

    // The next map differs by one neighborhood.
    moved = areas.only(rng.below(32))
    map = map.map(ward => ward & ~moved)
    map[rng.below(ward_count)] |= moved
  }
}
