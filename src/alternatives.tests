import random
import ./model
import ./town

// Works out every map's figures, by trying each pairing. The atlas only supplies the numbers.
fn figures_of(suburb: Suburb, atlas: Atlas, proposed: [Area], maps: [List<Area>]) -> List<Choice> {
  maps.map(map => Choice {
    number: atlas.number_of(map) else panic("the atlas has every valid map"),
    people: model.people_moved(suburb, proposed, model.best_pairing(suburb, proposed, map)),
    boundary: model.boundary_length(suburb, map),
    split: model.communities_split(suburb, map),
  })
}

fn check_better(suburb: Suburb, maps: [List<Area>], seed: u64) {
  var rng = random.new(seed)
  var proposed = copy rng.choice(maps) else return
  rng.shuffle(edit proposed)
  own = (model.boundary_length(suburb, proposed), model.communities_split(suburb, proposed))
  better = maps.filter(map => {
    (boundary, split) = (model.boundary_length(suburb, map), model.communities_split(suburb, map))
    boundary <= own.0 and split <= own.1 and (boundary < own.0 or split < own.1)
  })

  atlas = Atlas.new(suburb)
  expect better_than(suburb, atlas, proposed) == Better {
    maps: better.size,
    rows: model.table_of(figures_of(suburb, atlas, proposed, better)),
  }
}

test "the better maps and their table are the model's" (seed: u64, other_seed: u64) {
  set_time_limit(120s)
  suburb = model.each_random_suburb(seed)
  check_better(suburb, model.valid_maps(suburb), other_seed)
}

type TownSize = Int where 12 <= it <= 19

test "so are a town's" (seed: u64, size: TownSize) {
  set_time_limit(120s)
  suburb = Suburb { ..town.random_town(seed, size), tolerance: 30 }
  check_better(suburb, town.valid_maps(suburb), seed)
}

fn check_nearest(suburb: Suburb, maps: [List<Area>], seed: u64) {
  (atlas, proposed) = (Atlas.new(suburb), model.random_wards(suburb, seed))
  expected = figures_of(suburb, atlas, proposed, maps)
    .map(map => Nearest { number: map.number, people: map.people })
    .min_by(map => (map.people, map.number))
  expect nearest_to(suburb, atlas, proposed) == expected
}

test "the nearest map is the model's" (seed: u64, other_seed: u64) {
  set_time_limit(120s)
  suburb = model.each_random_suburb(seed)
  check_nearest(suburb, model.valid_maps(suburb), other_seed)
}

test "so is a town's" (seed: u64, size: TownSize) {
  set_time_limit(120s)
  suburb = Suburb { ..town.random_town(seed, size), tolerance: 30 }
  check_nearest(suburb, town.valid_maps(suburb), seed)
}
