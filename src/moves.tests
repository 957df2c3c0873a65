import random
import ./model

test "the moves turn the proposal into the map, and move the fewest people in any order of wards" (
  seed: u64,
  other_seed: u64,
) {
  suburb = model.random_suburb(seed)
  var rng = random.new(other_seed), proposed = model.random_wards(suburb, other_seed)
  maps = model.divisions(suburb).filter(map => map.size == suburb.ward_count)
  map = rng.choice(maps) else return
  fewest = model.people_moved(suburb, proposed, model.best_pairing(suburb, proposed, map))

  rng.shuffle(edit proposed)
  changes = Changes.new(suburb, proposed, map)
  expect changes.people == fewest and changes.wards.sorted() == map
  expect changes.moves.map(move => Int(move.place)) == model.movers(suburb, proposed, changes.wards)
  for move in changes.moves {
    expect model.has(proposed[move.from], move.place)
    proposed[move.from] -= u32(1 << move.place)
    proposed[move.to] += u32(1 << move.place)
  }

  expect proposed == changes.wards
}
