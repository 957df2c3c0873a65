// Every figure for a town of a real size, compared with one that's worked out map by map.
import random
import ./atlas { Atlas, numbered_maps }
import ./measures { Measure }
import ./model
import ./pairs
import ./standing { Standing }
import ./suburb { Border, Distance, Suburb }
import ./suburb_file
import ./ward_search
import ./town

// Returns the number of maps.
fn check_every_figure(suburb: Suburb) -> Int {
  var wards = List<u32>()
  ward_search.each_valid_ward(suburb, ward => wards.push(ward))
  expect wards.sorted() == town.valid_wards(suburb)

  survey = ward_search.survey(suburb)
  expect survey.valid_wards == wards.size
  expect model.members(suburb, survey.unplaced) == model.in_no_ward(suburb, wards)

  atlas = Atlas.new(suburb)
  maps = numbered_maps(atlas)
  expect maps.sorted() == town.valid_maps(suburb)
  var uses = Map<u32, Int>()
  for index, map in maps {
    expect atlas.number_of(map) == index + 1
    for ward in map { uses.increment(ward) }
  }

  expect atlas.wards.size == uses.size
  for index, count in atlas.maps_per_ward() { expect uses.get(atlas.wards[index]) == count }
  for pair in pairs.find(suburb, atlas) {
    expect pair.maps == maps.count(map => model.are_together(map, pair.a, pair.b))
  }

  for measure in Measure.all { check_standings(suburb, atlas, maps, measure) }
  maps.size
}

fn check_standings(suburb: Suburb, atlas: Atlas, maps: [List<u32>], measure: Measure) {
  scores = maps.map(map => model.score(suburb, map, measure))
  for index in 0..maps.size by maps.size / 4 + 1 {
    score = scores[index]
    expect measure.score(suburb, maps[index]) == score

    standing = Standing.new(atlas, measure.bonds(suburb), score)
    expect standing.better == scores.count(other => other < score)
    expect standing.tied == scores.count(other => other == score)
    expect standing.worse == scores.count(other => other > score)
    expect standing.lowest == scores.min() and standing.highest == scores.max()
    expect standing.best_map - 1 == scores.find(standing.lowest)
    expect standing.bands.sum(band => band.maps) == maps.size
    for band in standing.bands {
      expect band.maps == scores.count(other => band.low <= other <= band.high)
    }
  }
}

type TownSize = Int where 9 <= it <= 25

test "a random town's figures are the plain version's" (seed: u64, size: TownSize) {
  set_time_limit(120s)
  _ = check_every_figure(town.random_town(seed, size))
}

test "so are those of the largest towns, which have many maps" {
  set_time_limit(120s)
  (seed, size) = each((1, 25), (2, 25), (3, 28), (4, 32))
  expect check_every_figure(town.random_town(u64(seed), size)) >= 100
}

test "and those of a town with groups" (seed: u64, size: TownSize) {
  set_time_limit(120s)
  _ = check_every_figure(model.with_groups(town.random_town(seed, size), seed))
}

test "groups only take maps away, and leave the rest in their order" (seed: u64, size: TownSize) {
  set_time_limit(120s)
  plain = town.random_town(seed, size)
  suburb = model.with_groups(plain, seed)
  expect numbered_maps(Atlas.new(suburb)) == numbered_maps(Atlas.new(plain))
    .filter(map => map.all(ward => model.has_all_or_none(suburb, ward)))
}

type Irrelevant = row_order | border_direction | lengths | corners | communities

// Returns a file for the suburb that differs in something that a map's number mustn't depend on.
fn varied_file(take suburb: Suburb, change: Irrelevant, seed: u64) -> Text {
  var rng = random.new(seed)
  match change {
    :row_order => {}
    :border_direction => for edit border in suburb.borders {
      if rng.below(2) == 0 { border = Border { ..border, a: border.b, b: border.a } }
    }
    :lengths => for edit border in suburb.borders {
      if border.length > 0 {
        border.length = Distance.units(1 + rng.below(10.pow(rng.below(13))))
      }
    }
    :corners => suburb.borders.retain(border => border.length > 0)
    :communities => {
      suburb.communities.truncate(rng.below(5))
      everywhere = suburb.everywhere()
      for edit community in suburb.communities {
        community.members = u32(1 + rng.below(everywhere))
      }
    }
  }

  var rows = town.rows(suburb)
  if change is :row_order { rng.shuffle(edit rows) }
  rows.join("\n")
}

test "only the stated facts affect a map's number" (seed: u64, size: TownSize) {
  set_time_limit(120s)
  suburb = model.with_and_without_groups(town.random_town(seed, size), seed)
  maps = numbered_maps(Atlas.new(suburb))
  for change in Irrelevant.all {
    expect numbered_maps(Atlas.new(suburb_file.read(varied_file(suburb, change, seed)))) == maps
  }
}

test "a town's file reads back as the same town" (seed: u64, size: TownSize) {
  suburb = model.with_and_without_groups(town.random_town(seed, size), seed)
  expect suburb_file.read(town.rows(suburb).join("\n")) == suburb
}
