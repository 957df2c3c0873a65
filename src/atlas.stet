// All of a suburb's valid maps, stored so that maps share the work that they have in common.
//
// A map is drawn one ward at a time, and the next ward is always the one that has the most remote
// open neighborhood. So each map can be drawn in only one order, and wards have no names to swap.
// How a map can be finished depends only on what's open and how many wards are left, which is a
// *stage*. The maps are then the paths from the first stage to the last.
import ./areas { Area }
import ./early_check
import ./map_reader { MapReader }
import ./planner { Planner }
import ./proofs/divisions { is_division }
import ./proofs/listings { has_more_than, leads_to_maps, lists_all, lists_only, times_listed }
import ./proofs/paths { is_layered, is_linked, through_any, ways_through }
import ./proofs/usage { uses, uses_from }
import ./rules { are_all_the_maps, fits_a_map, is_in_a_valid_ward, is_valid_map }
import ./suburb { Suburb }
import ./ward_table { WardTable }

// Drawing `wards[ward]` leads to the stage at position `next` in the layer below.
pub data Step { ward: u32, next: u32 }

// `finishes` lists the ways to finish from here. Only proofs see it, and the code keeps its size.
pub type Stage {
  pub readonly maps: Int,
  pub readonly steps: List<Step>,
  pub readonly finishes: ProofOnly<List<List<Area>>>,
}
  claim @maps == @finishes.size and @maps > 0

pub type Atlas {
  pub readonly wards: List<Area>,          // Each is in at least one map.
  pub readonly layers: List<List<Stage>>,  // `layers[n]` has the stages with n wards left to draw.
  pub readonly suburb: ProofOnly<Suburb>,
}
  claim @layers.size == @suburb.ward_count + 1 and @layers[@layers.size - 1].size <= 1
  claim is_layered(@wards, @layers) and ward_table.are_distinct(@wards)
  claim are_all_the_maps(@suburb, maps_in(@layers))
  claim every ward in @wards { fits_a_map(@suburb, ward) }

spec fn maps_in(layers: [List<Stage>]) -> [List<Area>] {
  if layers.last() is some(top) and top.first() is some(start) { start.finishes } else { [] }
}

// Every valid map once, in the order of their numbers. The claims on the figures are about this
// list.
pub spec fn Atlas.maps(self) -> [List<Area>] { maps_in(@layers) }

// The count doesn't fit in an Int. That takes more than 25 neighborhoods, since 25 things can only
// be divided in 4.7e18 ways.
pub data TooManyMaps {}

// Tests lower `max_maps`, since the real limit takes gigabytes to reach.
pub fn Atlas.new(suburb: Suburb, max_maps: Int = Int.max_value()) -> Atlas {
  require max_maps > 0
  claim if succeeds { result.suburb == suburb }

  // It only gives up if the suburb really has too many maps.
  claim if fails {
    has_more_than(suburb, suburb.everywhere(), suburb.ward_count, max_maps)
  }

  var layers = List.filled(suburb.ward_count + 1, List<Stage>())
  layers[0].push(Stage { maps: 1, steps: [], finishes: proof_only([[]]) })
  planner = Planner.new(suburb)
  if not early_check.can_place_all(suburb, planner) {
    return Atlas { wards: [], layers, suburb: proof_only(suburb) }
  }

  var search = Search {
    planner,
    max_maps,
    layers,
    visited: List.filled(suburb.ward_count + 1, Map<Area, u32?>()),
    table: WardTable.new(),
  }

  proof listings.start_leads_to_maps(suburb)
  _start = search.find_stage(suburb.everywhere(), suburb.ward_count)

  // The top layer has just the stage that was found, if there's one.
  prove maps_in(search.layers) == finishes_at(search.layers[suburb.ward_count], _start)
  proof listings.lists_the_maps(suburb, maps_in(search.layers))
  Atlas { wards: search.table.wards, layers: take search.layers, suburb: proof_only(suburb) }
}

pub fn Atlas.ward_count(self) -> Int { @layers.size - 1 }

pub fn Atlas.map_count(self) -> Int {
  claim result == @maps().size

  @layers[@ward_count()].sum(stage => stage.maps)
}

// Maps are numbered from 1, in the order of their steps. Returns none if no map has the number. The
// wards come in the order of their first neighborhoods.
pub fn Atlas.map_numbered(self, number: Int) -> List<Area>? {
  claim (result is not none) == (1 <= number <= @maps().size)
  claim if result is some(wards) { is_permutation(wards, @maps()[number - 1]) }
  claim if result is some(wards) { is_valid_map(@suburb, wards) }

  if not (1 <= number <= @map_count()) { return none }

  var reader = MapReader.new(self)
  reader.turn_to(number)
  reader.wards.sorted_by(ward => areas.lowest(ward))
}

// Returns the number of the map that has these wards in any order, or none if there's no such map.
pub fn Atlas.number_of(self, wards: [Area]) -> Int? {
  spec is_valid = is_valid_map(@suburb, wards)
  claim if is_valid { result is some(number) and 1 <= number <= @maps().size }
  claim every index, map in @maps() {
    if is_valid { (result == index + 1) == is_permutation(map, wards) }
  }

  spec target = @maps().find_where(map => is_permutation(map, wards)) else 0
  proof listings.map_is_a_division(@suburb, wards)
  proof if is_valid { listings.is_only_at(@maps(), wards, target) }
  if wards.size != @ward_count() or @map_count() == 0 { return none }

  var number = 1, position = 0
  for left in reverse 1..@layers.size {
    invariant if is_valid {
      0 <= position < @layers[left - 1].size
        and paths.follows(@layers[left - 1][position].finishes, target + 1 - number, wards)
    }

    stage = @layers[left][position]
    below = @layers[left - 1]
    proof if is_valid {
      paths.finds_the_step(@suburb, wards, stage, @wards, below, target + 1 - number)
    }

    taken = try stage.steps.find_where(step => wards.has(@wards[step.ward]))
    number += stage.steps[..taken].sum(step => below[step.next].maps)
    position = stage.steps[taken].next
  }

  number
}

// A board can't get another map, or another number, by calling its wards something else.
pub proof fn renaming_changes_nothing(atlas: Atlas, wards: [Area], renamed: [Area]) {
  require is_valid_map(atlas.suburb, wards), is_permutation(wards, renamed)
  claim atlas.number_of(wards) == atlas.number_of(renamed)

  prove is_valid_map(atlas.suburb, renamed)
}

// Nobody is left without a ward, or given two votes, by any map that's counted.
pub proof fn everyone_is_counted_once(atlas: Atlas, map: [Area]) {
  spec suburb = atlas.suburb

  require atlas.maps().has(map)

  claim map.sum(ward => suburb.residents(ward)) == suburb.neighborhoods.sum(each => each.population)

  listings.map_is_a_division(suburb, map)
  divisions.people_add_up(suburb, suburb.everywhere(), map)
}

// Returns how many maps have each of `wards`.
pub fn Atlas.maps_per_ward(self) -> List<Int> {
  claim result.size == @wards.size
  claim every index, ward in @wards { result[index] == @maps().count(map => map.has(ward)) }

  var maps = List.filled(@wards.size, 0)
  var ways_here = List.filled(@layers[@ward_count()].size, 1)
  for left in reverse 1..@layers.size {
    invariant maps.size == @wards.size and ways_here.size == @layers[left - 1].size
    invariant every index, ward in @wards {
      maps[index] + uses_from(ways_here, @layers[left - 1], ward) == uses(@maps(), ward)
    }

    below = @layers[left - 1]
    var ways_below = List.filled(below.size, 0)
    prove every ward in @wards { uses_from(ways_below, below, ward) == 0 } by {
      usage.no_ways_no_uses(ways_below, below, ward)
    }

    spec before = maps
    for position, stage in @layers[left] {
      invariant every index, ward in @wards {
        maps[index] + uses_from(ways_below, below, ward)
          == before[index] + uses_from(ways_here[..position], @layers[left], ward)
      }

      stage.pass_down(ways_here[position], proof_only(@wards), below, edit maps, edit ways_below)
    }

    ways_here = ways_below
  }

  prove every index, ward in @wards { maps[index] == @maps().count(map => map.has(ward)) } by {
    unfold uses_from(ways_here, @layers[0], ward) 2
    usage.used_once_per_map(@suburb, @maps(), ward)
  }

  maps
}

// Sends the `ways` paths that arrive here along each step, and counts their maps for its ward.
fn Stage.pass_down(
  self,
  ways: Int,
  wards: ProofOnly<List<Area>>,
  below: [Stage],
  edit maps: List<Int>,
  edit ways_below: List<Int>,
) {
  proved require is_linked(self, wards, below), ward_table.are_distinct(wards)
  proved require maps.size == wards.size, ways_below.size == below.size
  claim maps.size == wards.size and ways_below.size == below.size
  claim every index, ward in wards {
    maps[index] + uses_from(ways_below, below, ward)
      == (old maps)[index] + uses_from(old ways_below, below, ward) + ways * uses(@finishes, ward)
  }

  for at, step in @steps {
    invariant every index, ward in wards {
      maps[index] + uses_from(ways_below, below, ward)
        == (old maps)[index]
          + uses_from(old ways_below, below, ward)
          + ways * uses(through_any(@steps[..at], wards, below), ward)
    }

    spec (maps_before, ways_before) = (maps, ways_below)
    maps[step.ward] += ways * below[step.next].maps
    ways_below[step.next] += ways
    prove every index, ward in wards {
      maps[index]
          + uses_from(ways_below, below, ward)
          - ways * uses(through_any(@steps[..at + 1], wards, below), ward)
        == maps_before[index]
          + uses_from(ways_before, below, ward)
          - ways * uses(through_any(@steps[..at], wards, below), ward)
    } by {
      usage.more_ways(ways_before, below, ward, step.next, ways)
      usage.uses_of_one_more(@steps, wards, below, at, ward)
    }
  }
}

type Search {
  planner: Planner,
  max_maps: Int,
  layers: List<List<Stage>>,
  visited: List<Map<Area, u32?>>,  // For each layer, the answers that `find_stage` has given.
  table: WardTable,
}
  claim is_layered(@table.wards, @layers) and @visited.size == @layers.size <= areas.max_places + 1
  claim every ward in @table.wards { fits_a_map(@planner.terrain.suburb, ward) }
  claim every left, known in @visited {
    every open: Area {
      if known.get(open) is some(position) {
        is_answer(@planner.terrain.suburb, open, left, @layers[left], position)
      }
    }
  }
  // Nobody waits for a search if some neighborhood has no ward to be in.
  claim every place in 0..@planner.terrain.suburb.neighborhoods.size {
    is_in_a_valid_ward(@planner.terrain.suburb, place)
  }

spec fn finishes_at(layer: [Stage], position: u32?) -> [List<Area>] {
  if position is some(at) and at < layer.size { layer[at].finishes } else { [] }
}

// The stage at `position` has every way to divide `open`, once. None means that there are no ways.
spec fn is_answer(
  suburb: Suburb,
  open: Area,
  wards_left: Int,
  layer: [Stage],
  position: u32?,
) -> Bool {
  (position is not some(at) or at < layer.size)
    and lists_all(suburb, open, wards_left, finishes_at(layer, position))
}

// Returns the position in its layer of the stage that divides `open` into `wards_left` wards, or
// none if that can't be done.
fn Search.find_stage(edit self, open: Area, wards_left: Int) -> u32? {
  spec suburb = old @planner.terrain.suburb
  proved require 0 <= wards_left < @layers.size, leads_to_maps(suburb, open, wards_left)
  proved require areas.is_within(open, suburb.everywhere())
  claim if fails { has_more_than(suburb, open, wards_left, @max_maps) }
  claim @planner == old @planner and @max_maps == old @max_maps and @layers.size == old @layers.size
  claim (old @table.wards).is_prefix_of(@table.wards)
  claim (old @layers)[wards_left].is_prefix_of(@layers[wards_left])
  claim every left in wards_left + 1..@layers.size { @layers[left] == (old @layers)[left] }
  claim if succeeds {
    is_answer(suburb, open, wards_left, @layers[wards_left], result)
      and @layers[wards_left].size <= (old @layers)[wards_left].size + Int(result is not none)
  }

  if open == 0 or wards_left == 0 {
    return if open == 0 and wards_left == 0 { 0 } else { none }
  }

  if @visited[wards_left].get(open) is some(known) { return known }

  stage = @new_stage(open, wards_left)
  @record(open, wards_left, stage)
}

// Tries each ward that may come next, and returns none if none of them leads to a map.
fn Search.new_stage(edit self, open: Area, wards_left: Int) -> Stage? {
  spec suburb = old @planner.terrain.suburb
  proved require 1 <= wards_left < @layers.size, open != 0, leads_to_maps(suburb, open, wards_left)
  proved require areas.is_within(open, suburb.everywhere())
  claim if fails { has_more_than(suburb, open, wards_left, @max_maps) }
  claim @planner == old @planner and @max_maps == old @max_maps and @layers.size == old @layers.size
  claim (old @table.wards).is_prefix_of(@table.wards)
  claim every left in wards_left..@layers.size { @layers[left] == (old @layers)[left] }
  claim if succeeds {
    lists_all(suburb, open, wards_left, if result is some(stage) { stage.finishes } else { [] })
  }

  claim if succeeds and result is some(stage) {
    is_linked(stage, @table.wards, @layers[wards_left - 1])
  }

  var maps = 0, steps = List<Step>()
  spec var finishes = List<List<Area>>()
  choices = @planner.next_wards(open, wards_left)
  for at, ward in choices {
    invariant every step in steps { choices[..at].has(@table.wards[step.ward]) }
    invariant paths.are_rival_steps(steps, @table.wards)
    invariant finishes == through_any(steps, @table.wards, @layers[wards_left - 1])
    invariant maps == finishes.size and lists_only(suburb, open, wards_left, finishes)

    // A way to finish has been listed once for each of the choices so far that it has.
    invariant every finish: List<Area> {
      if finish.size == wards_left and is_division(suburb, open, finish) {
        times_listed(finishes, finish) == choices[..at].count(choice => finish.has(choice))
      }
    }

    spec (wards, below) = (@table.wards, @layers[wards_left - 1])
    proof listings.still_leads_to_maps(suburb, open, wards_left, ward)
    proof listings.more_after_drawing(suburb, open, wards_left, ward, @max_maps)
    found = @find_stage(open ^ ward, wards_left - 1)
    spec rests = finishes_at(@layers[wards_left - 1], found)
    proof listings.after_drawing(suburb, open, wards_left, ward, rests)
    spec finishes = finishes + listings.starting_with(ward, rests)
    proof paths.steps_stay(steps, wards, below, @table.wards, @layers[wards_left - 1])
    next = found else continue

    more = @layers[wards_left - 1][next].maps
    if more > @max_maps - maps {
      proof listings.has_as_many(suburb, open, wards_left, choices[..at + 1], finishes, @max_maps)
      fail TooManyMaps {}
    }

    maps += more
    prove is_division(suburb, open, finishes[maps - 1]) and finishes[maps - 1][0] == ward
    position = @position_of(ward)
    proof paths.steps_stay(steps, wards, below, @table.wards, @layers[wards_left - 1])
    steps.push(Step { ward: position, next })
  }

  proof listings.has_one_rival(suburb, open, wards_left, choices, finishes)
  if maps == 0 { return none }
  stage = Stage { maps, steps, finishes: proof_only(finishes) }
  stage
}

fn Search.position_of(edit self, ward: Area) -> u32 {
  proved require fits_a_map(@planner.terrain.suburb, ward)
  claim @planner == old @planner and @max_maps == old @max_maps and @layers == old @layers
  claim (old @table.wards).is_prefix_of(@table.wards) and @table.wards.get(result) == ward

  position = @table.position_of(ward)
  proof paths.stays_layered(old @table.wards, @layers, @table.wards, @layers)
  position
}

// Remembers the answer for `open`, and adds its stage to the layer if there is one.
fn Search.record(edit self, open: Area, wards_left: Int, take stage: Stage?) -> u32? {
  spec suburb = old @planner.terrain.suburb
  proved require 1 <= wards_left < @layers.size
  proved require lists_all(
    suburb,
    open,
    wards_left,
    if stage is some(found) { found.finishes } else { [] },
  )
  proved require if stage is some(found) { is_linked(found, @table.wards, @layers[wards_left - 1]) }
  claim @planner == old @planner and @max_maps == old @max_maps and @layers.size == old @layers.size
  claim @table.wards == old @table.wards
  claim (old @layers)[wards_left].is_prefix_of(@layers[wards_left])
  claim every left in wards_left + 1..@layers.size { @layers[left] == (old @layers)[left] }
  claim is_answer(suburb, open, wards_left, @layers[wards_left], result)
  claim @layers[wards_left].size <= (old @layers)[wards_left].size + Int(result is not none)

  var position: u32? = none
  if take stage is some(found) {
    position = u32(@layers[wards_left].size)
    @layers[wards_left].push(found)
    proof paths.stays_layered(@table.wards, old @layers, @table.wards, @layers)
  }

  @visited[wards_left][open] = position
  position
}
