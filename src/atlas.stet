// All of a suburb's valid maps, stored so that maps share the work that they have in common.
//
// A map is drawn one ward at a time, and the next ward is always the one that has the most remote
// open neighborhood. So each map can be drawn in only one order, and wards have no names to swap.
// How a map can be finished depends only on what's open and how many wards are left, which is a
// *stage*. The maps are then the paths from the first stage to the last.
import ./areas { Area }
import ./planner { Planner }
import ./suburb { Suburb }

// Drawing `wards[ward]` leads to the stage at position `next` in the layer below.
pub data Step { ward: u32, next: u32 }

// `maps` is the number of ways to finish from here, which is never 0.
pub data Stage { maps: Int, steps: List<Step> }

pub type Atlas {
  pub readonly wards: List<Area>,          // Each is in at least one map.
  pub readonly layers: List<List<Stage>>,  // `layers[n]` has the stages with n wards left to draw.
}

// The count doesn't fit in an Int. That takes more than 25 neighborhoods, since 25 things can only
// be divided in 4.7e18 ways.
pub data TooManyMaps {}

// Tests lower `max_maps`, since the real limit takes gigabytes to reach.
pub fn Atlas.new(suburb: Suburb, max_maps: Int = Int.max_value()) -> Atlas {
  require max_maps > 0

  var search = Search {
    planner: Planner.new(suburb),
    max_maps,
    layers: List.filled(suburb.ward_count + 1, List<Stage>()),
    visited: List.filled(suburb.ward_count + 1, Map<Area, u32?>()),
  }

  search.layers[0].push(Stage { maps: 1, steps: [] })
  _ = search.find_stage(suburb.everywhere(), suburb.ward_count)
  Atlas { wards: search.ward_positions.keys(), layers: take search.layers }
}

pub fn Atlas.ward_count(self) -> Int { @layers.size - 1 }

pub fn Atlas.map_count(self) -> Int { @layers[@ward_count()].sum(stage => stage.maps) }

// Maps are numbered from 1, in the order of their steps. Returns none if no map has the number. The
// wards come in the order of their first neighborhoods.
pub fn Atlas.map_numbered(self, number: Int) -> List<Area>? {
  if not (1 <= number <= @map_count()) { return none }

  var wards = List<Area>(), position = 0, to_skip = number - 1
  for left in reverse 1..=@ward_count() {
    for step in @layers[left][position].steps {
      maps = @layers[left - 1][step.next].maps
      if to_skip < maps {
        wards.push(@wards[step.ward])
        position = step.next
        break
      }

      to_skip -= maps
    }
  }

  wards.sorted_by(ward => areas.lowest(ward))
}

// Returns the number of the map that has these wards in any order, or none if there's no such map.
pub fn Atlas.number_of(self, wards: [Area]) -> Int? {
  if wards.size != @ward_count() or @map_count() == 0 { return none }

  var number = 1, position = 0
  for left in reverse 1..=@ward_count() {
    steps = @layers[left][position].steps
    taken = try steps.find_where(step => wards.has(@wards[step.ward]))
    number += steps[..taken].sum(step => @layers[left - 1][step.next].maps)
    position = steps[taken].next
  }

  number
}

// Returns how many maps have each of `wards`.
pub fn Atlas.maps_per_ward(self) -> List<Int> {
  var maps = List.filled(@wards.size, 0)
  var ways_here = List.filled(@layers[@ward_count()].size, 1)
  for left in reverse 1..=@ward_count() {
    below = @layers[left - 1]
    var ways_below = List.filled(below.size, 0)
    for position, stage in @layers[left] {
      for step in stage.steps {
        maps[step.ward] += ways_here[position] * below[step.next].maps
        ways_below[step.next] += ways_here[position]
      }
    }

    ways_here = ways_below
  }

  maps
}

type Search {
  planner: Planner,
  max_maps: Int,
  layers: List<List<Stage>>,
  visited: List<Map<Area, u32?>>,  // For each layer, the answers that `find_stage` has given.
  ward_positions: Map<Area, u32> = Map(),
}

// Returns the position in its layer of the stage that divides `open` into `wards_left` wards, or
// none if that can't be done.
fn Search.find_stage(edit self, open: Area, wards_left: Int) -> u32? {
  if open == 0 or wards_left == 0 {
    return if open == 0 and wards_left == 0 { 0 } else { none }
  }

  if @visited[wards_left].get(open) is some(known) { return known }

  var stage = Stage { maps: 0, steps: [] }
  for ward in @planner.next_wards(open, wards_left) {
    next = @find_stage(open ^ ward, wards_left - 1) else continue
    maps = @layers[wards_left - 1][next].maps
    if maps > @max_maps - stage.maps { fail TooManyMaps {} }
    stage.maps += maps
    unused = u32(@ward_positions.size)
    stage.steps.push(Step { ward: @ward_positions.get_or_insert(ward, unused), next })
  }

  position: u32? = if stage.maps > 0 { u32(@layers[wards_left].size) } else { none }
  if position is not none { @layers[wards_left].push(stage) }
  @visited[wards_left][open] = position
  position
}
