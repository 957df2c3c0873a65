// How often each ward is used, and so how often a pair of neighborhoods stays together.
import ../areas { Area, Place }
import ../atlas { Atlas, Stage, Step }
import ../rules
import ../suburb { Suburb }
import ./divisions { is_division }
import ./listings { starting_with }
import ./paths { are_in_range, is_layered, is_linked, through_any }

pub spec fn uses(listing: [List<Area>], ward: Area) -> Int {
  listing.sum(wards => wards.count_of(ward))
}

// The uses of a ward from a layer down, if `ways` paths arrive at each of its stages.
pub spec fn uses_from(ways: [Int], layer: [Stage], ward: Area) -> Int {
  if ways.size == 0 or ways.size > layer.size { return 0 }
  at = ways.size - 1
  uses_from(ways[..at], layer, ward) + ways[at] * uses(layer[at].finishes, ward)
}

pub proof fn no_ways_no_uses(ways: [Int], layer: [Stage], ward: Area) {
  require every count in ways { count == 0 }
  claim uses_from(ways, layer, ward) == 0

  if ways.size > 0 { no_ways_no_uses(ways[..ways.size - 1], layer, ward) }
}

pub proof fn more_ways(ways: [Int], layer: [Stage], ward: Area, at: Int, more: Int) {
  require 0 <= at < ways.size <= layer.size
  claim uses_from(ways.with_item_at(at, ways[at] + more), layer, ward)
    == uses_from(ways, layer, ward) + more * uses(layer[at].finishes, ward)

  last = ways.size - 1
  if at < last { more_ways(ways[..last], layer, ward, at, more) }
}

pub proof fn uses_of_one_more(steps: [Step], wards: [Area], below: [Stage], at: Int, ward: Area) {
  require are_in_range(steps, wards, below), 0 <= at < steps.size
  claim uses(through_any(steps[..at + 1], wards, below), ward)
    == uses(through_any(steps[..at], wards, below), ward)
      + uses(below[steps[at].next].finishes, ward)
      + if wards[steps[at].ward] == ward { below[steps[at].next].maps } else { 0 }
}

proof fn has_no_ward_twice(suburb: Suburb, open: Area, wards: [Area], ward: Area) {
  require is_division(suburb, open, wards)
  claim wards.count_of(ward) == Int(wards.has(ward))

  if wards.first() is some(first) {
    has_no_ward_twice(suburb, open ^ first, wards[1..], ward)
    divisions.wards_are_valid(suburb, open ^ first, wards[1..])
  }
}

pub proof fn used_once_per_map(suburb: Suburb, maps: [List<Area>], ward: Area) {
  require every map in maps { rules.is_valid_map(suburb, map) }
  claim uses(maps, ward) == maps.count(map => map.has(ward))

  prove every map in maps { map.count_of(ward) == Int(map.has(ward)) } by {
    listings.map_is_a_division(suburb, map)
    has_no_ward_twice(suburb, suburb.everywhere(), map, ward)
  }
}

spec fn draws_from(listing: [List<Area>], wards: [Area]) -> Bool {
  every each in listing {
    every ward in each { wards.has(ward) }
  }
}

proof fn steps_draw_from(steps: [Step], wards: [Area], below: [Stage]) {
  require every stage in below { draws_from(stage.finishes, wards) }
  claim draws_from(through_any(steps, wards, below), wards)

  if steps.last() is some(last) { steps_draw_from(steps[..steps.size - 1], wards, below) }
}

proof fn layer_draws_from(wards: [Area], layers: [List<Stage>], left: Int) {
  require is_layered(wards, layers), 0 <= left < layers.size
  claim every stage in layers[left] { draws_from(stage.finishes, wards) }

  if left > 0 {
    layer_draws_from(wards, layers, left - 1)
    prove every stage in layers[left] { draws_from(stage.finishes, wards) } by {
      steps_draw_from(stage.steps, wards, layers[left - 1])
    }
  }
}

// An atlas has exactly the wards that fit into a map.
pub proof fn has_the_wards_that_fit(atlas: Atlas) {
  claim every map in atlas.maps() {
    every ward in map { atlas.wards.has(ward) }
  }

  claim every ward: Area {
    atlas.wards.has(ward) == rules.fits_a_map(atlas.suburb, ward)
  }

  layer_draws_from(atlas.wards, atlas.layers, atlas.layers.size - 1)
  prove every wards: List<Area> {
    if rules.is_valid_map(atlas.suburb, wards) {
      every ward in wards { atlas.wards.has(ward) }
    }
  }
}

// How many of the maps have `a` and `b` together in one of these wards.
pub spec fn together_in(wards: [Area], maps: [List<Area>], a: Place, b: Place) -> Int {
  maps.count(map => any ward in wards {
    map.has(ward) and areas.has(ward, a) and areas.has(ward, b)
  })
}

// Only one ward of a map can have a pair, so no map is added twice.
pub proof fn together_in_one_more(atlas: Atlas, at: Int, a: Place, b: Place) {
  spec ward = atlas.wards[at]

  require 0 <= at < atlas.wards.size

  claim together_in(atlas.wards[..at + 1], atlas.maps(), a, b)
    == together_in(atlas.wards[..at], atlas.maps(), a, b)
      + if areas.has(ward, a) and areas.has(ward, b) {
        atlas.maps().count(map => map.has(ward))
      } else {
        0
      }

  prove every map in atlas.maps() {
    every other in atlas.wards[..at] {
      not (map.has(ward) and map.has(other) and areas.has(ward, a) and areas.has(other, a))
    }
  } by {
    listings.map_is_a_division(atlas.suburb, map)
    divisions.wards_are_apart(atlas.suburb, atlas.suburb.everywhere(), map, ward, other)
  }
}
