// Sets of neighborhoods, as the bits of one word.

pub const max_places = 32

// A neighborhood's position in its suburb's list.
pub type Place = Int where 0 <= it < max_places

// A set of neighborhoods, with one bit for each place.
pub type Area = u32

pub fn only(place: Place) -> Area { u32(1) << place }

// Returns the area that has the first `count` places.
pub fn first(count: Int) -> Area {
  require 0 <= count <= max_places

  u32((1 << count) - 1)
}

pub fn has(area: Area, place: Place) -> Bool { (area & only(place)) != 0 }

pub fn overlap(a: Area, b: Area) -> Bool { (a & b) != 0 }

pub fn is_within(inner: Area, outer: Area) -> Bool {
  claim result == every place in 0..32 {
    if has(inner, place) { has(outer, place) }
  }

  (inner & ~outer) == 0
}

// Returns the area's first place by itself, or nothing if the area is empty.
pub fn lowest(area: Area) -> Area { area & (0 -% area) }

pub fn places(area: Area) -> List<Place> {
  var found = List<Place>()
  for place in 0..max_places {
    if has(area, place) { found.push(place) }
  }

  found
}

expect first(0) == 0 and first(3) == 0b111 and first(32) == 0xffff_ffff
expect lowest(0b1100) == 0b100 and lowest(0) == 0
expect places(only(0) | only(31)) == [0, 31]
