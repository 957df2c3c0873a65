// A suburb's borders and populations in the form that searches need, and the search for wards.
import ./areas { Area }
import ./suburb { Limits, Suburb }

// Each table has an entry for every value of each of an area's four bytes, so any area takes four
// lookups.
pub type Terrain { neighbors: [Area; 1024], populations: [Int; 1024] }

// A ward that's being grown, and the places that it has been decided to leave out of it.
pub data Draft { ward: Area, left_out: Area }

pub fn Terrain.new(suburb: Suburb) -> Terrain {
  var terrain = Terrain { neighbors: [0; 1024], populations: [0; 1024] }
  for entry in 0..1024 {
    area = u32((entry % 256) << (entry / 256 * 8))
    terrain.populations[entry] = suburb.population(area)
    for border in suburb.borders {
      if border.is_corner() { continue }
      if areas.has(area, border.a) { terrain.neighbors[entry] |= areas.only(border.b) }
      if areas.has(area, border.b) { terrain.neighbors[entry] |= areas.only(border.a) }
    }
  }

  terrain
}

fn entry_for(area: Area, byte: Int) -> Int {
  require 0 <= byte < 4

  byte * 256 + Int((area >> (byte * 8)) & 255)
}

pub fn Terrain.population(self, area: Area) -> Int {
  var people = 0
  for byte in 0..4 { people += @populations[entry_for(area, byte)] }
  people
}

// Returns the places that share a border with any place in the area.
pub fn Terrain.around(self, area: Area) -> Area {
  var found: Area = 0
  for byte in 0..4 { found |= @neighbors[entry_for(area, byte)] }
  found
}

// Returns all that can be reached from `seed` without leaving `open`.
pub fn Terrain.piece(self, seed: Area, open: Area) -> Area {
  var piece = seed
  loop {
    grown = piece | (@around(piece) & open)
    if grown == piece { return piece }
    piece = grown
  }
}

// Returns the place that has the fewest neighbors in `open`, and the first of them in a tie.
// Starting each ward there keeps what's open compact, so that many maps share it.
pub fn Terrain.most_remote(self, open: Area) -> Area {
  var best: Area = 0, fewest = Int.max_value(), rest = open
  while rest != 0 {
    place = areas.lowest(rest)
    neighbors = (@around(place) & open).count_ones()
    if neighbors < fewest { (best, fewest) = (place, neighbors) }
    rest ^= place
  }

  best
}

// Visits each connected area within `open` that has the single place `seed` and meets the limits.
//
// Each is visited once, because a place that one branch adds is left out of all the later ones.
// A draft that isn't promising is dropped, with all that could grow from it.
pub fn Terrain.each_ward<E>(
  self,
  seed: Area,
  open: Area,
  limits: Limits,
  is_promising: fn(Draft) -> Bool,
  visit: fn(Area) fails E,
) {
  var drafts: List<Draft> = [Draft { ward: seed, left_out: 0 }]
  while drafts.pop() is some(draft) {
    people = @population(draft.ward)
    if people > limits.most or not is_promising(draft) { continue }
    if people >= limits.fewest { visit(draft.ward) }

    var left_out = draft.left_out, choices = @around(draft.ward) & open & ~draft.ward & ~left_out
    while choices != 0 {
      next = areas.lowest(choices)
      drafts.push(Draft { ward: draft.ward | next, left_out })
      left_out |= next
      choices ^= next
    }
  }
}

// Visits each area that's connected and within the tolerance, whether or not any map has it.
pub fn each_valid_ward<E>(suburb: Suburb, visit: fn(Area) fails E) {
  terrain = Terrain.new(suburb)
  limits = suburb.limits()
  var open = suburb.everywhere()
  while open != 0 {
    seed = areas.lowest(open)
    terrain.each_ward(seed, open, limits, _ => true, visit)
    open ^= seed
  }
}
