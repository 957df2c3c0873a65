// A suburb's borders and populations in the form that searches need, and the search for wards.
import ./areas { Area }
import ./proofs/shapes { beside, is_closed, is_single }
import ./rules { is_connected }
import ./suburb { Border, Limits, Suburb }

// Each table has an entry for every value of each of an area's four bytes, so any area takes four
// lookups.
pub type Terrain {
  neighbors: [Area; 1024],
  populations: [Int; 1024],
  pub readonly suburb: ProofOnly<Suburb>,
}
  claim every entry in 0..1024 {
    @neighbors[entry] == beside(@suburb.borders, area_for(entry))
  }
  claim every entry in 0..1024 { @populations[entry] == @suburb.residents(area_for(entry)) }

// A ward that's being grown, and the places that it has been decided to leave out of it.
pub data Draft { ward: Area, left_out: Area }

pub fn Terrain.new(suburb: Suburb) -> Terrain {
  claim result.suburb == suburb

  var neighbors: [Area; 1024] = [0; 1024], populations = [0; 1024]
  for entry in 0..1024 {
    neighbors[entry] = neighbors_of(suburb.borders, area_for(entry))
    populations[entry] = suburb.population(area_for(entry))
  }

  Terrain { neighbors, populations, suburb: proof_only(suburb) }
}

fn neighbors_of(borders: [Border], area: Area) -> Area {
  claim result == beside(borders, area)

  var found: Area = 0
  for at, border in borders {
    invariant found == beside(borders[..at], area)

    prove beside(borders[..at + 1], area) == (found | shapes.across(border, area))
    if border.is_corner() { continue }
    if areas.has(area, border.a) { found |= areas.only(border.b) }
    if areas.has(area, border.b) { found |= areas.only(border.a) }
  }

  found
}

fn area_for(entry: Int) -> Area {
  require 0 <= entry < 1024

  u32((entry % 256) << (entry / 256 * 8))
}

fn entry_for(area: Area, byte: Int) -> Int {
  require 0 <= byte < 4
  claim 0 <= result < 1024
    and area_for(result) == (area & areas.first(8 * byte + 8) & ~areas.first(8 * byte))

  byte * 256 + Int((area >> (byte * 8)) & 255)
}

pub fn Terrain.population(self, area: Area) -> Int {
  claim result == @suburb.residents(area)

  var people = 0
  proof shapes.residents_are_bounded(@suburb, 0)
  for byte in 0..4 {
    invariant people == @suburb.residents(area & areas.first(8 * byte))

    entry = entry_for(area, byte)
    proof shapes.residents_add_up(@suburb, area & areas.first(8 * byte), area_for(entry))
    prove ((area & areas.first(8 * byte)) | area_for(entry)) == (area & areas.first(8 * byte + 8))
    people += @populations[entry]
  }

  people
}

// Returns the places that share a border with any place in the area.
pub fn Terrain.around(self, area: Area) -> Area {
  claim result == beside(@suburb.borders, area)

  var found: Area = 0
  proof shapes.beside_nothing(@suburb.borders)
  for byte in 0..4 {
    invariant found == beside(@suburb.borders, area & areas.first(8 * byte))

    entry = entry_for(area, byte)
    proof shapes.beside_union(@suburb.borders, area & areas.first(8 * byte), area_for(entry))
    prove ((area & areas.first(8 * byte)) | area_for(entry)) == (area & areas.first(8 * byte + 8))
    found |= @neighbors[entry]
  }

  found
}

// Returns all that can be reached from `seed` without leaving `open`.
pub fn Terrain.piece(self, seed: Area, open: Area) -> Area {
  proved require is_single(seed)
  claim (seed & ~result) == 0 and (result & ~open & ~seed) == 0
  claim is_connected(@suburb.borders, result) and is_closed(@suburb.borders, result, open)

  var piece = seed
  proof shapes.single_is_connected(@suburb.borders, seed)
  loop {
    invariant (seed & ~piece) == 0 and (piece & ~open & ~seed) == 0
    invariant is_connected(@suburb.borders, piece)

    grown = piece | (@around(piece) & open)
    if grown == piece { return piece }
    proof shapes.neighbors_keep_it_connected(@suburb.borders, piece, @around(piece) & open)
    piece = grown
  }
}

// Returns the place that has the fewest neighbors in `open`, and the first of them in a tie.
// Starting each ward there keeps what's open compact, so that many maps share it.
pub fn Terrain.most_remote(self, open: Area) -> Area {
  claim if open != 0 { is_single(result) and (result & ~open) == 0 }

  var best: Area = 0, fewest = Int.max_value(), rest = open
  while rest != 0 {
    invariant (rest & ~open) == 0
    invariant if rest == open { fewest > 64 } else { is_single(best) and (best & ~open) == 0 }

    place = areas.lowest(rest)
    neighbors = (@around(place) & open).count_ones()
    if neighbors < fewest { (best, fewest) = (place, neighbors) }
    rest ^= place
  }

  best
}

// Visits each connected area within `open` that has the single place `seed` and meets the limits.
//
// Each is visited once, because a place that one branch adds is left out of all the later ones.
// A draft that isn't promising is dropped, with all that could grow from it.
pub fn Terrain.each_ward<E>(
  self,
  seed: Area,
  open: Area,
  limits: Limits,
  is_promising: fn(Draft) -> Bool,
  visit: fn(Area) fails E,
) {
  var drafts: List<Draft> = [Draft { ward: seed, left_out: 0 }]
  while drafts.pop() is some(draft) {
    people = @population(draft.ward)
    if people > limits.most or not is_promising(draft) { continue }
    if people >= limits.fewest { visit(draft.ward) }

    var left_out = draft.left_out, choices = @around(draft.ward) & open & ~draft.ward & ~left_out
    while choices != 0 {
      next = areas.lowest(choices)
      drafts.push(Draft { ward: draft.ward | next, left_out })
      left_out |= next
      choices ^= next
    }
  }
}

// Visits each area that's connected and within the tolerance, whether or not any map has it.
pub fn each_valid_ward<E>(suburb: Suburb, visit: fn(Area) fails E) {
  terrain = Terrain.new(suburb)
  limits = suburb.limits()
  var open = suburb.everywhere()
  while open != 0 {
    seed = areas.lowest(open)
    terrain.each_ward(seed, open, limits, _ => true, visit)
    open ^= seed
  }
}
