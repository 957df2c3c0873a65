// A suburb's borders, populations and groups in the form that searches need.
import ./areas { Area, Place }
import ./groups { keeps_together }
import ./proofs/shapes { beside, is_closed, is_single }
import ./rules { is_connected }
import ./suburb { Border, Suburb }

// The people of up to 32 neighborhoods. With this range, adding them up needs no test for overflow.
type Residents = Int where 0 <= it <= 32_000_000_000

// Each table has an entry for every value of each of an area's four bytes, so any area takes four
// lookups.
pub type Terrain {
  neighbors: [Area; 1024],
  populations: [Residents; 1024],
  pub readonly groups: List<Area>,
  pub readonly suburb: ProofOnly<Suburb>,
}
  claim @groups == @suburb.groups
  claim every entry in 0..1024 {
    @neighbors[entry] == beside(@suburb.borders, area_for(entry))
  }
  claim every entry in 0..1024 { @populations[entry] == @suburb.residents(area_for(entry)) }

pub fn Terrain.new(suburb: Suburb) -> Terrain {
  claim result.suburb == suburb

  var neighbors: [Area; 1024] = [0; 1024], populations: [Residents; 1024] = [0; 1024]
  for entry in 0..1024 {
    neighbors[entry] = neighbors_of(suburb.borders, area_for(entry))
    populations[entry] = suburb.population(area_for(entry))
  }

  Terrain { neighbors, populations, groups: suburb.groups, suburb: proof_only(suburb) }
}

fn neighbors_of(borders: [Border], area: Area) -> Area {
  claim result == beside(borders, area)

  var found: Area = 0
  for at, border in borders {
    invariant found == beside(borders[..at], area)

    prove beside(borders[..at + 1], area) == (found | shapes.across(border, area))
    if border.is_corner() { continue }
    if areas.has(area, border.a) { found |= areas.only(border.b) }
    if areas.has(area, border.b) { found |= areas.only(border.a) }
  }

  found
}

fn area_for(entry: Int) -> Area {
  require 0 <= entry < 1024

  u32((entry % 256) << (entry / 256 * 8))
}

fn entry_for(area: Area, byte: Int) -> Int {
  require 0 <= byte < 4
  claim 0 <= result < 1024
    and area_for(result) == (area & areas.first(8 * byte + 8) & ~areas.first(8 * byte))

  byte * 256 + Int((area >> (byte * 8)) & 255)
}

pub fn Terrain.population(self, area: Area) -> Int {
  claim never panics
  claim result == @suburb.residents(area)

  var people = 0
  for byte in 0..4 {
    invariant people == @suburb.residents(area & areas.first(8 * byte))

    entry = entry_for(area, byte)
    proof shapes.residents_add_up(@suburb, area & areas.first(8 * byte), area_for(entry))
    prove ((area & areas.first(8 * byte)) | area_for(entry)) == (area & areas.first(8 * byte + 8))
    people += @populations[entry]
  }

  people
}

// Returns the places that each have more than this many people.
pub fn Terrain.larger_than(self, people: Int) -> Area {
  claim every place: Place {
    areas.has(result, place) == (@suburb.residents(areas.only(place)) > people)
  }

  var found: Area = 0
  for place in 0..areas.max_places {
    invariant every other: Place {
      areas.has(found, other) == (other < place and @suburb.residents(areas.only(other)) > people)
    }

    entry = entry_for(areas.only(place), place / 8)
    prove area_for(entry) == areas.only(place)
    if @populations[entry] > people { found |= areas.only(place) }
  }

  found
}

// Returns the places that share a border with any place in the area.
pub fn Terrain.around(self, area: Area) -> Area {
  claim result == beside(@suburb.borders, area)

  var found: Area = 0
  for byte in 0..4 {
    invariant found == beside(@suburb.borders, area & areas.first(8 * byte))

    entry = entry_for(area, byte)
    proof shapes.beside_union(@suburb.borders, area & areas.first(8 * byte), area_for(entry))
    prove ((area & areas.first(8 * byte)) | area_for(entry)) == (area & areas.first(8 * byte + 8))
    found |= @neighbors[entry]
  }

  found
}

// Returns what the area lacks of the groups that it has some of. Searches ask this at every step,
// so a suburb with no groups gets its answer from one test.
pub fn Terrain.rest_of_groups(self, area: Area) -> Area {
  claim (result & area) == 0 and (result == 0) == keeps_together(@suburb.groups, area)
  claim every ward: Area {
    if (area & ~ward) == 0 and keeps_together(@suburb.groups, ward) { (result & ~ward) == 0 }
  }

  if @groups.is_empty() { 0 } else { groups.fill_out(@groups, area) ^ area }
}

pub fn Terrain.separates_a_group(self, area: Area) -> Bool {
  claim result != keeps_together(@suburb.groups, area)

  @rest_of_groups(area) != 0
}

// Returns all that can be reached from `seed` without leaving `open`.
pub fn Terrain.piece(self, seed: Area, open: Area) -> Area {
  proved require is_single(seed)
  claim never panics
  claim terminates
  claim (seed & ~result) == 0 and (result & ~open & ~seed) == 0
  claim is_connected(@suburb.borders, result) and is_closed(@suburb.borders, result, open)

  var piece = seed
  loop {
    // It only grows by its own neighbors, so it's always in one piece.
    invariant is_connected(@suburb.borders, piece)
    decreases u32.max_value() - piece

    grown = piece | (@around(piece) & open)
    if grown == piece { return piece }
    proof shapes.neighbors_keep_it_connected(@suburb.borders, piece, @around(piece) & open)
    piece = grown
  }
}

// Returns the place that has the fewest neighbors in `open`, and the first of them in a tie.
// Starting each ward there keeps what's open compact, so that many maps share it.
pub fn Terrain.most_remote(self, open: Area) -> Area {
  claim if open != 0 { is_single(result) and (result & ~open) == 0 }

  var best: Area = 0, fewest = Int.max_value(), rest = open
  while rest != 0 {
    invariant (rest & ~open) == 0
    invariant if rest == open { fewest > 64 } else { is_single(best) and (best & ~open) == 0 }

    place = areas.lowest(rest)
    neighbors = (@around(place) & open).count_ones()
    if neighbors < fewest { (best, fewest) = (place, neighbors) }
    rest ^= place
  }

  best
}
