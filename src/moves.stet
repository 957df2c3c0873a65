// What it takes to turn a proposal into a map.
import ./areas { Area, Place }
import ./pairing
import ./proofs/pairings
import ./rules
import ./suburb { Suburb }
import ./terrain { Terrain }

// `from` and `to` are positions in the proposal's list of wards.
pub data Move { place: Place, from: Size, to: Size }

// `wards` are the map's, in the order of their partners. `moves` are in the order of their places.
pub data Changes { wards: List<Area>, moves: List<Move>, people: Int }

pub fn Changes.new(suburb: Suburb, proposed: [Area], map: [Area]) -> Changes {
  require rules.is_complete(suburb, proposed), rules.is_complete(suburb, map)
  claim pairing.is_best(suburb, proposed, map, result.wards)

  proof pairings.complete_wards_are_apart(suburb, proposed)
  wards = pairing.best(Terrain.new(suburb), proposed, map)
  var moves = List<Move>(), people = 0
  for place, neighborhood in suburb.neighborhoods {
    (from, to) = (home_of(place, proposed), home_of(place, wards))
    if from != to {
      moves.push(Move { place, from, to })
      people += neighborhood.population
    }
  }

  Changes { wards, moves, people }
}

fn home_of(place: Place, wards: [Area]) -> Size {
  wards.find_where(ward => areas.has(ward, place)) else panic("every neighborhood has a ward")
}
