// What it takes to turn a proposal into a map.
import ./areas { Area, Place }
import ./pairing
import ./suburb { Suburb }
import ./terrain { Terrain }

// `from` and `to` are positions in the proposal's list of wards.
pub data Move { place: Place, from: Size, to: Size }

// `wards` are the map's, in the order of their partners. `moves` are in the order of their places.
pub data Changes { wards: List<Area>, moves: List<Move>, people: Int }

// Both lists of wards have every neighborhood exactly once.
pub fn Changes.new(suburb: Suburb, proposed: [Area], map: [Area]) -> Changes {
  wards = pairing.best(Terrain.new(suburb), proposed, map)
  var moves = List<Move>(), people = 0
  for place, neighborhood in suburb.neighborhoods {
    (from, to) = (home_of(place, proposed), home_of(place, wards))
    if from != to {
      moves.push(Move { place, from, to })
      people += neighborhood.population
    }
  }

  Changes { wards, moves, people }
}

fn home_of(place: Place, wards: [Area]) -> Size {
  wards.find_where(ward => areas.has(ward, place)) else panic("every neighborhood has a ward")
}
