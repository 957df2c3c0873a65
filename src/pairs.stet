// How often each pair of neighborhoods stays together.
import ./areas { Place }
import ./atlas { Atlas }
import ./suburb { Suburb }

// `a` is before `b`, and `maps` is how many maps have them in the same ward.
pub data Pair { a: Place, b: Place, maps: Int }

// Returns every pair, with those that are most often together first.
pub fn find(suburb: Suburb, atlas: Atlas) -> List<Pair> {
  size = suburb.neighborhoods.size
  var together = List.filled(size, List.filled(size, 0))

  // Only one ward of a map can have a pair, so no map is added twice.
  for index, maps in atlas.maps_per_ward() {
    places = areas.places(atlas.wards[index])
    for at, a in places {
      for b in places[at + 1..] { together[a][b] += maps }
    }
  }

  var pairs = List<Pair>()
  for a in 0..size {
    for b in a + 1..size { pairs.push(Pair { a, b, maps: together[a][b] }) }
  }

  pairs.sorted_by(pair => -pair.maps)
}
