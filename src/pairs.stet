// How often each pair of neighborhoods stays together.
import ./areas { Area, Place, max_places }
import ./atlas { Atlas }
import ./proofs/usage { together_in }
import ./rules { are_together }
import ./suburb { Suburb }

// `a` is before `b`, and `maps` is how many maps have them in the same ward.
pub data Pair { a: Place, b: Place, maps: Int }

// Returns every pair, with those that are most often together first.
pub fn find(suburb: Suburb, atlas: Atlas) -> List<Pair> {
  claim every pair in result { is_right(pair, suburb, atlas) }

  claim every b in 0..suburb.neighborhoods.size {
    every a in 0..b { times_given(result, a, b) == 1 }
  }

  together = count_pairs(atlas)
  var pairs = List<Pair>()
  for a in 0..suburb.neighborhoods.size {
    invariant every pair in pairs { is_right(pair, suburb, atlas) }
    invariant every x: Place {
      every y: Place {
        times_given(pairs, x, y) == Int(x < a and x < y < suburb.neighborhoods.size)
      }
    }

    for b in a + 1..suburb.neighborhoods.size {
      invariant every pair in pairs { is_right(pair, suburb, atlas) }
      invariant every x: Place {
        every y: Place {
          times_given(pairs, x, y)
            == Int((x < a or (x == a and y < b)) and x < y < suburb.neighborhoods.size)
        }
      }

      pairs.push(Pair { a, b, maps: together[a][b] })
    }
  }

  spec unsorted = pairs
  sorted = pairs.sorted_by(pair => -pair.maps)
  prove every b in 0..suburb.neighborhoods.size {
    every a in 0..b { times_given(sorted, a, b) == 1 }
  } by {
    prove times_given(unsorted, a, b) == 1
    permutation_filter(sorted, unsorted, pair => pair.a == a and pair.b == b)
  }

  sorted
}

spec fn times_given(pairs: [Pair], a: Int, b: Int) -> Int {
  pairs.count(pair => pair.a == a and pair.b == b)
}

spec fn is_right(pair: Pair, suburb: Suburb, atlas: Atlas) -> Bool {
  pair.a < pair.b < suburb.neighborhoods.size
    and pair.maps == atlas.maps().count(map => are_together(map, pair.a, pair.b))
}

// For `a` before `b`, item `[a][b]` is how many maps have them together.
type Grid = [[Int; max_places]; max_places]

spec fn counts_pairs_in(together: Grid, wards: [Area], atlas: Atlas) -> Bool {
  every b in 0..max_places {
    every a in 0..b { together[a][b] == together_in(wards, atlas.maps(), a, b) }
  }
}

fn count_pairs(atlas: Atlas) -> Grid {
  claim every b in 0..max_places {
    every a in 0..b {
      result[a][b] == atlas.maps().count(map => are_together(map, a, b))
    }
  }

  var together: Grid = [[0; max_places]; max_places]
  for index, maps in atlas.maps_per_ward() {
    invariant counts_pairs_in(together, atlas.wards[..index], atlas)

    add_ward(edit together, atlas.wards[index], maps)
    prove every b in 0..max_places {
      every a in 0..b {
        together[a][b] == together_in(atlas.wards[..index + 1], atlas.maps(), a, b)
      }
    } by {
      usage.together_in_one_more(atlas, index, a, b)
    }
  }

  proof usage.has_the_wards_that_fit(atlas)
  together
}

fn add_ward(edit together: Grid, ward: Area, maps: Int) {
  claim has_added(together, old together, ward, maps, (max_places, 0))

  for a in 0..max_places {
    if not areas.has(ward, a) { continue }
    for b in a + 1..max_places {
      invariant has_added(together, old together, ward, maps, (a, b))

      if areas.has(ward, b) { together[a][b] += maps }
    }
  }
}

// `maps` has been added to each pair in the ward that comes before `next`, and to no others.
spec fn has_added(now: Grid, before: Grid, ward: Area, maps: Int, next: (Int, Int)) -> Bool {
  every b in 0..max_places {
    every a in 0..b {
      is_added = (a, b) < next and areas.has(ward, a) and areas.has(ward, b)
      now[a][b] == before[a][b] + if is_added { maps } else { 0 }
    }
  }
}
