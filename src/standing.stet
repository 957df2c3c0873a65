// Where one map's score stands among those of all the maps.
import ./atlas { Atlas }
import ./best
import ./measures { Bond }
import ./spread { Spread }

const max_bands = 12

// `maps` have a score from `low` to `high`, inclusive.
pub data Band { low: Int, high: Int, maps: Int }

// `tied` includes the map itself. `bands` cover every score from the lowest to the highest.
pub data Standing {
  better: Int,
  tied: Int,
  worse: Int,
  lowest: Int,
  highest: Int,
  best_map: Int,
  bands: List<Band>,
}

pub fn Standing.new(atlas: Atlas, bonds: [Bond], score: Int) -> Standing {
  scores = Spread.new(atlas, bonds)
  better = scores.maps_below(score)
  no_worse = scores.maps_below(score + 1)
  Standing {
    better,
    tied: no_worse - better,
    worse: atlas.map_count() - no_worse,
    lowest: scores.lowest(),
    highest: scores.highest(),
    best_map: best.best_map(atlas, bonds),
    bands: bands_of(scores, precision_of(bonds)),
  }
}

// Maps that tie share a rank.
pub fn Standing.rank(self) -> Int { @better + 1 }

// Returns the largest power of ten that divides every weight, and so every score.
fn precision_of(bonds: [Bond]) -> Int {
  if bonds.all(bond => bond.weight == 0) { return 1 }

  var precision = 1
  while bonds.all(bond => bond.weight % (precision * 10) == 0) { precision *= 10 }
  precision
}

// Returns the narrowest round width that needs no more than `max_bands` bands.
fn band_width(lowest: Int, highest: Int, precision: Int) -> Int {
  var scale = precision
  loop {
    for width in [scale, 2 * scale, 5 * scale] {
      if highest / width - lowest / width < max_bands { return width }
    }

    scale *= 10
  }
}

fn bands_of(scores: Spread, precision: Int) -> List<Band> {
  (lowest, highest) = (scores.lowest(), scores.highest())
  width = band_width(lowest, highest, precision)
  var bands = List<Band>(), counted = 0
  for index in lowest / width..=highest / width {
    end = (index + 1) * width
    so_far = scores.maps_below(end)
    bands.push(Band { low: end - width, high: end - precision, maps: so_far - counted })
    counted = so_far
  }

  bands
}
