// Where one map's score stands among those of all the maps.
import ./areas { Area }
import ./atlas { Atlas }
import ./best
import ./measures { Bond, Measure }
import ./spread { Spread, scores_of }
import ./suburb { Suburb }
import ./tally { scores_below }

const max_bands = 12

// `maps` have a score from `low` to `high`, inclusive.
pub data Band { low: Int, high: Int, maps: Int }

// `tied` includes the map itself. `bands` cover every score from the lowest to the highest.
pub data Standing {
  better: Int,
  tied: Int,
  worse: Int,
  lowest: Int,
  highest: Int,
  best_map: Int,
  bands: List<Band>,
}

// `scores` has each map's score, in the order of their numbers.
pub spec fn Standing.is_among(self, scores: [Int], score: Int) -> Bool {
  @better == scores.count(other => other < score)
    and @tied == scores.count(other => other == score)
    and @worse == scores.count(other => other > score)
    and scores.has(@highest)
    and (every other in scores { @lowest <= other <= @highest })
    and scores.find(@lowest) is some(index)
    and @best_map == index + 1
}

pub fn Standing.of_map(suburb: Suburb, atlas: Atlas, measure: Measure, wards: [Area]) -> Standing {
  spec scores = atlas.maps().map(map => measure.of(suburb, map))
  proved require atlas.suburb == suburb
  claim result.is_among(scores, measure.of(suburb, wards))
  claim result.rank() == 1 + scores.count(other => other < measure.of(suburb, wards))
  claim are_bands_of(result.bands, scores)

  bonds = measure.bonds(suburb)
  prove scores_of(atlas.maps(), bonds) == scores
  Standing.new(atlas, bonds, measure.score(suburb, wards))
}

pub fn Standing.new(atlas: Atlas, bonds: [Bond], score: Int) -> Standing {
  claim result.is_among(scores_of(atlas.maps(), bonds), score)
  claim are_bands_of(result.bands, scores_of(atlas.maps(), bonds))

  scores = Spread.new(atlas, bonds)
  better = scores.maps_below(score)
  no_worse = scores.maps_below(score + 1)
  Standing {
    better,
    tied: no_worse - better,
    worse: atlas.map_count() - no_worse,
    lowest: scores.lowest(),
    highest: scores.highest(),
    best_map: best.best_map(atlas, bonds),
    bands: bands_of(scores, precision_of(bonds)),
  }
}

// Maps that tie share a rank.
pub fn Standing.rank(self) -> Int { @better + 1 }

// Returns the largest power of ten that divides every weight, and so every score.
fn precision_of(bonds: [Bond]) -> Int {
  claim result > 0 and every bond in bonds { bond.weight % result == 0 }

  if bonds.all(bond => bond.weight == 0) { return 1 }

  var precision = 1
  while bonds.all(bond => bond.weight % (precision * 10) == 0) { precision *= 10 }
  precision
}

// Returns the narrowest round width that needs no more than `max_bands` bands.
fn band_width(lowest: Int, highest: Int, precision: Int) -> Int {
  proved require precision > 0
  claim result > 0 and result % precision == 0

  var scale = precision
  loop {
    for width in [scale, 2 * scale, 5 * scale] {
      if highest / width - lowest / width < max_bands { return width }
    }

    scale *= 10
  }
}

// Each band has the maps that its label says, and together they have all of the maps.
pub spec fn are_bands_of(bands: [Band], scores: [Int]) -> Bool {
  bands.sum(band => band.maps) == scores.size and every band in bands {
    band.maps == scores.count(score => band.low <= score <= band.high)
  }
}

fn bands_of(scores: Spread, precision: Int) -> List<Band> {
  spec all = scores.scores()
  proved require precision > 0, every bond in scores.bonds { bond.weight % precision == 0 }
  claim are_bands_of(result, all)

  (lowest, highest) = (scores.lowest(), scores.highest())
  width = band_width(lowest, highest, precision)
  prove every map in scores.maps { measures.weight_split(scores.bonds, map) % precision == 0 } by {
    score_is_a_multiple(scores.bonds, map, precision)
  }

  var bands = List<Band>(), counted = 0
  for index in lowest / width..highest / width + 1 {
    invariant counted == scores_below(all, index * width)
      and bands.sum(band => band.maps) == counted

    end = (index + 1) * width
    so_far = scores.maps_below(end)
    proof none_between_bands(all, index, width, precision)
    bands.push(Band { low: end - width, high: end - precision, maps: so_far - counted })
    counted = so_far
  }

  bands
}

proof fn score_is_a_multiple(bonds: [Bond], wards: [Area], precision: Int) {
  require precision > 0, every bond in bonds { bond.weight % precision == 0 }
  claim measures.weight_split(bonds, wards) >= 0
    and measures.weight_split(bonds, wards) % precision == 0

  if bonds.last() is some(last) {
    earlier = bonds[..bonds.size - 1]
    score_is_a_multiple(earlier, wards, precision)
  }
}

// A band's label stops one step short of the next band, and no score falls in that gap.
proof fn none_between_bands(scores: [Int], index: Int, width: Int, precision: Int) {
  spec end = (index + 1) * width

  require index >= 0, width > 0, precision > 0, width % precision == 0
  require every score in scores { score >= 0 and score % precision == 0 }

  claim scores_below(scores, end) - scores_below(scores, end - width)
    == scores.count(score => end - width <= score <= end - precision)

  steps = (index + 1) * (width / precision)
  prove end == steps * precision
  prove every score in scores { (score < end) == (score <= end - precision) }
}
