// The maps that a board could adopt in place of its proposal. Unlike the other figures, people
// moved isn't a sum over a map's wards, so this visits each map.
import ./areas { Area }
import ./atlas { Atlas }
import ./map_reader { MapReader }
import ./measures { Measure }
import ./pairing { Gauge, is_fewest, moves_at_least }
import ./rules
import ./savings { Savings }
import ./shortlist { Choice, Shortlist, is_a_table, is_covered }
import ./suburb { Suburb }

// Scores a map from what each of its wards saves.
type Scorer { total: Int, amounts: Savings }

spec fn Scorer.is_for(self, atlas: Atlas, measure: Measure) -> Bool {
  @amounts.wards == atlas.wards and every map in atlas.maps() {
    measure.of(atlas.suburb, map) == @total - savings.saved_by(@amounts.bonds, map)
  }
}

fn Scorer.new(suburb: Suburb, atlas: Atlas, measure: Measure) -> Scorer {
  proved require atlas.suburb == suburb
  claim result.is_for(atlas, measure)

  bonds = measure.bonds(suburb)
  proof savings.scores_of_maps(suburb, atlas.maps(), bonds)
  Scorer { total: bonds.sum(bond => bond.weight), amounts: Savings.new(atlas.wards, bonds) }
}

fn Scorer.score(self, reader: MapReader) -> Int {
  proved require @amounts.wards == reader.atlas.wards
  claim result == @total - savings.saved_by(@amounts.bonds, reader.wards)

  @total - reader.entries.sum(entry => @amounts.per_ward[entry])
}

// A map is better if it's no higher by either measure, and lower by at least one.
pub spec fn is_better(suburb: Suburb, map: [Area], proposed: [Area]) -> Bool {
  longer_by = Measure.boundary.of(suburb, map) - Measure.boundary.of(suburb, proposed)
  more_split = Measure.communities.of(suburb, map) - Measure.communities.of(suburb, proposed)
  longer_by <= 0 and more_split <= 0 and (longer_by < 0 or more_split < 0)
}

// The choice has the number of a better map, and that map's true figures.
pub spec fn is_a_choice(choice: Choice, atlas: Atlas, proposed: [Area]) -> Bool {
  opaque
  if not (1 <= choice.number <= atlas.maps().size) { return false }
  map = atlas.maps()[choice.number - 1]
  is_better(atlas.suburb, map, proposed)
    and is_fewest(atlas.suburb, proposed, map, choice.people)
    and choice.boundary == Measure.boundary.of(atlas.suburb, map)
    and choice.split == Measure.communities.of(atlas.suburb, map)
}

// How many maps are better than the proposal, and the table of choices among them.
pub data Better { maps: Int, rows: List<Choice> }

pub fn better_than(suburb: Suburb, atlas: Atlas, proposed: [Area]) -> Better {
  proved require atlas.suburb == suburb
  claim result.maps == atlas.maps().count(map => is_better(suburb, map, proposed))
  claim is_a_table(result.rows) and every row in result.rows { is_a_choice(row, atlas, proposed) }

  // No better map is missed.
  claim every choice: Choice {
    if is_a_choice(choice, atlas, proposed) { is_covered(choice, result.rows) }
  }

  own = (Measure.boundary.score(suburb, proposed), Measure.communities.score(suburb, proposed))
  boundaries = Scorer.new(suburb, atlas, :boundary)
  communities = Scorer.new(suburb, atlas, :communities)
  var reader = MapReader.new(atlas), gauge = Gauge.new(suburb, proposed)
  var shortlist = Shortlist.new(), maps = 0
  for index in 0..atlas.map_count() {
    invariant every kept in shortlist.choices { is_a_choice(kept, atlas, proposed) }
    invariant every choice: Choice {
      if choice.number <= index and is_a_choice(choice, atlas, proposed) {
        is_covered(choice, shortlist.choices)
      }
    }

    number = index + 1
    reader.turn_to(number)
    (boundary, split) = (boundaries.score(reader), communities.score(reader))
    if boundary > own.0 or split > own.1 or (boundary, split) == own { continue }

    maps += 1
    at_best = Choice { number, people: gauge.at_least(reader.wards), boundary, split }
    if shortlist.rules_out(at_best) { continue }

    shortlist.add(Choice { ..at_best, people: gauge.fewest(reader.wards) })
  }

  Better { maps, rows: shortlist.rows() }
}

pub data Nearest { number: Int, people: Int }

// No map in the list moves fewer people, and each that comes before this one moves more.
pub spec fn Nearest.is_first_in(
  self,
  suburb: Suburb,
  proposed: [Area],
  maps: [List<Area>],
) -> Bool {
  1 <= @number <= maps.size
    and is_fewest(suburb, proposed, maps[@number - 1], @people)
    and every index, map in maps {
      moves_at_least(suburb, proposed, map, @people + Int(index < @number - 1))
    }
}

// Returns the first of the maps that move the fewest people, or none if there are no maps.
pub fn nearest_to(suburb: Suburb, atlas: Atlas, proposed: [Area]) -> Nearest? {
  proved require atlas.suburb == suburb
  claim if result is some(nearest) {
    nearest.is_first_in(suburb, proposed, atlas.maps())
  } else {
    atlas.maps().size == 0
  }

  var reader = MapReader.new(atlas), gauge = Gauge.new(suburb, proposed)
  var nearest: Nearest? = none
  for index in 0..atlas.map_count() {
    invariant if nearest is some(earlier) {
      earlier.is_first_in(suburb, proposed, atlas.maps()[..index])
    } else {
      index == 0
    }

    number = index + 1
    reader.turn_to(number)
    if nearest is some(earlier) and earlier.people <= gauge.at_least(reader.wards) { continue }

    people = gauge.fewest(reader.wards)
    if nearest is some(earlier) and earlier.people <= people { continue }
    nearest = Nearest { number, people }
  }

  nearest
}
