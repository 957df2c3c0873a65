// The maps that a board could adopt in place of its proposal. Unlike the other figures, people
// moved isn't a sum over a map's wards, so this visits each map.
import ./areas { Area }
import ./atlas { Atlas }
import ./map_reader { MapReader }
import ./measures { Measure }
import ./pairing { Gauge }
import ./savings { Savings }
import ./shortlist { Choice, Shortlist }
import ./suburb { Suburb }

// Scores a map from what each of its wards saves.
type Scorer { total: Int, amounts: Savings }

fn Scorer.new(suburb: Suburb, atlas: Atlas, measure: Measure) -> Scorer {
  bonds = measure.bonds(suburb)
  Scorer { total: bonds.sum(bond => bond.weight), amounts: Savings.new(atlas.wards, bonds) }
}

fn Scorer.score(self, reader: MapReader) -> Int {
  @total - reader.entries.sum(entry => @amounts.per_ward[entry])
}

// How many maps are better than the proposal, and the table of choices among them.
pub data Better { maps: Int, rows: List<Choice> }

pub fn better_than(suburb: Suburb, atlas: Atlas, proposed: [Area]) -> Better {
  own = (Measure.boundary.score(suburb, proposed), Measure.communities.score(suburb, proposed))
  boundaries = Scorer.new(suburb, atlas, :boundary)
  communities = Scorer.new(suburb, atlas, :communities)
  var reader = MapReader.new(atlas), gauge = Gauge.new(suburb, proposed)
  var shortlist = Shortlist.new(), maps = 0
  for index in 0..atlas.map_count() {
    number = index + 1
    reader.turn_to(number)
    (boundary, split) = (boundaries.score(reader), communities.score(reader))
    if boundary > own.0 or split > own.1 or (boundary, split) == own { continue }

    maps += 1
    at_best = Choice { number, people: gauge.at_least(reader.wards), boundary, split }
    if shortlist.rules_out(at_best) { continue }
    shortlist.add(Choice { ..at_best, people: gauge.fewest(reader.wards) })
  }

  Better { maps, rows: shortlist.rows() }
}

pub data Nearest { number: Int, people: Int }

// Returns the first of the maps that move the fewest people, or none if there are no maps.
pub fn nearest_to(suburb: Suburb, atlas: Atlas, proposed: [Area]) -> Nearest? {
  var reader = MapReader.new(atlas), gauge = Gauge.new(suburb, proposed)
  var nearest: Nearest? = none
  for index in 0..atlas.map_count() {
    number = index + 1
    reader.turn_to(number)
    if nearest is some(earlier) and earlier.people <= gauge.at_least(reader.wards) { continue }

    people = gauge.fewest(reader.wards)
    if nearest is some(earlier) and earlier.people <= people { continue }
    nearest = Nearest { number, people }
  }

  nearest
}
