// The ways that a map is scored. A lower score is better.
import ./areas { Area }
import ./suburb { Distance, Suburb }

pub table Measure | title: Str          | better: Str | worse: Str {
  boundary        | "Boundary length"   | "shorter"   | "longer"
  communities     | "Communities split" | "fewer"     | "more"
}

// Neighborhoods that belong together, and what it adds to a map's score if no one ward has them
// all.
pub data Bond { area: Area, weight: Int }

// A boundary is scored in thousandths. The suburb's outer edge is the same in every map, so it's
// left out.
pub fn Measure.bonds(self, suburb: Suburb) -> List<Bond> {
  match self {
    :boundary => suburb.borders.map(each => Bond { area: each.ends(), weight: each.length.units })
    :communities => suburb.communities.map(each => Bond { area: each.members, weight: 1 })
  }
}

pub fn is_split(area: Area, wards: [Area]) -> Bool {
  not wards.any(ward => areas.is_within(area, ward))
}

pub fn Measure.score(self, suburb: Suburb, wards: [Area]) -> Int {
  @bonds(suburb).filter(bond => is_split(bond.area, wards)).sum(bond => bond.weight)
}

pub fn Measure.score_text(self, score: Int) -> Text {
  match self {
    :boundary => Distance.units(score).text().without_trailing_zeros().with_commas()
    :communities => score.with_commas()
  }
}
