// The ways that a map is scored. A lower score is better.
import ./areas { Area }
import ./rules { are_together, is_kept_whole }
import ./suburb { Distance, Suburb }

pub table Measure | title: Str          | better: Str | worse: Str {
  boundary        | "Boundary length"   | "shorter"   | "longer"
  communities     | "Communities split" | "fewer"     | "more"
}

// What each measure means. A boundary is scored in thousandths. The suburb's outer edge is the same
// in every map, so it's left out.
pub spec fn Measure.of(self, suburb: Suburb, wards: [Area]) -> Int {
  match self {
    :boundary => suburb.borders.sum(each => if are_together(wards, each.a, each.b) {
      0
    } else {
      each.length.units
    })
    :communities => suburb.communities.count(each => not is_kept_whole(each.members, wards))
  }
}

// Neighborhoods that belong together, and what it adds to a map's score if no one ward has them
// all.
pub data Bond { area: Area, weight: Int } where area != 0 and weight >= 0

pub spec fn weight_split(bonds: [Bond], wards: [Area]) -> Int {
  bonds.sum(bond => if is_kept_whole(bond.area, wards) { 0 } else { bond.weight })
}

pub fn Measure.bonds(self, suburb: Suburb) -> List<Bond> {
  claim every wards: List<Area> { weight_split(result, wards) == @of(suburb, wards) }

  prove every border in suburb.borders {
    every ward: Area {
      areas.is_within(border.ends(), ward)
        == (areas.has(ward, border.a) and areas.has(ward, border.b))
    }
  }

  match self {
    :boundary => suburb.borders.map(each => Bond { area: each.ends(), weight: each.length.units })
    :communities => suburb.communities.map(each => Bond { area: each.members, weight: 1 })
  }
}

pub fn is_split(area: Area, wards: [Area]) -> Bool {
  claim result == not is_kept_whole(area, wards)

  not wards.any(ward => areas.is_within(area, ward))
}

pub fn Measure.score(self, suburb: Suburb, wards: [Area]) -> Int {
  claim result == @of(suburb, wards)

  @bonds(suburb).filter(bond => is_split(bond.area, wards)).sum(bond => bond.weight)
}

pub fn Measure.score_text(self, score: Int) -> Text {
  match self {
    :boundary => Distance.units(score).text().without_trailing_zeros().with_commas()
    :communities => score.with_commas()
  }
}
