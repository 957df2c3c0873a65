// A map's score is the weight of all the bonds, less what each of its wards keeps whole. So it's a
// sum along the map's path through the atlas.
import ./areas { Area }
import ./measures { Bond, weight_split }
import ./proofs/divisions { is_division }
import ./proofs/listings
import ./rules
import ./suburb { Suburb }

pub spec fn saved(bonds: [Bond], ward: Area) -> Int {
  claim result >= 0

  bonds.sum(bond => Int(areas.is_within(bond.area, ward)) * bond.weight)
}

pub spec fn saved_by(bonds: [Bond], wards: [Area]) -> Int {
  claim result >= 0

  wards.sum(ward => saved(bonds, ward))
}

// The weight that each of some wards keeps whole.
pub type Savings {
  pub readonly per_ward: List<Int>,
  pub readonly wards: ProofOnly<List<Area>>,
  pub readonly bonds: ProofOnly<List<Bond>>,
}
  claim @per_ward.size == @wards.size
  claim every index, ward in @wards { @per_ward[index] == saved(@bonds, ward) }

pub fn Savings.new(wards: [Area], bonds: [Bond]) -> Savings {
  claim result.wards == wards and result.bonds == bonds

  per_ward =
    wards.map(ward => bonds.sum(bond => Int(areas.is_within(bond.area, ward)) * bond.weight))
  Savings { per_ward, wards: proof_only(wards), bonds: proof_only(bonds) }
}

// Wards don't overlap, so no bond is saved twice.
pub proof fn score_is_what_is_not_saved(suburb: Suburb, open: Area, wards: [Area], bonds: [Bond]) {
  require is_division(suburb, open, wards)
  claim weight_split(bonds, wards) == bonds.sum(bond => bond.weight) - saved_by(bonds, wards)

  if wards.first() is some(first) {
    score_is_what_is_not_saved(suburb, open ^ first, wards[1..], bonds)
    divisions.wards_are_valid(suburb, open ^ first, wards[1..])
    one_more_ward(first, wards[1..], bonds)
  }
}

proof fn one_more_ward(first: Area, others: [Area], bonds: [Bond]) {
  require every ward in others { (ward & first) == 0 }
  claim weight_split(bonds, [first] + others) == weight_split(bonds, others) - saved(bonds, first)

  if bonds.last() is some(last) { one_more_ward(first, others, bonds[..bonds.size - 1]) }
}

pub proof fn scores_of_maps(suburb: Suburb, maps: [List<Area>], bonds: [Bond]) {
  require every map in maps { rules.is_valid_map(suburb, map) }
  claim every map in maps {
    weight_split(bonds, map) == bonds.sum(bond => bond.weight) - saved_by(bonds, map)
  }

  prove every map in maps {
    weight_split(bonds, map) == bonds.sum(bond => bond.weight) - saved_by(bonds, map)
  } by {
    listings.map_is_a_division(suburb, map)
    score_is_what_is_not_saved(suburb, suburb.everywhere(), map, bonds)
  }
}
