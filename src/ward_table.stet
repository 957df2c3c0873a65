// Gives each ward a position, so that work on a ward is done once however many steps draw it.
import ./areas { Area }

pub type WardTable { pub readonly wards: List<Area>, positions: Map<Area, u32> }
  claim every position, ward in @wards { @positions.get(ward) is some(found) and found == position }
  claim every ward, position in @positions { @wards.get(position) == ward }
  claim are_distinct(@wards)

pub spec fn are_distinct(wards: [Area]) -> Bool {
  every j in 0..wards.size {
    every i in 0..j { wards[i] != wards[j] }
  }
}

pub fn WardTable.new() -> WardTable { WardTable { wards: [], positions: Map() } }

// Adds the ward if it's new.
pub fn WardTable.position_of(edit self, ward: Area) -> u32 {
  claim (old @wards).is_prefix_of(@wards) and @wards.get(result) == ward
  claim @wards == old @wards or @wards == old @wards + [ward]

  if @positions.get(ward) is some(known) { return known }

  position = u32(@wards.size)
  @wards.push(ward)
  @positions[ward] = position
  position
}
