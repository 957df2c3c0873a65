// Decides whether some wards are a valid map. This doesn't use the search's code, so it also checks
// the search's answers.
import ./areas { Area, Place }
import ./groups { keeps_together, separates }
import ./suburb { Border, Suburb }

// `ward` is a position in the list of wards that was judged.
pub type Fault =
  | wrong_ward_count
  | in_no_ward(place: Place)
  | in_several_wards(place: Place)
  | empty(ward: Size)
  | in_pieces(ward: Size)
  | unbalanced(ward: Size)
  | separated(group: Area)

pub data Refusal { faults: List<Fault> }

// Only `approve` makes one of these.
pub type ValidMap { pub readonly wards: List<Area> }

// A border leads out of `part` if it's more than a corner, and has one end in `part` and the other
// in the rest of `ward`.
pub spec fn leads_out(border: Border, part: Area, ward: Area) -> Bool {
  border.length > 0
    and areas.has(ward, border.a)
    and areas.has(ward, border.b)
    and areas.has(part, border.a) != areas.has(part, border.b)
}

pub spec fn is_cut_off(borders: [Border], part: Area, ward: Area) -> Bool {
  every border in borders { not leads_out(border, part, ward) }
}

// However the ward is divided in two, a border joins the two parts.
pub spec fn is_connected(borders: [Border], ward: Area) -> Bool {
  every part: Area {
    if part != 0 and areas.is_within(part, ward) and is_cut_off(borders, part, ward) {
      part == ward
    }
  }
}

// A group doesn't hold a ward together. Only borders do.
pub spec fn is_valid_ward(suburb: Suburb, ward: Area) -> Bool {
  is_sound(suburb, ward) and keeps_together(suburb.groups, ward)
}

// The ward needn't fit into any map.
pub spec fn is_in_a_valid_ward(suburb: Suburb, place: Place) -> Bool {
  any ward: Area {
    areas.has(ward, place)
      and areas.is_within(ward, suburb.everywhere())
      and is_valid_ward(suburb, ward)
  }
}

// The rules for a ward that a proposal is told of ward by ward.
spec fn is_sound(suburb: Suburb, ward: Area) -> Bool {
  ward != 0
    and is_connected(suburb.borders, ward)
    and suburb.is_within_tolerance(suburb.residents(ward))
}

pub spec fn is_placed_once(suburb: Suburb, wards: [Area]) -> Bool {
  every place in 0..suburb.neighborhoods.size { wards.count(ward => areas.has(ward, place)) == 1 }
}

// The wards have each of the suburb's places once, and no others.
pub spec fn places_each_once(suburb: Suburb, wards: [Area]) -> Bool {
  is_placed_once(suburb, wards)
    and every ward in wards { areas.is_within(ward, suburb.everywhere()) }
}

pub spec fn is_valid_map(suburb: Suburb, wards: [Area]) -> Bool {
  wards.size == suburb.ward_count
    and is_placed_once(suburb, wards)
    and every ward in wards { is_valid_ward(suburb, ward) }
}

// A valid map, whose wards have no places but the suburb's.
pub spec fn is_map(suburb: Suburb, wards: [Area]) -> Bool {
  is_valid_map(suburb, wards) and every ward in wards { areas.is_within(ward, suburb.everywhere()) }
}

pub spec fn are_together(wards: [Area], a: Place, b: Place) -> Bool {
  any ward in wards { areas.has(ward, a) and areas.has(ward, b) }
}

pub spec fn is_kept_whole(area: Area, wards: [Area]) -> Bool {
  any ward in wards { areas.is_within(area, ward) }
}

pub spec fn fits_a_map(suburb: Suburb, ward: Area) -> Bool {
  any wards: List<Area> { is_map(suburb, wards) and wards.has(ward) }
}

// The list has only valid maps, and has each of them once, whatever the order of its wards.
pub spec fn are_all_the_maps(suburb: Suburb, maps: [List<Area>]) -> Bool {
  (every map in maps { is_map(suburb, map) }) and every wards: List<Area> {
    if is_map(suburb, wards) { maps.count(map => is_permutation(map, wards)) == 1 }
  }
}

pub spec fn is_true_of(fault: Fault, suburb: Suburb, wards: [Area]) -> Bool {
  match fault {
    :wrong_ward_count => wards.size != suburb.ward_count
    :in_no_ward(place) =>
      place < suburb.neighborhoods.size and wards.count(ward => areas.has(ward, place)) == 0
    :in_several_wards(place) =>
      place < suburb.neighborhoods.size and wards.count(ward => areas.has(ward, place)) > 1
    :empty(index) => index < wards.size and wards[index] == 0
    :in_pieces(index) => index < wards.size and not is_connected(suburb.borders, wards[index])
    // A ward with no neighborhoods is just called empty.
    :unbalanced(index) => index < wards.size
      and wards[index] != 0
      and not suburb.is_within_tolerance(suburb.residents(wards[index]))
    :separated(group) => suburb.groups.has(group) and not is_kept_whole(group, wards)
  }
}

// There's at least one fault, each is real, and no real one is left out.
pub spec fn are_the_faults(faults: [Fault], suburb: Suburb, wards: [Area]) -> Bool {
  faults.size > 0 and every fault: Fault { faults.has(fault) == is_true_of(fault, suburb, wards) }
}

pub fn approve(suburb: Suburb, wards: [Area]) -> ValidMap {
  require wards.all(ward => areas.is_within(ward, suburb.everywhere()))
  claim succeeds == is_valid_map(suburb, wards)
  claim if succeeds { result.wards == wards }
  claim if fails Refusal(refusal) { are_the_faults(refusal.faults, suburb, wards) }

  faults = find_faults(suburb, wards)
  if not faults.is_empty() { fail Refusal { faults } }
  ValidMap { wards: copy wards }
}

// A proposal can be compared with a map, ward for ward, only if this is true of it.
pub fn is_complete(suburb: Suburb, wards: [Area]) -> Bool {
  claim result == (wards.size == suburb.ward_count and places_each_once(suburb, wards))

  wards.size == suburb.ward_count
    and placement_faults(suburb, wards).is_empty()
    and wards.all(ward => areas.is_within(ward, suburb.everywhere()))
}

// Corners alone never hold a neighborhood in its ward. Unless it's the whole ward, it shares a
// border of some length with another neighborhood there.
pub proof fn nobody_is_stranded(suburb: Suburb, ward: Area, place: Place) {
  require is_valid_ward(suburb, ward), areas.has(ward, place), ward != areas.only(place)
  claim any border in suburb.borders {
    border.length > 0
      and (border.a == place) != (border.b == place)
      and areas.has(ward, border.a)
      and areas.has(ward, border.b)
  }

  prove not is_cut_off(suburb.borders, areas.only(place), ward)
}

// Two neighborhoods that are kept together are both in a ward, or both outside it. That goes for
// any ward that's listed, and each ward of any map.
pub proof fn nobody_is_parted(suburb: Suburb, ward: Area, group: Area, a: Place, b: Place) {
  require is_valid_ward(suburb, ward), suburb.groups.has(group)
  require areas.has(group, a), areas.has(group, b)
  claim areas.has(ward, a) == areas.has(ward, b)
}

// This ties the rule for a proposal to the rule for a ward.
proof fn is_whole_unless_separated(suburb: Suburb, wards: [Area], group: Area) {
  require wards.size > 0, is_placed_once(suburb, wards), suburb.groups.has(group)
  claim is_kept_whole(group, wards) == every ward in wards { not separates(ward, group) }

  prove every place: Place {
    if areas.has(group, place) { place < suburb.neighborhoods.size }
  }

  prove every place in 0..suburb.neighborhoods.size {
    every i, one in wards {
      every j, other in wards {
        if areas.has(one, place) and areas.has(other, place) { i == j }
      }
    }
  }

  prove every place in 0..suburb.neighborhoods.size {
    any ward in wards { areas.has(ward, place) }
  }

  if group != 0 { prove areas.has(group, group.trailing_zeros()) }
  prove every i, home in wards {
    every j, ward in wards {
      if areas.is_within(group, home) { not separates(ward, group) }
    }
  } by {
    if areas.is_within(group, home) and areas.overlap(ward, group) { prove i == j }
  }
}

fn find_faults(suburb: Suburb, wards: [Area]) -> List<Fault> {
  claim result.is_empty() == is_valid_map(suburb, wards)
  claim every fault: Fault { result.has(fault) == is_true_of(fault, suburb, wards) }

  prove every group in suburb.groups {
    if wards.size > 0 and is_placed_once(suburb, wards) {
      is_kept_whole(group, wards) == every ward in wards { not separates(ward, group) }
    }
  } by {
    is_whole_unless_separated(suburb, wards, group)
  }

  var faults = List<Fault>()
  if wards.size != suburb.ward_count { faults.push(:wrong_ward_count) }
  faults
    + placement_faults(suburb, wards)
    + ward_faults(suburb, wards)
    + group_faults(suburb, wards)
}

fn placement_faults(suburb: Suburb, wards: [Area]) -> List<Fault> {
  claim result.is_empty() == is_placed_once(suburb, wards)
  claim every fault: Fault {
    result.has(fault)
      == (fault is :in_no_ward(_) | :in_several_wards(_) and is_true_of(fault, suburb, wards))
  }

  var faults = List<Fault>()
  for place in 0..suburb.neighborhoods.size {
    invariant every fault: Fault {
      faults.has(fault) == match fault {
        :in_no_ward(other) | :in_several_wards(other) =>
          other < place and is_true_of(fault, suburb, wards)
        else => false
      }
    }

    homes = wards.count(ward => areas.has(ward, place))
    if homes == 0 { faults.push(:in_no_ward(place)) }
    if homes > 1 { faults.push(:in_several_wards(place)) }
  }

  faults
}

fn ward_faults(suburb: Suburb, wards: [Area]) -> List<Fault> {
  claim result.is_empty() == every ward in wards { is_sound(suburb, ward) }
  claim every fault: Fault {
    result.has(fault)
      == (fault is :empty(_) | :in_pieces(_) | :unbalanced(_) and is_true_of(fault, suburb, wards))
  }

  var faults = List<Fault>()
  for index, ward in wards {
    if ward == 0 {
      faults.push(:empty(index))
    } else {
      if not is_in_one_piece(suburb.borders, ward) { faults.push(:in_pieces(index)) }
      if not is_balanced(suburb, ward) { faults.push(:unbalanced(index)) }
    }
  }

  faults
}

fn group_faults(suburb: Suburb, wards: [Area]) -> List<Fault> {
  claim result.is_empty() == every group in suburb.groups { is_kept_whole(group, wards) }
  claim every fault: Fault {
    result.has(fault) == (fault is :separated(_) and is_true_of(fault, suburb, wards))
  }

  var faults = List<Fault>()
  for group in suburb.groups {
    if not wards.any(ward => areas.is_within(group, ward)) { faults.push(:separated(group)) }
  }

  faults
}

fn is_balanced(suburb: Suburb, ward: Area) -> Bool {
  claim result == suburb.is_within_tolerance(suburb.residents(ward))

  limits = suburb.limits()
  limits.fewest <= suburb.population(ward) <= limits.most
}

fn is_in_one_piece(borders: [Border], ward: Area) -> Bool {
  require ward != 0
  claim result == is_connected(borders, ward)

  first_piece(borders, ward) == ward
}

// Returns all of the ward that can be reached from its first neighborhood.
pub fn first_piece(borders: [Border], ward: Area) -> Area {
  require ward != 0
  claim result != 0 and areas.is_within(result, ward) and is_cut_off(borders, result, ward)
  claim every part: Area {
    if is_cut_off(borders, part, ward) { not divides(part, result) }
  }

  var piece = areas.lowest(ward)
  loop {
    // The piece only grows along borders, so it never straddles a gap in the ward.
    invariant every part: Area {
      if is_cut_off(borders, part, ward) { not divides(part, piece) }
    }

    border = borders.first_where(each => is_exit(each, piece, ward)) else return piece
    proof growing_keeps_whole(border, piece, ward)
    piece |= border.ends()
  }
}

spec fn divides(part: Area, piece: Area) -> Bool {
  areas.overlap(piece, part) and not areas.is_within(piece, part)
}

proof fn growing_keeps_whole(border: Border, piece: Area, ward: Area) {
  require leads_out(border, piece, ward)
  claim every part: Area {
    if not leads_out(border, part, ward) and not divides(part, piece) {
      not divides(part, piece | border.ends())
    }
  }
}

fn is_exit(border: Border, piece: Area, ward: Area) -> Bool {
  claim result == leads_out(border, piece, ward)

  ends = border.ends()
  not border.is_corner()
    and areas.is_within(ends, ward)
    and areas.overlap(ends, piece)
    and not areas.is_within(ends, piece)
}
