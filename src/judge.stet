// Decides whether some wards are a valid map, by the rules in rules.stet. This doesn't use the
// search's code, so it also checks the search's answers.
import ./areas { Area, Place }
import ./groups { separates }
import ./rules {
  Fault, are_the_faults, is_connected, is_cut_off, is_kept_whole, is_true_of, is_valid_map,
  leads_out, places_each_once,
}
import ./suburb { Border, Suburb }

pub data Refusal { faults: List<Fault> }

// Only `approve` makes one of these.
pub type ValidMap { pub readonly wards: List<Area> }

pub fn approve(suburb: Suburb, wards: [Area]) -> ValidMap {
  require wards.all(ward => areas.is_within(ward, suburb.everywhere()))
  claim succeeds == is_valid_map(suburb, wards)
  claim if succeeds { result.wards == wards }
  claim if fails Refusal(refusal) { are_the_faults(refusal.faults, suburb, wards) }

  faults = find_faults(suburb, wards)
  if not faults.is_empty() { fail Refusal { faults } }
  ValidMap { wards: copy wards }
}

// A proposal can be compared with a map, ward for ward, only if this is true of it.
pub fn is_complete(suburb: Suburb, wards: [Area]) -> Bool {
  claim result == (wards.size == suburb.ward_count and places_each_once(suburb, wards))

  wards.size == suburb.ward_count
    and wards.all(ward => areas.is_within(ward, suburb.everywhere()))
    and placement_faults(suburb, wards).is_empty()
}

fn find_faults(suburb: Suburb, wards: [Area]) -> List<Fault> {
  proved require every ward in wards { areas.is_within(ward, suburb.everywhere()) }
  claim result.is_empty() == is_valid_map(suburb, wards)
  claim every fault: Fault { result.has(fault) == is_true_of(fault, suburb, wards) }

  prove every group in suburb.groups {
    if wards.size > 0 and places_each_once(suburb, wards) {
      is_kept_whole(group, wards) == every ward in wards { not separates(ward, group) }
    }
  } by {
    is_whole_unless_separated(suburb, wards, group)
  }

  var faults = List<Fault>()
  if wards.size != suburb.ward_count { faults.push(:wrong_ward_count) }
  faults
    + placement_faults(suburb, wards)
    + ward_faults(suburb, wards)
    + group_faults(suburb, wards)
}

fn placement_faults(suburb: Suburb, wards: [Area]) -> List<Fault> {
  proved require every ward in wards { areas.is_within(ward, suburb.everywhere()) }
  claim result.is_empty() == places_each_once(suburb, wards)
  claim every fault: Fault {
    result.has(fault)
      == (fault is :in_no_ward(_) | :in_several_wards(_) and is_true_of(fault, suburb, wards))
  }

  var faults = List<Fault>()
  for place in 0..suburb.neighborhoods.size {
    invariant every fault: Fault {
      faults.has(fault) == match fault {
        :in_no_ward(other) | :in_several_wards(other) =>
          other < place and is_true_of(fault, suburb, wards)
        else => false
      }
    }

    homes = wards.count(ward => areas.has(ward, place))
    if homes == 0 { faults.push(:in_no_ward(place)) }
    if homes > 1 { faults.push(:in_several_wards(place)) }
  }

  faults
}

fn ward_faults(suburb: Suburb, wards: [Area]) -> List<Fault> {
  claim result.is_empty() == every ward in wards {
    ward != 0
      and is_connected(suburb.borders, ward)
      and suburb.is_within_tolerance(suburb.residents(ward))
  }

  claim every fault: Fault {
    result.has(fault)
      == (fault is :empty(_) | :in_pieces(_) | :unbalanced(_) and is_true_of(fault, suburb, wards))
  }

  var faults = List<Fault>()
  for index, ward in wards {
    if ward == 0 {
      faults.push(:empty(index))
    } else {
      if not is_in_one_piece(suburb.borders, ward) { faults.push(:in_pieces(index)) }
      if not is_balanced(suburb, ward) { faults.push(:unbalanced(index)) }
    }
  }

  faults
}

fn group_faults(suburb: Suburb, wards: [Area]) -> List<Fault> {
  claim result.is_empty() == every group in suburb.groups { is_kept_whole(group, wards) }
  claim every fault: Fault {
    result.has(fault) == (fault is :separated(_) and is_true_of(fault, suburb, wards))
  }

  var faults = List<Fault>()
  for group in suburb.groups {
    if not wards.any(ward => areas.is_within(group, ward)) { faults.push(:separated(group)) }
  }

  faults
}

fn is_balanced(suburb: Suburb, ward: Area) -> Bool {
  claim result == suburb.is_within_tolerance(suburb.residents(ward))

  limits = suburb.limits()
  limits.fewest <= suburb.population(ward) <= limits.most
}

fn is_in_one_piece(borders: [Border], ward: Area) -> Bool {
  require ward != 0
  claim result == is_connected(borders, ward)

  first_piece(borders, ward) == ward
}

// Returns all of the ward that can be reached from its first neighborhood.
pub fn first_piece(borders: [Border], ward: Area) -> Area {
  require ward != 0
  claim result != 0 and areas.is_within(result, ward) and is_cut_off(borders, result, ward)
  claim every part: Area {
    if is_cut_off(borders, part, ward) { not divides(part, result) }
  }

  var piece = areas.lowest(ward)
  loop {
    // The piece only grows along borders, so it never straddles a gap in the ward.
    invariant every part: Area {
      if is_cut_off(borders, part, ward) { not divides(part, piece) }
    }

    border = borders.first_where(each => is_exit(each, piece, ward)) else return piece
    proof growing_keeps_whole(border, piece, ward)
    piece |= border.ends()
  }
}

fn is_exit(border: Border, piece: Area, ward: Area) -> Bool {
  claim result == leads_out(border, piece, ward)

  ends = border.ends()
  not border.is_corner()
    and areas.is_within(ends, ward)
    and areas.overlap(ends, piece)
    and not areas.is_within(ends, piece)
}

spec fn divides(part: Area, piece: Area) -> Bool {
  areas.overlap(piece, part) and not areas.is_within(piece, part)
}

proof fn growing_keeps_whole(border: Border, piece: Area, ward: Area) {
  require leads_out(border, piece, ward)
  claim every part: Area {
    if not leads_out(border, part, ward) and not divides(part, piece) {
      not divides(part, piece | border.ends())
    }
  }
}

// This ties the rule for a proposal to the rule for a ward.
proof fn is_whole_unless_separated(suburb: Suburb, wards: [Area], group: Area) {
  require wards.size > 0, places_each_once(suburb, wards), suburb.groups.has(group)
  claim is_kept_whole(group, wards) == every ward in wards { not separates(ward, group) }

  prove every place: Place {
    if areas.has(group, place) { place < suburb.neighborhoods.size }
  }

  prove every place in 0..suburb.neighborhoods.size {
    every i, one in wards {
      every j, other in wards {
        if areas.has(one, place) and areas.has(other, place) { i == j }
      }
    }
  }

  prove every place in 0..suburb.neighborhoods.size {
    any ward in wards { areas.has(ward, place) }
  }

  if group != 0 { prove areas.has(group, group.trailing_zeros()) }
  prove every i, home in wards {
    every j, ward in wards {
      if areas.is_within(group, home) { not separates(ward, group) }
    }
  } by {
    if areas.is_within(group, home) and areas.overlap(ward, group) { prove i == j }
  }
}
