// What makes a ward or a map valid, in the words that the proofs use. None of this runs. The code
// in judge.stet and in the searches is proved to follow it.
import ./areas { Area, Place }
import ./groups { keeps_together }
import ./suburb { Border, Suburb }

// A group doesn't hold a ward together. Only borders do.
pub spec fn is_valid_ward(suburb: Suburb, ward: Area) -> Bool {
  ward != 0
    and areas.is_within(ward, suburb.everywhere())
    and is_connected(suburb.borders, ward)
    and suburb.is_within_tolerance(suburb.residents(ward))
    and keeps_together(suburb.groups, ward)
}

pub spec fn is_valid_map(suburb: Suburb, wards: [Area]) -> Bool {
  wards.size == suburb.ward_count
    and places_each_once(suburb, wards)
    and every ward in wards { is_valid_ward(suburb, ward) }
}

// The wards have each of the suburb's places once, and no others.
pub spec fn places_each_once(suburb: Suburb, wards: [Area]) -> Bool {
  (every ward in wards { areas.is_within(ward, suburb.everywhere()) })
    and every place in 0..suburb.neighborhoods.size {
      wards.count(ward => areas.has(ward, place)) == 1
    }
}

// However the ward is divided in two, a border joins the two parts.
pub spec fn is_connected(borders: [Border], ward: Area) -> Bool {
  every part: Area {
    if part != 0 and areas.is_within(part, ward) and is_cut_off(borders, part, ward) {
      part == ward
    }
  }
}

pub spec fn is_cut_off(borders: [Border], part: Area, ward: Area) -> Bool {
  every border in borders { not leads_out(border, part, ward) }
}

// A border leads out of `part` if it's more than a corner, and has one end in `part` and the other
// in the rest of `ward`.
pub spec fn leads_out(border: Border, part: Area, ward: Area) -> Bool {
  border.length > 0
    and areas.has(ward, border.a)
    and areas.has(ward, border.b)
    and areas.has(part, border.a) != areas.has(part, border.b)
}

// The ward needn't fit into any map.
pub spec fn is_in_a_valid_ward(suburb: Suburb, place: Place) -> Bool {
  any ward: Area { areas.has(ward, place) and is_valid_ward(suburb, ward) }
}

pub spec fn fits_a_map(suburb: Suburb, ward: Area) -> Bool {
  any wards: List<Area> { is_valid_map(suburb, wards) and wards.has(ward) }
}

// The list has only valid maps, and has each of them once, whatever the order of its wards.
pub spec fn are_all_the_maps(suburb: Suburb, maps: [List<Area>]) -> Bool {
  (every map in maps { is_valid_map(suburb, map) }) and every wards: List<Area> {
    if is_valid_map(suburb, wards) { maps.count(map => is_permutation(map, wards)) == 1 }
  }
}

pub spec fn are_together(wards: [Area], a: Place, b: Place) -> Bool {
  any ward in wards { areas.has(ward, a) and areas.has(ward, b) }
}

pub spec fn is_kept_whole(area: Area, wards: [Area]) -> Bool {
  any ward in wards { areas.is_within(area, ward) }
}

// The ways to break the rules. `ward` is a position in the list of wards that was judged.
pub type Fault =
  | wrong_ward_count
  | in_no_ward(place: Place)
  | in_several_wards(place: Place)
  | empty(ward: Size)
  | in_pieces(ward: Size)
  | unbalanced(ward: Size)
  | separated(group: Area)

pub spec fn is_true_of(fault: Fault, suburb: Suburb, wards: [Area]) -> Bool {
  match fault {
    :wrong_ward_count => wards.size != suburb.ward_count
    :in_no_ward(place) =>
      place < suburb.neighborhoods.size and wards.count(ward => areas.has(ward, place)) == 0
    :in_several_wards(place) =>
      place < suburb.neighborhoods.size and wards.count(ward => areas.has(ward, place)) > 1
    :empty(index) => index < wards.size and wards[index] == 0
    :in_pieces(index) => index < wards.size and not is_connected(suburb.borders, wards[index])
    // A ward with no neighborhoods is just called empty.
    :unbalanced(index) => index < wards.size
      and wards[index] != 0
      and not suburb.is_within_tolerance(suburb.residents(wards[index]))
    :separated(group) => suburb.groups.has(group) and not is_kept_whole(group, wards)
  }
}

// There's at least one fault, each is real, and no real one is left out.
pub spec fn are_the_faults(faults: [Fault], suburb: Suburb, wards: [Area]) -> Bool {
  faults.size > 0 and every fault: Fault { faults.has(fault) == is_true_of(fault, suburb, wards) }
}

// Corners alone never hold a neighborhood in its ward. Unless it's the whole ward, it shares a
// border of some length with another neighborhood there.
pub proof fn nobody_is_stranded(suburb: Suburb, ward: Area, place: Place) {
  require is_valid_ward(suburb, ward), areas.has(ward, place), ward != areas.only(place)
  claim any border in suburb.borders {
    border.length > 0
      and (border.a == place) != (border.b == place)
      and areas.has(ward, border.a)
      and areas.has(ward, border.b)
  }

  prove not is_cut_off(suburb.borders, areas.only(place), ward)
}

// Two neighborhoods that are kept together are both in a ward, or both outside it. That goes for
// any ward that's listed, and each ward of any map.
pub proof fn nobody_is_parted(suburb: Suburb, ward: Area, group: Area, a: Place, b: Place) {
  require is_valid_ward(suburb, ward), suburb.groups.has(group)
  require areas.has(group, a), areas.has(group, b)
  claim areas.has(ward, a) == areas.has(ward, b)
}
