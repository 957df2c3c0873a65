// What the search relies on about connected areas and their populations.
import ../areas { Area, Place }
import ../rules { is_connected, is_cut_off }
import ../suburb { Border, Suburb }

pub spec fn is_single(area: Area) -> Bool { area != 0 and areas.lowest(area) == area }

// The places that this border leads to from the area.
pub spec fn across(border: Border, area: Area) -> Area {
  if border.length == 0 { return 0 }
  from_a: Area = if areas.has(area, border.a) { areas.only(border.b) } else { 0 }
  from_b: Area = if areas.has(area, border.b) { areas.only(border.a) } else { 0 }
  from_a | from_b
}

// The places that share a border with any place in the area.
pub spec fn beside(borders: [Border], area: Area) -> Area {
  last = borders.last() else return 0
  beside(borders[..borders.size - 1], area) | across(last, area)
}

// No border leads from `part` to the rest of `open`.
pub spec fn is_closed(borders: [Border], part: Area, open: Area) -> Bool {
  (beside(borders, part) & open & ~part) == 0
}

pub proof fn beside_union(borders: [Border], a: Area, b: Area) {
  claim beside(borders, a | b) == (beside(borders, a) | beside(borders, b))

  if borders.last() is some(last) {
    beside_union(borders[..borders.size - 1], a, b)
    prove across(last, a | b) == (across(last, a) | across(last, b))
  }
}

// This ties `beside` to the words of the rules.
proof fn cut_off_by_neighbors(borders: [Border], part: Area, ward: Area) {
  claim is_cut_off(borders, part, ward) == ((beside(borders, part & ward) & ward & ~part) == 0)

  if borders.last() is some(last) {
    cut_off_by_neighbors(borders[..borders.size - 1], part, ward)
    prove rules.leads_out(last, part, ward) == ((across(last, part & ward) & ward & ~part) != 0)
  }
}

proof fn beside_is_mutual(borders: [Border], a: Area, b: Area) {
  claim ((beside(borders, a) & b) == 0) == ((beside(borders, b) & a) == 0)

  if borders.last() is some(last) {
    beside_is_mutual(borders[..borders.size - 1], a, b)
    prove ((across(last, a) & b) == 0) == ((across(last, b) & a) == 0)
  }
}

// Any part of a connected ward has a neighbor in the rest of it.
pub proof fn has_an_exit(borders: [Border], part: Area, ward: Area) {
  require is_connected(borders, ward), part != 0, (part & ~ward) == 0, part != ward
  claim (beside(borders, part) & ward & ~part) != 0

  cut_off_by_neighbors(borders, part, ward)
  prove (part & ward) == part
}

// A connected ward is either inside a closed part or outside it.
pub proof fn stays_on_one_side(borders: [Border], ward: Area, part: Area, open: Area) {
  require is_connected(borders, ward), (ward & ~open) == 0, is_closed(borders, part, open)
  claim (ward & part) == 0 or (ward & ~part) == 0

  if (ward & part) != 0 and (ward & ~part) != 0 {
    has_an_exit(borders, ward & part, ward)
    beside_union(borders, ward & part, part)
    prove ((ward & part) | part) == part
  }
}

pub proof fn neighbors_keep_it_connected(borders: [Border], ward: Area, extra: Area) {
  require is_connected(borders, ward), (extra & ~beside(borders, ward)) == 0
  claim is_connected(borders, ward | extra)

  grown = ward | extra
  prove every part: Area {
    if part != 0 and areas.is_within(part, grown) and is_cut_off(borders, part, grown) {
      part == grown
    }
  } by {
    cut_off_by_neighbors(borders, part, grown)
    prove (part & grown) == part
    stays_on_one_side(borders, ward, part, grown)
    beside_is_mutual(borders, part, ward)
    beside_union(borders, ward, part)
    prove if (ward & ~part) == 0 { (ward | part) == part }
  }
}

pub proof fn residents_add_up(suburb: Suburb, a: Area, b: Area) {
  require (a & b) == 0
  claim suburb.residents(a | b) == suburb.residents(a) + suburb.residents(b)

  prove every place in 0..32 {
    Int(areas.has(a | b, place)) == Int(areas.has(a, place)) + Int(areas.has(b, place))
  }
}

pub proof fn residents_are_bounded(suburb: Suburb, area: Area) {
  claim 0 <= suburb.residents(area) <= 32_000_000_000
  claim if area == 0 { suburb.residents(area) == 0 }
}

pub proof fn part_has_fewer(suburb: Suburb, part: Area, whole: Area) {
  require (part & ~whole) == 0
  claim suburb.residents(whole) == suburb.residents(part) + suburb.residents(whole ^ part)
  claim suburb.residents(part) <= suburb.residents(whole)

  residents_add_up(suburb, part, whole ^ part)
  prove (part | (whole ^ part)) == whole
}

pub proof fn residents_of_one(suburb: Suburb, place: Place) {
  require place < suburb.neighborhoods.size
  claim suburb.residents(areas.only(place)) == suburb.neighborhoods[place].population

  prove every count in 0..=suburb.neighborhoods.size {
    range_list(0, count).sum(other => {
      if 0 <= other < suburb.neighborhoods.size and areas.has(areas.only(place), other) {
        suburb.neighborhoods[other].population
      } else {
        0
      }
    }) == if place < count { suburb.neighborhoods[place].population } else { 0 }
  }
}
