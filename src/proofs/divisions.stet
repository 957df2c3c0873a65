// Divisions of an area into valid wards. A map is a division of the whole suburb, and a search
// builds one a ward at a time.
import ../areas { Area }
import ../groups { keeps_together }
import ../rules { is_valid_ward }
import ../suburb { Limits, Suburb }
import ./shapes { is_closed }

pub spec fn is_division(suburb: Suburb, open: Area, wards: [Area]) -> Bool {
  first = wards.first() else return open == 0
  is_valid_ward(suburb, first)
    and (first & ~open) == 0
    and is_division(suburb, open ^ first, wards[1..])
}

pub spec fn are_limits_of(limits: Limits, suburb: Suburb) -> Bool {
  every ward: Area {
    (limits.fewest <= suburb.residents(ward) <= limits.most)
      == suburb.is_within_tolerance(suburb.residents(ward))
  }
}

pub proof fn wards_are_valid(suburb: Suburb, open: Area, wards: [Area]) {
  require is_division(suburb, open, wards)
  claim every ward in wards { is_valid_ward(suburb, ward) and (ward & ~open) == 0 }

  if wards.size > 0 { wards_are_valid(suburb, open ^ wards[0], wards[1..]) }
}

// Returns the position of the first ward that overlaps the area, or the list's size if none does.
pub spec fn home_of(area: Area, wards: [Area]) -> Int {
  claim 0 <= result <= wards.size
  claim if result < wards.size { (wards[result] & area) != 0 }

  first = wards.first() else return 0
  if (first & area) != 0 { 0 } else { 1 + home_of(area, wards[1..]) }
}

pub proof fn has_a_home(suburb: Suburb, open: Area, wards: [Area], area: Area) {
  require is_division(suburb, open, wards), (area & open) != 0
  claim home_of(area, wards) < wards.size

  if wards.size > 0 and (wards[0] & area) == 0 {
    has_a_home(suburb, open ^ wards[0], wards[1..], area)
  }
}

// Any of the wards can be drawn first.
pub proof fn others_divide_the_rest(suburb: Suburb, open: Area, wards: [Area], at: Int) {
  require is_division(suburb, open, wards), 0 <= at < wards.size
  claim is_valid_ward(suburb, wards[at]) and (wards[at] & ~open) == 0
  claim is_division(suburb, open ^ wards[at], wards.without(at))

  if at > 0 {
    others_divide_the_rest(suburb, open ^ wards[0], wards[1..], at - 1)
    prove (open ^ wards[0] ^ wards[at]) == (open ^ wards[at] ^ wards[0])
  }
}

pub spec fn wards_in(part: Area, wards: [Area]) -> [Area] {
  claim result.size <= wards.size

  first = wards.first() else return []
  if (first & part) != 0 {
    [first] + wards_in(part, wards[1..])
  } else {
    wards_in(part, wards[1..])
  }
}

// A closed part takes a whole number of the wards, and the rest of the area takes the others.
pub proof fn splits_at(suburb: Suburb, open: Area, wards: [Area], part: Area) {
  require is_division(suburb, open, wards), is_closed(suburb.borders, part, open)
  claim is_division(suburb, open & part, wards_in(part, wards))
  claim is_division(suburb, open & ~part, wards_in(~part, wards))
  claim wards_in(part, wards).size + wards_in(~part, wards).size == wards.size

  if wards.first() is some(first) {
    shapes.stays_on_one_side(suburb.borders, first, part, open)
    splits_at(suburb, open ^ first, wards[1..], part)
    if (first & part) != 0 {
      prove ((open ^ first) & part) == ((open & part) ^ first)
      prove ((open ^ first) & ~part) == (open & ~part)
    } else {
      prove ((open ^ first) & ~part) == ((open & ~part) ^ first)
      prove ((open ^ first) & part) == (open & part)
    }
  }
}

// A piece that has only part of a group would give that part to a ward.
pub proof fn piece_keeps_groups(suburb: Suburb, open: Area, wards: [Area], piece: Area) {
  require is_division(suburb, open, wards), is_closed(suburb.borders, piece, open)
  require (piece & ~open) == 0
  claim keeps_together(suburb.groups, piece)

  splits_at(suburb, open, wards, piece)
  keeps_its_groups(suburb, piece, wards_in(piece, wards))
}

proof fn keeps_its_groups(suburb: Suburb, open: Area, wards: [Area]) {
  require is_division(suburb, open, wards)
  claim keeps_together(suburb.groups, open)

  if wards.first() is some(first) { keeps_its_groups(suburb, open ^ first, wards[1..]) }
}

// Each ward takes at least one place, and a number of people that's within the limits.
pub proof fn has_enough(suburb: Suburb, limits: Limits, open: Area, wards: [Area]) {
  require is_division(suburb, open, wards), are_limits_of(limits, suburb)
  claim wards.size * limits.fewest <= suburb.residents(open) <= wards.size * limits.most
  claim wards.size <= open.count_ones()

  if wards.first() is some(first) {
    has_enough(suburb, limits, open ^ first, wards[1..])
    shapes.part_has_fewer(suburb, first, open)
  }
}

// The area has a division into some number of wards from `fewest` to `most`.
pub spec fn can_divide(suburb: Suburb, open: Area, fewest: Int, most: Int) -> Bool {
  any wards: List<Area> {
    fewest <= wards.size <= most and is_division(suburb, open, wards)
  }
}

pub spec fn has_one_of_every_ward(leaders: Area, suburb: Suburb) -> Bool {
  every ward: Area {
    if is_valid_ward(suburb, ward) { (ward & leaders) != 0 }
  }
}

proof fn has_enough_leaders(suburb: Suburb, leaders: Area, open: Area, wards: [Area]) {
  require has_one_of_every_ward(leaders, suburb), is_division(suburb, open, wards)
  claim wards.size <= (open & leaders).count_ones()

  if wards.first() is some(first) {
    has_enough_leaders(suburb, leaders, open ^ first, wards[1..])
    prove (first & leaders) != 0 and (first & ~open) == 0
    prove ((open ^ first) & leaders).count_ones() < (open & leaders).count_ones()
  }
}

// Each ward needs a leader of its own, in `open` and so in any area that includes its leaders.
pub proof fn needs_leaders(suburb: Suburb, leaders: Area, open: Area, outer: Area, count: Int) {
  require has_one_of_every_ward(leaders, suburb), can_divide(suburb, open, count, count)
  require (open & leaders & ~outer) == 0
  claim count <= outer.count_ones()

  prove every wards: List<Area> {
    if is_division(suburb, open, wards) { wards.size <= (open & leaders).count_ones() }
  } by {
    has_enough_leaders(suburb, leaders, open, wards)
  }
}

pub proof fn piece_needs_a_ward(
  suburb: Suburb,
  limits: Limits,
  open: Area,
  most: Int,
  piece: Area,
) {
  require are_limits_of(limits, suburb), can_divide(suburb, open, 0, most)
  require is_closed(suburb.borders, piece, open), (piece & open) != 0
  claim most >= 1
    and suburb.residents(piece) >= limits.fewest
    and can_divide(suburb, open & ~piece, 0, most - 1)

  prove every wards: List<Area> {
    if wards.size <= most and is_division(suburb, open, wards) {
      most >= 1
        and suburb.residents(piece) >= limits.fewest
        and can_divide(suburb, open & ~piece, 0, most - 1)
    }
  } by {
    splits_at(suburb, open, wards, piece)
    shapes.part_has_fewer(suburb, wards_in(piece, wards)[0], piece)
  }
}

pub proof fn wards_are_apart(suburb: Suburb, open: Area, wards: [Area], a: Area, b: Area) {
  require is_division(suburb, open, wards), wards.has(a), wards.has(b), a != b
  claim (a & b) == 0

  wards_are_valid(suburb, open ^ wards[0], wards[1..])
  if wards[0] != a and wards[0] != b { wards_are_apart(suburb, open ^ wards[0], wards[1..], a, b) }
}

pub proof fn people_add_up(suburb: Suburb, open: Area, wards: [Area]) {
  require is_division(suburb, open, wards)
  claim wards.sum(ward => suburb.residents(ward)) == suburb.residents(open)

  if wards.first() is some(first) {
    people_add_up(suburb, open ^ first, wards[1..])
    shapes.part_has_fewer(suburb, first, open)
  }
}
