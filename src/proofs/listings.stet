// Lists of divisions, and how those of the smaller areas make up the list for a larger one.
import ../areas { Area }
import ../planner { are_rivals }
import ../rules { are_all_the_maps, fits_a_map, is_valid_map, is_valid_ward }
import ../suburb { Suburb }
import ./divisions { is_division }

// How many items of the list are these wards, in any order.
pub spec fn times_listed(listing: [List<Area>], wards: [Area]) -> Int {
  listing.count(each => is_permutation(each, wards))
}

// The list has only divisions of `open` into `count` wards.
pub spec fn lists_only(suburb: Suburb, open: Area, count: Int, listing: [List<Area>]) -> Bool {
  every wards in listing { wards.size == count and is_division(suburb, open, wards) }
}

// It also has each of them exactly once.
pub spec fn lists_all(suburb: Suburb, open: Area, count: Int, listing: [List<Area>]) -> Bool {
  opaque
  lists_only(suburb, open, count, listing) and every wards: List<Area> {
    if wards.size == count and is_division(suburb, open, wards) {
      times_listed(listing, wards) == 1
    }
  }
}

// Puts the ward in front of each way to finish.
pub spec fn starting_with(ward: Area, finishes: [List<Area>]) -> [List<Area>] {
  claim result.size == finishes.size

  finishes.map(finish => [ward] + finish)
}

proof fn same_but_for_one(ward: Area, finish: [Area], wards: [Area], at: Int) {
  require 0 <= at < wards.size, wards[at] == ward
  claim is_permutation([ward] + finish, wards) == is_permutation(finish, wards.without(at))
}

pub proof fn times_starting_with(ward: Area, finishes: [List<Area>], wards: [Area]) {
  claim times_listed(starting_with(ward, finishes), wards)
    == if wards.find(ward) is some(at) { times_listed(finishes, wards.without(at)) } else { 0 }

  if finishes.last() is some(last) {
    earlier = finishes[..finishes.size - 1]
    times_starting_with(ward, earlier, wards)
    if wards.find(ward) is some(at) { same_but_for_one(ward, last, wards, at) }
  }
}

// Drawing one ward, and then finishing in every way, gives each division that has that ward once.
pub proof fn after_drawing(
  suburb: Suburb,
  open: Area,
  count: Int,
  ward: Area,
  finishes: [List<Area>],
) {
  require is_valid_ward(suburb, ward), (ward & ~open) == 0
  require lists_all(suburb, open ^ ward, count - 1, finishes)
  claim lists_only(suburb, open, count, starting_with(ward, finishes))
  claim every wards: List<Area> {
    if wards.size == count and is_division(suburb, open, wards) {
      times_listed(starting_with(ward, finishes), wards) == Int(wards.has(ward))
    }
  }

  prove every wards: List<Area> {
    if wards.size == count and is_division(suburb, open, wards) {
      times_listed(starting_with(ward, finishes), wards) == Int(wards.has(ward))
    }
  } by {
    times_starting_with(ward, finishes, wards)
    if wards.find(ward) is some(at) { divisions.others_divide_the_rest(suburb, open, wards, at) }
  }
}

proof fn division_by_places(suburb: Suburb, open: Area, wards: [Area]) {
  claim is_division(suburb, open, wards)
    == ((every ward in wards { is_valid_ward(suburb, ward) }) and every place in 0..32 {
      wards.count(ward => areas.has(ward, place)) == Int(areas.has(open, place))
    })

  if wards.first() is some(first) { division_by_places(suburb, open ^ first, wards[1..]) }
}

// This ties divisions to the words of the rules.
pub proof fn map_is_a_division(suburb: Suburb, wards: [Area]) {
  claim is_valid_map(suburb, wards)
    == (wards.size == suburb.ward_count and is_division(suburb, suburb.everywhere(), wards))

  division_by_places(suburb, suburb.everywhere(), wards)

  if is_division(suburb, suburb.everywhere(), wards) {
    divisions.wards_are_valid(suburb, suburb.everywhere(), wards)
  }
}

pub proof fn lists_the_maps(suburb: Suburb, listing: [List<Area>]) {
  require lists_all(suburb, suburb.everywhere(), suburb.ward_count, listing)
  claim are_all_the_maps(suburb, listing)

  prove every wards in listing { is_valid_map(suburb, wards) } by {
    map_is_a_division(suburb, wards)
  }
}

proof fn has_at_most_one(suburb: Suburb, open: Area, wards: [Area], rivals: [Area]) {
  require is_division(suburb, open, wards), are_rivals(rivals)
  claim rivals.count(rival => wards.has(rival)) <= 1

  if rivals.last() is some(last) {
    earlier = rivals[..rivals.size - 1]
    has_at_most_one(suburb, open, wards, earlier)
    if wards.has(last) {
      prove every rival in earlier { not wards.has(rival) } by {
        divisions.wards_are_apart(suburb, open, wards, rival, last)
      }
    }
  }
}

// Each division has exactly one of the choices, so trying them all lists it once.
pub proof fn has_one_rival(
  suburb: Suburb,
  open: Area,
  count: Int,
  choices: [Area],
  listing: [List<Area>],
) {
  require are_rivals(choices), lists_only(suburb, open, count, listing)
  require every wards: List<Area> {
    if wards.size == count and is_division(suburb, open, wards) {
      times_listed(listing, wards) == choices.count(choice => wards.has(choice))
        and any choice in choices { wards.has(choice) }
    }
  }

  claim lists_all(suburb, open, count, listing)

  prove every wards: List<Area> {
    if wards.size == count and is_division(suburb, open, wards) {
      times_listed(listing, wards) == 1
    }
  } by {
    has_at_most_one(suburb, open, wards, choices)
  }
}

pub proof fn is_only_at(listing: [List<Area>], wards: [Area], at: Int) {
  require times_listed(listing, wards) == 1
  require at == (listing.find_where(each => is_permutation(each, wards)) else 0)
  claim 0 <= at < listing.size
  claim every index, each in listing { is_permutation(each, wards) == (index == at) }
}

// Each way to finish from here completes a map, so all of its wards are in one.
pub spec fn leads_to_maps(suburb: Suburb, open: Area, count: Int) -> Bool {
  every wards: List<Area> {
    if wards.size == count and is_division(suburb, open, wards) {
      every ward in wards { fits_a_map(suburb, ward) }
    }
  }
}

pub proof fn start_leads_to_maps(suburb: Suburb) {
  claim leads_to_maps(suburb, suburb.everywhere(), suburb.ward_count)

  prove every wards: List<Area> {
    if wards.size == suburb.ward_count and is_division(suburb, suburb.everywhere(), wards) {
      is_valid_map(suburb, wards)
    }
  } by {
    map_is_a_division(suburb, wards)
  }
}

pub proof fn still_leads_to_maps(suburb: Suburb, open: Area, count: Int, first: Area) {
  require leads_to_maps(suburb, open, count), count <= 1 << 48
  require is_valid_ward(suburb, first), (first & ~open) == 0
  claim leads_to_maps(suburb, open ^ first, count - 1)

  prove every wards: List<Area> {
    if wards.size == count - 1 and is_division(suburb, open ^ first, wards) {
      every ward in wards { fits_a_map(suburb, ward) }
    }
  } by {
    prove is_division(suburb, open, [first] + wards)
  }
}

// Unlike a list in code, this can be of any size.
spec data Listing { items: List<List<Area>> }

spec fn lists_some(suburb: Suburb, open: Area, count: Int, listing: [List<Area>]) -> Bool {
  lists_only(suburb, open, count, listing) and every wards: List<Area> {
    if wards.size == count and is_division(suburb, open, wards) {
      times_listed(listing, wards) <= 1
    }
  }
}

// There are more than `limit` different divisions of `open` into `count` wards.
pub spec fn has_more_than(suburb: Suburb, open: Area, count: Int, limit: Int) -> Bool {
  any listing: Listing {
    listing.items.size > limit and lists_some(suburb, open, count, listing.items)
  }
}

pub proof fn has_as_many(
  suburb: Suburb,
  open: Area,
  count: Int,
  choices: [Area],
  listing: [List<Area>],
  limit: Int,
) {
  require are_rivals(choices), lists_only(suburb, open, count, listing), listing.size > limit
  require every wards: List<Area> {
    if wards.size == count and is_division(suburb, open, wards) {
      times_listed(listing, wards) == choices.count(choice => wards.has(choice))
    }
  }

  claim has_more_than(suburb, open, count, limit)

  prove every wards: List<Area> {
    if wards.size == count and is_division(suburb, open, wards) {
      times_listed(listing, wards) <= 1
    }
  } by {
    has_at_most_one(suburb, open, wards, choices)
  }
}

// So if one stage has too many ways to finish, the whole suburb has too many maps.
pub proof fn more_after_drawing(suburb: Suburb, open: Area, count: Int, ward: Area, limit: Int) {
  require is_valid_ward(suburb, ward), (ward & ~open) == 0
  claim if has_more_than(suburb, open ^ ward, count - 1, limit) {
    has_more_than(suburb, open, count, limit)
  }

  prove every rest: Listing {
    if rest.items.size > limit and lists_some(suburb, open ^ ward, count - 1, rest.items) {
      has_more_than(suburb, open, count, limit)
    }
  } by {
    longer = starting_with(ward, rest.items)

    prove every wards: List<Area> {
      if wards.size == count and is_division(suburb, open, wards) {
        times_listed(longer, wards) <= 1
      }
    } by {
      times_starting_with(ward, rest.items, wards)
      if wards.find(ward) is some(at) { divisions.others_divide_the_rest(suburb, open, wards, at) }
    }
  }
}
