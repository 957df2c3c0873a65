// Chooses the wards that a map could go on with, and drops dead ends early.
import ./areas { Area }
import ./groups { keeps_together }
import ./proofs/divisions {
  are_limits_of, can_divide, has_one_of_every_ward, home_of, is_division, wards_in,
}
import ./proofs/shapes
import ./rules { is_valid_ward }
import ./suburb { Limits, Suburb }
import ./terrain { Terrain }
import ./ward_search { Draft, WardSearch, is_wanted }

// `leaders` has the first place of each group, and each place that's in no group.
pub type Planner { pub readonly terrain: Terrain, pub readonly limits: Limits, leaders: Area }
  claim are_limits_of(@limits, @terrain.suburb)
  claim has_one_of_every_ward(@leaders, @terrain.suburb)

pub fn Planner.new(suburb: Suburb) -> Planner {
  claim result.terrain.suburb == suburb

  limits = suburb.limits()

  Planner { terrain: Terrain.new(suburb), limits, leaders: ~groups.followers(suburb.groups) }
}

// They're all different and all overlap, so no map has more than one of them.
pub spec fn are_rivals(wards: [Area]) -> Bool {
  every j in 0..wards.size {
    every i in 0..j { wards[i] != wards[j] and (wards[i] & wards[j]) != 0 }
  }
}

// Returns the wards that may come next. It leaves out most of those that can't be part of a map.
pub fn Planner.next_wards(self, open: Area, wards_left: Int) -> List<Area> {
  spec suburb = @terrain.suburb
  proved require open != 0, areas.is_within(open, suburb.everywhere()), wards_left >= 1
  claim every ward in result { is_valid_ward(suburb, ward) and (ward & ~open) == 0 }
  claim are_rivals(result)

  // No way to finish is lost.
  claim every finish: List<Area> {
    if finish.size == wards_left and is_division(suburb, open, finish) {
      any ward in result { finish.has(ward) }
    }
  }

  if wards_left == 1 {
    return if @may_divide(open, 1) { [open] } else { [] }
  }

  // This ward has to leave neither too many people for the others, nor too few.
  others = wards_left - 1
  people = @terrain.population(open)
  limits = Limits {
    fewest: max(@limits.fewest, people - others * @limits.most),
    most: min(@limits.most, people - others * @limits.fewest),
  }

  seed = @terrain.most_remote(open)
  found = @promising_wards(seed, open, limits, others)
  prove every finish: List<Area> {
    if finish.size == wards_left and is_division(suburb, open, finish) {
      home_of(seed, finish) < finish.size and found.has(finish[home_of(seed, finish)])
    }
  } by {
    at = home_of(seed, finish)
    divisions.has_a_home(suburb, open, finish, seed)
    divisions.others_divide_the_rest(suburb, open, finish, at)
    divisions.has_enough(suburb, @limits, open ^ finish[at], finish.without(at))
    shapes.part_has_fewer(suburb, finish[at], open)
  }

  found
}

// Returns the wards that have `seed` and meet `limits`, apart from some that are dead ends.
fn Planner.promising_wards(
  self,
  seed: Area,
  open: Area,
  limits: Limits,
  others: Int,
) -> List<Area> {
  spec suburb = @terrain.suburb
  proved require shapes.is_single(seed), (seed & ~open) == 0
  claim every ward in result { (ward & seed) != 0 and is_wanted(suburb, ward, open, limits) }
  claim every j in 0..result.size {
    every i in 0..j { result[i] != result[j] }
  }

  claim every ward: Area {
    if (ward & seed) != 0
        and is_wanted(suburb, ward, open, limits)
        and can_divide(suburb, open ^ ward, others, others) {
      result.has(ward)
    }
  }

  var found = List<Area>(), search = WardSearch.new(@terrain, seed, open, limits)
  while search.next(draft => @leaves_room(draft, open, others)) is some(next) {
    invariant every ward: Area {
      search.finds(ward) + Int(found.has(ward))
        <= Int((ward & seed) != 0 and is_wanted(suburb, ward, open, limits))
    }

    invariant every j in 0..found.size {
      every i in 0..j { found[i] != found[j] }
    }

    invariant every ward: Area {
      if (ward & seed) != 0
          and is_wanted(suburb, ward, open, limits)
          and can_divide(suburb, open ^ ward, others, others) {
        search.finds(ward) > 0 or found.has(ward)
      }
    }

    if @may_divide(open ^ next, others) { found.push(next) }
  }

  found
}

// The draft can become this ward, and what's then left of `open` divides into `others` wards.
pub spec fn can_lead_to(suburb: Suburb, draft: Draft, ward: Area, open: Area, others: Int) -> Bool {
  draft.is_inside(open)
    and draft.can_become(ward)
    and (ward & ~open) == 0
    and can_divide(suburb, open ^ ward, others, others)
}

// As a draft grows, the pieces around it can only shrink or split. So each piece that has a place
// that's left out will need one of the `others` wards, and enough people for it. Each of those
// wards needs a group or a lone place too, which a loose tolerance doesn't see to.
pub inline fn Planner.leaves_room(self, draft: Draft, open: Area, others: Int) -> Bool {
  spec suburb = @terrain.suburb
  claim never panics
  claim terminates
  claim every ward: Area {
    if can_lead_to(suburb, draft, ward, open, others) { result }
  }

  spare = (open ^ draft.ward) & @leaders
  prove every ward: Area {
    if can_lead_to(suburb, draft, ward, open, others) { others <= spare.count_ones() }
  } by {
    divisions.needs_leaders(suburb, @leaders, open ^ ward, spare, others)
  }

  if spare.count_ones() < others { return false }

  var left_out = draft.left_out, pieces = 0
  spec var rest = open ^ draft.ward  // What's outside the draft and the pieces so far.
  while left_out != 0 {
    decreases left_out

    // Each piece takes a place from `left_out`, so their count can't overflow.
    invariant 0 <= pieces <= draft.left_out - left_out
    invariant (left_out & ~draft.left_out) == 0 and (rest & ~(open ^ draft.ward)) == 0
    invariant if draft.is_inside(open) { (left_out & ~rest) == 0 }
    invariant every ward: Area {
      if can_lead_to(suburb, draft, ward, open, others) {
        can_divide(suburb, rest & ~ward, 0, others - pieces)
      }
    }

    piece = @terrain.piece(areas.lowest(left_out), open ^ draft.ward)
    prove every ward: Area {
      if can_lead_to(suburb, draft, ward, open, others) {
        others > pieces
          and suburb.residents(piece) >= @limits.fewest
          and can_divide(suburb, rest & ~piece & ~ward, 0, others - pieces - 1)
      }
    } by {
      prove shapes.is_closed(suburb.borders, piece, rest & ~ward)
      divisions.piece_needs_a_ward(suburb, @limits, rest & ~ward, others - pieces, piece)
      prove (rest & ~piece & ~ward) == (rest & ~ward & ~piece)
    }

    pieces += 1
    if pieces > others or @terrain.population(piece) < @limits.fewest { return false }
    left_out &= ~piece
    spec rest &= ~piece
  }

  true
}

// No ward spans two pieces, so each piece takes a whole number of the wards, and of the groups. A
// false is always right. A true is certain only for one ward, and otherwise means that it's worth
// searching.
pub fn Planner.may_divide(self, open: Area, wards: Int) -> Bool {
  spec suburb = @terrain.suburb
  claim if can_divide(suburb, open, wards, wards) { result }
  claim if result and wards == 1 and areas.is_within(open, suburb.everywhere()) {
    is_valid_ward(suburb, open)
  }

  prove every finish: List<Area> {
    if finish.size == wards and is_division(suburb, open, finish) {
      suburb.residents(open) <= wards * @limits.most
    }
  } by {
    divisions.has_enough(suburb, @limits, open, finish)
  }

  if @terrain.population(open) > wards * @limits.most { return false }

  var rest = open, needed = 0, possible = 0
  while rest != 0 {
    invariant if can_divide(suburb, open, wards, wards) {
      can_divide(suburb, rest, wards - possible, wards - needed)
    }

    invariant needed > 0 or (needed == 0 and possible == 0 and rest == open)
    invariant if needed == 1 and rest == 0 {
      open != 0
        and rules.is_connected(suburb.borders, open)
        and keeps_together(suburb.groups, open)
        and suburb.residents(open) >= @limits.fewest
    }

    piece = @terrain.piece(areas.lowest(rest), rest)
    prove every finish: List<Area> {
      if is_division(suburb, rest, finish) { keeps_together(suburb.groups, piece) }
    } by {
      divisions.piece_keeps_groups(suburb, rest, finish, piece)
    }

    if @terrain.separates_a_group(piece) { return false }

    people = @terrain.population(piece)
    var at_least = 1, at_most = piece.count_ones()
    if people > @limits.most { at_least = people.ceil_div(@limits.most) }
    if @limits.fewest > 0 { at_most = min(at_most, people / @limits.fewest) }
    proof shapes.residents_are_bounded(suburb, piece)
    prove at_least >= 1
    prove every finish: List<Area> {
      if wards - possible <= finish.size <= wards - needed and is_division(suburb, rest, finish) {
        at_least <= at_most
          and can_divide(
            suburb,
            rest ^ piece,
            wards - possible - at_most,
            wards - needed - at_least,
          )
      }
    } by {
      divisions.splits_at(suburb, rest, finish, piece)
      prove (rest & piece) == piece and (rest & ~piece) == (rest ^ piece)
      divisions.has_enough(suburb, @limits, piece, wards_in(piece, finish))
      prove at_least <= wards_in(piece, finish).size <= at_most
    }

    if at_least > at_most { return false }
    needed += at_least
    possible += at_most
    rest ^= piece
  }

  needed <= wards <= possible
}
