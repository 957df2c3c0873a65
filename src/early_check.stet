// A quick look for one valid ward for each neighborhood, before the search for maps. That search
// may only come to a neighborhood that fits no ward after it has divided the rest in every way.
import ./areas { Area, Place }
import ./planner { Planner, can_lead_to }
import ./proofs/divisions { can_divide, home_of, is_division }
import ./proofs/shapes
import ./rules { is_in_a_valid_ward, is_valid_ward }
import ./suburb { Suburb }
import ./ward_search { Draft, is_wanted }

// A false means that there are no maps, and a true that it's worth searching for them.
pub fn can_place_all(suburb: Suburb, planner: Planner) -> Bool {
  proved require planner.terrain.suburb == suburb
  claim if can_divide(suburb, suburb.everywhere(), suburb.ward_count, suburb.ward_count) { result }
  claim every place in 0..suburb.neighborhoods.size {
    if result { is_in_a_valid_ward(suburb, place) }
  }

  (open, wards) = (suburb.everywhere(), suburb.ward_count)
  if not planner.may_divide(open, wards) { return false }

  var unplaced = open
  while unplaced != 0 {
    invariant (unplaced & ~open) == 0

    // Each ward that's found does for all of its places, and not just the one that it grew from.
    invariant every place: Place {
      if areas.has(open & ~unplaced, place) { is_in_a_valid_ward(suburb, place) }
    }

    draft = Draft { ward: planner.terrain.most_remote(unplaced), left_out: 0 }
    found = first_ward(planner, draft, open, wards - 1)
    prove every finish: List<Area> {
      if finish.size == wards and is_division(suburb, open, finish) { found is not none }
    } by {
      at = home_of(draft.ward, finish)
      divisions.has_a_home(suburb, open, finish, draft.ward)
      divisions.others_divide_the_rest(suburb, open, finish, at)
      prove can_lead_to(suburb, draft, finish[at], open, wards - 1)
    }

    ward = found else return false
    unplaced &= ~ward
  }

  true
}

// Returns a valid ward that the draft can become, or none if it can't be part of a map. A
// WardSearch tries leaving places out first, so it may go through billions of areas before it gets
// to a large ward. This tries adding them first.
fn first_ward(planner: Planner, draft: Draft, open: Area, others: Int) -> Area? {
  spec suburb = planner.terrain.suburb
  proved require areas.is_within(open, suburb.everywhere())
  proved require draft.is_inside(open), rules.is_connected(suburb.borders, draft.ward)
  claim if result is some(ward) { is_valid_ward(suburb, ward) and areas.is_within(ward, open) }
  claim every ward: Area {
    if is_valid_ward(suburb, ward) and can_lead_to(suburb, draft, ward, open, others) {
      result is not none
    }
  }

  outlook = try draft.outlook(planner.terrain, open, planner.limits)
  if outlook.is_ward(planner.limits) { return draft.ward }
  filled = outlook.filled.ward

  // The ward can only grow through places that it has room for.
  too_large = planner.terrain.larger_than(planner.limits.most - outlook.people) & open & ~filled
  left_out = draft.left_out | too_large
  narrowed = Draft { ward: filled, left_out }
  prove every ward: Area {
    if is_wanted(suburb, ward, open, planner.limits) and draft.can_become(ward) {
      narrowed.can_become(ward)
    }
  } by {
    shapes.part_has_fewer(suburb, filled, ward)
    if (ward & too_large) != 0 {
      place = (ward & too_large).trailing_zeros()
      shapes.part_has_fewer(suburb, areas.only(place), ward ^ filled)
    }

    prove (ward & too_large) == 0
  }

  reach = planner.terrain.piece(areas.lowest(draft.ward), open & ~left_out)
  choices = planner.terrain.around(draft.ward) & open & ~draft.ward & ~left_out
  prove every ward: Area {
    if is_valid_ward(suburb, ward) and can_lead_to(suburb, draft, ward, open, others) {
      choices != 0
        and areas.is_within(filled, reach)
        and suburb.residents(reach) >= planner.limits.fewest
        and can_lead_to(suburb, narrowed, ward, open, others)
    }
  } by {
    prove narrowed.can_become(ward)
    prove narrowed.is_inside(open)
    shapes.has_an_exit(suburb.borders, draft.ward, ward)
    shapes.stays_on_one_side(suburb.borders, ward, reach, open & ~left_out)
    prove (ward & ~reach) == 0
    shapes.part_has_fewer(suburb, ward, reach)
  }

  if choices == 0
      or not areas.is_within(filled, reach)
      or planner.terrain.population(reach) < planner.limits.fewest
      or not planner.leaves_room(narrowed, open, others) {
    return none
  }

  next = areas.lowest(choices)
  with_next = Draft { ward: draft.ward | next, left_out }
  without_next = Draft { ward: draft.ward, left_out: left_out | next }
  prove (draft.ward & left_out) == 0
  prove with_next.is_inside(open) and without_next.is_inside(open)
  proof shapes.neighbors_keep_it_connected(suburb.borders, draft.ward, next)
  prove every ward: Area {
    if is_wanted(suburb, ward, open, planner.limits) and draft.can_become(ward) {
      with_next.can_become(ward) or without_next.can_become(ward)
    }
  } by {
    prove narrowed.can_become(ward)
  }

  first_ward(planner, with_next, open, others) else first_ward(planner, without_next, open, others)
}
