// The search for connected areas that separate no group, and have populations within some limits.
import ./areas { Area, Place }
import ./groups { keeps_together }
import ./proofs/shapes { is_single }
import ./rules { is_connected, is_in_a_valid_ward, is_valid_ward }
import ./suburb { Limits, Suburb }
import ./terrain { Terrain }

// A ward that's being grown, and the places that it has been decided to leave out of it.
pub data Draft { ward: Area, left_out: Area }

pub spec fn Draft.can_become(self, ward: Area) -> Bool {
  (@ward & ~ward) == 0 and (@left_out & ward) == 0
}

pub spec fn Draft.is_inside(self, open: Area) -> Bool {
  @ward != 0 and ((@ward | @left_out) & ~open) == 0 and (@ward & @left_out) == 0
}

// A draft grows along borders, so it may have just part of a group. It isn't a ward until it has
// the rest, but it's judged as if it had. `filled` has what's `missing`, and `people` live in that.
pub data Outlook { missing: Area, filled: Draft, people: Int }

// Whether the draft will do as it is.
pub fn Outlook.is_ward(self, limits: Limits) -> Bool { @people >= limits.fewest and @missing == 0 }

// Returns none if the draft can't take in the rest of its groups, or would have too many people.
pub fn Draft.outlook(self, terrain: Terrain, open: Area, limits: Limits) -> Outlook? {
  spec suburb = terrain.suburb
  proved require @is_inside(open), is_connected(suburb.borders, @ward)
  claim every ward: Area {
    if @can_become(ward) and is_wanted(suburb, ward, open, limits) {
      result is some(outlook) and outlook.filled.can_become(ward)
    }
  }

  claim if result is some(outlook) {
    outlook.filled.is_inside(open)
      and (@ward & ~outlook.filled.ward) == 0
      and outlook.people == suburb.residents(outlook.filled.ward)
      and outlook.is_ward(limits) == is_wanted(suburb, @ward, open, limits)
  }

  // A draft that has too many people can only grow into wards that do.
  prove every ward: Area {
    every part: Area {
      if (part & ~ward) == 0 { suburb.residents(part) <= suburb.residents(ward) }
    }
  } by {
    shapes.part_has_fewer(suburb, part, ward)
  }

  // The two parts are counted separately because that's quicker for the many drafts that are
  // already too large, or miss nothing.
  var people = terrain.population(@ward)
  if people > limits.most { return none }

  missing = terrain.rest_of_groups(@ward)
  if missing != 0 {
    if (missing & (@left_out | ~open)) != 0 { return none }
    people += terrain.population(missing)
    proof shapes.residents_add_up(suburb, @ward, missing)
    if people > limits.most { return none }
  }

  Outlook { missing, filled: Draft { ..self, ward: @ward | missing }, people }
}

pub type WardSearch {
  pub readonly terrain: read Terrain,
  pub readonly open: Area,
  pub readonly limits: Limits,
  drafts: List<Draft>,
}
  claim every draft in @drafts {
    draft.is_inside(@open) and is_connected(@terrain.suburb.borders, draft.ward)
  }

pub spec fn is_wanted(suburb: Suburb, ward: Area, open: Area, limits: Limits) -> Bool {
  (ward & ~open) == 0
    and is_connected(suburb.borders, ward)
    and keeps_together(suburb.groups, ward)
    and limits.fewest <= suburb.residents(ward) <= limits.most
}

// How many more times the search can find this ward.
pub spec fn WardSearch.finds(self, ward: Area) -> Int {
  claim result >= 0

  if not is_wanted(@terrain.suburb, ward, @open, @limits) { return 0 }
  @drafts.count(draft => draft.can_become(ward))
}

// Starts a search for each wanted area within `open` that has `seed`.
pub fn WardSearch.new(terrain: Terrain, seed: Area, open: Area, limits: Limits) -> WardSearch {
  proved require is_single(seed), (seed & ~open) == 0
  claim result.terrain == terrain and result.open == open and result.limits == limits
  claim every ward: Area {
    result.finds(ward) == Int((ward & seed) != 0 and is_wanted(terrain.suburb, ward, open, limits))
  }

  WardSearch { terrain, open, limits, drafts: [Draft { ward: seed, left_out: 0 }] }
}

// Starts a search for all of a suburb's valid wards, in the order of their first places.
fn WardSearch.for_valid_wards(suburb: Suburb, terrain: Terrain) -> WardSearch {
  proved require terrain.suburb == suburb
  claim every ward: Area { result.finds(ward) == Int(is_valid_ward(suburb, ward)) }

  // Each draft leaves out the places before its own. The last one that's pushed is tried first.
  var drafts = List<Draft>()
  for place in reverse 0..suburb.neighborhoods.size {
    invariant every draft in drafts {
      draft.is_inside(suburb.everywhere()) and is_single(draft.ward)
    }

    invariant every ward: Area {
      drafts.count(draft => draft.can_become(ward))
        == Int((ward & suburb.everywhere()) != 0 and (ward & areas.first(place)) == 0)
    }

    drafts.push(Draft { ward: areas.only(place), left_out: areas.first(place) })
  }

  WardSearch { terrain, open: suburb.everywhere(), limits: suburb.limits(), drafts }
}

// Returns the next ward, or none if there are no more. A draft that isn't promising is dropped,
// with all that could grow from it.
pub fn WardSearch.next(edit self, is_promising: fn(Draft) -> Bool) -> Area? {
  claim @terrain == old @terrain and @open == old @open and @limits == old @limits
  claim every ward: Area { @finds(ward) + Int(result == ward) <= (old self).finds(ward) }
  claim every ward: Area {
    if @finds(ward) + Int(result == ward) < (old self).finds(ward) {
      any draft: Draft {
        draft.is_inside(@open) and draft.can_become(ward) and not is_promising(draft)
      }
    }
  }

  claim every ward: Area { result is not none or @finds(ward) == 0 }

  while @drafts.pop() is some(draft) {
    invariant every ward: Area { @finds(ward) <= (old self).finds(ward) }
    invariant every ward: Area {
      if @finds(ward) < (old self).finds(ward) {
        any other: Draft {
          other.is_inside(@open) and other.can_become(ward) and not is_promising(other)
        }
      }
    }

    outlook = draft.outlook(@terrain, @open, @limits) else continue
    if not is_promising(outlook.filled) { continue }
    @branch(draft)
    if outlook.is_ward(@limits) { return draft.ward }
  }

  none
}

// Adds a draft for each place that could be added next. No two can become the same ward, because a
// place that one adds is left out of all the later ones.
fn WardSearch.branch(edit self, draft: Draft) {
  proved require draft.is_inside(@open), is_connected(@terrain.suburb.borders, draft.ward)
  claim @terrain == old @terrain and @open == old @open and @limits == old @limits
  claim every ward: Area {
    @finds(ward)
      == (old self).finds(ward) + Int(
        is_wanted(@terrain.suburb, ward, @open, @limits)
          and draft.can_become(ward)
          and ward != draft.ward
      )
  }

  var left_out = draft.left_out
  var choices = @terrain.around(draft.ward) & @open & ~draft.ward & ~left_out
  spec borders = @terrain.suburb.borders
  spec all = choices
  while choices != 0 {
    invariant (choices & ~all) == 0 and left_out == (draft.left_out | (all ^ choices))
    invariant every ward: Area {
      @drafts.count(each => each.can_become(ward))
        == (old @drafts).count(each => each.can_become(ward))
          + Int(draft.can_become(ward) and (ward & (all ^ choices)) != 0)
    }

    next = areas.lowest(choices)
    proof shapes.neighbors_keep_it_connected(borders, draft.ward, next)
    grown = Draft { ward: draft.ward | next, left_out }
    prove every ward: Area {
      Int(draft.can_become(ward) and (ward & (all ^ (choices ^ next))) != 0)
        == Int(draft.can_become(ward) and (ward & (all ^ choices)) != 0)
          + Int(grown.can_become(ward))
    }

    @drafts.push(grown)
    left_out |= next
    choices ^= next
  }

  prove every ward: Area {
    if is_wanted(@terrain.suburb, ward, @open, @limits)
        and draft.can_become(ward)
        and ward != draft.ward {
      (ward & all) != 0
    }
  } by {
    shapes.has_an_exit(borders, draft.ward, ward)
  }
}

// Visits each valid ward, whether or not any map has it.
pub fn each_valid_ward<E>(suburb: Suburb, visit: fn(Area) fails E) {
  claim every ward: Area {
    if succeeds { report(ward).calls.size == Int(is_valid_ward(suburb, ward)) }
  }

  terrain = Terrain.new(suburb)
  var search = WardSearch.for_valid_wards(suburb, terrain)
  while search.next(_ => true) is some(found) {
    invariant every ward: Area {
      report(ward).calls.size + search.finds(ward) == Int(is_valid_ward(suburb, ward))
    }

    report(found, visit)
  }
}

// A claim can count the calls of a named function, but not those of a parameter.
fn report<E>(ward: Area, visit: fn(Area) fails E) { visit(ward) }

// How many valid wards there are, and the places that are in none of them.
pub data Survey { valid_wards: Int, unplaced: Area }

// Unlike a list in code, this can be of any size.
pub spec data WardList { items: List<Area> }

pub spec fn are_the_valid_wards(suburb: Suburb, wards: [Area]) -> Bool {
  every ward: Area { wards.count_of(ward) == Int(is_valid_ward(suburb, ward)) }
}

pub fn survey(suburb: Suburb) -> Survey {
  claim any list: WardList {
    are_the_valid_wards(suburb, list.items) and list.items.size == result.valid_wards
  }

  claim every place: Place {
    areas.has(result.unplaced, place)
      == (place < suburb.neighborhoods.size and not is_in_a_valid_ward(suburb, place))
  }

  terrain = Terrain.new(suburb)
  var search = WardSearch.for_valid_wards(suburb, terrain), valid_wards = 0, placed: Area = 0
  spec var seen = WardList { items: [] }
  while search.next(_ => true) is some(found) {
    // Each valid ward has been seen or is still to come, and those that were seen are in `placed`.
    invariant seen.items.size == valid_wards and every ward: Area {
      seen.items.count_of(ward) + search.finds(ward) == Int(is_valid_ward(suburb, ward))
    }

    invariant every ward: Area {
      if is_valid_ward(suburb, ward) { search.finds(ward) > 0 or (ward & ~placed) == 0 }
    }

    invariant every place: Place {
      if areas.has(placed, place) { is_in_a_valid_ward(suburb, place) }
    }

    // This ward does for all of its places.
    prove is_valid_ward(suburb, found) and every place: Place {
      if areas.has(found, place) { is_in_a_valid_ward(suburb, place) }
    }

    spec seen = WardList { items: seen.items + [found] }
    valid_wards += 1
    placed |= found
  }

  prove are_the_valid_wards(suburb, seen.items)
  Survey { valid_wards, unplaced: suburb.everywhere() & ~placed }
}
