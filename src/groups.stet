// Groups of neighborhoods that the board keeps together, so that a ward has all of one or none.
import ./areas { Area, Place }

pub spec fn separates(ward: Area, group: Area) -> Bool {
  areas.overlap(ward, group) and not areas.is_within(group, ward)
}

pub spec fn keeps_together(groups: [Area], ward: Area) -> Bool {
  every group in groups { not separates(ward, group) }
}

// Returns the area, and the rest of each group that it has some of.
pub fn fill_out(groups: [Area], area: Area) -> Area {
  claim never panics
  claim terminates
  claim (area & ~result) == 0 and (result == area) == keeps_together(groups, area)
  claim every ward: Area {
    if (area & ~ward) == 0 and keeps_together(groups, ward) { (result & ~ward) == 0 }
  }

  var filled = area
  for group in groups {
    if areas.overlap(area, group) { filled |= group }
  }

  filled
}

// Returns all but the first place of each group. Leaving these out counts a group as one.
pub fn followers(groups: [Area]) -> Area {
  claim every ward: Area {
    if ward != 0 and keeps_together(groups, ward) { (areas.lowest(ward) & result) == 0 }
  }

  var found: Area = 0
  for group in groups { found |= group ^ areas.lowest(group) }
  found
}

spec fn times_in(groups: [Area], place: Place) -> Int {
  groups.count(group => areas.has(group, place))
}

// Takes the neighborhoods of each `together` row, and makes one group of any rows that share one,
// even through others. The result is in the order of the groups' first neighborhoods.
pub fn merge(rows: [Area]) -> List<Area> {
  claim every ward: Area { keeps_together(result, ward) == keeps_together(rows, ward) }
  claim every place: Place { times_in(result, place) <= 1 }

  var merged = List<Area>()
  for done, row in rows {
    invariant every ward: Area {
      keeps_together(merged, ward) == keeps_together(rows[..done], ward)
    }

    var joined = row, others = List<Area>()
    for at, group in merged {
      invariant (row & ~joined) == 0
      invariant every ward: Area {
        (keeps_together(others, ward) and not separates(ward, joined))
          == (keeps_together(merged[..at], ward) and not separates(ward, row))
      }

      invariant every place: Place {
        if areas.has(row, place) {
          times_in(others, place) == 0
        } else {
          times_in(others, place) + Int(areas.has(joined, place)) <= times_in(merged[..at], place)
        }
      }

      if areas.overlap(group, row) {
        proof joining_asks_no_more(joined, group)
        joined |= group
      } else {
        others.push(group)
      }
    }

    merged = others + [joined]
  }

  merged.sorted_by(group => areas.lowest(group))
}

proof fn joining_asks_no_more(a: Area, b: Area) {
  require areas.overlap(a, b)
  claim every ward: Area {
    separates(ward, a | b) == (separates(ward, a) or separates(ward, b))
  }
}
