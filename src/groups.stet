// Groups of neighborhoods that the board keeps together, so that a ward has all of one or none.
import ./areas { Area }

pub spec fn separates(ward: Area, group: Area) -> Bool {
  areas.overlap(ward, group) and not areas.is_within(group, ward)
}

pub spec fn keeps_together(groups: [Area], ward: Area) -> Bool {
  every group in groups { not separates(ward, group) }
}

// Returns the area, and the rest of each group that it has some of.
pub fn fill_out(groups: [Area], area: Area) -> Area {
  claim never panics
  claim terminates
  claim (area & ~result) == 0 and (result == area) == keeps_together(groups, area)
  claim every ward: Area {
    if (area & ~ward) == 0 and keeps_together(groups, ward) { (result & ~ward) == 0 }
  }

  var filled = area
  for group in groups {
    if areas.overlap(area, group) { filled |= group }
  }

  filled
}

// Returns all but the first place of each group. Leaving these out counts a group as one.
pub fn followers(groups: [Area]) -> Area {
  claim every ward: Area {
    if ward != 0 and keeps_together(groups, ward) { (areas.lowest(ward) & result) == 0 }
  }

  var found: Area = 0
  for group in groups { found |= group ^ areas.lowest(group) }
  found
}

// Makes one group of any that share a neighborhood, even through others. The result is in the order
// of the groups' first neighborhoods.
pub fn merge(wishes: [Area]) -> List<Area> {
  claim every ward: Area { keeps_together(result, ward) == keeps_together(wishes, ward) }

  var merged = List<Area>()
  for wish in wishes {
    var joined = wish, others = List<Area>()
    for group in merged {
      if areas.overlap(group, wish) { joined |= group } else { others.push(group) }
    }

    merged = others + [joined]
  }

  merged.sorted_by(group => areas.lowest(group))
}
