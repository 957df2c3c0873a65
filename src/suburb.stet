// What the clerk supplies, and the population limits that follow from it.
import ./areas { Area, Place, max_places }

// These ranges are far beyond any suburb's, and keep all of the arithmetic exact.
pub type Population = Int where 0 <= it <= 1_000_000_000
pub type Distance = Decimal(3)
pub type Length = Distance where 0 <= it <= 1_000_000_000
pub type Percent = Decimal(2)
pub type Tolerance = Percent where 0 <= it <= 10_000
pub type WardCount = Int where 1 <= it <= max_places

// The name of a neighborhood, a community or a ward. `"{name}"` is how a report shows it, and
// `Str(name)` is the name itself, for matching and sorting.
pub type Name = distinct Text

// Reports put commas between names, so a name that has its own is quoted, and so is one that could
// pass for a quoted name.
pub Name is Shown {
  fn text(self) -> Text {
    name = Str(self)
    if name.has(',') or name.has('"') { "\"{name.replace("\"", "\"\"")}\"" } else { name }
  }
}

pub data Neighborhood { name: Name, population: Population }

// A border of length 0 is a corner.
pub data Border { a: Place, b: Place, length: Length }

pub data Community { name: Name, members: Area } where members != 0

pub data Suburb {
  neighborhoods: List<Neighborhood>,
  borders: List<Border>,
  communities: List<Community>,
  ward_count: WardCount,
  tolerance: Tolerance,
  groups: List<Area> = [],  // The neighborhoods that are kept together.
}
  where neighborhoods.size <= max_places
    and every group in groups { areas.is_within(group, areas.first(neighborhoods.size)) }

// The fewest and the most people that a ward may have. If no whole number is within the tolerance,
// `fewest` is above `most`.
pub data Limits { fewest: Int, most: Int }

pub fn Border.ends(self) -> Area { areas.only(@a) | areas.only(@b) }

pub fn Border.is_corner(self) -> Bool { @length == 0 }

pub fn Suburb.everywhere(self) -> Area {
  claim every place: Place { areas.has(result, place) == (place < @neighborhoods.size) }

  areas.first(@neighborhoods.size)
}

pub spec fn Suburb.residents(self, area: Area) -> Int {
  range_list(0, @neighborhoods.size).sum(place => {
    if 0 <= place < @neighborhoods.size and areas.has(area, place) {
      @neighborhoods[place].population
    } else {
      0
    }
  })
}

pub fn Suburb.population(self, area: Area) -> Int {
  claim result == @residents(area)

  var people = 0
  for place, neighborhood in @neighborhoods {
    if areas.has(area, place) { people += neighborhood.population }
  }

  people
}

pub fn Suburb.total_population(self) -> Int { @neighborhoods.sum(each => each.population) }

// A ward may differ from an equal share by the tolerance's part of that share. Both sides are
// multiplied by the number of wards, and by 10,000 for hundredths of a percent, so nothing rounds.
pub spec fn Suburb.is_within_tolerance(self, people: Int) -> Bool {
  total = @neighborhoods.sum(each => each.population)
  gap = (people * @ward_count - total) * 10_000
  -total * @tolerance.units <= gap <= total * @tolerance.units
}

pub fn Suburb.limits(self) -> Limits {
  claim every people: Size {
    (result.fewest <= people <= result.most) == @is_within_tolerance(people)
  }

  total = @total_population()
  divisor = @ward_count * 10_000
  Limits {
    fewest: max((total * (10_000 - @tolerance.units)).ceil_div(divisor), 0),
    most: (total * (10_000 + @tolerance.units)).floor_div(divisor),
  }
}

// Returns the names as a report shows them.
pub fn Suburb.names(self, area: Area) -> List<Text> {
  areas.places(area).map(place => "{@neighborhoods[place].name}")
}
