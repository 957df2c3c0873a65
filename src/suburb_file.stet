// Reads the file that describes a suburb. README.md has its format.
import unicode
import ./areas { Area, Place, max_places }
import ./groups
import ./numbers
import ./rows { Mistake, Row }
import ./suburb {
  Border, Community, Distance, Length, Name, Neighborhood, Percent, Population, Suburb, Tolerance,
  WardCount,
}

type Kind = wards | tolerance | neighborhood | border | community | together

// Neighborhoods are sorted by name, so that the order of the rows doesn't affect any map's number.
pub fn read(text: Str) -> Suburb {
  all = rows.read(text)
  if all.first_where(row => Kind.from_name(row.kind) is none) is some(row) {
    fail row.mistake(
      "a row starts with wards, tolerance, neighborhood, border, community or together"
    )
  }

  neighborhoods = read_neighborhoods(rows_of(all, :neighborhood))
  Suburb {
    neighborhoods,
    borders: read_borders(rows_of(all, :border), neighborhoods),
    communities: read_communities(rows_of(all, :community), neighborhoods),
    ward_count: read_ward_count(only_row(all, :wards)),
    tolerance: read_tolerance(only_row(all, :tolerance)),
    groups: read_together(rows_of(all, :together), neighborhoods),
  }
}

// Reads a community's or a ward's row, which has a name and then neighborhoods. `taken` has the
// keys of the names that earlier rows used.
pub fn read_named_area(
  row: Row,
  neighborhoods: [Neighborhood],
  edit taken: Set<Text>,
) -> (Name, Area) {
  name = row.cells.first() else fail row.mistake("expected {row.kind},NAME,NEIGHBORHOOD,...")
  take_name(row, name, edit taken)
  (Name(name), read_members(row, row.cells[1..], neighborhoods))
}

fn read_members(row: Row, cells: [Text], neighborhoods: [Neighborhood]) -> Area {
  var members: Area = 0
  for cell in cells {
    place = find_place(row, cell, neighborhoods)
    if areas.has(members, place) { fail row.mistake("\"{cell}\" is listed twice") }
    members |= areas.only(place)
  }

  members
}

fn rows_of(all: [Row], kind: Kind) -> List<Row> { all.filter(row => row.kind == kind.name) }

fn only_row(all: [Row], kind: Kind) -> Row {
  found = rows_of(all, kind)
  if found.get(1) is some(second) { fail second.mistake("there's already a {kind.name} row") }
  found.first() else fail Mistake { line: none, message: "there's no {kind.name} row" }
}

fn take_name(row: Row, name: Str, edit taken: Set<Text>) {
  if name.is_empty() { fail row.mistake("a {row.kind} needs a name") }
  if name.char_list().any(char => char.is_unsafe_to_print()) {
    fail row.mistake("a name can't have a tab or another control character")
  }

  if not taken.add(unicode.name_key(name)) {
    fail row.mistake("there's already a {row.kind} named \"{name}\"")
  }
}

fn place_named(name: Str, neighborhoods: [Neighborhood]) -> Place? {
  key = unicode.name_key(name)
  try neighborhoods.find_where(each => unicode.name_key(Str(each.name)) == key)
}

fn find_place(row: Row, name: Str, neighborhoods: [Neighborhood]) -> Place {
  place_named(name, neighborhoods)
    else fail row.mistake("the suburb has no neighborhood named \"{name}\"")
}

fn read_ward_count(row: Row) -> WardCount {
  [cell] = row.cells else fail row.mistake("expected wards,NUMBER")
  if cell.to_int() is some(number) and WardCount.of(number) is some(count) { return count }
  fail row.mistake("the number of wards must be from 1 to {max_places}")
}

// The sign is required, since 0.05 could mean either 5% or 0.05%.
fn read_tolerance(row: Row) -> Tolerance {
  [cell] = row.cells else fail row.mistake("expected tolerance,PERCENT")
  parse_tolerance(cell)
    else fail row.mistake("the tolerance must be from 0% to 10000%, written like 5% or 7.25%")
}

fn parse_tolerance(cell: Str) -> Tolerance? {
  digits = try cell.strip_suffix("%")
  Tolerance.of(try Percent.read(digits.trim()))
}

fn read_neighborhoods(found: [Row]) -> List<Neighborhood> {
  if found.is_empty() {
    fail Mistake { line: none, message: "there's no neighborhood row" }
  }

  if found.get(max_places) is some(extra) {
    fail extra.mistake("a suburb can have at most {max_places} neighborhoods")
  }

  var neighborhoods = List<Neighborhood>(), taken = Set<Text>()
  for row in found {
    [name, cell] = row.cells else fail row.mistake("expected neighborhood,NAME,POPULATION")
    take_name(row, name, edit taken)
    population = parse_population(cell)
      else fail row.mistake("a population must be a whole number from 0 to 1000000000")
    neighborhoods.push(Neighborhood { name: Name(name), population })
  }

  neighborhoods.sorted_by(each => unicode.name_key(Str(each.name)))
}

fn parse_population(cell: Str) -> Population? {
  claim every people: Population {
    if cell == "{people}" or cell == people.with_commas() { result == people }
  }

  claim if cell.has(',') and result is some(people) { cell == people.with_commas() }

  Population.of(try numbers.parse(cell))
}

fn read_borders(found: [Row], neighborhoods: [Neighborhood]) -> List<Border> {
  var borders = List<Border>(), taken = Set<Area>()
  for row in found {
    [a, b, cell] = row.cells else fail row.mistake("expected border,NAME,NAME,LENGTH")
    border = Border {
      a: find_place(row, a, neighborhoods),
      b: find_place(row, b, neighborhoods),
      length: parse_length(cell)
        else fail row.mistake("a length must be from 0 to 1000000000, with at most 3 decimals"),
    }

    if border.a == border.b { fail row.mistake("\"{a}\" can't border itself") }
    if not taken.add(border.ends()) {
      fail row.mistake("there's already a border between \"{a}\" and \"{b}\"")
    }

    borders.push(border)
  }

  borders
}

fn parse_length(cell: Str) -> Length? { Length.of(try Distance.read(cell)) }

fn read_communities(found: [Row], neighborhoods: [Neighborhood]) -> List<Community> {
  var communities = List<Community>(), taken = Set<Text>()
  for row in found {
    (name, members) = read_named_area(row, neighborhoods, edit taken)

    // Otherwise a row with no name, like a together row, would lose its first neighborhood.
    if place_named(Str(name), neighborhoods) is some(place) and not areas.has(members, place) {
      fail row.mistake(
        "a community's name comes first, "
          + "and one named \"{Str(name)}\" must also list that neighborhood"
      )
    }

    if members == 0 {
      fail row.mistake("a community needs at least one neighborhood")
    }

    communities.push(Community { name, members })
  }

  communities
}

fn read_together(found: [Row], neighborhoods: [Neighborhood]) -> List<Area> {
  var row_members = List<Area>()
  for row in found {
    if row.cells.size < 2 {
      fail row.mistake("a together row needs at least two neighborhoods")
    }

    row_members.push(read_members(row, row.cells, neighborhoods))
  }

  groups.merge(row_members)
}
