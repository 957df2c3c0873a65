// The words and tables that the commands print.
import unicode
import ./alternatives
import ./areas { Area }
import ./atlas { Atlas }
import ./judge { ValidMap }
import ./measures { Measure }
import ./moves { Changes }
import ./pairs
import ./proposal { Proposal }
import ./rules { Fault }
import ./standing { Band, Standing }
import ./suburb { Name, Suburb }
import ./ward_search { Survey }

fn heading(suburb: Suburb) -> Text {
  limits = suburb.limits()
  neighborhoods = suburb.neighborhoods.size.with_noun("neighborhood")
  tolerance = suburb.tolerance.text().without_trailing_zeros()
  sizes = if limits.fewest <= limits.most {
    "A ward needs {limits.fewest.with_commas()} to {people(limits.most)}, to be"
  } else {
    "No whole number of people is"
  }

  kept = suburb.groups.map(group => "Kept together: {suburb.names(group).join(", ")}.\n")

  "{neighborhoods}, {people(suburb.total_population())}, {suburb.ward_count.with_noun("ward")}.\n"
    + "{sizes} within {tolerance}% of an equal share.\n"
    + kept.join("")
}

fn people(count: Int) -> Text { count.with_noun("person", "people") }

// Rounding never makes "rarely" read as "never", or "nearly always" as "always".
fn percent(part: Int, whole: Int) -> Text {
  require 0 <= part <= whole, whole > 0

  tenths = 1000.mul_div(part, whole, :half_up) else panic("a share is at most the whole")
  if tenths == 0 and part > 0 { return "<0.1%" }
  if tenths == 1000 and part < whole { return ">99.9%" }
  "{tenths / 10}.{tenths % 10}%"
}

pub fn count(suburb: Suburb, atlas: Atlas) -> Text {
  proved require atlas.suburb == suburb

  Survey { valid_wards, unplaced } = ward_search.survey(suburb)
  var text = """
    {heading(suburb)}
    Valid wards: {valid_wards.with_commas()}
    Wards that fit into a map: {atlas.wards.size.with_commas()}
    Maps: {atlas.map_count().with_commas()}

    """
  if unplaced != 0 {
    text.add("These are in no valid ward: {suburb.names(unplaced).join(", ")}.\n")
  }

  text
}

// There can be millions of wards, so each line is passed on as it's made.
pub fn list<E>(suburb: Suburb, atlas: Atlas, print: fn([u8]) fails E) {
  proved require atlas.suburb == suburb

  var maps_with = Map<Area, Int>()
  for index, maps in atlas.maps_per_ward() { maps_with[atlas.wards[index]] = maps }

  people_width = max(suburb.total_population().with_commas().size, "People".size)
  maps_width = max(atlas.map_count().with_commas().size, "Maps".size)
  print("{heading(suburb)}\n")
  print("{"People".pad_start(people_width)}  {"Maps".pad_start(maps_width)}  Neighborhoods\n")

  // Each name is quoted once, and not again for every ward that has it.
  names = suburb.names(suburb.everywhere())
  var listed = 0
  ward_search.each_valid_ward(suburb, ward => {
    population = suburb.population(ward).with_commas().pad_start(people_width)
    maps = (maps_with.get(ward) else 0).with_commas().pad_start(maps_width)
    print("{population}  {maps}  {areas.places(ward).map(place => names[place]).join(", ")}\n")
    listed += 1
  })

  print("\n{listed.with_noun("valid ward")}, {atlas.map_count().with_noun("map")}.\n")
}

pub fn pair_table(suburb: Suburb, atlas: Atlas) -> Text {
  proved require atlas.suburb == suburb

  total = atlas.map_count()
  if total == 0 {
    return "{heading(suburb)}\nThere are no valid maps, so no pairs to count.\n"
  }

  var rows: List<List<Text>> = [["Neighborhood", "With", "Maps", "Share"]]
  for pair in pairs.find(suburb, atlas) {
    (a, b) = (suburb.neighborhoods[pair.a], suburb.neighborhoods[pair.b])
    rows.push(["{a.name}", "{b.name}", pair.maps.with_commas(), percent(pair.maps, total)])
  }

  "{heading(suburb)}\nHow often each pair shares a ward, out of {total.with_noun("map")}:\n\n"
    + unicode.format_table(rows, [:left, :left, :right, :right])
}

pub fn map(suburb: Suburb, atlas: Atlas, number: Int, chosen: ValidMap) -> Text {
  proved require atlas.suburb == suburb

  names = List.filled_by(chosen.wards.size, index => Name("{index + 1}"))
  named_map(suburb, atlas, number, names, chosen)
}

fn named_map(suburb: Suburb, atlas: Atlas, number: Int, names: [Name], chosen: ValidMap) -> Text {
  var text = "Map {number.with_commas()} of {atlas.map_count().with_commas()}\n\n"
  text.add("{wards_text(suburb, names, chosen)}\n")
  for measure in Measure.all { text.add("{score_line(suburb, measure, chosen)}\n") }
  text
}

pub fn changes(
  suburb: Suburb,
  atlas: Atlas,
  proposed: Proposal,
  number: Int,
  chosen: ValidMap,
) -> Text {
  proved require atlas.suburb == suburb

  found = Changes.new(suburb, proposed.wards, chosen.wards)
  paired = judge.approve(suburb, found.wards) catch _ { panic("a map is valid in any order") }
  var text = named_map(suburb, atlas, number, proposed.names, paired)
  text.add("\nPeople moved: {found.people.with_commas()}\n")
  if found.moves.is_empty() { return text }

  var rows: List<List<Text>> = [["Neighborhood", "People", "From", "To"]]
  for move in found.moves {
    moved = suburb.neighborhoods[move.place]
    (from, to) = (proposed.names[move.from], proposed.names[move.to])
    rows.push(["{moved.name}", moved.population.with_commas(), "{from}", "{to}"])
  }

  "{text}\n{unicode.format_table(rows, [:left, :right])}"
}

pub fn refusal(suburb: Suburb, proposed: Proposal, faults: [Fault]) -> Text {
  var text = "The proposal isn't a valid map, so it has no ranking.\n"
  for fault in faults { text.add("- {proposed.reason(suburb, fault)}\n") }
  text
}

fn approval(atlas: Atlas, approved: ValidMap) -> Text {
  number = atlas.number_of(approved.wards) else panic("the search finds every valid map")
  "The proposal is valid. It's map {number.with_commas()} of {atlas.map_count().with_commas()}.\n"
}

pub fn better(suburb: Suburb, atlas: Atlas, approved: ValidMap) -> Text {
  proved require atlas.suburb == suburb

  var text = "{approval(atlas, approved)}\n"
  for measure in Measure.all { text.add("{score_line(suburb, measure, approved)}\n") }

  found = alternatives.better_than(suburb, atlas, approved.wards)
  total = atlas.map_count()
  share = percent(found.maps, total)
  text.add("\nBetter maps: {found.maps.with_commas()} of {total.with_commas()} ({share})\n")
  if found.rows.is_empty() { return text }

  var rows: List<List<Text>> = [
    ["Map", "People moved", Measure.boundary.title, Measure.communities.title],
  ]
  for choice in found.rows {
    rows.push([
      choice.number.with_commas(),
      choice.people.with_commas(),
      Measure.boundary.score_text(choice.boundary),
      Measure.communities.score_text(choice.split),
    ])
  }

  "{text}\n{unicode.format_table(rows, [:right, :right, :right, :right])}"
}

pub fn nearest(suburb: Suburb, atlas: Atlas, proposed: Proposal) -> Text {
  proved require atlas.suburb == suburb

  found =
    alternatives.nearest_to(suburb, atlas, proposed.wards) else return "There are no valid maps.\n"
  "The nearest valid map is map {found.number.with_commas()}, which moves {people(found.people)}.\n"
}

pub fn ranking(suburb: Suburb, atlas: Atlas, names: [Name], approved: ValidMap) -> Text {
  proved require atlas.suburb == suburb

  total = atlas.map_count()
  var text = "{approval(atlas, approved)}\n{wards_text(suburb, names, approved)}"
  for measure in Measure.all {
    text.add("\n{score_line(suburb, measure, approved)}\n")
    if measure is :communities and suburb.communities.is_empty() { continue }

    score = measure.score(suburb, approved.wards)
    standing = Standing.of_map(suburb, atlas, measure, approved.wards)
    text.add("{standing_text(measure, standing, total)}\n{chart(measure, standing.bands, score)}")
  }

  text
}

fn standing_text(measure: Measure, standing: Standing, total: Int) -> Text {
  var rows = List<List<Text>>()
  for (label, maps) in [
    (measure.better, standing.better),
    ("tied, including the proposal", standing.tied),
    (measure.worse, standing.worse),
  ] {
    rows.push(["", maps.with_commas(), percent(maps, total), label])
  }

  range = "{measure.score_text(standing.lowest)} to {measure.score_text(standing.highest)}"
  "Rank {standing.rank().with_commas()} of {total.with_noun("map")}:\n"
    + unicode.format_table(rows, [:left, :right, :right])
    + "The maps range from {range}. Map {standing.best_map.with_commas()} has the lowest.\n"
}

const longest_bar = 30

// Bars are rounded up, so that only a band with no maps has no bar.
fn chart(measure: Measure, bands: [Band], score: Int) -> Text {
  fullest = bands.map(band => band.maps).max() else panic("there's at least one map")
  rows = bands.map(band => {
    var label = measure.score_text(band.low)
    if band.high > band.low { label.add(" to {measure.score_text(band.high)}") }

    length =
      longest_bar.mul_div(band.maps, fullest, :ceiling) else panic("no band is above the fullest")
    var bar = "#".repeat(length)
    if band.low <= score <= band.high { bar.add(" <- the proposal") }

    row: List<Text> = ["", label, band.maps.with_commas(), bar]
    row
  })

  unicode.format_table(rows, [:left, :right, :right])
}

fn wards_text(suburb: Suburb, names: [Name], chosen: ValidMap) -> Text {
  var rows: List<List<Text>> = [["Ward", "People", "Neighborhoods"]]
  for index, ward in chosen.wards {
    population = suburb.population(ward).with_commas()
    rows.push(["{names[index]}", population, suburb.names(ward).join(", ")])
  }

  unicode.format_table(rows, [:left, :right])
}

fn score_line(suburb: Suburb, measure: Measure, chosen: ValidMap) -> Text {
  line = "{measure.title}: {measure.score_text(measure.score(suburb, chosen.wards))}"
  match measure {
    :boundary => line
    :communities => {
      split = suburb.communities.filter(each => measures.is_split(each.members, chosen.wards))
      names = if split.is_empty() { "" } else { " ({split.map(each => "{each.name}").join(", ")})" }
      "{line} of {suburb.communities.size.with_commas()}{names}"
    }
  }
}
