// The words and tables that the commands print.
import unicode
import ./atlas { Atlas }
import ./measures { Measure }
import ./rules { ValidMap }
import ./suburb { Suburb }
import ./terrain

fn heading(suburb: Suburb) -> Text {
  limits = suburb.limits()
  neighborhoods = suburb.neighborhoods.size.with_noun("neighborhood")
  tolerance = suburb.tolerance.text().without_trailing_zeros()
  sizes = if limits.fewest <= limits.most {
    "A ward needs {limits.fewest.with_commas()} to {people(limits.most)}, to be"
  } else {
    "No whole number of people is"
  }

  "{neighborhoods}, {people(suburb.total_population())}, {suburb.ward_count.with_noun("ward")}.\n"
    + "{sizes} within {tolerance}% of an equal share.\n"
}

fn people(count: Int) -> Text { count.with_noun("person", "people") }

pub fn count(suburb: Suburb, atlas: Atlas) -> Text {
  var valid = 0
  terrain.each_valid_ward(suburb, _ => valid += 1)
  """
    {heading(suburb)}
    Valid wards: {valid.with_commas()}
    Wards that fit into a map: {atlas.wards.size.with_commas()}
    Maps: {atlas.map_count().with_commas()}

    """
}

// There can be millions of wards, so each line is passed on as it's made.
pub fn list<E>(suburb: Suburb, print: fn([u8]) fails E) {
  width = max(suburb.total_population().with_commas().size, "People".size)
  print("{heading(suburb)}\n{"People".pad_start(width)}  Neighborhoods\n")

  var listed = 0
  terrain.each_valid_ward(suburb, ward => {
    population = suburb.population(ward).with_commas().pad_start(width)
    print("{population}  {suburb.names(ward).join(", ")}\n")
    listed += 1
  })

  print("\n{listed.with_noun("valid ward")}.\n")
}

pub fn map(suburb: Suburb, atlas: Atlas, number: Int, chosen: ValidMap) -> Text {
  names = List.filled_by(chosen.wards.size, index => "{index + 1}")
  var text = "Map {number.with_commas()} of {atlas.map_count().with_commas()}\n\n"
  text.add("{ward_table(suburb, names, chosen)}\n")
  for measure in Measure.all { text.add("{score_line(suburb, measure, chosen)}\n") }
  text
}

fn ward_table(suburb: Suburb, names: [Text], chosen: ValidMap) -> Text {
  var rows: List<List<Text>> = [["Ward", "People", "Neighborhoods"]]
  for index, ward in chosen.wards {
    rows.push([names[index], suburb.population(ward).with_commas(), suburb.names(ward).join(", ")])
  }

  unicode.format_table(rows, [:left, :right])
}

fn score_line(suburb: Suburb, measure: Measure, chosen: ValidMap) -> Text {
  line = "{measure.title}: {measure.score_text(measure.score(suburb, chosen.wards))}"
  match measure {
    :boundary => line
    :communities => {
      split = suburb.communities.filter(each => measures.is_split(each.members, chosen.wards))
      names = if split.is_empty() { "" } else { " ({split.map(each => each.name).join(", ")})" }
      "{line} of {suburb.communities.size.with_commas()}{names}"
    }
  }
}
