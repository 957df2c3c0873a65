// How the reports show names that have commas or quotes.
import csv
import unicode
import server/scenarios { CommandResult }
import ../areas
import ../main {
  printed, refused, run_better, run_changes, run_count, run_list, run_map, run_pairs, run_rank,
}
import ./samples { mills, square }

const mills_heading = """
  4 neighborhoods, 400 people, 2 wards.
  A ward needs 180 to 220 people, to be within 10% of an equal share.
  """

test "list and pairs quote a name that has a comma" with scenarios {
  expect run_list(mills) == printed("""
    {mills_heading}

    People  Maps  Neighborhoods
       200     1  East, Park
       200     1  East, Mill
       200     1  Mill, "Mill, East"
       200     1  "Mill, East", Park

    4 valid wards, 2 maps.
    """)
  expect run_pairs(mills) == printed("""
    {mills_heading}

    How often each pair shares a ward, out of 2 maps:

    Neighborhood  With          Maps  Share
    East          Mill             1  50.0%
    East          Park             1  50.0%
    Mill          "Mill, East"     1  50.0%
    "Mill, East"  Park             1  50.0%
    East          "Mill, East"     0   0.0%
    Mill          Park             0   0.0%
    """)
}

test "map quotes neighborhoods and communities, and doubles the quotes in a name" with scenarios {
  flats = `"The ""Flats"""`
  suburb = """
    wards,2
    tolerance,10%
    neighborhood,Ash,100
    neighborhood,O'Hare (North),100
    neighborhood,{flats},100
    neighborhood,"Zion, Upper",100
    border,Ash,O'Hare (North),1
    border,O'Hare (North),{flats},2
    border,{flats},"Zion, Upper",1
    community,"Church, School",O'Hare (North),{flats}
    community,Riverside,Ash,"Zion, Upper"
    """
  expect run_map(suburb, "1") == printed("""
    Map 1 of 1

    Ward  People  Neighborhoods
    1        200  Ash, O'Hare (North)
    2        200  {flats}, "Zion, Upper"

    Boundary length: 2
    Communities split: 2 of 2 ("Church, School", Riverside)
    """)
}

test "a refusal quotes wards and neighborhoods" with scenarios {
  expect run_rank(mills, """
    ward,"One, North",East,"Mill, East"
    ward,Two,"Mill, East",Park
    """)
    == refused([
      "Mill isn't in any ward.",
      `"Mill, East" is in more than one ward: "One, North", Two.`,
      `Ward "One, North" isn't connected. Its pieces are (East) and ("Mill, East"). `
        + `East and "Mill, East" only touch at a corner.`,
    ])
}

test "a ranking quotes wards and neighborhoods" with scenarios {
  expect run_rank(mills, """
    ward,"One, North",Park,"Mill, East"
    ward,Two,Mill,East
    """)
    == printed("""
      The proposal is valid. It's map 2 of 2.

      Ward          People  Neighborhoods
      "One, North"     200  "Mill, East", Park
      Two              200  East, Mill

      Boundary length: 2
      Rank 1 of 2 maps:
        0   0.0%  shorter
        1  50.0%  tied, including the proposal
        1  50.0%  longer
      The maps range from 2 to 4. Map 2 has the lowest.

        2  1  ############################## <- the proposal
        3  0
        4  1  ##############################

      Communities split: 0 of 0
      """)
}

// What a name might be made of.
table Part | text: Str {
  word     | "Mill"
  accent   | "é"
  space    | " "
  comma    | ","
  quote    | "\""
  bracket  | ")"
}

data DrawnName { start: List<Part>, end: List<Part> }

// The number in the middle of each name keeps it from being empty, or the same as another.
fn names_from(drawn: [DrawnName]) -> List<Text> {
  List.filled_by(drawn.size, index => {
    (start, end) = (drawn[index].start, drawn[index].end)
    name = "{start.map(part => part.text).join("")}{index}{end.map(part => part.text).join("")}"
    "{name.trim()}"
  })
}

// A report quotes a name just as CSV quotes a cell, so this writes both the files and what to
// expect.
fn as_cell(name: Text) -> Text {
  var row = ""
  csv.add_exact_row(edit row, [name], ',', line_ending: :lf)
  row.trim_suffix("\n")
}

// Any area is a valid ward here, and the bits of its population say which neighborhoods it has.
test "a ward's list reads back as exactly its neighborhoods, whatever their names are" (
  drawn: [DrawnName; 4],
) with scenarios {
  names = names_from(drawn)
  var text = "wards,2\ntolerance,100%\n"
  for place, name in names {
    text.add("neighborhood,{as_cell(name)},{1 << place}\n")
    for other in names[..place] { text.add("border,{as_cell(name)},{as_cell(other)},1\n") }
  }

  lines = run_list(text).stdout.lines().map(line => "{line}")
  expect lines.last() == "15 valid wards, 7 maps."
  for line in lines[4..lines.size - 2] {
    ward = line[..6].trim().to_int() else panic("a line starts with a population")
    list = csv.repair(line[14..], ',', csv.Leniency { trim_around_quotes: true })
    expect csv.rows(list, ',')[0].map(cell => "{cell.trim()}").sorted()
      == areas.places(u32(ward)).map(place => names[place]).sorted()
  }
}

fn words_of(text: Str) -> List<List<Text>> {
  text.lines().map(line => line.words().map(word => "{word}"))
}

// The square's neighborhoods in order, its community, and two wards.
const plain_names: List<Text> = ["Ash", "Birch", "Cedar", "Dale", "North", "Upper", "Lower"]

fn renamed(text: Str, names: [Text]) -> Text {
  var changed = "{text}"
  for index, name in names { changed = changed.replace(plain_names[index], as_cell(name)) }
  changed
}

fn reports_on_suburb(suburb: Str) -> List<CommandResult> {
  [
    run_count(suburb),
    run_list(suburb),
    run_pairs(suburb),
    run_map(suburb, "1"),
    run_map(suburb, "2"),
  ]
}

fn reports_on_proposal(suburb: Str, proposed: Str) -> List<CommandResult> {
  [run_rank(suburb, proposed), run_better(suburb, proposed), run_changes(suburb, proposed, "2")]
}

// The new names are in the same order as the old, so only the widths of columns may change. Between
// them, the last two proposals get every reason for a refusal.
test "every report shows each name by the same rule, and is otherwise the same" (
  drawn: [DrawnName; 7],
) with scenarios {
  var names = names_from(drawn)
  names[..4].sort_by(name => unicode.name_key(name))
  suburb = renamed(square, names)
  var plain = reports_on_suburb(square), named = reports_on_suburb(suburb)
  for proposed in [
    "ward,Upper,Ash,Cedar\nward,Lower,Birch,Dale",
    "ward,Upper,Ash,Dale\nward,Lower,Ash",
    "ward,Upper",
  ] {
    plain += reports_on_proposal(square, proposed)
    named += reports_on_proposal(suburb, renamed(proposed, names))
  }

  for index, report in named {
    expect words_of(report.stdout) == words_of(renamed(plain[index].stdout, names))
  }
}
