// Runs the real main on a simulated machine. The tests of each command are in commands/, and use
// the helpers here.
import csv
import unicode
import server/scenarios { CommandResult, run_command, start_command, write_file }
import ./areas
import ./commands/samples { boards_map, millbrook, mills, square }
import ./measures { Measure }
import ./model
import ./town

fn with_tool(scene: fn()) {
  scenarios.run(main, autostart: false, files: [("square", square)], scene)
}

// Each command gets a new machine, which has only these files.
pub fn run_tool(command: Str, files: [(Str, [u8])]) -> CommandResult {
  var outcome = CommandResult {}
  scenarios.run(main, autostart: false, files: files, () => outcome = run_command(command))
  outcome
}

pub fn run_count(suburb: Str) -> CommandResult { run_tool("count suburb", [("suburb", suburb)]) }

pub fn run_list(suburb: Str) -> CommandResult { run_tool("list suburb", [("suburb", suburb)]) }

pub fn run_pairs(suburb: Str) -> CommandResult { run_tool("pairs suburb", [("suburb", suburb)]) }

pub fn run_map(suburb: Str, number: Str) -> CommandResult {
  run_tool("map suburb {number}", [("suburb", suburb)])
}

pub fn run_rank(suburb: Str, proposed: Str) -> CommandResult {
  run_tool("rank suburb proposal", [("suburb", suburb), ("proposal", proposed)])
}

pub fn run_better(suburb: Str, proposed: Str) -> CommandResult {
  run_tool("better suburb proposal", [("suburb", suburb), ("proposal", proposed)])
}

pub fn run_changes(suburb: Str, proposed: Str, number: Str) -> CommandResult {
  run_tool("changes suburb proposal {number}", [("suburb", suburb), ("proposal", proposed)])
}

pub fn printed(text: Str) -> CommandResult { CommandResult { stdout: "{text}\n" } }

// `then` is the report that follows the reasons, if there is one.
pub fn refused(reasons: [Str], then: Str? = none) -> CommandResult {
  var stdout = "The proposal isn't a valid map, so it has no ranking.\n"
  for reason in reasons { stdout.add("- {reason}\n") }
  if then is some(report) { stdout.add("\n{report}\n") }
  CommandResult { exit_code: 1, stdout }
}

pub fn problem(message: Str) -> CommandResult {
  CommandResult { exit_code: 2, stderr: "wards: {message}\n" }
}

fn rank_proposal(text: Str) -> CommandResult {
  write_file("proposal", text)
  run_command("rank square proposal")
}

test "a comment doesn't hide the rows after it, in a file whose lines end in CR" with scenarios {
  with_tool(() => {
    report = rank_proposal("# The board's map\rward,X,Ash,Birch\rward,Y,Cedar,Dale\r")
    expect report.stdout.starts_with("The proposal is valid. It's map 2 of 2.\n")

    write_file("added", "{square}\n# Added later\rcommunity,South,Cedar,Dale\r")
    expect run_command("map added 1").stdout.ends_with("split: 2 of 2 (North, South)\n")
  })
}

test "a comment's cell may have line breaks, as a spreadsheet saves them" with scenarios {
  with_tool(() => {
    comment = each("\"# The square\nfrom the census\",,", "# Source,\"The census,\nas revised\",")

    write_file("noted", "{comment}\n{square}")
    expect run_command("count noted") == run_command("count square")
  })
}

// It could be one comment from a spreadsheet, or two typed ones with a real border between them.
test "a row that may be inside a comment is neither counted nor dropped" with scenarios {
  with_tool(() => {
    write_file("noted", "# Dropped,\"\nborder,Birch,Cedar,1\n# in the survey\"\n{square}")
    expect run_command("count noted")
      == problem("noted, line 1: this comment's quote ends on line 3, with a row in between")
  })
}

const mills_heading = """
  4 neighborhoods, 400 people, 2 wards.
  A ward needs 180 to 220 people, to be within 10% of an equal share.
  """

test "list and pairs quote a name that has a comma" with scenarios {
  with_tool(() => {
    write_file("mills", mills)
    expect run_command("list mills") == printed("""
      {mills_heading}

      People  Maps  Neighborhoods
         200     1  East, Park
         200     1  East, Mill
         200     1  Mill, "Mill, East"
         200     1  "Mill, East", Park

      4 valid wards, 2 maps.
      """)
    expect run_command("pairs mills") == printed("""
      {mills_heading}

      How often each pair shares a ward, out of 2 maps:

      Neighborhood  With          Maps  Share
      East          Mill             1  50.0%
      East          Park             1  50.0%
      Mill          "Mill, East"     1  50.0%
      "Mill, East"  Park             1  50.0%
      East          "Mill, East"     0   0.0%
      Mill          Park             0   0.0%
      """)
  })
}

test "map quotes neighborhoods and communities, and doubles the quotes in a name" with scenarios {
  with_tool(() => {
    flats = `"The ""Flats"""`
    write_file(
      "flats",
      """
        wards,2
        tolerance,10%
        neighborhood,Ash,100
        neighborhood,O'Hare (North),100
        neighborhood,{flats},100
        neighborhood,"Zion, Upper",100
        border,Ash,O'Hare (North),1
        border,O'Hare (North),{flats},2
        border,{flats},"Zion, Upper",1
        community,"Church, School",O'Hare (North),{flats}
        community,Riverside,Ash,"Zion, Upper"
        """,
    )
    expect run_command("map flats 1") == printed("""
      Map 1 of 1

      Ward  People  Neighborhoods
      1        200  Ash, O'Hare (North)
      2        200  {flats}, "Zion, Upper"

      Boundary length: 2
      Communities split: 2 of 2 ("Church, School", Riverside)
      """)
  })
}

test "a refusal quotes wards and neighborhoods" with scenarios {
  with_tool(() => {
    write_file("square", mills)
    expect rank_proposal("""
      ward,"One, North",East,"Mill, East"
      ward,Two,"Mill, East",Park
      """)
      == refused([
        "Mill isn't in any ward.",
        `"Mill, East" is in more than one ward: "One, North", Two.`,
        `Ward "One, North" isn't connected. Its pieces are (East) and ("Mill, East"). `
          + `East and "Mill, East" only touch at a corner.`,
      ])
  })
}

test "a ranking quotes wards and neighborhoods" with scenarios {
  with_tool(() => {
    write_file("square", mills)
    expect rank_proposal("""
      ward,"One, North",Park,"Mill, East"
      ward,Two,Mill,East
      """)
      == printed("""
        The proposal is valid. It's map 2 of 2.

        Ward          People  Neighborhoods
        "One, North"     200  "Mill, East", Park
        Two              200  East, Mill

        Boundary length: 2
        Rank 1 of 2 maps:
          0   0.0%  shorter
          1  50.0%  tied, including the proposal
          1  50.0%  longer
        The maps range from 2 to 4. Map 2 has the lowest.

          2  1  ############################## <- the proposal
          3  0
          4  1  ##############################

        Communities split: 0 of 0
        """)
  })
}

test "a joined file's comment is read as a comment, though a byte-order mark starts it"
    with scenarios {
  with_tool(() => {
    wishes = "# The board said,\"keep these\ntogether,Ashgrove,Elmstead\n# in one ward\"\n"
    write_file("joined", "{millbrook}\u{feff}{wishes}")
    write_file("proposal", boards_map)
    expect run_command("rank joined proposal")
      == problem("joined, line 52: this comment's quote ends on line 54, with a row in between")

    write_file("joined", "{millbrook}\u{feff}# The \"school\" wish\ntogether,Ironworks,Juniper\n")
    expect run_command("count joined") == printed("""
      12 neighborhoods, 13,050 people, 3 wards.
      A ward needs 3,915 to 4,785 people, to be within 10% of an equal share.
      Kept together: Ironworks, Juniper.

      Valid wards: 41
      Wards that fit into a map: 23
      Maps: 13
      """)
  })
}

test "a together row with one name is a mistake, with its line" with scenarios {
  with_tool(() => {
    write_file(
      "suburb",
      """
        wards,2
        tolerance,10%
        neighborhood,Abbey,1000
        neighborhood,Brook,1000
        border,Abbey,Brook,1
        together,Abbey
        """,
    )
    expect run_command("count suburb")
      == problem("suburb, line 6: a together row needs at least two neighborhoods")
  })
}

// Millbrook with these rows in place of its communities. The first is on line 48.
fn millbrook_with_communities(rows: Str) -> Text { millbrook.cut_text("community,").0 + rows }

test "a community that's written with no name is a mistake, with its line" with scenarios {
  with_tool(() => {
    write_file("suburb", millbrook_with_communities("community,Ironworks,Juniper"))
    expect run_command("count suburb") == problem(
      `suburb, line 48: a community's name comes first, and one named "Ironworks" must also list `
        + "that neighborhood"
    )
  })
}

test "a ward may have any neighborhood's name, and a community that of one it lists"
    with scenarios {
  communities = "community,IRONWORKS,Juniper,Ironworks\ncommunity,Marina,Harbor"
  with_tool(() => {
    write_file("suburb", millbrook_with_communities(communities))
    write_file("proposal", boards_map.replace("North", "Harbor"))
    report = run_command("rank suburb proposal").stdout
    expect report.contains("Harbor    4,200  Ashgrove, Beacon Hill, Cedar Park, Dunmore\n")
    expect report.contains("""
      Communities split: 0 of 2
      Rank 1 of 17 maps:
         0   0.0%  fewer
        13  76.5%  tied, including the proposal
         4  23.5%  more
      """)
  })
}

// What a name might be made of.
table Part | text: Str {
  word     | "Mill"
  accent   | "é"
  space    | " "
  comma    | ","
  quote    | "\""
  bracket  | ")"
}

data DrawnName { start: List<Part>, end: List<Part> }

// The number in the middle of each name keeps it from being empty, or the same as another.
fn names_from(drawn: [DrawnName]) -> List<Text> {
  List.filled_by(drawn.size, index => {
    (start, end) = (drawn[index].start, drawn[index].end)
    name = "{start.map(part => part.text).join("")}{index}{end.map(part => part.text).join("")}"
    "{name.trim()}"
  })
}

// The ticket's rule for showing a name is also CSV's rule for saving a cell.
fn as_cell(name: Text) -> Text {
  var row = ""
  csv.add_exact_row(edit row, [name], ',', line_ending: :lf)
  row.trim_suffix("\n")
}

// Any area is a valid ward here, and the bits of its population say which neighborhoods it has.
test "a ward's list reads back as exactly its neighborhoods, whatever their names are" (
  drawn: [DrawnName; 4],
) with scenarios {
  names = names_from(drawn)
  var text = "wards,2\ntolerance,100%\n"
  for place, name in names {
    text.add("neighborhood,{as_cell(name)},{1 << place}\n")
    for other in names[..place] { text.add("border,{as_cell(name)},{as_cell(other)},1\n") }
  }

  with_tool(() => {
    write_file("named", text)
    lines = run_command("list named").stdout.lines().map(line => "{line}")
    expect lines.last() == "15 valid wards, 7 maps."
    for line in lines[4..lines.size - 2] {
      ward = line[..6].trim().to_int() else panic("a line starts with a population")
      list = csv.repair(line[14..], ',', csv.Leniency { trim_around_quotes: true })
      expect csv.rows(list, ',')[0].map(cell => "{cell.trim()}").sorted()
        == areas.places(u32(ward)).map(place => names[place]).sorted()
    }
  })
}

fn words_of(text: Str) -> List<List<Text>> {
  text.lines().map(line => line.words().map(word => "{word}"))
}

// The square's neighborhoods in order, its community, and two wards.
const plain_names: List<Text> = ["Ash", "Birch", "Cedar", "Dale", "North", "Upper", "Lower"]

fn renamed(text: Str, names: [Text]) -> Text {
  var changed = "{text}"
  for index, name in names { changed = changed.replace(plain_names[index], as_cell(name)) }
  changed
}

// The new names are in the same order as the old, so only the widths of columns may change. Between
// them, the last two proposals get every reason for a refusal.
test "every report shows each name by the same rule, and is otherwise the same" (
  drawn: [DrawnName; 7],
) with scenarios {
  var names = names_from(drawn)
  names[..4].sort_by(name => unicode.name_key(name))
  with_tool(() => {
    write_file("named", renamed(square, names))
    for command in ["count FILE", "list FILE", "pairs FILE", "map FILE 1", "map FILE 2"] {
      expect words_of(run_command(command.replace("FILE", "named")).stdout)
        == words_of(renamed(run_command(command.replace("FILE", "square")).stdout, names))
    }

    for proposed in [
      "ward,Upper,Ash,Cedar\nward,Lower,Birch,Dale",
      "ward,Upper,Ash,Dale\nward,Lower,Ash",
      "ward,Upper",
    ] {
      write_file("named_proposal", renamed(proposed, names))
      expect words_of(run_command("rank named named_proposal").stdout)
        == words_of(renamed(rank_proposal(proposed).stdout, names))
      expect words_of(run_command("better named named_proposal").stdout)
        == words_of(renamed(run_command("better square proposal").stdout, names))
      expect words_of(run_command("changes named named_proposal 2").stdout)
        == words_of(renamed(run_command("changes square proposal 2").stdout, names))
    }
  })
}

test "a mistake in a file gives a name as it is, in one pair of quotes" with scenarios {
  with_tool(() => {
    expect rank_proposal(`ward,X,"The ""Flats"", East"`)
      == problem(`proposal, line 1: the suburb has no neighborhood named "The "Flats", East"`)
    expect rank_proposal("ward,\"One, North\",Ash\nward,\"One, North\",Birch")
      == problem(`proposal, line 2: there's already a ward named "One, North"`)
  })
}

test "a proposal that can't be read is a mistake in its file" with scenarios {
  with_tool(() => {
    expect rank_proposal("ward,X,Ash,Elm")
      == problem(`proposal, line 1: the suburb has no neighborhood named "Elm"`)
    expect rank_proposal("ward,X,Ash\nward,x,Birch")
      == problem(`proposal, line 2: there's already a ward named "x"`)
    expect rank_proposal(square) == problem("proposal, line 1: expected ward,NAME,NEIGHBORHOOD,...")
  })
}

test "a file that can't be used is named, with the line if there is one" with scenarios {
  with_tool(() => {
    write_file("typo", square.replace("border,Cedar", "border,Ceder"))
    write_file("empty", "")
    expect run_command("list typo")
      == problem(`typo, line 8: the suburb has no neighborhood named "Ceder"`)
    expect run_command("list empty") == problem("empty: there's no neighborhood row")
    expect run_command("list missing") == problem("missing: no such file or folder")
  })
}

// Three neighborhoods in a line. The first border is on line 6.
fn census(birch: Str, cedar: Str, length: Str) -> Text {
  """
    wards,2
    tolerance,0%
    neighborhood,Ash,"1,180"
    neighborhood,Birch,{birch}
    neighborhood,Cedar,{cedar}
    border,Ash,Birch,{length}
    border,Birch,Cedar,1
    """
}

test "one file may have populations with separators and without" with scenarios {
  with_tool(() => {
    write_file("census", census(birch: "998820", cedar: `"1,000,000"`, length: "1"))
    expect run_command("map census 1") == printed("""
      Map 1 of 1

      Ward     People  Neighborhoods
      1     1,000,000  Ash, Birch
      2     1,000,000  Cedar

      Boundary length: 1
      Communities split: 0 of 0
      """)
  })
}

test "a misplaced comma in a population, or any in a length, is a mistake" with scenarios {
  with_tool(() => {
    write_file("census", census(birch: `"1,18"`, cedar: "1298", length: "1"))
    expect run_command("count census")
      == problem("census, line 4: a population must be a whole number from 0 to 1000000000")

    write_file("census", census(birch: "820", cedar: `"2,000"`, length: `"1,180"`))
    expect run_command("count census")
      == problem("census, line 6: a length must be from 0 to 1000000000, with at most 3 decimals")
  })
}

test "a reader that goes away ends the tool with 141" with scenarios {
  with_tool(() => {
    process = start_command("list square")
    process.close_output()
    expect process.wait_for_exit(1m) == 141
  })
}

// Returns the cells of each line of a report's tables, with no commas in the numbers.
fn cells_of(report: CommandResult) -> List<List<Text>> {
  report.stdout.lines().map(line => line.words().map(word => word.replace(",", "")))
}

test "what's printed for 25 uneven neighborhoods is the plain version's" with scenarios {
  suburb = town.random_town(2, 25)
  (wards, maps) = (town.valid_wards(suburb), town.valid_maps(suburb))
  with_tool(() => {
    write_file("town", town.rows(suburb).join("\n"))
    expect run_command("count town").stdout.ends_with("""
      Valid wards: {wards.size.with_commas()}
      Wards that fit into a map: {Set.of(maps.flat_map(map => map)).size.with_commas()}
      Maps: {maps.size.with_commas()}

      """)

    listed = cells_of(run_command("list town"))
    expect listed[4..listed.size - 2].sorted()
      == wards
        .map(ward => {
          figures: List<Text> = [
            "{model.population(suburb, ward)}",
            "{maps.count(map => map.has(ward))}",
          ]
          figures + town.names_in(suburb, ward)
        })
        .sorted()

    paired =
      Set.of(cells_of(run_command("pairs town")).map(cells => cells.first_items(3).join(" ")))
    for b, second in suburb.neighborhoods {
      for a, first in suburb.neighborhoods[..b] {
        together = maps.count(map => model.are_together(map, a, b))
        expect paired.has("{first.name} {second.name} {together}")
      }
    }

    proposed = maps[maps.size / 2]
    rows = proposed.map(ward => "ward,W{ward},{town.names_in(suburb, ward).join(",")}")
    write_file("proposal", rows.join("\n"))
    ranked = cells_of(run_command("rank town proposal")).filter(cells => cells.first() == "Rank")
    expect ranked.size == 2
    for index, measure in Measure.all {
      score = model.score(suburb, proposed, measure)
      better = maps.count(map => model.score(suburb, map, measure) < score)
      expect ranked[index].join(" ") == "Rank {better + 1} of {maps.size} maps:"
    }
  })
}

// slow/largest_counts.sh reaches the real limit.
test "a count that's too large is reported" {
  expect find_maps(model.grid(5, 5, 5, 0), max_maps: 4005) fails Problem {
    message: "there are more than 4,005 maps",
  }
}
