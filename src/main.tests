// Runs the real main on a simulated machine. The tests of each command are in commands/, and use
// the helpers here.
import server/scenarios { CommandResult, run_command, start_command, write_file }
import ./commands/samples { boards_map, millbrook, square }
import ./measures { Measure }
import ./model
import ./town

fn with_tool(scene: fn()) {
  scenarios.run(main, autostart: false, files: [("square", square)], scene)
}

// Each command gets a new machine, which has only these files.
pub fn run_tool(command: Str, files: [(Str, [u8])]) -> CommandResult {
  var outcome = CommandResult {}
  scenarios.run(main, autostart: false, files: files, () => outcome = run_command(command))
  outcome
}

pub fn run_count(suburb: Str) -> CommandResult { run_tool("count suburb", [("suburb", suburb)]) }

pub fn run_list(suburb: Str) -> CommandResult { run_tool("list suburb", [("suburb", suburb)]) }

pub fn run_pairs(suburb: Str) -> CommandResult { run_tool("pairs suburb", [("suburb", suburb)]) }

pub fn run_map(suburb: Str, number: Str) -> CommandResult {
  run_tool("map suburb {number}", [("suburb", suburb)])
}

pub fn run_rank(suburb: Str, proposed: Str) -> CommandResult {
  run_tool("rank suburb proposal", [("suburb", suburb), ("proposal", proposed)])
}

pub fn run_better(suburb: Str, proposed: Str) -> CommandResult {
  run_tool("better suburb proposal", [("suburb", suburb), ("proposal", proposed)])
}

pub fn run_changes(suburb: Str, proposed: Str, number: Str) -> CommandResult {
  run_tool("changes suburb proposal {number}", [("suburb", suburb), ("proposal", proposed)])
}

pub fn printed(text: Str) -> CommandResult { CommandResult { stdout: "{text}\n" } }

// `then` is the report that follows the reasons, if there is one.
pub fn refused(reasons: [Str], then: Str? = none) -> CommandResult {
  var stdout = "The proposal isn't a valid map, so it has no ranking.\n"
  for reason in reasons { stdout.add("- {reason}\n") }
  if then is some(report) { stdout.add("\n{report}\n") }
  CommandResult { exit_code: 1, stdout }
}

pub fn problem(message: Str) -> CommandResult {
  CommandResult { exit_code: 2, stderr: "wards: {message}\n" }
}

fn rank_proposal(text: Str) -> CommandResult {
  write_file("proposal", text)
  run_command("rank square proposal")
}

test "a comment doesn't hide the rows after it, in a file whose lines end in CR" with scenarios {
  with_tool(() => {
    report = rank_proposal("# The board's map\rward,X,Ash,Birch\rward,Y,Cedar,Dale\r")
    expect report.stdout.starts_with("The proposal is valid. It's map 2 of 2.\n")

    write_file("added", "{square}\n# Added later\rcommunity,South,Cedar,Dale\r")
    expect run_command("map added 1").stdout.ends_with("split: 2 of 2 (North, South)\n")
  })
}

test "a comment's cell may have line breaks, as a spreadsheet saves them" with scenarios {
  with_tool(() => {
    comment = each("\"# The square\nfrom the census\",,", "# Source,\"The census,\nas revised\",")

    write_file("noted", "{comment}\n{square}")
    expect run_command("count noted") == run_command("count square")
  })
}

// It could be one comment from a spreadsheet, or two typed ones with a real border between them.
test "a row that may be inside a comment is neither counted nor dropped" with scenarios {
  with_tool(() => {
    write_file("noted", "# Dropped,\"\nborder,Birch,Cedar,1\n# in the survey\"\n{square}")
    expect run_command("count noted")
      == problem("noted, line 1: this comment's quote ends on line 3, with a row in between")
  })
}

test "a joined file's comment is read as a comment, though a byte-order mark starts it"
    with scenarios {
  with_tool(() => {
    wishes = "# The board said,\"keep these\ntogether,Ashgrove,Elmstead\n# in one ward\"\n"
    write_file("joined", "{millbrook}\u{feff}{wishes}")
    write_file("proposal", boards_map)
    expect run_command("rank joined proposal")
      == problem("joined, line 52: this comment's quote ends on line 54, with a row in between")

    write_file("joined", "{millbrook}\u{feff}# The \"school\" wish\ntogether,Ironworks,Juniper\n")
    expect run_command("count joined") == printed("""
      12 neighborhoods, 13,050 people, 3 wards.
      A ward needs 3,915 to 4,785 people, to be within 10% of an equal share.
      Kept together: Ironworks, Juniper.

      Valid wards: 41
      Wards that fit into a map: 23
      Maps: 13
      """)
  })
}

test "a together row with one name is a mistake, with its line" with scenarios {
  with_tool(() => {
    write_file(
      "suburb",
      """
        wards,2
        tolerance,10%
        neighborhood,Abbey,1000
        neighborhood,Brook,1000
        border,Abbey,Brook,1
        together,Abbey
        """,
    )
    expect run_command("count suburb")
      == problem("suburb, line 6: a together row needs at least two neighborhoods")
  })
}

// Millbrook with these rows in place of its communities. The first is on line 48.
fn millbrook_with_communities(rows: Str) -> Text { millbrook.cut_text("community,").0 + rows }

test "a community that's written with no name is a mistake, with its line" with scenarios {
  with_tool(() => {
    write_file("suburb", millbrook_with_communities("community,Ironworks,Juniper"))
    expect run_command("count suburb") == problem(
      `suburb, line 48: a community's name comes first, and one named "Ironworks" must also list `
        + "that neighborhood"
    )
  })
}

test "a ward may have any neighborhood's name, and a community that of one it lists"
    with scenarios {
  communities = "community,IRONWORKS,Juniper,Ironworks\ncommunity,Marina,Harbor"
  with_tool(() => {
    write_file("suburb", millbrook_with_communities(communities))
    write_file("proposal", boards_map.replace("North", "Harbor"))
    report = run_command("rank suburb proposal").stdout
    expect report.contains("Harbor    4,200  Ashgrove, Beacon Hill, Cedar Park, Dunmore\n")
    expect report.contains("""
      Communities split: 0 of 2
      Rank 1 of 17 maps:
         0   0.0%  fewer
        13  76.5%  tied, including the proposal
         4  23.5%  more
      """)
  })
}

test "a mistake in a file gives a name as it is, in one pair of quotes" with scenarios {
  with_tool(() => {
    expect rank_proposal(`ward,X,"The ""Flats"", East"`)
      == problem(`proposal, line 1: the suburb has no neighborhood named "The "Flats", East"`)
    expect rank_proposal("ward,\"One, North\",Ash\nward,\"One, North\",Birch")
      == problem(`proposal, line 2: there's already a ward named "One, North"`)
  })
}

test "a proposal that can't be read is a mistake in its file" with scenarios {
  with_tool(() => {
    expect rank_proposal("ward,X,Ash,Elm")
      == problem(`proposal, line 1: the suburb has no neighborhood named "Elm"`)
    expect rank_proposal("ward,X,Ash\nward,x,Birch")
      == problem(`proposal, line 2: there's already a ward named "x"`)
    expect rank_proposal(square) == problem("proposal, line 1: expected ward,NAME,NEIGHBORHOOD,...")
  })
}

test "a file that can't be used is named, with the line if there is one" with scenarios {
  with_tool(() => {
    write_file("typo", square.replace("border,Cedar", "border,Ceder"))
    write_file("empty", "")
    expect run_command("list typo")
      == problem(`typo, line 8: the suburb has no neighborhood named "Ceder"`)
    expect run_command("list empty") == problem("empty: there's no neighborhood row")
    expect run_command("list missing") == problem("missing: no such file or folder")
  })
}

// Three neighborhoods in a line. The first border is on line 6.
fn census(birch: Str, cedar: Str, length: Str) -> Text {
  """
    wards,2
    tolerance,0%
    neighborhood,Ash,"1,180"
    neighborhood,Birch,{birch}
    neighborhood,Cedar,{cedar}
    border,Ash,Birch,{length}
    border,Birch,Cedar,1
    """
}

test "one file may have populations with separators and without" with scenarios {
  with_tool(() => {
    write_file("census", census(birch: "998820", cedar: `"1,000,000"`, length: "1"))
    expect run_command("map census 1") == printed("""
      Map 1 of 1

      Ward     People  Neighborhoods
      1     1,000,000  Ash, Birch
      2     1,000,000  Cedar

      Boundary length: 1
      Communities split: 0 of 0
      """)
  })
}

test "a misplaced comma in a population, or any in a length, is a mistake" with scenarios {
  with_tool(() => {
    write_file("census", census(birch: `"1,18"`, cedar: "1298", length: "1"))
    expect run_command("count census")
      == problem("census, line 4: a population must be a whole number from 0 to 1000000000")

    write_file("census", census(birch: "820", cedar: `"2,000"`, length: `"1,180"`))
    expect run_command("count census")
      == problem("census, line 6: a length must be from 0 to 1000000000, with at most 3 decimals")
  })
}

test "a reader that goes away ends the tool with 141" with scenarios {
  with_tool(() => {
    process = start_command("list square")
    process.close_output()
    expect process.wait_for_exit(1m) == 141
  })
}

// Returns the cells of each line of a report's tables, with no commas in the numbers.
fn cells_of(report: CommandResult) -> List<List<Text>> {
  report.stdout.lines().map(line => line.words().map(word => word.replace(",", "")))
}

test "what's printed for 25 uneven neighborhoods is the plain version's" with scenarios {
  suburb = town.random_town(2, 25)
  (wards, maps) = (town.valid_wards(suburb), town.valid_maps(suburb))
  with_tool(() => {
    write_file("town", town.rows(suburb).join("\n"))
    expect run_command("count town").stdout.ends_with("""
      Valid wards: {wards.size.with_commas()}
      Wards that fit into a map: {Set.of(maps.flat_map(map => map)).size.with_commas()}
      Maps: {maps.size.with_commas()}

      """)

    listed = cells_of(run_command("list town"))
    expect listed[4..listed.size - 2].sorted()
      == wards
        .map(ward => {
          figures: List<Text> = [
            "{model.population(suburb, ward)}",
            "{maps.count(map => map.has(ward))}",
          ]
          figures + town.names_in(suburb, ward)
        })
        .sorted()

    paired =
      Set.of(cells_of(run_command("pairs town")).map(cells => cells.first_items(3).join(" ")))
    for b, second in suburb.neighborhoods {
      for a, first in suburb.neighborhoods[..b] {
        together = maps.count(map => model.are_together(map, a, b))
        expect paired.has("{first.name} {second.name} {together}")
      }
    }

    proposed = maps[maps.size / 2]
    rows = proposed.map(ward => "ward,W{ward},{town.names_in(suburb, ward).join(",")}")
    write_file("proposal", rows.join("\n"))
    ranked = cells_of(run_command("rank town proposal")).filter(cells => cells.first() == "Rank")
    expect ranked.size == 2
    for index, measure in Measure.all {
      score = model.score(suburb, proposed, measure)
      better = maps.count(map => model.score(suburb, map, measure) < score)
      expect ranked[index].join(" ") == "Rank {better + 1} of {maps.size} maps:"
    }
  })
}

// slow/largest_counts.sh reaches the real limit.
test "a count that's too large is reported" {
  expect find_maps(model.grid(5, 5, 5, 0), max_maps: 4005) fails Problem {
    message: "there are more than 4,005 maps",
  }
}
