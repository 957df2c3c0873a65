// How the commands read their files, and report the mistakes in them.
import server/scenarios
import ../main { printed, problem, run_changes, run_count, run_map, run_rank, run_tool }
import ./samples { boards_map, millbrook, square }

test "a file that can't be used is named, with the line if there is one" with scenarios {
  expect run_tool("list typo", [("typo", square.replace("border,Cedar", "border,Ceder"))])
    == problem(`typo, line 8: the suburb has no neighborhood named "Ceder"`)
  expect run_tool("list empty", [("empty", "")]) == problem("empty: there's no neighborhood row")
  expect run_tool("list missing", []) == problem("missing: no such file or folder")
}

test "a mistake in the suburb comes before one in the proposal or the number" with scenarios {
  no_suburb = problem("suburb: there's no neighborhood row")
  expect run_map("", "first") == no_suburb and run_changes("", "road", "first") == no_suburb
  expect run_changes(square, "road", "first")
    == problem("proposal, line 1: expected ward,NAME,NEIGHBORHOOD,...")
}

test "a proposal that can't be read is a mistake in its file" with scenarios {
  expect run_rank(square, "ward,X,Ash,Elm")
    == problem(`proposal, line 1: the suburb has no neighborhood named "Elm"`)
  expect run_rank(square, "ward,X,Ash\nward,x,Birch")
    == problem(`proposal, line 2: there's already a ward named "x"`)
  expect run_rank(square, square)
    == problem("proposal, line 1: expected ward,NAME,NEIGHBORHOOD,...")
}

test "a mistake in a file gives a name as it is, in one pair of quotes" with scenarios {
  expect run_rank(square, `ward,X,"The ""Flats"", East"`)
    == problem(`proposal, line 1: the suburb has no neighborhood named "The "Flats", East"`)
  expect run_rank(square, "ward,\"One, North\",Ash\nward,\"One, North\",Birch")
    == problem(`proposal, line 2: there's already a ward named "One, North"`)
}

test "a comment doesn't hide the rows after it, in a file whose lines end in CR" with scenarios {
  report = run_rank(square, "# The board's map\rward,X,Ash,Birch\rward,Y,Cedar,Dale\r")
  expect report.stdout.starts_with("The proposal is valid. It's map 2 of 2.\n")

  added = "{square}\n# Added later\rcommunity,South,Cedar,Dale\r"
  expect run_map(added, "1").stdout.ends_with("split: 2 of 2 (North, South)\n")
}

test "line endings may be mixed, and names match in any case and sort by character" with scenarios {
  suburb = "wards,2\rtolerance,0%\r\nneighborhood,Écluse,300\rneighborhood,Tract 2,200\n"
    + "neighborhood,Tract 10,100\rneighborhood,Zed,400\r# In a line\rborder,éCLUSE,tract 2,1\r"
    + "border,Tract 2,Tract 10,2.5\rborder,Tract 10,Zed,1\r"
  expect run_map(suburb, "1") == printed("""
    Map 1 of 1

    Ward  People  Neighborhoods
    1        500  Tract 10, Zed
    2        500  Tract 2, Écluse

    Boundary length: 2.5
    Communities split: 0 of 0
    """)
}

test "a comment's cell may have line breaks, as a spreadsheet saves them" with scenarios {
  comment = each("\"# The square\nfrom the census\",,", "# Source,\"The census,\nas revised\",")
  noted = "{comment}\n{square}"
  expect run_count(noted) == run_count(square)
}

test "a comment's cell may have a line that looks like a row" with scenarios {
  comment =
    "# Dropped,\"the board withdrew this:\ntogether,Ironworks,Juniper\nat its last meeting\""
  expect run_count("{millbrook}{comment}\n") == printed("""
    12 neighborhoods, 13,050 people, 3 wards.
    A ward needs 3,915 to 4,785 people, to be within 10% of an equal share.

    Valid wards: 59
    Wards that fit into a map: 30
    Maps: 17
    """)
}

// It could be one comment from a spreadsheet, or two typed ones with a real border between them.
test "a row that may be inside a comment is neither counted nor dropped" with scenarios {
  noted = "# Dropped,\"\nborder,Birch,Cedar,1\n# in the survey\"\n{square}"
  expect run_count(noted)
    == problem("suburb, line 1: this comment's quote ends on line 3, with a row in between")
}

test "a joined file's comment is read as a comment, though a byte-order mark starts it"
    with scenarios {
  added = "# The board said,\"keep these\ntogether,Ashgrove,Elmstead\n# in one ward\"\n"
  expect run_rank("{millbrook}\u{feff}{added}", boards_map)
    == problem("suburb, line 52: this comment's quote ends on line 54, with a row in between")

  joined = "{millbrook}\u{feff}# The \"school\" wish\ntogether,Ironworks,Juniper\n"
  expect run_count(joined) == printed("""
    12 neighborhoods, 13,050 people, 3 wards.
    A ward needs 3,915 to 4,785 people, to be within 10% of an equal share.
    Kept together: Ironworks, Juniper.

    Valid wards: 41
    Wards that fit into a map: 23
    Maps: 13
    """)
}

// Three neighborhoods in a line. The first border is on line 6.
fn census(birch: Str, cedar: Str, length: Str) -> Text {
  """
    wards,2
    tolerance,0%
    neighborhood,Ash,"1,180"
    neighborhood,Birch,{birch}
    neighborhood,Cedar,{cedar}
    border,Ash,Birch,{length}
    border,Birch,Cedar,1
    """
}

test "one file may have populations with separators and without" with scenarios {
  suburb = census(birch: "998820", cedar: `"1,000,000"`, length: "1")
  expect run_map(suburb, "1") == printed("""
    Map 1 of 1

    Ward     People  Neighborhoods
    1     1,000,000  Ash, Birch
    2     1,000,000  Cedar

    Boundary length: 1
    Communities split: 0 of 0
    """)
}

test "a misplaced comma in a population, or any in a length, is a mistake" with scenarios {
  in_population = census(birch: `"1,18"`, cedar: "1298", length: "1")
  expect run_count(in_population)
    == problem("suburb, line 4: a population must be a whole number from 0 to 1000000000")

  in_length = census(birch: "820", cedar: `"2,000"`, length: `"1,180"`)
  expect run_count(in_length)
    == problem("suburb, line 6: a length must be from 0 to 1000000000, with at most 3 decimals")
}

test "a together row with one name is a mistake, with its line" with scenarios {
  suburb = """
    wards,2
    tolerance,10%
    neighborhood,Abbey,1000
    neighborhood,Brook,1000
    border,Abbey,Brook,1
    together,Abbey
    """
  expect run_count(suburb)
    == problem("suburb, line 6: a together row needs at least two neighborhoods")
}

// Millbrook with these rows in place of its communities. The first is on line 48.
fn millbrook_with_communities(rows: Str) -> Text { millbrook.cut_text("community,").0 + rows }

test "a community that's written with no name is a mistake, with its line" with scenarios {
  suburb = millbrook_with_communities("community,Ironworks,Juniper")
  expect run_count(suburb) == problem(
    `suburb, line 48: a community's name comes first, and one named "Ironworks" must also list `
      + "that neighborhood"
  )
}

test "a ward may have any neighborhood's name, and a community that of one it lists"
    with scenarios {
  communities = "community,IRONWORKS,Juniper,Ironworks\ncommunity,Marina,Harbor"
  suburb = millbrook_with_communities(communities)
  report = run_rank(suburb, boards_map.replace("North", "Harbor")).stdout
  expect report.contains("Harbor    4,200  Ashgrove, Beacon Hill, Cedar Park, Dunmore\n")
  expect report.contains("""
    Communities split: 0 of 2
    Rank 1 of 17 maps:
       0   0.0%  fewer
      13  76.5%  tied, including the proposal
       4  23.5%  more
    """)
}
