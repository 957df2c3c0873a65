// The command that shows who a map would move.
import server/scenarios
import ../main { printed, problem, refused, run_changes, run_map, run_rank }
import ./samples {
  boards_map, incomplete_proposals, millbrook, mills, outdated_map, outdated_reasons, square,
}

const map_16 = """
  Map 16 of 17

  Ward     People  Neighborhoods
  North     4,200  Ashgrove, Beacon Hill, Cedar Park, Dunmore
  Central   4,380  Glebe, Harbor, Kingsmead, Lakeside
  South     4,470  Elmstead, Fairview, Ironworks, Juniper

  Boundary length: 5.4
  Communities split: 2 of 4 (Old Town, North School)
  """

test "changes shows a map with the proposal's names, and who would move" with scenarios {
  expect run_changes(millbrook, boards_map, "16") == printed("""
    {map_16}

    People moved: 3,030

    Neighborhood  People  From     To
    Fairview       1,610  Central  South
    Kingsmead      1,420  South    Central
    """)
}

test "changes has a table only if a neighborhood moves, even one with no people" with scenarios {
  proposed = "ward,X,Cedar,Dale\nward,Y,Ash,Birch"
  expect run_changes(square, proposed, "2").stdout.ends_with("0 of 1\n\nPeople moved: 0\n")

  deserted = square.replace("1100", "0").replace("900", "0")
  expect run_changes(deserted, proposed, "1").stdout.ends_with("""
    People moved: 0

    Neighborhood  People  From  To
    Birch              0  Y     X

    """)
}

test "moving an empty neighborhood can change the boundary, and move nobody" with scenarios {
  suburb = """
    wards,2
    tolerance,0%
    neighborhood,Abbey,500
    neighborhood,Brook,500
    neighborhood,Park,0
    border,Abbey,Park,1.5
    border,Park,Brook,0.75
    """
  expect run_changes(suburb, "ward,West,Abbey,Park\nward,East,Brook", "1") == printed("""
    Map 1 of 2

    Ward  People  Neighborhoods
    West     500  Abbey
    East     500  Brook, Park

    Boundary length: 1.5
    Communities split: 0 of 0

    People moved: 0

    Neighborhood  People  From  To
    Park               0  West  East
    """)
}

test "changes quotes names, and in a tie gives the first row the lowest ward" with scenarios {
  proposed = """
    ward,"Town, Old",Mill,"Mill, East"
    ward,Green,East,Park
    """
  expect run_changes(mills, proposed, "2") == printed("""
    Map 2 of 2

    Ward         People  Neighborhoods
    "Town, Old"     200  East, Mill
    Green           200  "Mill, East", Park

    Boundary length: 2
    Communities split: 0 of 0

    People moved: 200

    Neighborhood  People  From         To
    East             100  Green        "Town, Old"
    "Mill, East"     100  "Town, Old"  Green
    """)
  expect run_changes(mills, proposed.lines().reversed().join("\n"), "2").stdout
    .contains("Neighborhoods\nGreen           200  East, Mill\n")
}

test "changes follows the refusal of a proposal that has every neighborhood once" with scenarios {
  expect run_changes(millbrook, outdated_map, "16") == refused(outdated_reasons, then: """
    {map_16}

    People moved: 3,790

    Neighborhood  People  From     To
    Dunmore          760  Central  North
    Fairview       1,610  Central  South
    Kingsmead      1,420  South    Central
    """)

  report = run_changes(square, "ward,New\nward,All,Ash,Birch,Cedar,Dale", "2")
  expect report.exit_code == 1 and report.stdout.contains("- Ward New has no neighborhoods.\n")
  expect report.stdout.ends_with(
    "Cedar            900  All   New\nDale           1,000  All   New\n"
  )
}

test "changes stops at the refusal of any other proposal" with scenarios {
  for proposed in incomplete_proposals {
    expect run_changes(square, proposed, each("1", "3")) == run_rank(square, proposed)
  }
}

test "a number is checked against the maps only if changes goes on past the refusal"
    with scenarios {
  expect run_changes(millbrook, boards_map.replace("Ironworks,", ""), "99") == refused([
    "Ironworks isn't in any ward.",
    "Ward South has 3,600 people, which is 315 below the minimum of 3,915.",
  ])
  expect run_changes(millbrook, outdated_map, "18")
    == problem("there's no map 18: the maps are numbered from 1 to 17")
}

test "a bad number is the same mistake in changes as in map" with scenarios {
  for number in ["0", "-1", "18", "1,000", "1,6", "first"] {
    for proposed in [boards_map, outdated_map] {
      report = run_changes(millbrook, proposed, number)
      expect report.exit_code == 2 and report == run_map(millbrook, number)
    }
  }

  expect run_changes(square, "", "1,6") == problem(`"1,6" isn't a map's number`)
  expect run_changes(square, "ward,X,Elm", "1") == run_rank(square, "ward,X,Elm")
}
