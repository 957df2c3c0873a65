// The command that shows what could be adopted in place of a proposal.
import server/scenarios
import ../main { printed, refused, run_better, run_rank }
import ./samples {
  boards_map, incomplete_proposals, millbrook, mills, outdated_map, outdated_reasons, square,
}

test "better counts the better maps, and lists those that no other beats" with scenarios {
  expect run_better(millbrook, boards_map) == printed("""
    The proposal is valid. It's map 15 of 17.

    Boundary length: 8.8
    Communities split: 3 of 4 (Old Town, Waterfront, North School)

    Better maps: 9 of 17 (52.9%)

    Map  People moved  Boundary length  Communities split
     14         2,640              8.7                  2
     16         3,030              5.4                  2
     10         5,570              6.5                  1
    """)
}

test "better has no table if no map is better" with scenarios {
  proposed = """
    ward,North,Ashgrove,Beacon Hill,Cedar Park,Dunmore
    ward,West,Elmstead,Fairview,Ironworks,Juniper
    ward,East,Glebe,Harbor,Kingsmead,Lakeside
    """
  expect run_better(millbrook, proposed) == printed("""
    The proposal is valid. It's map 16 of 17.

    Boundary length: 5.4
    Communities split: 2 of 4 (Old Town, North School)

    Better maps: 0 of 17 (0.0%)
    """)
}

test "better counts maps that tie, and shows the one with the lowest number" with scenarios {
  suburb = """
    wards,2
    tolerance,0%
    neighborhood,Ash,1000
    neighborhood,Birch,1000
    neighborhood,Cedar,1000
    neighborhood,Dale,1000
    neighborhood,Elm,1000
    neighborhood,Fir,1000
    border,Ash,Birch,1
    border,Birch,Cedar,1
    border,Dale,Elm,1
    border,Elm,Fir,1
    border,Ash,Dale,2
    border,Birch,Elm,2
    border,Cedar,Fir,2
    """
  expect run_better(suburb, "ward,Upper,Ash,Birch,Cedar\nward,Lower,Dale,Elm,Fir") == printed("""
    The proposal is valid. It's map 3 of 3.

    Boundary length: 6
    Communities split: 0 of 0

    Better maps: 2 of 3 (66.7%)

    Map  People moved  Boundary length  Communities split
      1         2,000                4                  0
    """)
}

test "better follows a refusal with the nearest valid map" with scenarios {
  expect run_better(millbrook, outdated_map)
    == refused(outdated_reasons, then: "The nearest valid map is map 15, which moves 760 people.")
}

test "the nearest map is the first of those that tie, and may move 1 person" with scenarios {
  for (population, moved) in [("1", "1 person"), ("1200", "1,200 people")] {
    report = run_better(
      mills.replace("100", population),
      `ward,X,"Mill, East"` + "\nward,Y,Mill,East,Park",
    )
    expect report.stdout.ends_with(".\n\nThe nearest valid map is map 1, which moves {moved}.\n")
  }
}

test "better says so if a refused proposal has no valid map to be near" with scenarios {
  report = run_better(square.replace("10%", "0%"), "ward,X,Ash,Birch,Cedar,Dale\nward,Y")
  expect report.exit_code == 1
  expect report.stdout.ends_with("has no neighborhoods.\n\nThere are no valid maps.\n")
}

test "better stops at the refusal of a proposal that can't be compared with a map" with scenarios {
  for proposed in incomplete_proposals {
    expect run_better(square, proposed) == run_rank(square, proposed)
  }
}

test "so it does if the only fault is a spare ward with no neighborhoods" with scenarios {
  expect run_better(millbrook, "{boards_map}\nward,Spare\n")
    == refused(["It has 4 wards, and needs 3.", "Ward Spare has no neighborhoods."])
}
