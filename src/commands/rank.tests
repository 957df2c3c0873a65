// The command that ranks a proposal, or gives the reasons for refusing it.
import server/scenarios
import ../main { printed, refused, run_rank }
import ./samples { square }

test "rank says where a proposal stands by each measure" with scenarios {
  suburb = square.replace("2.25", "2").replace("1.5", "1")
  expect run_rank(suburb, "ward,North,Ash,Birch\nward,South,Cedar,Dale") == printed("""
    The proposal is valid. It's map 2 of 2.

    Ward   People  Neighborhoods
    North   2,100  Ash, Birch
    South   1,900  Cedar, Dale

    Boundary length: 4
    Rank 2 of 2 maps:
      1  50.0%  shorter
      1  50.0%  tied, including the proposal
      0   0.0%  longer
    The maps range from 2 to 4. Map 1 has the lowest.

      2  1  ##############################
      3  0
      4  1  ############################## <- the proposal

    Communities split: 0 of 1
    Rank 1 of 2 maps:
      0   0.0%  fewer
      1  50.0%  tied, including the proposal
      1  50.0%  more
    The maps range from 0 to 1. Map 2 has the lowest.

      0  1  ############################## <- the proposal
      1  1  ##############################
    """)
}

test "the smallest suburb has one map, and no communities to rank by" with scenarios {
  suburb = "wards,1\ntolerance,0%\nneighborhood,Ash,0"
  report = run_rank(suburb, "ward,All,Ash").stdout
  expect report.contains("Boundary length: 0\nRank 1 of 1 map:\n")
  expect report.ends_with("\nCommunities split: 0 of 0\n")
}

test "a proposal is the same map whatever its wards are called" with scenarios {
  text = each("ward,1,Ash,Birch\nward,2,Cedar,Dale", "ward,Low,dale,cedar\nward,Top,Birch,Ash")
  expect run_rank(square, text).stdout.starts_with("The proposal is valid. It's map 2 of 2.\n")
}

test "a proposal that breaks rules gets each reason, and no ranking" with scenarios {
  expect run_rank(square, "ward,X,Ash,Dale\nward,Y,Birch,Cedar") == refused([
    "Ward X isn't connected. Its pieces are (Ash) and (Dale). Ash and Dale only touch at a corner.",
    "Ward Y isn't connected. Its pieces are (Birch) and (Cedar).",
  ])
  expect run_rank(square, "ward,X,Ash\nward,Y,Birch,Cedar,Dale") == refused([
    "Ward X has 1,000 people, which is 800 below the minimum of 1,800.",
    "Ward Y has 3,000 people, which is 800 above the maximum of 2,200.",
  ])
  expect run_rank(square, "ward,X,Ash,Birch\nward,Y,Ash,Cedar")
    == refused(["Ash is in more than one ward: X, Y.", "Dale isn't in any ward."])
  expect run_rank(square, "ward,X,Ash,Birch\nward,Y,Cedar,Dale\nward,Z")
    == refused(["It has 3 wards, and needs 2.", "Ward Z has no neighborhoods."])
}
