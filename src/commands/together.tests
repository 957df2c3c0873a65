// What each command does with neighborhoods that are kept together.
import server/scenarios
import ../main {
  printed, refused, run_better, run_changes, run_count, run_list, run_pairs, run_rank,
}
import ./samples { boards_map, millbrook, outdated_map, outdated_reasons, square, square_heading }

fn millbrook_keeping(groups: [Str]) -> Text {
  millbrook + groups.map(group => "together,{group}\n").join("")
}

test "the heading has a line for each group, in the order of the names" with scenarios {
  suburb = millbrook_keeping(["Lakeside,Kingsmead", "Elmstead,Ashgrove,Beacon Hill"])
  expect run_count(suburb) == printed("""
    12 neighborhoods, 13,050 people, 3 wards.
    A ward needs 3,915 to 4,785 people, to be within 10% of an equal share.
    Kept together: Ashgrove, Beacon Hill, Elmstead.
    Kept together: Kingsmead, Lakeside.

    Valid wards: 16
    Wards that fit into a map: 7
    Maps: 3
    """)
}

test "a group that's too large for any ward leaves no maps" with scenarios {
  groups: List<Str> = ["Ashgrove,Beacon Hill", "Fairview,Elmstead", "Juniper,Elmstead,Ashgrove"]
  suburb = millbrook_keeping(groups)
  expect run_better(suburb, boards_map).stdout.ends_with("no valid maps.\n")
  expect run_count(suburb) == printed("""
    12 neighborhoods, 13,050 people, 3 wards.
    A ward needs 3,915 to 4,785 people, to be within 10% of an equal share.
    Kept together: Ashgrove, Beacon Hill, Elmstead, Fairview, Juniper.

    Valid wards: 9
    Wards that fit into a map: 0
    Maps: 0
    These are in no valid ward: Ashgrove, Beacon Hill, Elmstead, Fairview, Ironworks, Juniper.
    """)
}

test "list has only the wards that keep a group together" with scenarios {
  suburb = "{square}\ntogether,Dale,Birch"
  expect run_list(suburb) == printed("""
    {square_heading}
    Kept together: Birch, Dale.

    People  Maps  Neighborhoods
     1,900     1  Ash, Cedar
     2,100     1  Birch, Dale

    2 valid wards, 1 map.
    """)
}

test "a group that touches only at a corner isn't a ward" with scenarios {
  suburb = "{square}\ntogether,Ash,Dale"
  expect run_list(suburb).stdout.ends_with("\n0 valid wards, 0 maps.\n")
  expect run_rank(suburb, "ward,X,Ash,Dale\nward,Y,Birch,Cedar") == refused([
    "Ward X isn't connected. Its pieces are (Ash) and (Dale). Ash and Dale only touch at a corner.",
    "Ward Y isn't connected. Its pieces are (Birch) and (Cedar).",
  ])
}

test "a group that touches only at a corner can be linked by others in its ward" with scenarios {
  expect run_count(millbrook_keeping(["Ashgrove,Fairview"])) == printed("""
    12 neighborhoods, 13,050 people, 3 wards.
    A ward needs 3,915 to 4,785 people, to be within 10% of an equal share.
    Kept together: Ashgrove, Fairview.

    Valid wards: 31
    Wards that fit into a map: 12
    Maps: 6
    """)
}

const quarry = """
  together,park,"mill, east"
  wards,2
  tolerance,40%
  neighborhood,Abbey,1000
  neighborhood,Brook,900
  neighborhood,"Mill, East",700
  neighborhood,Oakley,1200
  neighborhood,Park,600
  neighborhood,Quarry,800
  border,Abbey,Brook,1
  border,Brook,"Mill, East",1.2
  border,Abbey,Oakley,0.8
  border,Brook,Park,0.5
  border,"Mill, East",Quarry,0.9
  border,Oakley,Park,1.1
  border,Park,Quarry,0.7
  border,"Mill, East",Park,0.3
  together,Quarry,Park
  """

test "pairs shows a group's neighborhoods under their own names" with scenarios {
  expect run_pairs(quarry) == printed("""
    6 neighborhoods, 5,200 people, 2 wards.
    A ward needs 1,560 to 3,640 people, to be within 40% of an equal share.
    Kept together: "Mill, East", Park, Quarry.

    How often each pair shares a ward, out of 3 maps:

    Neighborhood  With          Maps   Share
    "Mill, East"  Park             3  100.0%
    "Mill, East"  Quarry           3  100.0%
    Park          Quarry           3  100.0%
    Abbey         Brook            2   66.7%
    Abbey         Oakley           2   66.7%
    Brook         "Mill, East"     1   33.3%
    Brook         Oakley           1   33.3%
    Brook         Park             1   33.3%
    Brook         Quarry           1   33.3%
    "Mill, East"  Oakley           1   33.3%
    Oakley        Park             1   33.3%
    Oakley        Quarry           1   33.3%
    Abbey         "Mill, East"     0    0.0%
    Abbey         Park             0    0.0%
    Abbey         Quarry           0    0.0%
    """)
}

test "a separated group's names are quoted as elsewhere" with scenarios {
  proposed = "ward,X,Abbey,Brook,\"Mill, East\"\nward,Y,Oakley,Park,Quarry"
  expect run_rank(quarry, proposed)
    == refused([`These must stay together, but no ward has them all: "Mill, East", Park, Quarry.`])
}

const two_groups: List<Str> = ["Harbor,Kingsmead,Lakeside", "Ashgrove,Beacon Hill,Elmstead"]

const separations: List<Str> = [
  "These must stay together, but no ward has them all: Ashgrove, Beacon Hill, Elmstead.",
  "These must stay together, but no ward has them all: Harbor, Kingsmead, Lakeside.",
]

test "each separated group is given after a proposal's other reasons" with scenarios {
  suburb = millbrook_keeping(two_groups + ["Ironworks,Juniper"])
  expect run_rank(suburb, outdated_map) == refused(outdated_reasons + separations)
}

test "better and changes go on from a separated group to the least change" with scenarios {
  suburb = millbrook_keeping(two_groups)
  expect run_better(suburb, boards_map)
    == refused(separations, then: "The nearest valid map is map 1, which moves 5,690 people.")

  report = """
    Map 1 of 1

    Ward     People  Neighborhoods
    North     4,490  Ashgrove, Beacon Hill, Cedar Park, Elmstead
    Central   4,310  Fairview, Glebe, Ironworks, Juniper
    South     4,250  Dunmore, Harbor, Kingsmead, Lakeside

    Boundary length: 8.2
    Communities split: 1 of 4 (North School)

    People moved: 5,690

    Neighborhood  People  From     To
    Dunmore          760  North    South
    Elmstead       1,050  South    North
    Harbor         1,240  Central  South
    Ironworks        680  South    Central
    Juniper        1,130  South    Central
    Lakeside         830  Central  South
    """
  expect run_changes(suburb, boards_map, "1") == refused(separations, then: report)
}

test "a proposal that keeps the groups is compared only with maps that do" with scenarios {
  proposed = """
    ward,West,Ashgrove,Beacon Hill,Cedar Park,Elmstead
    ward,Middle,Dunmore,Harbor,Kingsmead,Lakeside
    ward,East,Fairview,Glebe,Ironworks,Juniper
    """
  expect run_better(millbrook_keeping(two_groups), proposed) == printed("""
    The proposal is valid. It's map 1 of 1.

    Boundary length: 8.2
    Communities split: 1 of 4 (North School)

    Better maps: 0 of 1 (0.0%)
    """)
}
