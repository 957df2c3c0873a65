// The commands that count over all of the maps: count, list and pairs.
import server/scenarios
import ../main { printed, run_count, run_list, run_pairs }
import ./samples { square, square_heading }

test "count prints the numbers of wards and maps" with scenarios {
  expect run_count(square) == printed("""
    {square_heading}

    Valid wards: 4
    Wards that fit into a map: 4
    Maps: 2
    """)
}

test "a tolerance that nobody can meet gives no maps" with scenarios {
  thirds = square.replace("wards,2", "wards,3").replace("10%", "0%")
  expect run_count(thirds) == printed("""
    4 neighborhoods, 4,000 people, 3 wards.
    No whole number of people is within 0% of an equal share.

    Valid wards: 0
    Wards that fit into a map: 0
    Maps: 0
    These are in no valid ward: Ash, Birch, Cedar, Dale.
    """)
}

test "count names the neighborhoods in no valid ward, in name order and quoted" with scenarios {
  suburb = """
    wards,2
    tolerance,10%
    neighborhood,Town,100
    neighborhood,"Quay, East",90
    neighborhood,island,10
    border,"Quay, East",Town,1
    together,"Quay, East",island
    """
  expect run_count(suburb) == printed("""
    3 neighborhoods, 200 people, 2 wards.
    A ward needs 90 to 110 people, to be within 10% of an equal share.
    Kept together: island, "Quay, East".

    Valid wards: 1
    Wards that fit into a map: 0
    Maps: 0
    These are in no valid ward: island, "Quay, East".
    """)
}

test "count names nobody if each is in a valid ward, even with no maps" with scenarios {
  suburb = """
    wards,2
    tolerance,0%
    neighborhood,Abbey,100
    neighborhood,Brook,100
    neighborhood,Cross,100
    neighborhood,Dale,100
    border,Cross,Abbey,1
    border,Cross,Brook,1
    border,Cross,Dale,1
    """
  expect run_count(suburb) == printed("""
    4 neighborhoods, 400 people, 2 wards.
    A ward needs 200 to 200 people, to be within 0% of an equal share.

    Valid wards: 3
    Wards that fit into a map: 0
    Maps: 0
    """)
}

test "list prints each valid ward" with scenarios {
  expect run_list(square) == printed("""
    {square_heading}

    People  Maps  Neighborhoods
     1,900     1  Ash, Cedar
     2,100     1  Ash, Birch
     2,100     1  Birch, Dale
     1,900     1  Cedar, Dale

    4 valid wards, 2 maps.
    """)
}

test "a valid ward that would cut off the rest is listed, in no maps" with scenarios {
  chain = square.replace("border,Cedar,Dale,1", "")
  expect run_list(chain).stdout.contains(" 2,100     0  Ash, Birch\n")
  expect run_count(chain).stdout.ends_with("3\nWards that fit into a map: 2\nMaps: 1\n")
}

test "list has the valid wards even if a neighborhood is in none of them" with scenarios {
  suburb = """
    wards,3
    tolerance,50%
    neighborhood,Abbey,100
    neighborhood,Brook,150
    neighborhood,Cross,150
    neighborhood,Downtown,500
    border,Abbey,Brook,1
    border,Brook,Cross,1
    border,Cross,Downtown,1
    """
  expect run_list(suburb) == printed("""
    4 neighborhoods, 900 people, 3 wards.
    A ward needs 150 to 450 people, to be within 50% of an equal share.

    People  Maps  Neighborhoods
       250     0  Abbey, Brook
       400     0  Abbey, Brook, Cross
       150     0  Brook
       300     0  Brook, Cross
       150     0  Cross

    5 valid wards, 0 maps.
    """)
}

test "pairs prints every pair, even those that are never together" with scenarios {
  expect run_pairs(square) == printed("""
    {square_heading}

    How often each pair shares a ward, out of 2 maps:

    Neighborhood  With   Maps  Share
    Ash           Birch     1  50.0%
    Ash           Cedar     1  50.0%
    Birch         Dale      1  50.0%
    Cedar         Dale      1  50.0%
    Ash           Dale      0   0.0%
    Birch         Cedar     0   0.0%
    """)

  thirds = square.replace("wards,2", "wards,3")
  expect run_pairs(thirds).stdout.ends_with("no valid maps, so no pairs to count.\n")
}
