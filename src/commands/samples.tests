// The suburbs and proposals that several files of tests use.

// Ash   Birch
// Cedar Dale
pub const square = """
  wards,2
  tolerance,10%
  neighborhood,Ash,1000
  neighborhood,Birch,1100
  neighborhood,Cedar,900
  neighborhood,Dale,1000
  border,Ash,Birch,1.5
  border,Cedar,Dale,1
  border,Ash,Cedar,2
  border,Birch,Dale,2.25
  border,Ash,Dale,0
  community,North,Ash,Birch
  """

pub const square_heading = """
  4 neighborhoods, 4,000 people, 2 wards.
  A ward needs 1,800 to 2,200 people, to be within 10% of an equal share.
  """

// "Mill, East"  Mill
// Park          East
pub const mills = """
  wards,2
  tolerance,10%
  neighborhood,"Mill, East",100
  neighborhood,Mill,100
  neighborhood,East,100
  neighborhood,Park,100
  border,"Mill, East",Mill,1
  border,Mill,East,2
  border,East,Park,1
  border,Park,"Mill, East",2
  border,East,"Mill, East",0
  """

pub const millbrook: Str = embed "../../examples/millbrook.csv"

// A valid map of Millbrook.
pub const boards_map = """
  ward,North,Ashgrove,Beacon Hill,Cedar Park,Dunmore
  ward,Central,Fairview,Glebe,Harbor,Lakeside
  ward,South,Elmstead,Ironworks,Juniper,Kingsmead
  """

// It has each of Millbrook's neighborhoods once, but two of its wards are outside the tolerance.
pub const outdated_map = """
  ward,North,Ashgrove,Beacon Hill,Cedar Park
  ward,Central,Dunmore,Fairview,Glebe,Harbor,Lakeside
  ward,South,Elmstead,Ironworks,Juniper,Kingsmead
  """

pub const outdated_reasons: List<Str> = [
  "Ward North has 3,440 people, which is 475 below the minimum of 3,915.",
  "Ward Central has 5,330 people, which is 545 above the maximum of 4,785.",
]

// Proposals for the square that lack the right number of wards, or each neighborhood just once.
pub const incomplete_proposals: List<Text> = [
  "",
  "ward,X,Ash,Birch,Cedar,Dale",
  "ward,X,Ash,Birch\nward,Y,Cedar,Dale\nward,Z",
  "ward,X,Ash,Birch\nward,Y,Cedar",
  "ward,X,Ash,Birch\nward,Y,Ash,Cedar,Dale",
]
