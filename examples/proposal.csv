# The map that Millbrook's board was handed.
ward,North,Ashgrove,Beacon Hill,Cedar Park,Dunmore
ward,Central,Fairview,Glebe,Harbor,Lakeside
ward,South,Elmstead,Ironworks,Juniper,Kingsmead
