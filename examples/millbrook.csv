# Millbrook, a made-up suburb. Lengths are in kilometers.
#
#   Ashgrove   Beacon Hill   Cedar Park   Dunmore
#   Elmstead   Fairview      Glebe        Harbor
#   Ironworks  Juniper       Kingsmead    Lakeside
wards,3
tolerance,10%

neighborhood,Ashgrove,1180
neighborhood,Beacon Hill,940
neighborhood,Cedar Park,1320
neighborhood,Dunmore,760
neighborhood,Elmstead,1050
neighborhood,Fairview,1610
neighborhood,Glebe,890
neighborhood,Harbor,1240
neighborhood,Ironworks,680
neighborhood,Juniper,1130
neighborhood,Kingsmead,1420
neighborhood,Lakeside,830

border,Ashgrove,Beacon Hill,1.1
border,Ashgrove,Elmstead,0.9
border,Beacon Hill,Cedar Park,1.3
border,Beacon Hill,Fairview,0.8
border,Beacon Hill,Glebe,0.2
border,Cedar Park,Dunmore,1
border,Cedar Park,Glebe,1.2
border,Dunmore,Harbor,0.7
border,Elmstead,Fairview,1.4
border,Elmstead,Ironworks,0.8
border,Elmstead,Juniper,0.3
border,Fairview,Glebe,0.9
border,Fairview,Juniper,1.1
border,Glebe,Harbor,1.2
border,Glebe,Kingsmead,0.6
border,Harbor,Kingsmead,0.4
border,Harbor,Lakeside,0.9
border,Ironworks,Juniper,1
border,Juniper,Kingsmead,0.7
border,Kingsmead,Lakeside,1.5

# These only touch at a corner.
border,Ashgrove,Fairview,0
border,Cedar Park,Harbor,0
border,Fairview,Kingsmead,0

community,Old Town,Ashgrove,Beacon Hill,Elmstead
community,Waterfront,Harbor,Kingsmead,Lakeside
community,Mill District,Ironworks,Juniper
community,North School,Cedar Park,Dunmore,Glebe
