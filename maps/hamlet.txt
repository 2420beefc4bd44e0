# junction, NAME, EAST, NORTH
junction, Yard, 0, 0
junction, Church, 400, 0
junction, Mill, 1000, 0
junction, Farm, 400, 300
depot, Yard

# road or lane, STREET, FROM, TO, METRES
road, Main St, Yard, Church, 400
road, Main St, Church, Mill, 600
lane, Hill Rd, Yard, Farm, 500
lane, Farm Ln, Farm, Church, 300
