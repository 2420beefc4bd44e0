# Alder Falls, a small town with one-way streets in its middle.

# junction, NAME, EAST, NORTH
junction, School,     0, 1200
junction, Church,   600, 1200
junction, Library, 1200, 1200
junction, Clinic,  1800, 1200
junction, Depot,      0,  800
junction, Market,   600,  800
junction, Square,  1200,  800
junction, Station, 1800,  800
junction, Farm,       0,  400
junction, Mill,     600,  400
junction, Bridge,  1200,  400
junction, Ferry,   1800,  400
junction, Orchard,  600,    0
junction, Ridge,   1200,    0
junction, Ramp,    1800,    0

depot, Depot

# A road has one lane each way: road, STREET, FROM, TO, METRES
road, Main St,     Depot,   Market,  600
road, School Hill, Depot,   School,  400
road, North Rd,    School,  Church,  600
road, North Rd,    Library, Clinic,  600
road, Farm Rd,     Depot,   Farm,    400
road, River Rd,    Mill,    Bridge,  600
road, Orchard Ln,  Mill,    Orchard, 400

# A lane goes one way: lane, STREET, FROM, TO, METRES
lane, Main St,     Market,  Square,  600
lane, Main St,     Square,  Station, 600
lane, North Rd,    Library, Church,  600
lane, Church St,   Church,  Market,  400
lane, Church St,   Market,  Mill,    400
lane, Bridge St,   Bridge,  Square,  400
lane, Bridge St,   Square,  Library, 400
lane, Rail Ave,    Clinic,  Station, 400
lane, Rail Ave,    Station, Ferry,   400
lane, River Rd,    Ferry,   Bridge,  600
lane, Farm Rd,     Orchard, Farm,    750

# Nothing in town leads up to the ridge, and the highway ramp leads out of the county.
lane, Ridge Rd,     Ridge, Bridge, 400
lane, Highway Ramp, Ferry, Ramp,   400
