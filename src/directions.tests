import ./driver { expect_sheet_fits }
import ./map_file
import ./samples { GeneratedLimit, GeneratedMap, dead_ends, generated, limited, sketch }

// What the plow is told at B, which it reaches heading north, to go on to C at this position.
fn turn_toward(east: Int, north: Int) -> Text {
  county = map_file.parse(
    "junction, A, 0, -2147483648\njunction, B, 0, 0\njunction, C, {east}, {north}\ndepot, A\n"
      + "lane, X, A, B, 1\nlane, Y, B, C, 1\nlane, Z, C, A, 1"
  )
  instruction(county, Plan(county).legs, 1)
}

test turn_toward {
  0, 10                   => "Go straight onto Y to C"
  5, 10                   => "Go straight onto Y to C"
  6, 10                   => "Turn right onto Y to C"
  -10, 0                  => "Turn left onto Y to C"
  -1, -10                 => "Turn left onto Y to C"
  0, -10                  => "Turn around onto Y to C"
  0, 0                    => "Take Y to C"
  2147483647, -2147483648 => "Turn right onto Y to C"
}

test "the sheet marks repeats, and lists what's closed and what's stranded" {
  var county = map_file.parse("""
    junction, Yard
    junction, Mill
    junction, Farm
    depot, Yard
    road, Main St, Yard, Mill, 1200
    lane, Back Ln, Yard, Mill, 900
    lane, Farm Rd, Mill, Farm, 50
    lane, Cart Track, Farm, Yard, 70
    """)
  county.toggle_road(3)
  expect sheet(Plan(county)) == """
    Plow route from Yard
    3,300 m plowed + 1,200 m repeated = 4,500 m

    Step    Plowed  Repeated    So far  Direction
       1   1,200 m             1,200 m  Leave Yard on Main St to Mill
       2   1,200 m             2,400 m  Turn around on Main St to Yard
       3     900 m             3,300 m  Take Back Ln to Mill
       4             1,200 m   4,500 m  Take Main St to Yard [REPEAT]
           3,300 m   1,200 m   4,500 m  Stop at Yard

    Closed roads
      Cart Track between Farm and Yard

    Lanes that can't be plowed
      Farm Rd from Mill to Farm, 50 m: no way back

    """
}

test "the two lanes of a road that ends where it begins have different directions" {
  made = Plan(map_file.parse("junction, Yard\ndepot, Yard\nroad, Crescent, Yard, Yard, 300"))
  expect instruction(made.county, made.legs, 0) == "Leave Yard on Crescent (lane 1 of 2) to Yard"
  expect instruction(made.county, made.legs, 1) == "Take Crescent (lane 2 of 2) to Yard"
}

test "the sheet says so if there's nothing to plow" {
  expect sheet(Plan(sketch("AB1"))).contains("the plow stays at A.\n\nLanes that can't be plowed")
}

test "the sheet leads a driver along the tour, and names every lane left out" (map: GeneratedMap) {
  made = Plan(generated(map))
  lines = sheet(made).lines().map(line => Text(line))
  expect driver.follow_sheet(made.county, sheet(made)) == made.legs.map(leg => leg.lane)

  for left in made.left_out {
    lane = made.county.lanes[left.lane]
    if made.county.is_open(left.lane) {
      name = wording.lane(made.county, left.lane)
      expect lines.has("  {name}, {lane.length} m: {wording.reason(left.obstacle)}")
    } else {
      expect lines.has("  {wording.road(made.county, lane.road)}")
    }
  }
}

test "a driver who follows each run's table in turn plows every lane and gets home" (
  map: GeneratedMap,
  limit: GeneratedLimit,
) {
  county = limited(generated(map), limit)
  expect_sheet_fits(county, sheet(Plan(county)))
}

test "each run has its own table, and what isn't plowed comes once at the end" {
  var county = map_file.parse("""
    junction, Yard
    junction, Mill
    depot, Yard
    limit, 2500
    road, Main St, Yard, Mill, 1000
    lane, Back Ln, Yard, Mill, 1500
    lane, Long Ln, Yard, Mill, 2400
    lane, Cart Track, Mill, Yard, 70
    """)
  county.toggle_road(3)
  expect sheet(Plan(county)) == """
    Plow route from Yard
    3,500 m plowed + 1,000 m repeated = 4,500 m
    2 runs, limit 2,500 m

    Run 1 of 2: 2,000 m plowed + 0 m repeated = 2,000 m
    Step    Plowed  Repeated    So far  Direction
       1   1,000 m             1,000 m  Leave Yard on Main St to Mill
       2   1,000 m             2,000 m  Turn around on Main St to Yard
           2,000 m       0 m   2,000 m  Stop at Yard

    Run 2 of 2: 1,500 m plowed + 1,000 m repeated = 2,500 m
    Step    Plowed  Repeated    So far  Direction
       1   1,500 m             1,500 m  Leave Yard on Back Ln to Mill
       2             1,000 m   2,500 m  Take Main St to Yard [REPEAT]
           1,500 m   1,000 m   2,500 m  Stop at Yard

    Closed roads
      Cart Track between Mill and Yard

    Lanes that can't be plowed
      Long Ln from Yard to Mill, 2,400 m: too far, needs 3,400 m

    """
}

test "the sheet has no runs if every lane is too far" {
  expect sheet(Plan(dead_ends(599))).contains(
    "= 0 m\n0 runs, limit 599 m\n\n"
      + "No lane has a way there and back within the limit, so the plow stays at Yard.\n"
  )
}
