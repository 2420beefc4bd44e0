import random
import ./directions { sheet }
import ./driver { expect_sheet_fits }
import ./map_file
import ./network { Metres }
import ./plan { Plan }
import ./samples { line_sheet, line_text }

fn sheet_for(map: Str) -> Text { sheet(Plan(map_file.parse(map))) }

// Each row's steps, length and direction, in all of the sheet's tables.
fn rows_for(map: Str) -> List<Text> {
  sheet_for(map).lines().filter_map(line => {
    cells = line.split_text("  ").filter(cell => not cell.is_blank()).map(cell => Text(cell.trim()))
    [steps, length, _, direction] = cells else return none
    if direction.starts_with("Stop at") { none } else { "{steps}, {length}, {direction}" }
  })
}

test "a straight street has one row each way, even if it bends a little" {
  expect sheet_for(line_text.replace("1200, 0", each("1200, 0", "1100, 200"))) == line_sheet
}

test "a change of street begins a row" {
  expect rows_for(line_text.replace("Main St, School", "Mill Rd, School")) == [
    "1-2, 700 m, Leave Yard on Main St to School",
    "3, 500 m, Go straight onto Mill Rd to Mill",
    "4, 500 m, Turn around on Mill Rd to School",
    "5-6, 700 m, Go straight onto Main St to Yard",
  ]
}

test "a turn begins a row" {
  expect rows_for(line_text.replace("1200, 0", "700, 500")) == [
    "1-2, 700 m, Leave Yard on Main St to School",
    "3, 500 m, Turn left on Main St to Mill",
    "4, 500 m, Turn around on Main St to School",
    "5-6, 700 m, Turn right on Main St to Yard",
  ]
}

test "with no positions, each step has its own row" {
  var map: Text = line_text
  for east in [0, 400, 700, 1200] { map = map.replace(", {east}, 0", "") }
  expect sheet_for(map) == """
    Plow route from Yard
    2,400 m plowed + 0 m repeated = 2,400 m

    Step    Plowed  Repeated    So far  Direction
       1     400 m               400 m  Leave Yard on Main St to Church
       2     300 m               700 m  Take Main St to School
       3     500 m             1,200 m  Take Main St to Mill
       4     500 m             1,700 m  Turn around on Main St to School
       5     300 m             2,000 m  Take Main St to Church
       6     400 m             2,400 m  Take Main St to Yard
           2,400 m       0 m   2,400 m  Stop at Yard

    """
}

test "passing the depot doesn't begin a row" {
  expect rows_for(line_text.replace("depot, Yard", "depot, Church")) == [
    "1, 300 m, Leave Church on Main St to School",
    "2, 500 m, Go straight on Main St to Mill",
    "3-5, 1,200 m, Turn around on Main St to Yard",
    "6, 400 m, Turn around on Main St to Church",
  ]
}

test "no row spans two runs" {
  expect rows_for(line_text.replace("depot, Yard", "depot, Church\nlimit, 1600")) == [
    "1, 300 m, Leave Church on Main St to School",
    "2, 500 m, Go straight on Main St to Mill",
    "3-4, 800 m, Turn around on Main St to Church",
    "1, 400 m, Leave Church on Main St to Yard",
    "2, 400 m, Turn around on Main St to Church",
  ]
}

// A straight two-way street from J0, with blocks of 100 m.
fn long_street(blocks: Int) -> Text {
  var map = "junction, J0, 0, 0\n"
  for end in 1..=blocks {
    map.add("junction, J{end}, {end}, 0\nroad, Main St, J{end - 1}, J{end}, 100\n")
  }

  map
}

test "the Step column widens to fit" {
  expect sheet_for(long_street(60) + "depot, J0") == """
    Plow route from J0
    12,000 m plowed + 0 m repeated = 12,000 m

      Step    Plowed  Repeated    So far  Direction
      1-60   6,000 m             6,000 m  Leave J0 on Main St to J60
    61-120   6,000 m            12,000 m  Turn around on Main St to J0
            12,000 m       0 m  12,000 m  Stop at J0

    """
}

test "the widest row needn't be the last, and widens only its own table" {
  text = sheet_for(
    long_street(11) + """
      junction, Yard, 0, 1
      junction, Hill, 0, 2
      depot, Yard
      limit, 2400
      road, Yard Ln, Yard, J0, 100
      road, Hill Rd, Yard, Hill, 100
      """
  )
  expect text.contains("\n Step  ") and text.contains("\n13-23  ") and text.contains("\n   24  ")
  expect text.contains("\nStep  ")
}

test "plowed steps and repeats don't share a row" {
  map = line_text.replace("road,", "lane,")
    + "\nlane, Back Ln, School, Yard, 800\nlane, Long Ln, Mill, Yard, 1300"
  expect sheet_for(map) == """
    Plow route from Yard
    3,300 m plowed + 700 m repeated = 4,000 m

    Step    Plowed  Repeated    So far  Direction
     1-2     700 m               700 m  Leave Yard on Main St to School
       3     800 m             1,500 m  Turn around onto Back Ln to Yard
     4-5               700 m   2,200 m  Turn around onto Main St to School [REPEAT]
       6     500 m             2,700 m  Go straight on Main St to Mill
       7   1,300 m             4,000 m  Turn around onto Long Ln to Yard
           3,300 m     700 m   4,000 m  Stop at Yard

    """
}

test "a numbered lane begins a row, which the steps after it may join" {
  expect rows_for(line_text + "\nroad, Main St, Church, School, 300") == [
    "1, 400 m, Leave Yard on Main St to Church",
    "2, 300 m, Go straight on Main St (lane 2 of 2) to School",
    "3, 300 m, Turn around on Main St (lane 2 of 2) to Church",
    "4-5, 800 m, Turn around on Main St (lane 1 of 2) to Mill",
    "6, 500 m, Turn around on Main St to School",
    "7-8, 700 m, Go straight on Main St (lane 1 of 2) to Yard",
  ]
}

// Main St goes round both sides of a green.
const green = """
  junction, Yard, 0, 0
  junction, North, 100, 10
  junction, South, 100, -10
  junction, Mill, 200, 0
  depot, Yard
  lane, Main St, Yard, North, 100
  lane, Main St, North, Mill, 100
  lane, Main St, Yard, South, 100
  lane, Main St, South, Mill, 100
  lane, Back Ln, Mill, Yard, 300
  """

test "where a street forks and meets itself again, the sheet names the branch" {
  // The second time, the turn says which it is, since North is to the right.
  expect rows_for(green) == [
    "1, 100 m, Leave Yard on Main St to North",
    "2, 100 m, Go straight on Main St to Mill",
    "3, 300 m, Turn right onto Back Ln to Yard",
    "4-5, 200 m, Turn left onto Main St to Mill",
    "6, 300 m, Turn left onto Back Ln to Yard [REPEAT]",
  ]
}

test "the sheet names the branch at a fork in the middle of a straight stretch" {
  map = green.replace("depot, Yard", "depot, Gate").replace("Mill, Yard", "Farm, Gate") + """

    junction, Gate, -100, 0
    junction, Farm, 300, 0
    lane, Main St, Gate, Yard, 100
    lane, Main St, Mill, Farm, 100
    """
  expect rows_for(map)[..3] == [
    "1, 100 m, Leave Gate on Main St to Yard",
    "2, 100 m, Go straight on Main St to South",
    "3-4, 200 m, Go straight on Main St to Farm",
  ]
}

test "a dead end makes a fork, but a branch that has another name or is closed doesn't" {
  joined = "Leave Yard on Main St to Mill"
  dead_end = green.replace("lane, Main St, South, Mill, 100", "")
  expect rows_for(dead_end)[0] == "1, 100 m, Leave Yard on Main St to North"
  expect sheet_for(dead_end.replace("Main St, Yard, South", "Green Ln, Yard, South"))
    .contains(joined)

  var county = map_file.parse(green)
  county.toggle_road(2)
  expect sheet(Plan(county)).contains(joined)
}

test "a row can go once round a ring, back to where it began, but no farther" {
  var map = "depot, J0\n"
  for at in 0..16 {
    angle = (F64(at) * 22.5).to_radians()
    map.add(
      "junction, J{at}, {(2000 + 1000 * angle.cos()).round()}, {(2000 + 1000 * angle.sin()).round()}\n"
    )
    map.add("road, Ring Rd, J{at}, J{(at + 1) % 16}, 10\n")
  }

  county = map_file.parse(map)
  once_round = county.roads.map(road => Leg { lane: road.lanes[0], is_repeat: false })
  expect divide(county, Exits(county), once_round + once_round)
    == [Row { first: 0, last: 0 }, Row { first: 1, last: 16 }, Row { first: 17, last: 31 }]
}

test "going on round a ring with two junctions is called turning around" {
  expect rows_for(samples.two_junction_ring)
    == ["1, 500 m, Leave Yard on Ring Rd to Mill", "2, 700 m, Turn around on Ring Rd to Yard"]
}

const by_church = """
  junction, Yard, 0, 0
  junction, Church, 500, 50
  junction, Mill, 1000, 0
  depot, Yard
  limit, 2200
  lane, Main St, Yard, Church, 500
  lane, Main St, Church, Mill, 500
  lane, Main St, Yard, Mill, 1000
  lane, Back Ln, Mill, Yard, 1200
  """

const rows_by_church: List<Text> = [
  "1, 500 m, Leave Yard on Main St to Church",
  "2, 500 m, Go straight on Main St to Mill",
  "3, 1,200 m, Turn right onto Back Ln to Yard",
]

test "two branches don't read alike, though one has more steps" {
  rows = rows_for(by_church)
  expect rows[..3] == rows_by_church
  expect rows[3] == "1, 1,000 m, Leave Yard on Main St to Mill"
}

test "a branch whose lanes have numbers is still a branch" {
  rows = rows_for(
    by_church
      .replace("limit, 2200", "junction, School, 500, -50")
      .replace(
        "lane, Main St, Yard, Mill, 1000",
        "lane, Main St, Yard, School, 500" + "\nlane, Main St, School, Mill, 500".repeat(2),
      )
  )
  expect rows[..3] == rows_by_church
  expect rows.map(row => Text(row.cut(',').0)) == List.filled_by(9, index => "{index + 1}")
}

// Lake Rd leads to Gate, and straight on round a one-way ring of 16 blocks back to Gate.
fn lake() -> Text {
  var map: Text = "junction, Yard, -1000, 0\njunction, Mill, 0, -1000\njunction, Gate, 0, 0\n"
  map.add("depot, Yard\nlane, Lake Rd, Yard, Gate, 1000\nlane, Lake Rd, Gate, R1, 400\n")
  for at in 1..=15 {
    angle = (F64(at) * 22.5).to_radians()
    (east, north) = ((1000 * angle.sin()).round(), (1000 - 1000 * angle.cos()).round())
    next: Text = if at == 15 { "Gate" } else { "R{at + 1}" }
    map.add("junction, R{at}, {east}, {north}\nlane, Lake Rd, R{at}, {next}, 400\n")
  }

  map + "lane, Mill Rd, Gate, Mill, 1000\nlane, Back Ln, Mill, Yard, 1400\n"
}

test "a row doesn't pass the junction that it names" {
  expect rows_for(lake()) == [
    "1-16, 7,000 m, Leave Yard on Lake Rd to R15",
    "17, 400 m, Go straight on Lake Rd to Gate",
    "18, 1,000 m, Turn right onto Mill Rd to Mill",
    "19, 1,400 m, Turn right onto Back Ln to Yard",
  ]
}

test "the sample town has three rows of several steps" {
  expect rows_for(map_file.sample).filter(row => row.contains("-")) == [
    "4-5, 800 m, Turn left onto Bridge St to Library",
    "7-9, 1,800 m, Turn around on North Rd to School",
    "15-16, 800 m, Turn right onto Rail Ave to Ferry",
  ]
}

// Generated maps seldom go straight on. Here nearly every lane is on one street, whose junctions
// are nearly in line, so it often forks, meets itself, has numbered lanes and is repeated in part.
fn braided_street(edit rng: random.Rng) -> Text {
  var map = "depot, J{rng.below(6)}\nlane, Back Ln, J5, J0, 9\n"
  for at in 0..6 { map.add("junction, J{at}, {4 * at}, {rng.below(2)}\n") }
  for index in 0..9 {
    from = if index < 5 { index } else { rng.below(5) }
    to = if index < 5 { from + 1 } else { min(from + 1 + rng.below(3), 5) }
    kind = if index % 5 == 2 and rng.below(2) == 0 { "road" } else { "lane" }
    street = if rng.below(8) == 0 { "Mill Rd" } else { "Main St" }
    map.add("{kind}, {street}, J{from}, J{to}, {1 + rng.below(3)}\n")
  }

  map
}

test "on a braided street, each row fits just one way, and is as long as it can be" (seed: u32) {
  var rng = random.new(seed)
  var county = map_file.parse(braided_street(edit rng))
  expect_sheet_fits(county, sheet(Plan(county)))
  county.set_limit(Metres.of(15 + rng.below(30)))
  county.toggle_road(1 + rng.below(county.roads.size - 1))
  expect_sheet_fits(county, sheet(Plan(county)))
}
