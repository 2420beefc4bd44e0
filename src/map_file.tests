import ./samples { Corner, GeneratedMap, as_generated }

const two_junctions = "junction, A\njunction, B\ndepot, A\n"

fn mistake_in(text: Str) -> Text {
  _ = parse(text) catch e { return "{e.line else 0}: {e.message}" }
  "no mistake"
}

test "a lane goes one way, and a road has a lane each way" {
  county = parse("{two_junctions}lane, High St, B, A, 40\nroad, Low St, A, B, 70")
  expect county.lanes == [
    Lane { road: 0, from: 1, to: 0, length: 40 },
    Lane { road: 1, from: 0, to: 1, length: 70 },
    Lane { road: 1, from: 1, to: 0, length: 70 },
  ]
  expect county.street(0) == "High St" and county.name(county.depot) == "A"
}

test "lanes of one street between the same junctions are one road" {
  county = parse("{two_junctions}lane, X, A, B, 1\nlane, X, B, B, 2\nlane, X, B, A, 3")
  expect county.roads == [Road { street: "X", lanes: [0, 2] }, Road { street: "X", lanes: [1] }]
}

test "lines can be in any order, with comments and what a spreadsheet adds" {
  county = parse(
    "\u{feff}depot,St John's,,\r\n # A note, with commas\r\n,,,\r\n\r\n"
      + "junction,Café,0,0\r\njunction,St John's,-5,7,\r\n"
  )
  expect county.depot == 1 and county.junctions[1].position == Position { east: -5, north: 7 }
}

test "a comment ends at a carriage return" {
  expect parse("{two_junctions}# Added in May\rroad, New Rd, A, B, 5\r").lanes.size == 2
}

test "a mistake is reported with its line" {
  for (line, message) in [
    (
      "street, X, A, B, 1",
      "a line has to begin with junction, depot, limit, lane or road, and a comma",
    ),
    ("lane, X, A, C, 1", "there's no junction called C"),
    ("lane, X, A, B", "expected `lane, STREET, FROM, TO, METRES`"),
    ("road, X, A, B, 1,200", "expected `road, STREET, FROM, TO, METRES`"),
    ("lane, , A, B, 1", "a name is missing"),
    ("lane, X\x1b[2J, A, B, 1", "a name can't have a control character"),
    ("junction, A", "there's already a junction called A"),
    ("junction, C, 1", "expected `junction, NAME` or `junction, NAME, EAST, NORTH`"),
    ("junction, C, 1, 2", "give a position for every junction, or for none"),
    ("junction, C, 1, 2.5", "EAST and NORTH have to be whole numbers within 2,147,483,647 of zero"),
    ("depot, B", "there's already a depot"),
    ("limit", "expected `limit, METRES`"),
    ("limit, 3,400", "expected `limit, METRES`"),
    ("depot", "expected `depot, JUNCTION`"),
  ] {
    expect mistake_in(two_junctions + line) == "4: {message}"
  }

  expect mistake_in("") == "0: the map has no line `depot, JUNCTION`"
}

test "a length is a whole number of metres, above zero" {
  length = each("0", "-3", "1.5", "far", "2147483648", "99999999999999999999")
  expect mistake_in("{two_junctions}lane, X, A, B, {length}")
    == "4: a length has to be whole metres, from 1 to 2,147,483,647"
}

test "a map may have one limit, in the range of a length" {
  expect parse(two_junctions).limit is none
  expect parse("limit, 1\n{two_junctions}").limit == 1
  expect parse("{two_junctions}limit, 2147483647").limit == 2_147_483_647
  expect mistake_in("limit, 5\n{two_junctions}limit, 5") == "5: there's already a limit"
  expect mistake_in("{two_junctions}limit, {each("0", "-3", "1.5", "5 km", "2147483648")}")
    == "4: a limit has to be whole metres, from 1 to 2,147,483,647"
}

test "the sample map loads" {
  county = parse(sample)
  expect county.junctions.size == 15 and county.name(county.depot) == "Depot"
}

test "a map's depot, junctions and lanes are read as they were written" (map: GeneratedMap) {
  county = parse(map.text())
  expect county.name(county.depot) == map.depot.name
  expect county.junctions.size == Corner.all.size
  for index, corner in Corner.all {
    place = map.places.map(places => places[index])
    position = place.map(at => Position { east: i32(at.east), north: i32(at.north) })
    expect county.junctions.has(Junction { name: corner.name, position })
  }

  lanes = List.filled_by(county.lanes.size, id => as_generated(county, id))
  expect lanes.sorted_by(lane => "{lane}") == map.lanes().sorted_by(lane => "{lane}")
}

test "line endings and comments change neither the map nor a mistake's line" (
  map: GeneratedMap,
  dice: [u8; 4],
) {
  endings = ["\n", "\r\n", "\r", "\r\r\n"]
  commented = map.text().replace("\n", "\n# A note\n")
  lines = commented.lines()
  var text = ""
  for index, line in lines {
    text.add(line + endings[dice[index % dice.size] % endings.size])
  }

  expect parse(text) == parse(map.text())
  expect mistake_in(text + "depot, a") == "{lines.size + 1}: there's already a depot"
}

test "a road has the lanes of its street between its two ends, and no others" (map: GeneratedMap) {
  county = parse(map.text())
  ids = List<Size>.filled_by(county.lanes.size, id => id)
  for id, lane in county.lanes {
    expect county.roads[lane.road].lanes
      == ids.filter(other => as_generated(county, other).shares_road_with(as_generated(county, id)))
  }
}
