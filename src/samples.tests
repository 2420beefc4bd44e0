// Small maps for tests.
import random
import ./map_file
import ./network { LaneId, Metres, Network }

// Builds a map from lanes such as "AB5 BA7", where AB5 is 5 m long and goes from A to B. Each lane
// is a road of its own, whose street has that name. The junctions are A to F, and A is the depot.
pub fn sketch(lanes: Str) -> Network {
  var text = "depot, A\n"
  for name in "ABCDEF".chars { text.add("junction, {name}\n") }
  for word in lanes.words() {
    text.add("lane, {word}, {word[..1]}, {word[1..2]}, {word[2..]}\n")
  }

  map_file.parse(text)
}

pub fn alder_falls() -> Network { map_file.parse(map_file.sample) }

// A map of one straight street, and its sheet.
pub const line_text = """
  junction, Yard, 0, 0
  junction, Church, 400, 0
  junction, School, 700, 0
  junction, Mill, 1200, 0
  depot, Yard
  road, Main St, Yard, Church, 400
  road, Main St, Church, School, 300
  road, Main St, School, Mill, 500
  """

pub const line_sheet = """
  Plow route from Yard
  2,400 m plowed + 0 m repeated = 2,400 m

  Step    Plowed  Repeated    So far  Direction
   1-3   1,200 m             1,200 m  Leave Yard on Main St to Mill
   4-6   1,200 m             2,400 m  Turn around on Main St to Yard
         2,400 m       0 m   2,400 m  Stop at Yard

  """

pub const two_junction_ring = """
  junction, Yard
  junction, Mill
  depot, Yard
  lane, Ring Rd, Yard, Mill, 500
  lane, Ring Rd, Mill, Yard, 700
  """

const dead_end_roads = [
  "road, Main St, Yard, Gate, 1000",
  "road, East Rd, Gate, Farm, 500",
  "road, West Rd, Gate, Mill, 700",
  "road, North Rd, Yard, Hill, 300",
]

// The text of a map whose two-way roads lead to three dead ends, with its roads in this order. Two
// of those lie beyond Gate, so their runs share Main St.
pub fn dead_ends_text(order: [Int] = [0, 1, 2, 3]) -> Text {
  "junction, Yard\njunction, Gate\njunction, Farm\njunction, Mill\njunction, Hill\ndepot, Yard\n"
    + order.map(index => "{dead_end_roads[index]}\n").join("")
}

pub fn dead_ends(limit: Metres?) -> Network { limited(map_file.parse(dead_ends_text()), limit) }

pub fn limited(take county: Network, limit: Metres?) -> Network {
  county.set_limit(limit)
  county
}

// With so few junctions, places and lengths, generated lanes often meet, line up and tie.
pub type Corner = a | b | c | d | e
pub type Coordinate = Int where -3 <= it <= 3
pub type StreetNumber = Int where 0 <= it < max_lanes
pub type GeneratedLength = Int where 1 <= it <= 9

// From a limit that leaves every generated lane too far, to one that few lanes need half of.
pub type GeneratedLimit = Int where 1 <= it <= 45

// The slow model's time doubles with each lane.
const max_lanes = 12

pub data Place { east: Coordinate, north: Coordinate }
pub data GeneratedLane { street: StreetNumber, from: Corner, to: Corner, length: GeneratedLength }

// A `lane` or a `road` line of a map file.
pub data GeneratedLine { lane: GeneratedLane, is_two_way: Bool, dice: u8 }

pub type GeneratedLines = List<GeneratedLine>
  where it.size <= max_lanes, lane_count(it) <= max_lanes

fn lane_count(lines: [GeneratedLine]) -> Int { lines.size + lines.count(line => line.is_two_way) }

// A generated map file. Tests compare the program with this, and not with what it read.
pub data GeneratedMap {
  first_lines: GeneratedLines,
  is_crowded: Bool,
  depot: Corner,
  places: [Place; 5]?,
  seed: u32,
}

// Generated lists tend to be too short and too alike to need several trips, or to put several lines
// on one road. So a crowded map is filled up with random lines on two streets.
pub fn GeneratedMap.lines(self) -> List<GeneratedLine> {
  var lines: List<GeneratedLine> = @first_lines, rng = random.new(@seed)
  while @is_crowded and lane_count(lines) < max_lanes - 1 {
    (from, to) = (Corner.all[rng.below(5)], Corner.all[rng.below(5)])
    lane = GeneratedLane { street: rng.below(2), from, to, length: 1 + rng.below(9) }
    lines.push(GeneratedLine { lane, is_two_way: rng.below(5) == 0, dice: u8(rng.below(8)) })
  }

  lines
}

pub fn GeneratedMap.text(self) -> Text {
  var rows: List<Text> = ["depot, {@depot.name}"]
  for index, corner in Corner.all {
    place = @places.map(places => ", {places[index].east}, {places[index].north}") else ""
    rows.push("junction, {corner.name}{place}")
  }

  for line in @lines() {
    GeneratedLane { street, from, to, length } = line.lane
    kind = if line.is_two_way { "road" } else { "lane" }
    rows.push("{kind}, Street {street}, {from.name}, {to.name}, {length}")
  }

  var rng = random.new(@seed)
  rng.shuffle(edit rows)
  rows.join("\n")
}

pub fn GeneratedMap.lanes(self) -> List<GeneratedLane> {
  two_way = @lines().filter(line => line.is_two_way).map(line => line.lane)
  @lines().map(line => line.lane)
    + two_way.map(lane => GeneratedLane { ..lane, from: lane.to, to: lane.from })
}

pub fn GeneratedLane.shares_road_with(self, other: GeneratedLane) -> Bool {
  @street == other.street and [(other.from, other.to), (other.to, other.from)].has((@from, @to))
}

// A lane that was read from a generated map, as it was generated.
pub fn as_generated(county: Network, id: LaneId) -> GeneratedLane {
  lane = county.lanes[id]
  GeneratedLane {
    street: county.street(id).trim_prefix("Street ").to_int() else panic("streets are numbered"),
    from: Corner.from_name(county.name(lane.from)) else panic("junctions are corners"),
    to: Corner.from_name(county.name(lane.to)) else panic("junctions are corners"),
    length: lane.length,
  }
}

// Reads the map, and closes the road of each line whose dice show 7 more than a multiple of 8. So
// most are open.
pub fn generated(map: GeneratedMap) -> Network {
  var county = map_file.parse(map.text())
  closed = map.lines().filter(line => line.dice % 8 == 7)
  for id in 0..county.roads.size {
    lane = as_generated(county, county.roads[id].lanes[0])
    if closed.any(line => line.lane.shares_road_with(lane)) { county.toggle_road(id) }
  }

  county
}
