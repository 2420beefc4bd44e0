// Small maps for tests.
import ./map_file
import ./network { Junction, Lane, Network, Road }

// Builds a map from lanes such as "AB5 BA7", where AB5 is 5 m long and goes from A to B. Each lane
// is a road of its own, whose street has that name. The junctions are A to F, and A is the depot.
pub fn sketch(lanes: Str) -> Network {
  var text = "depot, A\n"
  for name in "ABCDEF".chars { text.add("junction, {name}\n") }
  for word in lanes.words() {
    text.add("lane, {word}, {word[..1]}, {word[1..2]}, {word[2..]}\n")
  }

  map_file.parse(text)
}

pub fn alder_falls() -> Network { map_file.parse(map_file.sample) }

// With so few junctions and lengths, generated lanes often meet, run side by side and tie.
pub type Corner = a | b | c | d | e
pub data DrawnLane { from: Corner, to: Corner, length: DrawnLength, dice: u8 }
pub type DrawnLength = Int where 1 <= it <= 9
pub type DrawnLanes = List<DrawnLane> where it.size <= 12

// A lane is closed if its dice show 7 more than a multiple of 8, so most are open.
pub fn drawn(lanes: [DrawnLane]) -> Network {
  var roads = List<Road>(), made = List<Lane>()
  for id, lane in lanes {
    roads.push(Road { street: "Street {id}", lanes: [id], is_closed: lane.dice % 8 == 7 })
    made.push(Lane { road: id, from: Int(lane.from), to: Int(lane.to), length: lane.length })
  }

  junctions = Corner.all.map(corner => Junction { name: corner.name })
  Network { junctions, roads, lanes: made, depot: 0 }
}
