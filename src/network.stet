// The junctions, roads and lanes of a county. Each is known by its position in its list.

pub type JunctionId = Size
pub type RoadId = Size
pub type LaneId = Size

// The upper limit is the largest cost that the graph library's searches take.
pub const max_lane_metres = 2_147_483_647
pub type Metres = Int where 1 <= it <= max_lane_metres

pub data Position { east: i32, north: i32 }
pub data Junction { name: Text, position: Position? = none }

// One stretch of a street: all the lanes of that name between two junctions, in either direction.
pub data Road { street: Text, lanes: List<LaneId>, is_closed: Bool = false }

// A lane can only be driven from `from` to `to`.
pub data Lane { road: RoadId, from: JunctionId, to: JunctionId, length: Metres }

pub data Network {
  junctions: List<Junction>,
  roads: List<Road>,
  lanes: List<Lane>,
  depot: JunctionId,
}
  where depot < junctions.size,
    every lane in lanes {
      lane.road < roads.size and lane.from < junctions.size and lane.to < junctions.size
    }

pub fn Network.name(self, junction: JunctionId) -> Str { @junctions[junction].name }

pub fn Network.street(self, lane: LaneId) -> Str { @roads[@lanes[lane].road].street }

pub fn Network.is_open(self, lane: LaneId) -> Bool { not @roads[@lanes[lane].road].is_closed }

pub fn Network.length_of(self, lanes: [LaneId]) -> Int { lanes.sum(lane => @lanes[lane].length) }
