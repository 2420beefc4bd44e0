// The junctions, roads and lanes of a county. Each is known by its position in its list.

pub type JunctionId = Size
pub type RoadId = Size
pub type LaneId = Size

// The upper limit is the largest cost that the graph library's searches take.
pub const max_lane_metres = 2_147_483_647
pub type Metres = Int where 1 <= it <= max_lane_metres

pub fn parse_metres(text: Str) -> Metres? { Metres.of(try text.to_int()) }

// What to say that a length or a limit has to be.
pub const metres_range: Text = "whole metres, from 1 to {max_lane_metres.with_commas()}"

pub data Position { east: i32, north: i32 }
pub data Junction { name: Text, position: Position? = none }

// One stretch of a street: all the lanes of that name between two junctions, in either direction.
pub data Road { street: Text, lanes: List<LaneId>, is_closed: Bool = false }

// A lane can only be driven from `from` to `to`.
pub data Lane { road: RoadId, from: JunctionId, to: JunctionId, length: Metres }

pub type Network {
  pub readonly junctions: List<Junction>,
  pub readonly roads: List<Road>,
  pub readonly lanes: List<Lane>,
  pub readonly depot: JunctionId,
  // The most that one run may drive.
  pub readonly limit: Metres? = none,
}
  where depot < junctions.size,
    every lane in lanes {
      lane.road < roads.size and lane.from < junctions.size and lane.to < junctions.size
    }
  claim roads_list_their_lanes(@roads, @lanes)
  claim roads_are_stretches(@roads, @lanes)

// The tour goes by each lane's road, and the screen by each road's lanes, so the two have to agree.
pub spec fn roads_list_their_lanes(roads: [Road], lanes: [Lane]) -> Bool {
  (every id, lane in lanes {
    lane.road < roads.size and roads[lane.road].lanes.count_of(id) == 1
  })
    and every id, road in roads {
      road.lanes.size > 0
        and every lane in road.lanes { lane < lanes.size and lanes[lane].road == id }
    }
}

// Two lanes share a road exactly if they have the same street and join the same junctions.
pub spec fn roads_are_stretches(roads: [Road], lanes: [Lane]) -> Bool {
  (every lane in lanes { lane.road < roads.size }) and every a in lanes {
    every b in lanes {
      (a.road == b.road) == (roads[a.road].street == roads[b.road].street and have_same_ends(a, b))
    }
  }
}

pub spec fn have_same_ends(a: Lane, b: Lane) -> Bool {
  (a.from == b.from and a.to == b.to) or (a.from == b.to and a.to == b.from)
}

pub fn Network.new(
  take junctions: List<Junction>,
  take roads: List<Road>,
  take lanes: List<Lane>,
  depot: JunctionId,
) -> Network {
  proved require roads_list_their_lanes(roads, lanes), roads_are_stretches(roads, lanes)

  Network { junctions, roads, lanes, depot }
}

// This road was closed or reopened, and nothing else changed.
pub spec fn is_toggled(before: Network, after: Network, id: RoadId) -> Bool {
  after.junctions == before.junctions
    and after.depot == before.depot
    and after.limit == before.limit
    and after.lanes == before.lanes
    and after.roads.size == before.roads.size
    and every other, road in before.roads {
      after.roads[other]
        == if other == id { Road { ..road, is_closed: not road.is_closed } } else { road }
    }
}

// Closes a road, or reopens it.
pub fn Network.toggle_road(edit self, id: RoadId) {
  claim is_toggled(old self, self, id)

  @roads[id].is_closed = not @roads[id].is_closed
}

// The map has this limit now, and nothing else changed.
pub spec fn is_limited(before: Network, after: Network, limit: Metres?) -> Bool {
  after.limit == limit
    and after.junctions == before.junctions
    and after.depot == before.depot
    and after.lanes == before.lanes
    and after.roads == before.roads
}

pub fn Network.set_limit(edit self, limit: Metres?) {
  claim is_limited(old self, self, limit)

  @limit = limit
}

pub fn Network.is_over_limit(self, length: Int) -> Bool { @limit is some(limit) and length > limit }

pub fn Network.name(self, junction: JunctionId) -> Str { @junctions[junction].name }

pub fn Network.street(self, lane: LaneId) -> Str { @roads[@lanes[lane].road].street }

pub fn Network.is_open(self, lane: LaneId) -> Bool { not @roads[@lanes[lane].road].is_closed }

// The lanes that have this one's street, start and end, including itself, in the map's order.
pub fn Network.lanes_like(self, lane: LaneId) -> List<LaneId> {
  this = @lanes[lane]
  @roads[this.road].lanes.filter(other => @lanes[other].to == this.to)
}

// Only a number can tell such lanes apart.
pub fn Network.is_numbered(self, lane: LaneId) -> Bool { @lanes_like(lane).size > 1 }

pub fn Network.length_of(self, lanes: [LaneId]) -> Int { lanes.sum(lane => @lanes[lane].length) }
