// Finds the lanes that the plow can drive to from the depot, and get back from, within the limit.
import graph
import ./network { JunctionId, LaneId, Network }

// In metres.
pub type Distance = Int where it >= 0

// The shortest drives between the depot and each junction, in one direction.
pub data Search {
  // This is none for a junction that has no such drive.
  distances: List<Distance?>,
  // The lane at that junction's end of its drive.
  end_lanes: List<LaneId?>,
}

// Where open lanes lead from the depot, and from where they lead to the depot.
pub data Reach { there: Search, back: Search }

// Why a lane can't be part of a tour.
pub type Obstacle =
  | closed
  | no_way_there
  | no_way_back
  | no_way_there_or_back
  // The shortest run that drives the lane needs this much, which is over the limit.
  | too_far(Distance)

pub data LeftOut { lane: LaneId, obstacle: Obstacle }

pub fn Reach.new(county: Network) -> Reach {
  open_lanes = List<LaneId>.filled_by(county.lanes.size, id => id).filter(id => county.is_open(id))
  edges: List<(Int, Int)> = open_lanes.map(id => (county.lanes[id].from, county.lanes[id].to))
  forward = graph.Network.from_edges(county.junctions.size, edges)
    else panic("a map has fewer than 2^30 junctions and lanes")
  Reach {
    there: Search(county, open_lanes, forward),
    back: Search(county, open_lanes, forward.reversed()),
  }
}

// `edges` has an edge for each of `lanes`, in order.
fn Search.new(county: Network, lanes: [LaneId], edges: graph.Network) -> Search {
  // allow(slow-guard): it loops over the starts, and there is only one.
  paths = edges.shortest_paths([county.depot], lanes.map(id => u32(county.lanes[id].length)))
  var search = Search { distances: [], end_lanes: [] }
  for junction in 0..county.junctions.size {
    search.distances.push(paths.cost(junction))
    search.end_lanes.push(paths.last_step(junction).map(((_, edge)) => lanes[edge]))
  }

  search
}

// A shortest drive from the depot to a junction that has a way there.
pub fn Reach.way_out(self, county: Network, to: JunctionId) -> List<LaneId> {
  var lanes = List<LaneId>(), at = to
  while @there.end_lanes[at] is some(lane) {
    lanes.push(lane)
    at = county.lanes[lane].from
  }

  lanes.reversed()
}

// A shortest drive to the depot from a junction that has a way back.
pub fn Reach.way_home(self, county: Network, from: JunctionId) -> List<LaneId> {
  var lanes = List<LaneId>(), at = from
  while @back.end_lanes[at] is some(lane) {
    lanes.push(lane)
    at = county.lanes[lane].to
  }

  lanes
}

// Returns none for a lane that has to be plowed.
pub fn Reach.obstacle(self, county: Network, id: LaneId) -> Obstacle? {
  if not county.is_open(id) { return :closed }
  lane = county.lanes[id]
  match (@there.distances[lane.from], @back.distances[lane.to]) {
    (some(out), some(home)) => {
      needs = out + lane.length + home
      if county.is_over_limit(needs) { :too_far(needs) } else { none }
    }
    (none, some(_)) => :no_way_there
    (some(_), none) => :no_way_back
    (none, none) => :no_way_there_or_back
  }
}

// Returns the lanes to plow, and then all the others.
pub fn Reach.sort_lanes(self, county: Network) -> (List<LaneId>, List<LeftOut>) {
  var to_plow = List<LaneId>(), left_out = List<LeftOut>()
  for lane in 0..county.lanes.size {
    if @obstacle(county, lane) is some(obstacle) {
      left_out.push(LeftOut { lane, obstacle })
    } else {
      to_plow.push(lane)
    }
  }

  (to_plow, left_out)
}
