// Finds the lanes that the plow can drive to from the depot, and get back from.
import graph
import ./network { JunctionId, LaneId, Network }

// For each junction, whether a search from the depot found it, and if so, how many it found first.
// The ranks are evidence for `audit.check_reasons`.
pub data Search { has_way: List<Bool>, ranks: List<u32> }

// Where open lanes lead from the depot, and from where they lead to the depot.
pub data Reach { there: Search, back: Search }

// Why a lane can't be part of a tour.
pub table Obstacle     | reason: Str {
  closed               | "closed"
  no_way_there         | "no way there"
  no_way_back          | "no way back"
  no_way_there_or_back | "no way there or back"
}

pub data LeftOut { lane: LaneId, obstacle: Obstacle }

pub fn Reach.new(county: Network) -> Reach {
  var edges = List<(Int, Int)>()
  for id, lane in county.lanes {
    if county.is_open(id) { edges.push((lane.from, lane.to)) }
  }

  open_lanes = graph.Graph.from_edges(county.junctions.size, edges)
    else panic("a map has fewer than 2^30 junctions and lanes")
  Reach {
    there: Search(open_lanes, county.depot),
    back: Search(open_lanes.reversed(), county.depot),
  }
}

fn Search.new(lanes: graph.Graph, depot: JunctionId) -> Search {
  require depot < lanes.node_count

  var has_way = List.filled(lanes.node_count, false), ranks = List.filled(lanes.node_count, u32(0))
  for rank, junction in lanes.reachable([depot]) {
    has_way[junction] = true
    ranks[junction] = u32(rank)
  }

  Search { has_way, ranks }
}

// Returns none for a lane that has to be plowed.
pub fn Reach.obstacle(self, county: Network, id: LaneId) -> Obstacle? {
  if not county.is_open(id) { return :closed }
  lane = county.lanes[id]
  match (@there.has_way[lane.from], @back.has_way[lane.to]) {
    (true, true) => none
    (false, true) => :no_way_there
    (true, false) => :no_way_back
    (false, false) => :no_way_there_or_back
  }
}

// Returns the lanes to plow, and then all the others.
pub fn Reach.sort_lanes(self, county: Network) -> (List<LaneId>, List<LeftOut>) {
  var to_plow = List<LaneId>(), left_out = List<LeftOut>()
  for lane in 0..county.lanes.size {
    if @obstacle(county, lane) is some(obstacle) {
      left_out.push(LeftOut { lane, obstacle })
    } else {
      to_plow.push(lane)
    }
  }

  (to_plow, left_out)
}
