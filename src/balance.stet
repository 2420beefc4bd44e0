// Finds the junctions with unequal ways in and out, and the cheapest extra travel to balance them.
import graph
import ./network { JunctionId, LaneId, Network }

// How many of the lanes to plow enter and leave a junction.
pub data Ways { inward: Size = 0, outward: Size = 0 }

// If this is above zero, the plow arrives that many times with no fresh lane to leave by.
pub fn Ways.surplus(self) -> Int { @inward - @outward }

// An extra drive from a junction with too many ways in to one with too many ways out.
pub data Trip { from: JunctionId, to: JunctionId, lanes: List<LaneId> }

pub fn count_ways(county: Network, to_plow: [LaneId]) -> List<Ways> {
  var ways = List.filled(county.junctions.size, Ways {})
  for id in to_plow {
    ways[county.lanes[id].from].outward += 1
    ways[county.lanes[id].to].inward += 1
  }

  ways
}

// Returns the trips that balance every junction with the least distance in all.
pub fn extra_trips(county: Network, to_plow: [LaneId], ways: [Ways]) -> List<Trip> {
  // For each junction, the extra passes that leave it and aren't part of a trip yet.
  var exits = List.filled(county.junctions.size, List<LaneId>())
  for index, count in cheapest_repeats(county, to_plow, ways) {
    lane = to_plow[index]
    exits[county.lanes[lane].from].grow_by(count, lane)
  }

  var surplus = ways.map(each_way => each_way.surplus()), trips = List<Trip>()
  for from in 0..surplus.size {
    while surplus[from] > 0 {
      var to = from, lanes = List<LaneId>()
      while surplus[to] >= 0 {
        lane = exits[to].pop() else panic("a flow only ends where a way in is missing")
        lanes.push(lane)
        to = county.lanes[lane].to
      }

      surplus[from] -= 1
      surplus[to] += 1
      trips.push(Trip { from, to, lanes })
    }
  }

  trips
}

// Returns how many extra times to drive each of `to_plow`. That's the cheapest flow from a source
// that feeds each junction's surplus to a sink that drains each shortage. Sending each surplus to
// the nearest shortage in turn wouldn't do, since it can leave a later one with far to go.
fn cheapest_repeats(county: Network, to_plow: [LaneId], ways: [Ways]) -> List<u32> {
  source = county.junctions.size
  sink = source + 1
  trip_count = ways.sum(each_way => max(each_way.surplus(), 0))

  var edges = List<(Int, Int)>(), capacities = List<u32>(), costs = List<u32>()
  for id in to_plow {
    lane = county.lanes[id]
    edges.push((lane.from, lane.to))
    capacities.push(u32(trip_count))
    costs.push(u32(lane.length))
  }

  for junction, each_way in ways {
    surplus = each_way.surplus()
    if surplus == 0 { continue }
    edges.push(if surplus > 0 { (source, junction) } else { (junction, sink) })
    capacities.push(u32(surplus.abs()))
    costs.push(0)
  }

  pipes = graph.Network.from_edges(sink + 1, edges)
    else panic("a map has fewer than 2^30 junctions and lanes")
  flow = pipes.min_cost_flow(source, sink, capacities, costs, trip_count)
  copy flow.edge_flows[..to_plow.size]
}

// Returns the evidence that `audit.check_shortest` needs. A junction's height is its distance from
// the depot, where undoing a repeat counts as a step backward with a negative length. A ring with a
// negative length would be a way to save distance.
pub fn heights(county: Network, to_plow: [LaneId], trips: [Trip]) -> List<Int> {
  var edges = List<(Int, Int)>(), costs = List<i32>()
  for id in to_plow {
    lane = county.lanes[id]
    edges.push((lane.from, lane.to))
    costs.push(i32(lane.length))
  }

  for id in Set.of(trips.flat_map(trip => trip.lanes)) {
    lane = county.lanes[id]
    edges.push((lane.to, lane.from))
    costs.push(i32(-lane.length))
  }

  steps = graph.Network.from_edges(county.junctions.size, edges)
    else panic("a map has fewer than 2^30 junctions and lanes")
  paths = steps.bellman_ford([county.depot], costs) catch _ {
    panic("the trips aren't the cheapest")
  }

  // The height of a junction that's off the tour doesn't matter.
  List.filled_by(county.junctions.size, junction => paths.cost(junction) else 0)
}
