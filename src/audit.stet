// Checks a finished route against the rules. The checks are proved to be enough, so the searches
// that find a route need no proof, and nor does the evidence that they offer.
import ./network { JunctionId, Lane, LaneId, Network }
import ./reach { LeftOut, Reach, Search }
import ./rules {
  can_drive, has_true_reason, is_drive, is_round_trip, is_shortest, lane_length, lists_the_rest,
  misses_no_lane, route_length,
}

part audit_lemmas, audit_reasons

pub fn check_round_trip(county: Network, route: [LaneId]) -> Bool {
  claim result == is_round_trip(county, route)

  var at = county.depot
  for index, id in route {
    invariant at == if index == 0 { county.depot } else { county.lanes[route[index - 1]].to }
    invariant if index > 0 { county.lanes[route[0]].from == county.depot }

    if id >= county.lanes.size or not county.is_open(id) { return false }
    if county.lanes[id].from != at { return false }
    at = county.lanes[id].to
  }

  at == county.depot
}

// How many times the route drives each lane.
fn count_passes(county: Network, route: [LaneId]) -> List<Size> {
  proved require every id in route { id < county.lanes.size }
  claim result.size == county.lanes.size
  claim every id in 0..county.lanes.size { result[id] == route.count_of(id) }

  var passes = List<Size>.filled(county.lanes.size, 0)
  for id in route { passes[id] += 1 }

  passes
}

// No open lane leads out of the junctions with a way there, or into those with a way back, and the
// route has every open lane from the first group to the second.
spec fn is_fenced(county: Network, route: [LaneId], found: Reach) -> Bool {
  found.there.has_way.size == county.junctions.size
    and found.back.has_way.size == county.junctions.size
    and found.there.has_way[county.depot]
    and found.back.has_way[county.depot]
    and every id, lane in county.lanes {
      if not county.roads[lane.road].is_closed {
        (if found.there.has_way[lane.from] { found.there.has_way[lane.to] })
          and (if found.back.has_way[lane.to] { found.back.has_way[lane.from] })
          and (if found.there.has_way[lane.from] and found.back.has_way[lane.to] { route.has(id) })
      }
    }
}

pub fn check_coverage(county: Network, route: [LaneId], found: Reach) -> Bool {
  proved require is_round_trip(county, route)
  claim if result { misses_no_lane(county, route) }

  (there, back) = (found.there.has_way[..], found.back.has_way[..])
  if there.size != county.junctions.size or back.size != county.junctions.size { return false }
  if not there[county.depot] or not back[county.depot] { return false }

  passes = count_passes(county, route)
  for id, lane in county.lanes {
    if not county.is_open(id) { continue }
    if there[lane.from] and not there[lane.to] { return false }
    if back[lane.to] and not back[lane.from] { return false }
    if there[lane.from] and back[lane.to] and passes[id] == 0 { return false }
  }

  // The tests above establish the fence, and no round trip can get outside it.
  prove is_fenced(county, route, found)
  prove every other: List<LaneId> {
    if is_round_trip(county, other) {
      every id in other { route.has(id) }
    }
  } by {
    stays_inside_fence(county, route, found, other)
  }

  true
}

pub fn check_left_out(county: Network, route: [LaneId], left_out: [LeftOut]) -> Bool {
  proved require is_round_trip(county, route)
  claim if result { lists_the_rest(county, route, left_out) }

  passes = count_passes(county, route)
  var listings = List<Size>.filled(county.lanes.size, 0)
  for index, left in left_out {
    invariant every id in 0..listings.size {
      listings[id] == left_out[..index].count(earlier => earlier.lane == id)
    }

    if left.lane >= listings.size { return false }
    listings[left.lane] += 1
  }

  for id, count in passes {
    if listings[id] != Int(count == 0) { return false }
  }

  true
}

// Give each junction a height, and call a lane's length less its climb its *slack*. A round trip
// climbs nothing in all, so its length is the sum of its slacks. If no slack is negative, every
// tour has to pay each lane's slack at least once. So one that only repeats lanes with no slack
// can't be beaten.
pub fn check_shortest(county: Network, route: [LaneId], heights: [Int]) -> Bool {
  proved require is_round_trip(county, route), misses_no_lane(county, route)
  claim if result { is_shortest(county, route) }

  if heights.size != county.junctions.size { return false }
  passes = count_passes(county, route)
  for id, lane in county.lanes {
    climb = heights[lane.to] - heights[lane.from]
    if passes[id] > 0 and climb > lane.length { return false }
    if passes[id] > 1 and climb < lane.length { return false }
  }

  prove every other: List<LaneId> {
    if is_round_trip(county, other) and every id in route { other.has(id) } {
      route_length(county, route) <= route_length(county, other)
    }
  } by {
    cannot_be_beaten(county, route, heights, other)
  }

  true
}

spec fn slack(county: Network, heights: [Int], id: LaneId) -> Int {
  if id >= county.lanes.size or heights.size != county.junctions.size { return 0 }
  lane = county.lanes[id]
  lane.length - (heights[lane.to] - heights[lane.from])
}

spec fn wastes_nothing(county: Network, route: [LaneId], heights: [Int], id: LaneId) -> Bool {
  (if route.count_of(id) > 0 { slack(county, heights, id) >= 0 })
    and (if route.count_of(id) > 1 { slack(county, heights, id) == 0 })
}
