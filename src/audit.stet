// Checks a finished route against the rules. The checks are proved to be enough, so the searches
// that find a route need no proof, and nor does the evidence that they offer.
import ./balance { Trip, Ways }
import ./network { JunctionId, Lane, LaneId, Network }
import ./reach { Distance, LeftOut, Reach, Search }
import ./rules {
  can_drive, counts_the_ways, has_true_reason, have_same_lanes, is_distance, is_drive,
  is_round_trip, is_run, is_shortest, lane_length, lists_the_rest, misses_no_lane, route_length,
  trips_balance, trips_explain_repeats,
}

part audit_lemmas, audit_reasons, audit_trips

pub fn check_round_trip(county: Network, route: [LaneId]) -> Bool {
  claim result == is_round_trip(county, route)

  check_drive(county, county.depot, county.depot, route)
}

pub fn check_run(county: Network, route: [LaneId]) -> Bool {
  claim result == is_run(county, route)

  check_round_trip(county, route) and not county.is_over_limit(county.length_of(route))
}

fn check_drive(county: Network, from: JunctionId, to: JunctionId, route: [LaneId]) -> Bool {
  claim result == is_drive(county, from, to, route)

  var at = from
  for index, id in route {
    invariant at == if index == 0 { from } else { county.lanes[route[index - 1]].to }
    invariant if index > 0 { county.lanes[route[0]].from == from }

    if id >= county.lanes.size or not county.is_open(id) { return false }
    if county.lanes[id].from != at { return false }
    at = county.lanes[id].to
  }

  at == to
}

// How many times each id below `size` occurs.
fn tally(size: Size, ids: [Size]) -> List<Size> {
  proved require every id in ids { id < size }
  claim result.size == size
  claim every id in 0..size { result[id] == ids.count_of(id) }

  var counts = List<Size>.filled(size, 0)
  for id in ids { counts[id] += 1 }

  counts
}

pub fn check_coverage(county: Network, route: [LaneId], found: Reach) -> Bool {
  proved require is_round_trip(county, route)
  claim if result { misses_no_lane(county, route) }

  if not check_search(county, :there, found.there) { return false }
  if not check_search(county, :back, found.back) { return false }
  for id, count in tally(county.lanes.size, route) {
    if count == 0 and found.obstacle(county, id) is none { return false }
  }

  prove every other: List<LaneId> {
    if is_run(county, other) {
      every id in other { route.has(id) }
    }
  } by {
    meets_no_obstacle(county, found, other)
  }

  true
}

pub fn check_left_out(county: Network, route: [LaneId], left_out: [LeftOut]) -> Bool {
  proved require every id in route { id < county.lanes.size }
  claim if result { lists_the_rest(county, route, left_out) }

  passes = tally(county.lanes.size, route)
  var listings = List<Size>.filled(county.lanes.size, 0)
  for index, left in left_out {
    invariant every id in 0..listings.size {
      listings[id] == left_out[..index].count(earlier => earlier.lane == id)
    }

    if left.lane >= listings.size { return false }
    listings[left.lane] += 1
  }

  for id, count in passes {
    if listings[id] != Int(count == 0) { return false }
  }

  true
}

// Give each junction a height, and call a lane's length less its climb its *slack*. A round trip
// climbs nothing in all, so its length is the sum of its slacks. If no slack is negative, every
// tour has to pay each lane's slack at least once. So one that only repeats lanes with no slack
// can't be beaten.
pub fn check_shortest(county: Network, route: [LaneId], heights: [Int]) -> Bool {
  proved require is_round_trip(county, route)
  claim if result { is_shortest(county, route) }

  if heights.size != county.junctions.size { return false }
  passes = tally(county.lanes.size, route)
  for id, lane in county.lanes {
    climb = heights[lane.to] - heights[lane.from]
    if passes[id] > 0 and climb > lane.length { return false }
    if passes[id] > 1 and climb < lane.length { return false }
  }

  prove every other: List<LaneId> {
    if is_round_trip(county, other) and have_same_lanes(route, other) {
      route_length(county, route) <= route_length(county, other)
    }
  } by {
    cannot_be_beaten(county, route, heights, other)
  }

  true
}

spec fn slack(county: Network, heights: [Int], id: LaneId) -> Int {
  if id >= county.lanes.size or heights.size != county.junctions.size { return 0 }
  lane = county.lanes[id]
  lane.length - (heights[lane.to] - heights[lane.from])
}

spec fn wastes_nothing(county: Network, route: [LaneId], heights: [Int], id: LaneId) -> Bool {
  (if route.count_of(id) > 0 { slack(county, heights, id) >= 0 })
    and (if route.count_of(id) > 1 { slack(county, heights, id) == 0 })
}
