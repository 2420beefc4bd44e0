// What a tour has to be, in terms that only claims use. A *route* is a list of lanes to drive.
import ./network { LaneId, Network }
import ./reach { LeftOut }

// The route leaves the depot and returns to it along open lanes, each in its own direction. Staying
// at the depot counts.
pub spec fn is_round_trip(county: Network, route: [LaneId]) -> Bool {
  (every id in route {
    id < county.lanes.size and not county.roads[county.lanes[id].road].is_closed
  })
    and (every i in 1..route.size { county.lanes[route[i - 1]].to == county.lanes[route[i]].from })
    and if route.size > 0 {
      county.lanes[route[0]].from == county.depot
        and county.lanes[route[route.size - 1]].to == county.depot
    }
}

// A lane has a way there and back if some round trip drives it, and the route has all such lanes.
pub spec fn misses_no_lane(county: Network, route: [LaneId]) -> Bool {
  every other: List<LaneId> {
    if is_round_trip(county, other) {
      every id in other { route.has(id) }
    }
  }
}

// A lane is on the list exactly if the route doesn't drive it.
pub spec fn lists_the_rest(county: Network, route: [LaneId], left_out: [LeftOut]) -> Bool {
  every id in 0..county.lanes.size {
    route.has(id) != any left in left_out { left.lane == id }
  }
}

// No round trip that drives all of this route's lanes is shorter.
pub spec fn is_shortest(county: Network, route: [LaneId]) -> Bool {
  every other: List<LaneId> {
    if is_round_trip(county, other) and every id in route { other.has(id) } {
      route_length(county, route) <= route_length(county, other)
    }
  }
}

pub spec fn lane_length(county: Network, id: LaneId) -> Int {
  if id < county.lanes.size { county.lanes[id].length } else { 0 }
}

pub spec fn route_length(county: Network, route: [LaneId]) -> Int {
  route.sum(id => lane_length(county, id))
}
