// What a tour has to be, in terms that only claims use. A *route* is a list of lanes to drive.
import ./balance { Trip, Ways }
import ./network { JunctionId, LaneId, Network }
import ./reach { LeftOut }

// The route leaves the depot and returns to it along open lanes, each in its own direction. Staying
// at the depot counts.
pub spec fn is_round_trip(county: Network, route: [LaneId]) -> Bool {
  (every id in route {
    id < county.lanes.size and not county.roads[county.lanes[id].road].is_closed
  })
    and (every i in 1..route.size { county.lanes[route[i - 1]].to == county.lanes[route[i]].from })
    and if route.size > 0 {
      county.lanes[route[0]].from == county.depot
        and county.lanes[route[route.size - 1]].to == county.depot
    }
}

pub spec fn fits_limit(county: Network, length: Int) -> Bool {
  if county.limit is some(limit) { length <= limit } else { true }
}

// A round trip that a plow can finish. With no limit, that's any round trip.
pub spec fn is_run(county: Network, route: [LaneId]) -> Bool {
  is_round_trip(county, route) and fits_limit(county, route_length(county, route))
}

// A lane can be plowed if some run drives it, and the route has all such lanes.
pub spec fn misses_no_lane(county: Network, route: [LaneId]) -> Bool {
  every other: List<LaneId> {
    if is_run(county, other) {
      every id in other { route.has(id) }
    }
  }
}

// The list has each lane that the route doesn't drive, once, and none that it does.
pub spec fn lists_the_rest(county: Network, route: [LaneId], left_out: [LeftOut]) -> Bool {
  every id in 0..county.lanes.size {
    left_out.count(left => left.lane == id) == if route.has(id) { 0 } else { 1 }
  }
}

// The route leads between two junctions along open lanes, each in its own direction.
pub spec fn is_drive(county: Network, from: JunctionId, to: JunctionId, route: [LaneId]) -> Bool {
  (every id in route {
    id < county.lanes.size and not county.roads[county.lanes[id].road].is_closed
  })
    and (every i in 1..route.size { county.lanes[route[i - 1]].to == county.lanes[route[i]].from })
    and if route.size == 0 {
      from == to
    } else {
      county.lanes[route[0]].from == from and county.lanes[route[route.size - 1]].to == to
    }
}

pub spec fn can_drive(county: Network, from: JunctionId, to: JunctionId) -> Bool {
  any route: List<LaneId> { is_drive(county, from, to, route) }
}

// The shortest drive between two junctions has this length.
pub spec fn is_distance(county: Network, from: JunctionId, to: JunctionId, length: Int) -> Bool {
  (any route: List<LaneId> {
    is_drive(county, from, to, route) and route_length(county, route) == length
  })
    and every route: List<LaneId> {
      if is_drive(county, from, to, route) { length <= route_length(county, route) }
    }
}

pub spec fn has_true_reason(county: Network, left: LeftOut) -> Bool {
  lane = county.lanes.get(left.lane) else return false
  is_closed = county.roads[lane.road].is_closed
  there = can_drive(county, county.depot, lane.from)
  back = can_drive(county, lane.to, county.depot)
  match left.obstacle {
    :closed => is_closed
    :no_way_there => not is_closed and not there and back
    :no_way_back => not is_closed and there and not back
    :no_way_there_or_back => not is_closed and not there and not back
    :too_far(needs) => not is_closed and not fits_limit(county, needs) and any out: Int {
      is_distance(county, county.depot, lane.from, out)
        and is_distance(county, lane.to, county.depot, needs - out - lane.length)
    }
  }
}

pub spec fn have_same_lanes(route: [LaneId], other: [LaneId]) -> Bool {
  (every id in route { other.has(id) }) and every id in other { route.has(id) }
}

// No round trip that drives just this route's lanes is shorter. With no limit, `misses_no_lane`
// leaves no other lanes for one to drive.
pub spec fn is_shortest(county: Network, route: [LaneId]) -> Bool {
  every other: List<LaneId> {
    if is_round_trip(county, other) and have_same_lanes(route, other) {
      route_length(county, route) <= route_length(county, other)
    }
  }
}

pub spec fn lane_length(county: Network, id: LaneId) -> Int {
  if id < county.lanes.size { county.lanes[id].length } else { 0 }
}

pub spec fn route_length(county: Network, route: [LaneId]) -> Int {
  route.sum(id => lane_length(county, id))
}

// Each junction's ways in and out are those of the lanes that are plowed.
pub spec fn counts_the_ways(county: Network, plowed: [LaneId], ways: [Ways]) -> Bool {
  ways.size == county.junctions.size and every junction, counted in ways {
    counted.inward == plowed.count(id => county.lanes.get(id)?.to == junction)
      and counted.outward == plowed.count(id => county.lanes.get(id)?.from == junction)
  }
}

// Each trip can be driven. One leaves a junction for each way out that it lacks, and one arrives
// for each way in that it lacks.
pub spec fn trips_balance(county: Network, ways: [Ways], trips: [Trip]) -> Bool {
  (every trip in trips {
    trip.from < ways.size
      and trip.to < ways.size
      and is_drive(county, trip.from, trip.to, trip.lanes)
  })
    and every junction, counted in ways {
      trips.count(trip => trip.from == junction) == max(counted.inward - counted.outward, 0)
        and trips.count(trip => trip.to == junction) == max(counted.outward - counted.inward, 0)
    }
}

// The trip leads from a junction with too few ways out to one with too few ways in.
pub spec fn is_needed(ways: [Ways], trip: Trip) -> Bool {
  from = ways.get(trip.from) else return false
  to = ways.get(trip.to) else return false
  from.outward < from.inward and to.inward < to.outward
}

// A lane has one repeat for each trip that uses it, and the trips add up to the repeated length.
pub spec fn trips_explain_repeats(county: Network, trips: [Trip], repeats: [LaneId]) -> Bool {
  (every id in 0..county.lanes.size {
    trips.count(trip => trip.lanes.has(id)) == repeats.count_of(id)
  }) and trips.sum(trip => route_length(county, trip.lanes)) == route_length(county, repeats)
}
