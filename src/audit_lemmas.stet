// Why the checks in audit.stet are enough.
part of audit

// What comes before a lane in a run is a way there, and what comes after it is a way back.
proof fn meets_no_obstacle(county: Network, found: Reach, route: [LaneId]) {
  require is_finished(county, :there, found.there), is_finished(county, :back, found.back)
  claim if is_run(county, route) {
    every id in route { found.obstacle(county, id) is none }
  }

  if is_run(county, route) {
    prove every i in 0..route.size { found.obstacle(county, route[i]) is none } by {
      no_way_is_shorter(county, :there, found.there, county.lanes[route[i]].from, route[..i])
      no_way_is_shorter(county, :back, found.back, county.lanes[route[i]].to, route[i + 1..])
    }
  }
}

proof fn cannot_be_beaten(county: Network, route: [LaneId], heights: [Int], other: [LaneId]) {
  require is_round_trip(county, route)
  require heights.size == county.junctions.size
  require every id in 0..county.lanes.size { wastes_nothing(county, route, heights, id) }
  require other.size <= 1 << 48
  claim if is_round_trip(county, other) and have_same_lanes(route, other) {
    route_length(county, route) <= route_length(county, other)
  }

  if is_round_trip(county, other) and have_same_lanes(route, other) {
    pays_no_more_slack(county, heights, route, other)
    climbs_cancel(county, heights, route, route.size)
    climbs_cancel(county, heights, other, other.size)
  }
}

// The climbs of a drive's first `count` lanes add up to the height that it has gained.
proof fn climbs_cancel(county: Network, heights: [Int], route: [LaneId], count: Int) {
  require is_round_trip(county, route), heights.size == county.junctions.size
  require 0 <= count <= route.size
  decreases count
  claim route[..count].sum(id => slack(county, heights, id))
    == route[..count].sum(id => lane_length(county, id))
      + heights[county.depot]
      - heights[if count == 0 { county.depot } else { county.lanes[route[count - 1]].to }]

  if count > 0 { climbs_cancel(county, heights, route, count - 1) }
}

// Each lane of `route` that has any slack is paired off with a pass of `other`.
proof fn pays_no_more_slack(county: Network, heights: [Int], route: [LaneId], other: [LaneId]) {
  require every id in other { slack(county, heights, id) >= 0 }
  require every id in route {
    slack(county, heights, id) == 0 or route.count_of(id) <= other.count_of(id)
  }

  decreases route.size
  claim route.sum(id => slack(county, heights, id)) <= other.sum(id => slack(county, heights, id))

  if route.last() is some(last) {
    rest = route[..route.size - 1]
    if slack(county, heights, last) == 0 {
      pays_no_more_slack(county, heights, rest, other)
    } else if other.find(last) is some(at) {
      pays_no_more_slack(county, heights, rest, other.without(at))
    }
  }
}
