// Why the checks in audit.stet are enough.
part of audit

proof fn stays_inside_fence(county: Network, route: [LaneId], found: Reach, other: [LaneId]) {
  require is_fenced(county, route, found)
  claim if is_round_trip(county, other) {
    every id in other { route.has(id) }
  }

  if is_round_trip(county, other) {
    prove every i in 0..other.size { route.has(other[i]) } by {
      has_way_there_at(county, route, found, other, i)
      has_way_back_at(county, route, found, other, i)
    }
  }
}

proof fn has_way_there_at(county: Network, route: [LaneId], found: Reach, other: [LaneId], i: Int) {
  require is_fenced(county, route, found), is_round_trip(county, other), 0 <= i < other.size
  decreases i
  claim found.there.has_way[county.lanes[other[i]].from]

  if i > 0 { has_way_there_at(county, route, found, other, i - 1) }
}

proof fn has_way_back_at(county: Network, route: [LaneId], found: Reach, other: [LaneId], i: Int) {
  require is_fenced(county, route, found), is_round_trip(county, other), 0 <= i < other.size
  decreases other.size - i
  claim found.back.has_way[county.lanes[other[i]].to]

  if i < other.size - 1 { has_way_back_at(county, route, found, other, i + 1) }
}

proof fn cannot_be_beaten(county: Network, route: [LaneId], heights: [Int], other: [LaneId]) {
  require is_round_trip(county, route), misses_no_lane(county, route)
  require heights.size == county.junctions.size
  require every id in 0..county.lanes.size { wastes_nothing(county, route, heights, id) }
  require other.size <= 1 << 48
  claim if is_round_trip(county, other) and every id in route { other.has(id) } {
    route_length(county, route) <= route_length(county, other)
  }

  if is_round_trip(county, other) and every id in route { other.has(id) } {
    pays_no_more_slack(county, heights, route, other)
    climbs_cancel(county, heights, route, route.size)
    climbs_cancel(county, heights, other, other.size)
  }
}

// The climbs of a drive's first `count` lanes add up to the height that it has gained.
proof fn climbs_cancel(county: Network, heights: [Int], route: [LaneId], count: Int) {
  require is_round_trip(county, route), heights.size == county.junctions.size
  require 0 <= count <= route.size
  decreases count
  claim route[..count].sum(id => slack(county, heights, id))
    == route[..count].sum(id => lane_length(county, id))
      + heights[county.depot]
      - heights[if count == 0 { county.depot } else { county.lanes[route[count - 1]].to }]

  if count > 0 { climbs_cancel(county, heights, route, count - 1) }
}

// Each lane of `route` that has any slack is paired off with a pass of `other`.
proof fn pays_no_more_slack(county: Network, heights: [Int], route: [LaneId], other: [LaneId]) {
  require every id in other { slack(county, heights, id) >= 0 }
  require every id in route {
    slack(county, heights, id) == 0 or route.count_of(id) <= other.count_of(id)
  }

  decreases route.size
  claim route.sum(id => slack(county, heights, id)) <= other.sum(id => slack(county, heights, id))

  if route.last() is some(last) {
    rest = route[..route.size - 1]
    if slack(county, heights, last) == 0 {
      pays_no_more_slack(county, heights, rest, other)
    } else if other.find(last) is some(at) {
      pays_no_more_slack(county, heights, rest, other.without(at))
    }
  }
}
