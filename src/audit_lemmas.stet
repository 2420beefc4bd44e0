// Why the checks in audit.stet are enough.
part of audit

proof fn stays_inside_fence(county: Network, route: [LaneId], found: Reach, other: [LaneId]) {
  require is_fenced(county, route, found)
  claim if is_round_trip(county, other) {
    every id in other { route.has(id) }
  }

  if is_round_trip(county, other) {
    prove every i in 0..other.size { route.has(other[i]) } by {
      has_way_there_at(county, route, found, other, i)
      has_way_back_at(county, route, found, other, i)
    }
  }
}

proof fn has_way_there_at(county: Network, route: [LaneId], found: Reach, other: [LaneId], i: Int) {
  require is_fenced(county, route, found), is_round_trip(county, other), 0 <= i < other.size
  decreases i
  claim found.has_way_there[county.lanes[other[i]].from]

  if i > 0 { has_way_there_at(county, route, found, other, i - 1) }
}

proof fn has_way_back_at(county: Network, route: [LaneId], found: Reach, other: [LaneId], i: Int) {
  require is_fenced(county, route, found), is_round_trip(county, other), 0 <= i < other.size
  decreases other.size - i
  claim found.has_way_back[county.lanes[other[i]].to]

  if i < other.size - 1 { has_way_back_at(county, route, found, other, i + 1) }
}
