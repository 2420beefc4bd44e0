// Checks the reason that's given for leaving each lane out.
part of audit

pub fn check_reasons(county: Network, left_out: [LeftOut], found: Reach) -> Bool {
  claim if result {
    every left in left_out { has_true_reason(county, left) }
  }

  check_search(county, :there, found.there)
    and check_search(county, :back, found.back)
    and left_out.all(left => {
      left.lane < county.lanes.size and found.obstacle(county, left.lane) == left.obstacle
    })
}

// The search for the ways back follows each lane against its direction.
type Way = there | back

fn Way.near_end(self, lane: Lane) -> JunctionId {
  if self is :there { lane.from } else { lane.to }
}

fn Way.far_end(self, lane: Lane) -> JunctionId {
  if self is :there { lane.to } else { lane.from }
}

spec fn is_way(county: Network, way: Way, junction: JunctionId, route: [LaneId]) -> Bool {
  match way {
    :there => is_drive(county, county.depot, junction, route)
    :back => is_drive(county, junction, county.depot, route)
  }
}

// A search found enough if no open lane leads on from what it found. It didn't find too much if a
// lane leads to each junction from one of a lower rank, since such lanes can only go back to the
// depot.
fn check_search(county: Network, way: Way, search: Search) -> Bool {
  claim if result {
    search.has_way.size == county.junctions.size and every junction, has_way in search.has_way {
      has_way == any route: List<LaneId> { is_way(county, way, junction, route) }
    }
  }

  size = county.junctions.size
  if search.has_way.size != size or search.ranks.size != size { return false }
  if not search.has_way[county.depot] { return false }

  var is_vouched_for = List.filled(size, false)
  for id, lane in county.lanes {
    invariant every junction in 0..size {
      if is_vouched_for[junction] { has_voucher(county, way, search, junction) }
    }

    (near, far) = (way.near_end(lane), way.far_end(lane))
    if not county.is_open(id) or not search.has_way[near] { continue }
    if not search.has_way[far] { return false }
    if search.ranks[near] < search.ranks[far] { is_vouched_for[far] = true }
  }

  for junction, has_way in search.has_way {
    if has_way and junction != county.depot and not is_vouched_for[junction] { return false }
  }

  prove is_finished(county, way, search)
  prove every junction, has_way in search.has_way {
    has_way == any route: List<LaneId> { is_way(county, way, junction, route) }
  } by {
    search_is_exact(county, way, search, junction)
  }

  true
}

spec fn fits(county: Network, search: Search) -> Bool {
  search.has_way.size == county.junctions.size and search.ranks.size == county.junctions.size
}

spec fn vouches(county: Network, way: Way, search: Search, id: Int, junction: JunctionId) -> Bool {
  lane = county.lanes.get(id) else return false
  fits(county, search)
    and not county.roads[lane.road].is_closed
    and way.far_end(lane) == junction
    and search.has_way[way.near_end(lane)]
    and search.ranks[way.near_end(lane)] < search.ranks[junction]
}

spec fn has_voucher(county: Network, way: Way, search: Search, junction: JunctionId) -> Bool {
  any id in 0..county.lanes.size { vouches(county, way, search, id, junction) }
}

// What `check_search` tests.
spec fn is_finished(county: Network, way: Way, search: Search) -> Bool {
  fits(county, search)
    and search.has_way[county.depot]
    and (every lane in county.lanes {
      if not county.roads[lane.road].is_closed and search.has_way[way.near_end(lane)] {
        search.has_way[way.far_end(lane)]
      }
    })
    and every junction, has_way in search.has_way {
      if has_way and junction != county.depot { has_voucher(county, way, search, junction) }
    }
}

proof fn search_is_exact(county: Network, way: Way, search: Search, junction: JunctionId) {
  require is_finished(county, way, search), junction < county.junctions.size
  claim search.has_way[junction] == any route: List<LaneId> { is_way(county, way, junction, route) }

  if search.has_way[junction] {
    prove is_way(county, way, junction, vouched_way(county, way, search, junction))
  } else {
    prove every route: List<LaneId> { not is_way(county, way, junction, route) } by {
      no_way_is_missed(county, way, search, junction, route)
    }
  }
}

// Follows the lanes that vouch for each junction, as far as the depot.
spec fn vouched_way(county: Network, way: Way, search: Search, junction: JunctionId) -> [LaneId] {
  require is_finished(county, way, search),
    junction < county.junctions.size,
    search.has_way[junction]
  decreases search.ranks[junction]
  claim result.size <= search.ranks[junction], is_way(county, way, junction, result)

  if junction == county.depot { return [] }
  id = range_list(0, county.lanes.size)
      .find_where(each_id => vouches(county, way, search, each_id, junction))
    else return []
  rest = vouched_way(county, way, search, way.near_end(county.lanes[id]))
  if way is :there { rest + [id] } else { [id] + rest }
}

proof fn no_way_is_missed(
  county: Network,
  way: Way,
  search: Search,
  junction: JunctionId,
  route: [LaneId],
) {
  require is_finished(county, way, search), junction < county.junctions.size
  decreases route.size
  claim if is_way(county, way, junction, route) { search.has_way[junction] }

  if is_way(county, way, junction, route) and route.size > 0 {
    last = route.size - 1
    if way is :there {
      no_way_is_missed(county, way, search, county.lanes[route[last]].from, route[..last])
    } else {
      no_way_is_missed(county, way, search, county.lanes[route[0]].to, route[1..])
    }
  }
}
