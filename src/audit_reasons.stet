// Checks the reason that's given for leaving each lane out.
part of audit

pub fn check_reasons(county: Network, left_out: [LeftOut], found: Reach) -> Bool {
  claim if result {
    every left in left_out { has_true_reason(county, left) }
  }

  check_search(county, :there, found.there)
    and check_search(county, :back, found.back)
    and left_out.all(left => {
      left.lane < county.lanes.size and found.obstacle(county, left.lane) == left.obstacle
    })
}

// The search for the ways back follows each lane against its direction.
type Way = there | back

fn Way.near_end(self, lane: Lane) -> JunctionId {
  if self is :there { lane.from } else { lane.to }
}

fn Way.far_end(self, lane: Lane) -> JunctionId {
  if self is :there { lane.to } else { lane.from }
}

spec fn is_way(county: Network, way: Way, junction: JunctionId, route: [LaneId]) -> Bool {
  match way {
    :there => is_drive(county, county.depot, junction, route)
    :back => is_drive(county, junction, county.depot, route)
  }
}

spec fn is_exact(county: Network, way: Way, junction: JunctionId, found: Distance?) -> Bool {
  (from, to) = if way is :there { (county.depot, junction) } else { (junction, county.depot) }
  if found is some(distance) {
    is_distance(county, from, to, distance)
  } else {
    not can_drive(county, from, to)
  }
}

// No distance is missing or too long if no open lane is a shortcut. None is too short if it's a
// lane's length more than another, since such lanes can only go back to the depot.
fn check_search(county: Network, way: Way, search: Search) -> Bool {
  claim if result { is_finished(county, way, search) }
  claim if result {
    every junction, distance in search.distances { is_exact(county, way, junction, distance) }
  }

  size = county.junctions.size
  if search.distances.size != size or search.distances[county.depot] != 0 { return false }

  var is_vouched_for = List.filled(size, false)
  for id, lane in county.lanes {
    invariant every junction in 0..size {
      if is_vouched_for[junction] { has_voucher(county, way, search, junction) }
    }

    if not county.is_open(id) { continue }
    near = search.distances[way.near_end(lane)] else continue
    far = search.distances[way.far_end(lane)] else return false
    if far - near > lane.length { return false }
    if far - near == lane.length { is_vouched_for[way.far_end(lane)] = true }
  }

  for junction, distance in search.distances {
    if distance is not none and junction != county.depot and not is_vouched_for[junction] {
      return false
    }
  }

  prove is_finished(county, way, search)
  prove every junction, distance in search.distances {
    is_exact(county, way, junction, distance)
  } by {
    search_is_exact(county, way, search, junction)
  }

  true
}

spec fn vouches(county: Network, way: Way, search: Search, id: Int, junction: JunctionId) -> Bool {
  lane = county.lanes.get(id) else return false
  search.distances.size == county.junctions.size
    and not county.roads[lane.road].is_closed
    and way.far_end(lane) == junction
    and search.distances[way.near_end(lane)] is some(near)
    and search.distances[junction] is some(far)
    and far == near + lane.length
}

spec fn has_voucher(county: Network, way: Way, search: Search, junction: JunctionId) -> Bool {
  any id in 0..county.lanes.size { vouches(county, way, search, id, junction) }
}

// What `check_search` tests.
spec fn is_finished(county: Network, way: Way, search: Search) -> Bool {
  search.distances.size == county.junctions.size
    and search.distances[county.depot] == 0
    and (every lane in county.lanes {
      if not county.roads[lane.road].is_closed
          and search.distances[way.near_end(lane)] is some(near) {
        search.distances[way.far_end(lane)] is some(far) and far <= near + lane.length
      }
    })
    and every junction, distance in search.distances {
      if distance is not none and junction != county.depot {
        has_voucher(county, way, search, junction)
      }
    }
}

proof fn search_is_exact(county: Network, way: Way, search: Search, junction: JunctionId) {
  require is_finished(county, way, search), junction < county.junctions.size
  claim is_exact(county, way, junction, search.distances[junction])

  if search.distances[junction] is not none {
    prove is_way(county, way, junction, vouched_way(county, way, search, junction))
  }

  prove every route: List<LaneId> {
    if is_way(county, way, junction, route) {
      search.distances[junction] is some(distance) and distance <= route_length(county, route)
    }
  } by {
    no_way_is_shorter(county, way, search, junction, route)
  }
}

spec fn count_nearer(distances: [Distance?], than: Int) -> Int {
  distances.count(found => found is some(distance) and distance < than)
}

// Follows the lanes that vouch for each junction, as far as the depot.
spec fn vouched_way(county: Network, way: Way, search: Search, junction: JunctionId) -> [LaneId] {
  require is_finished(county, way, search),
    junction < county.junctions.size,
    search.distances[junction] is not none
  decreases search.distances[junction] else 0
  claim is_way(county, way, junction, result)
  claim search.distances[junction] is some(distance)
    and route_length(county, result) == distance
    and result.size <= count_nearer(search.distances, distance)

  if junction == county.depot { return [] }
  id = range_list(0, county.lanes.size)
      .find_where(each_id => vouches(county, way, search, each_id, junction))
    else return []
  rest = vouched_way(county, way, search, way.near_end(county.lanes[id]))
  if way is :there { rest + [id] } else { [id] + rest }
}

proof fn no_way_is_shorter(
  county: Network,
  way: Way,
  search: Search,
  junction: JunctionId,
  route: [LaneId],
) {
  require is_finished(county, way, search), junction < county.junctions.size
  decreases route.size
  claim if is_way(county, way, junction, route) {
    search.distances[junction] is some(distance) and distance <= route_length(county, route)
  }

  if is_way(county, way, junction, route) and route.size > 0 {
    last = route.size - 1
    if way is :there {
      no_way_is_shorter(county, way, search, county.lanes[route[last]].from, route[..last])
    } else {
      no_way_is_shorter(county, way, search, county.lanes[route[0]].to, route[1..])
    }
  }
}
