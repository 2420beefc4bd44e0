// A slow model, written from the spec alone.
import ./network { LaneId, Network }

const far = 1 << 50

pub fn is_drivable(county: Network, id: LaneId) -> Bool {
  not county.roads[county.lanes[id].road].is_closed
}

// The shortest drive between each two junctions, or `far` if there's none.
pub fn distances(county: Network) -> List<List<Int>> {
  ids = List<LaneId>.filled_by(county.lanes.size, id => id)
  distances_on(county, ids.filter(id => is_drivable(county, id)))
}

// The same, on just these lanes.
pub fn distances_on(county: Network, lanes: [LaneId]) -> List<List<Int>> {
  count = county.junctions.size
  var between = List.filled_by(count, a => List.filled_by(count, b => if a == b { 0 } else { far }))
  for id, lane in county.lanes {
    if lanes.has(id) {
      between[lane.from][lane.to] = min(between[lane.from][lane.to], lane.length)
    }
  }

  for via in 0..count {
    for a in 0..count {
      for b in 0..count {
        between[a][b] = min(between[a][b], between[a][via] + between[via][b])
      }
    }
  }

  between
}

pub fn lanes_to_plow(county: Network) -> List<LaneId> {
  between = distances(county)
  var found = List<LaneId>()
  for id, lane in county.lanes {
    needs = between[county.depot][lane.from] + lane.length + between[lane.to][county.depot]
    is_too_far = county.limit is some(limit) and needs > limit
    if is_drivable(county, id) and needs < far and not is_too_far { found.push(id) }
  }

  found
}

// Why a lane isn't plowed, in the sheet's words, or none if it is.
pub fn reason_left_out(county: Network, id: LaneId) -> Text? {
  if not is_drivable(county, id) { return "closed" }
  between = distances(county)
  var missing = List<Text>()
  if between[county.depot][county.lanes[id].from] == far { missing.push("there") }
  if between[county.lanes[id].to][county.depot] == far { missing.push("back") }
  if not missing.is_empty() { return "no way {missing.join(" or ")}" }

  lane = county.lanes[id]
  needs = between[county.depot][lane.from] + lane.length + between[lane.to][county.depot]
  if needs > try county.limit { "too far, needs {needs.with_commas()} m" } else { none }
}

// Tries every order of plowing the lanes. `best[done][at]` is the shortest drive that plows the
// set `done` and ends at the junction `at`.
pub fn shortest_tour(county: Network) -> Int {
  between = distances_on(county, lanes_to_plow(county))
  lanes = lanes_to_plow(county).map(id => county.lanes[id])
  var best = List.filled(1 << lanes.size, List.filled(county.junctions.size, far))
  best[0][county.depot] = 0
  for done in 0..best.size {
    for at in 0..county.junctions.size {
      for bit, lane in lanes {
        driven = best[done][at] + between[at][lane.from] + lane.length
        best[done | (1 << bit)][lane.to] = min(best[done | (1 << bit)][lane.to], driven)
      }
    }
  }

  var shortest = far
  for at, driven in best[best.size - 1] {
    shortest = min(shortest, driven + between[at][county.depot])
  }

  shortest
}

// The length of a run that takes the shortest drives to these steps of the tour, and home.
pub fn run_length(county: Network, between: [List<Int>], steps: [LaneId]) -> Int {
  between[county.depot][county.lanes[steps[0]].from]
    + steps.sum(id => county.lanes[id].length)
    + between[county.lanes[steps[steps.size - 1]].to][county.depot]
}

// Tries every set of cuts between the steps that the tour plows. Returns the least total length of
// those that fit the limit, and then the fewest runs.
pub fn best_cutting(county: Network, tour: [LaneId], limit: Int) -> (Int, Int) {
  between = distances(county)
  plowed = List<Size>.filled_by(tour.size, i => i).filter(i => not tour[..i].has(tour[i]))
  var best = (far, 0)
  for cuts in 0..1 << max(plowed.size - 1, 0) {
    var lengths = List<Int>(), first = 0
    for last in 0..plowed.size {
      if last < plowed.size - 1 and ((cuts >> last) & 1) == 0 { continue }
      lengths.push(run_length(county, between, tour[plowed[first]..plowed[last] + 1]))
      first = last + 1
    }

    cost = (lengths.sum(), lengths.size)
    if lengths.all(length => length <= limit) and cost < best { best = cost }
  }

  best
}
