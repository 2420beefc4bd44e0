import ./samples { DrawnMap, alder_falls, drawn, sketch }

// A slow model, written from the spec alone.

const far = 1 << 50

fn is_drivable(county: Network, id: LaneId) -> Bool {
  not county.roads[county.lanes[id].road].is_closed
}

// The shortest drive between each two junctions, or `far` if there's none.
fn distances(county: Network) -> List<List<Int>> {
  count = county.junctions.size
  var between = List.filled_by(count, a => List.filled_by(count, b => if a == b { 0 } else { far }))
  for id, lane in county.lanes {
    if is_drivable(county, id) {
      between[lane.from][lane.to] = min(between[lane.from][lane.to], lane.length)
    }
  }

  for via in 0..count {
    for a in 0..count {
      for b in 0..count {
        between[a][b] = min(between[a][b], between[a][via] + between[via][b])
      }
    }
  }

  between
}

fn lanes_to_plow(county: Network) -> List<LaneId> {
  between = distances(county)
  var found = List<LaneId>()
  for id, lane in county.lanes {
    there_and_back = between[county.depot][lane.from] + between[lane.to][county.depot]
    if is_drivable(county, id) and there_and_back < far { found.push(id) }
  }

  found
}

// Tries every order of plowing the lanes. `best[done][at]` is the shortest drive that plows the
// set `done` and ends at the junction `at`.
fn shortest_tour(county: Network) -> Int {
  between = distances(county)
  lanes = lanes_to_plow(county).map(id => county.lanes[id])
  var best = List.filled(1 << lanes.size, List.filled(county.junctions.size, far))
  best[0][county.depot] = 0
  for done in 0..best.size {
    for at in 0..county.junctions.size {
      for bit, lane in lanes {
        driven = best[done][at] + between[at][lane.from] + lane.length
        best[done | (1 << bit)][lane.to] = min(best[done | (1 << bit)][lane.to], driven)
      }
    }
  }

  var shortest = far
  for at, driven in best[best.size - 1] {
    shortest = min(shortest, driven + between[at][county.depot])
  }

  shortest
}

fn expect_follows_the_spec(county: Network) {
  made = Plan(county)
  var at = county.depot, cleared = List<LaneId>()
  for leg in made.legs {
    expect county.lanes[leg.lane].from == at and is_drivable(county, leg.lane)
    expect leg.is_repeat == cleared.has(leg.lane)
    if not leg.is_repeat { cleared.push(leg.lane) }
    at = county.lanes[leg.lane].to
  }

  expect at == county.depot
  expect cleared.sorted() == lanes_to_plow(county)
  expect (cleared + made.left_out.map(left => left.lane)).sorted()
    == List.filled_by(county.lanes.size, id => id)

  plowed = cleared.sum(id => county.lanes[id].length)
  total = shortest_tour(county)
  expect made.lengths == Lengths { plowed, repeated: total - plowed, total }
  expect made.trips.sum(trip => trip.lanes.sum(id => county.lanes[id].length)) == total - plowed
}

test "the tour is legal, complete and as short as the model's" (map: DrawnMap) {
  expect_follows_the_spec(drawn(map))
}

test "so is the tour of each map of three junctions, with up to two lanes each way" {
  var lanes = ""
  for word in ["AB3", "BA5", "BC1", "CB9", "CA4", "AC2"] { lanes.add("{word} ".repeat(each(0..3))) }
  expect_follows_the_spec(sketch(lanes))
}

test "odd maps have tours too" {
  expect_follows_the_spec(
    sketch(
      each(
        "",
        "AB1",
        "BC1 CB1",
        "AA1 AA2",
        "AB1 AB1 AB1 BA1 BA1",
        "AB2147483647 AB2147483647 AB2147483647 BC2147483647 CD2147483647 DA2147483647",
      )
    )
  )
}

test "the sample town" {
  made = Plan(alder_falls())
  expect made.lengths.plowed == 12_750 and made.left_out.size == 2
}
