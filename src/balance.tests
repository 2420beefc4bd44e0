import ./reach { Reach }
import ./samples { GeneratedMap, generated, sketch }

fn trips_in(county: Network) -> List<Text> {
  (to_plow, _) = Reach(county).sort_lanes(county)
  trips = extra_trips(county, to_plow, count_ways(county, to_plow))
  trips.map(trip => trip.lanes.map(lane => Text(county.street(lane))).join(" "))
}

test "a balanced map needs no extra travel" {
  expect trips_in(sketch("AB1 BA1 BC2 CA3 AB4 CC1")).is_empty()
  expect trips_in(sketch("")).is_empty()
}

test "a trip takes the shortest way, and not the one with the fewest lanes" {
  expect trips_in(sketch("AB1 AB1 AB1 BA9 BC2 CA3")) == ["BC2 CA3"]
}

test "a lane can be repeated several times" {
  expect trips_in(sketch("AB1 AB2 AB3 BA7")) == ["BA7", "BA7"]
}

test "a junction gives up its nearest match if that saves more elsewhere" {
  // A and B each have a way in to spare, and C and D a way out. A is nearest to C, but then B
  // would have to go 9 m to D.
  expect trips_in(sketch("AC1 AD2 BC2 BD9 CA50 CA50 CB50 DA50 DB50 DB50")) == ["AD2", "BC2"]
}

test "with the trips, every junction has as many ways in as out" (map: GeneratedMap) {
  county = generated(map)
  (to_plow, _) = Reach(county).sort_lanes(county)
  var passes = copy to_plow
  for trip in extra_trips(county, to_plow, count_ways(county, to_plow)) {
    var at = trip.from
    for lane in trip.lanes {
      expect county.lanes[lane].from == at
      at = county.lanes[lane].to
      passes.push(lane)
    }

    expect at == trip.to
  }

  for junction in 0..county.junctions.size {
    expect passes.count(lane => county.lanes[lane].from == junction)
      == passes.count(lane => county.lanes[lane].to == junction)
  }
}
