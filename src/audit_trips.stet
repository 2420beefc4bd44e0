// Checks that the counts and the trips which explain a tour are that tour's own.
part of audit

pub fn check_ways(county: Network, plowed: [LaneId], ways: [Ways]) -> Bool {
  proved require every id in plowed { id < county.lanes.size }
  claim if result { counts_the_ways(county, plowed, ways) }

  if ways.size != county.junctions.size { return false }
  inward = tally(ways.size, plowed.map(id => county.lanes[id].to))
  outward = tally(ways.size, plowed.map(id => county.lanes[id].from))
  for junction, counted in ways {
    if counted.inward != inward[junction] or counted.outward != outward[junction] { return false }
  }

  true
}

pub fn check_balance(county: Network, ways: [Ways], trips: [Trip]) -> Bool {
  claim if result { trips_balance(county, ways, trips) }

  for trip in trips {
    if trip.from >= ways.size or trip.to >= ways.size { return false }
    if not check_drive(county, trip.from, trip.to, trip.lanes) { return false }
  }

  leaving = tally(ways.size, trips.map(trip => trip.from))
  arriving = tally(ways.size, trips.map(trip => trip.to))
  for junction, counted in ways {
    if leaving[junction] != max(counted.surplus(), 0) { return false }
    if arriving[junction] != max(-counted.surplus(), 0) { return false }
  }

  true
}

pub fn check_repeats(county: Network, trips: [Trip], repeats: [LaneId]) -> Bool {
  proved require every id in repeats { id < county.lanes.size }
  proved require every trip in trips { is_drive(county, trip.from, trip.to, trip.lanes) }
  claim if result { trips_explain_repeats(county, trips, repeats) }

  var uses = List<Size>.filled(county.lanes.size, 0), length = 0
  for index, trip in trips {
    invariant every id in 0..uses.size {
      uses[id] == trips[..index].count(earlier => earlier.lanes.has(id))
    }

    invariant length == trips[..index].sum(earlier => route_length(county, earlier.lanes))

    count_each_once(edit uses, trip.lanes)
    length += county.length_of(trip.lanes)
  }

  uses == tally(county.lanes.size, repeats) and length == county.length_of(repeats)
}

fn count_each_once(edit uses: [Size], lanes: [LaneId]) {
  proved require every id in lanes { id < uses.size }
  claim every id in 0..uses.size { uses[id] == (old uses)[id] + Int(lanes.has(id)) }

  distinct = Set.of(lanes)
  for lane in distinct {
    invariant every id in 0..uses.size {
      uses[id] == (old uses)[id] + Int(lanes.has(id) and not _rest.has(id))
    }

    uses[lane] += 1
  }
}
