import ./samples { GeneratedLimit, GeneratedMap, alder_falls, generated, limited, sketch }
import ./slow_model { distances_on, is_drivable, lanes_to_plow, reason_left_out, shortest_tour }
import ./wording

fn expect_follows_the_spec(county: Network) {
  made = Plan(county)
  var at = county.depot, cleared = List<LaneId>()
  for leg in made.legs {
    expect county.lanes[leg.lane].from == at and is_drivable(county, leg.lane)
    expect leg.is_repeat == cleared.has(leg.lane)
    if not leg.is_repeat { cleared.push(leg.lane) }
    at = county.lanes[leg.lane].to
  }

  expect at == county.depot
  expect cleared.sorted() == lanes_to_plow(county)
  expect (cleared + made.left_out.map(left => left.lane)).sorted()
    == List.filled_by(county.lanes.size, id => id)

  plowed = cleared.sum(id => county.lanes[id].length)
  total = shortest_tour(county)
  expect made.lengths == Lengths { plowed, repeated: total - plowed, total }
  expect made.trips.sum(trip => trip.lanes.sum(id => county.lanes[id].length)) == total - plowed

  for left in made.left_out {
    expect reason_left_out(county, left.lane) == wording.reason(left.obstacle)
  }

  expect_trips_explain_repeats(made)
}

fn expect_trips_explain_repeats(made: Plan) {
  county = made.county
  to_plow = lanes_to_plow(county).map(id => county.lanes[id])
  for junction in 0..county.junctions.size {
    inward = to_plow.count(lane => lane.to == junction)
    outward = to_plow.count(lane => lane.from == junction)
    expect made.ways[junction] == Ways { inward, outward }
    expect made.trips.count(trip => trip.from == junction) == max(inward - outward, 0)
    expect made.trips.count(trip => trip.to == junction) == max(outward - inward, 0)
  }

  between = distances_on(county, lanes_to_plow(county))
  for trip in made.trips {
    expect trip.lanes.sum(id => county.lanes[id].length) == between[trip.from][trip.to]
  }

  for id in 0..county.lanes.size {
    expect made.legs.count(leg => leg.lane == id and leg.is_repeat)
      == made.trips.count(trip => trip.lanes.has(id))
  }
}

test "the tour is legal, complete and as short as the model's" (map: GeneratedMap) {
  expect_follows_the_spec(generated(map))
}

test "the tour of the lanes that a limit leaves is legal, complete and shortest" (
  map: GeneratedMap,
  limit: GeneratedLimit,
) {
  expect_follows_the_spec(limited(generated(map), limit))
}

test "every map of three junctions, with up to two lanes each way, gets a shortest legal tour" {
  var lanes = ""
  for word in ["AB3", "BA5", "BC1", "CB9", "CA4", "AC2"] { lanes.add("{word} ".repeat(each(0..3))) }
  expect_follows_the_spec(sketch(lanes))
}

test "a trip takes no shortcut along a lane that's too far" {
  made = Plan(limited(sketch("AB9 AB9 BA1 AC1 CA9 CA9 BC1"), 10))
  expect made.left_out == [LeftOut { lane: 6, obstacle: :too_far(19) }]
  expect made.trips == [Trip { from: 1, to: 2, lanes: [2, 3] }]
}

test "maps with no lanes, no way home, alike lanes or the longest lengths have tours" {
  expect_follows_the_spec(
    sketch(
      each(
        "",
        "AB1",
        "BC1 CB1",
        "AA1 AA2",
        "AB1 AB1 AB1 BA1 BA1",
        "AB2147483647 AB2147483647 AB2147483647 BC2147483647 CD2147483647 DA2147483647",
      )
    )
  )
}

test "the sample town has 12,750 m to plow, and two lanes that are left out" {
  made = Plan(alder_falls())
  expect made.lengths.plowed == 12_750 and made.left_out.size == 2
}
