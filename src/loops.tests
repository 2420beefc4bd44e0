import ./balance
import ./reach { Reach }
import ./samples { GeneratedMap, generated, sketch }

fn balanced_passes(county: Network) -> List<LaneId> {
  (to_plow, _) = Reach(county).sort_lanes(county)
  trips = balance.extra_trips(county, to_plow, balance.count_ways(county, to_plow))
  to_plow + trips.flat_map(trip => trip.lanes)
}

// Writes each pass as the junction that it leads to, and its loop's number.
fn tour_of(lanes: Str) -> Text {
  county = sketch(lanes)
  tour = join_loops(county, find_loops(county, balanced_passes(county)))
  tour.map(pass => "{county.name(county.lanes[pass.lane].to)}{pass.loop_number}").join(" ")
}

fn is_ring(county: Network, lanes: [LaneId]) -> Bool {
  for index, lane in lanes {
    if county.lanes[lane].to != county.lanes[lanes[(index + 1) % lanes.size]].from { return false }
  }

  true
}

test tour_of {
  ""                        => ""
  "AA1"                     => "A0"
  "AB1 BC1 CA1 BD1 DE1 EB1" => "B0 D1 E1 B1 C0 A0"
  // A dead end is driven to its far end, and not a stretch at a time.
  "AB1 BA1 BC1 CB1 CD1 DC1" => "B0 C1 D2 C2 B1 A0"
}

test "two blocks that share a two-way road join with no U-turn" {
  // The blocks A B C and C B D E share the road from B to C. A third, A F E, touches both.
  county = sketch("AB1 BC1 CA1 CB1 BD1 DE1 EC1 AF1 FE1 EA1")
  tour = join_loops(county, [[0, 1, 2], [3, 4, 5, 6], [7, 8, 9]])
  expect tour.size == 10
  for index in 1..tour.size {
    expect not turns_back(county, tour[index - 1].lane, tour[index].lane)
  }
}

test "the loops are small rings that make each pass once" (map: GeneratedMap) {
  county = generated(map)
  passes = balanced_passes(county)
  loops = find_loops(county, passes)
  expect loops.flat_map(found => found).sorted() == passes.sorted()
  for found in loops {
    expect is_ring(county, found)
    expect Set.of(found.map(lane => county.lanes[lane].from)).size == found.size
  }
}

test "after each splice there's one tour from the depot" (map: GeneratedMap) {
  county = generated(map)
  passes = balanced_passes(county)
  loops = find_loops(county, passes)
  tour = join_loops(county, loops)
  expect tour.map(pass => pass.lane).sorted() == passes.sorted()
  for newest in 0..loops.size {
    so_far = tour.filter(pass => pass.loop_number <= newest).map(pass => pass.lane)
    expect is_ring(county, so_far) and county.lanes[so_far[0]].from == county.depot
    added = tour.filter(pass => pass.loop_number == newest).map(pass => pass.lane)
    expect is_ring(county, added) and loops.any(found => found.sorted() == added.sorted())
  }
}
