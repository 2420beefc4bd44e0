import ./samples { limited, sketch }

// Lanes 0 and 1 lead to B and back, 2 and 3 on to C and back, and 4 to a dead end.
fn street() -> Network { sketch("AB1 BA1 BC1 CB1 CD1") }

test "a route has to be a legal drive from the depot and back" {
  expect check_round_trip(street(), [0, 2, 3, 1]) and check_round_trip(street(), [])
  expect not check_round_trip(street(), [0, 2, 3])
  expect not check_round_trip(street(), [2, 3])
  expect not check_round_trip(street(), [0, 0])
  expect not check_round_trip(street(), [0, 5])

  var closed = street()
  closed.toggle_road(1)
  expect not check_round_trip(closed, [0, 1])
}

test "a route that misses a lane is refused, whatever the search claims" {
  expect check_coverage(street(), [0, 2, 3, 1], Reach(street()))
  expect not check_coverage(street(), [0, 1], Reach(street()))

  near = Search { distances: [0, 1, none, none, none, none], end_lanes: [] }
  expect not check_coverage(street(), [0, 1], Reach { there: near, back: near })
}

test "the list has the lanes that aren't driven, and no others" {
  dead_end = LeftOut { lane: 4, obstacle: :no_way_back }
  expect check_left_out(street(), [0, 2, 3, 1], [dead_end])
  expect not check_left_out(street(), [0, 2, 3, 1], [])
  expect not check_left_out(street(), [0, 2, 3, 1], [dead_end, LeftOut { ..dead_end, lane: 0 }])
  expect not check_left_out(street(), [0, 2, 3, 1], [dead_end, dead_end])
}

test "only a lane's true reason passes" {
  var county = sketch("AA1 BA1 AC1 BC1 AA2")
  county.toggle_road(0)

  // The first four lanes have the four reasons in order, and the last can be plowed.
  reasons: List<reach.Obstacle> = [:closed, :no_way_there, :no_way_back, :no_way_there_or_back]
  reason = each(0..4)
  left = LeftOut { lane: each(0..5), obstacle: reasons[reason] }
  expect check_reasons(county, [left], Reach(county)) == (left.lane == reason)
}

test "a lane passes as too far only with what it needs, and if that's over the limit" {
  (limit, needs) = (each(3, 4), each(3..6))
  county = limited(street(), limit)
  left = LeftOut { lane: 2, obstacle: :too_far(needs) }
  expect check_reasons(county, [left], Reach(county)) == (limit == 3 and needs == 4)
  expect check_coverage(county, [0, 1], Reach(county)) == (limit == 3)
}

test "a search that finds too much or too little is refused, whatever its distances" {
  // Nothing leads to C and D, which could only vouch for each other.
  county = sketch("AB1 CD1 DC1")
  guesses: List<Distance> = [0, 1, each(0..4), each(0..4)]
  found = each("ABCD", "A", "")
  distances = List<Distance?>.filled_by(6, junction => guesses[..found.size].get(junction))
  there = Search { distances, end_lanes: [] }
  expect not check_reasons(county, [], Reach { ..Reach(county), there })
}

test "only the shortest distances pass" {
  county = sketch("AB1 BC2 AC4")
  (to_b, to_c) = (each(0..6), each(0..6))
  there = Search { distances: [0, to_b, to_c, none, none, none], end_lanes: [] }
  expect check_reasons(county, [], Reach { ..Reach(county), there }) == (to_b == 1 and to_c == 3)
}

test "no heights can pass a tour that repeats the longer of two ways home" {
  county = sketch("AB1 AB1 AB1 BA2 BA5")
  expect check_shortest(county, [0, 3, 1, 3, 2, 4], [0, -2, 0, 0, 0, 0])
  expect not check_shortest(county, [0, 3, 1, 4, 2, 4], [0, each(-7..7), 0, 0, 0, 0])
}

// Three lanes lead from A to B. The ways home are 3, and 4 and 5 by C, so one trip is needed.
fn triangle() -> Network { sketch("AB1 AB1 AB1 BA2 BC1 CA1") }

fn triangle_ways() -> List<Ways> { balance.count_ways(triangle(), [0, 1, 2, 3, 4, 5]) }

const way_home = Trip { from: 1, to: 0, lanes: [4, 5] }

test "the counts have to be those of the lanes that are plowed" {
  expect check_ways(triangle(), [0, 3, 1, 4, 5, 2], triangle_ways())
  expect not check_ways(triangle(), [0, 3, 1, 4, 5], triangle_ways())
  expect not check_ways(triangle(), [0, 3, 1, 4, 5, 2], triangle_ways()[..3])
}

test "the trips have to be drives that balance each junction, with none to spare" {
  expect check_balance(triangle(), triangle_ways(), [way_home])
  expect not check_balance(triangle(), triangle_ways(), [])
  expect not check_balance(triangle(), triangle_ways(), [way_home, way_home])
  expect not check_balance(triangle(), triangle_ways(), [Trip { ..way_home, lanes: [5, 4] }])
  expect not check_balance(triangle(), triangle_ways(), [Trip { from: 1, to: 2, lanes: [4] }])
}

test "the repeats have to be the trips' own lanes, and not just as long" {
  expect check_repeats(triangle(), [way_home], [4, 5])
  expect not check_repeats(triangle(), [way_home], [3])

  // One trip can't be the cause of two repeats of a lane.
  twice = Trip { ..way_home, lanes: [3, 0, 3] }
  expect not check_repeats(triangle(), [twice], [3, 0, 3])
  expect not check_repeats(triangle(), [twice], [3, 0])
}
