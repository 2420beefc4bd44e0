// The tour and the runs for a map, with the work of each stage that led to them.
import ./audit
import ./balance { Trip, Ways }
import ./loops { Pass }
import ./network { LaneId, Network }
import ./plowing {
  Leg, Lengths, Plow, is_measured, marks_later_passes, measure, plows_each_once, route_of,
  times_plowed,
}
import ./reach { LeftOut, Reach }
import ./rules {
  counts_the_ways, has_true_reason, is_needed, is_round_trip, is_shortest, lists_the_rest,
  misses_no_lane, route_length, trips_balance, trips_explain_repeats,
}
import ./runs { Run, add_up, adds_up, are_runs, cut_into_runs, legs_of }

part plan_lemmas

// A plan holds the map that it was made for, so the two can't drift apart.
pub type Plan {
  pub readonly county: Network,
  pub readonly left_out: List<LeftOut>,
  // For each junction, before any trips.
  pub readonly ways: List<Ways>,
  pub readonly trips: List<Trip>,
  // The tour twice over: with the loop that each drive came from, and with whether it's a repeat.
  pub readonly passes: List<Pass>,
  pub readonly legs: List<Leg>,
  pub readonly lengths: Lengths,
  // There are none without a limit.
  pub readonly runs: List<Run>,
  // What the plow drives: all the runs, or with no limit, the tour.
  pub readonly totals: Lengths,
}
  claim @passes.map(pass => pass.lane) == route_of(@legs)
  claim is_round_trip(@county, route_of(@legs))
  claim misses_no_lane(@county, route_of(@legs))
  claim is_shortest(@county, route_of(@legs))
  claim plows_each_once(@legs)
  claim marks_later_passes(@legs)
  claim is_measured(@county, @legs, @lengths)
  claim lists_the_rest(@county, route_of(@legs), @left_out)
  claim every left in @left_out { has_true_reason(@county, left) }
  claim counts_the_ways(@county, plowed_lanes(@legs), @ways)
  claim trips_balance(@county, @ways, @trips)
  claim trips_explain_repeats(@county, @trips, repeated_lanes(@legs))
  claim are_runs(@county, @runs)
  claim if @county.limit is none {
    @runs.is_empty() and @totals == @lengths
  } else {
    lists_the_rest(@county, route_of(legs_of(@runs)), @left_out) and adds_up(@runs, @totals)
  }

spec fn plowed_lanes(legs: [Leg]) -> [LaneId] { route_of(legs.filter(leg => not leg.is_repeat)) }

spec fn repeated_lanes(legs: [Leg]) -> [LaneId] { route_of(legs.filter(leg => leg.is_repeat)) }

pub fn Plan.new(take county: Network) -> Plan {
  claim result.county == old county

  found = Reach(county)
  tour = find_tour(county, found)
  check_route(county, found, tour)
  check_trips(county, tour)

  Tour { left_out, ways, trips, passes, legs, .. } = take tour
  lengths = measure(county, legs)
  (cut, totals) = if county.limit is none {
    (List<Run>(), lengths)
  } else {
    plan_runs(county, found, legs, left_out)
  }

  Plan { county, left_out, ways, trips, passes, legs, lengths, runs: cut, totals }
}

// What the searches found, which can't go into a plan until it's checked.
data Tour {
  left_out: List<LeftOut>,
  ways: List<Ways>,
  trips: List<Trip>,
  passes: List<Pass>,
  legs: List<Leg>,
  // The evidence that no tour is shorter.
  heights: List<Int>,
}

fn find_tour(county: Network, found: Reach) -> Tour {
  claim result.passes.map(pass => pass.lane) == route_of(result.legs)
  claim plows_each_once(result.legs), marks_later_passes(result.legs)

  (to_plow, left_out) = found.sort_lanes(county)
  ways = balance.count_ways(county, to_plow)
  trips = balance.extra_trips(county, to_plow, ways)
  small_loops = loops.find_loops(county, to_plow + trips.flat_map(trip => trip.lanes))
  passes = loops.join_loops(county, small_loops)
  var plow = Plow(county)
  legs = plow.drive(passes.map(pass => pass.lane))
  heights = balance.heights(county, to_plow, trips)
  Tour { left_out, ways, trips, passes, legs, heights }
}

// Only a bug in a search can fail one of these checks, so they panic.
fn check_route(county: Network, found: Reach, tour: Tour) {
  claim is_round_trip(county, route_of(tour.legs))
  claim misses_no_lane(county, route_of(tour.legs))
  claim lists_the_rest(county, route_of(tour.legs), tour.left_out)
  claim every left in tour.left_out { has_true_reason(county, left) }
  claim is_shortest(county, route_of(tour.legs))

  Tour { left_out, legs, heights, .. } = tour
  route = legs.map(leg => leg.lane)
  if not audit.check_round_trip(county, route) { panic("the tour isn't a legal round trip") }
  if not audit.check_coverage(county, route, found) { panic("the tour misses a lane") }
  if not audit.check_left_out(county, route, left_out) { panic("the wrong lanes are listed") }
  if not audit.check_reasons(county, left_out, found) { panic("a lane has the wrong reason") }
  if not audit.check_shortest(county, route, heights) { panic("the tour may not be the shortest") }
}

fn check_trips(county: Network, tour: Tour) {
  proved require is_round_trip(county, route_of(tour.legs))
  claim counts_the_ways(county, plowed_lanes(tour.legs), tour.ways)
  claim trips_balance(county, tour.ways, tour.trips)
  claim trips_explain_repeats(county, tour.trips, repeated_lanes(tour.legs))

  Tour { ways, trips, legs, .. } = tour
  plowed = legs.filter(leg => not leg.is_repeat).map(leg => leg.lane)
  repeats = legs.filter(leg => leg.is_repeat).map(leg => leg.lane)
  if not audit.check_ways(county, plowed, ways) { panic("the ways in and out are miscounted") }
  if not audit.check_balance(county, ways, trips) { panic("the trips don't balance the junctions") }
  if not audit.check_repeats(county, trips, repeats) { panic("the repeats aren't the trips") }
}

// Returns the runs, and their totals.
fn plan_runs(
  county: Network,
  found: Reach,
  tour: [Leg],
  left_out: [LeftOut],
) -> (List<Run>, Lengths) {
  claim are_runs(county, result.0), adds_up(result.0, result.1)
  claim lists_the_rest(county, route_of(legs_of(result.0)), left_out)

  cut = cut_into_runs(county, found, tour)
  driven = cut.flat_map(run => run.legs).map(leg => leg.lane)
  if not audit.check_left_out(county, driven, left_out) { panic("the runs plow the wrong lanes") }
  totals = add_up(cut)
  (cut, totals)
}

// The lanes to list as too far, or as having no way there and back. Closed roads are listed apart.
pub fn Plan.stranded(self) -> List<LeftOut> {
  claim every id, lane in @county.lanes {
    times_plowed(@legs, id) + result.count(left => left.lane == id)
      == if @county.roads[lane.road].is_closed { 0 } else { 1 }
  }

  claim if @county.limit is not none {
    every id, lane in @county.lanes {
      times_plowed(legs_of(@runs), id) + result.count(left => left.lane == id)
        == if @county.roads[lane.road].is_closed { 0 } else { 1 }
    }
  }

  claim every left in result { has_true_reason(@county, left) }

  @left_out.filter(left => left.obstacle is not :closed)
}

// A lane has one repeat for each trip that uses it, so its nth repeat is put down to its nth trip.
pub fn Plan.cause_of_repeat(self, index: Size) -> Trip? {
  require index < @legs.size
  claim (result is not none) == @legs[index].is_repeat
  claim if result is some(trip) { @trips.has(trip) and trip.lanes.has(@legs[index].lane) }
  claim if result is some(trip) { is_needed(@ways, trip) }

  this = @legs[index]
  if not this.is_repeat { return none }
  earlier_repeats = @legs[..index].count(leg => leg.lane == this.lane and leg.is_repeat)
  proof has_a_trip_left(self, index)
  proof trips_are_needed(self)
  @trips.filter(trip => trip.lanes.has(this.lane)).get(earlier_repeats)
}
