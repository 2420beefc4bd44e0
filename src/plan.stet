// The tour for a map, with the work of each stage that led to it.
import ./audit
import ./balance { Trip, Ways }
import ./loops { Pass }
import ./network { LaneId, Network }
import ./reach { LeftOut, Reach }
import ./rules {
  counts_the_ways, has_true_reason, is_needed, is_round_trip, is_shortest, lane_length,
  lists_the_rest, misses_no_lane, route_length, trips_balance, trips_explain_repeats,
}

part plan_lemmas

// One drive along a lane. It's a repeat if the plow has already cleared that lane.
pub data Leg { lane: LaneId, loop_number: Size, is_repeat: Bool }

// In metres.
pub data Lengths { plowed: Int = 0, repeated: Int = 0, total: Int = 0 }

// A plan holds the map that it was made for, so the two can't drift apart.
pub type Plan {
  pub readonly county: Network,
  pub readonly left_out: List<LeftOut>,
  // For each junction, before any trips.
  pub readonly ways: List<Ways>,
  pub readonly trips: List<Trip>,
  pub readonly legs: List<Leg>,
  pub readonly lengths: Lengths,
}
  claim is_round_trip(@county, route_of(@legs))
  claim misses_no_lane(@county, route_of(@legs))
  claim is_shortest(@county, route_of(@legs))
  claim plows_each_once(@legs)
  claim marks_later_passes(@legs)
  claim is_measured(@county, @legs, @lengths)
  claim lists_the_rest(@county, route_of(@legs), @left_out)
  claim every left in @left_out { has_true_reason(@county, left) }
  claim counts_the_ways(@county, plowed_lanes(@legs), @ways)
  claim trips_balance(@county, @ways, @trips)
  claim trips_explain_repeats(@county, @trips, repeated_lanes(@legs))

spec fn route_of(legs: [Leg]) -> [LaneId] { legs.map(leg => leg.lane) }

spec fn plowed_lanes(legs: [Leg]) -> [LaneId] { route_of(legs.filter(leg => not leg.is_repeat)) }

spec fn repeated_lanes(legs: [Leg]) -> [LaneId] { route_of(legs.filter(leg => leg.is_repeat)) }

spec fn times_plowed(legs: [Leg], id: LaneId) -> Int {
  legs.count(leg => leg.lane == id and not leg.is_repeat)
}

spec fn plows_each_once(legs: [Leg]) -> Bool {
  every leg in legs { times_plowed(legs, leg.lane) == 1 }
}

spec fn marks_later_passes(legs: [Leg]) -> Bool {
  every i, leg in legs {
    leg.is_repeat == any j in 0..i { legs[j].lane == leg.lane }
  }
}

spec fn is_measured(county: Network, legs: [Leg], lengths: Lengths) -> Bool {
  lengths.plowed == legs.sum(leg => if leg.is_repeat { 0 } else { lane_length(county, leg.lane) })
    and lengths.repeated
      == legs.sum(leg => if leg.is_repeat { lane_length(county, leg.lane) } else { 0 })
    and lengths.total == route_length(county, route_of(legs))
    and lengths.plowed + lengths.repeated == lengths.total
}

pub fn Plan.new(take county: Network) -> Plan {
  claim result.county == old county

  found = Reach(county)
  (to_plow, left_out) = found.sort_lanes(county)
  ways = balance.count_ways(county, to_plow)
  trips = balance.extra_trips(county, to_plow, ways)
  small_loops = loops.find_loops(county, to_plow + trips.flat_map(trip => trip.lanes))
  legs = mark_repeats(county, loops.join_loops(county, small_loops))

  route = legs.map(leg => leg.lane)
  if not audit.check_round_trip(county, route) { panic("the tour isn't a legal round trip") }
  if not audit.check_coverage(county, route, found) { panic("the tour misses a lane") }
  if not audit.check_left_out(county, route, left_out) { panic("the wrong lanes are listed") }
  if not audit.check_reasons(county, left_out, found) { panic("a lane has the wrong reason") }
  heights = balance.heights(county, to_plow, trips)
  if not audit.check_shortest(county, route, heights) { panic("the tour may not be the shortest") }

  plowed = legs.filter(leg => not leg.is_repeat).map(leg => leg.lane)
  repeats = legs.filter(leg => leg.is_repeat).map(leg => leg.lane)
  if not audit.check_ways(county, plowed, ways) { panic("the ways in and out are miscounted") }
  if not audit.check_balance(county, ways, trips) { panic("the trips don't balance the junctions") }
  if not audit.check_repeats(county, trips, repeats) { panic("the repeats aren't the trips") }

  lengths = measure(county, legs)
  Plan { county, left_out, ways, trips, legs, lengths }
}

// The lanes to list as too far, or as having no way there and back. Closed roads are listed apart.
pub fn Plan.stranded(self) -> List<LeftOut> {
  claim every id, lane in @county.lanes {
    times_plowed(@legs, id) + result.count(left => left.lane == id)
      == if @county.roads[lane.road].is_closed { 0 } else { 1 }
  }

  claim every left in result { has_true_reason(@county, left) }

  @left_out.filter(left => left.obstacle is not :closed)
}

// A lane has one repeat for each trip that uses it, so its nth repeat is put down to its nth trip.
pub fn Plan.cause_of_repeat(self, index: Size) -> Trip? {
  require index < @legs.size
  claim (result is not none) == @legs[index].is_repeat
  claim if result is some(trip) { @trips.has(trip) and trip.lanes.has(@legs[index].lane) }
  claim if result is some(trip) { is_needed(@ways, trip) }

  this = @legs[index]
  if not this.is_repeat { return none }
  earlier_repeats = @legs[..index].count(leg => leg.lane == this.lane and leg.is_repeat)
  proof has_a_trip_left(self, index)
  proof trips_are_needed(self)
  @trips.filter(trip => trip.lanes.has(this.lane)).get(earlier_repeats)
}

// The plow can't drive through snow and leave it for later, so a lane's first pass is the one that
// plows it, even if that pass came from an extra trip.
fn mark_repeats(county: Network, tour: [Pass]) -> List<Leg> {
  claim plows_each_once(result), marks_later_passes(result)

  var is_clear = List.filled(county.lanes.size, false), legs = List<Leg>()
  for pass in tour {
    invariant every id in 0..is_clear.size { times_plowed(legs, id) == Int(is_clear[id]) }

    is_repeat = is_clear[pass.lane]
    legs.push(Leg { lane: pass.lane, loop_number: pass.loop_number, is_repeat })
    is_clear[pass.lane] = true
  }

  legs
}

pub fn measure(county: Network, legs: [Leg]) -> Lengths {
  claim is_measured(county, legs, result)

  var lengths = Lengths {}
  for leg in legs {
    length = county.lanes[leg.lane].length
    if leg.is_repeat { lengths.repeated += length } else { lengths.plowed += length }
    lengths.total += length
  }

  lengths
}
