// What a plow with its blade down plows and repeats along a route.
import ./network { LaneId, Network }
import ./rules { lane_length, route_length }

// One drive along a lane. It's a repeat if the plow has already cleared that lane.
//
// Three other terms are easy to mistake for it:
// - A `loops.Pass` is the same drive before plowing is worked out, with the loop that it came from.
// - "Step 3", on the sheet and in the explanations, is the third leg of the tour or of a run.
// - A `lesson.Step` is any line of the screen's lists, such as a road, a trip or a leg.
pub data Leg { lane: LaneId, is_repeat: Bool }

// In metres.
pub data Lengths { plowed: Int = 0, repeated: Int = 0, total: Int = 0 }

pub spec fn route_of(legs: [Leg]) -> [LaneId] { legs.map(leg => leg.lane) }

pub spec fn times_plowed(legs: [Leg], id: LaneId) -> Int {
  legs.count(leg => leg.lane == id and not leg.is_repeat)
}

pub spec fn plows_each_once(legs: [Leg]) -> Bool {
  every leg in legs { times_plowed(legs, leg.lane) == 1 }
}

pub spec fn marks_later_passes(legs: [Leg]) -> Bool {
  every i, leg in legs {
    leg.is_repeat == any j in 0..i { legs[j].lane == leg.lane }
  }
}

pub spec fn is_measured(county: Network, legs: [Leg], lengths: Lengths) -> Bool {
  lengths.plowed == legs.sum(leg => if leg.is_repeat { 0 } else { lane_length(county, leg.lane) })
    and lengths.repeated
      == legs.sum(leg => if leg.is_repeat { lane_length(county, leg.lane) } else { 0 })
    and lengths.total == route_length(county, route_of(legs))
    and lengths.plowed + lengths.repeated == lengths.total
}

// One plow, and what it has cleared so far in however many runs.
pub type Plow { is_clear: List<Bool>, pub readonly driven: ProofOnly<List<Leg>> = proof_only([]) }
  claim plows_each_once(@driven), marks_later_passes(@driven)
  claim every id in 0..@is_clear.size { times_plowed(@driven, id) == Int(@is_clear[id]) }

pub fn Plow.new(county: Network) -> Plow {
  Plow { is_clear: List.filled(county.lanes.size, false) }
}

pub fn Plow.has_cleared(self, lane: LaneId) -> Bool { @is_clear[lane] }

// The plow can't drive through snow and leave it for later, so a lane's first pass is the one that
// plows it, even if that's on an extra trip, or on the way out or home.
pub fn Plow.drive(edit self, route: [LaneId]) -> List<Leg> {
  claim route_of(result) == route, @driven == old @driven + result
  claim if result.all(leg => leg.is_repeat) { route.all(lane => (old self).has_cleared(lane)) }

  var legs = List<Leg>()
  for lane in route { legs.push(@drive_lane(lane)) }

  legs
}

fn Plow.drive_lane(edit self, lane: LaneId) -> Leg {
  claim result.lane == lane, @driven == old @driven + [result]

  leg = Leg { lane, is_repeat: @is_clear[lane] }
  @driven = proof_only(@driven + [leg])
  @is_clear[lane] = true
  leg
}

pub fn measure(county: Network, legs: [Leg]) -> Lengths {
  claim is_measured(county, legs, result)

  var lengths = Lengths {}
  for leg in legs {
    length = county.lanes[leg.lane].length
    if leg.is_repeat { lengths.repeated += length } else { lengths.plowed += length }
    lengths.total += length
  }

  lengths
}
