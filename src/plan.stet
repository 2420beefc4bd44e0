// The tour for a map, with the work of each stage that led to it.
import ./balance { Trip, Ways }
import ./loops { Pass }
import ./network { LaneId, Network }
import ./reach { LeftOut, Reach }

// One drive along a lane. It's a repeat if the plow has already cleared that lane.
pub data Leg { lane: LaneId, loop_number: Size, is_repeat: Bool }

// In metres.
pub data Lengths { plowed: Int = 0, repeated: Int = 0, total: Int = 0 }

// A plan holds the map that it was made for, so the two can't drift apart.
pub type Plan {
  pub readonly county: Network,
  pub readonly left_out: List<LeftOut>,
  // For each junction, before any trips.
  pub readonly ways: List<Ways>,
  pub readonly trips: List<Trip>,
  pub readonly legs: List<Leg>,
  pub readonly lengths: Lengths,
}

pub fn Plan.new(take county: Network) -> Plan {
  (to_plow, left_out) = Reach(county).sort_lanes(county)
  ways = balance.count_ways(county, to_plow)
  trips = balance.extra_trips(county, to_plow, ways)
  small_loops = loops.find_loops(county, to_plow + trips.flat_map(trip => trip.lanes))
  legs = mark_repeats(county, loops.join_loops(county, small_loops))
  lengths = measure(county, legs)
  Plan { county, left_out, ways, trips, legs, lengths }
}

// The plow can't drive through snow and leave it for later, so a lane's first pass is the one that
// plows it, even if that pass came from an extra trip.
fn mark_repeats(county: Network, tour: [Pass]) -> List<Leg> {
  var is_clear = List.filled(county.lanes.size, false), legs = List<Leg>()
  for pass in tour {
    legs.push(Leg {
      lane: pass.lane,
      loop_number: pass.loop_number,
      is_repeat: is_clear[pass.lane],
    })

    is_clear[pass.lane] = true
  }

  legs
}

pub fn measure(county: Network, legs: [Leg]) -> Lengths {
  var lengths = Lengths {}
  for leg in legs {
    length = county.lanes[leg.lane].length
    if leg.is_repeat { lengths.repeated += length } else { lengths.plowed += length }
    lengths.total += length
  }

  lengths
}
