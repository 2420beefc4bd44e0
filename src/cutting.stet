// Chooses where to cut the tour, so that each part fits in one run.
import ./network { Network }
import ./plowing { Leg }
import ./reach { Reach }

// The tour's legs from `first` to `last`. The tour plows both of those.
pub data Part { first: Size, last: Size }

// Less is better, and the length counts first.
data Cost { length: Int, run_count: Int }

Cost is Ordered

// A place where the last part could begin. Its lengths leave out the tour up to wherever the part
// ends, and the way home from there, since those are the same for every opening.
data Opening {
  // How many plowed legs come before it.
  plowed_before: Size,
  // The way out to it, less the tour up to it.
  offset: Int,
  // Of its run, and the best cutting of the legs before it.
  cost: Cost,
}

// Returns a cutting whose runs fit the map's limit, with the least length and then the fewest runs.
// No lane of the tour may be too far.
//
// The ways out and home are the shortest, so a run can't get shorter as its part grows at either
// end. An opening that's over the limit once stays over it, and a later one outlasts an earlier
// one.
pub fn best_parts(county: Network, found: Reach, tour: [Leg]) -> List<Part> {
  // The openings that could still be the best, with the earliest and cheapest first.
  var openings = Deque<Opening>()

  // For each plowed leg, its position, and the last opening of the best cutting that ends there.
  var positions = List<Size>(), choices = List<Size>()
  var best = Cost { length: 0, run_count: 0 }, driven = 0
  for position, leg in tour {
    lane = county.lanes[leg.lane]
    driven += lane.length
    if leg.is_repeat { continue }

    out = found.there.distances[lane.from] else panic("the tour has a way there")
    home = found.back.distances[lane.to] else panic("the tour has a way back")
    offset = out - (driven - lane.length)
    cost = Cost { length: best.length + offset, run_count: best.run_count + 1 }
    while openings.last() is some(earlier) and earlier.cost >= cost { openings.pop_back() }
    openings.push_back(Opening { plowed_before: positions.size, offset, cost })
    while county.is_over_limit(openings[0].offset + driven + home) { openings.pop_front() }

    chosen = openings[0]
    best = Cost { ..chosen.cost, length: chosen.cost.length + driven + home }
    positions.push(position)
    choices.push(chosen.plowed_before)
  }

  var parts = List<Part>(), uncut = positions.size
  while uncut > 0 {
    parts.push(Part { first: positions[choices[uncut - 1]], last: positions[uncut - 1] })
    uncut = choices[uncut - 1]
  }

  parts.reversed()
}
