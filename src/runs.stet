// Turns the parts of the tour into runs, which one plow drives in order.
import ./audit
import ./cutting { Part }
import ./network { Network }
import ./plowing {
  Leg, Lengths, Plow, is_measured, marks_later_passes, measure, plows_each_once, route_of,
}
import ./reach { Reach }
import ./rules { is_run }

// The legs are the way out, then the part, and then the way home.
pub data Run { part: Part, way_out_size: Size, legs: List<Leg>, lengths: Lengths }

// Why a run drives one of its legs.
pub type Purpose =
  | way_out
  // A position in the tour.
  | tour_leg(Size)
  | way_home

pub fn Run.purpose(self, index: Size) -> Purpose {
  if index < @way_out_size { return :way_out }
  position = @part.first + index - @way_out_size
  if position <= @part.last { :tour_leg(position) } else { :way_home }
}

pub spec fn legs_of(runs: [Run]) -> [Leg] { runs.flat_map(run => run.legs) }

// It can be driven within the limit, its lengths are right, and it plows something.
spec fn is_useful_run(county: Network, run: Run) -> Bool {
  is_run(county, route_of(run.legs))
    and is_measured(county, run.legs, run.lengths)
    and run.legs.any(leg => not leg.is_repeat)
}

// Across all the runs, a lane is plowed on its first pass and no other.
pub spec fn are_runs(county: Network, runs: [Run]) -> Bool {
  (every run in runs { is_useful_run(county, run) })
    and plows_each_once(legs_of(runs))
    and marks_later_passes(legs_of(runs))
}

pub fn cut_into_runs(county: Network, found: Reach, tour: [Leg]) -> List<Run> {
  claim are_runs(county, result)

  var plow = Plow(county), runs = List<Run>()
  for part in cutting.best_parts(county, found, tour) {
    invariant plow.driven == legs_of(runs)
    invariant every run in runs { is_useful_run(county, run) }

    out = found.way_out(county, county.lanes[tour[part.first].lane].from)
    home = found.way_home(county, county.lanes[tour[part.last].lane].to)
    route = out + tour[part.first..part.last + 1].map(leg => leg.lane) + home
    if route.all(lane => plow.has_cleared(lane)) { continue }

    if not audit.check_run(county, route) { panic("a run can't be driven within the limit") }
    legs = plow.drive(route)
    lengths = measure(county, legs)
    runs.push(Run { part, way_out_size: out.size, legs, lengths })
  }

  runs
}

pub spec fn adds_up(runs: [Run], totals: Lengths) -> Bool {
  totals.plowed == runs.sum(run => run.lengths.plowed)
    and totals.repeated == runs.sum(run => run.lengths.repeated)
    and totals.total == runs.sum(run => run.lengths.total)
    and totals.plowed + totals.repeated == totals.total
}

pub fn add_up(runs: [Run]) -> Lengths {
  proved require every run in runs {
    run.lengths.plowed + run.lengths.repeated == run.lengths.total
  }

  claim adds_up(runs, result)

  Lengths {
    plowed: runs.sum(run => run.lengths.plowed),
    repeated: runs.sum(run => run.lengths.repeated),
    total: runs.sum(run => run.lengths.total),
  }
}
