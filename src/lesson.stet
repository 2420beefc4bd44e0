// Divides the making of a plan into stages, and each stage into steps to show one at a time.
import ./loops { Pass }
import ./network { JunctionId, LaneId, Network, RoadId }
import ./plan { Plan }
import ./plowing { Leg }
import ./reach { LeftOut }
import ./runs { Run }
import ./wording

pub table Stage | title: Str | heading: Str {
  roads         | "Roads"    | "Roads"
  reach         | "Reach"    | "Lanes that can't be plowed"
  count         | "Count"    | "Ways in and out"
  balance       | "Balance"  | "Extra trips"
  loops         | "Loops"    | "Loops to splice"
  tour          | "Tour"     | "Directions"
  runs          | "Runs"     | "Runs"
}

// A line of a stage's list. See `plowing.Leg` for how it differs from a step on the sheet.
pub type Step =
  | overview(Stage)
  | road(RoadId)
  | stranded(LeftOut)
  | unbalanced(JunctionId)
  // A position in the plan's trips.
  | trip(Size)
  // A loop's number, and its lanes from the junction where it joins the tour.
  | splice(Size, List<LaneId>)
  // A position in the plan's legs.
  | leg(Size)
  // A position in the plan's runs.
  | run(Size)
  // The same, and a position in that run's legs.
  | run_leg(Size, Size)

pub type Lesson {
  pub readonly plan: Plan,
  // For each stage, its overview and then its other steps.
  steps: List<List<Step>>,
}
  claim @steps.size == Stage.all.size
  claim every stage: Stage { are_the_steps(@plan, stage, @steps[Int(stage)]) }

// What each stage has to list, so that the screen leaves out nothing that's in the plan.
spec fn are_the_steps(made: Plan, stage: Stage, steps: [Step]) -> Bool {
  steps.size > 0 and steps[0] == :overview(stage) and are_the_details(made, stage, steps[1..])
}

spec fn are_the_details(made: Plan, stage: Stage, steps: [Step]) -> Bool {
  match stage {
    :roads => steps.size == made.county.roads.size
      and every id in 0..made.county.roads.size { steps.has(:road(id)) }
    :reach => steps == made.stranded().map(left => Step.stranded(left))
    :balance => steps.size == made.trips.size
      and every index, step in steps { step == :trip(index) }
    :tour => steps.size == made.legs.size and every index, step in steps { step == :leg(index) }
    :runs => are_the_runs(made.runs, steps) and steps.all(step => step is :run(_) | :run_leg(_, _))
    :count => steps.size == made.ways.count(ways => ways.inward != ways.outward)
      and steps.all(step => step is :unbalanced(_))
      and every id, ways in made.ways {
        steps.has(:unbalanced(id)) == (ways.inward != ways.outward)
      }
    :loops => (every pass in made.passes { pass.loop_number < steps.size })
      and every index, step in steps {
        step is :splice(number, lanes)
          and number == index
          and lanes == loop_lanes(made.passes, number)
      }
  }
}

// Each run in order, and after each one its legs in order.
spec fn are_the_runs(runs: [Run], steps: [Step]) -> Bool {
  last = runs.last() else return steps.size == 0
  (number, start) = (runs.size - 1, steps.size - last.legs.size - 1)
  start >= 0
    and are_the_runs(runs[..number], steps[..start])
    and (steps[start] is :run(heading) and heading == number)
    and every index, step in steps[start + 1..] {
      step is :run_leg(run, leg) and run == number and leg == index
    }
}

spec fn loop_lanes(passes: [Pass], number: Size) -> [LaneId] {
  passes.filter(pass => pass.loop_number == number).map(pass => pass.lane)
}

pub fn Lesson.new(take county: Network) -> Lesson {
  claim result.plan.county == old county

  made = Plan(county)
  steps = Stage.all.map(stage => List.filled(1, Step.overview(stage)) + details(made, stage))
  Lesson { plan: made, steps }
}

pub fn Lesson.steps_of(self, stage: Stage) -> [Step] {
  claim are_the_steps(@plan, stage, result)

  @steps[Int(stage)]
}

// How many roads, trips, loops or other things a stage has to show.
pub fn Lesson.item_count(self, stage: Stage) -> Size { @steps_of(stage).size - 1 }

fn details(made: Plan, stage: Stage) -> List<Step> {
  claim are_the_details(made, stage, result)

  match stage {
    :roads => {
      roads = made.county.roads[..]
      ids(roads.size).sorted_by(id => roads[id].street[..]).map(id => Step.road(id))
    }
    :reach => made.stranded().map(left => Step.stranded(left))
    :count =>
      ids(made.ways.size).filter(id => made.ways[id].surplus() != 0).map(id => Step.unbalanced(id))
    :balance => ids(made.trips.size).map(index => Step.trip(index))
    :loops => splices(made)
    :tour => ids(made.legs.size).map(index => Step.leg(index))
    :runs => run_steps(made.runs)
  }
}

fn ids(count: Size) -> List<Size> { List<Size>.filled_by(count, id => id) }

// The loops are read back from the finished tour, so they can't differ from it.
fn splices(made: Plan) -> List<Step> {
  var loops = List<List<LaneId>>()
  for index, pass in made.passes {
    invariant every earlier in made.passes[..index] { earlier.loop_number < loops.size }
    invariant every number, lanes in loops { lanes == loop_lanes(made.passes[..index], number) }

    loops.grow_to(pass.loop_number + 1, [])
    loops[pass.loop_number].push(pass.lane)
  }

  ids(loops.size).map(number => Step.splice(number, loops[number]))
}

fn run_steps(runs: [Run]) -> List<Step> {
  claim are_the_runs(runs, result), result.all(step => step is :run(_) | :run_leg(_, _))

  var steps = List<Step>()
  for number, run in runs {
    steps.push(:run(number))
    steps.append(ids(run.legs.size).map(index => Step.run_leg(number, index)))
  }

  steps
}

// A line for the list of steps.
pub fn Step.label(self, made: Plan) -> Text {
  county = made.county
  match self {
    :overview(_) => "Overview"
    :road(id) => {
      road = county.roads[id]
      first = county.lanes[road.lanes[0]]
      arrow = if road.lanes.all(lane => county.lanes[lane].to == first.to) { "→" } else { "↔" }
      mark = if road.is_closed { "× " } else { "" }
      "{mark}{road.street}, {county.name(first.from)} {arrow} {county.name(first.to)}"
    }
    :stranded(left) => "{county.street(left.lane)}: {wording.reason(left.obstacle)}"
    :unbalanced(id) => {
      ways = made.ways[id]
      "{wording.signed(ways.surplus())} {county.name(id)}: {ways.inward} in, {ways.outward} out"
    }
    :trip(index) => {
      trip = made.trips[index]
      "{index + 1}. {county.name(trip.from)} → {county.name(trip.to)}, "
        + wording.metres(county.length_of(trip.lanes))
    }
    :splice(number, lanes) => "{number + 1}. At {county.name(county.lanes[lanes[0]].from)}, "
      + lanes.size.with_noun("lane", "lanes")
    :leg(index) => leg_label(county, made.legs, index)
    :run(number) => wording.run_heading(made.runs, number)
    :run_leg(number, index) => leg_label(county, made.runs[number].legs, index)
  }
}

fn leg_label(county: Network, legs: [Leg], index: Size) -> Text {
  mark = if legs[index].is_repeat { "↻ " } else { "" }
  "{index + 1}. {mark}{wording.way(county, legs[index].lane)}"
}
