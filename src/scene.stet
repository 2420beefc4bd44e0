// Decides what the map shows at a step, apart from how it's drawn.
import ./lesson { Stage, Step }
import ./network { JunctionId, LaneId }
import ./plan { Plan }
import ./plowing { Leg }

// How a lane is shown. These are in order of how much the lane matters to the step, least first.
pub type Ink =
  | closed
  | stranded
  | plain
  | earlier_run
  | covered
  | repeated
  | current
  | current_closed

// Wherever two inks meet in the picture, the one that outranks the other shows.
pub fn Ink.outranks(self, other: Ink) -> Bool { Int(self) > Int(other) }

pub data Scene {
  // For each lane.
  inks: List<Ink>,
  // For each junction, the surplus of ways in to write beside it, or 0 for none.
  surpluses: List<Int>,
  // The junctions that the step is about, with the main one first.
  focus: List<JunctionId> = [],
}

pub fn Scene.new(made: Plan, step: Step) -> Scene {
  county = made.county
  var scene = Scene.blank(made)
  match step {
    :overview(:roads | :reach | :loops) => {}
    :overview(:count) => scene.add_trips(made, 0)
    :overview(:balance) => {
      scene.add_trips(made, made.trips.size)
      scene.surpluses = surpluses_after(made, 0)
    }
    :overview(:tour) => scene.add_legs(made.legs)
    :overview(:runs) => for run in made.runs { scene.add_legs(run.legs) }
    :road(id) => {
      scene.point_at(made, county.roads[id].lanes[..1])
      ink: Ink = if county.roads[id].is_closed { :current_closed } else { :current }
      for lane in county.roads[id].lanes { scene.inks[lane] = ink }
    }
    :stranded(left) => scene.point_at(made, [left.lane])
    :unbalanced(junction) => {
      scene.add_trips(made, 0)
      scene.focus = [junction]
      for id, lane in county.lanes {
        touches = lane.from == junction or lane.to == junction
        if touches and scene.inks[id] is :plain { scene.inks[id] = :current }
      }
    }
    :trip(index) => {
      scene.add_trips(made, index)
      scene.point_at(made, made.trips[index].lanes)
    }
    :splice(number, lanes) => {
      for pass in made.passes {
        if pass.loop_number < number { scene.inks[pass.lane] = :covered }
      }

      scene.point_at(made, lanes)
    }
    :leg(index) => scene.drive_to(made, made.legs, index)
    :run(number) => {
      scene.add_earlier_runs(made, number)
      scene.add_legs(made.runs[number].legs)
    }
    :run_leg(number, index) => {
      scene.add_earlier_runs(made, number)
      scene.drive_to(made, made.runs[number].legs, index)
    }
  }

  scene
}

// The inks that a stage's key explains.
pub table legend(stage: Stage) -> List<(Ink, Text)> {
  :roads or :reach => [(:plain, "to plow"), (:stranded, "left out"), (:closed, "closed")]
  :count           => [(:plain, "to plow"), (:current, "ways in and out")]
  :balance         => [(:repeated, "extra trips"), (:current, "this trip")]
  :loops           => [(:covered, "tour so far"), (:current, "this loop")]
  :tour            => [(:covered, "plowed"), (:repeated, "repeated"), (:current, "now")]
  :runs            => [(:earlier_run, "earlier"), (:covered, "plowed"), (:repeated, "repeated"), (:current, "now")]
}

fn Scene.blank(made: Plan) -> Scene {
  var inks = List.filled(made.county.lanes.size, Ink.plain)
  for left in made.left_out {
    inks[left.lane] = if left.obstacle is :closed { :closed } else { :stranded }
  }

  Scene { inks, surpluses: List.filled(made.county.junctions.size, 0) }
}

// Marks the lanes as current, and puts the focus where they start and end.
fn Scene.point_at(edit self, made: Plan, lanes: [LaneId]) {
  for lane in lanes { @inks[lane] = :current }
  @focus = [made.county.lanes[lanes[0]].from, made.county.lanes[lanes[lanes.size - 1]].to]
}

// Shows the first `count` trips, and what's still unbalanced after them.
fn Scene.add_trips(edit self, made: Plan, count: Size) {
  for trip in made.trips[..count] {
    for lane in trip.lanes { @inks[lane] = :repeated }
  }

  @surpluses = surpluses_after(made, count)
}

fn surpluses_after(made: Plan, trip_count: Size) -> List<Int> {
  var surpluses = made.ways.map(ways => ways.surplus())
  for trip in made.trips[..trip_count] {
    surpluses[trip.from] -= 1
    surpluses[trip.to] += 1
  }

  surpluses
}

fn Scene.add_legs(edit self, legs: [Leg]) {
  for leg in legs {
    @inks[leg.lane] = if leg.is_repeat { :repeated } else { :covered }
  }
}

// Shows the legs before this one, and puts the focus where it takes the plow.
fn Scene.drive_to(edit self, made: Plan, legs: [Leg], index: Size) {
  @add_legs(legs[..index])
  @point_at(made, [legs[index].lane])
  @focus.reverse()
}

fn Scene.add_earlier_runs(edit self, made: Plan, count: Size) {
  for run in made.runs[..count] {
    for leg in run.legs { @inks[leg.lane] = :earlier_run }
  }
}
