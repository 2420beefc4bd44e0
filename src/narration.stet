// Says in words what each step shows, and why it's needed.
import ./cutting { Part }
import ./lesson { Lesson, Stage, Step }
import ./network { JunctionId, LaneId, Network, RoadId }
import ./plan { Plan }
import ./plowing { Leg }
import ./reach { LeftOut }
import ./directions
import ./wording { metres }

pub fn explain(taught: Lesson, step: Step) -> Text {
  made = taught.plan
  match step {
    :overview(stage) => overview(made, stage, taught.item_count(stage))
    :road(id) => road(made, id)
    :stranded(left) => stranded(made, left)
    :unbalanced(id) => unbalanced(made, id)
    :trip(index) => trip(made, index)
    :splice(number, lanes) => splice(made, number, lanes)
    :leg(index) => leg(made.county, made.legs, index, repeat_in_tour(made, index))
    :run(number) => run(made, number)
    :run_leg(number, index) => "Run {number + 1}: "
      + leg(made.county, made.runs[number].legs, index, repeat_in_run(made, number, index))
  }
}

fn lanes_text(count: Int) -> Text { count.with_noun("lane", "lanes") }

fn depot_of(made: Plan) -> Str { made.county.name(made.county.depot) }

fn within_limit(made: Plan) -> Text {
  made.county.limit.map(limit => ", within the limit of {metres(limit)}") else ""
}

// `count` is how many steps the stage has after its overview.
fn overview(made: Plan, stage: Stage, count: Size) -> Text {
  if is_idle(made, stage) {
    return "There's nothing to plow, so the plow stays at {depot_of(made)}."
  }

  match stage {
    :roads => roads_overview(made)
    :reach => reach_overview(made, count)
    :count => count_overview(count)
    :balance => balance_overview(made, count)
    :loops => loops_overview(count)
    :tour => tour_overview(made)
    :runs => runs_overview(made)
  }
}

// Whether an empty tour leaves this stage with nothing of its own to say.
fn is_idle(made: Plan, stage: Stage) -> Bool {
  match stage {
    :roads | :reach => false
    :count | :balance | :loops | :tour => made.legs.is_empty()
    // With no limit, it still says how to set one.
    :runs => made.legs.is_empty() and made.county.limit is not none
  }
}

fn roads_overview(made: Plan) -> Text {
  "The map has {made.county.junctions.size.with_noun("junction", "junctions")} and "
    + "{lanes_text(made.county.lanes.size)}, and the plow starts at {depot_of(made)}. Press Space "
    + "to see how its route is built, or choose a road and press c to close it."
}

fn reach_overview(made: Plan, stranded_count: Size) -> Text {
  (depot, within) = (depot_of(made), within_limit(made))
  if stranded_count == 0 {
    return "Every open lane has a way there from {depot} and a way back{within}."
  }

  "The plow has to get to a lane from {depot}, and get back afterward{within}. That rules out "
    + "{lanes_text(stranded_count)}, which the tour leaves alone."
}

fn count_overview(unbalanced_count: Size) -> Text {
  if unbalanced_count == 0 {
    return "Every junction has as many ways in as out, so whenever the plow arrives, there's a "
      + "fresh lane to leave by."
  }

  "The plow leaves a junction as often as it arrives. But {unbalanced_count.with_commas()} "
    + "junctions have unequal ways in and out, so there it has to use some lane again."
}

fn balance_overview(made: Plan, trip_count: Size) -> Text {
  if trip_count > 0 {
    "An extra trip leads from a junction with too many ways in (+) to one with too many ways out "
      + "(-). The cheapest way to pair them all off takes {trip_count.with_noun("trip", "trips")} "
      + "and {metres(made.lengths.repeated)}. No tour can repeat less."
  } else if made.totals.repeated > 0 {
    "No extra travel is needed, and the tour drives no lane twice. Only the runs do."
  } else {
    "No extra travel is needed, and no lane is driven twice."
  }
}

fn loops_overview(loop_count: Size) -> Text {
  "With every junction balanced, a drive on unused lanes can't get stuck. It always comes back to "
    + "its own track, which closes a loop. The lanes and the extra trips make "
    + "{loop_count.with_noun("loop", "loops")}, and loops that share a junction can be spliced."
}

fn tour_overview(made: Plan) -> Text {
  "The tour leaves {depot_of(made)}, drives {lanes_text(made.legs.size)} and returns. It spends "
    + "{metres(made.lengths.repeated)} of its {metres(made.lengths.total)} on lanes that are "
    + "already clear (↻)."
}

fn runs_overview(made: Plan) -> Text {
  if made.county.limit is none {
    return "There's no limit, so the tour isn't cut into runs. Press l to set the most metres that "
      + "one run may drive. A map's line `limit, METRES` sets that too, and so does --limit METRES."
  }

  "The runs add {metres(made.totals.total - made.lengths.total)} to the tour's "
    + "{metres(made.lengths.total)}. It takes {made.runs.size.with_noun("run", "runs")}"
    + "{within_limit(made)}. A run drives out from {depot_of(made)} to its part of the tour, "
    + "follows that and drives home. Press l to change the limit."
}

fn road(made: Plan, id: RoadId) -> Text {
  county = made.county
  name = wording.road(county, id)
  if county.roads[id].is_closed { return "{name} is closed. Press c to reopen it." }

  legs = made.legs.filter(each_leg => county.lanes[each_leg.lane].road == id)
  if legs.is_empty() { return "{name} can't be plowed. The Reach stage says why." }
  too_far = made.left_out.count(left => county.lanes[left.lane].road == id)
  unplowed = if too_far == 0 { Text() } else { ", {too_far.with_commas()} of them too far" }
  "{name} has {lanes_text(county.roads[id].lanes.size)}{unplowed}. Here the tour drives "
    + "{wording.totals(plowing.measure(county, legs))}. Press c to close it."
}

fn stranded(made: Plan, left: LeftOut) -> Text {
  county = made.county
  lane = county.lanes[left.lane]
  depot = depot_of(made)
  there = "from {depot} to {county.name(lane.from)}"
  back = "from {county.name(lane.to)} back to {depot}"
  reason = match left.obstacle {
    :closed => "It's closed."
    :no_way_there => "No open lanes lead {there}."
    :no_way_back => "The plow could get there, but no open lanes lead {back}."
    :no_way_there_or_back => "No open lanes lead {there}, or {back}."
    :too_far(_) => "It's {wording.reason(left.obstacle)}: its own length, and the shortest drives "
      + "{there} and {back}."
  }

  "{wording.lane(county, left.lane)} ({metres(lane.length)}) is left out. {reason}"
}

fn unbalanced(made: Plan, id: JunctionId) -> Text {
  ways = made.ways[id]
  gap = ways.surplus().abs()
  extra = if gap == 1 { Text("at least once") } else { "at least {gap} times" }
  counts = "{made.county.name(id)} has {ways.inward.with_noun("way", "ways")} in and "
    + "{ways.outward} out."
  if ways.surplus() > 0 {
    "{counts} To plow each way in, the plow has to arrive {ways.inward} times, so {extra} it has "
      + "to leave by a lane that's already clear."
  } else {
    "{counts} To plow each way out, the plow has to leave {ways.outward} times, so {extra} it has "
      + "to arrive by a lane that's already clear."
  }
}

fn trip(made: Plan, index: Size) -> Text {
  county = made.county
  this = made.trips[index]
  so_far = made.trips[..index + 1].sum(each_trip => county.length_of(each_trip.lanes))
  var streets = this.lanes.map(lane => Text(county.street(lane)))
  streets.dedup()
  "{county.name(this.from)} needs another way out, and {county.name(this.to)} another way in. The "
    + "shortest drive between them adds {metres(county.length_of(this.lanes))}, which makes "
    + "{metres(so_far)} so far. It repeats {streets.join(", then ")}."
}

fn splice(made: Plan, number: Size, lanes: [LaneId]) -> Text {
  county = made.county
  start = county.name(county.lanes[lanes[0]].from)
  stops = lanes.map(lane => Text(county.name(county.lanes[lane].to))).join(" → ")
  if number == 0 {
    return "The tour begins as one loop of {metres(county.length_of(lanes))}: {start} → {stops}."
  }

  so_far =
    county.length_of(made.passes.filter(pass => pass.loop_number <= number).map(pass => pass.lane))
  "The tour passes {start}, and so does this loop. The plow turns off there, drives the loop and "
    + "carries on, which makes the tour {metres(so_far)}. The loop is {start} → {stops}."
}

fn run(made: Plan, number: Size) -> Text {
  county = made.county
  this = made.runs[number]
  Part { first, last } = this.part
  start = county.name(county.lanes[made.legs[first].lane].from)
  end = county.name(county.lanes[made.legs[last].lane].to)
  out = if this.purpose(0) is :way_out { "drives out to" } else { "leaves" }
  home = if this.purpose(this.legs.size - 1) is :way_home { "drives home from" } else { "stops at" }
  steps = if first == last { "step {first + 1}" } else { "steps {first + 1} to {last + 1}" }
  "{wording.run_heading(made.runs, number)}\n"
    + "The plow {out} {start}, follows {steps} of the tour, and {home} {end}."
}

// When a repeated lane was cleared, and why it's driven all the same.
data Repeat { since: Text, why: Text }

fn leg(county: Network, legs: [Leg], index: Size, repeat: Repeat?) -> Text {
  length = metres(county.lanes[legs[index].lane].length)
  action = repeat.map(this => "It's been clear since {this.since}, but {this.why}.") else "Plow it."
  "{directions.instruction(county, legs, index)}, {length}. {action}\n"
    + "So far: {wording.totals(plowing.measure(county, legs[..index + 1]))}"
}

fn repeat_in_tour(made: Plan, index: Size) -> Repeat? {
  cause = try made.cause_of_repeat(index)
  lane = made.legs[index].lane
  first = made.legs.find_where(other => other.lane == lane) else panic("it's in the tour")
  why = "{made.county.name(cause.from)} has too few ways out and {made.county.name(cause.to)} too "
    + "few ways in, and it's on the way between them"
  Repeat { since: "step {first + 1}", why }
}

fn repeat_in_run(made: Plan, number: Size, index: Size) -> Repeat? {
  this = made.runs[number]
  if not this.legs[index].is_repeat { return none }

  why: Text = match this.purpose(index) {
    :way_out => "it's on the way out"
    :way_home => "it's on the way home"
    :tour_leg(position) => if made.cause_of_repeat(position) is some(cause) {
      "it's on a balancing trip from {made.county.name(cause.from)} to {made.county.name(cause.to)}"
    } else {
      "it was cleared ahead of its turn, which comes now at step {position + 1} of the tour"
    }
  }

  Repeat { since: when_cleared(made, this.legs[index].lane), why }
}

fn when_cleared(made: Plan, lane: LaneId) -> Text {
  for number, each_run in made.runs {
    index = each_run.legs.find_where(each_leg => each_leg.lane == lane) else continue
    return "run {number + 1}, step {index + 1}"
  }

  panic("some run drives it")
}
