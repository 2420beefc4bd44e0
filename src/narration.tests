import ./map_file
import ./samples {
  GeneratedLimit, GeneratedMap, alder_falls, dead_ends, generated, limited, sketch,
}
import ./slow_model { is_drivable, lanes_to_plow, reason_left_out, shortest_tour }

fn told(lanes: Str, stage: Stage, position: Size) -> Text {
  taught = Lesson(sketch(lanes))
  explain(taught, taught.steps_of(stage)[position])
}

// Two lanes lead from A to B, and the only way home is by C. D is a dead end.
const two_out = "AB1 AB2 BC3 CA4 BD5"

test "the steps say why a lane is driven again" {
  expect told(two_out, :count, 2)
    == "B has 2 ways in and 1 out. To plow each way in, the plow "
      + "has to arrive 2 times, so at least once it has to leave by a lane that's already clear."
  expect told(two_out, :balance, 1)
    == "B needs another way out, and A another way in. The "
      + "shortest drive between them adds 7 m, which makes 7 m so far. It repeats BC3, then CA4."
  expect told(two_out, :tour, 5)
    == "Take BC3 to C, 3 m. It's been clear since step 2, but B has "
      + "too few ways out and A too few ways in, and it's on the way between them.\n"
      + "So far: 10 m plowed + 3 m repeated = 13 m"
}

test "the steps say what happens to a road, a stranded lane and a loop" {
  expect told(two_out, :roads, 3)
    == "BC3 between B and C has 1 lane. Here the tour drives 3 m plowed + 3 m repeated = 6 m. "
      + "Press c to close it."
  expect told(two_out, :reach, 1)
    == "BD5 from B to D (5 m) is left out. The plow could get "
      + "there, but no open lanes lead from D back to A."
  expect told(two_out, :loops, 1) == "The tour begins as one loop of 8 m: A → B → C → A."
  expect told(two_out, :loops, 2).ends_with("the tour 17 m. The loop is B → C → A → B.")
}

test "the steps say what's too far, even if that's only part of a road" {
  taught = Lesson(
    limited(
      map_file.parse("junction, A\njunction, B\ndepot, A\nroad, X, A, B, 5\nlane, Y, B, A, 1"),
      9,
    )
  )
  expect explain(taught, :road(0)).starts_with("X between A and B has 2 lanes, 1 of them too far.")
  expect explain(taught, :overview(:reach))
    .contains("within the limit of 9 m. That rules out 1 lane")
  expect explain(taught, taught.steps_of(:reach)[1])
    == "X from B to A (5 m) is left out. It's too far, needs 10 m: its own length, and the "
      + "shortest drives from A to B and from A back to A."
}

test "an overview says so if its stage has nothing to do" {
  expect told("AB1 BA1", :balance, 0) == "No extra travel is needed, and no lane is driven twice."
  expect told("AB1", each(:count, :balance, :loops, :tour), 0)
    == "There's nothing to plow, so the plow stays at A."
}

test "every step of any map can be explained" (map: GeneratedMap) {
  taught = Lesson(generated(map))
  for stage in Stage.all {
    for step in taught.steps_of(stage) { expect not explain(taught, step).is_empty() }
  }
}

test "a lane's repeats are put down to each of its trips in turn" (map: GeneratedMap) {
  taught = Lesson(generated(map))
  made = taught.plan
  for lane in 0..made.county.lanes.size {
    passes = List<Size>
      .filled_by(made.legs.size, index => index)
      .filter(index => made.legs[index].lane == lane)
    first = passes.first() else continue
    expect explain(taught, :leg(first)).contains("Plow it.")
    for earlier_trips, cause in made.trips.filter(each_trip => each_trip.lanes.has(lane)) {
      expect explain(taught, :leg(passes[earlier_trips + 1])).contains(
        "since step {first + 1}, but {made.county.name(cause.from)} has too few ways out and "
          + "{made.county.name(cause.to)} too few ways in"
      )
    }
  }
}

test "a stranded lane's step names each way that's missing, and no other" (map: GeneratedMap) {
  county = generated(map)
  taught = Lesson(county)
  for left in taught.plan.stranded() {
    lane = county.lanes[left.lane]
    reason = reason_left_out(county, left.lane) else panic("the model plows this lane")
    (_, some(why)) =
      explain(taught, :stranded(left)).cut_text("is left out.") else panic("it says why")
    expect why.contains("from {map.depot.name} to {county.name(lane.from)}")
      == reason.contains("there")
    expect why.contains("from {county.name(lane.to)} back to {map.depot.name}")
      == reason.contains("back")
  }
}

test "a junction's step says how often the plow has to use a clear lane there" {
  expect told("AB1 AB2 AB3 BA4", :count, 1)
    == "A has 1 way in and 3 out. To plow each way out, the plow has to leave 3 times, so at "
      + "least 2 times it has to arrive by a lane that's already clear."
}

test "the trips add up to the model's repeats, and the loops to its tour" (map: GeneratedMap) {
  county = generated(map)
  taught = Lesson(county)
  var repeated = 0, total = 0
  for index, each_trip in taught.plan.trips {
    length = each_trip.lanes.sum(id => county.lanes[id].length)
    repeated += length
    expect explain(taught, :trip(index))
      .contains("adds {length} m, which makes {repeated} m so far")
  }

  for step in taught.steps_of(:loops) {
    :splice(_, lanes) = step else continue
    total += lanes.sum(id => county.lanes[id].length)
    expect explain(taught, step).contains(" {total} m")
  }

  expect total == shortest_tour(county)
  expect total - repeated == lanes_to_plow(county).sum(id => county.lanes[id].length)
  if total > 0 {
    expect explain(taught, :overview(:tour)).contains("spends {repeated} m of its {total} m")
  }
}

test "a road's step covers all of its lanes" (map: GeneratedMap) {
  county = generated(map)
  taught = Lesson(county)
  to_plow = lanes_to_plow(county)
  repeats = taught.plan.trips.flat_map(each_trip => each_trip.lanes)
  for id in 0..county.roads.size {
    lanes = county.roads[id].lanes
    plowed = to_plow.filter(lane => lanes.has(lane)).sum(lane => county.lanes[lane].length)
    repeated = repeats.filter(lane => lanes.has(lane)).sum(lane => county.lanes[lane].length)
    text = explain(taught, :road(id))
    if not is_drivable(county, lanes[0]) {
      expect text.contains("is closed")
    } else if plowed == 0 {
      expect text.contains("can't be plowed")
    } else {
      expect text.contains("has {lanes.size} lane")
      expect text.contains("drives {plowed} m plowed + {repeated} m repeated")
    }
  }
}

test "the overview of the runs says what they add, or how to set a limit" {
  expect explain(Lesson(dead_ends(3400)), :overview(:runs)).starts_with("The runs add 2,000 m to")
  expect explain(Lesson(dead_ends(599)), :overview(:runs)).ends_with("the plow stays at Yard.")
  expect told(each(two_out, ""), :runs, 0).contains("Press l to set")
}

test "a balanced map doesn't promise that its runs have no repeats" {
  expect explain(Lesson(dead_ends(3400)), :overview(:balance)).ends_with("twice. Only the runs do.")
}

test "a second run along one street says why it repeats each lane" {
  taught = Lesson(dead_ends(3400))
  expect taught.plan.runs[0].lengths == plowing.Lengths { plowed: 3400, total: 3400 }
  expect explain(taught, :run(1))
    == "Run 2 of 3: 1,000 m plowed + 2,000 m repeated = 3,000 m\n"
      + "The plow drives out to Gate, follows steps 4 to 6 of the tour, and stops at Yard."
  expect explain(taught, :run_leg(1, 0))
    == "Run 2: Leave Yard on Main St to Gate, 1,000 m. It's been clear since run 1, step 1, but "
      + "it's on the way out.\nSo far: 0 m plowed + 1,000 m repeated = 1,000 m"
  expect explain(taught, :run_leg(1, 3))
    .contains("since run 1, step 4, but it was cleared ahead of its turn")
}

// Returns the reasons that were given.
fn expect_runs_are_explained(taught: Lesson) -> Set<Text> {
  var cleared = Map<LaneId, Text>(), reasons = Set<Text>()
  for number, this in taught.plan.runs {
    for index, driven in this.legs {
      text = explain(taught, :run_leg(number, index))
      if not cleared.has(driven.lane) {
        expect text.contains("Plow it.")
        cleared[driven.lane] = "run {number + 1}, step {index + 1}"
        continue
      }

      why = match this.purpose(index) {
        :way_out => "it's on the way out"
        :way_home => "it's on the way home"
        :tour_leg(at) if taught.plan.legs[at].is_repeat => "it's on a balancing trip"
        :tour_leg(_) => "it was cleared ahead of its turn"
      }

      expect cleared.get(driven.lane) is some(when) and text.contains("since {when}, but {why}")
      reasons.add(why)
    }
  }

  reasons
}

test "each repeat in a run says when its lane was cleared, and why it's driven" (
  map: GeneratedMap,
  limit: GeneratedLimit,
) {
  _ = expect_runs_are_explained(Lesson(limited(generated(map), limit)))
}

test "the sample town's runs have repeats of all four kinds" {
  expect expect_runs_are_explained(Lesson(limited(alder_falls(), 5750))).size == 4
}
