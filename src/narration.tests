import ./samples { DrawnMap, drawn, sketch }

fn told(lanes: Str, stage: Stage, position: Size) -> Text {
  taught = Lesson(sketch(lanes))
  explain(taught, taught.steps_of(stage)[position])
}

// Two lanes lead from A to B, and the only way home is by C. D is a dead end.
const two_out = "AB1 AB2 BC3 CA4 BD5"

test "the steps say why a lane is driven again" {
  expect told(two_out, :count, 2)
    == "B has 2 ways in and 1 out. To plow each way in, the plow "
      + "has to arrive 2 times, so at least once it has to leave by a lane that's already clear."
  expect told(two_out, :balance, 1)
    == "B needs another way out, and A another way in. The "
      + "shortest drive between them adds 7 m, which makes 7 m so far. It repeats BC3, then CA4."
  expect told(two_out, :tour, 5)
    == "Take BC3 to C, 3 m. It's been clear since step 2, but B has "
      + "too few ways out and A too few ways in, and it's on the way between them.\n"
      + "So far: 10 m plowed + 3 m repeated = 13 m"
}

test "the steps say what happens to a road, a stranded lane and a loop" {
  expect told(two_out, :roads, 3)
    == "BC3 between B and C has 1 lane. Here the tour drives 3 m plowed + 3 m repeated = 6 m. "
      + "Press c to close it."
  expect told(two_out, :reach, 1)
    == "BD5 from B to D (5 m) is left out. The plow could get "
      + "there, but no open lanes lead from D back to A."
  expect told(two_out, :loops, 1) == "The tour begins as one loop of 8 m: A → B → C → A."
  expect told(two_out, :loops, 2).ends_with("the tour 17 m. The loop is B → C → A → B.")
}

test "an overview says so if its stage has nothing to do" {
  expect told("AB1 BA1", :balance, 0) == "No extra travel is needed, and no lane is driven twice."
  expect told("AB1", each(:count, :balance, :loops, :tour), 0)
    == "There's nothing to plow, so the plow stays at A."
}

test "every step of any map can be explained" (map: DrawnMap) {
  taught = Lesson(drawn(map))
  for stage in Stage.all {
    for step in taught.steps_of(stage) { expect not explain(taught, step).is_empty() }
  }
}

test "a lane's repeats are put down to each of its trips in turn" (map: DrawnMap) {
  taught = Lesson(drawn(map))
  made = taught.plan
  for lane in 0..made.county.lanes.size {
    passes = List<Size>
      .filled_by(made.legs.size, index => index)
      .filter(index => made.legs[index].lane == lane)
    first = passes.first() else continue
    expect explain(taught, :leg(first)).contains("Plow it.")
    for earlier_trips, cause in made.trips.filter(each_trip => each_trip.lanes.has(lane)) {
      expect explain(taught, :leg(passes[earlier_trips + 1])).contains(
        "since step {first + 1}, but {made.county.name(cause.from)} has too few ways out and "
          + "{made.county.name(cause.to)} too few ways in"
      )
    }
  }
}
