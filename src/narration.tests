import ./map_file
import ./samples { DrawnMap, drawn, limited, sketch }
import ./slow_model { is_drivable, lanes_to_plow, reason_left_out, shortest_tour }

fn told(lanes: Str, stage: Stage, position: Size) -> Text {
  taught = Lesson(sketch(lanes))
  explain(taught, taught.steps_of(stage)[position])
}

// Two lanes lead from A to B, and the only way home is by C. D is a dead end.
const two_out = "AB1 AB2 BC3 CA4 BD5"

test "the steps say why a lane is driven again" {
  expect told(two_out, :count, 2)
    == "B has 2 ways in and 1 out. To plow each way in, the plow "
      + "has to arrive 2 times, so at least once it has to leave by a lane that's already clear."
  expect told(two_out, :balance, 1)
    == "B needs another way out, and A another way in. The "
      + "shortest drive between them adds 7 m, which makes 7 m so far. It repeats BC3, then CA4."
  expect told(two_out, :tour, 5)
    == "Take BC3 to C, 3 m. It's been clear since step 2, but B has "
      + "too few ways out and A too few ways in, and it's on the way between them.\n"
      + "So far: 10 m plowed + 3 m repeated = 13 m"
}

test "the steps say what happens to a road, a stranded lane and a loop" {
  expect told(two_out, :roads, 3)
    == "BC3 between B and C has 1 lane. Here the tour drives 3 m plowed + 3 m repeated = 6 m. "
      + "Press c to close it."
  expect told(two_out, :reach, 1)
    == "BD5 from B to D (5 m) is left out. The plow could get "
      + "there, but no open lanes lead from D back to A."
  expect told(two_out, :loops, 1) == "The tour begins as one loop of 8 m: A → B → C → A."
  expect told(two_out, :loops, 2).ends_with("the tour 17 m. The loop is B → C → A → B.")
}

test "the steps say what's too far, even if that's only part of a road" {
  taught = Lesson(
    limited(
      map_file.parse("junction, A\njunction, B\ndepot, A\nroad, X, A, B, 5\nlane, Y, B, A, 1"),
      9,
    )
  )
  expect explain(taught, :road(0)).starts_with("X between A and B has 2 lanes, 1 of them too far.")
  expect explain(taught, :overview(:reach))
    .contains("within the limit of 9 m. That rules out 1 lane")
  expect explain(taught, taught.steps_of(:reach)[1])
    == "X from B to A (5 m) is left out. It's too far, needs 10 m: its own length, and the "
      + "shortest drives from A to B and from A back to A."
}

test "an overview says so if its stage has nothing to do" {
  expect told("AB1 BA1", :balance, 0) == "No extra travel is needed, and no lane is driven twice."
  expect told("AB1", each(:count, :balance, :loops, :tour), 0)
    == "There's nothing to plow, so the plow stays at A."
}

test "every step of any map can be explained" (map: DrawnMap) {
  taught = Lesson(drawn(map))
  for stage in Stage.all {
    for step in taught.steps_of(stage) { expect not explain(taught, step).is_empty() }
  }
}

test "a lane's repeats are put down to each of its trips in turn" (map: DrawnMap) {
  taught = Lesson(drawn(map))
  made = taught.plan
  for lane in 0..made.county.lanes.size {
    passes = List<Size>
      .filled_by(made.legs.size, index => index)
      .filter(index => made.legs[index].lane == lane)
    first = passes.first() else continue
    expect explain(taught, :leg(first)).contains("Plow it.")
    for earlier_trips, cause in made.trips.filter(each_trip => each_trip.lanes.has(lane)) {
      expect explain(taught, :leg(passes[earlier_trips + 1])).contains(
        "since step {first + 1}, but {made.county.name(cause.from)} has too few ways out and "
          + "{made.county.name(cause.to)} too few ways in"
      )
    }
  }
}

test "a stranded lane's step names each way that's missing, and no other" (map: DrawnMap) {
  county = drawn(map)
  taught = Lesson(county)
  for left in taught.plan.stranded() {
    lane = county.lanes[left.lane]
    reason = reason_left_out(county, left.lane) else panic("the model plows this lane")
    (_, some(why)) =
      explain(taught, :stranded(left)).cut_text("is left out.") else panic("it says why")
    expect why.contains("from {map.depot.name} to {county.name(lane.from)}")
      == reason.contains("there")
    expect why.contains("from {county.name(lane.to)} back to {map.depot.name}")
      == reason.contains("back")
  }
}

test "a junction's step says how often the plow has to use a clear lane there" {
  expect told("AB1 AB2 AB3 BA4", :count, 1)
    == "A has 1 way in and 3 out. To plow each way out, the plow has to leave 3 times, so at "
      + "least 2 times it has to arrive by a lane that's already clear."
}

test "the trips add up to the model's repeats, and the loops to its tour" (map: DrawnMap) {
  county = drawn(map)
  taught = Lesson(county)
  var repeated = 0, total = 0
  for index, each_trip in taught.plan.trips {
    length = each_trip.lanes.sum(id => county.lanes[id].length)
    repeated += length
    expect explain(taught, :trip(index))
      .contains("adds {length} m, which makes {repeated} m so far")
  }

  for step in taught.steps_of(:loops) {
    :splice(_, lanes) = step else continue
    total += lanes.sum(id => county.lanes[id].length)
    expect explain(taught, step).contains(" {total} m")
  }

  expect total == shortest_tour(county)
  expect total - repeated == lanes_to_plow(county).sum(id => county.lanes[id].length)
  if total > 0 {
    expect explain(taught, :overview(:tour)).contains("spends {repeated} m of its {total} m")
  }
}

test "a road's step covers all of its lanes" (map: DrawnMap) {
  county = drawn(map)
  taught = Lesson(county)
  to_plow = lanes_to_plow(county)
  repeats = taught.plan.trips.flat_map(each_trip => each_trip.lanes)
  for id in 0..county.roads.size {
    lanes = county.roads[id].lanes
    plowed = to_plow.filter(lane => lanes.has(lane)).sum(lane => county.lanes[lane].length)
    repeated = repeats.filter(lane => lanes.has(lane)).sum(lane => county.lanes[lane].length)
    text = explain(taught, :road(id))
    if not is_drivable(county, lanes[0]) {
      expect text.contains("is closed")
    } else if plowed == 0 {
      expect text.contains("can't be plowed")
    } else {
      expect text.contains("has {lanes.size} lane")
      expect text.contains("drives {plowed} m plowed + {repeated} m repeated")
    }
  }
}
