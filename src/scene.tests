import ./lesson { Lesson }
import ./samples { GeneratedMap, generated, limited, sketch }
import ./slow_model { is_drivable }

// Two lanes lead from A to B, and the only way home is by C. D is a dead end.
fn scene_at(stage: Stage, position: Size) -> Scene {
  taught = Lesson(sketch("AB1 AB2 BC3 CA4 BD5"))
  Scene(taught.plan, taught.steps_of(stage)[position])
}

test "a junction's step shows the lanes that are counted, and no stranded one" {
  expect scene_at(:count, 2) == Scene {
    inks: [:current, :current, :current, :plain, :stranded],
    surpluses: [-1, 1, 0, 0, 0, 0],
    focus: [1],
  }
}

test "a trip is shown between the junctions that it balances" {
  expect scene_at(:balance, 1) == Scene {
    inks: [:plain, :plain, :current, :current, :stranded],
    surpluses: [-1, 1, 0, 0, 0, 0],
    focus: [1, 0],
  }

  expect scene_at(:balance, 0).inks == [:plain, :plain, :repeated, :repeated, :stranded]
}

test "a loop is shown on top of the tour so far" {
  expect scene_at(:loops, 1).inks == [:current, :plain, :current, :current, :stranded]
  expect scene_at(:loops, 2).inks == [:covered, :current, :current, :current, :stranded]
}

test "the tour clears lanes as it goes, and then marks the repeats" {
  expect scene_at(:tour, 2).inks == [:covered, :plain, :current, :plain, :stranded]
  expect scene_at(:tour, 2).focus == [2, 1]
  expect scene_at(:tour, 6).inks == [:covered, :covered, :repeated, :current, :stranded]
}

test "the whole tour shows each lane as closed, left out, plowed or repeated" (map: GeneratedMap) {
  made = Plan(generated(map))
  for id, ink in Scene(made, :overview(:tour)).inks {
    expected: Ink = match made.legs.count(leg => leg.lane == id) {
      0 => if is_drivable(made.county, id) { :stranded } else { :closed }
      1 => :covered
      else => :repeated
    }

    expect ink == expected
  }
}

test "a road's step marks all of its lanes, as open or as closed" (map: GeneratedMap) {
  made = Plan(generated(map))
  for road in 0..made.county.roads.size {
    for id, ink in Scene(made, :road(road)).inks {
      is_open = is_drivable(made.county, id)
      is_selected = made.county.lanes[id].road == road
      expect (ink is :closed) == (not is_open and not is_selected)
      expect (ink is :current_closed) == (not is_open and is_selected)
      expect (ink is :current) == (is_open and is_selected)
    }
  }
}

test "the selected road, open or closed, shows over every other" (map: GeneratedMap) {
  made = Plan(generated(map))
  for id, lane in made.county.lanes {
    inks = Scene(made, :road(lane.road)).inks
    for other, ink in inks {
      if made.county.lanes[other].road != lane.road { expect inks[id].outranks(ink) }
    }
  }
}

test "a trip's step shows what it and the later trips have left to balance" (map: GeneratedMap) {
  made = Plan(generated(map))
  for index in 0..made.trips.size {
    to_come = made.trips[index..]
    for junction, surplus in Scene(made, :trip(index)).surpluses {
      expect surplus
        == to_come.count(trip => trip.from == junction) - to_come.count(trip => trip.to == junction)
    }
  }
}

test "a run is set apart from what earlier runs cleared" {
  made = Plan(limited(sketch("AB1 AB2 BC3 CA4 BD5"), 9))
  expect Scene(made, :overview(:runs)).inks == [:covered, :covered, :repeated, :repeated, :stranded]
  expect Scene(made, :run(0)).inks == [:covered, :plain, :covered, :covered, :stranded]
  expect Scene(made, :run(1)).inks == [:earlier_run, :covered, :repeated, :repeated, :stranded]
  expect Scene(made, :run_leg(1, 1)).inks
    == [:earlier_run, :covered, :current, :earlier_run, :stranded]
}
