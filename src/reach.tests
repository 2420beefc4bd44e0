import ./samples { sketch }

fn reasons(county: Network) -> List<Text> {
  (_, left_out) = Reach(county).sort_lanes(county)
  left_out.map(each_lane => "{county.street(each_lane.lane)}: {each_lane.obstacle.reason}")
}

test "each lane that's left out has its reason" {
  expect reasons(sketch("AB1 BA1 BC1 DA1 EF1 FE1 DC1")) == [
    "BC1: no way back",
    "DA1: no way there",
    "EF1: no way there or back",
    "FE1: no way there or back",
    "DC1: no way there or back",
  ]
}

test "closing one lane of a loop strands the others" {
  var county = sketch("AB1 BC1 CA1 AA1")
  expect reasons(county).is_empty()
  county.toggle_road(1)
  expect reasons(county) == ["AB1: no way back", "BC1: closed", "CA1: no way there"]
}
