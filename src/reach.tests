import ./audit
import ./samples { GeneratedMap, generated, limited, sketch }
import ./slow_model
import ./wording

fn reasons(county: Network) -> List<Text> {
  (_, left_out) = Reach(county).sort_lanes(county)
  left_out.map(each_lane => "{county.street(each_lane.lane)}: {wording.reason(each_lane.obstacle)}")
}

test "each lane that's left out has its reason" {
  expect reasons(sketch("AB1 BA1 BC1 DA1 EF1 FE1 DC1")) == [
    "BC1: no way back",
    "DA1: no way there",
    "EF1: no way there or back",
    "FE1: no way there or back",
    "DC1: no way there or back",
  ]
}

test "closing one lane of a loop strands the others" {
  var county = sketch("AB1 BC1 CA1 AA1")
  expect reasons(county).is_empty()
  county.toggle_road(1)
  expect reasons(county) == ["AB1: no way back", "BC1: closed", "CA1: no way there"]
}

test "a lane is too far if the shortest run that drives it is over the limit" {
  county = sketch("AB1 BA2 BC3 CA9 CB4 CD1")
  expect reasons(limited(county, 13)) == ["CD1: no way back"]
  expect reasons(limited(county, each(10, 12))) == ["CA9: too far, needs 13 m", "CD1: no way back"]
  expect reasons(limited(county, 9)) == [
    "BC3: too far, needs 10 m",
    "CA9: too far, needs 13 m",
    "CB4: too far, needs 10 m",
    "CD1: no way back",
  ]
}

test "the ways out to a lane and home from it are the shortest" (map: GeneratedMap) {
  county = generated(map)
  (found, between) = (Reach(county), slow_model.distances(county))
  for id in slow_model.lanes_to_plow(county) {
    lane = county.lanes[id]
    (out, home) = (found.way_out(county, lane.from), found.way_home(county, lane.to))
    expect audit.check_round_trip(county, out + [id] + home)
    expect county.length_of(out) == between[county.depot][lane.from]
    expect county.length_of(home) == between[lane.to][county.depot]
  }
}
