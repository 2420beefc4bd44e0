import random
import ./lesson { Lesson, Stage }
import ./map_file
import ./pictures { InkedLanes, at_step, between_ends, grid_lanes, on_grid, picture, west_and_east }
import ./samples { GeneratedMap, generated }

const block = """
  junction, Yard, 0, 10
  junction, Mill, 10, 10
  junction, Farm, 10, 0
  junction, Pond, 0, 0
  depot, Yard
  road, Top, Yard, Mill, 1
  lane, Side, Mill, Farm, 1
  lane, Low, Farm, Pond, 1
  road, West, Pond, Yard, 1
  lane, Circle, Farm, Farm, 1
  """

test "north is up, one-way roads have arrows, and unbalanced junctions have their surplus" {
  expect picture(at_step(map_file.parse(block), :overview(:count))) == [
    " ◆───────────────o",
    " │Yard    -1 Mill│",
    " │               ↓",
    " │+1 Pond        │Farm",
    " o───────←───────o↺",
  ]
}

test "zooming centers on where the plow is" {
  expect picture(at_step(map_file.parse(block), :leg(0)), zoom: 1) == [
    "",
    "             Mill",
    "■■■■■■■■■■■■◉",
    "            │",
    "            │",
  ]
}

test "a lane that ends where it begins isn't hidden by a road from the west" {
  county = map_file.parse(west_and_east + "road, Main, W, E, 1\nlane, Circle, E, E, 1")
  expect picture(at_step(county, :road(0))).join("\n").contains("↺")
}

test "the selected road shows as closed, even beside an open one" {
  var county = map_file.parse(west_and_east + "road, Main, W, E, 1\nlane, Back, W, E, 1")
  county.toggle_road(1)
  expect picture(at_step(county, :road(1))).join("\n").contains("××")
}

test "a slanting lane that's left out looks as the key says" {
  county = map_file.parse(west_and_east + "junction, N, 9, 1\nlane, Hill, W, N, 1")
  expect picture(at_step(county, :overview(:reach))).join("\n").contains("╌")
}

test "each junction with a lane to itself has one mark for that" (lanes: InkedLanes) {
  circled = Set.of(lanes.filter(lane => lane.from == lane.to).map(lane => lane.to))
  expect picture(between_ends(lanes)).join("\n").count("↺") == circled.size
}

test "the picture is the same whatever the order of the lanes" (seed: u32) {
  var rng = random.new(seed)
  var lanes = grid_lanes(edit rng, 16)
  first = picture(on_grid(lanes))
  rng.shuffle(edit lanes)
  expect picture(on_grid(lanes)) == first
}

test "any step can be drawn at any size and zoom" (
  map: GeneratedMap,
  columns: u8,
  rows: u8,
  zoom: Zoom,
) {
  taught = Lesson(generated(map))
  points = layout.points(taught.plan.county)
  for stage in Stage.all {
    step = taught.steps_of(stage)[taught.item_count(stage)]
    frame = draw(taught.plan.county, points, Scene(taught.plan, step), zoom, columns, rows % 40)
    expect frame.columns == columns
  }
}
