import ./lesson { Lesson, Stage, Step }
import ./map_file
import ./samples { DrawnMap, drawn }
import ./scene { Ink }

const block = """
  junction, Yard, 0, 10
  junction, Mill, 10, 10
  junction, Farm, 10, 0
  junction, Pond, 0, 0
  depot, Yard
  road, Top, Yard, Mill, 1
  lane, Side, Mill, Farm, 1
  lane, Low, Farm, Pond, 1
  road, West, Pond, Yard, 1
  lane, Circle, Farm, Farm, 1
  """

fn picture(stage: Stage, position: Size, zoom: Zoom) -> List<Text> {
  taught = Lesson(map_file.parse(block))
  shown = Scene(taught.plan, taught.steps_of(stage)[position])
  points = layout.points(taught.plan.county)
  draw(taught.plan.county, points, shown, zoom, 24, 5)
    .text()
    .lines()
    .map(line => Text(line.trim_end()))
}

test "north is up, one-way roads have arrows, and unbalanced junctions have their surplus" {
  expect picture(:count, 0, zoom: 0) == [
    " ◆───────────────o",
    " │Yard    -1 Mill│",
    " │               ↓",
    " │+1 Pond        │Farm",
    " o───────←───────o↺",
  ]
}

test "zooming centers on where the plow is" {
  expect picture(:tour, 1, zoom: 1) == [
    "",
    "             Mill",
    "■■■■■■■■■■■■◉",
    "            │",
    "            │",
  ]
}

const west_and_east = "junction, W, 0, 0\njunction, E, 9, 0\ndepot, W\n"

fn drawn_at(county: Network, step: Step) -> Text {
  draw(county, layout.points(county), Scene(Lesson(county).plan, step), 0, 24, 5).text()
}

test "a one-way street beside a two-way one doesn't make both look one-way" {
  county = map_file.parse(west_and_east + "road, Main, W, E, 1\nlane, Back, W, E, 1")
  expect not drawn_at(county, :overview(:roads)).contains("→")
}

test "a lane that ends where it begins isn't hidden by a road from the west" {
  county = map_file.parse(west_and_east + "road, Main, W, E, 1\nlane, Circle, E, E, 1")
  expect drawn_at(county, :road(0)).contains("↺")
}

test "the selected road shows as closed, even beside an open one" {
  var county = map_file.parse(west_and_east + "road, Main, W, E, 1\nlane, Back, W, E, 1")
  county.toggle_road(1)
  expect drawn_at(county, :road(1)).contains("××")
}

test "a slanting lane that's left out looks as the key says" {
  county = map_file.parse(west_and_east + "junction, N, 9, 1\nlane, Hill, W, N, 1")
  expect drawn_at(county, :overview(:reach)).contains("╌")
}

table End | junction: Str {
  west    | "W"
  east    | "E"
}

data InkedLane { street: u8, from: End, to: End, ink: Ink }
type InkedLanes = List<InkedLane> where it.size <= 6

fn inked_picture(lanes: [InkedLane]) -> Text {
  lines = lanes.map(lane => "lane, {lane.street % 3}, {lane.from.junction}, {lane.to.junction}, 1")
  county = map_file.parse(west_and_east + lines.join("\n"))
  shown = Scene { inks: lanes.map(lane => lane.ink), surpluses: [0, 0] }
  draw(county, layout.points(county), shown, 0, 24, 9).text()
}

test "a line has an arrow just if all the lanes in its ink go that way" (lanes: InkedLanes) {
  between = lanes.filter(lane => lane.from != lane.to)
  on_top = between.filter(lane => between.all(other => Int(other.ink) <= Int(lane.ink)))
  ends = Set.of(on_top.map(lane => lane.to))
  text = inked_picture(lanes)
  expect text.contains("→") == (ends.has(:east) and not ends.has(:west))
  expect text.contains("←") == (ends.has(:west) and not ends.has(:east))
}

test "each junction with a lane to itself has one mark for that" (lanes: InkedLanes) {
  circled = Set.of(lanes.filter(lane => lane.from == lane.to).map(lane => lane.to))
  expect inked_picture(lanes).count("↺") == circled.size
}

test "any step can be drawn at any size and zoom" (
  map: DrawnMap,
  columns: u8,
  rows: u8,
  zoom: Zoom,
) {
  taught = Lesson(drawn(map))
  points = layout.points(taught.plan.county)
  for stage in Stage.all {
    step = taught.steps_of(stage)[taught.item_count(stage)]
    frame = draw(taught.plan.county, points, Scene(taught.plan, step), zoom, columns, rows % 40)
    expect frame.columns == columns
  }
}
