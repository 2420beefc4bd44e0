import random
import ./lesson { Lesson, Stage }
import ./map_file
import ./pictures { Subject, arrows_in, at_step, in_inks, picture }
import ./samples { DrawnMap, drawn }
import ./scene { Ink }

const block = """
  junction, Yard, 0, 10
  junction, Mill, 10, 10
  junction, Farm, 10, 0
  junction, Pond, 0, 0
  depot, Yard
  road, Top, Yard, Mill, 1
  lane, Side, Mill, Farm, 1
  lane, Low, Farm, Pond, 1
  road, West, Pond, Yard, 1
  lane, Circle, Farm, Farm, 1
  """

test "north is up, one-way roads have arrows, and unbalanced junctions have their surplus" {
  expect picture(at_step(map_file.parse(block), :overview(:count))) == [
    " ◆───────────────o",
    " │Yard    -1 Mill│",
    " │               ↓",
    " │+1 Pond        │Farm",
    " o───────←───────o↺",
  ]
}

test "zooming centers on where the plow is" {
  expect picture(at_step(map_file.parse(block), :leg(0)), zoom: 1) == [
    "",
    "             Mill",
    "■■■■■■■■■■■■◉",
    "            │",
    "            │",
  ]
}

const west_and_east = "junction, W, 0, 0\njunction, E, 9, 0\ndepot, W\n"

test "a one-way street beside a two-way one doesn't make both look one-way" {
  county = map_file.parse(west_and_east + "road, Main, W, E, 1\nlane, Back, W, E, 1")
  expect not picture(at_step(county, :overview(:roads))).join("\n").contains("→")
}

test "a lane that ends where it begins isn't hidden by a road from the west" {
  county = map_file.parse(west_and_east + "road, Main, W, E, 1\nlane, Circle, E, E, 1")
  expect picture(at_step(county, :road(0))).join("\n").contains("↺")
}

test "the selected road shows as closed, even beside an open one" {
  var county = map_file.parse(west_and_east + "road, Main, W, E, 1\nlane, Back, W, E, 1")
  county.toggle_road(1)
  expect picture(at_step(county, :road(1))).join("\n").contains("××")
}

test "a slanting lane that's left out looks as the key says" {
  county = map_file.parse(west_and_east + "junction, N, 9, 1\nlane, Hill, W, N, 1")
  expect picture(at_step(county, :overview(:reach))).join("\n").contains("╌")
}

table End | junction: Str {
  west    | "W"
  east    | "E"
}

data InkedLane { street: u8, from: End, to: End, ink: Ink }
type InkedLanes = List<InkedLane> where it.size <= 6

fn between_ends(lanes: [InkedLane]) -> Subject {
  lines = lanes.map(lane => "lane, {lane.street % 3}, {lane.from.junction}, {lane.to.junction}, 1")
  county = map_file.parse(west_and_east + lines.join("\n"))
  in_inks(county, lanes.map(lane => lane.ink), columns: 24, rows: 9)
}

test "a line has an arrow just if all the lanes in its ink go that way" (lanes: InkedLanes) {
  between = lanes.filter(lane => lane.from != lane.to)
  on_top = between.filter(lane => between.all(other => Int(other.ink) <= Int(lane.ink)))
  ends = Set.of(on_top.map(lane => lane.to))
  text = picture(between_ends(lanes)).join("\n")
  expect text.contains("→") == (ends.has(:east) and not ends.has(:west))
  expect text.contains("←") == (ends.has(:west) and not ends.has(:east))
}

test "each junction with a lane to itself has one mark for that" (lanes: InkedLanes) {
  circled = Set.of(lanes.filter(lane => lane.from == lane.to).map(lane => lane.to))
  expect picture(between_ends(lanes)).join("\n").count("↺") == circled.size
}

// A lane on a grid of four junctions by four, which are numbered in reading order.
data GridLane { from: Size, to: Size, ink: Ink }

fn grid_spot(junction: Size) -> Spot { Spot { x: 1 + junction % 4 * 11, y: 1 + junction / 4 * 4 } }

fn on_grid(lanes: [GridLane]) -> Subject {
  var map: Text = "depot, 0\n"
  for id in 0..16 { map.add("junction, {id}, {id % 4}, {-(id / 4)}\n") }
  for lane in lanes { map.add("lane, Main, {lane.from}, {lane.to}, 1\n") }
  in_inks(map_file.parse(map), lanes.map(lane => lane.ink), columns: 46, rows: 14)
}

// Most are plain, so that lines often matter equally.
fn grid_lanes(edit rng: random.Rng, count: Size) -> List<GridLane> {
  List.filled_by(count, _ => {
    from = rng.below(16)
    ink = if rng.below(3) == 0 { Ink.all[rng.below(Ink.all.size)] } else { Ink.plain }
    GridLane { from, to: (from + 1 + rng.below(15)) % 16, ink }
  })
}

test "the picture is the same whatever the order of the lanes" (seed: u32) {
  var rng = random.new(seed)
  var lanes = grid_lanes(edit rng, 16)
  first = picture(on_grid(lanes))
  rng.shuffle(edit lanes)
  expect picture(on_grid(lanes)) == first
}

fn GridLane.across(self) -> Int { grid_spot(@to).x - grid_spot(@from).x }

fn GridLane.down(self) -> Int { grid_spot(@to).y - grid_spot(@from).y }

fn GridLane.is_parallel_to(self, other: GridLane) -> Bool {
  @across() * other.down() == @down() * other.across()
}

test "at any slope, a one-way line that's only crossed keeps its arrow" (seed: u32) {
  var rng = random.new(seed)
  var lanes = grid_lanes(edit rng, 2)

  // Lanes between opposite junctions cross at their middles.
  if rng.below(2) == 0 {
    for edit lane in lanes { lane.to = 15 - lane.from }
  }

  if lanes[0].is_parallel_to(lanes[1]) { return }
  alone = lanes.flat_map(lane => arrows_in(picture(on_grid([lane]))).values())
  expect alone.size == 2 and arrows_in(picture(on_grid(lanes))).values().sorted() == alone.sorted()
}

// The next two are for a lane that doesn't slant.
fn GridLane.cells(self) -> List<Spot> {
  start = grid_spot(@from)
  List.filled_by((@across() + @down()).abs() + 1, step => {
    Spot { x: start.x + step * @across().sign(), y: start.y + step * @down().sign() }
  })
}

fn GridLane.arrow(self, lanes: [GridLane]) -> Char? {
  if lanes.has(GridLane { ..self, from: @to, to: @from }) { return none }
  if @down() == 0 {
    if @across() > 0 { '→' } else { '←' }
  } else if @down() > 0 {
    '↓'
  } else {
    '↑'
  }
}

// Of lanes that lie along each other, the one with the highest rank shows.
fn GridLane.rank(self) -> (Int, Int) { (Int(@ink), -@cells().size) }

test "each arrow is that of a line that shows there, and only a hidden line has none" (seed: u32) {
  var rng = random.new(seed)
  lanes = grid_lanes(edit rng, 50).filter(lane => lane.across() == 0 or lane.down() == 0)
  arrows = arrows_in(picture(on_grid(lanes)))
  for spot, arrow in arrows {
    here = lanes.filter(lane => lane.cells().has(spot))
    showing = here.filter(lane => here.all(other => {
      if other.is_parallel_to(lane) {
        other.rank() <= lane.rank()
      } else {
        Int(other.ink) <= Int(lane.ink)
      }
    }))

    expect showing.any(lane => lane.arrow(lanes) == arrow)
  }

  for lane in lanes {
    arrow = lane.arrow(lanes) else continue
    middle = lane.cells()[(lane.cells().size - 1) / 2]
    along = lanes.filter(other => other.is_parallel_to(lane) and other.cells().has(middle))
    if along.all(other => other == lane or other.rank() < lane.rank()) {
      expect lane.cells().any(spot => arrows.get(spot) == arrow)
    }
  }
}

// The street runs diagonally, and each block has a length and is a "lane" or a "road". The map is
// stretched to fill the picture, so the picture's size sets the street's slope.
fn expect_bypass_changes_no_arrow(blocks: [(Int, Str)], north: Int, columns: Size, rows: Size) {
  var street: Text = "depot, J0\njunction, J0, 0, 0\n", along = 0
  for index, (length, kind) in blocks {
    along += length
    street.add("junction, J{index + 1}, {along}, {along * north}\n")
    street.add("{kind}, Main, J{index}, J{index + 1}, 1\n")
  }

  arrows = [street, street + "lane, Bypass, J{blocks.size}, J0, 1"].map(map => {
    county = map_file.parse(map)
    arrows_in(picture(in_inks(county, county.lanes.map(_ => Ink.plain), columns, rows)))
  })

  expect arrows[1] == arrows[0]
}

test "at any slope, a bypass along a straight street changes no arrow" (seed: u32) {
  var rng = random.new(seed)
  blocks = List.filled_by(2 + rng.below(4), _ => (5 + rng.below(5), ["road", "lane"][rng.below(2)]))
  expect_bypass_changes_no_arrow(
    blocks,
    2 * rng.below(2) - 1,
    20 + rng.below(80),
    10 + rng.below(30),
  )
}

test "nor does it where a junction is rounded a whole column off the bypass" {
  expect_bypass_changes_no_arrow([(9, "road"), (9, "road"), (9, "lane"), (9, "road")], 1, 37, 28)
}

test "any step can be drawn at any size and zoom" (
  map: DrawnMap,
  columns: u8,
  rows: u8,
  zoom: Zoom,
) {
  taught = Lesson(drawn(map))
  points = layout.points(taught.plan.county)
  for stage in Stage.all {
    step = taught.steps_of(stage)[taught.item_count(stage)]
    frame = draw(taught.plan.county, points, Scene(taught.plan, step), zoom, columns, rows % 40)
    expect frame.columns == columns
  }
}
