import random
import system { FakeDisk }
import unicode
import ./desk { Desk }
import ./map_file
import ./pictures {
  GridLane, InkedLanes, arrows_in, at_step, between_ends, drawing, grid_lanes, grid_spot, in_inks,
  on_grid, one_way, picture, two_way, west_and_east,
}
import ./scene { Ink }

with Fs, Disk, FileInfo, FileControl = FakeDisk.new()

// Which lines are one-way

test "a one-way street beside a two-way one doesn't make both look one-way" {
  county = map_file.parse(west_and_east + "road, Main, W, E, 1\nlane, Back, W, E, 1")
  expect not picture(at_step(county, :overview(:roads))).join("\n").contains("→")
}

test "a line has an arrow just if all the lanes in its ink go that way" (lanes: InkedLanes) {
  between = lanes.filter(lane => lane.from != lane.to)
  on_top = between.filter(lane => between.all(other => Int(other.ink) <= Int(lane.ink)))
  ends = Set.of(on_top.map(lane => lane.to))
  text = picture(between_ends(lanes)).join("\n")
  expect text.contains("→") == (ends.has(:east) and not ends.has(:west))
  expect text.contains("←") == (ends.has(:west) and not ends.has(:east))
}

// Lines that cross

test "an arrow moves off a crossing if there's room, unless it covers the other line" {
  west = one_way((6, 1), (0, 1))
  expect drawing([west, one_way((3, 0), (3, 2))])[1] == "──←↓───"
  expect drawing([west, two_way((3, -9), (3, 9))])[1] == "──←────"
  expect drawing([west, two_way((3, 0), (3, 2), :current)])[1] == "──←█───"
  expect drawing([west, one_way((3, 0), (3, 2), :closed)]) == ["   ×", "───←───", "   ×"]
}

test "a block that's one row long only crosses a slanting line" {
  picture = drawing([one_way((0, 0), (6, 1)), two_way((3, 0), (3, 1))])
  expect pictures.arrows_in(picture).values() == ['→']
}

fn GridLane.across(self) -> Int { grid_spot(@to).x - grid_spot(@from).x }

fn GridLane.down(self) -> Int { grid_spot(@to).y - grid_spot(@from).y }

fn GridLane.is_parallel_to(self, other: GridLane) -> Bool {
  @across() * other.down() == @down() * other.across()
}

test "at any slope, a one-way line that's only crossed keeps its arrow" (seed: u32) {
  var rng = random.new(seed)
  var lanes = grid_lanes(edit rng, 2)

  // Lanes between opposite junctions cross at their middles.
  if rng.below(2) == 0 {
    for edit lane in lanes { lane.to = 15 - lane.from }
  }

  if lanes[0].is_parallel_to(lanes[1]) { return }
  alone = lanes.flat_map(lane => arrows_in(picture(on_grid([lane]))).values())
  expect alone.size == 2 and arrows_in(picture(on_grid(lanes))).values().sorted() == alone.sorted()
}

// Lines that lie along each other

test "a line that's under a higher ink has no arrow, even where a corner of it shows" {
  picture = drawing([one_way((0, 0), (4, 1)), one_way((8, 2), (0, 0), :current)])
  expect pictures.arrows_in(picture).values() == ['↖']
}

// The next two are for a lane that doesn't slant.
fn GridLane.cells(self) -> List<Spot> {
  start = grid_spot(@from)
  List.filled_by((@across() + @down()).abs() + 1, step => {
    Spot { x: start.x + step * @across().sign(), y: start.y + step * @down().sign() }
  })
}

fn GridLane.arrow(self, lanes: [GridLane]) -> Char? {
  if lanes.has(GridLane { ..self, from: @to, to: @from }) { return none }
  if @down() == 0 {
    if @across() > 0 { '→' } else { '←' }
  } else if @down() > 0 {
    '↓'
  } else {
    '↑'
  }
}

// Of lanes that lie along each other, the one with the highest rank shows.
fn GridLane.rank(self) -> (Int, Int) { (Int(@ink), -@cells().size) }

test "each arrow is that of a line that shows there, and only a hidden line has none" (seed: u32) {
  var rng = random.new(seed)
  lanes = grid_lanes(edit rng, 50).filter(lane => lane.across() == 0 or lane.down() == 0)
  arrows = arrows_in(picture(on_grid(lanes)))
  for spot, arrow in arrows {
    here = lanes.filter(lane => lane.cells().has(spot))
    showing = here.filter(lane => here.all(other => {
      if other.is_parallel_to(lane) {
        other.rank() <= lane.rank()
      } else {
        Int(other.ink) <= Int(lane.ink)
      }
    }))

    expect showing.any(lane => lane.arrow(lanes) == arrow)
  }

  for lane in lanes {
    arrow = lane.arrow(lanes) else continue
    middle = lane.cells()[(lane.cells().size - 1) / 2]
    along = lanes.filter(other => other.is_parallel_to(lane) and other.cells().has(middle))
    if along.all(other => other == lane or other.rank() < lane.rank()) {
      expect lane.cells().any(spot => arrows.get(spot) == arrow)
    }
  }
}

// The street runs diagonally, and each block has a length and is a "lane" or a "road". The map is
// stretched to fill the picture, so the picture's size sets the street's slope.
fn expect_bypass_changes_no_arrow(blocks: [(Int, Str)], north: Int, columns: Size, rows: Size) {
  var street: Text = "depot, J0\njunction, J0, 0, 0\n", along = 0
  for index, (length, kind) in blocks {
    along += length
    street.add("junction, J{index + 1}, {along}, {along * north}\n")
    street.add("{kind}, Main, J{index}, J{index + 1}, 1\n")
  }

  arrows = [street, street + "lane, Bypass, J{blocks.size}, J0, 1"].map(map => {
    county = map_file.parse(map)
    arrows_in(picture(in_inks(county, county.lanes.map(_ => Ink.plain), columns, rows)))
  })

  expect arrows[1] == arrows[0]
}

test "at any slope, a bypass along a straight street changes no arrow" (seed: u32) {
  var rng = random.new(seed)
  blocks = List.filled_by(2 + rng.below(4), _ => (5 + rng.below(5), ["road", "lane"][rng.below(2)]))
  expect_bypass_changes_no_arrow(
    blocks,
    2 * rng.below(2) - 1,
    20 + rng.below(80),
    10 + rng.below(30),
  )
}

test "a bypass changes no arrow where a junction is rounded a whole column off it" {
  expect_bypass_changes_no_arrow([(9, "road"), (9, "road"), (9, "lane"), (9, "road")], 1, 37, 28)
}

// On the screen

// The rows of the map's panel after these keys, on a screen of 80 by 24.
fn map_panel_after(map: Str, keys: Str) -> List<Text> {
  var desk = Desk(map_file.parse(map))
  desk.press(keys).lines()[2..14].map(line => Text(unicode.first_graphemes(line, 47)))
}

test "a bypass along a straight street leaves the picture's arrows as they were" {
  bypass = each(
    "lane, Bypass, Station, Depot, 2500",
    "lane, Bypass, Ferry, Farm, 2500",
    "road, Flyover, Church, Mill, 900",
  )
  map = each("{bypass}\n{map_file.sample}", "{map_file.sample}\n{bypass}")
  expect arrows_in(map_panel_after(map, "")) == arrows_in(map_panel_after(map_file.sample, ""))
}

test "a selected bypass shows from end to end, with just its own arrow" {
  panel = map_panel_after(map_file.sample + "lane, Bypass, Station, Depot, 2500", "/bypass\r")
  expect panel.any(row => row.contains("◆■■■■■■■■■■o■■■■■←■■■■o■■■■■■■■■■◉"))
}

test "a one-way street keeps its arrow under an overpass" {
  junctions = """
    junction, West, 0, 500
    junction, East, 1000, 500
    junction, North, 500, 1000
    junction, South, 500, 0
    depot, West
    """
  var roads: List<Text> = [
    "road, Overpass, North, South, 1000",
    "road, Hill Rd, East, North, 700",
    "road, Low Rd, South, West, 700",
  ]
  roads.insert(each(0..4), "lane, Main St, East, West, 1000")
  panel = map_panel_after("{junctions}\n{roads.join("\n")}", "")
  arrows = arrows_in(panel)
  expect arrows.values() == ['←'] and panel[arrows.keys()[0].y].contains("◆")
}
