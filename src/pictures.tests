// Draws pictures for tests, and reads them back.
import random
import extra/tui { Frame }
import ./arrows
import ./layout
import ./lesson { Step }
import ./lines { Line, Spot }
import ./map_file
import ./network { Network }
import ./pen { Pen }
import ./plan { Plan }
import ./scene { Ink, Scene }
import ./street_map { Zoom }

// What to draw, and how large.
pub data Subject { county: Network, shown: Scene, columns: Size, rows: Size }

pub fn at_step(county: Network, step: Step) -> Subject {
  Subject { county, shown: Scene(Plan(county), step), columns: 24, rows: 5 }
}

// This can show lanes in a mix of inks that no step would give them.
pub fn in_inks(county: Network, inks: [Ink], columns: Size, rows: Size) -> Subject {
  shown = Scene { inks, surpluses: List.filled(county.junctions.size, 0) }
  Subject { county, shown, columns, rows }
}

fn rows_of(frame: Frame) -> List<Text> { frame.text().lines().map(row => Text(row.trim_end())) }

pub fn picture(subject: Subject, zoom: Zoom = 0) -> List<Text> {
  Subject { county, shown, columns, rows } = subject
  rows_of(street_map.draw(county, layout.points(county), shown, zoom, columns, rows))
}

pub fn arrows_in(picture: [Text]) -> Map<Spot, Char> {
  var arrows = Map<Spot, Char>()
  for y, row in picture {
    for x, char in row.char_list() {
      if "→↘↓↙←↖↑↗".char_list().has(char) { arrows[Spot { x, y }] = char }
    }
  }

  arrows
}

// Lanes between two junctions

pub const west_and_east = "junction, W, 0, 0\njunction, E, 9, 0\ndepot, W\n"

pub table End | junction: Str {
  west        | "W"
  east        | "E"
}

pub data InkedLane { street: u8, from: End, to: End, ink: Ink }
pub type InkedLanes = List<InkedLane> where it.size <= 6

pub fn between_ends(lanes: [InkedLane]) -> Subject {
  lines = lanes.map(lane => "lane, {lane.street % 3}, {lane.from.junction}, {lane.to.junction}, 1")
  county = map_file.parse(west_and_east + lines.join("\n"))
  in_inks(county, lanes.map(lane => lane.ink), columns: 24, rows: 9)
}

// Lanes on a grid

// A lane on a grid of four junctions by four, which are numbered in reading order.
pub data GridLane { from: Size, to: Size, ink: Ink }

pub fn grid_spot(junction: Size) -> Spot {
  Spot { x: 1 + junction % 4 * 11, y: 1 + junction / 4 * 4 }
}

pub fn on_grid(lanes: [GridLane]) -> Subject {
  var map: Text = "depot, 0\n"
  for id in 0..16 { map.add("junction, {id}, {id % 4}, {-(id / 4)}\n") }
  for lane in lanes { map.add("lane, Main, {lane.from}, {lane.to}, 1\n") }
  in_inks(map_file.parse(map), lanes.map(lane => lane.ink), columns: 46, rows: 14)
}

// Most are plain, so that lines often matter equally.
pub fn grid_lanes(edit rng: random.Rng, count: Size) -> List<GridLane> {
  List.filled_by(count, _ => {
    from = rng.below(16)
    ink = if rng.below(3) == 0 { Ink.all[rng.below(Ink.all.size)] } else { Ink.plain }
    GridLane { from, to: (from + 1 + rng.below(15)) % 16, ink }
  })
}

// Bare lines, with no map

pub fn two_way(from: (Int, Int), to: (Int, Int), ink: Ink = :plain) -> Line {
  Line { from: Spot { x: from.0, y: from.1 }, to: Spot { x: to.0, y: to.1 }, ink }
}

pub fn one_way(from: (Int, Int), to: (Int, Int), ink: Ink = :plain) -> Line {
  Line { ..two_way(from, to, ink), is_one_way: true }
}

// The lines and their arrows, on a grid of 7 cells by 3.
pub fn drawing(all_lines: [Line]) -> List<Text> {
  var pen = Pen(7, 3, all_lines)
  arrows.add(edit pen)
  rows_of(pen.finish())
}
