// Draws a scene as a street map.
import extra/tui { Frame }
import ./arrows
import ./labels
import ./layout { Point }
import ./lines { Line, Spot }
import ./network { JunctionId, Network }
import ./pen { Pen }
import ./scene { Ink, Scene }

// Each level of zoom doubles the scale. At the last, a screen is a metre or so of a large county.
pub const max_zoom = 16
pub type Zoom = Int where 0 <= it <= max_zoom

// The most columns that are left free on the right, for the names of the junctions at that edge.
const max_name_margin = 11

pub fn draw(
  county: Network,
  points: [Point],
  shown: Scene,
  zoom: Zoom,
  columns: Size,
  rows: Size,
) -> Frame {
  spots = place_junctions(points, shown.focus.first() else county.depot, zoom, columns, rows)
  var drawing = Pen(columns, rows, lines_of(county, shown.inks, spots))
  draw_circles(edit drawing, county, shown.inks, spots)

  // Where junctions share a cell, the one that matters most is marked last, and so it shows.
  labeled = labels.choose(drawing, county, shown, spots)
  for junction in labeled.reversed() {
    labels.add_mark(edit drawing, county, shown, spots[junction], junction)
  }

  // Arrows keep off the marks, and names keep off the arrows where they can.
  arrows.add(edit drawing)

  // The names that matter most get the first choice of room.
  for junction in labeled {
    labels.add_name(edit drawing, county, shown, spots[junction], junction)
  }

  drawing.finish()
}

// Unzoomed, the map is stretched to fill the grid, less a margin for names. Zoomed, it's centered
// on one junction.
fn place_junctions(
  points: [Point],
  center: JunctionId,
  zoom: Zoom,
  columns: Size,
  rows: Size,
) -> List<Spot> {
  left_margin = min(columns / 8, 1)
  top_margin = min(rows / 8, 1)
  width = max(columns - 1 - left_margin - min(columns / 4, max_name_margin), 0)
  height = max(rows - 1 - top_margin, 0)
  xs = spread(points.map(point => point.east), width << zoom)
  ys = spread(points.map(point => -point.north), height << zoom)
  (left, top) = if zoom == 0 {
    (left_margin, top_margin)
  } else {
    (columns / 2 - xs[center], rows / 2 - ys[center])
  }

  List.filled_by(points.size, junction => Spot { x: left + xs[junction], y: top + ys[junction] })
}

// Scales the values to run from 0 to `span`. If they're all the same, they go in the middle.
fn spread(values: [F64], span: Int) -> List<Int> {
  var low = F64.infinity(), high = -F64.infinity()
  for value in values { (low, high) = (min(low, value), max(high, value)) }
  if high - low < 1e-9 { return List.filled(values.size, span / 2) }
  values.map(value => ((value - low) / (high - low) * F64(span)).round().to_int_clamped(0, span))
}

fn keep_top_ink(edit top: Ink, ink: Ink) {
  if ink.outranks(top) { top = ink }
}

// All the lanes between two spots share one line, in the top ink among them, whatever their
// streets. It's one-way if all the lanes with that ink go the same way.
fn lines_of(county: Network, inks: [Ink], spots: [Spot]) -> List<Line> {
  var ways = Map<(Spot, Spot), Ink>()
  for id, lane in county.lanes {
    if lane.from == lane.to { continue }
    keep_top_ink(edit ways.get_or_insert((spots[lane.from], spots[lane.to]), inks[id]), inks[id])
  }

  var found = List<Line>()
  for (from, to), ink in ways {
    oncoming = ways.get((to, from))
    if oncoming is some(other) and other.outranks(ink) { continue }

    // A two-way line is listed from just one of its ends.
    if oncoming == ink and (to.x, to.y) < (from.x, from.y) { continue }
    found.push(Line { from, to, ink, is_one_way: oncoming != ink })
  }

  found
}

const neighbors = [(-1, 0), (1, 0), (0, 1), (0, -1), (-1, 1), (-1, -1), (1, 1), (1, -1)]

// A junction's lanes to itself share one mark, which goes beside it and if possible off the lines.
fn draw_circles(edit drawing: Pen, county: Network, inks: [Ink], spots: [Spot]) {
  var circles = Map<Spot, Ink>()
  for id, lane in county.lanes {
    if lane.from != lane.to { continue }
    keep_top_ink(edit circles.get_or_insert(spots[lane.from], inks[id]), inks[id])
  }

  for at, ink in circles {
    around = neighbors.map(((across, down)) => Spot { x: at.x + across, y: at.y + down })
    clear = around.find_where(spot => drawing.is_blank(spot))
    drawing.symbol(around[clear else 0], '↺', ink)
  }
}
