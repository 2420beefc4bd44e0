// Marks the picture's junctions, and finds room for their names.
import extra/tui { Style }
import ./lines { Spot }
import ./network { JunctionId, Network }
import ./pen { Pen }
import ./scene { Scene }
import ./wording

// With fewer cells than this for each junction, marks and names would hide the roads.
const cells_per_junction = 10

// A longer name is cut to this many columns, including its ellipsis.
const max_name_width = 14

// The junctions to label, with those that matter most first. A crowded picture has only the step's
// own junctions and the depot.
pub fn choose(drawing: Pen, county: Network, shown: Scene, spots: [Spot]) -> List<JunctionId> {
  var visible = List<JunctionId>()
  for junction, spot in spots {
    if drawing.is_inside(spot) { visible.push(junction) }
  }

  if visible.size * cells_per_junction > drawing.cell_count() { visible.clear() }
  visible.sort_by(junction => shown.surpluses[junction] == 0)
  Set.of(shown.focus + [county.depot] + visible).keys()
}

pub fn add_mark(edit drawing: Pen, county: Network, shown: Scene, at: Spot, junction: JunctionId) {
  symbol = if junction == county.depot {
    "◆"
  } else if shown.focus.has(junction) {
    "◉"
  } else {
    "o"
  }

  drawing.write(at, symbol, junction_style(shown, junction))
}

fn junction_style(shown: Scene, junction: JunctionId) -> Style {
  if shown.focus.has(junction) { return pen.look(:current).style }
  if shown.surpluses[junction] != 0 { Style { color: :magenta, bold: true } } else { Style {} }
}

// A name goes in the first clear place around its junction. If there's none, one that the step is
// about goes over the lines, and any other is left off.
pub fn add_name(edit drawing: Pen, county: Network, shown: Scene, at: Spot, junction: JunctionId) {
  if not drawing.is_inside(at) { return }
  surplus = shown.surpluses[junction]
  badge = if surplus == 0 { Text() } else { wording.signed(surplus) + " " }
  name = badge + tui.truncate(county.name(junction), max_name_width)
  matters = surplus != 0 or shown.focus.has(junction)
  start = room_around(drawing, at, name, may_cover_lines: false)
    else (if matters { room_around(drawing, at, name, may_cover_lines: true) } else { none })
    else return
  drawing.write(start, name, junction_style(shown, junction))
}

fn room_around(drawing: Pen, at: Spot, name: Str, may_cover_lines: Bool) -> Spot? {
  width = tui.display_width(name)
  for (across, down) in [(1, -1), (2, 0), (1, 1), (-width - 1, 0), (-width, -1), (-width, 1)] {
    start = Spot { x: at.x + across, y: at.y + down }
    if has_room(drawing, start, width, may_cover_lines) { return start }
  }

  none
}

// Whether this many cells are on the grid and have no text, and unless `may_cover_lines`, no lines.
// The cells on either side can't have text either, or two names would run together.
fn has_room(drawing: Pen, start: Spot, width: Size, may_cover_lines: Bool) -> Bool {
  for x in [start.x - 1, start.x + width] {
    if drawing.has_text(Spot { ..start, x }) { return false }
  }

  for x in start.x..start.x + width {
    spot = Spot { ..start, x }
    if not drawing.is_inside(spot) or drawing.has_text(spot) { return false }
    if not may_cover_lines and not drawing.is_blank(spot) { return false }
  }

  true
}
