// Gives the picture's one-way lines their arrows.
import math { tau }
import ./lines { Line, Spot }
import ./pen { Pen }

pub fn add(edit drawing: Pen) {
  for line, showing in drawing.showing_lines() {
    arrow = arrow_of(line) else continue
    spot = choose_spot(drawing, line, showing) else continue
    drawing.symbol(spot, arrow, line.ink)
  }
}

const clockwise = ['→', '↘', '↓', '↙', '←', '↖', '↑', '↗']

// A line has an arrow if it's one-way, and long enough for one.
fn arrow_of(line: Line) -> Char? {
  (across, down) = (line.across(), line.down())
  if not line.is_one_way or (across.abs() < 4 and down.abs() < 2) { return none }

  // A cell is about twice as tall as it's wide.
  eighths =
    (F64(2 * down).atan2(F64(across)) / tau * 8).round().to_int() else panic("it's an angle")
  clockwise[eighths.floor_mod(8)]
}

// An arrow goes in the middle of its line. If that's crossed or has a mark, it moves to the nearest
// cell where the line shows, and if possible one that isn't crossed. A line whose middle is hidden
// by one that lies along it gets no arrow.
fn choose_spot(drawing: Pen, line: Line, showing: [Spot]) -> Spot? {
  middle = line.middle()
  if not drawing.is_inside(middle) or is_hidden(drawing, line, middle) { return none }

  var room = showing.filter(spot => {
    spot != line.from and spot != line.to and not is_hidden(drawing, line, spot)
  })

  // A slanting line may only graze the cell at its middle, and so not be drawn there.
  if may_take_cell(drawing, line, middle) { room.push(middle) }
  room.min_by(spot => (drawing.is_crossed(spot), spot.squared_distance(middle)))
}

// The line that hides this one may be crossed at the spot, or be rounded to a cell beside it.
fn is_hidden(drawing: Pen, line: Line, spot: Spot) -> Bool {
  for y in spot.y - 1..=spot.y + 1 {
    for x in spot.x - 1..=spot.x + 1 {
      other = drawing.line_at(Spot { x, y }) else continue
      if hides(spot, over: other, under: line) { return true }
    }
  }

  false
}

// The cell is blank, or has only a line that this one hides.
fn may_take_cell(drawing: Pen, line: Line, spot: Spot) -> Bool {
  if drawing.has_mark(spot) { return false }
  other = drawing.line_at(spot) else return true
  hides(spot, over: line, under: other)
}

// Whether one line lies along another at this spot, and on top of it. Two lines in one ink can't be
// told apart there, even if they're in neighboring cells.
fn hides(spot: Spot, over: Line, under: Line) -> Bool {
  over.shows_over(under)
    and over.lies_along(under)
    and over.spans(under, spot)
    and (over.ink == under.ink or over.touches(spot))
}
