// Draws lines, arrows and labels on a grid of terminal cells.
import math { tau }
import extra/tui { Frame, Style }
import ./scene { Ink }

// A column and a row, which may be outside the grid.
pub data Spot { x: Int, y: Int }

pub data Look { across: Char, upright: Char, style: Style }

// The inks differ in shape as well as in color, for a terminal that has no colors.
pub table look(ink: Ink) -> Look {
  :closed         => Look { across: '×', upright: '×', style: Style { color: :red } }
  :stranded       => Look { across: '╌', upright: '╎', style: Style { color: :red } }
  :plain          => Look { across: '─', upright: '│', style: Style { dim: true } }
  :earlier        => Look { across: '░', upright: '░', style: Style { color: :blue } }
  :covered        => Look { across: '━', upright: '┃', style: Style { color: :green } }
  :repeated       => Look { across: '═', upright: '║', style: Style { color: :yellow } }
  :current        => Look { across: '■', upright: '█', style: Style { color: :cyan, bold: true } }
  :current_closed => Look { across: '×', upright: '×', style: Style { color: :red, bold: true } }
}

// `dots` are those of a Braille character, of which plain slanting lines are made.
type Cell = blank | line(Ink, Char) | dots(u8) | text

pub type Pen { frame: Frame, cells: List<Cell> }

pub fn Pen.new(columns: Size, rows: Size) -> Pen {
  Pen { frame: Frame.new((columns, rows)), cells: List.filled(columns * rows, Cell.blank) }
}

pub fn Pen.is_inside(self, spot: Spot) -> Bool { @index(spot) is not none }

pub fn Pen.is_blank(self, spot: Spot) -> Bool {
  @index(spot) is some(index) and @cells[index] is :blank
}

fn Pen.index(self, spot: Spot) -> Size? {
  if not (0 <= spot.x < @frame.columns and 0 <= spot.y < @frame.rows) { return none }
  spot.y * @frame.columns + spot.x
}

// Changes a cell unless it has text, or an ink that comes later.
fn Pen.mark(edit self, spot: Spot, ink: Ink, cell: Cell) {
  index = @index(spot) else return
  @cells[index] = match (@cells[index], cell) {
    (:text, _) => return
    (:line(under, _), _) if Int(under) > Int(ink) => return
    (:dots(_), _) if Int(Ink.plain) > Int(ink) => return
    (:dots(earlier), :dots(added)) => :dots(earlier | added)
    else => cell
  }
}

// Only the part that crosses the grid is visited, so a line can be of any length.
pub fn Pen.line(edit self, from: Spot, to: Spot, ink: Ink) {
  if from == to { return @symbol(from, look(ink).across, ink) }

  // Dots can't show an ink's shape, so only a plain line is made of them.
  is_slanting = from.x != to.x and from.y != to.y
  if is_slanting and ink == :plain { return @dotted_line(from, to) }

  is_steep = (to.y - from.y).abs() >= (to.x - from.x).abs()
  glyph = if is_steep { look(ink).upright } else { look(ink).across }
  for spot in steps_between(from, to, @frame.columns, @frame.rows) { @symbol(spot, glyph, ink) }
}

// A cell is two dots wide and four tall.
const dot_bits: [[u8; 2]; 4] = [[0x01, 0x08], [0x02, 0x10], [0x04, 0x20], [0x40, 0x80]]

fn Pen.dotted_line(edit self, from: Spot, to: Spot) {
  start = Spot { x: from.x * 2, y: from.y * 4 + 1 }
  end = Spot { x: to.x * 2, y: to.y * 4 + 1 }
  for dot in steps_between(start, end, @frame.columns * 2, @frame.rows * 4) {
    bit = dot_bits[dot.y.floor_mod(4)][dot.x.floor_mod(2)]
    @mark(Spot { x: dot.x.floor_div(2), y: dot.y.floor_div(4) }, :plain, :dots(bit))
  }
}

// Returns a spot for each step of a line along its longer axis, as far as the grid goes that way.
fn steps_between(from: Spot, to: Spot, width: Int, height: Int) -> List<Spot> {
  var spots = List<Spot>()
  if (to.x - from.x).abs() >= (to.y - from.y).abs() {
    for x in max(min(from.x, to.x), 0)..min(max(from.x, to.x) + 1, width) {
      spots.push(Spot { x, y: interpolate(x, (from.x, to.x), (from.y, to.y)) })
    }
  } else {
    for y in max(min(from.y, to.y), 0)..min(max(from.y, to.y) + 1, height) {
      spots.push(Spot { x: interpolate(y, (from.y, to.y), (from.x, to.x)), y })
    }
  }

  spots
}

// Returns what's as far along `target` as `at` is along `source`, to the nearest whole number.
fn interpolate(at: Int, source: (Int, Int), target: (Int, Int)) -> Int {
  doubled = (2 * (at - source.0) * (target.1 - target.0)).floor_div(source.1 - source.0)
  target.0 + (doubled + 1).floor_div(2)
}

const arrows = ['→', '↘', '↓', '↙', '←', '↖', '↑', '↗']

// Puts an arrow in the middle of a line that has room for one.
pub fn Pen.arrow(edit self, from: Spot, to: Spot, ink: Ink) {
  (across, down) = (to.x - from.x, to.y - from.y)
  if across.abs() < 4 and down.abs() < 2 { return }

  // A cell is about twice as tall as it's wide.
  eighths =
    (F64(2 * down).atan2(F64(across)) / tau * 8).round().to_int() else panic("it's an angle")
  middle = Spot { x: from.x + across / 2, y: from.y + down / 2 }
  @mark(middle, ink, :line(ink, arrows[eighths.floor_mod(8)]))
}

pub fn Pen.symbol(edit self, spot: Spot, symbol: Char, ink: Ink) {
  @mark(spot, ink, :line(ink, symbol))
}

// Whether this many cells are on the grid and have no text, and unless `may_cover_lines`, no lines.
// The cells on either side can't have text either, or two names would run together.
pub fn Pen.has_room(self, start: Spot, width: Size, may_cover_lines: Bool) -> Bool {
  for x in [start.x - 1, start.x + width] {
    if @index(Spot { ..start, x }) is some(index) and @cells[index] is :text { return false }
  }

  for x in start.x..start.x + width {
    index = @index(Spot { ..start, x }) else return false
    if @cells[index] is :text or not (may_cover_lines or @cells[index] is :blank) { return false }
  }

  true
}

pub fn Pen.write(edit self, start: Spot, text: Str, style: Style) {
  @frame.put(start.x, start.y, text, style)
  for x in start.x..start.x + tui.display_width(text) {
    if @index(Spot { ..start, x }) is some(index) { @cells[index] = :text }
  }
}

pub fn Pen.finish(take self) -> Frame {
  for index, cell in @cells {
    (ink, char) = match cell {
      :blank | :text => continue
      :line(line_ink, glyph) => (line_ink, glyph)
      :dots(bits) => (Ink.plain, Char.of(0x2800 + u32(bits)) else panic("it's Braille"))
    }

    @frame.put(index % @frame.columns, index / @frame.columns, "{char}", look(ink).style)
  }

  take @frame
}
