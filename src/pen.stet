// Draws lines, arrows and labels on a grid of terminal cells.
import math { tau }
import extra/tui { Frame, Style }
import ./scene { Ink }

// A column and a row, which may be outside the grid.
pub data Spot { x: Int, y: Int }

pub data Look { across: Char, upright: Char, style: Style }

// The inks that appear together differ in shape as well as in color.
pub table look(ink: Ink) -> Look {
  :closed   => Look { across: '×', upright: '×', style: Style { color: :red } }
  :stranded => Look { across: '╌', upright: '╎', style: Style { color: :red } }
  :plain    => Look { across: '─', upright: '│', style: Style { dim: true } }
  :covered  => Look { across: '━', upright: '┃', style: Style { color: :green } }
  :repeated => Look { across: '═', upright: '║', style: Style { color: :yellow } }
  :current  => Look { across: '■', upright: '█', style: Style { color: :cyan, bold: true } }
}

// `dots` are those of a Braille character, of which slanting lines are made.
type Cell = blank | line(Ink, Char) | dots(Ink, u8) | text

pub type Pen { frame: Frame, cells: List<Cell> }

pub fn Pen.new(columns: Size, rows: Size) -> Pen {
  Pen { frame: Frame.new((columns, rows)), cells: List.filled(columns * rows, Cell.blank) }
}

pub fn Pen.is_inside(self, spot: Spot) -> Bool { @index(spot) is not none }

fn Pen.index(self, spot: Spot) -> Size? {
  if not (0 <= spot.x < @frame.columns and 0 <= spot.y < @frame.rows) { return none }
  spot.y * @frame.columns + spot.x
}

// Changes a cell unless it has text, or an ink that comes later.
fn Pen.mark(edit self, spot: Spot, ink: Ink, cell: Cell) {
  index = @index(spot) else return
  @cells[index] = match (@cells[index], cell) {
    (:text, _) => return
    (:line(under, _) | :dots(under, _), _) if Int(under) > Int(ink) => return
    (:dots(under, earlier), :dots(_, added)) if under == ink => :dots(ink, earlier | added)
    else => cell
  }
}

// Only the part that crosses the grid is visited, so a line can be of any length.
pub fn Pen.line(edit self, from: Spot, to: Spot, ink: Ink) {
  if from.y == to.y {
    for x in max(min(from.x, to.x), 0)..min(max(from.x, to.x) + 1, @frame.columns) {
      @mark(Spot { x, y: from.y }, ink, :line(ink, look(ink).across))
    }
  } else if from.x == to.x {
    for y in max(min(from.y, to.y), 0)..min(max(from.y, to.y) + 1, @frame.rows) {
      @mark(Spot { x: from.x, y }, ink, :line(ink, look(ink).upright))
    }
  } else {
    @slanting_line(from, to, ink)
  }
}

// A cell is two dots wide and four tall.
const dot_bits: [[u8; 2]; 4] = [[0x01, 0x08], [0x02, 0x10], [0x04, 0x20], [0x40, 0x80]]

fn Pen.slanting_line(edit self, from: Spot, to: Spot, ink: Ink) {
  (x0, y0, x1, y1) = (from.x * 2, from.y * 4 + 1, to.x * 2, to.y * 4 + 1)
  if (x1 - x0).abs() >= (y1 - y0).abs() {
    for x in max(min(x0, x1), 0)..min(max(x0, x1) + 1, @frame.columns * 2) {
      @dot(x, interpolate(x, (x0, x1), (y0, y1)), ink)
    }
  } else {
    for y in max(min(y0, y1), 0)..min(max(y0, y1) + 1, @frame.rows * 4) {
      @dot(interpolate(y, (y0, y1), (x0, x1)), y, ink)
    }
  }
}

// Returns what's as far along `target` as `at` is along `source`, to the nearest whole number.
fn interpolate(at: Int, source: (Int, Int), target: (Int, Int)) -> Int {
  doubled = (2 * (at - source.0) * (target.1 - target.0)).floor_div(source.1 - source.0)
  target.0 + (doubled + 1).floor_div(2)
}

// Dots can't be heavy or dashed, so the current line fills its cells and a closed one is crosses.
fn Pen.dot(edit self, x: Int, y: Int, ink: Ink) {
  cell: Cell = match ink {
    :current | :closed => :line(ink, look(ink).across)
    else => :dots(ink, dot_bits[y.floor_mod(4)][x.floor_mod(2)])
  }

  @mark(Spot { x: x.floor_div(2), y: y.floor_div(4) }, ink, cell)
}

const arrows = ['→', '↘', '↓', '↙', '←', '↖', '↑', '↗']

// Puts an arrow in the middle of a line that has room for one.
pub fn Pen.arrow(edit self, from: Spot, to: Spot, ink: Ink) {
  (across, down) = (to.x - from.x, to.y - from.y)
  if across.abs() < 4 and down.abs() < 2 { return }

  // A cell is about twice as tall as it's wide.
  eighths =
    (F64(2 * down).atan2(F64(across)) / tau * 8).round().to_int() else panic("it's an angle")
  middle = Spot { x: from.x + across / 2, y: from.y + down / 2 }
  @mark(middle, ink, :line(ink, arrows[eighths.floor_mod(8)]))
}

pub fn Pen.symbol(edit self, spot: Spot, symbol: Char, ink: Ink) {
  @mark(spot, ink, :line(ink, symbol))
}

// Whether this many cells are on the grid and have no text, and unless `may_cover_lines`, no lines.
pub fn Pen.has_room(self, start: Spot, width: Size, may_cover_lines: Bool) -> Bool {
  for x in start.x..start.x + width {
    index = @index(Spot { ..start, x }) else return false
    if @cells[index] is :text or not (may_cover_lines or @cells[index] is :blank) { return false }
  }

  true
}

pub fn Pen.write(edit self, start: Spot, text: Str, style: Style) {
  @frame.put(start.x, start.y, text, style)
  for x in start.x..start.x + tui.display_width(text) {
    if @index(Spot { ..start, x }) is some(index) { @cells[index] = :text }
  }
}

pub fn Pen.finish(take self) -> Frame {
  for index, cell in @cells {
    (ink, char) = match cell {
      :blank | :text => continue
      :line(line_ink, glyph) => (line_ink, glyph)
      :dots(dot_ink, bits) => (dot_ink, Char.of(0x2800 + u32(bits)) else panic("it's Braille"))
    }

    @frame.put(index % @frame.columns, index / @frame.columns, "{char}", look(ink).style)
  }

  take @frame
}
