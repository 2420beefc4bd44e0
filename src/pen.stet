// Fills a grid of terminal cells with lines, symbols and text, and says what each cell has so far.
import extra/tui { Frame, Style }
import ./lines { Line, Spot }
import ./scene { Ink }

pub data Look { across: Char, upright: Char, style: Style }

// The inks differ in shape as well as in color, for a terminal that has no colors.
pub table look(ink: Ink) -> Look {
  :closed         => Look { across: '×', upright: '×', style: Style { color: :red } }
  :stranded       => Look { across: '╌', upright: '╎', style: Style { color: :red } }
  :plain          => Look { across: '─', upright: '│', style: Style { dim: true } }
  :earlier_run    => Look { across: '░', upright: '░', style: Style { color: :blue } }
  :covered        => Look { across: '━', upright: '┃', style: Style { color: :green } }
  :repeated       => Look { across: '═', upright: '║', style: Style { color: :yellow } }
  :current        => Look { across: '■', upright: '█', style: Style { color: :cyan, bold: true } }
  :current_closed => Look { across: '×', upright: '×', style: Style { color: :red, bold: true } }
}

// The line that shows in a cell.
data Stroke {
  line: Line,
  // The dots of a Braille character, from all the dotted lines in the cell.
  dots: u8 = 0,
  // Another line in the same ink crosses it here.
  is_crossed: Bool = false,
}

type Mark = symbol(Ink, Char) | text

// A mark covers the stroke.
data Cell { stroke: Stroke? = none, mark: Mark? = none }

fn Cell.is_blank(self) -> Bool { @stroke is none and @mark is none }

fn Cell.has_text(self) -> Bool { @mark is some(:text) }

// This is none for text too, which is written straight to the frame.
fn Cell.glyph(self) -> (Ink, Char)? {
  if @has_text() { return none }
  if @mark is some(:symbol(ink, symbol)) { return (ink, symbol) }

  Stroke { line, dots, .. } = try @stroke
  if is_dotted(line) {
    return (line.ink, Char.of(0x2800 + u32(dots)) else panic("it's Braille"))
  }

  (line.ink, if line.is_steep() { look(line.ink).upright } else { look(line.ink).across })
}

pub type Pen { frame: Frame, cells: List<Cell> }

pub fn Pen.new(columns: Size, rows: Size, take all_lines: List<Line>) -> Pen {
  var pen = Pen { frame: Frame.new((columns, rows)), cells: List.filled(columns * rows, Cell {}) }

  // Most of a zoomed map is out of sight, and would take long to sort.
  all_lines.retain(line => line.may_cross_grid(columns, rows))

  // A cell goes to the first line that reaches it.
  all_lines.sort_with((a, b) => a.shows_over(b))
  for line in all_lines { pen.line(line) }
  pen
}

pub fn Pen.cell_count(self) -> Size { @cells.size }

pub fn Pen.is_inside(self, spot: Spot) -> Bool { @index(spot) is not none }

pub fn Pen.is_blank(self, spot: Spot) -> Bool {
  @index(spot) is some(index) and @cells[index].is_blank()
}

pub fn Pen.has_mark(self, spot: Spot) -> Bool {
  @index(spot) is some(index) and @cells[index].mark is not none
}

pub fn Pen.has_text(self, spot: Spot) -> Bool {
  @index(spot) is some(index) and @cells[index].has_text()
}

// The line on top in a cell, even if a mark covers it.
pub fn Pen.line_at(self, spot: Spot) -> Line? { @stroke_at(spot)?.line }

pub fn Pen.is_crossed(self, spot: Spot) -> Bool { @stroke_at(spot) is some(top) and top.is_crossed }

// The spots where each line is on top, and no mark covers it.
pub fn Pen.showing_lines(self) -> Map<Line, List<Spot>> {
  var spots = Map<Line, List<Spot>>()
  for index, cell in @cells {
    if cell.stroke is some(top) and cell.mark is none {
      spot = Spot { x: index % @frame.columns, y: index / @frame.columns }
      spots.get_or_insert(top.line, []).push(spot)
    }
  }

  spots
}

fn Pen.stroke_at(self, spot: Spot) -> Stroke? { @cells[try @index(spot)].stroke }

fn Pen.index(self, spot: Spot) -> Size? {
  if not (0 <= spot.x < @frame.columns and 0 <= spot.y < @frame.rows) { return none }
  spot.y * @frame.columns + spot.x
}

// Dots can't show an ink's shape, so only a plain line is made of them.
fn is_dotted(line: Line) -> Bool { line.is_slanting() and line.ink == :plain }

// Only the part that crosses the grid is visited, so a line can be of any length.
fn Pen.line(edit self, line: Line) {
  if line.from == line.to { return @stroke(line.from, line) }
  if is_dotted(line) { return @dotted_line(line) }
  for spot in steps_between(line.from, line.to, @frame.columns, @frame.rows) { @stroke(spot, line) }
}

// A cell is two dots wide and four tall.
const dot_bits: [[u8; 2]; 4] = [[0x01, 0x08], [0x02, 0x10], [0x04, 0x20], [0x40, 0x80]]

fn Pen.dotted_line(edit self, line: Line) {
  start = Spot { x: line.from.x * 2, y: line.from.y * 4 + 1 }
  end = Spot { x: line.to.x * 2, y: line.to.y * 4 + 1 }
  for dot in steps_between(start, end, @frame.columns * 2, @frame.rows * 4) {
    bit = dot_bits[dot.y.floor_mod(4)][dot.x.floor_mod(2)]
    @stroke(Spot { x: dot.x.floor_div(2), y: dot.y.floor_div(4) }, line, dots: bit)
  }
}

fn Pen.stroke(edit self, spot: Spot, line: Line, dots: u8 = 0) {
  edit cell = @cells[@index(spot) else return]
  if edit cell.stroke is some(top) {
    if top.line.ink != line.ink { return }
    top.dots |= dots
    top.is_crossed = top.is_crossed or not top.line.lies_along(line)
  } else {
    cell.stroke = Stroke { line, dots }
  }
}

// Returns a spot for each step of a line along its longer axis, as far as the grid goes that way.
fn steps_between(from: Spot, to: Spot, width: Int, height: Int) -> List<Spot> {
  var spots = List<Spot>()
  if (to.x - from.x).abs() >= (to.y - from.y).abs() {
    for x in max(min(from.x, to.x), 0)..min(max(from.x, to.x) + 1, width) {
      spots.push(Spot { x, y: interpolate(x, (from.x, to.x), (from.y, to.y)) })
    }
  } else {
    for y in max(min(from.y, to.y), 0)..min(max(from.y, to.y) + 1, height) {
      spots.push(Spot { x: interpolate(y, (from.y, to.y), (from.x, to.x)), y })
    }
  }

  spots
}

// Returns what's as far along `target` as `at` is along `source`, to the nearest whole number.
fn interpolate(at: Int, source: (Int, Int), target: (Int, Int)) -> Int {
  doubled = (2 * (at - source.0) * (target.1 - target.0)).floor_div(source.1 - source.0)
  target.0 + (doubled + 1).floor_div(2)
}

// Marks a cell unless it has text, or an ink that outranks this one.
pub fn Pen.symbol(edit self, spot: Spot, symbol: Char, ink: Ink) {
  edit cell = @cells[@index(spot) else return]
  if cell.has_text() or (cell.glyph() is some((under, _)) and under.outranks(ink)) { return }
  cell.mark = :symbol(ink, symbol)
}

pub fn Pen.write(edit self, start: Spot, text: Str, style: Style) {
  @frame.put(start.x, start.y, text, style)
  for x in start.x..start.x + tui.display_width(text) {
    if @index(Spot { ..start, x }) is some(index) { @cells[index].mark = :text }
  }
}

pub fn Pen.finish(take self) -> Frame {
  for index, cell in @cells {
    (ink, char) = cell.glyph() else continue
    @frame.put(index % @frame.columns, index / @frame.columns, "{char}", look(ink).style)
  }

  take @frame
}
