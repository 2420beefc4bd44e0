// The picture's lines, and which of them shows where several meet.
import math { tau }
import ./scene { Ink }

// A column and a row, which may be outside the grid.
pub data Spot { x: Int, y: Int }

pub fn Spot.squared_distance(self, other: Spot) -> i128 {
  (across, down) = (i128(other.x - @x), i128(other.y - @y))
  across * across + down * down
}

pub data Line { from: Spot, to: Spot, ink: Ink, is_one_way: Bool = false }

fn Line.across(self) -> Int { @to.x - @from.x }

fn Line.down(self) -> Int { @to.y - @from.y }

fn Line.squared_length(self) -> i128 { @from.squared_distance(@to) }

pub fn Line.is_slanting(self) -> Bool { @across() != 0 and @down() != 0 }

pub fn Line.is_steep(self) -> Bool { @down().abs() >= @across().abs() and @from != @to }

pub fn Line.middle(self) -> Spot {
  Spot { x: @from.x + @across() / 2, y: @from.y + @down() / 2 }
}

pub fn Line.may_cross_grid(self, columns: Size, rows: Size) -> Bool {
  max(@from.x, @to.x) >= 0
    and min(@from.x, @to.x) < columns
    and max(@from.y, @to.y) >= 0
    and min(@from.y, @to.y) < rows
}

const arrows = ['→', '↘', '↓', '↙', '←', '↖', '↑', '↗']

// A line has an arrow if it's one-way, and long enough for one.
pub fn Line.arrow(self) -> Char? {
  if not @is_one_way or (@across().abs() < 4 and @down().abs() < 2) { return none }

  // A cell is about twice as tall as it's wide.
  eighths =
    (F64(2 * @down()).atan2(F64(@across())) / tau * 8).round().to_int() else panic("it's an angle")
  arrows[eighths.floor_mod(8)]
}

// The ink's rank counts first. Then the shorter line shows, unless it has no length at all. No two
// lines tie, so the picture doesn't depend on the order of the map.
pub fn Line.shows_over(self, other: Line) -> Bool {
  if @ink != other.ink { return @ink.outranks(other.ink) }
  (own, others) = (@squared_length(), other.squared_length())
  if own != others { return (own == 0, own) < (others == 0, others) }
  if @is_one_way != other.is_one_way { return @is_one_way }
  if @is_steep() != other.is_steep() { return @is_steep() }
  (@from.x, @from.y, @to.x, @to.y) < (other.from.x, other.from.y, other.to.x, other.to.y)
}

// Junctions are rounded to cells, so the blocks of a slanting street are seldom exactly in line
// with its bypass. It's enough that their gap, and the change in it, are less than rounding could
// cause. But lines that are a row's height apart can be told apart.
pub fn Line.lies_along(self, other: Line) -> Bool {
  is_shorter = @squared_length() < other.squared_length()
  (short, long) = if is_shorter { (self, other) } else { (other, self) }
  (start, end) = (long.offset(short.from), long.offset(short.to))
  gap = max(start.abs(), end.abs())
  long.progress(short.from) != long.progress(short.to)
    and max(gap, (end - start).abs()) < long.cell_width()
    and gap < max(long.across().abs(), 2 * long.down().abs())
}

// Whether this line lies along the other at this spot, and on top of it. Two lines in one ink can't
// be told apart there, even if they're in neighboring cells.
pub fn Line.hides(self, other: Line, spot: Spot) -> Bool {
  (start, end) = (other.progress(@from), other.progress(@to))
  @shows_over(other)
    and @lies_along(other)
    and min(start, end) <= other.progress(spot) <= max(start, end)
    and (@ink == other.ink or 2 * @offset(spot).abs() <= @cell_width())
}

// How far a spot is to one side of the line, times the line's length.
fn Line.offset(self, spot: Spot) -> i128 {
  i128(@across()) * i128(spot.y - @from.y) - i128(@down()) * i128(spot.x - @from.x)
}

// The most that two offsets in one cell can differ by.
fn Line.cell_width(self) -> i128 { @across().abs() + @down().abs() }

// Where a spot is on the line's longer axis.
fn Line.progress(self, spot: Spot) -> Int {
  if @is_steep() { spot.y } else { spot.x }
}
