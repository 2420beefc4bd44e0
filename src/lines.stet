// The picture's lines, and which of them shows where several meet.
import ./scene { Ink }

// A column and a row, which may be outside the grid.
pub data Spot { x: Int, y: Int }

pub fn Spot.squared_distance(self, other: Spot) -> i128 {
  (across, down) = (i128(other.x - @x), i128(other.y - @y))
  across * across + down * down
}

pub data Line { from: Spot, to: Spot, ink: Ink, is_one_way: Bool = false }

pub fn Line.across(self) -> Int { @to.x - @from.x }

pub fn Line.down(self) -> Int { @to.y - @from.y }

fn Line.squared_length(self) -> i128 { @from.squared_distance(@to) }

pub fn Line.is_slanting(self) -> Bool { @across() != 0 and @down() != 0 }

pub fn Line.is_steep(self) -> Bool { @down().abs() >= @across().abs() and @from != @to }

pub fn Line.middle(self) -> Spot {
  Spot { x: @from.x + @across() / 2, y: @from.y + @down() / 2 }
}

pub fn Line.may_cross_grid(self, columns: Size, rows: Size) -> Bool {
  max(@from.x, @to.x) >= 0
    and min(@from.x, @to.x) < columns
    and max(@from.y, @to.y) >= 0
    and min(@from.y, @to.y) < rows
}

// The ink's rank counts first. Then the shorter line shows, unless it has no length at all. No two
// lines tie, so the picture doesn't depend on the order of the map.
pub fn Line.shows_over(self, other: Line) -> Bool {
  if @ink != other.ink { return @ink.outranks(other.ink) }
  (own, others) = (@squared_length(), other.squared_length())
  if own != others { return (own == 0, own) < (others == 0, others) }
  if @is_one_way != other.is_one_way { return @is_one_way }
  if @is_steep() != other.is_steep() { return @is_steep() }
  (@from.x, @from.y, @to.x, @to.y) < (other.from.x, other.from.y, other.to.x, other.to.y)
}

// Junctions are rounded to cells, so the blocks of a slanting street are seldom exactly in line
// with its bypass. It's enough that their gap, and the change in it, are less than rounding could
// cause. But lines that are a row's height apart can be told apart.
pub fn Line.lies_along(self, other: Line) -> Bool {
  is_shorter = @squared_length() < other.squared_length()
  (short, long) = if is_shorter { (self, other) } else { (other, self) }
  (start, end) = (long.offset(short.from), long.offset(short.to))
  gap = max(start.abs(), end.abs())
  long.progress(short.from) != long.progress(short.to)
    and max(gap, (end - start).abs()) < long.offset_range_of_cell()
    and gap < max(long.across().abs(), 2 * long.down().abs())
}

// Whether a spot of the other line is in the stretch of it between this line's ends.
pub fn Line.spans(self, other: Line, spot: Spot) -> Bool {
  (start, end) = (other.progress(@from), other.progress(@to))
  min(start, end) <= other.progress(spot) <= max(start, end)
}

// Whether this line would touch the spot's cell, if it went on far enough.
pub fn Line.touches(self, spot: Spot) -> Bool { 2 * @offset(spot).abs() <= @offset_range_of_cell() }

// How far a spot is to one side of the line, times the line's length.
fn Line.offset(self, spot: Spot) -> i128 {
  i128(@across()) * i128(spot.y - @from.y) - i128(@down()) * i128(spot.x - @from.x)
}

// The most that two offsets in one cell can differ by.
fn Line.offset_range_of_cell(self) -> i128 { @across().abs() + @down().abs() }

// Where a spot is on the line's longer axis.
fn Line.progress(self, spot: Spot) -> Int {
  if @is_steep() { spot.y } else { spot.x }
}
