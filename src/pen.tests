import ./arrows
import ./pictures

fn drawing(all_lines: [Line]) -> List<Text> {
  var pen = Pen(7, 3, all_lines)
  arrows.add(edit pen)
  pen.finish().text().lines().map(line => Text(line.trim_end()))
}

fn two_way(from: (Int, Int), to: (Int, Int), ink: Ink = :plain) -> Line {
  Line { from: Spot { x: from.0, y: from.1 }, to: Spot { x: to.0, y: to.1 }, ink }
}

fn one_way(from: (Int, Int), to: (Int, Int), ink: Ink = :plain) -> Line {
  Line { ..two_way(from, to, ink), is_one_way: true }
}

test "where lines cross, the ink of higher rank shows, whichever is drawn first" {
  expect drawing([
    two_way((1, 0), (1, 2), :repeated),
    one_way((6, 1), (0, 1)),
    two_way((5, 0), (5, 2), :stranded),
  ]) == [" ║   ╎", "─║─←───", " ║   ╎"]
}

test "an arrow moves off a crossing if there's room, unless it covers the other line" {
  west = one_way((6, 1), (0, 1))
  expect drawing([west, one_way((3, 0), (3, 2))])[1] == "──←↓───"
  expect drawing([west, two_way((3, -9), (3, 9))])[1] == "──←────"
  expect drawing([west, two_way((3, 0), (3, 2), :current)])[1] == "──←█───"
  expect drawing([west, one_way((3, 0), (3, 2), :closed)]) == ["   ×", "───←───", "   ×"]
}

test "a block that's one row long only crosses a slanting line" {
  picture = drawing([one_way((0, 0), (6, 1)), two_way((3, 0), (3, 1))])
  expect pictures.arrows_in(picture).values() == ['→']
}

test "a line that's under a higher ink has no arrow, even where a corner of it shows" {
  picture = drawing([one_way((0, 0), (4, 1)), one_way((8, 2), (0, 0), :current)])
  expect pictures.arrows_in(picture).values() == ['↖']
}

test "a plain slanting line is made of dots, and is the same from either end" {
  (a, b) = (Spot { x: 0, y: 0 }, Spot { x: 4, y: 2 })
  (from, to) = each((a, b), (b, a))
  expect drawing([Line { from, to, ink: :plain }]) == ["⠢⡀", " ⠈⠢⡀", "   ⠈⠂"]
}

test "the current line takes one whole cell for each step" {
  expect drawing([two_way((0, 0), (5, 2), :current)]) == ["■■", "  ■■", "    ■■"]
}

test "at any slope, a line that isn't plain has its ink's own shape" {
  ink = each(Ink.all.filter(each_ink => each_ink != :plain))
  to = (each(0..7), each(0..3))
  shapes = drawing([two_way((0, 0), to, ink)]).join("").replace(" ", "")
  expect not shapes.is_empty()
  expect shapes.chars.all(shape => shape == look(ink).across or shape == look(ink).upright)
}

test "text isn't drawn over" {
  var pen = Pen(7, 1, [two_way((0, 0), (3, 0), :current)])
  pen.write(Spot { x: 0, y: 0 }, "ab", Style {})
  pen.symbol(Spot { x: 1, y: 0 }, '↺', :current)
  expect pen.finish().text().trim_end() == "ab■■"
}

test "a line can begin and end far outside the grid" (x0: i16, y0: i16, x1: i16, y1: i16) {
  expect drawing([one_way((Int(x0) * 999, y0), (x1, Int(y1) * 999))]).size <= 3
}
