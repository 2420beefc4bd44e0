import ./pictures { drawing, one_way, two_way }

test "where lines cross, the ink of higher rank shows, whichever is drawn first" {
  expect drawing([
    two_way((1, 0), (1, 2), :repeated),
    one_way((6, 1), (0, 1)),
    two_way((5, 0), (5, 2), :stranded),
  ]) == [" ║   ╎", "─║─←───", " ║   ╎"]
}

test "a plain slanting line is made of dots, and is the same from either end" {
  (a, b) = (Spot { x: 0, y: 0 }, Spot { x: 4, y: 2 })
  (from, to) = each((a, b), (b, a))
  expect drawing([Line { from, to, ink: :plain }]) == ["⠢⡀", " ⠈⠢⡀", "   ⠈⠂"]
}

test "the current line takes one whole cell for each step" {
  expect drawing([two_way((0, 0), (5, 2), :current)]) == ["■■", "  ■■", "    ■■"]
}

test "at any slope, a line that isn't plain has its ink's own shape" {
  ink = each(Ink.all.filter(each_ink => each_ink != :plain))
  to = (each(0..7), each(0..3))
  shapes = drawing([two_way((0, 0), to, ink)]).join("").replace(" ", "")
  expect not shapes.is_empty()
  expect shapes.chars.all(shape => shape == look(ink).across or shape == look(ink).upright)
}

test "text isn't drawn over" {
  var pen = Pen(7, 1, [two_way((0, 0), (3, 0), :current)])
  pen.write(Spot { x: 0, y: 0 }, "ab", Style {})
  pen.symbol(Spot { x: 1, y: 0 }, '↺', :current)
  expect pen.finish().text().trim_end() == "ab■■"
}

test "a line can begin and end far outside the grid" (x0: i16, y0: i16, x1: i16, y1: i16) {
  expect drawing([one_way((Int(x0) * 999, y0), (x1, Int(y1) * 999))]).size <= 3
}
