fn drawing(draw: fn(edit Pen)) -> List<Text> {
  var pen = Pen(7, 3)
  draw(edit pen)
  pen.finish().text().lines().map(line => Text(line.trim_end()))
}

test "where lines cross, the later ink shows, whichever is drawn first" {
  expect drawing((edit pen) => {
    pen.line(Spot { x: 1, y: 0 }, Spot { x: 1, y: 2 }, :repeated)
    pen.line(Spot { x: 6, y: 1 }, Spot { x: 0, y: 1 }, :plain)
    pen.line(Spot { x: 5, y: 0 }, Spot { x: 5, y: 2 }, :stranded)
    pen.arrow(Spot { x: 6, y: 1 }, Spot { x: 0, y: 1 }, :plain)
  }) == [" ║   ╎", "─║─←───", " ║   ╎"]
}

test "a plain slanting line is made of dots, and is the same from either end" {
  (a, b) = (Spot { x: 0, y: 0 }, Spot { x: 4, y: 2 })
  (from, to) = each((a, b), (b, a))
  expect drawing((edit pen) => pen.line(from, to, :plain)) == ["⠢⡀", " ⠈⠢⡀", "   ⠈⠂"]
}

test "the current line takes one whole cell for each step" {
  expect drawing((edit pen) => pen.line(Spot { x: 0, y: 0 }, Spot { x: 5, y: 2 }, :current))
    == ["■■", "  ■■", "    ■■"]
}

test "at any slope, a line that isn't plain has its ink's own shape" {
  ink = each(Ink.all.filter(each_ink => each_ink != :plain))
  to = Spot { x: each(0..7), y: each(0..3) }
  shapes = drawing((edit pen) => pen.line(Spot { x: 0, y: 0 }, to, ink)).join("").replace(" ", "")
  expect not shapes.is_empty()
  expect shapes.chars.all(shape => shape == look(ink).across or shape == look(ink).upright)
}

test "text isn't drawn over, and only goes where there's room" {
  var pen = Pen(7, 1)
  pen.write(Spot { x: 0, y: 0 }, "ab", Style {})
  pen.line(Spot { x: 0, y: 0 }, Spot { x: 3, y: 0 }, :current)
  expect pen.has_room(Spot { x: 4, y: 0 }, 3, false) and pen.has_room(Spot { x: 3, y: 0 }, 3, true)
  expect not pen.has_room(Spot { x: 3, y: 0 }, 3, false)
  expect not pen.has_room(Spot { x: each(1, 2), y: 0 }, 3, true)
  expect not pen.has_room(Spot { x: 5, y: 0 }, 3, true)
  expect pen.finish().text().trim_end() == "ab■■"
}

test "a line can begin and end far outside the grid" (x0: i16, y0: i16, x1: i16, y1: i16) {
  (from, to) = (Spot { x: Int(x0) * 999, y: y0 }, Spot { x: x1, y: Int(y1) * 999 })
  expect drawing((edit pen) => {
    pen.line(from, to, :plain)
    pen.arrow(from, to, :plain)
  }).size <= 3
}
