import ./lines { Line }

fn column(x: Int) -> Spot { Spot { x, y: 0 } }

test "a name may cover a line if it has to, but never touches text or leaves the grid" {
  // The row is "ab■■", and then three blank cells.
  var drawing = Pen(7, 1, [Line { from: column(0), to: column(3), ink: :current }])
  drawing.write(column(0), "ab", Style {})
  expect has_room(drawing, column(4), 3, may_cover_lines: false)
  expect has_room(drawing, column(3), 3, may_cover_lines: true)
  expect not has_room(drawing, column(3), 3, may_cover_lines: false)
  expect not has_room(drawing, column(each(1, 2, 5)), 3, may_cover_lines: true)
}
