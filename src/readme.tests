// README.md's example runs as it's shown.
import io
import system { FakeDisk }
import ./desk { Desk, down }
import ./directions
import ./map_file
import ./plan { Plan }

with Fs, Disk, FileInfo, FileControl = FakeDisk.new()

const readme: Str = embed "../README.md"
const hamlet: Str = embed "../maps/hamlet.txt"

fn is_shown(text: Str) -> Bool {
  indented = text.lines().map(line => Text("    {line}".trim_end()))
  readme.contains("\n\n{indented.join("\n")}\n\n")
}

test "README.md shows the hamlet's map and its sheet" {
  expect is_shown(hamlet)
  expect is_shown(directions.sheet(Plan(map_file.parse(hamlet))))
}

test "README.md's keys lead to its screen, its notices and its saved sheet" {
  var desk = Desk(map_file.parse(hamlet))
  expect is_shown(desk.press("4{down}"))
  closed = "Closed. Repeated: 400 m → 0 m. Lanes cut off: 0 → 1."
  expect desk.press("1{down}{down}c").contains(closed) and readme.contains(closed)
  cut_off = "Farm Ln: no way there"
  expect desk.press("2").contains(cut_off) and readme.contains(cut_off)
  _ = desk.press("pq")
  expect desk.has_quit() and is_shown(io.read_text("sheet"))
}
