import io
import system { FakeDisk }
import ./desk {
  Desk, click_on_third_line, down, end, large_screen, left, listed, place_after, right, up,
}
import ./map_file
import ./samples { alder_falls, dead_ends }

with Fs, Disk, FileInfo, FileControl = FakeDisk.new()

// Moving about

test "the first screen has the stages, the roads, the totals and the keys" {
  screen = Desk(alder_falls()).press("")
  expect screen.contains("6 Tour") and screen.contains("Bridge St, Bridge → Square")
  expect screen.contains("12,750 m plowed + 3,800 m repeated = 16,550 m")
  expect screen.contains("l limit") and screen.contains("quit")
}

test "Space steps through each stage in turn, and b goes back" {
  expect place_after(" ") == (:reach, 0)
  expect place_after("   ") == (:reach, 2)
  expect place_after("    ") == (:count, 0)
  expect place_after("    b") == (:reach, 2)
  expect place_after(" bb") == (:roads, 0)
  expect place_after(" ".repeat(100)) == place_after("7{end}")
}

test "the arrows and the digits choose a stage and a step" {
  expect place_after("{right}{right}{down}{down}{up}") == (:count, 1)
  expect place_after("5{down}{left}") == (:balance, 0)
}

test "the screen explains the step that's selected" {
  expect Desk(alder_falls()).press("2{down}").contains("No open lanes lead from")
}

test "the map is beside the steps, and zooms" {
  screen = Desk(alder_falls()).press("3")
  expect screen.contains("│+1 Farm") and screen.contains("■■ ways in and out")
  expect Desk(alder_falls()).press("-++=-").contains("Map ×4")
}

test "zooming in stops at the last level, and one - goes back from there" {
  var desk = Desk(alder_falls())
  expect desk.press("+".repeat(20)).contains("Map ×65536 ")
  expect desk.press("-").contains("Map ×32768 ")
}

test "no keys break the screen, at any size" (choices: List<u8>, columns: u8, rows: u8) {
  keys = [
    up,
    down,
    down,
    left,
    right,
    end,
    " ",
    "b",
    "c",
    "c",
    "+",
    "-",
    "1",
    "4",
    "6",
    "7",
    "l",
    "l5750\r",
    "\t",
    "/",
    "n",
    "\r",
  ]
  var desk = Desk(alder_falls(), (columns % 100, rows % 30))
  for choice in choices.first_items(30) {
    _ = desk.press(keys[choice % keys.size])
    expect desk.app.position < desk.app.steps().size
  }
}

// Closing roads

test "closing a road makes a new plan, and says what changed until the next key" {
  var desk = Desk(alder_falls())
  screen = desk.press("6{down}cc")
  expect screen.contains("× Main St, Depot ↔ Market") and screen.contains("◆××××")
  expect screen.contains("Closed. Repeated: 3,800 m → ")
  expect desk.app.plan().lengths.plowed == 12_750 - 2 * 600
  later = desk.press(down)
  expect not later.contains("Closed. ") and later.contains("q quit")
}

test "after a click on another road, the screen no longer says that it's closed" {
  var desk = Desk(alder_falls())
  screen = desk.press("{down}c{click_on_third_line}")
  expect desk.app.position == 3
  expect not screen.contains("Closed. ")
}

test "closing the only way back cuts lanes off, and reopening it restores the plan" {
  river_road = "{end}{up}"
  var desk = Desk(alder_falls())
  screen = desk.press("{river_road}c")
  expect screen.contains("× River Rd, Ferry → Bridge") and screen.contains("cut off: 2 → 5.")
  _ = desk.press("c")
  expect desk.app.plan().legs == Plan(alder_falls()).legs
}

test "the halves of a ring with two junctions are one road, and close together" {
  var desk = Desk(map_file.parse(samples.two_junction_ring))
  expect listed(desk.press("")) == ["Ring Rd, Yard ↔ Mill"]
  screen = desk.press("{down}c")
  expect screen.contains("\n0 m plowed + 0 m repeated = 0 m")
  expect screen.contains("Closed. Repeated: 0 m → 0 m. Lanes cut off: 0 → 0.")
}

test "away from a road, c closes nothing" {
  var desk = Desk(alder_falls())
  screen = desk.press(each("c", "3{down}c", "4{down}c", "5{down}c", "2{down}c"))
  expect desk.app.stage == :roads and screen.contains("Choose a road")
  expect desk.app.plan().county.roads.all(road => not road.is_closed)
}

// The road that c selects after these keys, and that a second c would close.
fn road_offered(keys: Str) -> Text {
  var desk = Desk(alder_falls())
  _ = desk.press("{keys}c")
  desk.selection()
}

test road_offered {
  "2{down}"               => "Ridge Rd, Ridge → Bridge"
  "3{down}"               => "Overview"
  "4{down}"               => "Rail Ave, Station → Ferry"
  "5{down}"               => "Main St, Depot ↔ Market"
  "6/orchard ln\r"        => "Orchard Ln, Mill ↔ Orchard"
  "l5750\r7/orchard ln\r" => "Orchard Ln, Mill ↔ Orchard"
}

// Changing the limit

test "a new limit keeps the selected road, and the notice has the runs' repeats" {
  var desk = Desk(dead_ends(none), large_screen)
  expect desk.press("{down}l3400\r").contains("Limit set. Repeated: 0 m → 2,000 m.")
  expect desk.place() == (:roads, 1)
}

test "an empty answer removes the limit, and the sheet is as if there had never been one" {
  _ = Desk(alder_falls()).press("p")
  without_limit = io.read_text("sheet")
  _ = Desk(alder_falls()).press("l5749\rp")
  expect io.read_text("sheet").contains("too far")
  _ = Desk(alder_falls()).press("l5749\r7{end}l{each("", "  ")}\rp")
  expect io.read_text("sheet") == without_limit
}

test "a bad limit gets a notice, and leaves the plan as it was" {
  var before = Desk(alder_falls())
  _ = before.press("l 5750 \r7{down}")
  var desk = Desk(alder_falls())
  screen = desk.press("l5750\r7{down}l{each("0", "-1", "far", "3,400", "2147483648", "q")}\r")
  expect screen.contains("A limit has to be whole metres, from 1 to 2,147,483,647")
  expect desk.app.plan() == before.app.plan() and desk.app.step() == before.app.step()
}

test "Escape cancels a new limit" {
  var desk = Desk(alder_falls())
  screen = desk.press("l5750\rl{each("", "9000")}\x1b")
  expect desk.app.dialog is none and screen.contains("limit 5,750 m")
}

test "closing a side of a triangle leaves another too far, until the limit is raised" {
  county = map_file.parse("""
    junction, Yard
    junction, Hill
    junction, Mill
    depot, Yard
    limit, 3000
    road, A St, Yard, Hill, 1000
    road, B St, Hill, Mill, 1000
    road, C St, Mill, Yard, 1000
    """)
  var desk = Desk(county, large_screen)
  expect desk.press("").contains("\n6,000 m plowed")
  closed = desk.press("{end}c")
  expect closed.contains("= 2,000 m in 1 run, limit 3,000 m") and closed.contains("cut off: 0 → 2.")
  expect listed(desk.press("2")) == ["B St: too far, needs 4,000 m", "B St: too far, needs 4,000 m"]

  expect desk.press("{end}l4000\r")
    .contains("Limit set. Repeated: 0 m → 0 m. Lanes cut off: 2 → 0.")
  _ = desk.press("p")
  sheet = io.read_text("sheet")
  expect sheet.contains("Run 1 of 1: 4,000 m plowed + 0 m repeated = 4,000 m")
  expect sheet.ends_with("Closed roads\n  C St between Mill and Yard\n")
}
