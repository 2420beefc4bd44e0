import io
import system { FakeDisk }
import unicode
import ./desk { Desk, down, end, large_screen, left, listed, right, up }
import ./directions
import ./driver
import ./map_file
import ./network { Junction, LaneId, Network, RoadId }
import ./samples { DrawnLimit, DrawnMap, alder_falls, arrows_in, fork }
import ./slow_model

with Fs, Disk, FileInfo, FileControl = FakeDisk.new()

fn place_after(keys: Str) -> (Stage, Int) {
  var desk = Desk(alder_falls())
  _ = desk.press(keys)
  desk.place()
}

test "the first screen has the stages, the roads, the totals and the keys" {
  screen = Desk(alder_falls()).press("")
  expect screen.contains("6 Tour") and screen.contains("Bridge St, Bridge → Square")
  expect screen.contains("12,750 m plowed + 3,800 m repeated = 16,550 m")
  expect screen.contains("l limit") and screen.contains("quit")
}

test "Space steps through each stage in turn, and b goes back" {
  expect place_after(" ") == (:reach, 0)
  expect place_after("   ") == (:reach, 2)
  expect place_after("    ") == (:count, 0)
  expect place_after("    b") == (:reach, 2)
  expect place_after(" bb") == (:roads, 0)
  expect place_after(" ".repeat(100)) == place_after("7{end}")
}

test "the arrows and the digits choose a stage and a step" {
  expect place_after("{right}{right}{down}{down}{up}") == (:count, 1)
  expect place_after("5{down}{left}") == (:balance, 0)
}

test "the screen explains the step that's selected" {
  expect Desk(alder_falls()).press("2{down}").contains("No open lanes lead from")
}

test "the map is beside the steps, and zooms" {
  screen = Desk(alder_falls()).press("3")
  expect screen.contains("│+1 Farm") and screen.contains("■■ ways in and out")
  expect Desk(alder_falls()).press("-++=-").contains("Map ×4")
}

test "closing a road makes a new plan, and says what changed until the next key" {
  var desk = Desk(alder_falls())
  screen = desk.press("6{down}cc")
  expect screen.contains("× Main St, Depot ↔ Market") and screen.contains("◆××××")
  expect screen.contains("Closed. Repeated: 3,800 m → ")
  expect desk.app.plan().lengths.plowed == 12_750 - 2 * 600
  later = desk.press(down)
  expect not later.contains("Closed. ") and later.contains("q quit")
}

test "after a click on another road, the screen no longer says that it's closed" {
  var desk = Desk(alder_falls())
  screen = desk.press("{down}c\x1b[<0;55;6M\x1b[<0;55;6m")
  expect desk.app.position == 3
  expect not screen.contains("Closed. ")
}

test "closing the only way back cuts lanes off, and reopening it restores the plan" {
  river_road = "{end}{up}"
  var desk = Desk(alder_falls())
  screen = desk.press("{river_road}c")
  expect screen.contains("× River Rd, Ferry → Bridge") and screen.contains("cut off: 2 → 5.")
  _ = desk.press("c")
  expect desk.app.plan().legs == Plan(alder_falls()).legs
}

test "away from a road, c closes nothing" {
  var desk = Desk(alder_falls())
  screen = desk.press(each("c", "3{down}c", "4{down}c", "5{down}c", "2{down}c"))
  expect desk.app.stage == :roads and screen.contains("Choose a road")
  expect desk.app.plan().county.roads.all(road => not road.is_closed)
}

// The road that c selects after these keys, and that a second c would close.
fn road_offered(keys: Str) -> Text {
  var desk = Desk(alder_falls())
  _ = desk.press("{keys}c")
  desk.selection()
}

test road_offered {
  "2{down}"               => "Ridge Rd, Ridge → Bridge"
  "3{down}"               => "Overview"
  "4{down}"               => "Rail Ave, Station → Ferry"
  "5{down}"               => "Main St, Depot ↔ Market"
  "6/orchard ln\r"        => "Orchard Ln, Mill ↔ Orchard"
  "l5750\r7/orchard ln\r" => "Orchard Ln, Mill ↔ Orchard"
}

test "/ finds a step whatever its case, and n finds the next" {
  expect place_after("/church st\r") == (:roads, 3)
  expect place_after("/church st\rn") == (:roads, 4)
  expect place_after("/church st\r/\r") == (:roads, 4)
  expect place_after("/church st\rnn") == (:roads, 3)
  var desk = Desk(alder_falls())
  screen = desk.press("/quince\r")
  expect desk.app.position == 0 and screen.contains(`Nothing in this list has "quince".`)
}

test "keys that are typed in a search do nothing else" {
  var desk = Desk(alder_falls())
  _ = desk.press("{down}/c6 ")
  expect desk.app.typed_query == "c6 " and desk.app.stage == :roads and desk.app.position == 1
  expect desk.app.plan().county.roads.all(road => not road.is_closed)
}

test "Escape cancels a search" {
  var desk = Desk(alder_falls())
  _ = desk.press("/mill\x1b")
  expect desk.app.typed_query is none and desk.app.position == 0
}

test "no keys break the screen, at any size" (choices: List<u8>, columns: u8, rows: u8) {
  keys = [
    up,
    down,
    down,
    left,
    right,
    end,
    " ",
    "b",
    "c",
    "c",
    "+",
    "-",
    "1",
    "4",
    "6",
    "7",
    "l",
    "l5750\r",
    "\t",
    "/",
    "n",
    "\r",
  ]
  var desk = Desk(alder_falls(), (columns % 100, rows % 30))
  for choice in choices.first_items(30) {
    _ = desk.press(keys[choice % keys.size])
    expect desk.app.position < desk.app.steps().size
  }
}

test "long names don't push a repeat's reason or its totals off a small screen" {
  town = map_file.sample
    .replace("Clinic", "North Road & Railroad Avenue South")
    .replace("Station", "Main Street & Railroad Avenue South")
  var desk = Desk(map_file.parse(town))
  expect desk.press("6/14.\r").contains("So far: 5,800 m plowed + 1,600 m repeated = 7,400 m")
}

test "a small screen shows the runs' totals, each run's lengths and what a far lane needs" {
  var desk = Desk(fork(3399))
  screen = desk.press("7")
  expect screen.contains("7 Runs") and screen.contains("░░ earlier") and screen.contains("■■ now")
  expect screen.contains("3,600 m plowed + 0 m repeated = 3,600 m in 2 runs, limit 3,399 m")
  expect listed(screen).join(" ").contains("of 2: 3,000 m plowed + 0 m repeated = 3,000 m 1. Main")
  expect listed(desk.press("2")).join(" ").count("West Rd: too far, needs 3,400 m") == 2
}

test "long totals don't push the limit off a small screen" {
  county = samples.limited(samples.sketch("AB900000000 AB900000000 BA900000000"), 2_000_000_000)
  var desk = Desk(county)
  expect unwrapped(desk.press("")).contains(unwrapped("in 2 runs, limit 2,000,000,000 m"))
}

test "a long path doesn't hide why a save failed" {
  out: Path = "county/highway-department/dispatch/winter/northern-district/route-14.txt"
  expect Desk(alder_falls()).press("p", out).contains("folder")
}

test "/ finds a name however its letters were typed" {
  (street, query) = each(("Cafe\u{301} Rd", "café"), ("ΚΑΣΤΡΟ", "ΚΑΣ"), ("Hauptstraße", "STRASSE"))
  var desk = Desk(map_file.parse("junction, A\ndepot, A\nlane, {street}, A, A, 1"), large_screen)
  _ = desk.press("/{query}\r")
  expect desk.app.position == 1
}

fn found_in_turkey(query: Str) -> Text {
  county = map_file.parse("""
    junction, Yard
    junction, İzmir
    junction, Iğdır
    depot, Yard
    road, Main St, Yard, İzmir, 500
    road, East Rd, Yard, Iğdır, 500
    """)
  var desk = Desk(county, large_screen)
  if desk.press("/{query}\r").contains("Nothing in this list") { return "nothing" }
  desk.selection()
}

test found_in_turkey {
  "izmir" => "Main St, Yard ↔ İzmir"
  "IZMIR" => "Main St, Yard ↔ İzmir"
  "İZMİR" => "Main St, Yard ↔ İzmir"
  "ığdır" => "East Rd, Yard ↔ Iğdır"
  "IĞDIR" => "East Rd, Yard ↔ Iğdır"
  "igdir" => "nothing"
}

// Each has the ways to type one letter.
const spellings = [
  "i I İ ı I\u{307} i\u{307} ı\u{307}",
  "î Î i\u{302} ı\u{302} İ\u{302}",
  "g G",
  "ġ Ġ g\u{307}",
  "ğ Ğ G\u{306}",
  "s S",
  "ş Ş s\u{327}",
  "σ ς Σ",
]

test "any spelling of a letter finds any other, and no other letter" {
  letter = each(spellings)
  street = "X{each(letter.words().list())}x Rd"
  var app = App(map_file.parse("junction, A\ndepot, A\nlane, {street}, A, A, 1"))
  for typed_letter in spellings {
    for typed in typed_letter.words() {
      app.select(0)
      app.typed_query = "x{typed}x"
      app.submit_search()
      expect (app.position == 1) == (typed_letter == letter)
    }
  }
}

// Leaves out what wrapping changes.
fn unwrapped(text: Str) -> Text { text.replace("│", "").words().list().join("") }

type NameWords = Int where 0 <= it <= 6

test "each explanation shows in full up to its list of streets or stops, and each notice in full" (
  map: DrawnMap,
  limit: DrawnLimit,
  words: NameWords,
  extra_columns: u8,
  extra_rows: u8,
) {
  county = samples.drawn(map)
  junctions = county.junctions.map(junction => {
    Junction { ..junction, name: junction.name + " Cross".repeat(words) }
  })

  var desk = Desk(
    Network(junctions, county.roads, county.lanes, county.depot),
    (80 + extra_columns % 20, 24 + extra_rows % 10),
  )

  for keys in [
    "1{end}",
    "2{end}",
    "3{end}",
    "4{end}",
    "5{end}",
    "6{end}",
    "/{"Nowhere ".repeat(2 * words)}\r",
    "l{limit}\r",
    "2{end}",
    "7",
    "{down}",
    "{end}",
    "{up}",
  ] {
    screen = unwrapped(desk.press(keys))
    told = narration.explain(desk.app.lesson, desk.app.step())
    before_list = match desk.app.step() {
      :trip(_) => told.cut_text("It repeats").0
      :splice(_, _) => told.cut_text("→").0
      else => told[..]
    }

    expect screen.contains(unwrapped(before_list)) and screen.contains(unwrapped(desk.app.notice))
  }
}

// The road that a line such as "× Street 1, a ↔ b" names.
fn road_named(county: Network, line: Str) -> RoadId {
  (street, some(ends)) = line.trim_prefix("× ").cut(',') else panic("a road's line has a comma")
  [from, _, to] = ends.words().list() else panic("a road's line has two ends")
  for id, lane in county.lanes {
    if (county.street(id), county.name(lane.from), county.name(lane.to)) == (street, from, to) {
      return lane.road
    }
  }

  panic("the map has no such road")
}

fn Desk.expect_shows_and_prints(edit self, county: Network) {
  roads = listed(@press("1p"))
  expect roads.map(line => road_named(county, line)).sorted()
    == List.filled_by(county.roads.size, id => id)
  for line in roads {
    expect line.starts_with("×") == county.roads[road_named(county, line)].is_closed
  }

  var stranded = List<Text>()
  for id in 0..county.lanes.size {
    reason = slow_model.reason_left_out(county, id) else continue
    if reason != "closed" { stranded.push("{county.street(id)}: {reason}") }
  }

  expect listed(@press("2")) == stranded

  sheet = io.read_text("sheet")
  driven = driver.follow_sheet(county, sheet)
  screen = @press(if county.limit is none { "6" } else { "7" })
  expect screen.contains("\n{sheet.lines()[1]}")
  if county.limit is not none {
    expect screen.contains("{sheet.lines()[1]} in {sheet.lines()[2]}")
  }

  expect listed(screen) == sheet_as_listed(county, sheet, driven)
}

// The sheet's runs and steps, as the screen should list them: one lane at a time.
fn sheet_as_listed(county: Network, sheet: Str, driven: [LaneId]) -> List<Text> {
  tables: List<Text> = if county.limit is none { [Text(sheet)] } else { driver.run_sections(sheet) }
  var lines = List<Text>(), done = 0
  for text in tables {
    if county.limit is not none { lines.push(text.lines()[0]) }
    for step in 1..=(driver.table_rows(text).map(row => row.last).max() else 0) {
      id = driven[done]
      mark = if driven[..done].has(id) { "↻ " } else { "" }
      street = county.street(id) + driver.lane_number(county, id)
      lines.push("{step}. {mark}{street} to {county.name(county.lanes[id].to)}")
      done += 1
    }
  }

  lines
}

fn repeated_and_cut_off(county: Network) -> (Int, Int) {
  to_plow = slow_model.lanes_to_plow(county)
  open_count = county.lanes.count(lane => not county.roads[lane.road].is_closed)
  repeated = slow_model.shortest_tour(county) - to_plow.sum(id => county.lanes[id].length)
  (repeated, open_count - to_plow.size)
}

type Choices = List<u8> where it.size <= 5

test "after each closing or reopening, the screen and the sheet have the tour for the open roads" (
  map: DrawnMap,
  choices: Choices,
) {
  var county = map_file.parse(map.text())
  var desk = Desk(county, large_screen)
  desk.expect_shows_and_prints(county)
  if county.roads.is_empty() { return }

  for choice in choices {
    position = choice % county.roads.size
    chosen = road_named(county, listed(desk.press("1{down.repeat(position + 1)}"))[position])
    (was_repeated, was_cut_off) = repeated_and_cut_off(county)
    county.toggle_road(chosen)
    (repeated, cut_off) = repeated_and_cut_off(county)
    expect desk.press("c").contains(
      "{if county.roads[chosen].is_closed { "Closed" } else { "Reopened" }}. "
        + "Repeated: {was_repeated} m → {repeated} m. Lanes cut off: {was_cut_off} → {cut_off}."
    )

    desk.expect_shows_and_prints(county)
  }
}

type Changes = List<(DrawnLimit?, u8)> where it.size <= 2

test "limits and closings in turn leave each other alone, and the screen and the sheet agree" (
  map: DrawnMap,
  changes: Changes,
) {
  var county = map_file.parse(map.text())
  var desk = Desk(county, large_screen)
  for (limit, choice) in changes {
    _ = desk.press("l{limit.map(metres => "{metres}") else ""}\r")
    county.set_limit(limit)
    desk.expect_shows_and_prints(county)
    if county.roads.is_empty() { continue }

    position = choice % county.roads.size
    chosen = road_named(county, listed(desk.press("1{down.repeat(position + 1)}c"))[position])
    county.toggle_road(chosen)
    desk.expect_shows_and_prints(county)
  }
}

test "closing a side of a triangle leaves another too far, until the limit is raised" {
  county = map_file.parse("""
    junction, Yard
    junction, Hill
    junction, Mill
    depot, Yard
    limit, 3000
    road, A St, Yard, Hill, 1000
    road, B St, Hill, Mill, 1000
    road, C St, Mill, Yard, 1000
    """)
  var desk = Desk(county, large_screen)
  expect desk.press("").contains("\n6,000 m plowed")
  closed = desk.press("{end}c")
  expect closed.contains("= 2,000 m in 1 run, limit 3,000 m") and closed.contains("cut off: 0 → 2.")
  expect listed(desk.press("2")) == ["B St: too far, needs 4,000 m", "B St: too far, needs 4,000 m"]

  expect desk.press("{end}l4000\r")
    .contains("Limit set. Repeated: 0 m → 0 m. Lanes cut off: 2 → 0.")
  _ = desk.press("p")
  sheet = io.read_text("sheet")
  expect sheet.contains("Run 1 of 1: 4,000 m plowed + 0 m repeated = 4,000 m")
  expect sheet.ends_with("Closed roads\n  C St between Mill and Yard\n")
}

test "an empty answer removes the limit, and the sheet is as if there had never been one" {
  _ = Desk(alder_falls()).press("p")
  without_limit = io.read_text("sheet")
  _ = Desk(alder_falls()).press("l5749\rp")
  expect io.read_text("sheet").contains("too far")
  _ = Desk(alder_falls()).press("l5749\r7{end}l{each("", "  ")}\rp")
  expect io.read_text("sheet") == without_limit
}

test "a bad limit gets a notice, and leaves the plan as it was" {
  var before = Desk(alder_falls())
  _ = before.press("l 5750 \r7{down}")
  var desk = Desk(alder_falls())
  screen = desk.press("l5750\r7{down}l{each("0", "-1", "far", "3,400", "2147483648", "q")}\r")
  expect screen.contains("A limit has to be whole metres, from 1 to 2,147,483,647")
  expect desk.app.plan() == before.app.plan() and desk.app.step() == before.app.step()
}

test "Escape cancels a new limit" {
  var desk = Desk(alder_falls())
  screen = desk.press("l5750\rl{each("", "9000")}\x1b")
  expect desk.app.typed_limit is none and screen.contains("limit 5,750 m")
}

test "a new limit keeps the selected road, and the notice has the runs' repeats" {
  var desk = Desk(fork(none), large_screen)
  expect desk.press("{down}l3400\r").contains("Limit set. Repeated: 0 m → 2,000 m.")
  expect desk.place() == (:roads, 1)
}

test "the screen lists each lane of a straight street, and p saves one row for them" {
  var desk = Desk(map_file.parse(samples.line_text), large_screen)
  expect listed(desk.press("6p")).size == 6
  expect io.read_text("sheet") == samples.line_sheet
  expect desk.press("{down}{down}").contains("Go straight on Main St to School, 300 m.")

  _ = desk.press("1{end}cp")
  expect io.read_text("sheet") == """
    Plow route from Yard
    1,400 m plowed + 0 m repeated = 1,400 m

    Step    Plowed  Repeated    So far  Direction
     1-2     700 m               700 m  Leave Yard on Main St to School
     3-4     700 m             1,400 m  Turn around on Main St to Yard
           1,400 m       0 m   1,400 m  Stop at Yard

    Closed roads
      Main St between School and Mill

    """
}

// The rows of the map's panel after these keys, on a screen of 80 by 24.
fn picture_after(map: Str, keys: Str) -> List<Text> {
  var desk = Desk(map_file.parse(map))
  desk.press(keys).lines()[2..14].map(line => Text(unicode.first_graphemes(line, 47)))
}

test "a bypass along a straight street leaves the picture's arrows as they were" {
  bypass = each(
    "lane, Bypass, Station, Depot, 2500",
    "lane, Bypass, Ferry, Farm, 2500",
    "road, Flyover, Church, Mill, 900",
  )
  map = each("{bypass}\n{map_file.sample}", "{map_file.sample}\n{bypass}")
  expect arrows_in(picture_after(map, "")) == arrows_in(picture_after(map_file.sample, ""))
}

test "a selected bypass shows from end to end, with just its own arrow" {
  picture = picture_after(map_file.sample + "lane, Bypass, Station, Depot, 2500", "/bypass\r")
  expect picture.any(row => row.contains("◆■■■■■■■■■■o■■■■■←■■■■o■■■■■■■■■■◉"))
}

test "a one-way street keeps its arrow under an overpass" {
  junctions = """
    junction, West, 0, 500
    junction, East, 1000, 500
    junction, North, 500, 1000
    junction, South, 500, 0
    depot, West
    """
  var roads: List<Text> = [
    "road, Overpass, North, South, 1000",
    "road, Hill Rd, East, North, 700",
    "road, Low Rd, South, West, 700",
  ]
  roads.insert(each(0..4), "lane, Main St, East, West, 1000")
  picture = picture_after("{junctions}\n{roads.join("\n")}", "")
  arrows = arrows_in(picture)
  expect arrows.values() == ['←'] and picture[arrows.keys()[0].y].contains("◆")
}

const out_of_date = "The saved directions are out of date. Press p to save, or q again to quit."

table Action       | keys: Str {
  save             | "p"
  fail_to_save     | "p"
  toggle_orchard   | "1/orchard ln\rc"
  toggle_ridge     | "1/ridge rd\rc"
  set_limit        | "l5750\r"
  remove_limit     | "l\r"
  type_q_in_dialog | "lq\r"
  space            | " "
  arrow            | "\x1b[B"
  unused_key       | "z"
  quit             | "q"
}

// Expects q to warn, once, just if the file isn't what p would save now. Returns whether it quit.
fn quits_after(actions: [Action]) -> Bool {
  io.remove("sheet")
  var desk = Desk(alder_falls()), has_warned = false
  for action in actions {
    out: Path = if action is :fail_to_save { "lost/sheet" } else { "sheet" }
    screen = desk.press(action.keys, out)
    is_stale = io.exists("sheet") and io.read_text("sheet") != directions.sheet(desk.app.plan())
    has_warned = action is :quit and is_stale and not has_warned
    expect screen.contains(out_of_date) == has_warned
    expect desk.has_quit() == (action is :quit and not has_warned)
    if desk.has_quit() { return true }
  }

  false
}

test quits_after {
  [:save, :toggle_orchard, :quit]                  => false
  [:save, :toggle_orchard, :quit, :quit]           => true
  [:save, :toggle_orchard, :quit, :space, :quit]   => false
  [:save, :toggle_orchard, :quit, :save, :quit]    => true
  [:save, :set_limit, :quit]                       => false
  [:save, :set_limit, :fail_to_save, :quit]        => false
  [:save, :toggle_orchard, :toggle_orchard, :quit] => true
  [:toggle_orchard, :quit]                         => true
  [:fail_to_save, :toggle_orchard, :quit]          => true
}

type Actions = List<Action> where it.size <= 4

test "q never leaves an out-of-date sheet unwarned, or warns of one that's up to date" (
  earlier: Actions,
  later: Actions,
  between: Action,
) {
  expect quits_after(earlier + [:save] + later + [:quit, between, :quit, :quit])
}
