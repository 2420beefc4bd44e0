// After closings and new limits, the screen and the saved sheet agree with each other and the map.
import io
import system { FakeDisk }
import ./desk { Desk, down, end, large_screen, listed }
import ./driver
import ./map_file
import ./network { LaneId, Network, RoadId }
import ./samples { GeneratedLimit, GeneratedMap }
import ./slow_model

with Fs, Disk, FileInfo, FileControl = FakeDisk.new()

test "the screen lists each lane of a straight street, and p saves one row for them" {
  var desk = Desk(map_file.parse(samples.line_text), large_screen)
  expect listed(desk.press("6p")).size == 6
  expect io.read_text("sheet") == samples.line_sheet
  expect desk.press("{down}{down}").contains("Go straight on Main St to School, 300 m.")

  _ = desk.press("1{end}cp")
  expect io.read_text("sheet") == """
    Plow route from Yard
    1,400 m plowed + 0 m repeated = 1,400 m

    Step    Plowed  Repeated    So far  Direction
     1-2     700 m               700 m  Leave Yard on Main St to School
     3-4     700 m             1,400 m  Turn around on Main St to Yard
           1,400 m       0 m   1,400 m  Stop at Yard

    Closed roads
      Main St between School and Mill

    """
}

test "the picture cuts a long name short, and the sheet gives it in full" {
  county = map_file.parse("""
    junction, Yard, 0, 0
    junction, Consolidated High School, 0, 500
    junction, Mill, 900, 0
    depot, Yard
    road, Hill Rd, Yard, Consolidated High School, 500
    road, Main St, Yard, Mill, 900
    """)
  var desk = Desk(county)
  expect desk.press("").contains("Consolidated …")
  _ = desk.press("p")
  expect io.read_text("sheet").contains("Leave Yard on Hill Rd to Consolidated High School\n")
}

// The road that a line such as "× Street 1, a ↔ b" names.
fn road_named(county: Network, line: Str) -> RoadId {
  (street, some(ends)) = line.trim_prefix("× ").cut(',') else panic("a road's line has a comma")
  [from, _, to] = ends.words().list() else panic("a road's line has two ends")
  for id, lane in county.lanes {
    if (county.street(id), county.name(lane.from), county.name(lane.to)) == (street, from, to) {
      return lane.road
    }
  }

  panic("the map has no such road")
}

// The sheet's runs and steps, as the screen should list them: one lane at a time.
fn sheet_as_listed(county: Network, sheet: Str, driven: [LaneId]) -> List<Text> {
  tables: List<Text> = if county.limit is none { [Text(sheet)] } else { driver.run_sections(sheet) }
  var lines = List<Text>(), done = 0
  for text in tables {
    if county.limit is not none { lines.push(text.lines()[0]) }
    for step in 1..=(driver.table_rows(text).map(row => row.last).max() else 0) {
      id = driven[done]
      mark = if driven[..done].has(id) { "↻ " } else { "" }
      street = county.street(id) + driver.lane_number(county, id)
      lines.push("{step}. {mark}{street} to {county.name(county.lanes[id].to)}")
      done += 1
    }
  }

  lines
}

fn expect_shows_and_saves(edit desk: Desk, county: Network) {
  roads = listed(desk.press("1p"))
  expect roads.map(line => road_named(county, line)).sorted()
    == List.filled_by(county.roads.size, id => id)
  for line in roads {
    expect line.starts_with("×") == county.roads[road_named(county, line)].is_closed
  }

  var stranded = List<Text>()
  for id in 0..county.lanes.size {
    reason = slow_model.reason_left_out(county, id) else continue
    if reason != "closed" { stranded.push("{county.street(id)}: {reason}") }
  }

  expect listed(desk.press("2")) == stranded

  sheet = io.read_text("sheet")
  driven = driver.follow_sheet(county, sheet)
  screen = desk.press(if county.limit is none { "6" } else { "7" })
  expect screen.contains("\n{sheet.lines()[1]}")
  if county.limit is not none {
    expect screen.contains("{sheet.lines()[1]} in {sheet.lines()[2]}")
  }

  expect listed(screen) == sheet_as_listed(county, sheet, driven)
}

fn repeated_and_cut_off(county: Network) -> (Int, Int) {
  to_plow = slow_model.lanes_to_plow(county)
  open_count = county.lanes.count(lane => not county.roads[lane.road].is_closed)
  repeated = slow_model.shortest_tour(county) - to_plow.sum(id => county.lanes[id].length)
  (repeated, open_count - to_plow.size)
}

type Choices = List<u8> where it.size <= 5

test "after each closing or reopening, the screen and the sheet have the tour for the open roads" (
  map: GeneratedMap,
  choices: Choices,
) {
  var county = map_file.parse(map.text())
  var desk = Desk(county, large_screen)
  expect_shows_and_saves(edit desk, county)
  if county.roads.is_empty() { return }

  for choice in choices {
    position = choice % county.roads.size
    chosen = road_named(county, listed(desk.press("1{down.repeat(position + 1)}"))[position])
    (was_repeated, was_cut_off) = repeated_and_cut_off(county)
    county.toggle_road(chosen)
    (repeated, cut_off) = repeated_and_cut_off(county)
    expect desk.press("c").contains(
      "{if county.roads[chosen].is_closed { "Closed" } else { "Reopened" }}. "
        + "Repeated: {was_repeated} m → {repeated} m. Lanes cut off: {was_cut_off} → {cut_off}."
    )

    expect_shows_and_saves(edit desk, county)
  }
}

type Changes = List<(GeneratedLimit?, u8)> where it.size <= 2

test "limits and closings in turn leave each other alone, and the screen and the sheet agree" (
  map: GeneratedMap,
  changes: Changes,
) {
  var county = map_file.parse(map.text())
  var desk = Desk(county, large_screen)
  for (limit, choice) in changes {
    _ = desk.press("l{limit.map(metres => "{metres}") else ""}\r")
    county.set_limit(limit)
    expect_shows_and_saves(edit desk, county)
    if county.roads.is_empty() { continue }

    position = choice % county.roads.size
    chosen = road_named(county, listed(desk.press("1{down.repeat(position + 1)}c"))[position])
    county.toggle_road(chosen)
    expect_shows_and_saves(edit desk, county)
  }
}
