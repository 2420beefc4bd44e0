// Long names, numbers and messages still show on a small screen.
import system { FakeDisk }
import ./desk { Desk, down, end, listed, up }
import ./map_file
import ./narration
import ./network { Junction, Network }
import ./samples { GeneratedLimit, GeneratedMap, alder_falls, dead_ends }

with Fs, Disk, FileInfo, FileControl = FakeDisk.new()

// Leaves out what wrapping changes.
fn unwrapped(text: Str) -> Text { text.replace("│", "").words().list().join("") }

test "a small screen shows the runs' totals, each run's lengths and what a far lane needs" {
  var desk = Desk(dead_ends(3399))
  screen = desk.press("7")
  expect screen.contains("7 Runs") and screen.contains("░░ earlier") and screen.contains("■■ now")
  expect screen.contains("3,600 m plowed + 0 m repeated = 3,600 m in 2 runs, limit 3,399 m")
  expect listed(screen).join(" ").contains("of 2: 3,000 m plowed + 0 m repeated = 3,000 m 1. Main")
  expect listed(desk.press("2")).join(" ").count("West Rd: too far, needs 3,400 m") == 2
}

test "long names don't push a repeat's reason or its totals off a small screen" {
  town = map_file.sample
    .replace("Clinic", "North Road & Railroad Avenue South")
    .replace("Station", "Main Street & Railroad Avenue South")
  var desk = Desk(map_file.parse(town))
  expect desk.press("6/14.\r").contains("So far: 5,800 m plowed + 1,600 m repeated = 7,400 m")
}

test "long totals don't push the limit off a small screen" {
  county = samples.limited(samples.sketch("AB900000000 AB900000000 BA900000000"), 2_000_000_000)
  var desk = Desk(county)
  expect unwrapped(desk.press("")).contains(unwrapped("in 2 runs, limit 2,000,000,000 m"))
}

test "a long path doesn't hide why a save failed" {
  out: Path = "county/highway-department/dispatch/winter/northern-district/route-14.txt"
  expect Desk(alder_falls()).press("p", out).contains("folder")
}

type NameWords = Int where 0 <= it <= 6

test "each explanation shows in full up to its list of streets or stops, and each notice in full" (
  map: GeneratedMap,
  limit: GeneratedLimit,
  words: NameWords,
  extra_columns: u8,
  extra_rows: u8,
) {
  county = samples.generated(map)
  junctions = county.junctions.map(junction => {
    Junction { ..junction, name: junction.name + " Cross".repeat(words) }
  })

  var desk = Desk(
    Network(junctions, county.roads, county.lanes, county.depot),
    (80 + extra_columns % 20, 24 + extra_rows % 10),
  )

  for keys in [
    "1{end}",
    "2{end}",
    "3{end}",
    "4{end}",
    "5{end}",
    "6{end}",
    "/{"Nowhere ".repeat(2 * words)}\r",
    "l{limit}\r",
    "2{end}",
    "7",
    "{down}",
    "{end}",
    "{up}",
  ] {
    screen = unwrapped(desk.press(keys))
    told = narration.explain(desk.app.lesson, desk.app.step())
    before_list = match desk.app.step() {
      :trip(_) => told.cut_text("It repeats").0
      :splice(_, _) => told.cut_text("→").0
      else => told[..]
    }

    expect screen.contains(unwrapped(before_list)) and screen.contains(unwrapped(desk.app.notice))
  }
}
