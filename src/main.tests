// These tests run the real main on a simulated machine.
import random
import extra/tui
import server/scenarios {
  CommandResult, HostProcess, becomes_true, run_command, start_command, read_file, write_file,
}
import ./desk { click_on_third_line, out_of_date }
import ./samples { dead_ends_text }

const village = """
  # Two streets
  junction, Yard, 0, 0
  junction, Mill, 90, 20
  depot, Yard
  road, Main St, Yard, Mill, 100
  lane, Back Ln, Yard, Mill, 150
  """

fn with_maps(scene: fn()) {
  files: List<(Str, Text)> = [
    ("village", village),
    ("typo", "junction, Yard\ndepot, Yad"),
    ("empty", ""),
    ("dead-ends", dead_ends_text() + "limit, 599"),
    ("zero", dead_ends_text() + "limit, 0"),
    ("km", dead_ends_text() + "limit, 5 km"),
    ("twice", dead_ends_text() + "limit, 599\nlimit, 599"),
  ]
  scenarios.run(main, autostart: false, files: files.map(x => (x.0, x.1.bytes)), scene)
}

fn screen(program: HostProcess) -> Text {
  var pane = tui.Pane.new(80, 24, 0)
  _ = pane.push(program.terminal_output().bytes)
  pane.frame(0).text()
}

// Types the keys, and waits for the screen to show the text.
fn press(program: HostProcess, keys: Str, expected: Str) {
  program.type_text(keys)
  expect becomes_true(1s, () => screen(program).contains(expected))
}

test "it shows the map that's named, until q" with scenarios {
  with_maps(() => {
    program = start_command("village", has_terminal: true)
    press(program, "6", "350 m plowed + 100 m repeated = 450 m")
    program.type_text("q")
    expect program.wait_for_exit(1s) == 0
  })
}

test "it shows the sample if none is named, and Ctrl-C isn't a success" with scenarios {
  with_maps(() => {
    program = start_command("", has_terminal: true)
    press(program, " ", "Highway Ramp: no way back")
    program.type_text("\x03")
    expect program.wait_for_exit(1s) == 130
  })
}

test "the terminal is put back after SIGTERM" with scenarios {
  with_maps(() => {
    program = start_command("", has_terminal: true)
    press(program, "", "Overview")
    program.signal(:term)
    expect program.wait_for_exit(10s) == 143 and program.terminal_output().contains("\x1b[?1049l")
  })
}

test "--print needs no terminal" with scenarios {
  with_maps(() => {
    expect run_command("village --print") == CommandResult {
      stdout: """
        Plow route from Yard
        350 m plowed + 100 m repeated = 450 m

        Step    Plowed  Repeated    So far  Direction
           1     100 m               100 m  Leave Yard on Main St to Mill
           2     100 m               200 m  Turn around on Main St to Yard
           3     150 m               350 m  Turn around onto Back Ln to Mill
           4               100 m     450 m  Turn around onto Main St to Yard [REPEAT]
                 350 m     100 m     450 m  Stop at Yard

        """,
    }
  })
}

test "p saves the directions for the roads that are closed now" with scenarios {
  with_maps(() => {
    program = start_command("village", has_terminal: true)
    press(program, "p", "Saved the directions in plow-directions.txt")
    expect read_file("plow-directions.txt") == run_command("village --print").stdout

    press(program, "\x1b[Bc", "Closed.")
    press(program, "p", "Saved")
    sheet = read_file("plow-directions.txt") else ""
    expect sheet.contains("200 m plowed + 0 m repeated = 200 m")
    expect sheet.ends_with("Stop at Yard\n\nClosed roads\n  Back Ln between Yard and Mill\n")
  })
}

test "p saves in the file that --out names, but never over the map" with scenarios {
  with_maps(() => {
    press(start_command("village --out sheet", has_terminal: true), "p", "Saved")
    expect read_file("sheet") == run_command("village --print").stdout

    press(start_command("village --out ./village", has_terminal: true), "p", "Not saved")
    expect read_file("village") == village
    expect run_command("village --print --out sheet").exit_code == 2
  })
}

test "a save that fails is reported, and the program carries on" with scenarios {
  with_maps(() => {
    program = start_command("village --out lost/sheet", has_terminal: true)
    press(program, "p", "Not saved")
    press(program, "6", "Directions")
  })
}

test "q warns that the saved sheet drives a closed road, and a second q quits" with scenarios {
  with_maps(() => {
    program = start_command("", has_terminal: true)
    press(program, "p", "Saved")
    press(program, "/orchard ln\rc", "Closed.")
    press(program, "q", out_of_date)
    program.type_text("q")
    expect program.wait_for_exit(1s) == 0
    expect read_file("plow-directions.txt") == run_command("--print").stdout
  })
}

test "q warns once the limit is removed, and not once it's back as it was saved" with scenarios {
  with_maps(() => {
    program = start_command("--limit 5750", has_terminal: true)
    press(program, "p", "Saved")
    press(program, "l\r", "No limit. Repeated: 6,750 m → 3,800 m. Lanes cut off: 2 → 2.")
    press(program, "q", out_of_date)
    press(program, "l5750\r", "Limit set.")
    program.type_text("q")
    expect program.wait_for_exit(1s) == 0
  })
}

test "a click clears the warning at q, but isn't a key, so the next q quits" with scenarios {
  with_maps(() => {
    program = start_command("", has_terminal: true)
    press(program, "p/orchard ln\rcq", out_of_date)
    press(program, click_on_third_line, "q quit")
    program.type_text("q")
    expect program.wait_for_exit(1s) == 0
    expect read_file("plow-directions.txt") == run_command("--print").stdout
  })
}

test "Ctrl-C ends the program at once, even if the saved sheet is out of date" with scenarios {
  with_maps(() => {
    program = start_command("", has_terminal: true)
    press(program, "p/orchard ln\rc", "Closed.")
    program.type_text("\x03")
    expect program.wait_for_exit(1s) == 130
    expect read_file("plow-directions.txt") == run_command("--print").stdout
  })
}

fn failure(message: Str) -> CommandResult {
  CommandResult { exit_code: 1, stderr: "plow-route: {message}\n" }
}

test "it says why it can't start" with scenarios {
  with_maps(() => {
    expect run_command("typo") == failure("line 2 of the map: there's no junction called Yad")
    expect run_command("empty") == failure("the map has no line `depot, JUNCTION`")
    expect run_command("lost") == failure("\"lost\": no such file or folder")
    no_terminal = run_command("village")
    expect no_terminal.exit_code == 1 and no_terminal.stderr.contains("can't use the terminal")
  })
}

test "a map's names have to match exactly, unlike a search" with scenarios {
  with_maps(() => {
    for (name, typed) in [("İzmir", "izmir"), ("Yard", "yard")] {
      write_file("lower", "junction, {name}\ndepot, {typed}\n")
      expect run_command("lower")
        == failure("line 2 of the map: there's no junction called {typed}")
    }
  })
}

test "a map that isn't UTF-8 is refused with the line of its first bad byte" with scenarios {
  cafe = "junction, Yard\njunction, Café\ndepot, Yard\nroad, Main St, Yard, Café, 500\n"
  with_maps(() => {
    for ending in ["\n", "\r\n", "\r"] {
      write_file("cafe", cafe.replace("\n", ending).bytes.replace("é", [0xe9]))
      expect run_command("cafe --print") == failure("line 2 of the map: it isn't UTF-8 text")
    }

    for mark in ["", "\u{feff}"] {
      write_file("cafe", mark + cafe)
      expect run_command("cafe --print").stdout.contains("1,000 m plowed + 0 m repeated = 1,000 m")
    }
  })
}

test "a bad byte's line is named wherever it is, and however the lines end" (seed: u32)
    with scenarios {
  // A letter of Windows-1252, a stray byte, a character that's cut off, a surrogate and UTF-16's
  // mark.
  bad: List<List<u8>> = [[0xe9], [0x80], [0xe2, 0x82], [0xed, 0xa0, 0x80], [0xff, 0xfe]]
  starts = ["junction, Café", "# A note \u{fffd}", " ", ",,"]
  endings = ["\n", "\r\n", "\r", "\r\r\n"]
  var rng = random.new(seed), map: Text = ["", "\u{feff}"][rng.below(2)]
  line = 1 + rng.below(5)
  for _ in 1..line { map.add("{starts[rng.below(4)]},{endings[rng.below(4)]}") }
  if rng.below(2) == 0 { map.add(starts[rng.below(4)]) }

  var bytes = concat([map, bad[rng.below(5)]])
  if rng.below(2) == 0 { bytes += concat([endings[rng.below(4)], bad[rng.below(5)]]) }
  with_maps(() => {
    write_file("bad", bytes)
    expect run_command("bad") == failure("line {line} of the map: it isn't UTF-8 text")
  })
}

test "--limit overrides the map's limit" with scenarios {
  with_maps(() => {
    expect run_command("dead-ends --print").stdout.contains("\n0 runs, limit 599 m\n")
    single_run = "\n5,000 m plowed + 0 m repeated = 5,000 m\n1 run, limit 5,000 m\n"
    expect run_command("--limit 5000 dead-ends --print").stdout.contains(single_run)
    expect run_command("--limit 16550 --print").stdout.contains("\n1 run, limit 16,550 m\n")
  })
}

test "a bad limit is refused, in a map or as an option" with scenarios {
  with_maps(() => {
    range = "a limit has to be whole metres, from 1 to 2,147,483,647"
    for command in ["zero", "km", "zero --limit 5000"] {
      expect run_command(command) == failure("line 11 of the map: {range}")
    }

    expect run_command("twice") == failure("line 12 of the map: there's already a limit")
    for limit in ["0", "far", "2147483648"] {
      refused = run_command("dead-ends --print --limit {limit}")
      expect refused.exit_code == 2 and refused.stderr.contains("--limit")
    }
  })
}
