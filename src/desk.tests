// Runs the view with no terminal, for the tests that press keys and read the screen.
import extra/term_ui as ui
import ./app { App }
import ./lesson { Stage }
import ./network { Network }
import ./sheet_file { SheetFile }
import ./samples { alder_falls }
import ./view

pub const up = "\x1b[A"
pub const down = "\x1b[B"
pub const right = "\x1b[C"
pub const left = "\x1b[D"
pub const end = "\x1b[F"

// On a small screen, this selects the third line after the overview.
pub const click_on_third_line = "\x1b[<0;55;6M\x1b[<0;55;6m"

pub const out_of_date = "The saved directions are out of date. Press p to save, or q again to quit."

// The smallest screen that the program is made for.
const small_screen = (80, 24)

// This has room for every line of a small map's lists.
pub const large_screen = (130, 100)

pub type Desk { pub readonly app: App, session: ui.Session }

pub fn Desk.new(take county: Network, size: (Int, Int) = small_screen) -> Desk {
  Desk { app: App(county), session: ui.Session.new(size) }
}

// Returns the screen after these keys. If one of them is p, it saves in `out`.
pub fn Desk.press(edit self, keys: Str, out: Path = "sheet") -> Text {
  @session.send_keys(keys)
  frame = @session.render((edit provider) => with ui.View = edit provider {
    view.show(edit @app, SheetFile { out, map: none })
  })

  frame.text()
}

pub fn Desk.has_quit(self) -> Bool { @session.has_quit() }

// The selected line of the list.
pub fn Desk.selection(self) -> Text { @app.step().label(@app.plan()) }

pub fn Desk.place(self) -> (Stage, Int) { (@app.stage, @app.position) }

// The lines in the panel on the right, after the overview.
pub fn listed(screen: Str) -> List<Text> {
  lines = screen.lines().filter_map(line => {
    cells = line.split_text("│").list()
    if cells.size < 5 { none } else { Text(cells[cells.size - 2].trim()) }
  })

  expect lines[0] == "Overview"
  lines[1..].filter(line => not line.is_empty())
}

// The stage and the position that these keys lead to in the sample town.
pub fn place_after(keys: Str) -> (Stage, Int) {
  var desk = Desk(alder_falls())
  _ = desk.press(keys)
  desk.place()
}
