// plow-route [MAP]
//
// Loads a map, and steps through the making of its plow route on the terminal.
import cli
import io
import screen_io { ScreenIo }
import system
import terminal
import extra/term_ui as ui
import ./app { App }
import ./directions
import ./map_file
import ./network { Metres, Network }
import ./plan { Plan }
import ./sheet_file { SheetFile }
import ./view

// Shows how a snowplow's route is built. With no MAP, it shows a sample town.
data Options {
  map: cli.File?,
  limit: Metres?,  // the most metres that one run may drive, in place of the map's limit
  out: cli.File?,  // where the p key saves the directions, in place of plow-directions.txt
  print: Bool,     // write the directions to standard output, and don't open the screen
} where not (print and out is not none), "--out is for the p key, and can't go with --print"

Options is cli.Cli { map as "MAP", limit as "--limit METRES", out as "-o --out" }

// A road is only closed or reopened when the dispatcher asks for that.
claim never uses Network.toggle_road except [App.close_or_choose_road]

// How long the program has to finish after a signal such as SIGTERM.
const time_to_stop = 5s

// Takes over the terminal, runs the view until it ends, and then puts the terminal back.
fn run_on_screen(edit app: App, sheet: SheetFile) -> ui.Ending {
  (ending, received) = terminal.full_screen(time_to_stop, screen => with ScreenIo = screen.io() {
    ui.run(edit app, (edit draft, edit provider) => with ui.View = edit provider {
      view.show(edit draft, sheet)
    })
  })

  // If a signal stopped the program, it exits by that signal once main has returned.
  if received is some(signal) { Signals.exit_with_signal(signal) }
  ending
}

fn load(map: cli.File?) -> Network {
  file = map else return map_file.parse(map_file.sample)
  map_file.parse(map_file.decode(io.read(file.path())))
}

fn describe(mistake: map_file.Mistake) -> LogLine {
  message = system.unquoted_line(mistake.message)
  if mistake.line is some(line) { "line {line} of the map: {message}" } else { message }
}

fn main() -> u8 {
  options = cli.read<Options>("plow-route") catch e { return cli.report(e) }
  var county = load(options.map) catch e {
    return match e {
      io.Error(error) => io.report(1, "plow-route: {error}")
      map_file.Mistake(mistake) => io.report(1, "plow-route: {describe(mistake)}")
    }
  }

  if options.limit is some(limit) { county.set_limit(limit) }

  if options.print {
    Console.print(directions.sheet(Plan(county)).trim_end())
    return 0
  }

  var app = App(county)
  sheet = SheetFile {
    out: options.out?.path() else "plow-directions.txt",
    map: options.map?.path(),
  }

  ending = run_on_screen(edit app, sheet) catch e {
    return io.report(1, "plow-route: can't use the terminal: {e}")
  }

  match ending {
    :quit => 0
    :interrupted => 130  // as a shell reports Ctrl-C
  }
}
