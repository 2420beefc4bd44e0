// What the screen shows, and what each key does.
import extra/term_ui as ui
import extra/tui { Run, Style }
import ./app { App, Dialog, Question }
import ./lesson { Stage, Step }
import ./plan { Plan }
import ./narration
import ./pen
import ./reach { LeftOut }
import ./scene { Scene }
import ./sheet_file { SheetFile }
import ./street_map
import ./wording

const stage_titles = Stage.all.map(stage => "{Int(stage) + 1} {stage.title}")

// The library's own line of help leaves out the arrows, which the tabs and the list handle.
const key_help = [
  ("space", "next"),
  ("b", "back"),
  ("←→", "stage"),
  ("↑↓", "step"),
  ("c", "close"),
  ("l", "limit"),
  ("p", "print"),  // It saves a file for the dispatcher to print.
  ("/", "find"),
  ("+-", "zoom"),
  ("q", "quit"),
]

// This runs again after every key, so the state only changes inside a handler.
pub fn show(edit app: App, sheet: SheetFile) {
  ui.intercept_keys(_ => {
    app.begin_key()
    false  // The key goes on to the widgets.
  })

  stage_tabs(edit app)
  ui.with_size((columns, rows) => {
    ui.row(height: :fill, () => {
      map_panel(app)
      step_list(edit app)
    })

    why_panel(app, columns, max_height: rows * 2 / 5)
  })

  ui.text(totals_line(app.plan()), style: Style { bold: true })
  status_line(app)
  handle_keys(edit app, sheet)
  question_dialog(edit app)
}

fn stage_tabs(edit app: App) {
  var tab: Size = Int(app.stage)
  ui.tabs("stages", stage_titles.map(title => title[..]), edit tab, takes_focus: false)
  if tab != Int(app.stage) { app.open_stage(Stage.all[tab]) }
}

fn map_panel(app: App) {
  title = if app.zoom == 0 { Text("Map") } else { "Map ×{1 << app.zoom}" }
  ui.panel(title, width: :weighted(3), () => {
    ui.canvas((edit frame) => {
      shown = Scene(app.plan(), app.step())
      county = app.plan().county
      frame = street_map.draw(county, app.points.value, shown, app.zoom, frame.columns, frame.rows)
    })

    ui.styled_text(legend(app.stage), wraps: false)
  })
}

fn legend(stage: Stage) -> List<Run> {
  var runs = List<Run>()
  for (ink, meaning) in scene.legend(stage) {
    look = pen.look(ink)
    runs.push(Run { text: " {look.across}{look.across}", style: look.style })
    runs.push(Run { text: " {meaning} ", style: Style { dim: true } })
  }

  runs
}

fn step_list(edit app: App) {
  ui.panel(app.stage.heading, width: :weighted(2), () => {
    position = ui.list("steps", app.steps().size, app.position, index => {
      step = app.steps()[index]
      (line, style) = (step.label(app.plan()), step_style(app.plan(), step))

      // These end in lengths that a narrow list would cut off, so they wrap.
      if step is :run(_) | :stranded(LeftOut { obstacle: :too_far(_), .. }) {
        ui.text(line, style: style)
      } else {
        ui.label(line, style: style)
      }
    })

    if position != app.position { app.select(position) }
  })
}

fn step_style(made: Plan, step: Step) -> Style {
  match step {
    :road(id) if made.county.roads[id].is_closed => pen.look(:closed).style
    :leg(index) if made.legs[index].is_repeat => pen.look(:repeated).style
    :run(_) => Style { bold: true }
    :run_leg(number, index) if made.runs[number].legs[index].is_repeat => pen.look(:repeated).style
    else => Style {}
  }
}

// Most explanations fit in this height, so the map seldom changes size between steps.
const min_why_height = 6

fn why_panel(app: App, columns: Size, max_height: Size) {
  text = narration.explain(app.lesson, app.step())

  // The border takes two rows, and with the padding, four columns.
  needed = tui.wrap([Run { text }], max(columns - 4, 0)).size + 2
  height = max(min(needed, max_height), min_why_height)
  ui.panel("Why", height: :fixed(height), padding: (1, 0), () => ui.text(text))
}

fn totals_line(made: Plan) -> Text {
  totals = wording.totals(made.totals)
  limit = made.county.limit else return totals
  "{totals} in {wording.runs_and_limit(made.runs, limit)}"
}

fn status_line(app: App) {
  if not app.notice.is_empty() {
    return ui.text(app.notice, style: Style { color: :yellow, bold: true })
  }

  var runs = List<Run>()
  for (key, action) in key_help {
    runs.push(Run { text: key, style: Style { bold: true } })
    runs.push(Run { text: " {action} ", style: Style { dim: true } })
  }

  tui.trim_row_end(edit runs)
  ui.styled_text(runs, wraps: false)
}

fn handle_keys(edit app: App, sheet: SheetFile) {
  if ui.is_pressed(:char(' ')) { app.next_step() }
  if ui.is_pressed(:char('b')) { app.previous_step() }
  for index, digit in "1234567".char_list() {
    if ui.is_pressed(:char(digit)) { app.open_stage(Stage.all[index]) }
  }

  if ui.is_pressed(:char('c')) { app.close_or_choose_road() }
  if ui.is_pressed(:char('l')) { app.dialog = Dialog { question: :limit } }
  if ui.is_pressed(:char('p')) { app.save(sheet) }
  if ui.is_pressed(:char('/')) { app.dialog = Dialog { question: :search } }
  if ui.is_pressed(:char('n')) { app.find_next() }
  if ui.is_pressed(:char('+')) or ui.is_pressed(:char('=')) { app.zoom_by(1) }
  if ui.is_pressed(:char('-')) { app.zoom_by(-1) }
  if ui.is_pressed(:char('q')) and app.ask_to_quit() { ui.quit() }
}

fn title_and_hint(question: Question) -> (Str, Str) {
  match question {
    :search => ("Find in this list", "Enter finds it, and then n finds the next")
    :limit =>
      ("The most metres that one run may drive", "Enter plans again. Leave it empty for no limit")
  }
}

fn question_dialog(edit app: App) {
  question = app.dialog?.question else return
  (title, hint) = title_and_hint(question)
  ui.dialog(question.name, title, () => {
    if edit app.dialog is some(dialog) and ui.text_input("answer", edit dialog.typed) {
      submit(edit app, question, Text(dialog.typed.trim()))
    }

    ui.label(hint, style: Style { dim: true })
    if ui.is_pressed(:escape) { app.dialog = none }
  })
}

fn submit(edit app: App, question: Question, answer: Str) {
  app.dialog = none
  match question {
    :search => app.submit_search(answer)
    :limit => app.submit_limit(answer)
  }
}
