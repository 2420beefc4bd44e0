// What the screen shows, and what each key does.
import extra/term_ui as ui
import extra/tui { Run, Style }
import ./app { App }
import ./lesson { Stage }
import ./narration
import ./pen
import ./scene { Scene }
import ./street_map
import ./wording

const stage_titles = Stage.all.map(stage => "{Int(stage) + 1} {stage.title}")

// This runs again after every key, so the state only changes inside a handler.
pub fn show(edit app: App) {
  stage_tabs(edit app)
  ui.row(height: :fill, () => {
    map_panel(app)
    step_list(edit app)
  })

  ui.panel("Why", height: :fixed(6), padding: (1, 0), () => {
    ui.text(narration.explain(app.lesson, app.step()))
  })

  ui.label(" {wording.totals(app.plan().lengths)}", style: Style { bold: true })
  ui.key_help()
  handle_keys(edit app)
}

fn stage_tabs(edit app: App) {
  var tab: Size = Int(app.stage)
  ui.tabs("stages", stage_titles.map(title => title[..]), edit tab, takes_focus: false)
  if tab != Int(app.stage) { app.open_stage(Stage.all[tab]) }
}

fn map_panel(app: App) {
  title = if app.zoom == 0 { Text("Map") } else { "Map ×{1 << app.zoom}" }
  ui.panel(title, width: :weighted(3), () => {
    ui.canvas((edit frame) => {
      shown = Scene(app.plan(), app.step())
      frame = street_map.draw(app.plan().county, shown, app.zoom, frame.columns, frame.rows)
    })

    ui.styled_text(legend(app.stage), wraps: false)
  })
}

fn legend(stage: Stage) -> List<Run> {
  var runs = List<Run>()
  for (ink, meaning) in scene.legend(stage) {
    look = pen.look(ink)
    runs.push(Run { text: " {look.across}{look.across}", style: look.style })
    runs.push(Run { text: " {meaning} ", style: Style { dim: true } })
  }

  runs
}

fn step_list(edit app: App) {
  ui.panel(app.stage.heading, width: :weighted(2), () => {
    position = ui.list("steps", app.steps().size, app.position, index => {
      ui.label(app.steps()[index].label(app.plan()))
    })

    if position != app.position { app.select(position) }
  })
}

fn handle_keys(edit app: App) {
  if ui.is_pressed(:char(' '), help: "next") { app.next_step() }
  if ui.is_pressed(:char('b'), help: "back") { app.previous_step() }
  for index, digit in "123456".char_list() {
    if ui.is_pressed(:char(digit)) { app.open_stage(Stage.all[index]) }
  }

  if ui.is_pressed(:char('+'), help: "zoom") or ui.is_pressed(:char('=')) { app.zoom_by(1) }
  if ui.is_pressed(:char('-'), help: "out") { app.zoom_by(-1) }
  if ui.is_pressed(:char('q'), help: "quit") { ui.quit() }
}
