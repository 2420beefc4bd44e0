import io
import system { FakeDisk }
import ./desk { Desk, out_of_date }
import ./directions
import ./samples { alder_falls }

with Fs, Disk, FileInfo, FileControl = FakeDisk.new()

table Action       | keys: Str {
  save             | "p"
  fail_to_save     | "p"
  toggle_orchard   | "1/orchard ln\rc"
  toggle_ridge     | "1/ridge rd\rc"
  set_limit        | "l5750\r"
  remove_limit     | "l\r"
  type_q_in_dialog | "lq\r"
  space            | " "
  arrow            | "\x1b[B"
  unused_key       | "z"
  quit             | "q"
}

// Expects q to warn, once, just if the file isn't what p would save now. Returns whether it quit.
fn quits_after(actions: [Action]) -> Bool {
  io.remove("sheet")
  var desk = Desk(alder_falls()), has_warned = false
  for action in actions {
    out: Path = if action is :fail_to_save { "lost/sheet" } else { "sheet" }
    screen = desk.press(action.keys, out)
    is_stale = io.exists("sheet") and io.read_text("sheet") != directions.sheet(desk.app.plan())
    has_warned = action is :quit and is_stale and not has_warned
    expect screen.contains(out_of_date) == has_warned
    expect desk.has_quit() == (action is :quit and not has_warned)
    if desk.has_quit() { return true }
  }

  false
}

test quits_after {
  [:save, :toggle_orchard, :quit]                  => false
  [:save, :toggle_orchard, :quit, :quit]           => true
  [:save, :toggle_orchard, :quit, :space, :quit]   => false
  [:save, :toggle_orchard, :quit, :save, :quit]    => true
  [:save, :set_limit, :quit]                       => false
  [:save, :set_limit, :fail_to_save, :quit]        => false
  [:save, :toggle_orchard, :toggle_orchard, :quit] => true
  [:toggle_orchard, :quit]                         => true
  [:fail_to_save, :toggle_orchard, :quit]          => true
}

type Actions = List<Action> where it.size <= 4

test "q never leaves an out-of-date sheet unwarned, or warns of one that's up to date" (
  earlier: Actions,
  later: Actions,
  between: Action,
) {
  expect quits_after(earlier + [:save] + later + [:quit, between, :quit, :quit])
}
