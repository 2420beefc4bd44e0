// Where the dispatcher is in the lesson, and what she can do there. Nothing here draws.
import unicode
import ./layout { Point }
import ./lesson { Lesson, Stage, Step }
import ./network {
  LaneId, Metres, Network, RoadId, is_limited, is_toggled, metres_range, parse_metres,
}
import ./plan { Plan }
import ./quitting { QuitGuard }
import ./sheet_file { SheetFile }
import ./street_map { Zoom }
import ./wording { metres }

pub type Question = search | limit

// An open dialog, and what has been typed in it so far.
pub data Dialog { question: Question, typed: Text = "" }

pub type App {
  // The state is copied at every key, so these two are shared to keep that cheap on a large map.
  pub readonly lesson: Frozen<Lesson>,
  pub readonly points: Frozen<List<Point>>,
  pub readonly stage: Stage = :roads,
  // A position in the stage's steps.
  pub readonly position: Size = 0,
  pub readonly zoom: Zoom = 0,
  // What the last key did. It's shown until the next one, or until another step is selected.
  pub readonly notice: Text = "",
  pub dialog: Dialog? = none,
  // What was last searched for.
  query: Text = "",
  quit_guard: QuitGuard = QuitGuard(),
}
  claim @position < @lesson.steps_of(@stage).size
  claim every method except [
    close_or_choose_road,
    toggle_road,
    submit_limit,
    change_limit,
    plan_again,
  ] { identical(@lesson, old @lesson) }
  // A notice is never left behind, to be read as if it were about another step.
  claim every method except [close_or_choose_road, submit_limit, change_limit, plan_again] {
    (@stage == old @stage and @position == old @position) or @notice.is_empty()
  }

pub fn App.new(take county: Network) -> App {
  claim result.lesson.plan.county == old county

  App { points: Frozen.of(layout.points(county)), lesson: Frozen.of(Lesson(county)) }
}

pub fn App.plan(self) -> read Plan { @lesson.plan }

pub fn App.steps(self) -> [Step] { @lesson.steps_of(@stage) }

pub fn App.step(self) -> read Step {
  claim never panics
  claim result == @lesson.steps_of(@stage)[@position]

  @steps()[@position]
}

// Every key comes here before it's handled, even one that's typed in a dialog or does nothing.
pub fn App.begin_key(edit self) {
  @notice = ""
  @quit_guard.count_key()
}

pub fn App.select(edit self, position: Size) {
  require position < @steps().size

  (@position, @notice) = (position, "")
}

pub fn App.open_stage(edit self, stage: Stage) { (@stage, @position, @notice) = (stage, 0, "") }

// Goes on to the next stage after a stage's last step. The roads are there to pick from and not to
// step through, so it skips those.
pub fn App.next_step(edit self) {
  if @stage != :roads and @position + 1 < @steps().size {
    @select(@position + 1)
  } else if Stage.all.get(Int(@stage) + 1) is some(next) {
    @open_stage(next)
  }
}

pub fn App.previous_step(edit self) {
  if @position > 0 {
    @select(@position - 1)
  } else if Stage.all.get(Int(@stage) - 1) is some(previous) {
    @open_stage(previous)
    if previous != :roads { @position = @steps().size - 1 }
  }
}

// A blank search repeats the last one.
pub fn App.submit_search(edit self, answer: Str) {
  if not answer.is_blank() { @query = answer }
  @find_next()
}

// Goes to the stage's next step whose line has the query, starting over at the end.
pub fn App.find_next(edit self) {
  if @query.is_empty() {
    @notice = "Press / to search this list."
    return
  }

  wanted = search_key(@query)
  count = @steps().size
  for offset in 1..=count {
    position = (@position + offset) % count
    if search_key(@steps()[position].label(@plan())).contains(wanted) { return @select(position) }
  }

  @notice = "Nothing in this list has \"{@query}\"."
}

// Unicode's rules for case leave the Turkish ı alone, and make İ an i with a dot added. Here both
// become i, which may then join an accent that follows.
fn search_key(text: Str) -> Text {
  unicode.nfc(unicode.name_key(text).replace("ı", "i").replace("i\u{307}", "i"))
}

pub fn App.zoom_by(edit self, levels: Int) {
  if Zoom.of(@zoom + levels) is some(zoom) { @zoom = zoom }
}

pub fn App.save(edit self, sheet: SheetFile) {
  sheet.save(@plan()) catch e {
    @notice = "Not saved: {e.reason}"
    return
  }

  @quit_guard.record_save(@lesson.plan.county)
  @notice = "Saved the directions in {sheet.out.display()}"
}

// Returns whether to quit now.
pub fn App.ask_to_quit(edit self) -> Bool {
  if not @quit_guard.warns(@lesson.plan.county) { return true }

  @notice = "The saved directions are out of date. Press p to save, or q again to quit."
  false
}

// On the list of roads, this closes or reopens the selected one. Anywhere else it only goes to that
// list, so that the dispatcher sees which road she's closing.
pub fn App.close_or_choose_road(edit self) {
  claim if (old self).step() is :road(id) {
    is_toggled(old @lesson.plan.county, @lesson.plan.county, id)
  } else {
    identical(@lesson, old @lesson)
  }

  if @step() is :road(id) { return @toggle_road(id) }

  lane = @lane_in_view()
  @open_stage(:roads)
  @notice = "Choose a road with ↑ and ↓, and press c to close or reopen it."
  road = @plan().county.lanes[lane else return].road
  @position = @steps().find(:road(road)) else panic("every road is listed")
}

fn App.lane_in_view(self) -> LaneId? {
  match @step() {
    :stranded(left) => left.lane
    :trip(index) => @plan().trips[index].lanes[0]
    :splice(_, lanes) => lanes[0]
    :leg(index) => @plan().legs[index].lane
    :run_leg(number, index) => @plan().runs[number].legs[index].lane
    :overview(_) | :road(_) | :unbalanced(_) | :run(_) => none
  }
}

fn App.toggle_road(edit self, id: RoadId) {
  proved require @stage == :roads
  claim is_toggled(old @lesson.plan.county, @lesson.plan.county, id)

  var county = @plan().county
  county.toggle_road(id)
  change = if county.roads[id].is_closed { "Closed" } else { "Reopened" }
  @plan_again(county, change)
}

// An empty answer removes the limit, and a bad one leaves the plan as it was.
pub fn App.submit_limit(edit self, answer: Str) {
  claim if answer.is_empty() {
    is_limited(old @lesson.plan.county, @lesson.plan.county, none)
  } else if parse_metres(answer) is some(limit) {
    is_limited(old @lesson.plan.county, @lesson.plan.county, limit)
  } else {
    identical(@lesson, old @lesson) and @position == old @position
  }

  if answer.is_empty() {
    @change_limit(none)
  } else if parse_metres(answer) is some(limit) {
    @change_limit(limit)
  } else {
    @notice = "A limit has to be {metres_range}, in digits alone."
  }
}

fn App.change_limit(edit self, limit: Metres?) {
  claim is_limited(old @lesson.plan.county, @lesson.plan.county, limit)

  var county = @plan().county
  county.set_limit(limit)
  @plan_again(county, if limit is none { "No limit" } else { "Limit set" })
}

// Only the list of roads is the same for the new plan, so any other goes back to its overview.
fn App.plan_again(edit self, take county: Network, change: Str) {
  proved require county.roads.size == @lesson.plan.county.roads.size
  claim @lesson.plan.county == old county

  before = @lesson
  @lesson = Frozen.of(Lesson(county))
  if @stage != :roads { @position = 0 }
  @notice = "{change}. {difference(before, @lesson)}"
}

fn difference(before: Lesson, after: Lesson) -> Text {
  (was, now) = (before.plan.totals, after.plan.totals)
  "Repeated: {metres(was.repeated)} → {metres(now.repeated)}. "
    + "Lanes cut off: {before.item_count(:reach)} → {after.item_count(:reach)}."
}
