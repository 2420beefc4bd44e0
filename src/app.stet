// Where the dispatcher is in the lesson, and what she can do there. Nothing here draws.
import ./lesson { Lesson, Stage, Step }
import ./network { Network }
import ./plan { Plan }
import ./street_map { Zoom }

pub type App {
  // The state is copied at every key, so this is shared to keep that cheap on a large map.
  pub readonly lesson: Frozen<Lesson>,
  pub readonly stage: Stage = :roads,
  // A position in the stage's steps.
  pub readonly position: Size = 0,
  pub readonly zoom: Zoom = 0,
}

pub fn App.new(take county: Network) -> App { App { lesson: Frozen.of(Lesson(county)) } }

pub fn App.plan(self) -> read Plan { @lesson.plan }

pub fn App.steps(self) -> [Step] { @lesson.steps_of(@stage) }

pub fn App.step(self) -> read Step { @steps()[@position] }

pub fn App.select(edit self, position: Size) {
  require position < @steps().size

  @position = position
}

pub fn App.open_stage(edit self, stage: Stage) { (@stage, @position) = (stage, 0) }

// Goes on to the next stage after a stage's last step. The roads are there to pick from and not to
// step through, so it skips those.
pub fn App.next_step(edit self) {
  if @stage != :roads and @position + 1 < @steps().size {
    @position += 1
  } else if Stage.all.get(Int(@stage) + 1) is some(next) {
    @open_stage(next)
  }
}

pub fn App.previous_step(edit self) {
  if @position > 0 {
    @position -= 1
  } else if Stage.all.get(Int(@stage) - 1) is some(previous) {
    @open_stage(previous)
    if previous != :roads { @position = @steps().size - 1 }
  }
}

pub fn App.zoom_by(edit self, levels: Int) {
  if Zoom.of(@zoom + levels) is some(zoom) { @zoom = zoom }
}
