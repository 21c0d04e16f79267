// Whether there was time to read a part of the screen before a key was pressed.
//
// The clock can't say. A change is drawn some time after it's made, and a key waits while the files
// are read. So this goes by the view's timers, which only fire once the screen has been drawn.
import extra/term_ui as ui

// A timer can overtake the keys that are waiting. They've all been handled once the program has had
// nothing to do for this long, so it pauses before it reads the files.
pub const pause = 10ms

// The shortest timer that waits for the screen to be drawn. One of 0s would fire before that.
const time_until_drawn = 1us

// While it's `catching_up`, the time is over, but a key that was pressed within it may be waiting.
type Stage = undrawn | drawn | catching_up | noticed

pub type Sight {
  time_to_notice: Duration,
  stage: Stage = :undrawn,
  // Each restart needs timers of its own.
  restarts: Size = 0,
}

pub fn Sight.new(time_to_notice: Duration) -> Sight { Sight { time_to_notice } }

// Whether any key that's handled now was pressed after there had been time to read it.
pub fn Sight.is_noticed(self) -> Bool { @stage is :noticed }

// Call this when there's something new to read.
pub fn Sight.restart(edit self) {
  claim not @is_noticed()

  (@stage, @restarts) = (:undrawn, @restarts + 1)
}

// The view has to call this each time that it runs. If it's hidden before its time is up, that
// starts again once it's back in view.
pub fn Sight.keep_time(edit self, name: Str, is_in_view: Bool) {
  claim is_in_view or @is_noticed() == (old self).is_noticed()

  if not is_in_view {
    if @stage is :drawn | :catching_up { @restart() }
    return
  }

  (time, next): (Duration, Stage) = match @stage {
    :undrawn => (time_until_drawn, :drawn)
    :drawn => (@time_to_notice, :catching_up)
    :catching_up => (pause, :noticed)
    :noticed => return
  }

  if ui.after("{name} {@restarts} {@stage.name}", time) { @stage = next }
}
