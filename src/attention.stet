// When a key is refused, because there was no time to read what it would act on.
import ./sight { Sight }

// A key that's pressed this soon after the screen changed was meant for what it showed before.
const time_to_notice = 1s

// Some things only have to be drawn.
const time_to_glance = 1ms

// Everything that makes a key wait.
pub type News =
  // Another jump or another price is selected, or a larger window has made room for it.
  | jump_came_into_view
  // Reading the files has changed the list of jumps.
  | jumps_changed
  // A window that was too small for the figures has been resized.
  | figures_came_into_view
  // The prices or the decisions have changed, with the box for closing shut.
  | files_changed
  // Saving a verdict has brought in another screen's.
  | another_screen_decided
  | box_opened
  // A change has closed the box, and the status line says so.
  | change_announced

pub type Attention {
  jump: Sight = Sight(time_to_notice),
  figures: Sight = Sight(time_to_notice),
  box: Sight = Sight(time_to_glance),
  announcement: Sight = Sight(time_to_glance),
}

pub fn Attention.new() -> Attention { Attention {} }

// Whether `a` and `x` count.
pub fn Attention.allows_verdict(self) -> Bool { @jump.is_noticed() }

// Whether `y` counts.
pub fn Attention.allows_closing(self) -> Bool { @box.is_noticed() and @announcement.is_noticed() }

pub fn Attention.note(edit self, news: News) {
  match news {
    :jump_came_into_view | :jumps_changed => @jump.restart()
    :figures_came_into_view | :files_changed => @figures.restart()
    :another_screen_decided => {
      @jump.restart()
      @figures.restart()
    }
    // If the figures have been read, `y` may follow `c` at once.
    :box_opened => if not @figures.is_noticed() { @box.restart() }
    // Once that's drawn, the next `c` is an answer to it, so the figures' second doesn't restart.
    :change_announced => @announcement.restart()
  }
}

// The view has to call this each time that it runs.
pub fn Attention.keep_time(edit self, shows_figures: Bool, shows_jump: Bool) {
  @jump.keep_time("jump", shows_jump)
  @figures.keep_time("figures", shows_figures)
  @box.keep_time("box", shows_figures)
  @announcement.keep_time("announcement", shows_figures)
}
