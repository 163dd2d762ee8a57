// The page's state: the dance, the clock that drives it, and who is holding the button.
import ./rules/dance { Dance, recovery_time }
import ./rules/teacher

// A longer gap than this between frames is a stall, and the dance waits it out.
const longest_gap = 1000

// The result is up for this long before Space starts again, so that a stray tap can't dismiss it.
const reading_time = 1500

pub type Mode = watching | playing | paused
pub type Holder = key | pointer(id: Int)

pub var mode = Mode.watching
pub var dance = Dance()

pub live is_over = @mode != :watching and @dance.is_over()
pub live can_pause = @mode == :playing and not @dance.contest.is_over()

// Only the key or the finger that pressed the button can let it go.
var holder: Holder? = none

// The page's time when the dance's clock read 0. Every `now` here is on the page's clock.
pub var started_at = 0.0

pub fn start(now: F64) {
  @dance = Dance()
  @mode = :playing
  @holder = none
  @started_at = now
}

// Each press and release catches up first, so that its timing doesn't depend on the frame rate.
pub fn catch_up(now: F64) {
  gap = (now - @started_at).round().to_int_clamped() - @dance.time
  if gap > longest_gap {
    @started_at = now - F64(@dance.time)
    return
  }

  match @mode {
    :paused => return
    :playing => @dance.advance(gap)
    :watching => if @dance.is_over() {
      restart_lesson(now)
    } else {
      teacher.perform(edit @dance, gap)
    }
  }
}

fn restart_lesson(now: F64) {
  @dance = Dance()
  @started_at = now
}

pub fn press(by: Holder, now: F64) {
  if @holder is not none { return }
  catch_up(now)
  match @mode {
    :watching => start(now)
    :playing if @is_over => if by == :key and has_had_time_to_read() { start(now) }
    :playing => {
      @holder = by
      @dance.press()
    }
    // This press only takes up a tuck that the pause broke into, and starts nothing new.
    :paused => {
      @holder = by
      unpause(now)
    }
  }
}

fn has_had_time_to_read() -> Bool {
  @dance.last_landing is some(landing) and @dance.time - landing >= recovery_time + reading_time
}

pub fn release(by: Holder, now: F64) {
  if @holder != by { return }
  catch_up(now)
  @holder = none
  @dance.release()
}

// The browser has taken a touch for a gesture of its own, which isn't a wish to jump.
pub fn cancel(by: Holder) {
  if @holder != by { return }
  @holder = none
  @dance.relax()
}

// The release may never be heard, so the button is given up here. Only a leap keeps its tuck.
pub fn pause() {
  @holder = none
  if not @can_pause { return }
  @mode = :paused
  if @dance.phase is not :leaping(_) { @dance.relax() }
}

pub fn toggle_pause(now: F64) {
  if @mode != :paused { return pause() }
  @dance.relax()
  unpause(now)
}

fn unpause(now: F64) {
  @mode = :playing
  @started_at = now - F64(@dance.time)
}

task pause_when_left {
  loop {
    await Window.wait_for(["blur"])
    pause()
  }
}

task pause_when_hidden {
  loop {
    await Window.wait_for(["visibilitychange"])
    if not Window.is_visible() { pause() }
  }
}
