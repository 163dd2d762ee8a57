// The page's state: the dance, the clock that drives it, and who is holding the button.
import ./rules/dance { Dance }
import ./rules/teacher

// A longer gap than this between frames is a stall, and the dance waits it out.
const longest_gap = 1000

pub type Mode = watching | playing
pub type Holder = key | pointer(id: Int)

pub var mode = Mode.watching
pub var dance = Dance()

// Only the key or the finger that pressed the button can let it go.
var holder: Holder? = none

// The page's time when the dance's clock read 0. Every `now` here is on the page's clock.
var started_at = 0.0

pub fn start(now: F64) {
  @dance = Dance()
  @mode = :playing
  @holder = none
  @started_at = now
}

// Each press and release catches up first, so that its timing doesn't depend on the frame rate.
pub fn catch_up(now: F64) {
  gap = (now - @started_at).round().to_int_clamped() - @dance.time
  if gap > longest_gap {
    @started_at = now - F64(@dance.time)
    return
  }

  match @mode {
    :playing => @dance.advance(gap)
    :watching => if @dance.is_over() {
      restart_lesson(now)
    } else {
      teacher.perform(edit @dance, gap)
    }
  }
}

fn restart_lesson(now: F64) {
  @dance = Dance()
  @started_at = now
}

pub fn press(by: Holder, now: F64) {
  if @holder is not none { return }
  if @mode == :watching { return start(now) }
  catch_up(now)
  @holder = by
  @dance.press()
}

pub fn release(by: Holder, now: F64) {
  if @holder != by { return }
  catch_up(now)
  @holder = none
  @dance.release()
}
