import test_tabs { BrowserTab, open_tab, wait }

// The page kept this strip before there were marks. Its leaps are all steady and on the beat.
pub const seven_singles: [u8] = embed "golden/strip_before_marks.txt"

// Opens the page, and starts a dance. The test is then at its first beat. Every frame is really
// painted, so a small window and few frames keep the tests quick.
pub fn start_dance(frame_rate: Int = 10) -> BrowserTab {
  tab = open_tab("/")
  tab.resize(360, 520)
  tab.set_frame_rate(frame_rate)
  tab.press("space")
  tab
}

pub fn hold_space(tab: BrowserTab, time: Duration) {
  tab.key_down("space")
  wait(time)
  tab.key_up("space")
}

// The helpers below begin and end on a beat.
pub fn hop(tab: BrowserTab, count: Int) {
  for _ in 0..count {
    hold_space(tab, 150ms)
    wait(450ms)
  }
}

// Crouches for two beats, leaps, tucks for a while, and lands.
pub fn leap(tab: BrowserTab, tuck: Duration) {
  hold_space(tab, 1200ms)
  wait(200ms)
  hold_space(tab, tuck)
  wait(1600ms - tuck)
}

// The same, with each tuck's start and end in milliseconds after the takeoff.
pub fn leap_with(tab: BrowserTab, tucks: [(Int, Int)]) {
  hold_space(tab, 1200ms)
  var elapsed = 0
  for (from, to) in tucks {
    wait(Duration.from_ms(from - elapsed))
    hold_space(tab, Duration.from_ms(to - from))
    elapsed = to
  }

  wait(Duration.from_ms(1800 - elapsed))
}

pub fn recover() { wait(1800ms) }

// These are the lengths of tuck that add half a turn, from the first hat to the last.
const half_turns = [500ms, 450ms, 410ms, 380ms, 350ms, 330ms, 310ms]

pub fn win_hats(tab: BrowserTab, count: Int) {
  for round in 0..count {
    hop(tab, round + 2)
    leap(tab, half_turns[round])
    recover()
  }
}

// Wins a hat and falls three times, and stops as the result comes up.
pub fn lose_dance(tab: BrowserTab) {
  win_hats(tab, 1)
  for _ in 0..3 {
    leap(tab, 100ms)
    recover()
  }
}
