// What the page tests share: ways to open the page, to dance, and to read it back.
import test_tabs { BrowserTab, css, open_blank_tab, open_tab, role, wait }

pub const stage = css("#stage")

// The page kept this strip before there were marks. Its leaps are all steady and on the beat.
pub const seven_singles: [u8] = embed "golden/strip_before_marks.txt"

// Opens the page, and starts a dance. The test is then at its first beat. Every frame is really
// painted, so a small window and few frames keep the tests quick.
pub fn start_dance(frame_rate: Int = 10) -> BrowserTab {
  tab = open_tab("/")
  tab.resize(360, 520)
  tab.set_frame_rate(frame_rate)
  tab.press("space")
  tab
}

// Opens the title on a touch screen.
pub fn open_phone(width: Int, height: Int, frame_rate: Int = 2) -> BrowserTab {
  tab = open_blank_tab()
  tab.add_touch_screen()
  tab.visit("/")
  tab.resize(width, height)
  tab.set_frame_rate(frame_rate)
  tab
}

pub fn open_figures(frame_rate: Int = 5) -> BrowserTab {
  tab = open_tab("/")
  tab.resize(360, 520)
  tab.set_frame_rate(frame_rate)
  tab.click("Figures")
  tab
}

pub fn hat(tab: BrowserTab) -> List<Text> { tab.texts(css(".hat > *")) }
pub fn score(tab: BrowserTab) -> List<Text> { tab.texts(css(".score > *")) }
pub fn streak(tab: BrowserTab) -> Text { tab.texts(css(".streak dd"))[0] }
pub fn streak_and_momentum(tab: BrowserTab) -> List<Text> { tab.texts(css(".streak dd")) }
pub fn captions(tab: BrowserTab) -> List<Text> { tab.texts(css(".won p")) }
pub fn showing_label(tab: BrowserTab) -> List<Text> { tab.texts(css(".showing > *")) }

// The coach's call, and then the line below it.
pub fn coach(tab: BrowserTab) -> List<Text> { tab.texts(css(".coach > *")) }

// Whether the list is up, with nothing showing or being danced, and the focus on a figure's button.
pub fn is_back_at(tab: BrowserTab, title: Str) -> Bool {
  tab.count(role(:dialog)) == 1
    and showing_label(tab).is_empty()
    and tab.is_focused("Show me the {title}")
}

// The color of a pixel of the stage, as CSS would write it.
pub fn stage_color(tab: BrowserTab, x: F64, y: F64) -> Text {
  pixel = tab.color_at(stage, x, y)
  "#{pixel.r.hex(2)}{pixel.g.hex(2)}{pixel.b.hex(2)}"
}

pub fn click_in_place(tab: BrowserTab) {
  tab.pointer_down()
  tab.pointer_up()
}

pub fn start_over(tab: BrowserTab) {
  if not tab.is_visible("Start over") { tab.click("Pause") }
  tab.click("Start over")
}

pub fn hold_space(tab: BrowserTab, time: Duration) {
  tab.key_down("space")
  wait(time)
  tab.key_up("space")
}

// The helpers below take whole beats, unless a crouch is cut short.
pub fn hop(tab: BrowserTab, count: Int) {
  for _ in 0..count {
    hold_space(tab, 150ms)
    wait(450ms)
  }
}

// Crouches, leaps and lands. Each tuck has a start and an end, in milliseconds after the takeoff.
pub fn leap(tab: BrowserTab, tucks: [(Int, Int)], crouch: Duration = 1200ms) {
  hold_space(tab, crouch)
  var elapsed = 0
  for (from, to) in tucks {
    wait(Duration.from_ms(from - elapsed))
    hold_space(tab, Duration.from_ms(to - from))
    elapsed = to
  }

  wait(Duration.from_ms(1800 - elapsed))
}

pub fn fall(tab: BrowserTab) { leap(tab, [(200, 300)]) }
pub fn recover() { wait(1800ms) }

// A tuck from 200 ms until one of these wins a steady Single, from the first hat to the last.
const single_ends = [700, 650, 610, 580, 550, 530, 510]

pub fn win_hats(tab: BrowserTab, count: Int) {
  for round in 0..count {
    hop(tab, round + 2)
    leap(tab, [(200, single_ends[round])])
    recover()
  }
}

// This stops at the last landing, so the recovery from it is still to come.
pub fn fall_three_times(tab: BrowserTab) {
  for count in 0..3 {
    if count > 0 { recover() }
    fall(tab)
  }
}

// This stops as the result comes up.
pub fn lose_dance(tab: BrowserTab, hats: Int = 1) {
  win_hats(tab, hats)
  fall_three_times(tab)
  recover()
}
