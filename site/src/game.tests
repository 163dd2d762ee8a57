// These are about starting, stopping and being interrupted.
import test_tabs { BrowserTab, css, open_tab, wait }
import ./helpers {
  coach, fall, hold_space, hop, lose_dance, open_phone, recover, stage, start_dance, streak,
  streak_and_momentum, win_hats,
}

with test_tabs

test "the teacher's hats aren't the player's" {
  tab = open_tab("/")
  tab.set_frame_rate(5)
  wait(5s)
  expect coach(tab)[0] == "The hat is down!"
  tab.click("Start dancing")
  expect streak(tab) == "0" and tab.is_visible("Hat 1 of 7")
}

test "Space dances after a button has been clicked, and doesn't press that button again" {
  tab = open_tab("/")
  tab.set_frame_rate(10)
  tab.click("Start dancing")
  tab.click("Pause")
  tab.click("Dance on")
  hop(tab, 2)
  wait(100ms)
  expect streak(tab) == "2"
}

test "a key that repeats is one long hold" {
  tab = start_dance()
  tab.key_down("space")
  for _ in 0..3 {
    wait(50ms)
    tab.key_repeat("space")
  }

  tab.key_up("space")
  wait(550ms)
  expect streak(tab) == "1"
}

test "a shortcut with Space, or a right click, isn't the button" {
  tab = start_dance()
  tab.press("ctrl+space")
  tab.right_click(stage)
  wait(1200ms)
  expect streak(tab) == "0"
  tab.press("space")
  wait(700ms)
  expect streak(tab) == "1"
}

test "the mouse is the button too, even if it's let go off the stage" {
  tab = start_dance()
  tab.point_at(stage, 200.0, 200.0)
  tab.pointer_down()
  wait(150ms)
  tab.point_at(stage, 200.0, tab.bounding_box(stage).height + 40.0)
  tab.pointer_up()
  wait(550ms)
  expect streak(tab) == "1"
}

type Input = key | mouse | touch

fn quick_tap(tab: BrowserTab, input: Input) {
  match input {
    :key => hold_space(tab, 40ms)
    :mouse => {
      tab.point_at(stage, 200.0, 200.0)
      tab.pointer_down()
      wait(40ms)
      tab.pointer_up()
    }
    :touch => {
      tab.finger_down(stage, 200.0, 200.0)
      wait(40ms)
      tab.finger_up()
    }
  }
}

test "quick taps on the roses all score, by key, mouse or touch" {
  input = each(Input.key, Input.mouse, Input.touch)
  tab = if input == :touch { open_phone(390, 740, frame_rate: 10) } else { start_dance() }
  if input == :touch { tab.tap("Start dancing") }
  wait(600ms)
  for _ in 0..4 {
    quick_tap(tab, input)
    wait(560ms)
  }

  wait(100ms)
  expect streak_and_momentum(tab) == ["4", "Momentum 4 of 8"]
}

test "a second finger can't let go for the first" {
  tab = open_phone(390, 740, frame_rate: 10)
  tab.tap("Start dancing")
  tab.finger_down(stage, 200.0, 200.0)
  tab.finger_down(stage, 300.0, 200.0, finger: 2)
  tab.finger_up(finger: 2)
  wait(150ms)
  tab.finger_up()
  wait(550ms)
  expect streak(tab) == "1"
}

test "a touch that's canceled doesn't jump, and the next one works" {
  tab = open_phone(390, 740, frame_rate: 10)
  tab.tap("Start dancing")
  tab.finger_down(stage, 200.0, 200.0)
  wait(150ms)
  tab.cancel_touch()
  wait(450ms)
  tab.finger_down(stage, 200.0, 200.0)
  wait(150ms)
  tab.finger_up()
  wait(550ms)
  expect streak(tab) == "1"
}

test "leaving the tab in a crouch pauses the dance, and keeps the momentum" {
  tab = start_dance()
  hop(tab, 2)
  tab.key_down("space")
  wait(600ms)
  tab.hide()
  wait(20s)
  tab.show()
  tab.key_up("space")
  expect tab.is_visible("The fiddler waits")
  tab.press("space")
  wait(200ms)
  expect not tab.is_visible("The fiddler waits")
  expect coach(tab)[0] == "Now hold for a deep crouch"
}

test "leaving the window pauses the dance, even while it's still in view" {
  tab = start_dance()
  tab.focus("Sound")
  expect not tab.is_visible("The fiddler waits")

  // Sound is the page's last control, so Tab goes on to the browser's own.
  tab.press("tab")
  expect tab.is_visible("The fiddler waits")
}

test "a stall between frames is waited out" {
  // Hiding the tab stops its frames, and doesn't pause the teacher. He wins a hat after 4.2 s.
  tab = open_tab("/")
  tab.set_frame_rate(5)
  wait(3s)
  tab.hide()
  wait(20s)
  tab.show()
  wait(600ms)
  expect tab.count(css(".won")) == 0
  wait(1400ms)
  expect tab.count(css(".won")) == 1
}

test "a leap that's paused in its tuck can still be won" {
  tab = start_dance(frame_rate: 50)
  hop(tab, 2)
  hold_space(tab, 1200ms)
  wait(200ms)
  tab.key_down("space")
  wait(200ms)
  tab.press("escape")
  tab.key_up("space")
  wait(1s)
  hold_space(tab, 300ms)
  wait(1200ms)
  expect coach(tab)[0] == "The hat is down!"
}

test "so can one that's paused before its tuck, by doing what the coach says" {
  tab = start_dance()
  hop(tab, 2)
  hold_space(tab, 1200ms)
  wait(200ms)
  tab.press("escape")
  wait(1s)
  expect coach(tab)[0] == "Hold to tuck!"
  hold_space(tab, 500ms)
  wait(1300ms)
  expect coach(tab)[0] == "The hat is down!"
}

test "Start over, in a pause, goes back to the first hat" {
  tab = start_dance()
  win_hats(tab, 1)
  tab.click("Pause")
  tab.click("Start over")
  expect streak(tab) == "0" and tab.is_visible("Hat 1 of 7")
  expect not tab.is_visible("The fiddler waits")
}

test "three misses end the dance, and only a deliberate press starts another" {
  tab = start_dance()
  win_hats(tab, 1)
  fall(tab)
  recover()
  expect tab.is_visible("2 tries left")
  fall(tab)
  recover()

  // The last fall is off the beat, so the longest streak isn't the one that the dance ends with.
  wait(300ms)
  fall(tab)
  recover()

  wait(100ms)
  tab.press("space")
  expect tab.is_visible("The tune is over")
  expect tab.texts(css(".result dd")) == ["1 of 7", "3.10 m", "5"]
  wait(2s)
  tab.press("space")
  expect tab.is_visible("Hat 1 of 7") and not tab.is_visible("The tune is over")
}

fn click_in_place(tab: BrowserTab) {
  tab.pointer_down()
  tab.pointer_up()
}

test "a stray tap where Dance again has just appeared doesn't dismiss the result" {
  set_time_limit(2m)
  tab = start_dance(frame_rate: 5)
  tab.point_at(stage, 90.0, 205.0)
  lose_dance(tab)
  wait(200ms)
  click_in_place(tab)
  expect tab.count(css(".won")) == 1 and tab.is_visible("The tune is over")
  expect tab.is_disabled("Dance again")
  wait(1600ms)
  click_in_place(tab)
  expect tab.count(css(".last-dance .won")) == 1 and tab.is_visible("Hat 1 of 7")
}

test "all seven hats make a champion, even at four frames a second" {
  set_time_limit(2m)
  tab = start_dance(frame_rate: 4)
  win_hats(tab, 7)
  wait(500ms)
  expect tab.is_visible("Champion of the valley!")
  expect tab.texts(css(".result dd")) == ["7 of 7", "4.90 m", "42"]
}

test "nothing that's done at random breaks the page" {
  tab = start_dance(frame_rate: 4)
  tab.run_random_steps(40)
}

test "the title and the buttons fit a phone, either way up" {
  (width, height) = each((360, 640), (740, 360))
  tab = open_tab("/")
  tab.resize(width, height)
  title = tab.bounding_box(css(".title"))
  expect title.x + title.width <= F64(width) and title.y + title.height <= F64(height)
  expect not tab.overflows_horizontally(css("html"))
  expect not tab.bounding_box("Sound").overlaps(title)
}

fn scroll_to_strip(tab: BrowserTab) {
  tab.scroll_by(css("main"), 0.0, 1000.0)
  wait(500ms)
  expect tab.bounding_box(stage).y < 0.0
}

test "Space at a result or a title that's been scrolled starts a dance that's in view" {
  set_time_limit(2m)
  tab = start_dance(frame_rate: 2)
  lose_dance(tab)
  wait(2s)
  if each(false, true) { tab.reload() }
  tab.resize(1280, 500)
  scroll_to_strip(tab)
  tab.press("space")
  expect tab.is_visible("Hat 1 of 7") and tab.bounding_box(stage).y == 0.0
}

test "Space or Escape in a pause that's been scrolled brings the stage back" {
  tab = start_dance(frame_rate: 2)
  tab.resize(740, 360)
  tab.press("escape")
  scroll_to_strip(tab)
  tab.press(each("space", "escape"))
  expect not tab.is_visible("The fiddler waits") and tab.bounding_box(stage).y == 0.0
}

type Waiting = title | pause | result

// Every way to set a dance going. A name that isn't a key, "mouse" or "finger" is a button's.
table ways_on(waiting: Waiting) -> List<Text> {
  :title  => ["space", "mouse", "finger", "Start dancing"]
  :pause  => ["space", "escape", "mouse", "finger", "Dance on", "Start over"]
  :result => ["space", "Dance again"]
}

test "however a dance is started or a pause is ended, the whole stage is in view" {
  set_time_limit(3m)
  (waiting, (width, height)) = (each(Waiting.all), each((740, 360), (360, 480)))
  way = each(ways_on(waiting))
  tab = start_dance(frame_rate: 2)
  match waiting {
    :title => tab.reload()
    :pause => tab.press("escape")
    :result => {
      lose_dance(tab)
      wait(2s)
    }
  }

  tab.resize(width, height)
  scroll_to_strip(tab)
  match way {
    "space" | "escape" => tab.press(way)
    "mouse" => {
      tab.point_at(stage, 5.0, 300.0)
      click_in_place(tab)
    }
    "finger" => {
      tab.finger_down(stage, 5.0, 300.0)
      tab.finger_up()
    }
    else => tab.click(way)
  }

  box = tab.bounding_box(stage)
  expect tab.is_visible("Pause") and box.y >= 0.0 and box.y + box.height <= F64(height)
}
