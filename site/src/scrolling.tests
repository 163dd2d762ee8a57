// In a low window the strip is below the screen, so the page scrolls between it and the stage.
import test_tabs { BrowserTab, css, wait }
import ./helpers {
  captions, click_in_place, lose_dance, open_figures, seven_singles, stage, start_dance, streak,
}

with test_tabs

fn scroll_to_strip(tab: BrowserTab) {
  tab.scroll_by(css("main"), 0.0, 1000.0)
  wait(500ms)
  expect tab.bounding_box(stage).y < 0.0
}

fn swipe_up(tab: BrowserTab) {
  canvas = tab.bounding_box(stage)
  tab.finger_down(stage, canvas.width - 70.0, canvas.height - 70.0)
  tab.finger_move(stage, canvas.width - 70.0, canvas.height - 270.0)
  tab.finger_up()
  wait(500ms)
}

fn is_strip_in_view(tab: BrowserTab, window_height: Int) -> Bool {
  strip = tab.bounding_box(css(".strip"))
  strip.y + strip.height <= F64(window_height)
}

test "Space at a result or a title that's been scrolled starts a dance that's in view" {
  set_time_limit(2m)
  tab = start_dance(frame_rate: 2)
  lose_dance(tab)
  wait(2s)
  if each(false, true) { tab.reload() }
  tab.resize(1280, 500)
  scroll_to_strip(tab)
  tab.press("space")
  expect tab.is_visible("Hat 1 of 7") and tab.bounding_box(stage).y == 0.0
}

test "Space or Escape in a pause that's been scrolled brings the stage back" {
  tab = start_dance(frame_rate: 2)
  tab.resize(740, 360)
  tab.press("escape")
  scroll_to_strip(tab)
  tab.press(each("space", "escape"))
  expect not tab.is_visible("The fiddler waits") and tab.bounding_box(stage).y == 0.0
}

type Waiting = title | pause | result

// Every way to set a dance going. A name that isn't a key, "mouse" or "finger" is a button's.
table ways_on(waiting: Waiting) -> List<Text> {
  :title  => ["space", "mouse", "finger", "Start dancing"]
  :pause  => ["space", "escape", "mouse", "finger", "Dance on", "Start over"]
  :result => ["space", "Dance again"]
}

test "however a dance is started or a pause is ended, the whole stage is in view" {
  set_time_limit(3m)
  (waiting, (width, height)) = (each(Waiting.all), each((740, 360), (360, 480)))
  way = each(ways_on(waiting))
  tab = start_dance(frame_rate: 2)
  match waiting {
    :title => tab.reload()
    :pause => tab.press("escape")
    :result => {
      lose_dance(tab)
      wait(2s)
    }
  }

  tab.resize(width, height)
  scroll_to_strip(tab)
  match way {
    "space" | "escape" => tab.press(way)
    "mouse" => {
      tab.point_at(stage, 5.0, 300.0)
      click_in_place(tab)
    }
    "finger" => {
      tab.finger_down(stage, 5.0, 300.0)
      tab.finger_up()
    }
    else => tab.click(way)
  }

  box = tab.bounding_box(stage)
  expect tab.is_visible("Pause") and box.y >= 0.0 and box.y + box.height <= F64(height)
}

test "a low window that was scrolled to the strip goes back to the stage for a showing" {
  tab = open_figures(frame_rate: 2)
  tab.resize(740, 360)
  tab.click("Close")
  tab.scroll_by(stage, 0.0, 120.0)
  wait(500ms)
  tab.click("Figures")
  expect tab.bounding_box(stage).y < 0.0
  tab.click("Show me the Triple")
  expect tab.bounding_box(stage).y == 0.0
}

test "the title and the result offer the best dance too, and bring it into a low window" {
  set_time_limit(2m)
  tab = start_dance(frame_rate: 2)
  tab.store(:local, "best_dance", seven_singles.utf8_lossy())
  lose_dance(tab)
  wait(2s)
  if each(false, true) { tab.reload() }
  tab.resize(740, 360)
  tab.click("Best dance")
  wait(1s)
  expect captions(tab).size == 7 and tab.texts(css(".shelf h2")) == ["Best dance: 112 marks"]
  expect is_strip_in_view(tab, 360) and tab.bounding_box("Best dance").y >= 0.0
  tab.press("space")
  expect captions(tab).size == 1 and tab.texts(css(".shelf h2")) == ["Last dance"]
  expect tab.bounding_box(stage).y == 0.0 and tab.is_visible("Hat 1 of 7")
}

test "on a phone that's held sideways, a finger can scroll to the strip when the dance is over" {
  set_time_limit(2m)
  tab = start_dance(frame_rate: 2)
  tab.resize(740, 360)
  lose_dance(tab)
  wait(2s)
  expect not is_strip_in_view(tab, 360)
  swipe_up(tab)
  expect is_strip_in_view(tab, 360)

  // The next dance has the whole stage in view again.
  tab.tap("Dance again")
  expect tab.bounding_box(stage).y == 0.0
}

test "in any window, the strip of a finished dance is in view or a swipe away" {
  set_time_limit(2m)
  tab = start_dance(frame_rate: 2)
  lose_dance(tab)
  for width in [320, 568, 844] {
    for height in [280, 360, 420, 480, 556, 900] {
      tab.resize(width, height)
      tab.scroll_by(stage, 0.0, -1000.0)
      wait(500ms)
      expect tab.bounding_box(stage).y == 0.0
      swipe_up(tab)
      expect (width, height, is_strip_in_view(tab, height)) == (width, height, true)
    }
  }
}

test "during a dance, a finger that slides is still a press, and scrolls nothing" {
  tab = start_dance()
  tab.resize(740, 360)
  wait(600ms)
  swipe_up(tab)
  wait(200ms)
  expect tab.bounding_box(stage).y == 0.0 and streak(tab) == "1"
}
