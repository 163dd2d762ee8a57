// A finger is the button too, and presses only what it began on. Swipes are in scrolling.tests.
import test_tabs { BrowserTab, becomes_true, css, wait }
import ./helpers { fall_three_times, open_phone, seven_singles, stage, streak, win_hats }

with test_tabs

test "a second finger can't let go for the first" {
  tab = open_phone(390, 740, frame_rate: 10)
  tab.tap("Start dancing")
  tab.finger_down(stage, 200.0, 200.0)
  tab.finger_down(stage, 300.0, 200.0, finger: 2)
  tab.finger_up(finger: 2)
  wait(150ms)
  tab.finger_up()
  wait(550ms)
  expect streak(tab) == "1"
}

test "a touch that's canceled doesn't jump, and the next one works" {
  tab = open_phone(390, 740, frame_rate: 10)
  tab.tap("Start dancing")
  tab.finger_down(stage, 200.0, 200.0)
  wait(150ms)
  tab.cancel_touch()
  wait(450ms)
  tab.finger_down(stage, 200.0, 200.0)
  wait(150ms)
  tab.finger_up()
  wait(550ms)
  expect streak(tab) == "1"
}

fn tap_stage(tab: BrowserTab, x: F64, y: F64) {
  tab.finger_down(stage, x, y)
  tab.finger_up()
}

fn tap_pause(tab: BrowserTab, x: F64, y: F64) {
  button = tab.bounding_box("Pause")
  tab.finger_down("Pause", x - button.x, y - button.y)
  tab.finger_up()
}

// Waits from the last landing of a lost dance until 50 ms before its result comes up.
fn all_but_recover(tab: BrowserTab) {
  wait(1500ms)
  tab.set_frame_rate(50)
  wait(250ms)
  expect not tab.is_visible("The tune is over")
}

test "a tap where Pause was ends the pause, and the next one pauses again" {
  (width, height, x, y) = each((740, 360, 653.0, 329.0), (390, 740, 29.0, 182.0))
  tab = open_phone(width, height)
  tab.tap("Start dancing")
  wait(1s)
  tap_pause(tab, x, y)
  wait(1s)
  expect tab.is_visible("The fiddler waits")
  tap_stage(tab, x, y)
  wait(1s)
  expect not tab.is_visible("The fiddler waits")
  tap_pause(tab, x, y)
  expect tab.is_visible("The fiddler waits")
}

test "a tap on the title, where Pause will be, starts a dance that isn't paused" {
  tab = open_phone(740, 360)
  tap_stage(tab, 653.0, 329.0)
  expect tab.is_visible("Hat 1 of 7") and not tab.is_visible("The fiddler waits")
}

test "a tap on the title, where Sound will be, leaves the sound on" {
  tab = open_phone(390, 740)
  tap_stage(tab, 29.0, 130.0)
  expect tab.is_visible("Hat 1 of 7") and tab.attribute("Sound", "aria-pressed") == "true"
  tab.reload()
  expect tab.attribute("Sound", "aria-pressed") == "true"
}

test "a finger that's down as the result comes up saves nothing, and a fresh tap saves once" {
  set_time_limit(2m)
  tab = open_phone(390, 740)
  tab.press("space")
  win_hats(tab, 1)
  fall_three_times(tab)
  all_but_recover(tab)
  tab.finger_down(stage, 280.0, 285.0)
  wait(100ms)
  expect tab.is_visible("The tune is over")
  tab.finger_up()
  tab.set_frame_rate(2)
  expect not becomes_true(5s, () => not tab.downloads().is_empty())
  tab.tap("Save the strip")
  expect becomes_true(5s, () => not tab.downloads().is_empty())
  wait(1s)
  expect tab.downloads().size == 1
}

// The ways in which buttons come up while a finger is on the stage. figures.tests has the end of a
// showing.
type Change = start | go_on | pause | result | dance_again

// With a best dance kept, each panel has all of its buttons.
fn just_before(change: Change, width: Int, height: Int) -> BrowserTab {
  tab = open_phone(width, height)
  tab.store(:local, "best_dance", seven_singles.utf8_lossy())
  if change != :start { tab.press("space") }
  if change == :go_on { tab.press("escape") }
  if change is :result | :dance_again {
    win_hats(tab, 1)
    fall_three_times(tab)
    all_but_recover(tab)
  }

  if change == :dance_again {
    tab.set_frame_rate(2)
    wait(2s)
  }

  tab
}

// The finger itself starts a dance, or ends a pause.
fn finish(tab: BrowserTab, change: Change) {
  match change {
    :start | :go_on => {}
    :pause => tab.press("escape")
    :result => wait(100ms)
    :dance_again => tab.press("space")
  }
}

test "lifting a finger from the stage does nothing, whichever button has come up under it" {
  set_time_limit(4m)
  (change, (width, height)) = (each(Change.all), each((390, 740), (740, 360)))
  scout = just_before(change, width, height)
  before = scout.bounding_boxes(css("button"))
  if change is :start | :go_on { scout.press("space") }
  finish(scout, change)
  buttons = scout.bounding_boxes(css("button:enabled"))
    .filter(button => not before.any(other => other.overlaps(button)))
  scout.close()
  expect not buttons.is_empty()

  for button in buttons {
    tab = just_before(change, width, height)
    tab.finger_down(stage, button.x + button.width / 2.0, button.y + button.height / 2.0)
    finish(tab, change)
    screen = tab.screen()
    tab.finger_up()
    expect (button, tab.screen()) == (button, screen)
    expect not becomes_true(500ms, () => not tab.downloads().is_empty())
    tab.close()
  }
}

test "a tap on the stage takes the focus from a button, so that Space dances" {
  tab = open_phone(390, 740)
  tab.focus("Sound")
  tap_stage(tab, 200.0, 450.0)
  expect tab.is_focused(stage)
}

test "a tap outside Figures closes them, and presses nothing that's behind them" {
  tab = open_phone(740, 360)
  sound = tab.bounding_box("Sound")
  tab.tap("Figures")
  list = tab.bounding_box(css(".figures"))
  wait(1s)
  tab.finger_down(css(".figures"), sound.x + 30.0 - list.x, sound.y + 21.0 - list.y)
  tab.finger_up()
  expect tab.count(css(".figures")) == 0 and tab.is_visible("Start dancing")
  expect tab.attribute("Sound", "aria-pressed") == "true"
}
