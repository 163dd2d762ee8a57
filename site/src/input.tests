// The keys, the mouse and the focus. Fingers are in touch.tests, and the mouse's other buttons are
// in test/mouse.mjs.
import test_tabs { BrowserTab, open_tab, wait }
import ./helpers {
  coach, hold_space, hop, open_phone, stage, start_dance, streak, streak_and_momentum,
}

with test_tabs

test "Space dances after a button has been clicked, and doesn't press that button again" {
  tab = open_tab("/")
  tab.set_frame_rate(10)
  tab.click("Start dancing")
  tab.click("Pause")
  tab.click("Dance on")
  hop(tab, 2)
  wait(100ms)
  expect streak(tab) == "2"
}

test "a key that repeats is one long hold" {
  tab = start_dance()
  tab.key_down("space")
  for _ in 0..3 {
    wait(50ms)
    tab.key_repeat("space")
  }

  tab.key_up("space")
  wait(550ms)
  expect streak(tab) == "1"
}

test "a shortcut with Space, or a right click, isn't the button" {
  tab = start_dance()
  tab.press("ctrl+space")
  tab.right_click(stage)
  wait(1200ms)
  expect streak(tab) == "0"
  tab.press("space")
  wait(700ms)
  expect streak(tab) == "1"
}

test "the mouse is the button too, even if it's let go off the stage" {
  tab = start_dance()
  tab.point_at(stage, 200.0, 200.0)
  tab.pointer_down()
  wait(150ms)
  tab.point_at(stage, 200.0, tab.bounding_box(stage).height + 40.0)
  tab.pointer_up()
  wait(550ms)
  expect streak(tab) == "1"
}

test "Enter on Start dancing gives the stage the focus, where Space hops and Enter doesn't" {
  tab = open_tab("/")
  tab.set_frame_rate(10)
  tab.press_in("Start dancing", "enter")
  expect tab.is_visible("Hat 1 of 7") and tab.is_focused(stage)
  tab.press("space")
  wait(600ms)
  tab.press("enter")
  wait(100ms)
  expect streak(tab) == "1"
  wait(700ms)
  expect streak_and_momentum(tab) == ["1", "Momentum 1 of 8"]
}

type Input = key | mouse | touch

fn hold_down(tab: BrowserTab, input: Input) {
  match input {
    :key => tab.key_down("space")
    :mouse => {
      tab.point_at(stage, 200.0, 200.0)
      tab.pointer_down()
    }
    :touch => tab.finger_down(stage, 200.0, 200.0)
  }
}

fn let_go(tab: BrowserTab, input: Input) {
  match input {
    :key => tab.key_up("space")
    :mouse => tab.pointer_up()
    :touch => tab.finger_up()
  }
}

test "a click can't end a tuck that Space is holding, and nor can Space end the mouse's" {
  (first, second) = each((Input.key, Input.mouse), (Input.mouse, Input.key))
  tab = start_dance()
  hop(tab, 2)
  hold_space(tab, 1200ms)
  wait(200ms)
  hold_down(tab, first)
  wait(100ms)
  hold_down(tab, second)
  wait(100ms)
  let_go(tab, second)
  wait(300ms)
  let_go(tab, first)
  wait(1300ms)
  expect coach(tab)[1] == "Single 10, on beat 3, steady 3: 16 marks"
}

test "quick taps on the roses all score, by key, mouse or touch" {
  input = each(Input.key, Input.mouse, Input.touch)
  tab = if input == :touch { open_phone(390, 740, frame_rate: 10) } else { start_dance() }
  if input == :touch { tab.tap("Start dancing") }
  wait(600ms)
  for _ in 0..4 {
    hold_down(tab, input)
    wait(40ms)
    let_go(tab, input)
    wait(560ms)
  }

  wait(100ms)
  expect streak_and_momentum(tab) == ["4", "Momentum 4 of 8"]
}

test "leaving the tab in a crouch pauses the dance, and keeps the momentum" {
  tab = start_dance()
  hop(tab, 2)
  tab.key_down("space")
  wait(600ms)
  tab.hide()
  wait(20s)
  tab.show()
  tab.key_up("space")
  expect tab.is_visible("The fiddler waits")
  tab.press("space")
  wait(200ms)
  expect not tab.is_visible("The fiddler waits")
  expect coach(tab)[0] == "Now hold for a deep crouch"
}

test "leaving the window pauses the dance, even while it's still in view" {
  tab = start_dance()
  tab.focus("Sound")
  expect not tab.is_visible("The fiddler waits")

  // Sound is the page's last control, so Tab goes on to the browser's own.
  tab.press("tab")
  expect tab.is_visible("The fiddler waits")
}
