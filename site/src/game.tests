// These are about starting, stopping and being interrupted.
import test_tabs { css, open_tab, wait }
import ./helpers {
  click_in_place, coach, fall, hat, hold_space, hop, lose_dance, recover, stage, start_dance,
  streak, win_hats,
}

with test_tabs

test "the teacher's hats aren't the player's" {
  tab = open_tab("/")
  tab.set_frame_rate(5)
  wait(5s)
  expect coach(tab)[0] == "The hat is down!"
  tab.click("Start dancing")
  expect streak(tab) == "0" and tab.is_visible("Hat 1 of 7")
}

test "a stall between frames is waited out" {
  // Hiding the tab stops its frames, and doesn't pause the teacher. He wins a hat after 4.2 s.
  tab = open_tab("/")
  tab.set_frame_rate(5)
  wait(3s)
  tab.hide()
  wait(20s)
  tab.show()
  wait(600ms)
  expect tab.count(css(".won")) == 0
  wait(1400ms)
  expect tab.count(css(".won")) == 1
}

test "a leap that's paused in its tuck can still be won" {
  tab = start_dance(frame_rate: 50)
  hop(tab, 2)
  hold_space(tab, 1200ms)
  wait(200ms)
  tab.key_down("space")
  wait(200ms)
  tab.press("escape")
  tab.key_up("space")
  wait(1s)
  hold_space(tab, 300ms)
  wait(1200ms)
  expect coach(tab)[0] == "The hat is down!"
}

test "a leap that's paused before its tuck can still be won, by doing what the coach says" {
  tab = start_dance()
  hop(tab, 2)
  hold_space(tab, 1200ms)
  wait(200ms)
  tab.press("escape")
  wait(1s)
  expect coach(tab)[0] == "Hold to tuck!"
  hold_space(tab, 500ms)
  wait(1300ms)
  expect coach(tab)[0] == "The hat is down!"
}

test "Start over, in a pause, goes back to the first hat" {
  tab = start_dance()
  win_hats(tab, 1)
  tab.click("Pause")
  tab.click("Start over")
  expect streak(tab) == "0" and tab.is_visible("Hat 1 of 7")
  expect not tab.is_visible("The fiddler waits")
}

test "three misses end the dance, and only a deliberate press starts another" {
  tab = start_dance()
  win_hats(tab, 1)
  fall(tab)
  recover()
  expect tab.is_visible("2 tries left")
  fall(tab)
  recover()

  // The last fall is off the beat, so the longest streak isn't the one that the dance ends with.
  wait(300ms)
  fall(tab)
  recover()

  wait(100ms)
  tab.press("space")
  expect tab.is_visible("The tune is over")
  expect tab.texts(css(".result dd")) == ["1 of 7", "3.10 m", "5"]
  wait(2s)
  tab.press("space")
  expect tab.is_visible("Hat 1 of 7") and not tab.is_visible("The tune is over")
}

test "a stray tap where Dance again has just appeared doesn't dismiss the result" {
  set_time_limit(2m)
  tab = start_dance(frame_rate: 5)
  tab.point_at(stage, 90.0, 205.0)
  lose_dance(tab)
  wait(200ms)
  click_in_place(tab)
  expect tab.count(css(".won")) == 1 and tab.is_visible("The tune is over")
  expect tab.is_disabled("Dance again")
  wait(1600ms)
  click_in_place(tab)
  expect tab.count(css(".last-dance .won")) == 1 and tab.is_visible("Hat 1 of 7")
}

test "Escape does nothing on the title, after the last landing or at the result" {
  set_time_limit(2m)
  tab = open_tab("/")
  tab.resize(360, 520)
  tab.set_frame_rate(5)
  title = tab.screen()
  tab.press("escape")
  expect tab.screen() == title

  tab.press("space")
  win_hats(tab, 1)
  for _ in 0..2 {
    fall(tab)
    recover()
  }

  expect hat(tab)[2] == "1 try left" and tab.is_visible("Pause")
  fall(tab)
  wait(500ms)
  tab.press("escape")
  expect not tab.is_visible("Pause") and not tab.is_visible("The fiddler waits")
  wait(1500ms)
  expect tab.is_visible("The tune is over")
  tab.press("escape")
  expect tab.is_visible("The tune is over") and not tab.is_visible("The fiddler waits")
}
