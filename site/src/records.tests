import test_tabs { css, open_tab, wait }
import ./helpers { hop, start_dance, win_hats }

with test_tabs

test "the best hats and the best streak are kept, even from different dances" {
  tab = start_dance(frame_rate: 5)
  win_hats(tab, 1)
  tab.reload()
  expect tab.texts(css(".record")) == ["Your best: 1 hat, and a streak of 3."]

  tab.press("space")
  hop(tab, 5)
  wait(200ms)
  tab.reload()
  expect tab.texts(css(".record")) == ["Your best: 1 hat, and a streak of 5."]
}

test "the teacher sets no record" {
  tab = open_tab("/")
  tab.set_frame_rate(2)
  wait(5s)
  expect tab.count(css(".won")) == 1
  tab.press("space")
  tab.reload()
  expect tab.count(css(".record")) == 0
}

test "the dance goes on when nothing can be saved" {
  tab = start_dance()
  tab.set_storage_full(true)
  hop(tab, 2)
  wait(100ms)
  expect tab.texts(css(".streak dd"))[0] == "2"
}
