import test_tabs { BrowserTab, css, wait }
import ./helpers { lose_dance, start_dance }

with test_tabs

test "on a small phone that's held sideways, Sound isn't on top of Dance again" {
  set_time_limit(2m)
  tab = start_dance(frame_rate: 2)
  tab.resize(568, 320)
  lose_dance(tab)
  wait(500ms)
  expect not tab.bounding_box("Sound").overlaps(tab.bounding_box("Dance again"))
}
