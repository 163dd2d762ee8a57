import test_tabs { wait }
import ./helpers { hop, start_dance, streak }

with test_tabs

test "the sound can be turned off in the middle of a dance, and stays off" {
  tab = start_dance()
  expect tab.attribute("Sound", "aria-pressed") == "true"
  tab.click("Sound")
  hop(tab, 1)
  wait(100ms)
  expect streak(tab) == "1"
  tab.reload()
  expect tab.attribute("Sound", "aria-pressed") == "false"
}
