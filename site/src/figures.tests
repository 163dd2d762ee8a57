import test_tabs { BrowserTab, css, open_tab, role, wait }
import ./helpers { hop, start_dance }

with test_tabs

fn cells(tab: BrowserTab, column: Int) -> List<Text> {
  tab.texts(css(".figures tbody tr > :nth-child({column})"))
}

test "the title gives each figure, how to dance it and its marks, and Space there starts nothing" {
  tab = open_tab("/")
  tab.set_frame_rate(2)
  tab.click("Figures")
  expect cells(tab, 1) == ["Single", "Kick and turn", "Double", "Triple", "On the beat", "Steady"]
  expect cells(tab, 2)[0] == "One somersault. Tuck, and let go in the green."
  expect cells(tab, 3) == ["10", "14", "18", "22", "+3", "+3"]
  expect tab.is_visible("Bronze from 70. Silver from 100. Gold from 130.")
  tab.press("space")
  expect tab.count(role(:dialog)) == 0 and tab.is_visible("Start dancing")
  tab.press("space")
  expect tab.is_visible("Hat 1 of 7")
}

test "so does a pause, which goes on when they're closed" {
  tab = start_dance()
  tab.click("Pause")
  tab.click("Figures")
  expect cells(tab, 1).size == 6
  if each(true, false) { tab.press("escape") } else { tab.click("Close") }
  expect tab.count(role(:dialog)) == 0 and tab.is_visible("The fiddler waits")
  tab.press("space")
  hop(tab, 2)
  wait(100ms)
  expect tab.texts(css(".streak dd"))[0] == "2"
}

test "on a phone, either way up, they fit the width and can be scrolled to their end" {
  (width, height) = each((320, 280), (320, 568), (360, 640), (740, 360))
  tab = open_tab("/")
  tab.set_frame_rate(2)
  tab.resize(width, height)
  tab.tap("Figures")
  expect tab.bounding_box("Close").y >= 0.0
  for box in tab.bounding_boxes(css(".figures td")) {
    expect box.x >= 0.0 and box.x + box.width <= F64(width)
  }

  expect not tab.overflows_horizontally(css(".figures td"))
  tab.scroll_by(css(".figures"), 0.0, 2000.0)
  wait(500ms)
  medals = tab.bounding_box(css(".figures p:last-child"))
  expect medals.y + medals.height <= F64(height)
}
