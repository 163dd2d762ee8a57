// In any window, everything fits, and nothing hides a button or the dance. Large fonts are in
// test/fonts.mjs.
import test_tabs { BoundingBox, BrowserTab, css, open_tab, wait }
import ./art/camera { Camera, Screen }
import ./helpers {
  captions, fall_three_times, hold_space, hop, is_back_at, leap, lose_dance, open_figures, recover,
  seven_singles, showing_label, stage, stage_color, start_dance, win_hats,
}
import ./rules/contest { hat_height_in, rounds }
import ./rules/marks { Figure }
import ./rules/point { Point, at }

with test_tabs

test "the title and the buttons fit a phone, either way up" {
  (width, height) = each((360, 640), (740, 360))
  tab = open_tab("/")
  tab.resize(width, height)
  title = tab.bounding_box(css(".title"))
  expect title.x + title.width <= F64(width) and title.y + title.height <= F64(height)
  expect not tab.overflows_horizontally(css("html"))
  expect not tab.bounding_box("Sound").overlaps(title)
}

test "on a small phone that's held sideways, Sound isn't on top of Dance again" {
  set_time_limit(2m)
  tab = start_dance(frame_rate: 2)
  tab.resize(568, 320)
  lose_dance(tab)
  wait(500ms)
  expect not tab.bounding_box("Sound").overlaps(tab.bounding_box("Dance again"))
}

fn expect_clear_buttons(tab: BrowserTab, count: Int) {
  for width in [320, 360, 480, 568, 640, 641, 740, 1024, 1440] {
    for height in [280, 300, 320, 360, 420, 568, 641, 900] {
      tab.resize(width, height)
      (canvas, buttons) = (tab.bounding_box(stage), tab.bounding_boxes(css("button")))
      expect buttons.size == count
      for index, button in buttons {
        is_whole = button.x >= 0.0
          and button.y >= 0.0
          and button.x + button.width <= canvas.width
          and button.y + button.height <= canvas.height
        is_covered = buttons[..index].any(other => other.overlaps(button))
        expect (width, height, index, is_whole, is_covered) == (width, height, index, true, false)
      }
    }
  }
}

test "in any window, no button of the pause, the result or the title is covered or cut off" {
  set_time_limit(3m)
  tab = start_dance(frame_rate: 2)
  tab.press("escape")
  expect_clear_buttons(tab, 4)

  tab.resize(360, 520)
  tab.press("escape")
  lose_dance(tab)
  wait(500ms)
  expect_clear_buttons(tab, 3)

  // The title now has a line for the record too, and with no strip kept, nothing to save.
  tab.store(:local, "strip", none)
  tab.store(:local, "best_dance", none)
  tab.reload()
  expect_clear_buttons(tab, 3)
}

test "with a strip to save, no button of the pause or the title is covered or cut off" {
  set_time_limit(3m)
  tab = start_dance(frame_rate: 2)
  win_hats(tab, 1)
  tab.press("escape")
  expect_clear_buttons(tab, 5)
  tab.reload()
  expect_clear_buttons(tab, 4)
}

test "no button of the champion's result, whose words take more lines, is covered or cut off" {
  set_time_limit(3m)
  tab = start_dance(frame_rate: 2)
  win_hats(tab, 7)
  wait(500ms)
  expect_clear_buttons(tab, 3)
}

test "with the best dance on offer, no button of any panel is covered or cut off" {
  set_time_limit(4m)
  tab = start_dance(frame_rate: 2)
  tab.store(:local, "best_dance", seven_singles.utf8_lossy())
  win_hats(tab, 6)
  tab.press("escape")
  expect_clear_buttons(tab, 6)

  tab.resize(360, 520)
  tab.press("escape")
  fall_three_times(tab)
  recover()
  wait(500ms)
  expect_clear_buttons(tab, 4)
  tab.reload()
  expect_clear_buttons(tab, 5)
}

test "on a phone, either way up, Figures fits the width and can be scrolled to its end" {
  (width, height) = each((320, 280), (320, 568), (360, 640), (740, 360))
  tab = open_tab("/")
  tab.set_frame_rate(2)
  tab.resize(width, height)
  tab.tap("Figures")
  expect tab.bounding_box("Close").y >= 0.0
  for box in tab.bounding_boxes(css(".figures td")) {
    expect box.x >= 0.0 and box.x + box.width <= F64(width)
  }

  expect not tab.overflows_horizontally(css(".figures td"))
  tab.scroll_by(css(".figures"), 0.0, 2000.0)
  wait(500ms)
  medals = tab.bounding_box(css(".figures p:last-child"))
  expect medals.y + medals.height <= F64(height)
}

fn is_in_view(box: BoundingBox, width: Int, height: Int) -> Bool {
  box.x >= 0.0
    and box.y >= 0.0
    and box.x + box.width <= F64(width)
    and box.y + box.height <= F64(height)
}

test "on a phone, each Show me is reached with no scrolling sideways, and comes back in view" {
  set_time_limit(2m)
  (width, height) = each((320, 568), (360, 640), (740, 360))
  tab = open_figures(frame_rate: 2)
  tab.resize(width, height)
  expect not tab.overflows_horizontally(css("html, .figures, .figures *"))
  for figure in Figure.all {
    wait(1s)  // Any sooner, and the page would take this tap for half of a double one.
    tab.tap("Show me the {figure.title}")
    expect showing_label(tab)[0] == "Watch the {figure.title}"
    tab.tap(stage)
    expect is_back_at(tab, figure.title)
    expect is_in_view(tab.bounding_box("Show me the {figure.title}"), width, height)
  }
}

test "a caption is whole unless the window is narrow, and always fits under its picture" {
  set_time_limit(2m)
  tab = start_dance(frame_rate: 2)
  win_hats(tab, 1)
  hop(tab, 3)
  wait(200ms)
  leap(tab, [(200, 650), (850, 1755)])
  wait(1s)
  if each(false, true) { tab.reload() }
  for width in [320, 360, 640, 641, 860, 861, 1000, 1001, 1440] {
    tab.resize(width, 600)
    expect captions(tab) == match width {
      ..=640 => ["3.10 m 16 marks", "3.40 m 17 marks"]
      641..=860 => ["3.10 m on beat Single, 16", "3.40 m late Kick and turn, 17"]
      else => ["3.10 m on beat Single, 16 marks", "3.40 m late Kick and turn, 17 marks"]
    }

    expect (width, tab.overflows_horizontally(css(".won p"))) == (width, false)
    expect tab.bounding_boxes(css(".won p")).all(box => box.y + box.height <= 600.0)
  }
}

// These are the top left and bottom right corners of a thing, in centimeters, with the height taken
// from the hat's. The hat's include the top of its flight, once it's kicked.
table Sight | top_left: Point  | bottom_right: Point {
  dial      | at(-145.0, 65.0) | at(145.0, -235.0)
  hat       | at(0.0, 100.0)   | at(145.0, -20.0)
  girl      | at(145.0, -95.0) | at(230.0, -260.0)
}

fn pixel_at(canvas: BoundingBox, hat_height: F64, point: Point) -> Point {
  camera =
    Camera(Screen { width: canvas.width, height: canvas.height, pixel_ratio: 1.0 }, hat_height)
  camera.origin() + at(point.x, -hat_height - point.y) * camera.scale
}

fn hidden(canvas: BoundingBox, hat_height: F64, covers: [BoundingBox]) -> List<Sight> {
  Sight.all.filter(sight => {
    from = pixel_at(canvas, hat_height, sight.top_left)
    size = pixel_at(canvas, hat_height, sight.bottom_right) - from
    box = BoundingBox { x: canvas.x + from.x, y: canvas.y + from.y, width: size.x, height: size.y }
    covers.any(cover => cover.overlaps(box))
  })
}

fn covers(tab: BrowserTab) -> List<BoundingBox> {
  tab.bounding_boxes(css(".scoreboard > div, .showing, .tools button"))
}

test "on a phone, nothing hides the leap at the seventh hat" {
  set_time_limit(3m)
  tab = start_dance(frame_rate: 2)
  win_hats(tab, 6)
  hop(tab, 8)
  hold_space(tab, 1200ms)
  tab.set_frame_rate(20)
  wait(450ms)

  // The dial has its green only in a tuck.
  tab.key_down("space")
  for (width, height) in [(390, 740), (360, 640)] {
    tab.resize(width, height)
    wait(100ms)
    expect_seventh_leap_drawn(tab)
    expect covers(tab).size == 5 and hidden(tab.bounding_box(stage), 490.0, covers(tab)) == []
  }
}

// The dial's green, the hat's crown and the girl's skirt are really drawn in those places.
fn expect_seventh_leap_drawn(tab: BrowserTab) {
  canvas = tab.bounding_box(stage)
  colors = [at(0.0, 42.0), at(26.0, 6.0), at(208.0, -215.0)].map(point => {
    pixel = pixel_at(canvas, 490.0, point)
    stage_color(tab, pixel.x, pixel.y)
  })

  expect colors == ["#6fe0a0", "#211c2b", "#274b86"]
}

test "a showing of the Triple is drawn as that leap is, with the green on its dial" {
  tab = open_tab("/")
  tab.resize(360, 640)
  tab.set_frame_rate(10)
  tab.click("Figures")
  tab.click("Show me the Triple")
  wait(1400ms)
  expect_seventh_leap_drawn(tab)
}

fn expect_nothing_hidden(tab: BrowserTab) {
  for width in [320, 360, 390, 430, 500, 568, 640, 641, 700, 768, 1024, 1440] {
    for height in [280, 360, 480, 568, 640, 740, 900, 1200] {
      tab.resize(width, height)
      (canvas, boxes) = (tab.bounding_box(stage), covers(tab))
      expect not boxes.is_empty()
      for round in 0..rounds {
        sights = hidden(canvas, F64(hat_height_in(round)), boxes)
        expect (width, height, round, sights) == (width, height, round, [])
      }
    }
  }
}

test "nothing hides the dial, the hat or the girl, at any hat and in any window" {
  set_time_limit(3m)
  tab = open_tab("/")
  tab.set_frame_rate(1)

  // The first screen has no scoreboard, and its button is in another place.
  if each(true, false) { tab.press("space") }
  expect_nothing_hidden(tab)
}

test "a score of three digits doesn't hide the dial, the hat or the girl" {
  set_time_limit(3m)
  tab = start_dance(frame_rate: 2)
  win_hats(tab, 6)
  hop(tab, 8)
  leap(tab, [(200, 510)])
  wait(600ms)
  expect tab.texts(css(".score dd")) == ["112"]
  expect_nothing_hidden(tab)
}

test "a showing's label doesn't hide the dial, the hat, the girl or the teacher" {
  set_time_limit(3m)
  (title, hat_height) = each(("Kick and turn", 340.0), ("Triple", 490.0))
  tab = open_tab("/")
  tab.set_frame_rate(1)
  tab.click("Figures")
  tab.click("Show me the {title}")
  expect_nothing_hidden(tab)
  for (width, height) in [(320, 568), (360, 640), (740, 360)] {
    tab.resize(width, height)
    canvas = tab.bounding_box(stage)
    (from, to) = (
      pixel_at(canvas, hat_height, at(-100.0, 0.0)),
      pixel_at(canvas, hat_height, at(100.0, -hat_height)),
    )
    teacher = BoundingBox { x: from.x, y: from.y, width: to.x - from.x, height: to.y - from.y }
    expect covers(tab).size == 2 and not covers(tab).any(cover => cover.overlaps(teacher))
  }
}
