// The scoreboard and the buttons are laid over the canvas, and mustn't hide what's drawn on it.
import test_tabs { BoundingBox, BrowserTab, css, open_tab, wait }
import ./art/camera { Camera, Screen }
import ./helpers { hold_space, hop, leap, stage, stage_color, start_dance, win_hats }
import ./rules/contest { hat_height_in, rounds }
import ./rules/point { Point, at }

with test_tabs

// These are the top left and bottom right corners of a thing, in centimeters, with the height taken
// from the hat's. The hat's include the top of its flight, once it's kicked.
table Sight | top_left: Point  | bottom_right: Point {
  dial      | at(-145.0, 65.0) | at(145.0, -235.0)
  hat       | at(0.0, 100.0)   | at(145.0, -20.0)
  girl      | at(145.0, -95.0) | at(230.0, -260.0)
}

fn pixel_at(canvas: BoundingBox, hat_height: F64, point: Point) -> Point {
  camera =
    Camera(Screen { width: canvas.width, height: canvas.height, pixel_ratio: 1.0 }, hat_height)
  camera.origin() + at(point.x, -hat_height - point.y) * camera.scale
}

fn hidden(canvas: BoundingBox, hat_height: F64, covers: [BoundingBox]) -> List<Sight> {
  Sight.all.filter(sight => {
    from = pixel_at(canvas, hat_height, sight.top_left)
    size = pixel_at(canvas, hat_height, sight.bottom_right) - from
    box = BoundingBox { x: canvas.x + from.x, y: canvas.y + from.y, width: size.x, height: size.y }
    covers.any(cover => cover.overlaps(box))
  })
}

fn covers(tab: BrowserTab) -> List<BoundingBox> {
  tab.bounding_boxes(css(".scoreboard > div, .showing, .tools button"))
}

test "on a phone, nothing hides the leap at the seventh hat" {
  set_time_limit(3m)
  tab = start_dance(frame_rate: 2)
  win_hats(tab, 6)
  hop(tab, 8)
  hold_space(tab, 1200ms)
  tab.set_frame_rate(20)
  wait(450ms)

  // The dial has its green only in a tuck.
  tab.key_down("space")
  for (width, height) in [(390, 740), (360, 640)] {
    tab.resize(width, height)
    wait(100ms)
    expect_seventh_leap_drawn(tab)
    expect covers(tab).size == 5 and hidden(tab.bounding_box(stage), 490.0, covers(tab)) == []
  }
}

// The dial's green, the hat's crown and the girl's skirt are really drawn in those places.
fn expect_seventh_leap_drawn(tab: BrowserTab) {
  canvas = tab.bounding_box(stage)
  colors = [at(0.0, 42.0), at(26.0, 6.0), at(208.0, -215.0)].map(point => {
    pixel = pixel_at(canvas, 490.0, point)
    stage_color(tab, pixel.x, pixel.y)
  })

  expect colors == ["#6fe0a0", "#211c2b", "#274b86"]
}

test "a showing of the Triple is drawn as that leap is, with the green on its dial" {
  tab = open_tab("/")
  tab.resize(360, 640)
  tab.set_frame_rate(10)
  tab.click("Figures")
  tab.click("Show me the Triple")
  wait(1400ms)
  expect_seventh_leap_drawn(tab)
}

fn expect_nothing_hidden(tab: BrowserTab) {
  for width in [320, 360, 390, 430, 500, 568, 640, 641, 700, 768, 1024, 1440] {
    for height in [280, 360, 480, 568, 640, 740, 900, 1200] {
      tab.resize(width, height)
      (canvas, boxes) = (tab.bounding_box(stage), covers(tab))
      expect not boxes.is_empty()
      for round in 0..rounds {
        sights = hidden(canvas, F64(hat_height_in(round)), boxes)
        expect (width, height, round, sights) == (width, height, round, [])
      }
    }
  }
}

test "nothing hides the dial, the hat or the girl, at any hat and in any window" {
  set_time_limit(3m)
  tab = open_tab("/")
  tab.set_frame_rate(1)

  // The first screen has no scoreboard, and its button is in another place.
  if each(true, false) { tab.press("space") }
  expect_nothing_hidden(tab)
}

test "nor does a score of three digits" {
  set_time_limit(3m)
  tab = start_dance(frame_rate: 2)
  win_hats(tab, 6)
  hop(tab, 8)
  leap(tab, [(200, 510)])
  wait(600ms)
  expect tab.texts(css(".score dd")) == ["112"]
  expect_nothing_hidden(tab)
}

test "nor does the label of a showing, the longest or the Triple's, and he's clear on the floor too" {
  set_time_limit(3m)
  (title, hat_height) = each(("Kick and turn", 340.0), ("Triple", 490.0))
  tab = open_tab("/")
  tab.set_frame_rate(1)
  tab.click("Figures")
  tab.click("Show me the {title}")
  expect_nothing_hidden(tab)
  for (width, height) in [(320, 568), (360, 640), (740, 360)] {
    tab.resize(width, height)
    canvas = tab.bounding_box(stage)
    (from, to) = (
      pixel_at(canvas, hat_height, at(-100.0, 0.0)),
      pixel_at(canvas, hat_height, at(100.0, -hat_height)),
    )
    teacher = BoundingBox { x: from.x, y: from.y, width: to.x - from.x, height: to.y - from.y }
    expect covers(tab).size == 2 and not covers(tab).any(cover => cover.overlaps(teacher))
  }
}
