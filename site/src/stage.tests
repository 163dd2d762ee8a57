// These read pixels back from the canvas. In a window of this size, the first round is drawn at two
// pixels to the centimeter, and the dancer's feet are at (600, 770).
import test_tabs { BrowserTab, css, wait }
import ./helpers { hold_space, hop, leap, recover, stage_color, start_dance }
import ./rules/helpers as model
import ./rules/point { Point, at }

with test_tabs

fn start_large() -> BrowserTab {
  tab = start_dance(frame_rate: 50)
  tab.resize(1200, 1038)
  wait(600ms)
  tab
}

const hat_black = "#211c2b"
const green = "#6fe0a0"
const white = "#ffffff"
const cream = "#fff4dc"
const patch = "#a92c2f"
const cloth = "#7d1f27"

test "the roses pass the ring on the beat" {
  tab = start_large()

  // A beat is 144 pixels long.
  expect (stage_color(tab, 744.0, 834.0), stage_color(tab, 672.0, 834.0)) == (patch, cloth)
  wait(300ms)
  expect (stage_color(tab, 744.0, 834.0), stage_color(tab, 672.0, 834.0)) == (cloth, patch)
}

test "the landing mark is green only while letting go would land on the beat" {
  tab = start_large()
  tab.key_down("space")
  wait(150ms)
  expect stage_color(tab, 708.0, 786.0) == green
  wait(150ms)
  expect stage_color(tab, 708.0, 786.0) == cream
}

test "the landing mark of a quick tap stays on the next rose, in the crouch and in the air" {
  tab = start_large()
  tab.key_down("space")
  wait(40ms)
  expect stage_color(tab, 734.0, 786.0) == green
  tab.key_up("space")
  wait(260ms)
  expect stage_color(tab, 672.0, 786.0) == green
}

test "the line of a deep crouch is at the hat, and green, once there's enough momentum" {
  tab = start_large()
  hop(tab, 2)
  tab.key_down("space")
  wait(1s)
  expect stage_color(tab, 740.0, 150.0) == green
}

test "with one hop too few, the line stops 30 cm below the hat" {
  tab = start_large()
  hop(tab, 1)
  tab.key_down("space")
  wait(1s)
  expect stage_color(tab, 740.0, 210.0) == cream and stage_color(tab, 740.0, 150.0) != green
}

test "the hat is drawn at 3.10 m until it's kicked, and then it ends up on the floor" {
  set_time_limit(2m)
  tab = start_large()
  hop(tab, 2)
  expect stage_color(tab, 652.0, 138.0) == hat_black and stage_color(tab, 836.0, 732.0) != hat_black
  hold_space(tab, 1200ms)
  wait(200ms)
  hold_space(tab, 500ms)
  wait(1900ms)
  expect stage_color(tab, 652.0, 138.0) != hat_black and stage_color(tab, 836.0, 732.0) == hat_black
}

test "the spark goes round the dial while the dancer is tucked, and stays where it's let go" {
  set_time_limit(2m)
  tab = start_large()
  hop(tab, 2)
  hold_space(tab, 1200ms)
  wait(200ms)

  // The dial's center is at (600, 330). The spark has a dark rim.
  expect stage_color(tab, 600.0, 618.0) == "#1b1730"
  hold_space(tab, 250ms)
  wait(400ms)
  expect stage_color(tab, 312.0, 330.0) == "#1b1730" and stage_color(tab, 600.0, 618.0) != "#1b1730"
}

// The pixel that's so many degrees past the top of the dial, in a full leap at the first hat.
fn on_dial(degrees: F64, radius: F64 = 264.0) -> Point {
  at(600.0, 330.0) - at(0.0, radius).turned(-degrees)
}

fn dial_color(tab: BrowserTab, degrees: F64, radius: F64 = 264.0) -> Text {
  pixel = on_dial(degrees, radius: radius)
  stage_color(tab, pixel.x, pixel.y)
}

// This looks at a petal, since a rose has a hole in the middle.
fn spark_color(tab: BrowserTab, degrees: F64) -> Text {
  stage_color(tab, on_dial(degrees).x + 5.0, on_dial(degrees).y - 12.0)
}

// Leaps at the first hat, and starts a tuck some time after the takeoff.
fn tuck_after(delay: Duration) -> BrowserTab {
  tab = start_dance(frame_rate: 5)
  hop(tab, 2)
  hold_space(tab, 1200ms)
  tab.resize(1200, 1038)
  tab.set_frame_rate(20)
  wait(delay)
  tab.key_down("space")
  tab
}

test "after a slow tuck, the spark is green if he'll win the hat, and not if he'll only land" {
  set_time_limit(2m)
  (length, degrees, is_green, verdict) =
    each((450ms, -18.0, true, "The hat is down!"), (550ms, 18.0, false, "Missed!"))
  tab = tuck_after(500ms)
  wait(length)
  tab.key_up("space")
  wait(50ms)
  expect (spark_color(tab, degrees) == green) == is_green
  wait(1s)
  expect tab.texts(css(".coach strong")) == [verdict]
}

test "after a slow tuck, the green ends just past the top, and then the coach calls the white" {
  set_time_limit(2m)
  tab = tuck_after(500ms)
  wait(50ms)
  expect [-39.0, 1.0, 3.0, 39.0].map(degrees => dial_color(tab, degrees))
    == [green, green, white, white]
  wait(400ms)
  expect tab.texts(css(".coach strong")) == ["Let go in the green!"]
  expect spark_color(tab, -18.0) == green
  wait(100ms)
  expect tab.texts(css(".coach strong")) == ["Let go in the white, to land"]
  expect spark_color(tab, 18.0) == white and dial_color(tab, -18.0) == green
}

test "each part of the dial shows what letting go there would do, however late the tuck" {
  set_time_limit(3m)
  delay = each(0, 200, 700, 900)
  tab = tuck_after(Duration.from_ms(delay))
  wait(50ms)

  // Each millisecond of tuck moves the spark by 0.36 degrees, so this goes 41 degrees to each side.
  for length in 386..=614 by 12 {
    attempt = model.leap(1200, 310, delay, delay + length)
    (is_won, is_upright) = (attempt.outcome() == :won, attempt.landing() == :upright)
    degrees = 0.36 * F64(length - 500)
    shown = dial_color(tab, degrees)
    expect (length, shown == green, shown == white) == (length, is_won, is_upright and not is_won)

    // The green is the wider, so it can be told from the white without its color.
    edge = dial_color(tab, degrees, radius: 274.0)
    expect (length, edge == shown and is_upright) == (length, is_won)
  }
}

test "the dial promises nothing before a tuck, or after one" {
  set_time_limit(2m)
  tab = tuck_after(200ms)
  wait(each(0ms, 200ms))
  tab.key_up("space")
  wait(50ms)
  expect [-30.0, 0.0, 35.0].all(degrees => not [green, white].has(dial_color(tab, degrees)))
}

test "a gold bar marks the steady degrees, in a tuck or out of one, and hides no green or white" {
  set_time_limit(2m)
  tab = tuck_after(500ms)
  is_tucked = each(true, false)
  if not is_tucked { tab.key_up("space") }
  wait(50ms)
  expect [-10.5, -9.5, 0.0, 9.5, 10.5].map(
    past => dial_color(tab, past, radius: 300.0) == "#ffc857"
  ) == [false, true, true, true, false]
  if is_tucked {
    expect [-10.0, 0.0, 10.0].map(degrees => dial_color(tab, degrees)) == [green, green, white]
    expect dial_color(tab, -10.0, radius: 274.0) == green
  }
}

test "each point of momentum lights one rose of the ladder, from the bottom" {
  set_time_limit(2m)
  tab = start_large()
  for lit in [[false, false], [true, false], [true, true]] {
    wait(100ms)
    expect [199.0, 139.0].map(y => stage_color(tab, 501.0, y) == "#ffc857") == lit
    wait(500ms)
    hop(tab, 1)
  }
}

test "after a win, a new hat goes up at 3.40 m" {
  tab = start_large()
  tab.set_frame_rate(5)
  hop(tab, 2)
  leap(tab, [(200, 700)])
  recover()
  wait(200ms)

  // The view has pulled back to 1.855 pixels to the centimeter, so the old height is at 184.
  expect stage_color(tab, 648.0, 128.0) == hat_black and stage_color(tab, 648.0, 184.0) != hat_black
}
