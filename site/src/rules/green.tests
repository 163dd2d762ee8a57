import ./attempt { tilt }
import ./crouch
import ./flight { Rise, leap_time }
import ./helpers { leap }

// A leap that has been tucked from `from`, and has got as far as `to`.
fn tucked(rise: Rise, hat_height: Int, from: Int, to: Int) -> Attempt {
  var attempt = Attempt(rise, hat_height)
  for step in 0..to { attempt.step(step >= from) }
  attempt
}

// The green of a tuck, in whole degrees from upright.
fn in_degrees(rise: Rise, hat_height: Int, from: Int, turns: Int = 1) -> List<(Int, Int)> {
  forecast(Pass { tuck: tucked(rise, hat_height, from, from), turns })
    .map(stretch => (tilt(stretch.from) / 1000, tilt(stretch.to) / 1000))
}

test "a slow tuck loses the end of the green, and a high leap its start" {
  expect in_degrees(1200, 310, 500) == [(-39, 2)]
  expect in_degrees(3000, 490, 200) == [(-26, 39)]
}

test "the second pass has a green of its own, if the spark gets that far" {
  expect in_degrees(3000, 490, 0, turns: 2) == [(-39, 8)]
  expect in_degrees(1200, 310, 500, turns: 2) == []
}

test "a tuck that's too late has no green, and nor has a leap that's too low" {
  expect in_degrees(1200, 310, 900) == []
  expect in_degrees(crouch.spring(450, 450, 2, 310).rise, 310, 200) == []
}

test "the spark is green for a leap that wins, and not for one that only lands" {
  (rise, hat_height, from, length, wins) = each(
    (1200, 310, 500, 450, true),
    (1200, 310, 500, 550, false),
    (1200, 310, 900, 500, false),
    (3000, 490, 200, 250, false),
    (3000, 490, 200, 310, true),
    (3000, 490, 0, 895, true),
    (3000, 490, 0, 965, false),
  )
  expect is_spark_green(tucked(rise, hat_height, from, from + length)) == wins
  landed = leap(rise, hat_height, from, from + length)
  expect landed.outcome() == if wins { :won } else { :missed }
  expect is_spark_green(landed) == wins
}

// Holds a tuck until the landing, and compares the forecast with the spark in every millisecond.
fn expect_true_forecast(tuck: Attempt) {
  passes = [0, 1, 2, 3, 4].map(turns => forecast(Pass { tuck, turns }))
  var attempt = copy tuck
  while attempt.flight.time_left() > 0 {
    angle = attempt.flight.landing_angle()
    is_foretold = passes[turns_ahead(attempt)].any(stretch => stretch.from <= angle <= stretch.to)
    expect (angle, is_foretold) == (angle, is_spark_green(attempt))
    attempt.step(true)
  }
}

test "the green has gaps where the foot only grazes the hat" {
  tuck = tucked(1277, 340, 591, 591)
  expect forecast(Pass { tuck, turns: 1 }).size == 3
  expect_true_forecast(tuck)
}

type Round = Int where 0 <= it < 7
type Shortfall = Int where 0 <= it <= 300
type Wait = Int where 0 <= it <= 400

test "the forecast is the spark's own green, even after an earlier tuck" (
  round: Round,
  shortfall: Shortfall,
  waits: [Wait; 3],
) {
  set_time_limit(3m)
  var tuck = Attempt(1200 + 300 * round - shortfall, 310 + 30 * round)
  for index, wait in waits {
    for _ in 0..wait { tuck.step(index == 1) }
  }

  expect_true_forecast(tuck)
}

type Height = Int where 100 <= it <= 520
type Flutter = Int where 0 <= it <= 300

test "no touch is skipped, wherever the hat is and however the button was pressed" (
  rise: Rise,
  hat_height: Height,
  waits: [Flutter; 6],
) {
  var attempt = Attempt(rise, hat_height), shapes = Shapes()
  for index, wait in waits {
    for _ in 0..wait { attempt.step(index % 2 == 1) }
    var landed = copy attempt
    for _ in attempt.flight.elapsed..leap_time { landed.step(false) }
    expect foreseen_touch(attempt, edit shapes) == landed.first_touch
  }
}
