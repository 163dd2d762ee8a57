import ./beat { Timing }
import ./green { Pass, forecast }
import ./helpers { at_takeoff, singles, try_hat }

fn sum_after(hats: Int, tucks: [(Int, Int)], timing: Timing) -> Text {
  var contest = singles(hats)
  try_hat(edit contest, tucks, timing: timing)
  verdict(contest.trophies[hats].attempt, none, contest.trophies).detail
}

test "after a win, the coach adds up just the marks that it earned" {
  expect sum_after(0, [(200, 700)], :on_beat) == "Single 10, on beat 3, steady 3: 16 marks"
  expect sum_after(0, [(200, 728)], :early) == "Single 10: 10 marks"
  expect sum_after(1, [(200, 650), (850, 1755)], :late) == "Kick and turn 14, steady 3: 17 marks"
  expect sum_after(6, [(100, 990)], :on_beat) == "Double 18, on beat 3: 21 marks"
  expect sum_after(6, [(100, 990), (1120, 1765)], :on_beat)
    == "Triple 22, on beat 3, steady 3: 28 marks"
}

test "in a tuck, the coach calls the green while some is left on the pass, then the white, or too late" {
  set_time_limit(2m)
  (round, delay, earlier_tuck) = (each(0, 3, 6), each(0, 500, 900), each(0, 50, 300))
  var dance = at_takeoff(round, round + 2)
  dance.press()
  dance.advance(earlier_tuck)
  dance.release()
  dance.advance(delay)
  dance.press()

  var calls = List<(Int, Text)>(), green_angles = List<Int>()
  var last_pass: Pass? = none, dial_green = List<Stretch>()
  while dance.phase is :leaping(attempt) {
    pass = dance.pass() else panic("he's tucked")
    if last_pass != pass { dial_green = forecast(pass) }
    last_pass = pass
    calls.push((attempt.flight.landing_angle(), advise(dance, dial_green).call))
    if is_spark_green(attempt) { green_angles.push(attempt.flight.landing_angle()) }
    dance.tick()
  }

  // He has been tucked all the way down, so these are all the angles that the spark could get to.
  last_angle = (dance.last_leap else panic("he has landed")).flight.angle
  for (angle, call) in calls {
    end_of_pass = angle + (40_000 - angle).floor_mod(360_000)
    is_left = green_angles.any(later => angle <= later <= end_of_pass)
    expect call
      == if last_angle < end_of_pass - 80_000 {
        "Too late!"
      } else if is_left {
        "Let go in the green!"
      } else {
        "Let go in the white, to land"
      }
  }
}

test "a tuck that gets him upright only as he lands isn't too late" {
  // 389 ms of tuck make up the 140 degrees that he needs.
  (start, call) = each((1411, "Let go in the white, to land"), (1412, "Too late!"))
  var dance = at_takeoff(0, 2)
  dance.advance(start)
  dance.press()
  expect advise(dance, []).call == call
}
