import ./helpers { leap }

fn at_first_hat(from: Int, to: Int) -> (Part?, Landing, Outcome) {
  attempt = leap(1200, 310, from, to)
  (attempt.first_touch?.part, attempt.landing(), attempt.outcome())
}

test "a prompt tuck of the right length wins the hat" {
  expect at_first_hat(200, 700) == (some(:foot), :upright, :won)
}

test "a kick doesn't count if the dancer falls" {
  expect at_first_hat(200, 450) == (some(:foot), :short, :fell)
}

test "an upright landing doesn't count without a touch" {
  expect at_first_hat(900, 1400) == (none, :upright, :missed)
}

test "a tuck that's held too long turns past upright" {
  expect at_first_hat(200, 950) == (none, :over, :fell)
}

test "knocking the hat with anything but a foot is a foul" {
  expect at_first_hat(0, 800) == (some(:other), :over, :foul)
}

test "a foul stands even if a foot reaches the hat later, and the landing is upright" {
  // This hat is so low that the dancer brushes it on the way up, and kicks it on the way down.
  var attempt = Attempt(1200, 230), has_foot_touched = false
  for step in 0..flight.leap_time {
    attempt.step(200 <= step < 700)
    body = Body.in_leap(attempt.flight)
    if body.foot_touches(hat_position(230), hat_radius) { has_foot_touched = true }
  }

  expect has_foot_touched
  expect (attempt.landing(), attempt.outcome()) == (:upright, :foul)
}

test "the highest leap has time for a double somersault" {
  attempt = leap(3000, 490, 0, 890)
  expect attempt.outcome() == :won and attempt.flight.angle > 680 * degree
}

test "upright reaches 40 degrees to either side, on any turn" {
  angles = [319_999, 320_000, 400_000, 400_001, 720_000]
  expect angles.map(landing_at) == [:short, :upright, :upright, :over, :upright]
}

test "a foul is called a foul, however the dancer lands" {
  expect judge(:other, each(Landing.short, Landing.upright, Landing.over)) == :foul
}
