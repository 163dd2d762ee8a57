import ./helpers { leap }

test "a foul and a late kick each get their own lesson" {
  expect lesson(leap(1200, 310, 0, 800)) == "A foot has to touch the hat first."
  expect lesson(leap(1200, 310, 900, 1400)) == "Tuck at once, and aim for the middle of the green."
}

test "a leap that kicked the hat isn't called too low" {
  // This crouch was let go 10 ms before its deepest, and its tuck was half as long as it should be.
  attempt = leap(crouch.spring(890, 890, 2, 310).rise, 310, 200, 450)
  expect verdict(attempt).call == "Kicked it, but fell!"
  expect verdict(attempt).detail == "Tuck for longer, until the spark is in the green."
}

test "each lesson is about something that really went wrong" {
  set_time_limit(2m)
  (rise, from, length) =
    (each(600, 840, 1020, 1190, 1200), each(0, 200, 900), each(0, 250, 500, 650, 800))
  attempt = leap(rise, 310, from, from + length)
  (part, degrees) = (attempt.first_touch?.part, attempt.flight.angle / 1000)
  is_upright = attempt.landing() == :upright
  is_true = match lesson(attempt) {
    "A clean kick at 3.10 m." => part == :foot and is_upright
    "A foot has to touch the hat first." => part == :other
    "That was too low. Hop more, and crouch deeper." => part is none and rise < 1200
    "Tuck at once, and aim for the middle of the green." => part is none and is_upright
    "Tuck for longer, until the spark is in the green." => degrees < 320
    "That spun too far. Let go of the tuck sooner." => degrees >= 400 and not is_upright
    else => false
  }

  expect is_true
}
