// What "Too late!" means. The page calls nothing here, and each function is proved to return true.
part of green

// Once it's too late, no use of the button gets the spark into the green or the white.
pub fn too_late_means_a_fall(take attempt: Attempt, tucks: [Bool]) -> Bool {
  proved require is_too_late(attempt) and tucks.size <= attempt.flight.time_left()
  claim result

  spec start = attempt.flight
  for is_tucked in tucks {
    invariant attempt.flight.landing_angle() >= start.landing_angle()
    invariant attempt.flight.furthest_angle() <= start.furthest_angle()

    attempt.step(is_tucked)
  }

  attempt.landing() != :upright
}

// Until then, holding on gets it there.
pub fn otherwise_he_can_land(take attempt: Attempt) -> Bool {
  proved require not is_too_late(attempt)
  claim result

  while attempt.landing() != :upright and attempt.flight.time_left() > 0 {
    invariant not is_too_late(attempt)

    attempt.step(true)
  }

  attempt.landing() == :upright
}
