// When letting go of a tuck would win the hat. The spark, the dial and the coach call that green.
import ./attempt { Attempt }

// This flies the rest of the leap, with no more tucking, until its outcome is settled.
pub fn is_spark_green(attempt: Attempt) -> Bool {
  claim if left_alone(attempt, attempt.flight.time_left()) is some(landed) {
    result == (landed.outcome() == :won)
  }

  var ahead = copy attempt
  while ahead.landing() == :upright and ahead.first_touch is none and ahead.flight.time_left() > 0 {
    invariant ahead.flight.elapsed >= attempt.flight.elapsed
    invariant left_alone(attempt, ahead.flight.elapsed - attempt.flight.elapsed) == ahead

    ahead.step(false)
  }

  proof it_stays_settled(
    attempt,
    ahead.flight.elapsed - attempt.flight.elapsed,
    attempt.flight.time_left(),
  )
  ahead.outcome() == :won
}

// The leap after so many more milliseconds with the button up. It's none if it has landed sooner.
pub spec fn left_alone(attempt: Attempt, count: Int) -> Attempt? {
  if count <= 0 { return attempt }
  stepped_open(try left_alone(attempt, count - 1))
}

fn stepped_open(take attempt: Attempt) -> Attempt? {
  if attempt.flight.time_left() == 0 { return none }
  attempt.step(false)
  attempt
}

proof fn it_stays_settled(attempt: Attempt, from: Int, to: Int) {
  require 0 <= from <= to
  claim if left_alone(attempt, to) is some(after) {
    left_alone(attempt, from) is some(before)
      and after.flight.landing_angle() == before.flight.landing_angle()
      and (before.first_touch is none or after.first_touch == before.first_touch)
  }

  if to > from { it_stays_settled(attempt, from, to - 1) }
}
