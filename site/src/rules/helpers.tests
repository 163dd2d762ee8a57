import ./attempt { Attempt }
import ./flight { Rise, leap_time }

// A whole leap, with the button held from `from` until `to`.
pub fn leap(rise: Rise, hat_height: Int, from: Int, to: Int) -> Attempt {
  var attempt = Attempt(rise, hat_height)
  for step in 0..leap_time { attempt.step(from <= step < to) }
  attempt
}
