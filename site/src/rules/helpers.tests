import ./attempt { Attempt }
import ./beat { Timing }
import ./contest { Contest }
import ./flight { Rise, leap_time }

// A whole leap, with the button held from `from` until `to`.
pub fn leap(rise: Rise, hat_height: Int, from: Int, to: Int) -> Attempt {
  var attempt = Attempt(rise, hat_height)
  for step in 0..leap_time { attempt.step(from <= step < to) }
  attempt
}

// A full leap at the contest's hat, with the button held for each of `tucks`, and its judging.
pub fn try_hat(edit contest: Contest, tucks: [(Int, Int)], timing: Timing = :on_beat) {
  var attempt = Attempt(1200 + 300 * contest.round(), contest.hat_height())
  for step in 0..leap_time { attempt.step(tucks.any(((from, to)) => from <= step < to)) }
  contest.record(attempt, timing)
}

// A contest whose first hats were won by steady Singles on the beat, for 16 marks each.
pub fn singles(count: Int) -> Contest {
  var contest = Contest()
  for end in [700, 650, 610, 580, 550, 530, 510][..count] { try_hat(edit contest, [(200, end)]) }
  contest
}
