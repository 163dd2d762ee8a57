// What the tests of the rules share: ways to fly a leap, to fill a contest, and to play a dance.
import ./attempt { Attempt }
import ./beat { Timing }
import ./contest { Contest }
import ./dance { Dance }
import ./flight { Rise, leap_time }
import ./teacher

// A whole leap, with the button held from `from` until `to`.
pub fn leap(rise: Rise, hat_height: Int, from: Int, to: Int) -> Attempt {
  var attempt = Attempt(rise, hat_height)
  for step in 0..leap_time { attempt.step(from <= step < to) }
  attempt
}

// A full leap at the contest's hat, with the button held for each of `tucks`, and its judging.
pub fn try_hat(edit contest: Contest, tucks: [(Int, Int)], timing: Timing = :on_beat) {
  var attempt = Attempt(1200 + 300 * contest.round(), contest.hat_height())
  for step in 0..leap_time { attempt.step(tucks.any(((from, to)) => from <= step < to)) }
  contest.record(attempt, timing)
}

// A contest whose first hats were won by steady Singles on the beat, for 16 marks each.
pub fn singles(count: Int) -> Contest {
  var contest = Contest()
  for end in [700, 650, 610, 580, 550, 530, 510][..count] { try_hat(edit contest, [(200, end)]) }
  contest
}

// Holds the button from one time on the dance's clock until another.
pub fn hold(edit dance: Dance, from: Int, to: Int) {
  dance.advance(from - dance.time)
  dance.press()
  dance.advance(to - from)
  dance.release()
}

// The same, from now on.
pub fn hold_for(edit dance: Dance, time: Int) { hold(edit dance, dance.time, dance.time + time) }

// This begins on a beat, and stops on the one where the last hop lands.
pub fn hop(edit dance: Dance, count: Int) {
  for _ in 0..count {
    hold_for(edit dance, 150)
    dance.advance(450)
  }
}

// A dance as it takes off for a hat, where the first is 0. The teacher has won those before it.
pub fn at_takeoff(round: Int, hops: Int, crouch_time: Int = 900) -> Dance {
  var dance = Dance()
  while dance.contest.round() < round or dance.phase is not :standing(_) {
    teacher.perform(edit dance, 1)
  }

  hop(edit dance, hops)
  hold_for(edit dance, crouch_time)
  dance
}

// Flies a leap from its takeoff to its landing, with the button held for each of `tucks`.
pub fn landed(take dance: Dance, tucks: [(Int, Int)]) -> Dance {
  takeoff = dance.time
  for (from, to) in tucks { hold(edit dance, takeoff + from, takeoff + to) }
  dance.advance(takeoff + 1800 - dance.time)
  dance
}
