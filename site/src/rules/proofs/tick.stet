// What Dance.tick is proved to do. `after` is the same dance as `before`, a millisecond later.
part of dance

spec fn is_about_to_land(dance: Dance) -> Bool {
  flight_in(dance.phase) is some(flight) and flight.time_left() == 1
}

// Each landing on the beat adds exactly one to the streak, any other ends it, and nothing else
// changes it.
spec fn counts_the_streak(before: Dance, after: Dance) -> Bool {
  (had, has) = (before.tally.streak, after.tally.streak)
  after.tally.longest_streak == max(before.tally.longest_streak, has)
    and if is_about_to_land(before) {
      after.last_landing == after.time
        and has == if beat.timing(after.time) == :on_beat { had + 1 } else { 0 }
    } else {
      after.last_landing == before.last_landing and has == had
    }
}

// A hop on the beat adds momentum, one that's off it halves it, and a leap spends it. It drains on
// each beat after three seconds of standing, and nothing else changes it.
spec fn counts_the_momentum(before: Dance, after: Dance) -> Bool {
  had = before.tally.momentum
  after.tally.momentum == match before.phase {
    :hopping(_) if is_about_to_land(before) => if beat.timing(after.time) == :on_beat {
      min(had + 1, 8)
    } else {
      had / 2
    }
    :leaping(_) if is_about_to_land(before) => 0
    :standing(since) if after.time - since >= 3000 and after.time % 600 == 0 => max(had - 1, 0)
    else => had
  }
}

// Whether or not the button is held, a flight goes on along the same path until it lands.
spec fn keeps_to_the_path(before: Dance, after: Dance) -> Bool {
  flight = flight_in(before.phase) else return true
  if is_about_to_land(before) { return true }
  flight_in(after.phase) is some(next)
    and next.path == flight.path
    and next.elapsed == flight.elapsed + 1
}

// Each phase goes on, or leads to the next. A press that was kept waits until he's free.
spec fn follows_the_phase(before: Dance, after: Dance) -> Bool {
  match before.phase {
    :standing(_) => identical(after.phase, before.phase)
    // A crouch without the momentum for the hat ends by itself.
    :crouching(since) => if after.time - since >= 1800 and not after.is_ready_to_leap() {
      after.phase == :standing(after.time)
    } else {
      after.phase == :crouching(since)
    }
    :hopping(_) if is_about_to_land(before) => is_freed(before, after)
    :hopping(_) => after.phase is :hopping(_) and after.will_rebound == before.will_rebound
    :leaping(leap) if is_about_to_land(before) => lands_the_leap(leap, before, after)
    :leaping(leap) => flies_the_leap(leap, before, after)
    :recovering(since, _) if after.time - since >= 1800 and not before.contest.is_over() =>
      is_freed(before, after)
    :recovering(_, _) =>
      identical(after.phase, before.phase) and after.will_rebound == before.will_rebound
  }
}

// A press that was kept starts a hop, which lands a beat after the button went down, but no sooner
// than 450 ms from now. Otherwise the dancer crouches if the button is down, or else stands.
spec fn is_freed(before: Dance, after: Dance) -> Bool {
  not after.will_rebound
    and if before.will_rebound {
      after.phase is :hopping(_)
        and after.next_landing() == max(after.pressed_at + 600, after.time + 450)
    } else if after.is_held {
      after.phase == :crouching(after.time)
    } else {
      after.phase == :standing(after.time)
    }
}

// A leap is carried from each step to the next, first touch and all. Holding the button adds to its
// spin, and nothing else does.
spec fn flies_the_leap(leap: Attempt, before: Dance, after: Dance) -> Bool {
  after.phase is :leaping(next)
    and is_next_step(leap, next, before.is_held)
    and (next.flight.landing_angle() > leap.flight.landing_angle()) == before.is_held
}

// The leap that was flown is the one that's judged and remembered. Any lesson comes from it, and
// from its own last tuck.
spec fn lands_the_leap(leap: Attempt, before: Dance, after: Dance) -> Bool {
  after.phase is :recovering(since, flown)
    and since == after.time
    and is_next_step(leap, flown, before.is_held)
    and is_judged(flown, after.time, before.contest, after.contest)
    and after.last_leap == flown
    and after.lesson == lesson_for(flown, before.tuck)
    and after.tuck is none
}

// What a leap that lands at `time` does to the contest.
spec fn is_judged(flown: Attempt, time: Int, before: Contest, after: Contest) -> Bool {
  if flown.first_touch?.part == :foot and landing_at(flown.flight.angle) == :upright {
    identical(
      after.trophies,
      before.trophies + [Trophy { attempt: flown, timing: beat.timing(time) }],
    ) and after.misses == 0
  } else {
    identical(after.trophies, before.trophies)
      and after.misses == if before.trophies.is_empty() { 0 } else { before.misses + 1 }
  }
}

// Nothing but a leap's landing wins a hat, costs a try or forgets the last tuck. A lesson stays
// until the next landing.
spec fn judges_only_a_landed_leap(before: Dance, after: Dance) -> Bool {
  if before.phase is :leaping(_) and is_about_to_land(before) { return true }
  identical(after.contest, before.contest)
    and after.tuck == before.tuck
    and after.lesson == if is_about_to_land(before) { none } else { before.lesson }
}

// The rest is for Dance.advance, which is a run of ticks.

// A contest that's over stays as it is. One that ends meanwhile does so at a landing.
spec fn is_end_in_order(before: Dance, after: Dance) -> Bool {
  if before.contest.is_over() {
    return identical(after.contest, before.contest) and identical(after.phase, before.phase)
  }

  if after.contest.is_over() {
    after.phase is :recovering(since, _) and since > before.time
  } else {
    true
  }
}

// This is none only if a tick panics.
pub spec fn after_ticks(dance: Dance, count: Int) -> Dance? {
  if count <= 0 { return dance }
  ticked(try after_ticks(dance, count - 1))
}

fn ticked(take dance: Dance) -> Dance? {
  dance.tick()
  dance
}
