// Rules that span several calls. The page calls nothing here. Each public function plays its moves
// on any dance that it allows, and is proved to return true.
part of dance

// However the time is cut into frames, the dance comes out the same.
pub fn frames_make_no_difference(dance: Dance, first: Size, second: Size) -> ProofOnly<Bool> {
  claim result

  var in_two = copy dance, in_one = copy dance
  in_two.advance(first)
  in_two.advance(second)
  in_one.advance(first + second)
  proof ticks_add_up(dance, first, second)
  proof_only(identical(in_two, in_one))
}

proof fn ticks_add_up(dance: Dance, first: Int, second: Int) {
  require first >= 0 and second >= 0
  claim if after_ticks(dance, first) is some(midway) {
    identical(after_ticks(midway, second), after_ticks(dance, first + second))
  }

  if second > 0 { ticks_add_up(dance, first, second - 1) }
}

// When the dancer is next on his feet, if he isn't in a leap.
spec fn free_at(dance: Dance) -> Int {
  match dance.phase {
    :hopping(hop) => dance.time + hop.time_left()
    :recovering(since, _) => max(since + 1800, dance.time + 1)
    else => dance.time
  }
}

// Whether a press that ends at `up` starts a jump.
spec fn is_heeded(dance: Dance, up: Int) -> Bool {
  match dance.phase {
    :standing(_) | :crouching(_) => true
    :hopping(_) | :recovering(_, _) => free_at(dance) <= up + 150 and not dance.contest.is_over()
    :leaping(_) => false
  }
}

// A quick tap starts a hop, which lands a beat after the button went down, so a tap on a rose lands
// on the next. The dancer has to be on his feet within 150 ms of when it began, whether from a hop
// or from the recovery after a leap.
pub fn quick_tap_lands_a_beat_later(take dance: Dance, length: Size) -> Bool {
  proved require length <= 150 and not dance.is_held
  proved require is_heeded(dance, dance.time + length) and free_at(dance) <= dance.time + 150
  claim result

  down = dance.time
  dance.press()
  proof while_it_is_down(dance, length, length)
  dance.advance(length)
  dance.release()
  proof once_it_is_up(dance, 600 - length, down + 600)
  dance.advance(600 - length)
  dance.last_landing == down + 600 and beat.timing(down + 600) == beat.timing(down)
}

proof fn while_it_is_down(start: Dance, length: Int, count: Int) {
  require 0 <= count <= length <= 150 and start.is_held and start.phase is not :standing(_)
  require start.pressed_at == start.time and is_heeded(start, start.time + length)
  claim if after_ticks(start, count) is some(now) {
    now.time == start.time + count
      and now.is_held
      and now.pressed_at == start.time
      and now.phase is not :standing(_)
      and is_heeded(now, start.time + length)
      and (now.phase is :crouching(_) or free_at(now) == free_at(start))
  }

  if count > 0 { while_it_is_down(start, length, count - 1) }
}

// Whether the dancer is in a hop that lands at `due`, or has kept a press for one.
spec fn is_due(dance: Dance, due: Int) -> Bool {
  if dance.will_rebound {
    due == max(dance.pressed_at + 600, free_at(dance) + 450)
  } else {
    dance.phase is :hopping(_) and due == free_at(dance)
  }
}

proof fn once_it_is_up(start: Dance, count: Int, due: Int) {
  require is_due(start, due) and 0 <= count <= due - start.time
  claim if after_ticks(start, count) is some(now) {
    now.time == start.time + count
      and if now.time < due { is_due(now, due) } else { now.last_landing == due }
  }

  if count > 0 { once_it_is_up(start, count - 1, due) }
}

// Letting go of a tuck, however brief it was, has the kicking leg all the way out within 110 ms. It
// stays out for as long as the button is left alone.
pub fn letting_go_extends_the_leg(take dance: Dance, wait: Size) -> Bool {
  proved require dance.phase is :leaping(tucked)
    and tucked.flight.fold > 0
    and 110 <= wait < tucked.flight.time_left()
  claim result

  dance.release()
  proof as_the_leg_goes_out(dance, wait)
  dance.advance(wait)
  dance.phase is :leaping(attempt) and attempt.flight.fold == 0 and attempt.flight.kick == 110
}

proof fn as_the_leg_goes_out(start: Dance, count: Int) {
  require start.phase is :leaping(tucked)
    and tucked.flight.fold > 0
    and 0 <= count < tucked.flight.time_left()
  require not start.is_held
  claim if after_ticks(start, count) is some(now) and start.phase is :leaping(before) {
    not now.is_held
      and now.phase is :leaping(after)
      and after.flight.time_left() == before.flight.time_left() - count
      and after.flight.fold == max(before.flight.fold - count, 0)
      and after.flight.kick == min(before.flight.kick + count, 110)
  }

  if count > 0 { as_the_leg_goes_out(start, count - 1) }
}

// At any moment of any leap, a player who lets go, and presses no more, wins the hat if the spark
// was green, and otherwise doesn't.
pub fn green_means_the_hat(take dance: Dance, leap: Attempt) -> Bool {
  proved require dance.phase == :leaping(leap)
  claim result

  hats = dance.contest.trophies.size
  dance.release()
  proof as_the_leap_flies(dance, leap, leap.flight.time_left())
  dance.advance(leap.flight.time_left())
  dance.contest.trophies.size == hats + if is_spark_green(leap) { 1 } else { 0 }
}

// While the button stays as it is, up or down, the dance flies the leap just as green.stet does.
proof fn as_the_leap_flies(start: Dance, leap: Attempt, count: Int) {
  require start.phase == :leaping(leap)
  require 0 <= count <= leap.flight.time_left()
  claim if after_ticks(start, count) is some(now) {
    (if start.is_held { held_on(leap, count) } else { left_alone(leap, count) }) is some(flown)
      and flown.flight.time_left() == leap.flight.time_left() - count
      and has_flown(start, now, flown)
  }

  claim if after_ticks(start, count) is some(now) and count == leap.flight.time_left() {
    now.last_leap is some(flown) and now.lesson == lesson_for(flown, start.tuck)
  }

  if count > 0 { as_the_leap_flies(start, leap, count - 1) }
}

// Whether the leap in `start` has got as far as `flown`, with no press or release on the way.
spec fn has_flown(start: Dance, now: Dance, flown: Attempt) -> Bool {
  hats = start.contest.trophies.size
  now.is_held == start.is_held
    and if flown.flight.time_left() > 0 {
      now.phase == :leaping(flown) and now.tuck == start.tuck and now.contest.trophies.size == hats
    } else {
      now.phase is :recovering(_, _)
        and now.last_leap == flown
        and now.contest.trophies.size == hats + if flown.outcome() == :won { 1 } else { 0 }
    }
}

// Whatever came before it in the leap, if a last tuck earns "Tuck for longer", then a longer one
// from the same start wins the hat. The tuck may be let go, or dropped as a pause ends.
pub fn a_longer_tuck_wins(dance: Dance, leap: Attempt, length: Size, is_dropped: Bool) -> Bool {
  proved require dance.phase == :leaping(leap) and not dance.is_held
  proved require length <= leap.flight.time_left()
  claim result

  fallen = after_last_tuck(dance, leap, length, is_dropped)
  fall = fallen.last_leap else return false
  if fallen.lesson != lesson_for(fall, copy leap) { return false }
  if fallen.lesson != :tuck_longer { return true }
  longer = time_to_green(leap, fall) else return false
  proof green.the_spark_only_goes_forward(leap, longer, length)
  longer > length
    and after_last_tuck(dance, leap, longer, false).contest.trophies.size
      == dance.contest.trophies.size + 1
}

// Tucks for `length`, and presses no more until the leap has landed.
fn after_last_tuck(take dance: Dance, leap: Attempt, length: Int, is_dropped: Bool) -> Dance {
  proved require dance.phase == :leaping(leap) and not dance.is_held
  proved require 0 <= length <= leap.flight.time_left()
  spec hats = (old dance).contest.trophies.size
  claim held_on(leap, length) is some(let_go)
    and left_alone(let_go, let_go.flight.time_left()) is some(flown)
    and result.last_leap == flown
    and flown.flight.time_left() == 0
    and flown.flight.landing_angle() == let_go.flight.landing_angle()
    and result.contest.trophies.size == hats + if flown.outcome() == :won { 1 } else { 0 }
  claim if result.last_leap is some(flown) and lesson_for(flown, leap) returns lesson {
    result.lesson == lesson
  }

  dance.press()
  proof as_the_leap_flies(dance, leap, length)
  dance.advance(length)
  if is_dropped { dance.relax() } else { dance.release() }
  if dance.phase is :leaping(let_go) {
    time_left = let_go.flight.time_left()
    proof as_the_leap_flies(dance, let_go, time_left)
    proof green.it_stays_settled(let_go, 0, time_left)
    dance.advance(time_left)
  }

  dance
}
