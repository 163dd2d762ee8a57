// When letting go of a tuck would win the hat. The spark, the dial and the coach call that green.
import ./attempt { Attempt, Touch, hat_position, hat_radius, touch, upright_leeway }
import ./body { Shapes, top_speed }
import ./flight { full_turn }

part proofs/green

// This flies the rest of the leap, with no more tucking, until its outcome is settled.
pub fn is_spark_green(attempt: Attempt) -> Bool {
  claim if left_alone(attempt, attempt.flight.time_left()) is some(landed) {
    result == (landed.outcome() == :won)
  }

  claim if result { attempt.landing() == :upright }

  var ahead = copy attempt
  while ahead.landing() == :upright and ahead.first_touch is none and ahead.flight.time_left() > 0 {
    invariant left_alone(attempt, ahead.flight.elapsed - attempt.flight.elapsed) == ahead
    invariant ahead.flight.landing_angle() == attempt.flight.landing_angle()

    ahead.step(false)
  }

  proof it_stays_settled(
    attempt,
    ahead.flight.elapsed - attempt.flight.elapsed,
    attempt.flight.time_left(),
  )
  ahead.outcome() == :won
}

// The leap after so many more milliseconds with the button up. It's none if it has landed sooner.
pub spec fn left_alone(attempt: Attempt, count: Int) -> Attempt? {
  if count <= 0 { return attempt }
  stepped(try left_alone(attempt, count - 1), false)
}

// The same, with the button down.
pub spec fn held_on(attempt: Attempt, count: Int) -> Attempt? {
  if count <= 0 { return attempt }
  stepped(try held_on(attempt, count - 1), true)
}

fn stepped(take attempt: Attempt, is_tucked: Bool) -> Attempt? {
  if attempt.flight.time_left() == 0 { return none }
  attempt.step(is_tucked)
  attempt
}

pub proof fn it_stays_settled(attempt: Attempt, from: Int, to: Int) {
  require 0 <= from <= to
  claim if left_alone(attempt, to) is some(after) {
    left_alone(attempt, from) is some(before)
      and after.flight.landing_angle() == before.flight.landing_angle()
      and (before.first_touch is none or after.first_touch == before.first_touch)
  }

  if to > from { it_stays_settled(attempt, from, to - 1) }
}

pub proof fn the_spark_only_goes_forward(attempt: Attempt, from: Int, to: Int) {
  require 0 <= from and 0 <= to
  claim if from <= to and held_on(attempt, to) is some(after) {
    held_on(attempt, from) is some(before)
      and before.flight.landing_angle() <= after.flight.landing_angle()
  }

  if to > from { the_spark_only_goes_forward(attempt, from, to - 1) }
}

// A pass of the spark over the top of the dial. `tuck` is the leap as its tuck began, and `turns`
// is how many somersaults the dancer makes if he lets go on this pass.
pub data Pass { tuck: Attempt, turns: Int }

// The turns of the pass that the spark is on, or else of its next.
pub fn turns_ahead(attempt: Attempt) -> Int {
  spec angle = attempt.flight.landing_angle()
  claim 360_000 * result - 320_000 < angle <= 360_000 * result + 40_000

  (attempt.flight.landing_angle() - upright_leeway).ceil_div(full_turn)
}

// Whether the dancer will land before the spark can be in the green or the white.
pub fn is_too_late(attempt: Attempt) -> Bool {
  attempt.flight.furthest_angle() < turns_ahead(attempt) * full_turn - upright_leeway
}

// The first and the last of a run of the spark's angles, which go on counting past a full turn.
pub data Stretch { from: Int, to: Int }

// Where the spark is green on a pass. Every millisecond is tried, since a foot that only grazes the
// hat can leave gaps of just one.
pub fn forecast(pass: Pass) -> List<Stretch> {
  var ahead = copy pass.tuck, shapes = Shapes(), green = List<Stretch>(), was_green = false
  while ahead.flight.time_left() > 0 and turns_ahead(ahead) <= pass.turns {
    angle = ahead.flight.landing_angle()
    is_green = turns_ahead(ahead) == pass.turns
      and ahead.landing() == :upright
      and foreseen_touch(ahead, edit shapes)?.part == :foot
    if is_green and not was_green { green.push(Stretch { from: angle, to: angle }) }
    if is_green { green[green.size - 1].to = angle }
    was_green = is_green
    ahead.step(true)
  }

  green
}

// How long `tuck` had to be held from its start, to get to the green that the dial showed ahead of
// the spark as it was let go. The spark then stays put, so it was where `landed` has it.
pub fn time_to_green(tuck: Attempt, landed: Attempt) -> Int? {
  claim if result is some(time) {
    0 <= time <= tuck.flight.time_left()
      and held_on(tuck, time) is some(longer)
      and longer.flight.landing_angle() > landed.flight.landing_angle()
      and is_spark_green(longer)
  }

  green = try forecast(Pass { tuck, turns: turns_ahead(landed) })
    .first_where(stretch => stretch.from > landed.flight.landing_angle())
  var ahead = copy tuck
  while ahead.flight.landing_angle() < green.from {
    invariant held_on(tuck, ahead.flight.elapsed - tuck.flight.elapsed) == ahead

    if ahead.flight.time_left() == 0 { return none }
    ahead.step(true)
  }

  // The forecast is only tested, so the spark has the last word.
  if not is_spark_green(ahead) { return none }
  ahead.flight.elapsed - tuck.flight.elapsed
}

// The leap's first touch, with no more tucking. A forecast needs hundreds of these within a frame,
// so this skips the milliseconds in which no part could get to the hat.
fn foreseen_touch(attempt: Attempt, edit shapes: Shapes) -> Touch? {
  if attempt.first_touch is not none { return attempt.first_touch }
  var flight = copy attempt.flight, stride = 1
  while stride <= flight.time_left() {
    flight = flight.opened_for(stride)
    gap = shapes.distance(flight, hat_position(attempt.hat_height)) - hat_radius

    // The gap is rounded differently from a touch, so it only says when to look for one.
    if gap < 0.01 and touch(flight, attempt.hat_height) is some(first) { return first }
    stride = max((gap / top_speed(flight)).ceil().to_int_clamped(), 1)
  }

  none
}
