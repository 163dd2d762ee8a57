// A whole dance, played with one button. It moves a millisecond at a time, so that it comes out the
// same at any frame rate.
//
// A dancer who is standing crouches at a press, and hops or leaps at the release. A hop brings him
// back to his feet. A leap is judged as it lands, and he then recovers before he can jump again.
//
// After the type come the passing of time, the button, and what can be asked of a dance.
import ./attempt { Attempt, is_next_step, landing_at }
import ./beat
import ./contest { Contest, Trophy }
import ./crouch
import ./flight { Flight, Path }
import ./green { Pass, held_on, is_spark_green, left_alone, time_to_green, turns_ahead }
import ./lessons { Lesson, lesson_for }
import ./tally { Tally }

part proofs/dance, proofs/tick

// After a leap, the dancer takes this long to bow or to pick himself up.
pub const recovery_time = 3 * beat.length

// A tap that ends this close to the end of a hop or a recovery is kept for the next hop.
const rebound_time = 150

// Momentum starts to drain once the dancer has stood for this long.
const rest_time = 5 * beat.length

// A crouch that can't reach the hat ends after this long, so that it needn't cost a try.
const giving_up_time = 3 * beat.length

pub type Phase =
  | standing(since: Int)
  | crouching(since: Int)
  | hopping(Flight)
  | leaping(Attempt)
  | recovering(since: Int, attempt: Attempt)

pub type Dance {
  pub readonly time: Int = 0,
  pub readonly phase: Phase = :standing(0),
  pub readonly tally: Tally = Tally(),
  pub readonly contest: Contest = Contest(),
  pub readonly is_held: Bool = false,
  pub readonly last_landing: Int? = none,
  // These are kept until the next hop lands, so that there's time to learn from them. The lesson is
  // worked out once, at the landing, since it can take a forecast.
  pub readonly last_leap: Attempt? = none,
  pub readonly lesson: Lesson? = none,
  pressed_at: Int = 0,
  will_rebound: Bool = false,
  // The leap that's under way, as it was when its latest tuck began.
  tuck: Attempt? = none,
}
  claim 0 <= @pressed_at <= @time
  claim if @phase is :crouching(since) { @is_held and @pressed_at <= since }
  claim if @will_rebound { not @is_held and is_nearly_free(self) }
  claim if @is_held and @phase is :leaping(attempt) {
    @tuck is some(tuck)
      and tuck.flight.path == attempt.flight.path
      and attempt.flight.elapsed - tuck.flight.elapsed == @time - @pressed_at
  }
  claim if @phase is not :leaping(_) { @tuck is none }
  claim match @phase {
    :standing(since) | :crouching(since) => 0 <= since <= @time and not @contest.is_over()
    :hopping(flight) => flight.time_left() > 0 and not @contest.is_over()
    :leaping(attempt) => attempt.flight.time_left() > 0
      and not @contest.is_over()
      and attempt.hat_height == @contest.hat_height()
    :recovering(since, _) => 0 <= since <= @time
  }
  // No way of pressing the button gets more out of the tune than one point a beat.
  claim @tally.streak * 600 <= @time - time_aloft(@phase) + 100
  // No method, even one that's added later, turns the clock back, or changes or loses a trophy.
  claim every method {
    @time >= old @time and every round, trophy in old @contest.trophies {
      identical(@contest.trophies[round], trophy)
    }
  }

pub fn Dance.new() -> Dance { Dance {} }

// This is what the page calls. It's exactly that many ticks, so all that's claimed of a tick holds
// in each of its milliseconds.
pub fn Dance.advance(edit self, milliseconds: Int) {
  claim @time == old @time + max(milliseconds, 0) and @is_held == old @is_held
  claim is_end_in_order(old self, self)
  claim identical(after_ticks(old self, milliseconds), some(self))

  for count in 0..milliseconds {
    invariant identical(after_ticks(old self, count), some(self))

    @tick()
  }
}

// One millisecond. What these claims say is spelled out in proofs/tick.stet.
pub fn Dance.tick(edit self) {
  claim @time == old @time + 1 and @pressed_at == old @pressed_at and @is_held == old @is_held
  claim counts_the_streak(old self, self)
  claim counts_the_momentum(old self, self)
  claim keeps_to_the_path(old self, self)
  claim follows_the_phase(old self, self)
  claim judges_only_a_landed_leap(old self, self)

  match @phase {
    :standing(since) => @stand(since)
    :crouching(since) => @crouch(since)
    :hopping(flight) => @hop(flight)
    :leaping(attempt) => @leap(attempt)
    :recovering(since, _) => @recover(since)
  }
}

fn Dance.stand(edit self, since: Int) {
  proved require @phase == :standing(since)

  @time += 1
  if @time - since >= rest_time and @time % beat.length == 0 { @tally.cool_down() }
}

fn Dance.crouch(edit self, since: Int) {
  proved require @phase == :crouching(since)

  @time += 1
  if @time - since >= giving_up_time and not @is_ready_to_leap() { @phase = :standing(@time) }
}

fn Dance.hop(edit self, take flight: Flight) {
  proved require @phase == :hopping(flight)

  @time += 1
  flight.step(@is_held)
  if flight.time_left() > 0 {
    @phase = :hopping(flight)
    return
  }

  @last_landing = @time
  @last_leap = none
  @lesson = none
  @tally.land_hop(beat.timing(@time) == :on_beat)
  @phase = once_free(edit @will_rebound, @is_held, @pressed_at, @time, @tally, @contest)
}

fn Dance.leap(edit self, take attempt: Attempt) {
  proved require @phase == :leaping(attempt)

  @time += 1
  attempt.step(@is_held)
  if attempt.flight.time_left() > 0 {
    @phase = :leaping(attempt)
    return
  }

  @last_landing = @time
  @last_leap = attempt
  @lesson = lesson_for(attempt, @tuck)
  @tuck = none
  @tally.land_leap(beat.timing(@time) == :on_beat)
  @contest.record(attempt, beat.timing(@time))
  @phase = :recovering(@time, attempt)
}

fn Dance.recover(edit self, since: Int) {
  proved require @phase is :recovering(_, _)

  @time += 1
  if @time - since < recovery_time or @contest.is_over() { return }
  @phase = once_free(edit @will_rebound, @is_held, @pressed_at, @time, @tally, @contest)
}

// What the dancer does as a hop lands or a recovery ends, which uses up any press that was kept. It
// isn't a method, since a dance's claims don't hold again until it has its new phase.
fn once_free(
  edit will_rebound: Bool,
  is_held: Bool,
  pressed_at: Int,
  time: Int,
  tally: Tally,
  contest: Contest,
) -> Phase {
  if not will_rebound {
    return if is_held { :crouching(time) } else { :standing(time) }
  }

  will_rebound = false
  :hopping(Flight(crouch.spring(0, time - pressed_at, tally.momentum, contest.hat_height())))
}

pub fn Dance.press(edit self) {
  claim only_the_button_changed(old self, self)
  claim @is_held and @pressed_at == if old @is_held { old @pressed_at } else { @time }
  claim if old @phase is :standing(_) {
    @phase == :crouching(@time)
  } else {
    identical(@phase, old @phase)
  }

  if not @is_held { @pressed_at = @time }
  if not @is_held and @phase is :leaping(attempt) { @tuck = attempt }
  @is_held = true
  @will_rebound = false
  if @phase is :standing(_) { @phase = :crouching(@time) }
}

pub fn Dance.release(edit self) {
  spec springs = old @is_held and old @phase is :crouching(_)
  claim only_the_button_changed(old self, self) and @pressed_at == old @pressed_at
  claim not @is_held

  // A quick tap lands a beat after the button went down, however soon it came up. A longer press
  // is timed from its end. Either way, that's the landing that was foretold.
  claim if springs and @time - @pressed_at <= 150 {
    @phase is :hopping(_) and @next_landing() == @pressed_at + 600
  }

  claim if springs and @time - @pressed_at > 150 {
    @next_landing() == @time + if @phase is :hopping(_) { 450 } else { 1800 }
  }

  claim @next_landing() == old @next_landing()

  // The jump is the one that was aimed, and a leap begins upright, with nothing touched.
  claim if springs {
    flight_in(@phase) is some(flight) and old @aim() == flight.path and flight.elapsed == 0
  }

  claim if springs and @phase is :leaping(attempt) {
    attempt.first_touch is none and attempt.snapshots.is_empty()
  }

  // A press that ends in the last 150 ms of a hop, or of the recovery from a leap, is kept until
  // that's over. One that ends any earlier starts nothing.
  claim if not springs { identical(@phase, old @phase) }
  claim @will_rebound == if old @is_held { is_nearly_free(old self) } else { old @will_rebound }

  if not @is_held { return }
  if @aim() is some(path) { @phase = launch(path, @contest.hat_height()) }
  @is_held = false
  @will_rebound = match @phase {
    :hopping(flight) => flight.time_left() <= rebound_time
    :recovering(since, _) =>
      @time - since >= recovery_time - rebound_time and not @contest.is_over()
    :standing(_) | :crouching(_) | :leaping(_) => false
  }
}

// Lets go of the button without a jump.
pub fn Dance.relax(edit self) {
  claim only_the_button_changed(old self, self) and @pressed_at == old @pressed_at
  claim not @is_held and @will_rebound == old @will_rebound
  claim if old @phase is :crouching(_) {
    @phase == :standing(@time)
  } else {
    identical(@phase, old @phase)
  }

  @is_held = false
  if @phase is :crouching(_) { @phase = :standing(@time) }
}

// The button never scores by itself, and never moves a dancer who is in the air.
spec fn only_the_button_changed(before: Dance, after: Dance) -> Bool {
  after.time == before.time
    and identical(after.tally, before.tally)
    and identical(after.contest, before.contest)
    and (flight_in(before.phase) is none or identical(after.phase, before.phase))
}

fn launch(path: Path, hat_height: Int) -> Phase {
  match path.jump {
    :hop(_) => :hopping(Flight(path))
    :leap => :leaping(Attempt(path.rise, hat_height))
  }
}

pub fn Dance.is_over(self) -> Bool {
  @contest.is_over() and @phase is :recovering(since, _) and @time - since >= recovery_time
}

// How far the tune has got. It stops when a dance is lost, and plays on for a champion.
pub fn Dance.tune_time(self) -> Int {
  if @is_over() and not @contest.is_won() and @phase is :recovering(since, _) {
    return since + recovery_time
  }

  @time
}

// The jump that letting go would start now, if the dancer is crouching.
pub fn Dance.aim(self) -> Path? {
  // A crouch of less than 0.4 s makes a hop. A deep one with the momentum for the hat reaches it.
  claim (result is none) == (@phase is not :crouching(_))
  claim if @phase is :crouching(began) and result is some(path) {
    (path.jump == :leap) == (@time - began >= 400)
      and if @time - began >= 900 {
        (crouch.reach_of(path.rise) == @contest.hat_height()) == @is_ready_to_leap()
      }
  }

  claim if result is some(leap) and leap.jump == :leap {
    crouch.reach_of(leap.rise) <= @contest.hat_height()
  }

  :crouching(since) = @phase else return none
  crouch.spring(@time - since, @time - @pressed_at, @tally.momentum, @contest.hat_height())
}

// When the jump that's under way will land, or else the one that letting go would start.
pub fn Dance.next_landing(self) -> Int? {
  if flight_in(@phase) is some(flight) { return @time + flight.time_left() }
  @time + (try @aim()).jump.duration()
}

// The spark's present or next pass over the top, while the dancer is tucked in a leap.
pub fn Dance.pass(self) -> Pass? {
  claim (result is not none) == (@is_held and @phase is :leaping(_))

  :leaping(attempt) = @phase else return none
  if not @is_held { return none }
  Pass { tuck: try @tuck, turns: turns_ahead(attempt) }
}

pub fn Dance.is_ready_to_leap(self) -> Bool {
  // The first hat takes two hops, and the last takes all eight, so none is out of reach.
  claim result == (@tally.momentum >= min(@contest.trophies.size, 6) + 2)

  @tally.momentum >= crouch.momentum_for(@contest.hat_height())
}

pub fn flight_in(phase: Phase) -> Flight? {
  match phase {
    :hopping(flight) => flight
    :leaping(attempt) => attempt.flight
    :standing(_) | :crouching(_) | :recovering(_, _) => none
  }
}

pub fn is_cheering(phase: Phase) -> Bool {
  phase is :recovering(_, attempt) and attempt.outcome() == :won
}

// Whether the dancer is within 150 ms of being free to jump again.
spec fn is_nearly_free(dance: Dance) -> Bool {
  match dance.phase {
    :hopping(hop) => hop.time_left() <= 150
    :recovering(since, _) => since + 1800 - dance.time <= 150 and not dance.contest.is_over()
    :standing(_) | :crouching(_) | :leaping(_) => false
  }
}

fn time_aloft(phase: Phase) -> Int { flight_in(phase)?.elapsed else 0 }
