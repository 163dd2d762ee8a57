// One leap at the hat, and how it's judged.
import json { Json }
import ./body { Body }
import ./flight { Flight, Path, Rise, degree, full_turn }
import ./point { Point, at }

pub const hat_radius = 19.0

// The dancer may land this far from straight up, and stay on his feet.
pub const upright_leeway = 40 * degree

// The time between the poses that are kept of a leap.
pub const snapshot_gap = 150

pub type Part = foot | other
pub data Touch { part: Part, flight: Flight }

pub type Landing = short | upright | over
pub type Outcome = won | fell | foul | missed

pub type Attempt {
  pub readonly hat_height: Int,
  pub readonly flight: Flight,
  pub readonly first_touch: Touch? = none,
  pub readonly snapshots: List<Flight> = [],
}
  claim @flight.path.jump == :leap
  // The kick and the poses that the strip shows are moments of this same leap.
  claim if @first_touch is some(first) { is_moment_of(first.flight, @flight) }
  claim every snapshot in @snapshots { is_moment_of(snapshot, @flight) }

pub Attempt is Json

spec fn is_moment_of(moment: Flight, flight: Flight) -> Bool {
  moment.path == flight.path and moment.elapsed <= flight.elapsed
}

pub fn Attempt.new(rise: Rise, hat_height: Int) -> Attempt {
  Attempt { hat_height, flight: Flight(Path { jump: :leap, rise }) }
}

// The hat is held a little in front of the dancer.
pub fn hat_position(height: Int) -> Point { at(26.0, F64(height)) }

pub fn Attempt.step(edit self, is_tucked: Bool) {
  require @flight.time_left() > 0
  claim @flight.path == old @flight.path and @flight.elapsed == old @flight.elapsed + 1
  claim is_next_step(old self, self, is_tucked)

  @flight.step(is_tucked)
  if @first_touch is none { @first_touch = touch(@flight, @hat_height) }
  if @flight.elapsed % snapshot_gap == 0 { @snapshots.push(@flight) }
}

// Whether `after` is the same leap as `before`, a millisecond later. The first touch is looked for
// at every step, and nothing that follows can change it. A pose is kept every 150 ms.
pub spec fn is_next_step(before: Attempt, after: Attempt, is_tucked: Bool) -> Bool {
  before.flight.time_left() > 0
    and after.flight == before.flight.stepped(is_tucked)
    and after.hat_height == before.hat_height
    and after.first_touch
      == if before.first_touch is none {
        touch(after.flight, after.hat_height)
      } else {
        before.first_touch
      }
    and after.snapshots
      == if after.flight.elapsed % 150 == 0 {
        before.snapshots + [after.flight]
      } else {
        before.snapshots
      }
}

pub fn touch(flight: Flight, hat_height: Int) -> Touch? {
  spec by_foot = Body.in_leap(flight).foot_touches(hat_position(hat_height), hat_radius)
  spec by_other = Body.in_leap(flight).other_part_touches(hat_position(hat_height), hat_radius)
  claim (result is none) == (not by_foot and not by_other)
  claim (result?.part == :foot) == (by_foot and not by_other)
  claim if result is some(found) { found.flight == flight }

  (body, hat) = (Body.in_leap(flight), hat_position(hat_height))
  part =
    try part_touching(body.foot_touches(hat, hat_radius), body.other_part_touches(hat, hat_radius))
  Touch { part, flight }
}

// A foot that arrives together with another part wasn't first.
table part_touching(by_foot: Bool, by_other: Bool) -> Part? {
  _     | true  => :other
  true  | false => :foot
  false | false => none
}

// How far an angle is past the nearest upright. It's negative if it's short of that.
pub fn tilt(angle: Int) -> Int { (angle + full_turn / 2).floor_mod(full_turn) - full_turn / 2 }

pub fn landing_at(angle: Int) -> Landing {
  spec past = angle.floor_mod(360_000)
  claim (result == :upright) == (past <= 40_000 or past >= 320_000)

  if tilt(angle) < -upright_leeway { return :short }
  if tilt(angle) > upright_leeway { :over } else { :upright }
}

pub fn Attempt.landing(self) -> Landing { landing_at(@flight.landing_angle()) }

pub fn Attempt.is_kicked(self) -> Bool { @first_touch is some(touch) and touch.part == :foot }

pub fn Attempt.outcome(self) -> Outcome {
  claim (result == :won) == (@is_kicked() and @landing() == :upright)
  claim (result == :foul) == (@first_touch?.part == :other)

  // A leap that's over is judged by its first touch, and by the angle at which it really came down.
  claim if @flight.time_left() == 0 {
    (result == :won) == (@first_touch?.part == :foot and landing_at(@flight.angle) == :upright)
  }

  judge(@first_touch?.part, @landing())
}

table judge(first_touch: Part?, landing: Landing) -> Outcome {
  some(:foot)  | :upright => :won
  some(:other) | _        => :foul
  none         | :upright => :missed
  _            | _        => :fell
}
