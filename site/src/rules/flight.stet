// A dancer in the air, a millisecond at a time. Heights are in millimeters and angles are in
// thousandths of a degree, so that a spin in degrees a second is also the turn in one step.
import json { Json }
import ./beat

// A hop is in the air for at least this long, and at most for a beat.
pub const least_hop_time = 450

// A leap hangs in the air for whole beats, so one that starts on the beat lands on it.
pub const leap_time = 3 * beat.length

pub const degree = 1000
pub const full_turn = 360 * degree

// A leap that's never tucked turns half way round, and comes down on its head.
const open_spin = full_turn / 2 / leap_time

// How long it takes to fold into a tuck, or to open out of one.
pub const folding_time = 110

pub type Rise = Int where 0 <= it <= 3000
pub type HopTime = Int where least_hop_time <= it <= beat.length
type Folding = Int where 0 <= it <= folding_time

pub type Jump = hop(HopTime) | leap

pub fn Jump.duration(self) -> Int {
  match self {
    :hop(time) => time
    :leap => leap_time
  }
}

// The arc that the body's center follows. It's settled at takeoff.
pub data Path { jump: Jump, rise: Rise }

pub fn Path.height_at(self, elapsed: Int) -> Int {
  require 0 <= elapsed <= @jump.duration()
  claim 0 <= result <= @rise
  claim if elapsed == 0 or elapsed == @jump.duration() { result == 0 }
  claim if 2 * elapsed == @jump.duration() { result == @rise }

  duration = @jump.duration()
  4 * @rise * (elapsed * (duration - elapsed)) / (duration * duration)
}

// A hop goes straight up and down. A higher leap is a harder one, since its tuck is faster.
fn Path.spin(self, is_tucked: Bool) -> Int {
  match @jump {
    :hop(_) => 0
    :leap => if is_tucked { open_spin + 210 + @rise / 8 } else { open_spin }
  }
}

pub type Flight {
  pub readonly path: Path,
  pub readonly elapsed: Int = 0,
  // The dancer turns forward from upright, and this goes on counting past a full turn.
  pub readonly angle: Int = 0,
  // These say how far the body is into the tuck, and how far the kicking leg is out.
  pub readonly fold: Folding = 0,
  pub readonly kick: Folding = 0,
  has_tucked: Bool = false,
}
  claim 0 <= @elapsed <= @path.jump.duration()
  claim 0 <= @angle <= @elapsed * degree
  claim @has_tucked == (@fold > 0 or @kick > 0)

pub Flight is Json

pub fn Flight.new(path: Path) -> Flight { Flight { path } }

pub fn Flight.time_left(self) -> Int { @path.jump.duration() - @elapsed }
pub fn Flight.height(self) -> Int { @path.height_at(@elapsed) }

// The angle that the dancer will land at, with no more tucking.
pub fn Flight.landing_angle(self) -> Int { @angle + @path.spin(false) * @time_left() }

// The angle that he'll land at if he tucks all the way down.
pub fn Flight.furthest_angle(self) -> Int { @angle + @path.spin(true) * @time_left() }

pub fn Flight.step(edit self, is_tucked: Bool) {
  require @time_left() > 0
  claim @path == old @path and @elapsed == old @elapsed + 1

  // A tuck spins a leap faster than an open body does.
  claim if @path.jump == :leap {
    if is_tucked { @angle - old @angle > open_spin } else { @angle - old @angle == open_spin }
  }

  claim if not is_tucked { @landing_angle() == old @landing_angle() }
  claim if @path.jump is :hop(_) { @angle == old @angle }

  // Holding the button folds the body and draws the leg in. Letting go unfolds it and sends the leg
  // out, which nothing else does. Each takes 110 ms.
  claim @fold == if is_tucked { min(old @fold + 1, 110) } else { max(old @fold - 1, 0) }
  claim @kick
    == if old @has_tucked and not is_tucked {
      min(old @kick + 1, 110)
    } else {
      max(old @kick - 1, 0)
    }

  @elapsed += 1
  @angle += @path.spin(is_tucked)
  @has_tucked = @has_tucked or is_tucked
  @fold = eased(@fold, is_tucked)
  @kick = eased(@kick, @has_tucked and not is_tucked)
}

// A claim can't call a method that edits, so claims use this.
pub fn Flight.stepped(take self, is_tucked: Bool) -> Flight {
  require @time_left() > 0

  @step(is_tucked)
  self
}

// The flight after some more milliseconds with the button up, without a step for each.
pub fn Flight.opened_for(self, time: Int) -> Flight {
  require 0 <= time <= @time_left()

  Flight {
    ..self,
    elapsed: @elapsed + time,
    angle: @angle + @path.spin(false) * time,
    fold: max(@fold - time, 0),
    kick: if @has_tucked { min(@kick + time, folding_time) } else { 0 },
  }
}

pub proof fn opening_is_stepping(flight: Flight, time: Int) {
  require 0 <= time < flight.time_left()
  claim flight.opened_for(0) == flight
  claim flight.opened_for(time).stepped(false) == flight.opened_for(time + 1)
}

fn eased(amount: Folding, is_growing: Bool) -> Folding {
  if is_growing { min(amount + 1, folding_time) } else { max(amount - 1, 0) }
}

// Flies a step for each entry of `tucks`, which says whether the button is held during it.
pub fn flown(path: Path, tucks: [Bool]) -> Flight {
  require tucks.size <= path.jump.duration()
  claim result.path == path and result.elapsed == tucks.size
  claim if path.jump == :leap { 100 * tucks.size <= result.angle <= 685 * tucks.size }

  var flight = Flight(path)
  for is_tucked in tucks { flight.step(is_tucked) }

  flight
}

// However two dancers tuck, they're at the same height at every moment, and they land together.
pub proof fn tucking_leaves_the_path_alone(path: Path, tucks: [Bool], other_tucks: [Bool]) {
  require tucks.size == other_tucks.size <= path.jump.duration()
  claim flown(path, tucks).height() == flown(path, other_tucks).height()
  claim flown(path, tucks).time_left() == flown(path, other_tucks).time_left()
}
