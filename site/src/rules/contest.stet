// The rounds of a dance. As in the high jump, three misses at one height end it.
import json { Json }
import ./attempt { Attempt, landing_at }
import ./beat { Timing }
import ./marks { Figure, figure_for, is_steady, on_beat_marks, steady_marks }

pub const rounds = 7
pub const tries = 3

// A won hat, with the leap that won it.
pub data Trophy { attempt: Attempt, timing: Timing }

pub type Contest {
  pub readonly trophies: List<Trophy> = [],
  // These are at the current height. They aren't counted at the first, which is for learning.
  pub readonly misses: Int = 0,
}
  claim @trophies.size <= 7 and 0 <= @misses <= 3
  claim if @trophies.is_empty() { @misses == 0 }
  // Every trophy is for a finished leap, in which a foot was first and the landing was upright.
  claim every trophy in @trophies {
    trophy.attempt.flight.time_left() == 0
      and trophy.attempt.first_touch?.part == :foot
      and landing_at(trophy.attempt.flight.angle) == :upright
  }
  // The first was won at 3.10 m, and each of the others 30 cm above the one before.
  claim every round, trophy in @trophies { trophy.attempt.hat_height == 310 + 30 * round }

// The browser keeps the trophies, for the strip.
pub Contest is Json { skip misses }

pub fn Contest.new() -> Contest { Contest {} }

// The first round is 0, and the height is in centimeters.
pub fn hat_height_in(round: Size) -> Int { 310 + 30 * round }

pub fn Contest.round(self) -> Int { min(@trophies.size, rounds - 1) }
pub fn Contest.hat_height(self) -> Int { hat_height_in(@round()) }
pub fn Contest.is_won(self) -> Bool { @trophies.size == rounds }

pub fn Contest.is_over(self) -> Bool {
  claim result == (@trophies.size == 7 or @misses == 3)

  @is_won() or @misses == tries
}

// This is worked out from the trophies, and never kept, so it can't get out of step with them.
pub fn Contest.score(self) -> Int {
  claim result == @trophies.sum(marks_due)
  claim 10 * @trophies.size <= result <= 28 * @trophies.size

  @trophies.sum(trophy => trophy.marks())
}

pub fn Contest.beats(self, other: Contest) -> Bool { @score() > other.score() }

pub fn Contest.record(edit self, attempt: Attempt, timing: Timing) {
  require not @is_over() and attempt.flight.time_left() == 0
  require attempt.hat_height == @hat_height()
  spec is_won = attempt.outcome() == :won
  claim if is_won {
    identical(@trophies, old @trophies + [Trophy { attempt, timing }])
  }

  claim if is_won {
    @misses == 0 and (@is_won() or @hat_height() > old @hat_height())
  }

  claim @trophies.sum(marks_due)
    == old @trophies.sum(marks_due) + if is_won { marks_due(Trophy { attempt, timing }) } else { 0 }
  claim if not is_won { identical(@trophies, old @trophies) }
  claim if not is_won and not @trophies.is_empty() { @misses == old @misses + 1 }

  if attempt.outcome() == :won {
    @trophies.push(Trophy { attempt, timing })
    @misses = 0
  } else if not @trophies.is_empty() {
    @misses += 1
  }
}

pub fn Trophy.figure(self) -> Figure {
  kick = @attempt.first_touch else panic("a trophy's hat was kicked")
  figure_for(kick.flight.angle, @attempt.flight.angle)
}

pub fn Trophy.is_steady(self) -> Bool { is_steady(@attempt.flight.angle) }

pub fn Trophy.marks(self) -> Int {
  claim result == marks_due(self)

  for_beat = if @timing == :on_beat { on_beat_marks } else { 0 }
  @figure().marks + for_beat + if @is_steady() { steady_marks } else { 0 }
}

// These are README.md's own numbers, so that a change to a table can't change the rule too.
pub spec fn marks_due(trophy: Trophy) -> Int {
  (kick, landing) = (trophy.attempt.first_touch?.flight.angle else 0, trophy.attempt.flight.angle)
  for_figure = if landing < 540_000 {
    10
  } else if landing < 900_000 {
    if kick < 360_000 { 14 } else { 18 }
  } else {
    22
  }

  for_beat = if trophy.timing == :on_beat { 3 } else { 0 }
  for_figure + for_beat + if (landing + 10_000).floor_mod(360_000) <= 20_000 { 3 } else { 0 }
}

// How the landing was timed.
pub fn Trophy.remark(self) -> Str {
  if @timing == :on_beat { "on beat" } else { @timing.name }
}

// Heights are told to the player in meters.
pub fn in_meters(height: Int) -> Text { "{height / 100}.{(height % 100).zero_pad(2)} m" }
