// What a dancer builds up by landing on the beat.

pub const most_momentum = 8

pub type Momentum = Int where 0 <= it <= most_momentum

pub type Tally {
  // This counts the landings on the beat since the last one that wasn't.
  pub readonly streak: Int,
  pub readonly longest_streak: Int,
  pub readonly momentum: Momentum,
}
  claim 0 <= @streak <= @longest_streak

pub fn Tally.new() -> Tally { Tally { streak: 0, longest_streak: 0, momentum: 0 } }

pub fn Tally.land_hop(edit self, is_on_beat: Bool) {
  claim @streak == if is_on_beat { old @streak + 1 } else { 0 }
  claim if is_on_beat { @momentum == min(old @momentum + 1, 8) }
  claim if not is_on_beat { @momentum == old @momentum / 2 }

  @count_landing(is_on_beat)
  @momentum = if is_on_beat { min(@momentum + 1, most_momentum) } else { @momentum / 2 }
}

// A leap at the hat spends all of the momentum, however it ends.
pub fn Tally.land_leap(edit self, is_on_beat: Bool) {
  claim @streak == if is_on_beat { old @streak + 1 } else { 0 }
  claim @momentum == 0

  @count_landing(is_on_beat)
  @momentum = 0
}

// Momentum drains from a dancer who stands about. The streak waits for the next landing.
pub fn Tally.cool_down(edit self) {
  claim @streak == old @streak and @momentum == max(old @momentum - 1, 0)

  @momentum = max(@momentum - 1, 0)
}

fn Tally.count_landing(edit self, is_on_beat: Bool) {
  claim @longest_streak == max(old @longest_streak, @streak)

  @streak = if is_on_beat { @streak + 1 } else { 0 }
  @longest_streak = max(@longest_streak, @streak)
}
