// A dancer who knows the steps. He plays on the first screen, by the same button as anyone else.
import ./beat
import ./crouch
import ./dance { Dance }
import ./flight { full_turn, least_hop_time }

// He waits about as long as a person would between the takeoff and the tuck.
const reaction_time = 200

pub fn perform(edit dance: Dance, milliseconds: Int) {
  for _ in 0..milliseconds {
    should_hold = wants_button(dance)
    if should_hold and not dance.is_held { dance.press() }
    if dance.is_held and not should_hold { dance.release() }
    dance.tick()
  }
}

fn wants_button(dance: Dance) -> Bool {
  since_beat = dance.time % beat.length
  match dance.phase {
    :standing(_) => since_beat == 0
    :crouching(since) if dance.is_ready_to_leap() =>
      dance.time - since < crouch.deepest_after or since_beat != 0
    :crouching(_) => since_beat < beat.length - least_hop_time
    :leaping(attempt) =>
      attempt.flight.elapsed >= reaction_time and attempt.flight.landing_angle() < full_turn
    :hopping(_) | :recovering(_, _) => false
  }
}
