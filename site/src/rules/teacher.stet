// A dancer who knows the steps, and uses the same button as anyone else. He dances all seven hats
// behind the title, and one leap of that dance in a showing.
import ./attempt { Attempt }
import ./beat
import ./crouch
import ./dance { Dance }
import ./flight { degree, folding_time, full_turn, least_hop_time }
import ./marks { Figure }

// He waits about as long as a person would between the takeoff and the tuck.
const reaction_time = 200

pub fn perform(edit dance: Dance, milliseconds: Int) {
  for _ in 0..milliseconds {
    should_hold = wants_button(dance)
    if should_hold and not dance.is_held { dance.press() }
    if dance.is_held and not should_hold { dance.release() }
    dance.tick()
  }
}

// His whole dance, up to the moment when he first has the momentum for this figure.
pub fn ready_for(figure: Figure) -> Dance {
  var dance = Dance()
  while figure_in(dance.contest.round()) != figure or not dance.is_ready_to_leap() {
    perform(edit dance, 1)
  }

  dance
}

fn wants_button(dance: Dance) -> Bool {
  since_beat = dance.time % beat.length
  match dance.phase {
    :standing(_) => since_beat == 0
    :crouching(since) if dance.is_ready_to_leap() =>
      dance.time - since < crouch.deepest_after or since_beat != 0
    :crouching(_) => since_beat < beat.length - least_hop_time
    :leaping(attempt) => wants_tuck(attempt, figure_in(dance.contest.round()), dance.is_held)
    :hopping(_) | :recovering(_, _) => false
  }
}

table figure_in(round: Int) -> Figure {
  0     => :single
  1..=4 => :kick_and_turn
  5     => :double
  else  => :triple
}

// When his first tuck begins, and where the spark is when he lets go of it to kick.
table first_tuck(figure: Figure) -> (Int, Int) {
  :single or :kick_and_turn => (reaction_time, full_turn)
  :double                   => (reaction_time, 600 * degree)
  :triple                   => (reaction_time / 2, 600 * degree)
}

// Once he has kicked, and his leg is all the way out, he tucks for the rest of his somersaults.
fn wants_tuck(attempt: Attempt, figure: Figure, is_tucked: Bool) -> Bool {
  flight = attempt.flight
  if attempt.first_touch is none {
    (start, end) = first_tuck(figure)
    return flight.elapsed >= start and flight.landing_angle() < end
  }

  (is_tucked or flight.kick == folding_time)
    and flight.landing_angle() < figure.somersaults * full_turn
}
