// What went wrong in a leap, and so what to do in the next.
import ./attempt { Attempt }
import ./crouch
import ./flight { full_turn }
import ./green { time_to_green }
import ./marks { nearest_turns }

pub table Lesson | words: Str {
  foot_first     | "A foot has to touch the hat first."
  too_low        | "That was too low. Hop more, and crouch deeper."
  aim_better     | "Tuck at once, and aim for the middle of the green."
  too_far        | "That spun too far. Let go of the tuck sooner."
  no_tuck        | "Hold again in the air, to tuck."
  tuck_longer    | "Tuck for longer, until the spark is in the green."
  too_late       | "That tuck came too late. Start it sooner."
}

// `last_tuck` is the same leap as `landed`, as it was when its last tuck began.
pub fn lesson_for(landed: Attempt, last_tuck: Attempt?) -> Lesson? {
  proved require landed.flight.time_left() == 0
  claim (result is none) == (landed.outcome() == :won)
  claim if result == :tuck_longer {
    last_tuck is some(tuck) and time_to_green(tuck, landed) is not none
  }

  // He spun too far just when he fell past the turn that he was going for. After a kick that's the
  // nearest, where a half counts up. With no touch it's the first, if he leapt high enough.
  spec angle = landed.flight.angle
  claim (result == :too_far) == match landed.first_touch?.part {
    some(:foot) => 40_000 < angle % 360_000 < 180_000
    some(:other) => false
    none => angle > 400_000
      and 40_000 < angle % 360_000 < 320_000
      and crouch.reach_of(landed.flight.path.rise) >= landed.hat_height
  }

  is_low = crouch.reach_of(landed.flight.path.rise) < landed.hat_height
  turns = if landed.is_kicked() { nearest_turns(landed.flight.angle) } else { 1 }
  match landed.outcome() {
    :won => none
    :foul => :foot_first
    :missed | :fell if is_low and not landed.is_kicked() => :too_low
    :missed => :aim_better
    :fell if landed.flight.angle > turns * full_turn => :too_far
    :fell => {
      tuck = last_tuck else return :no_tuck
      if time_to_green(tuck, landed) is not none { return :tuck_longer }
      if turns == 1 and is_low { :too_low } else { :too_late }
    }
  }
}
