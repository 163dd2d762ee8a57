// The hat: on its pole, tumbling down after a touch, and put up again.
import browser
import ../rules/attempt { Attempt, hat_position }
import ../rules/body { Body }
import ../rules/contest { rounds }
import ../rules/dance { Dance, recovery_time }
import ../rules/flight { leap_time }
import ../rules/point { Point, at }
import ../rules/pose { ease }
import ./person
import ./ink { Pen }

// The pole goes up, and gets a new hat, at the end of the dancer's recovery.
const raising_time = 700

// How high the end of the pole is, which lags behind the round for a moment after a win.
pub fn pole_height(dance: Dance) -> F64 {
  next = F64(dance.contest.hat_height())
  :recovering(since, attempt) = dance.phase else return next
  last = F64(attempt.hat_height)
  last + (next - last) * raising(dance.time - since)
}

fn raising(since_landing: Int) -> F64 {
  ease(since_landing - recovery_time + raising_time, raising_time)
}

pub fn pole_tip(dance: Dance) -> Point { at(hat_position(0).x, pole_height(dance)) }

// The time since the hat was knocked off, and the leap that did it.
pub fn knock(dance: Dance) -> (Int, Attempt)? {
  (attempt, elapsed) = match dance.phase {
    :leaping(attempt) => (attempt, attempt.flight.elapsed)
    :recovering(since, attempt) => (attempt, leap_time + dance.time - since)
    :standing(_) | :crouching(_) | :hopping(_) => return none
  }

  touch = try attempt.first_touch
  (elapsed - touch.flight.elapsed, attempt)
}

// This is 1 while a hat is on the pole, and 0 once it's knocked off, until the next one goes up.
fn presence(dance: Dance) -> F64 {
  if knock(dance) is none { return 1.0 }
  :recovering(since, _) = dance.phase else return 0.0
  if dance.contest.is_over() { 0.0 } else { raising(dance.time - since) }
}

// A black hat would be lost against the night sky without this.
pub fn draw_halo(pen: Pen, dance: Dance) {
  ink.glow(pen, pole_tip(dance), 62.0, "255 232 180", 0.6 * presence(dance))
}

pub fn draw(pen: Pen, dance: Dance, dancer: Body) {
  if presence(dance) > 0.0 { draw_on_pole(pen, dance, presence(dance)) }
  (since_touch, attempt) = knock(dance) else return
  ink.faded(pen, 1.0 - presence(dance), () => {
    draw_falling(pen, attempt, since_touch, resting_place(dance, dancer))
  })
}

fn draw_on_pole(pen: Pen, dance: Dance, size: F64) {
  sway = 5.0 * (F64(dance.time) / 380.0).sin()
  ink.placed(pen, pole_tip(dance), turn: sway - 8.0, size: size, () => person.draw_hat(pen))
}

// A hat comes down on the floor, but the last one of all comes down on the champion's head.
fn resting_place(dance: Dance, dancer: Body) -> Point {
  is_crown = match dance.phase {
    :leaping(attempt) => dance.contest.round() == rounds - 1 and attempt.outcome() == :won
    else => dance.contest.is_won()
  }

  if is_crown { dancer.head + at(0.0, 18.0).turned(dancer.gaze) } else { at(118.0, 13.0) }
}

// A kick sends the hat up in a spin, and a bump only tips it off.
fn draw_falling(pen: Pen, attempt: Attempt, since_touch: Int, to: Point) {
  (toss, duration, turns) = if attempt.is_kicked() { (540.0, 1500, 3.0) } else { (200.0, 900, 1.0) }
  share = min(F64(since_touch) / F64(duration), 1.0)
  from = hat_position(attempt.hat_height)
  lift = toss * share * (1.0 - share) * (1.0 - share)
  position = at(from.toward(to, share).x, from.toward(to, share * share).y + lift)
  ink.placed(pen, position, turn: 360.0 * turns * share, () => person.draw_hat(pen))
}
