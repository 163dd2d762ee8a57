// What's drawn in the air to help the player: how high a leap will go, and how it will land.
import browser
import ../rules/attempt { Attempt, hat_position, upright_leeway }
import ../rules/beat
import ../rules/body { center_height }
import ../rules/crouch
import ../rules/dance { Dance }
import ../rules/flight { Path, degree }
import ../rules/green { Stretch, is_spark_green }
import ../rules/marks { steady_leeway }
import ../rules/point { Point, at }
import ../rules/pose { ease }
import ./ink { Pen }
import ./motion { pulse }

const ladder_x = -52.0
const dial_radius = 132.0

pub fn draw(pen: Pen, dance: Dance, dial_green: [Stretch]) {
  match dance.phase {
    :standing(_) | :crouching(_) | :hopping(_) => draw_ladder(pen, dance)
    :leaping(attempt) if dance.is_held => draw_dial(pen, attempt, dial_green)
    :leaping(attempt) => draw_dial(pen, attempt, none)
    :recovering(since, attempt) => {
      ink.faded(pen, 1.0 - ease(dance.time - since - 400, 500), () => draw_dial(pen, attempt, none))
    }
  }

  if dance.aim() is some(path) and path.jump == :leap {
    draw_reach(pen, path, dance.contest.hat_height())
  }

  if dance.last_landing is some(landing) { draw_timing(pen, landing, dance.time - landing) }
}

// Each point of momentum lights a rose at the height that it reaches. The top one is at the hat.
fn draw_ladder(pen: Pen, dance: Dance) {
  for rung in 1..=crouch.momentum_for(dance.contest.hat_height()) {
    center = at(ladder_x, F64(crouch.reach_with(rung)))
    ink.disc(pen, center, 13.0, "rgb(27 23 48 / 0.55)")
    if rung <= dance.tally.momentum {
      ink.rose(pen, center, 10.0 + 2.0 * pulse(dance.time), ink.gold)
    } else {
      ink.rose(pen, center, 8.0, "rgb(255 244 220 / 0.35)")
    }
  }
}

// This line climbs as the crouch deepens, and turns green when it gets to the hat.
fn draw_reach(pen: Pen, path: Path, hat_height: Int) {
  reach = crouch.reach_of(path.rise)
  ends = [at(ladder_x + 18.0, F64(reach)), hat_position(reach) + at(60.0, 0.0)]
  ink.line(pen, ends, 7.0, "rgb(27 23 48 / 0.45)")
  ink.line(pen, ends, 3.5, if reach >= hat_height { ink.green } else { ink.cream })
}

// The spark shows where the dancer's head will point when he lands, if he tucks no more. The green
// and the white belong to a tuck, so outside one, two notches just mark where he'd be upright.
fn draw_dial(pen: Pen, attempt: Attempt, dial_green: [Stretch]?) {
  center = at(0.0, center_height + F64(attempt.flight.path.rise) / 10.0)
  (angle, leeway) = (in_degrees(attempt.flight.landing_angle()), in_degrees(upright_leeway))
  ink.arc(pen, center, dial_radius, (0.0, 360.0), 13.0, "rgb(27 23 48 / 0.28)")
  ink.arc(pen, center, dial_radius, (max(180.0, angle - 180.0), angle), 4.0, ink.gold)
  if dial_green is some(stretches) {
    ink.arc(pen, center, dial_radius, (-leeway, leeway), 13.0, ink.night)
    ink.arc(pen, center, dial_radius, (-leeway, leeway), 4.5, ink.white)
    for stretch in stretches {
      ends = (in_degrees(stretch.from), in_degrees(stretch.to))
      ink.arc(pen, center, dial_radius, ends, 13.0, ink.green)
    }
  } else {
    for end in [-leeway, leeway] {
      ink.arc(pen, center, dial_radius, (end - 0.7, end + 0.7), 13.0, ink.gold)
    }
  }

  // This is outside the dial, so it hides no green or white, and the spark doesn't hide it.
  steady = in_degrees(steady_leeway)
  ink.arc(pen, center, dial_radius + 18.0, (-steady - 0.8, steady + 0.8), 10.0, ink.night)
  ink.arc(pen, center, dial_radius + 18.0, (-steady, steady), 6.0, ink.gold)

  spark = center + at(0.0, dial_radius).turned(angle)
  ink.disc(pen, spark, 13.0, ink.night)
  ink.rose(pen, spark, 10.5, spark_color(attempt))
}

fn in_degrees(angle: Int) -> F64 { F64(angle) / F64(degree) }

fn spark_color(attempt: Attempt) -> Literal {
  if is_spark_green(attempt) { return ink.green }
  if attempt.landing() == :upright { ink.white } else { ink.gold }
}

fn draw_timing(pen: Pen, landing: Int, since: Int) {
  (word, color) = match beat.timing(landing) {
    :early => ("early", ink.cream)
    :on_beat => ("+1", ink.green)
    :late => ("late", ink.cream)
  }

  ink.faded(pen, 1.0 - ease(since - 300, 250), () => {
    ink.write(pen, word, at(-68.0, 34.0 + F64(since) / 16.0), 26.0, color)
  })
}
