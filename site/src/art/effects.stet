// Flourishes. Each is worked out from the time since its cause, so none has any state.
import browser
import ../rules/attempt { Attempt, hat_position }
import ../rules/body { Body }
import ../rules/dance { Dance, is_cheering }
import ../rules/point { Point, at }
import ../rules/pose { ease }
import ./person
import ./hat
import ./ink { Pen, scatter }

const confetti_colors: List<Literal> = ["#ffc857", "#fff4dc", "#ff6b5e", "#6fe0a0", "#8fb8ff"]

pub fn draw_behind(pen: Pen, dance: Dance, body: Body) {
  shadow_width = max(46.0 - body.center().y / 10.0, 14.0)
  ink.oval(pen, at(0.0, 1.0), shadow_width, 4.5, "rgb(60 30 30 / 0.35)")
  if dance.phase is :leaping(attempt) { draw_trail(pen, attempt) }
}

pub fn draw_in_front(pen: Pen, dance: Dance, body: Body) {
  if hat.knock(dance) is some((since, attempt)) { draw_impact(pen, attempt, since) }
  since_landing = dance.time - (dance.last_landing else return)
  draw_dust(pen, since_landing)
  if is_cheering(dance.phase) {
    draw_confetti(pen, if dance.contest.is_won() { since_landing % 1800 } else { since_landing })
  } else if dance.phase is :recovering(_, attempt) and attempt.landing() != :upright {
    draw_dizziness(pen, body.head, since_landing)
  }
}

// The last few poses of a leap linger behind the dancer.
fn draw_trail(pen: Pen, attempt: Attempt) {
  for snapshot in attempt.snapshots {
    age = attempt.flight.elapsed - snapshot.elapsed
    ink.faded(pen, 0.3 * (1.0 - ease(age, 600)), () => {
      person.draw_ghost(pen, Body.in_leap(snapshot), ink.cream)
    })
  }
}

fn draw_impact(pen: Pen, attempt: Attempt, since: Int) {
  (center, spread) = (hat_position(attempt.hat_height), ease(since + 60, 420))
  color = if attempt.is_kicked() { ink.cream } else { ink.red }
  ink.faded(pen, 2.0 - 2.0 * spread, () => {
    for ray in 0..10 {
      direction = at(0.0, 1.0).turned(36.0 * F64(ray))
      ends = [
        center + direction * (14.0 + 52.0 * spread),
        center + direction * (34.0 + 38.0 * spread),
      ]
      ink.line(pen, ends, 3.5, color)
    }
  })
}

fn draw_dust(pen: Pen, since: Int) {
  spread = ease(since + 80, 460)
  ink.faded(pen, 0.55 * (1.0 - spread), () => {
    for puff in [-1.0, -0.6, 0.6, 1.0] {
      center = at(puff * (20.0 + 42.0 * spread), 3.0 + 9.0 * spread)
      ink.disc(pen, center, 3.0 + 6.0 * spread * puff.abs(), ink.cream)
    }
  })
}

fn draw_confetti(pen: Pen, since: Int) {
  seconds = F64(since) / 1000.0
  ink.faded(pen, 1.0 - ease(since - 1200, 500), () => {
    for piece in 0..26 {
      thrown = at(0.0, 190.0 + 230.0 * scatter(piece)).turned(100.0 * scatter(piece + 50) - 50.0)
      drift = thrown * (1.0 - (-3.2 * seconds).exp()) * 0.8 - at(0.0, 55.0 * seconds * seconds)
      ink.rose(
        pen,
        at(0.0, 60.0) + drift,
        5.0 + 4.0 * scatter(piece + 9),
        confetti_colors[piece % 5],
      )
    }
  })
}

fn draw_dizziness(pen: Pen, head: Point, since: Int) {
  ink.faded(pen, ease(since - 200, 150) - ease(since - 1200, 300), () => {
    for star in 0..3 {
      orbit = at(0.0, 1.0).turned(F64(since) / 2.2 + 120.0 * F64(star))
      ink.rose(pen, head + at(24.0 * orbit.x, 27.0 + 6.0 * orbit.y), 6.5, ink.gold)
    }
  })
}
