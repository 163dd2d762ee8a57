// The picture of a won hat: five poses of the leap, side by side, with the kick in the middle.
import browser
import ../rules/attempt { Attempt, hat_position }
import ../rules/body { Body, center_in, pose_in_leap }
import ../rules/contest { Contest, Trophy, in_meters }
import ../rules/flight { Flight, degree, leap_time }
import ../rules/marks { medal_for }
import ../rules/point { Point, at }
import ./person
import ./ink { Pen }
import ./landscape
import ./medal

// These are in centimeters.
pub const width = 480.0
pub const height = 264.0

// However high the hat was, the kick is drawn here, so that it fills the picture.
const kick_center = at(0.0, 118.0)

// The pen's origin is the top left corner of the picture, and its y goes down.
pub fn paint(pen: Pen, trophy: Trophy) {
  attempt = trophy.attempt
  kick = (attempt.first_touch else panic("a trophy's hat was kicked")).flight
  pen.save()
  pen.begin_path()
  pen.rect(0, 0, width, height)
  pen.clip()
  pen.transform(1, 0, 0, -1, width / 2.0, height)
  draw_backdrop(pen, attempt.hat_height)
  draw_ghost(pen, nearest(attempt, 0), -204.0)
  draw_ghost(pen, nearest(attempt, kick.elapsed * 2 / 3), -132.0)
  draw_ghost(pen, nearest(attempt, (kick.elapsed + leap_time) / 2), 140.0)
  draw_ghost(pen, attempt.flight, 204.0)

  hat = kick_center + hat_position(attempt.hat_height) - center_in(kick)
  ink.glow(pen, hat, 90.0, "255 232 180", 0.9)
  person.draw(pen, posed(kick, kick_center), person.dancer)
  ink.placed(pen, hat, turn: 20.0, () => person.draw_hat(pen))
  pen.restore()
}

const margin = 24.0
const captions_end = margin + height + 108.0
pub const sheet_height = captions_end + 144.0

pub fn sheet_width(count: Int) -> F64 { margin + F64(count) * (width + margin) }

// The pictures in a row, with their captions and the score, to keep or to send to someone.
pub fn paint_sheet(pen: Pen, contest: Contest) {
  ink.box(pen, Point {}, sheet_width(contest.trophies.size), sheet_height, ink.night)
  ink.placed(pen, at(sheet_width(contest.trophies.size) / 2.0, captions_end), () => {
    if medal_for(contest.score()) is some(won) {
      ink.placed(pen, at(-440.0, 0.0), size: 0.55, () => medal.paint(pen, won))
    }

    pen.scale(1, -1)
    ink.write(pen, score_line(contest.score()), at(0.0, -72.0), 60.0, ink.cream)
  })

  for round, trophy in contest.trophies {
    ink.placed(pen, at(sheet_width(round), margin), () => {
      paint(pen, trophy)
      (leap, marks) = caption(trophy)
      pen.scale(1, -1)
      ink.write(pen, leap, at(width / 2.0, -height - 36.0), 30.0, ink.cream)
      ink.write(pen, marks, at(width / 2.0, -height - 74.0), 30.0, ink.gold)
    })
  }
}

fn score_line(score: Int) -> Text {
  if medal_for(score) is some(won) { "{score} marks, {won.name} medal" } else { "{score} marks" }
}

fn caption(trophy: Trophy) -> (Text, Text) {
  (
    "{in_meters(trophy.attempt.hat_height)}, {trophy.remark()}",
    "{trophy.figure().title}, {trophy.marks()} marks",
  )
}

// This is the upper sky, as it was in that round.
fn draw_backdrop(pen: Pen, hat_height: Int) {
  ink.placed(pen, at(0.0, -150.0), () => {
    landscape.draw_sky(pen, at(width / 2.0, height + 150.0), landscape.dusk_at(F64(hat_height)))
  })
}

fn draw_ghost(pen: Pen, flight: Flight, x: F64) {
  center = at(x, 62.0 + 70.0 * F64(flight.height()) / F64(flight.path.rise))
  ink.placed(pen, center, size: 0.56, () => {
    ink.faded(pen, 0.7, () => person.draw_ghost(pen, posed(flight, Point {}), ink.cream))
  })
}

fn nearest(attempt: Attempt, time: Int) -> Flight {
  attempt.snapshots.min_by(flight => (flight.elapsed - time).abs()) else attempt.flight
}

fn posed(flight: Flight, center: Point) -> Body {
  Body.around(center, pose_in_leap(flight), F64(flight.angle) / F64(degree))
}
