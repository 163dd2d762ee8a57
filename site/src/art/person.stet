// Draws a person, by dressing a body in folk costume.
import browser
import ../rules/body { Arm, Body, Leg, head_radius }
import ../rules/point { Point, at }
import ./ink { Pen, disc, line, placed, shape }

pub data Costume { vest: Literal, cloth: Literal, hair: Literal, has_skirt: Bool = false }

pub const dancer = Costume { vest: "#d2352f", cloth: "#211c2b", hair: "#f0c264" }
pub const bunad = Costume { vest: "#d2352f", cloth: "#274b86", hair: "#f3d27c", has_skirt: true }

// The limbs on the far side are in shadow.
const far_linen = "#d9c9bd"

pub fn draw(pen: Pen, body: Body, costume: Costume) {
  draw_arm(pen, body.shoulder, body.arms[0], far_linen)
  draw_leg(pen, body.hip, body.legs[0], costume, far_linen)
  draw_leg(pen, body.hip, body.legs[1], costume, ink.cream)
  draw_trunk(pen, body, costume)
  placed(pen, body.head, () => draw_head(pen, costume), turn: body.gaze)
  draw_arm(pen, body.shoulder, body.arms[1], ink.cream)
}

// A person in one color. It's a single stroke, so that it's even when it's faded.
pub fn draw_ghost(pen: Pen, body: Body, color: Str) {
  var joints = List.filled_by(9, step => body.head + at(0.0, 6.0).turned(45.0 * F64(step)))
  joints.extend([body.head, body.shoulder])
  for arm in body.arms {
    joints.extend([arm.elbow, arm.hand, arm.elbow, body.shoulder])
  }

  for leg in body.legs {
    joints.extend([body.hip, leg.knee, leg.ankle, leg.toe, leg.ankle, leg.knee, body.hip])
  }

  line(pen, joints, 13.0, color)
}

fn draw_leg(pen: Pen, hip: Point, leg: Leg, costume: Costume, stocking: Str) {
  below_knee = leg.knee.toward(leg.ankle, 0.2)
  line(pen, [leg.knee, leg.ankle], 10.0, stocking)
  line(pen, [leg.knee, leg.knee.toward(leg.ankle, 0.45)], 12.0, stocking)
  line(pen, [leg.knee, below_knee], 13.5, ink.red)
  line(pen, [hip, leg.knee], 15.0, costume.cloth)
  line(pen, [hip, hip.toward(leg.knee, 0.5)], 19.0, costume.cloth)
  line(pen, [leg.knee.toward(leg.ankle, 0.93), leg.ankle, leg.toe], 11.5, ink.black)
  disc(pen, leg.ankle.toward(leg.toe, 0.4), 2.4, ink.gold)
}

fn draw_arm(pen: Pen, shoulder: Point, arm: Arm, sleeve: Str) {
  disc(pen, arm.hand, 5.2, ink.skin)
  line(pen, [shoulder, arm.elbow], 12.0, sleeve)
  line(pen, [arm.elbow, arm.elbow.toward(arm.hand, 0.68)], 10.5, sleeve)
}

fn draw_trunk(pen: Pen, body: Body, costume: Costume) {
  back = body.shoulder - body.hip
  line(pen, [body.shoulder, body.head], 9.0, ink.skin)
  placed(pen, body.hip, turn: back.x.atan2(back.y).to_degrees(), () => {
    disc(pen, at(0.0, 2.0), 12.5, costume.cloth)
    shape(pen, "M-7 50 L-6 58 L7 57 L9 48 Z", ink.cream)
    shape(pen, "M-12 8 Q-11 25 -14 42 Q-13 55 0 54 Q15 52 15 38 Q14 22 13 6 Z", costume.vest)
    for button in 0..4 { disc(pen, at(10.5, 15.0 + 8.0 * F64(button)), 1.7, ink.gold) }
    if costume.has_skirt { draw_skirt(pen, costume) }
  })
}

fn draw_skirt(pen: Pen, costume: Costume) {
  shape(pen, "M-13 14 Q-28 -20 -31 -68 Q0 -75 31 -68 Q27 -20 13 14 Z", costume.cloth)
  shape(pen, "M-30 -58 L-31 -66 Q0 -73 31 -66 L30 -58 Q0 -65 -30 -58 Z", costume.vest)
  shape(pen, "M6 12 Q12 -20 11 -54 L30 -51 Q27 -18 14 12 Z", ink.cream)
  line(pen, [at(-12.0, 13.0), at(13.0, 13.0)], 3.5, ink.gold)
}

fn draw_head(pen: Pen, costume: Costume) {
  if costume.has_skirt {
    for knot in 0..5 {
      disc(pen, at(-13.0 - F64(knot), -4.0 - 6.0 * F64(knot)), 4.4, costume.hair)
    }
  }

  disc(pen, Point {}, head_radius, ink.skin)
  disc(pen, at(12.6, -1.5), 2.6, ink.skin)
  shape(pen, "M13 7 Q10 17 -3 15 Q-17 12 -14 -3 L-9 -10 Q-4 -3 -4 3 Q4 4 13 7 Z", costume.hair)
  disc(pen, at(3.5, -4.0), 3.0, "#ee9a86")
  disc(pen, at(7.5, 1.0), 1.5, ink.black)
  line(pen, [at(7.0, -6.5), at(9.0, -7.5), at(10.6, -7.0)], 1.1, "#9c4038")
}

// The hat is centered on the origin.
pub fn draw_hat(pen: Pen) {
  shape(pen, "M-14 -9 L-12 12 Q0 17 12 12 L14 -9 Z", ink.black)
  shape(pen, "M-14 -9 L-13.3 -1 L13.3 -1 L14 -9 Z", ink.red)
  ink.box(pen, at(-3.0, -7.5), 6.0, 5.5, ink.gold)
  line(pen, [at(-22.0, -8.0), at(-14.0, -10.5), at(14.0, -10.5), at(22.0, -8.0)], 4.5, ink.black)
}
