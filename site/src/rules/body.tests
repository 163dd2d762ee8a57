import ./flight { Path, flown }
import ./helpers { leap }

// The hip is at the origin, and the near leg points straight forward.
const kicker = Body.from_hip(
  Pose {
    near_leg: pose.limb(90.0, 90.0),
    far_leg: pose.limb(0.0, 0.0),
    near_arm: pose.limb(-90.0, -90.0),
    far_arm: pose.limb(0.0, 0.0),
  },
  Point {},
  0.0,
)

fn touches(x: F64, y: F64) -> (Bool, Bool) {
  (kicker.foot_touches(at(x, y), 5.0), kicker.other_part_touches(at(x, y), 5.0))
}

test "either foot is a foot" {
  expect touches(111.0, 0.0) == (true, false)
  expect touches(10.0, -95.0) == (true, false)
}

test "the head, back, hand, thigh and shin aren't feet" {
  for (x, y) in [(0.0, 87.0), (18.0, 24.0), (-63.0, 48.0), (30.0, -10.0), (60.0, 10.0)] {
    expect touches(x, y) == (false, true)
  }
}

test "each half of each limb can foul, on the far side as on the near" {
  // The limbs are spread out, so that a speck on one touches nothing else.
  body = Body.from_hip(
    Pose {
      near_leg: pose.limb(80.0, 20.0),
      far_leg: pose.limb(-80.0, -20.0),
      near_arm: pose.limb(110.0, 90.0),
      far_arm: pose.limb(-110.0, -90.0),
    },
    Point {},
    0.0,
  )
  (leg, arm) = (body.legs[each(0, 1)], body.arms[each(0, 1)])
  bones = [
    (body.hip, leg.knee),
    (leg.knee, leg.ankle),
    (body.shoulder, arm.elbow),
    (arm.elbow, arm.hand),
  ]
  for (from, to) in bones {
    speck = from.toward(to, 0.65)
    expect body.other_part_touches(speck, 0.0) and not body.foot_touches(speck, 0.0)
  }
}

test "the shin runs right down to the foot, with no gap for the hat to slip through" {
  // The kicking leg lies along the x axis, with its ankle at 84 and its toe at 100.
  for x in 20..=100 { expect touches(F64(x), 0.0) != (false, false) }
  expect [70.0, 75.0, 82.0, 83.0].map(x => touches(x, 0.0))
    == [(false, true), (true, true), (true, true), (true, false)]
}

test "a near miss touches nothing" {
  for (x, y) in [(113.0, 0.0), (0.0, 89.0), (60.0, 12.0)] { expect touches(x, y) == (false, false) }
}

test "the body's center of mass stays on the path, whatever its shape" (from: u8, length: u8) {
  tucks = List.filled_by(600, step => 2 * Int(from) <= step < 2 * (Int(from) + length))
  body = Body.in_leap(flown(Path { jump: :leap, rise: 1800 }, tucks))
  expect (body.center() - at(0.0, 260.0)).length() < 1e-6
}

// Where the kicking leg's ankle is from the hip, as the dancer sees it: x is ahead of him, and y is
// toward his head. A straight leg is 84 cm long. The button is held from `from` until `to`.
fn kicking_foot(stop: Int, from: Int, to: Int) -> Point {
  flight = flown(Path { jump: :leap, rise: 1200 }, List.filled_by(stop, step => from <= step < to))
  body = Body.in_leap(flight)
  (body.legs[1].ankle - body.hip).turned(-F64(flight.angle) / 1000.0)
}

test "letting go sends the foot out ahead, at the end of a straight leg, within 110 ms" {
  (from, length) = (each(0, 200, 500), each(1, 60, 110, 500, 800))
  to = from + length

  // It stays there until the last 380 ms of the leap.
  for stop in [to + 110, 1420] {
    foot = kicking_foot(stop, from, to)
    expect foot.x > 83.0 and foot.y.abs() < 5.0
  }
}

test "the foot is drawn in during a tuck, and only moves outward once it's let go" {
  expect kicking_foot(700, 200, 700).length() < 30.0
  for stop in 700..810 {
    expect kicking_foot(stop + 1, 200, 700).length() > kicking_foot(stop, 200, 700).length()
  }
}

test "a leap that's never tucked has no kick" {
  for stop in 0..=1800 by 100 { expect kicking_foot(stop, 0, 0).y < -80.0 }
}

test "the foot comes down to land, however late the tuck is let go" {
  expect kicking_foot(1800, 200, each(700, 1420, 1690)).y < -80.0
}

test "it's the leg that's kicked out that reaches the hat" {
  kick = (leap(1200, 310, 200, 700).first_touch else panic("this leap wins the hat")).flight
  [far, near] = Body.in_leap(kick).legs
  expect at(26.0, 310.0).distance_to_line(near.ankle, near.toe) <= 26.0
  expect at(26.0, 310.0).distance_to_line(far.ankle, far.toe) > 60.0
}

fn joints_from_center(flight: Flight) -> List<Point> {
  body = Body.in_leap(flight)
  var joints: List<Point> = [body.hip, body.shoulder, body.head]
  for leg in body.legs { joints.extend([leg.knee, leg.ankle, leg.toe]) }
  for arm in body.arms { joints.extend([arm.elbow, arm.hand]) }
  joints.map(joint => joint - center_in(flight))
}

test "no joint beats the top speed, after a tuck of any length, early or late in a leap" {
  set_time_limit(2m)
  (start, length) = (each(1150, 1400, 1450, 1500, 1550, 1600, 1680), each(0..=110))
  var flight = Flight(Path { jump: :leap, rise: 3000 })
  for step in 0..start + length { flight.step(step >= start) }
  while flight.time_left() > 0 {
    (joints, limit) = (joints_from_center(flight), top_speed(flight))
    flight.step(false)

    // The center of the highest leap moves by up to 0.7 cm, which could be in the same direction.
    for index, joint in joints_from_center(flight) {
      expect (joint - joints[index]).length() + 0.7 <= limit
    }
  }
}
