import ./flight { Path, flown }

// The hip is at the origin, and the near leg points straight forward.
const kicker = Body.from_hip(
  Pose {
    near_leg: pose.limb(90.0, 90.0),
    far_leg: pose.limb(0.0, 0.0),
    near_arm: pose.limb(-90.0, -90.0),
    far_arm: pose.limb(0.0, 0.0),
  },
  Point {},
  0.0,
)

fn touches(x: F64, y: F64) -> (Bool, Bool) {
  (kicker.foot_touches(at(x, y), 5.0), kicker.other_part_touches(at(x, y), 5.0))
}

test "either foot is a foot" {
  expect touches(111.0, 0.0) == (true, false)
  expect touches(10.0, -95.0) == (true, false)
}

test "the head, back, hand, thigh and shin aren't feet" {
  for (x, y) in [(0.0, 87.0), (18.0, 24.0), (-63.0, 48.0), (30.0, -10.0), (60.0, 10.0)] {
    expect touches(x, y) == (false, true)
  }
}

test "a near miss touches nothing" {
  for (x, y) in [(113.0, 0.0), (0.0, 89.0), (60.0, 12.0)] { expect touches(x, y) == (false, false) }
}

test "the body's center of mass stays on the path, whatever its shape" (from: u8, length: u8) {
  tucks = List.filled_by(600, step => 2 * Int(from) <= step < 2 * (Int(from) + length))
  body = Body.in_leap(flown(Path { jump: :leap, rise: 1800 }, tucks))
  expect (body.center() - at(0.0, 260.0)).length() < 1e-6
}
