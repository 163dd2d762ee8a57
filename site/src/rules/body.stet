// Where each part of a person is. The hat is tested against the same joints that are drawn.
import ./flight { Flight, degree, folding_time }
import ./point { Point, at }
import ./pose { Limb, Pose, ease }

// The body's center is this high at takeoff and at landing.
pub const center_height = 100.0

pub const head_radius = 13.0
pub const back_radius = 14.0
pub const limb_radius = 6.0
pub const foot_radius = 7.0

// In the last part of a leap, the legs come down to land.
const reaching_time = 380

pub data Leg { knee: Point, ankle: Point, toe: Point }
pub data Arm { elbow: Point, hand: Point }

pub data Body {
  hip: Point,
  shoulder: Point,
  head: Point,
  // The direction of the face, in degrees below the horizon.
  gaze: F64,
  legs: [Leg; 2],
  arms: [Arm; 2],
}

// The far leg and the far arm come first, since they're drawn first.
fn Body.from_hip(pose: Pose, hip: Point, turn: F64) -> Body {
  shoulder = hip + at(0.0, 48.0).turned(turn + pose.lean)
  Body {
    hip,
    shoulder,
    head: shoulder + at(0.0, 22.0).turned(turn + pose.nod),
    gaze: turn + pose.nod,
    legs: [leg(hip, pose.far_leg, pose.toes, turn), leg(hip, pose.near_leg, pose.toes, turn)],
    arms: [arm(shoulder, pose.far_arm, turn), arm(shoulder, pose.near_arm, turn)],
  }
}

fn bone(length: F64, angle: F64, turn: F64) -> Point { at(0.0, -length).turned(turn - angle) }

fn leg(hip: Point, angles: Limb, toes: F64, turn: F64) -> Leg {
  knee = hip + bone(43.0, angles.upper, turn)
  ankle = knee + bone(41.0, angles.lower, turn)

  // A foot that isn't pointed stays flat, however its knee is bent.
  foot_angle = 90.0 - toes + angles.lower * min(toes / 40.0, 1.0)
  Leg { knee, ankle, toe: ankle + bone(16.0, foot_angle, turn) }
}

fn arm(shoulder: Point, angles: Limb, turn: F64) -> Arm {
  elbow = shoulder + bone(27.0, angles.upper, turn)
  Arm { elbow, hand: elbow + bone(26.0, angles.lower, turn) }
}

// The center of mass, which is what follows a flight's path and what the body turns about.
pub fn Body.center(self) -> Point {
  var sum = @hip * 0.26 + @shoulder * 0.26 + @head * 0.08
  for leg in @legs { sum += leg.knee * 0.11 + leg.ankle * 0.04 }
  for arm in @arms { sum += arm.elbow * 0.05 }
  sum
}

pub fn Body.around(center: Point, pose: Pose, turn: F64) -> Body {
  Body.from_hip(pose, center - Body.from_hip(pose, Point {}, turn).center(), turn)
}

// Rests whichever part is lowest on the floor.
pub fn Body.on_floor(pose: Pose, turn: F64 = 0.0) -> Body {
  body = Body.around(Point {}, pose, turn)
  var lowest = min(body.head.y - head_radius, min(body.hip.y, body.shoulder.y) - back_radius)
  for leg in body.legs {
    lowest = min(lowest, min(min(leg.knee.y, leg.ankle.y), leg.toe.y) - limb_radius)
  }

  Body.around(at(0.0, -lowest), pose, turn)
}

pub fn Body.in_leap(flight: Flight) -> Body {
  Body.around(center_in(flight), pose_in_leap(flight), F64(flight.angle) / F64(degree))
}

pub fn center_in(flight: Flight) -> Point { at(0.0, center_height + F64(flight.height()) / 10.0) }

pub fn pose_in_leap(flight: Flight) -> Pose {
  // A kick that's all the way out is a straight leg, square to the body, until it has to land.
  claim if flight.fold == 0 and flight.kick == 110 and flight.time_left() >= 380 {
    85.0 <= result.near_leg.upper <= 95.0 and 85.0 <= result.near_leg.lower <= 95.0
  }

  pose.stretch
    .toward(pose.kick, ease(flight.kick, folding_time))
    .toward(pose.touchdown, ease(reaching_time - flight.time_left(), reaching_time))
    .toward(pose.tuck, ease(flight.fold, folding_time))
}

pub fn Body.foot_touches(self, center: Point, radius: F64) -> Bool {
  @legs.any(leg => center.distance_to_line(leg.ankle, leg.toe) <= radius + foot_radius)
}

// Whether any part but a foot touches a circle. A shin ends where the boot begins.
pub fn Body.other_part_touches(self, center: Point, radius: F64) -> Bool {
  limb_reach = radius + limb_radius
  (center - @head).length() <= radius + head_radius
    or center.distance_to_line(@hip, @shoulder) <= radius + back_radius
    or @legs.any(leg => {
      boot_top = leg.knee.toward(leg.ankle, 0.7)
      is_near_limb(center, limb_reach, @hip, leg.knee, boot_top)
    })
    or @arms.any(arm => is_near_limb(center, limb_reach, @shoulder, arm.elbow, arm.hand))
}

fn is_near_limb(point: Point, reach: F64, root: Point, joint: Point, end: Point) -> Bool {
  point.distance_to_line(root, joint) <= reach or point.distance_to_line(joint, end) <= reach
}

// Nearly every tuck opens through the same 111 poses. This keeps the body of each, upright and
// centered on the origin, by how far its kick is out.
pub type Shapes { by_kick: List<Body?> }

pub fn Shapes.new() -> Shapes {
  Shapes { by_kick: List<Body?>.filled(folding_time + 1, none) }
}

// How far a point is from the nearest part of a dancer in a leap.
pub fn Shapes.distance(edit self, flight: Flight, point: Point) -> F64 {
  is_usual = flight.fold + flight.kick == folding_time and flight.time_left() >= reaching_time
  if not is_usual { return Body.in_leap(flight).distance_to(point) }

  from_center = (point - center_in(flight)).turned(-F64(flight.angle) / F64(degree))
  if @by_kick[flight.kick] is some(known) { return known.distance_to(from_center) }
  shape = Body.around(Point {}, pose_in_leap(flight), 0.0)
  @by_kick[flight.kick] = shape
  shape.distance_to(from_center)
}

fn Body.distance_to(self, point: Point) -> F64 {
  var nearest = (point - @head).length() - head_radius
  nearest = min(nearest, point.distance_to_line(@hip, @shoulder) - back_radius)
  for leg in @legs {
    nearest = min(nearest, distance_to_limb(point, @hip, leg.knee, leg.ankle))
    nearest = min(nearest, point.distance_to_line(leg.ankle, leg.toe) - foot_radius)
  }

  for arm in @arms {
    nearest = min(nearest, distance_to_limb(point, @shoulder, arm.elbow, arm.hand))
  }

  nearest
}

fn distance_to_limb(point: Point, root: Point, joint: Point, end: Point) -> F64 {
  min(point.distance_to_line(root, joint), point.distance_to_line(joint, end)) - limb_radius
}

// With no more tucking, no joint will move by more centimeters than this in a millisecond. The
// fastest is the foot that kicks, until the leg is out.
pub fn top_speed(flight: Flight) -> F64 {
  if flight.fold == 0 and flight.kick == folding_time { 1.5 } else { 4.5 }
}
