// How the dancer moves whenever the rules don't care about his shape.
import math { pi }
import ../rules/attempt { Attempt, tilt }
import ../rules/beat
import ../rules/body { Body, center_in }
import ../rules/crouch
import ../rules/dance { Dance, recovery_time }
import ../rules/flight { Flight, degree, folding_time }
import ../rules/pose { Pose, ease, limb }

const takeoff_time = 90

pub const hands_on_hips = Pose {
  near_leg: limb(8.0, 2.0),
  far_leg: limb(-3.0, -9.0),
  near_arm: limb(-38.0, 38.0),
  far_arm: limb(38.0, -28.0),
}

const squat = Pose {
  lean: 40.0,
  nod: -18.0,
  near_leg: limb(88.0, -42.0),
  far_leg: limb(76.0, -52.0),
  near_arm: limb(-72.0, -60.0),
  far_arm: limb(-88.0, -80.0),
}

pub const cheer = Pose {
  lean: -6.0,
  nod: -20.0,
  near_leg: limb(14.0, 8.0),
  far_leg: limb(-10.0, -14.0),
  near_arm: limb(-135.0, -160.0),
  far_arm: limb(135.0, 160.0),
}

const sprawl = Pose {
  toes: 40.0,
  near_leg: limb(22.0, -14.0),
  far_leg: limb(0.0, 0.0),
  near_arm: limb(165.0, 190.0),
  far_arm: limb(10.0, 20.0),
}

// The hops take turns at a heel slap, a front kick, a high knee and a stag leap.
const hop_poses = [
  Pose { ..cheer, toes: 45.0, near_leg: limb(-12.0, -135.0), near_arm: limb(-28.0, -30.0) },
  Pose { ..cheer, toes: 20.0, near_leg: limb(84.0, 80.0), near_arm: limb(-80.0, -95.0) },
  Pose { ..hands_on_hips, toes: 45.0, near_leg: limb(92.0, -12.0), far_arm: limb(120.0, 175.0) },
  Pose { ..cheer, toes: 50.0, near_leg: limb(70.0, -45.0), far_leg: limb(-42.0, -70.0) },
]

// This is 1 on each beat, and falls to 0 between them.
pub fn pulse(time: Int) -> F64 { 1.0 - (pi * F64(time) / F64(beat.length)).sin().abs() }

pub fn dancer_body(dance: Dance) -> Body {
  match dance.phase {
    :standing(_) => Body.on_floor(bent(max(0.14 * pulse(dance.time), landing_dip(dance))))
    :crouching(since) =>
      Body.on_floor(bent(max(crouch_depth(dance.time - since), landing_dip(dance))))
    :hopping(flight) => springing(flight, hop_pose(flight, dance.time), 0.4)
    :leaping(attempt) => leaping(attempt.flight)
    :recovering(since, attempt) => recovering(attempt, dance.time - since, dance.contest.is_won())
  }
}

fn bent(depth: F64) -> Pose { hands_on_hips.toward(squat, depth) }

fn crouch_depth(held: Int) -> F64 {
  0.4 * ease(held, 110)
    + 0.6 * ease(held - crouch.leap_after / 2, crouch.deepest_after - crouch.leap_after / 2)
}

// The knees give a little after each landing.
fn landing_dip(dance: Dance) -> F64 {
  since = dance.time - (dance.last_landing else return 0.0)
  0.35 * ease(since + 20, 70) * (1.0 - ease(since - 50, 220))
}

fn hop_pose(flight: Flight, time: Int) -> Pose {
  shape = hop_poses[(time - flight.elapsed + beat.leeway) / beat.length % hop_poses.size]
  flourish = (pi * F64(flight.elapsed) / F64(flight.path.jump.duration())).sin()
  hands_on_hips.toward(shape, flourish).toward(pose.tuck, 0.5 * ease(flight.fold, folding_time))
}

// Once the takeoff is over, what's drawn is exactly the body that's tested against the hat.
fn leaping(flight: Flight) -> Body {
  if flight.elapsed >= takeoff_time { return Body.in_leap(flight) }
  springing(flight, body.pose_in_leap(flight), 1.0)
}

// Unbends from a crouch of some depth, and joins the flight's path.
fn springing(flight: Flight, aloft: Pose, depth: F64) -> Body {
  share = ease(flight.elapsed, takeoff_time)
  (shape, turn) = (bent(depth).toward(aloft, share), F64(flight.angle) / F64(degree))
  center = Body.on_floor(bent(depth)).center().toward(center_in(flight), share)
  pushing_off = Body.on_floor(shape, turn: turn)
  if pushing_off.center().y > center.y { pushing_off } else { Body.around(center, shape, turn) }
}

fn recovering(attempt: Attempt, since: Int, is_champion: Bool) -> Body {
  landed = body.pose_in_leap(attempt.flight)
  lean = F64(tilt(attempt.flight.angle)) / F64(degree)
  if attempt.landing() != :upright { return fallen(landed, lean, since) }

  rising = landed.toward(bent(0.8), ease(since, 140))
  finish = if attempt.outcome() == :won { cheer } else { Pose { ..hands_on_hips, nod: -30.0 } }
  settled = if is_champion { cheer.toward(squat, 0.12 * pulse(since)) } else { hands_on_hips }
  Body.on_floor(
    rising
      .toward(finish, ease(since - 200, 260))
      .toward(settled, ease(since - recovery_time + 400, 400)),
    turn: lean * (1.0 - ease(since, 220)),
  )
}

// He goes down on his back or his face, lies there, and gets up by way of a squat.
fn fallen(landed: Pose, lean: F64, since: Int) -> Body {
  (down, up, standing) = (ease(since, 260), ease(since - 1050, 400), ease(since - 1450, 350))
  flat = 90.0.copysign(lean)
  Body.on_floor(
    landed.toward(sprawl, down).toward(squat, up).toward(hands_on_hips, standing),
    turn: (lean + (flat - lean) * down) * (1.0 - up),
  )
}
