// The angles of a person's joints, in degrees.

// Each half of a limb has its own angle, where 0 hangs straight down and 90 points forward.
pub data Limb { upper: F64, lower: F64 }
pub Limb is vector

pub data Pose {
  // The back and the head lean forward from upright.
  lean: F64 = 0.0,
  nod: F64 = 0.0,
  // This is how far the toes are pointed.
  toes: F64 = 0.0,
  near_leg: Limb,
  far_leg: Limb,
  near_arm: Limb,
  far_arm: Limb,
}

pub fn limb(upper: F64, lower: F64) -> Limb { Limb { upper, lower } }

pub const stretch = Pose {
  lean: -3.0,
  toes: 50.0,
  near_leg: limb(4.0, -2.0),
  far_leg: limb(-6.0, -16.0),
  near_arm: limb(135.0, 155.0),
  far_arm: limb(115.0, 140.0),
}

pub const tuck = Pose {
  lean: 42.0,
  nod: 75.0,
  toes: 45.0,
  near_leg: limb(112.0, -30.0),
  far_leg: limb(104.0, -38.0),
  near_arm: limb(20.0, 60.0),
  far_arm: limb(28.0, 66.0),
}

pub const kick = Pose {
  lean: -4.0,
  nod: 18.0,
  toes: 55.0,
  near_leg: limb(88.0, 88.0),
  far_leg: limb(-8.0, -62.0),
  near_arm: limb(-70.0, -95.0),
  far_arm: limb(-125.0, -150.0),
}

pub const touchdown = Pose {
  lean: 8.0,
  near_leg: limb(18.0, -4.0),
  far_leg: limb(4.0, -16.0),
  near_arm: limb(70.0, 100.0),
  far_arm: limb(-65.0, -40.0),
}

// A share of 0 gives this pose, and 1 gives the other.
pub fn Pose.toward(self, other: Pose, share: F64) -> Pose {
  Pose {
    lean: @lean + (other.lean - @lean) * share,
    nod: @nod + (other.nod - @nod) * share,
    toes: @toes + (other.toes - @toes) * share,
    near_leg: @near_leg + (other.near_leg - @near_leg) * share,
    far_leg: @far_leg + (other.far_leg - @far_leg) * share,
    near_arm: @near_arm + (other.near_arm - @near_arm) * share,
    far_arm: @far_arm + (other.far_arm - @far_arm) * share,
  }
}

// Goes smoothly from 0 to 1 as `time` goes from 0 to `duration`, and stays there.
pub fn ease(time: Int, duration: Int) -> F64 {
  share = (F64(time) / F64(duration)).clamp(0.0, 1.0)
  share * share * (3.0 - 2.0 * share)
}

expect [-5, 0, 50, 100, 900].map(time => ease(time, 100)) == [0.0, 0.0, 0.5, 1.0, 1.0]
