// What a crouch turns into when it's let go.
import ./beat
import ./flight { HopTime, Path, least_hop_time }
import ./tally { Momentum }

// A crouch that's held this long makes a leap, and a shorter one makes a hop.
pub const leap_after = 400

// Holding it longer than this adds nothing.
pub const deepest_after = 900

const least_leap = 600
const rise_per_momentum = 300

// At the top of a leap that doesn't rise at all, a kick would be this many centimeters high.
const kick_height = 190

// The momentum that it takes to reach a hat.
pub fn momentum_for(hat_height: Int) -> Int {
  (rise_for(hat_height) - least_leap).ceil_div(rise_per_momentum)
}

pub fn rise_for(hat_height: Int) -> Int { 10 * (hat_height - kick_height) }

// The height of the hat that a leap is just right for.
pub fn reach_of(rise: Int) -> Int { kick_height + rise / 10 }

pub fn reach_with(momentum: Int) -> Int { reach_of(least_leap + rise_per_momentum * momentum) }

// A quick tap's hop hangs in the air until a beat after the button went down, so that a tap on one
// rose comes down on the next.
fn hop_time(since_press: Int) -> HopTime {
  require since_press >= 0

  max(beat.length - since_press, least_hop_time)
}

// The crouch has been `held` for less time than `since_press` if the button went down before the
// dancer was on his feet. He aims at the hat, so momentum to spare never carries him over it.
pub fn spring(held: Int, since_press: Int, momentum: Momentum, hat_height: Int) -> Path {
  require held >= 0 and since_press >= 0 and hat_height >= kick_height
  claim (result.jump == :leap) == (held >= 400)
  claim if result.jump == :leap { reach_of(result.rise) <= hat_height }
  claim if held >= deepest_after {
    (result.rise == rise_for(hat_height)) == (momentum >= momentum_for(hat_height))
  }

  if held < leap_after {
    return Path { jump: :hop(hop_time(since_press)), rise: 160 + 25 * momentum + held / 2 }
  }

  depth = min(held, deepest_after) - leap_after
  power = least_leap + rise_per_momentum * momentum * depth / (deepest_after - leap_after)
  Path { jump: :leap, rise: min(power, rise_for(hat_height)) }
}

expect [310, 340, 490].map(momentum_for) == [2, 3, 8]
expect [400, 650, 900, 9000].map(held => spring(held, held, 4, 490).rise) == [600, 1200, 1800, 1800]
expect spring(900, 900, 8, 310).rise == 1200
expect [0, 2, 8].map(reach_with) == [250, 310, 490]
