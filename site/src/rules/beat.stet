// The pulse of the tune. Times are in milliseconds since the dance began, which was on a beat.

// A halling is played at about 100 beats a minute.
pub const length = 600

// A landing may be this far before or after a beat, and still be on it.
pub const leeway = 100

pub type Timing = early | on_beat | late

// How long after the nearest beat this time is. It's negative if that beat is still to come.
pub fn offset(time: Int) -> Int {
  claim -length / 2 <= result < length / 2 and (time - result) % length == 0

  since = time.floor_mod(length)
  if since < length / 2 { since } else { since - length }
}

pub fn timing(time: Int) -> Timing {
  // These are README.md's own numbers, so that a change to a constant can't change the rule too.
  spec since = time.floor_mod(600)
  claim (result == :on_beat) == (since <= 100 or since >= 500)
  claim (result == :late) == (100 < since < 300)

  error = offset(time)
  if error < -leeway { :early } else if error > leeway { :late } else { :on_beat }
}

expect [499, 500, 600, 700, 701].map(timing) == [:early, :on_beat, :on_beat, :on_beat, :late]
expect [0, 899, 900, 1199].map(offset) == [0, 299, -300, -1]
