// What to tell the player at each moment.
import ./attempt { Attempt }
import ./contest { Trophy }
import ./crouch
import ./dance { Dance }
import ./green { Stretch, is_spark_green, is_too_late }
import ./lessons { Lesson }
import ./marks { on_beat_marks, steady_marks }

pub type Tone = plain | good | bad
pub data Advice { call: Text, detail: Text = "", tone: Tone = :plain }

pub fn advise(dance: Dance, dial_green: [Stretch]) -> Advice {
  match dance.phase {
    :standing(_) | :hopping(_) => on_the_floor(dance)
    :crouching(_) => in_a_crouch(dance)
    :leaping(attempt) if dance.is_held => in_a_tuck(attempt, dial_green)
    :leaping(attempt) => in_the_air(attempt)
    :recovering(_, attempt) => verdict(attempt, dance.lesson, dance.contest.trophies)
  }
}

// While the teacher shows a figure, the usual calls in the air would lead to the wrong landing.
pub fn follow_teacher(dance: Dance) -> Advice {
  if dance.phase is not :leaping(_) { return advise(dance, []) }
  Advice { call: if dance.is_held { "Hold" } else { "Let go" } }
}

fn on_the_floor(dance: Dance) -> Advice {
  if dance.is_ready_to_leap() {
    return Advice {
      call: "Now hold for a deep crouch",
      detail: "You have the momentum.",
      tone: :good,
    }
  }

  hops = crouch.momentum_for(dance.contest.hat_height()) - dance.tally.momentum
  detail = if dance.lesson is some(lesson) {
    lesson.words
  } else {
    "Land {hops.with_noun("more hop", "more hops")} on the beat."
  }

  Advice { call: "Tap as each rose meets the ring", detail }
}

fn in_a_crouch(dance: Dance) -> Advice {
  path = dance.aim() else return on_the_floor(dance)
  if path.jump is :hop(_) { return on_the_floor(dance) }
  if not dance.is_ready_to_leap() {
    return Advice {
      call: "Not enough momentum",
      detail: "Keep holding to stand up again.",
      tone: :bad,
    }
  }

  if crouch.reach_of(path.rise) < dance.contest.hat_height() {
    return Advice { call: "Deeper…", detail: "Wait for the line to reach the hat." }
  }

  Advice { call: "Let go on a rose!", detail: "Then hold again at once, to tuck.", tone: :good }
}

fn in_a_tuck(attempt: Attempt, dial_green: [Stretch]) -> Advice {
  if is_too_late(attempt) { return Advice { call: "Too late!", tone: :bad } }
  is_green_left = dial_green.any(stretch => stretch.to >= attempt.flight.landing_angle())
  Advice {
    call: if is_green_left { "Let go in the green!" } else { "Let go in the white, to land" },
  }
}

fn in_the_air(attempt: Attempt) -> Advice {
  claim (result.tone == :good) == is_spark_green(attempt)

  if attempt.landing() == :upright {
    return Advice {
      call: "Stretch, and land",
      tone: if is_spark_green(attempt) { :good } else { :plain },
    }
  }

  if attempt.landing() == :short { return Advice { call: "Hold to tuck!" } }
  Advice { call: "Too far!", tone: :bad }
}

// `attempt` is the latest leap, so if it won, its trophy is the last.
pub fn verdict(attempt: Attempt, lesson: Lesson?, trophies: [Trophy]) -> Advice {
  call = match attempt.outcome() {
    :won => "The hat is down!"
    :foul => "Foul!"
    :missed => "Missed!"
    :fell => if attempt.is_kicked() { "Kicked it, but fell!" } else { "Ouch!" }
  }

  if lesson is some(learned) { return Advice { call, detail: learned.words, tone: :bad } }
  trophy = trophies.last() else panic("a win adds a trophy")
  Advice { call, detail: sum_of_marks(trophy), tone: :good }
}

fn sum_of_marks(trophy: Trophy) -> Text {
  var sum = "{trophy.figure().title} {trophy.figure().marks}"
  if trophy.timing == :on_beat { sum += ", on beat {on_beat_marks}" }
  if trophy.is_steady() { sum += ", steady {steady_marks}" }
  "{sum}: {trophy.marks()} marks"
}
