// What the judges give for a leap that won the hat, and the medals that the marks add up to.
import ./attempt { landing_at, tilt }
import ./flight { Path, Rise, degree, flown, full_turn }

pub table Figure | title: Str      | somersaults: Int | marks: Int {
  single         | "Single"        | 1                | 10
  kick_and_turn  | "Kick and turn" | 2                | 14
  double         | "Double"        | 2                | 18
  triple         | "Triple"        | 3                | 22
}

pub const on_beat_marks = 3
pub const steady_marks = 3

// A landing is steady this far from straight up.
pub const steady_leeway = 10 * degree

// Somersaults are counted to the nearest whole turn, and a half counts up.
pub fn nearest_turns(landing: Int) -> Int { (landing + full_turn / 2).floor_div(full_turn) }

// The angles are the dancer's at the kick and at the landing.
pub fn figure_for(kick: Int, landing: Int) -> Figure {
  turns = nearest_turns(landing)
  if turns <= 1 { return :single }
  if turns >= 3 { return :triple }
  if kick < full_turn { :kick_and_turn } else { :double }
}

// No way of tucking lands upright after no somersault, or after four, so every win has its figure.
pub proof fn every_upright_landing_has_a_figure(rise: Rise, tucks: [Bool], kick: Int) {
  require tucks.size == 1800

  spec angle = flown(Path { jump: :leap, rise }, tucks).angle
  claim if landing_at(angle) == :upright {
    (angle - 360_000 * figure_for(kick, angle).somersaults).abs() <= 40_000
  }
}

pub fn is_steady(landing: Int) -> Bool {
  spec past = landing.floor_mod(360_000)
  claim result == (past <= 10_000 or past >= 350_000)

  tilt(landing).abs() <= steady_leeway
}

pub table Medal | title: Str | least_score: Int {
  bronze        | "Bronze"   | 70
  silver        | "Silver"   | 100
  gold          | "Gold"     | 130
}

pub fn medal_for(score: Int) -> Medal? {
  claim (result is none) == (score < 70)
  claim (result == :bronze) == (70 <= score < 100)
  claim (result == :silver) == (100 <= score < 130)

  Medal.all.last_where(medal => score >= medal.least_score)
}

// The next medal up, and how many more marks it would take.
pub fn next_medal(score: Size) -> (Medal, Int)? {
  claim (result is none) == (score >= 130)
  claim if result is some((medal, more)) {
    more > 0
      and medal_for(score + more) == medal
      and medal_for(score) != medal
      and medal_for(score + more - 1) == medal_for(score)
  }

  medal = try Medal.all.first_where(medal => score < medal.least_score)
  (medal, medal.least_score - score)
}
