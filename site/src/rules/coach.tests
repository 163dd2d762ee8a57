import ./green { Pass, forecast }
import ./beat { Timing }
import ./helpers { singles, try_hat }
import ./teacher

test "a foul and a late kick each get their own lesson" {
  expect words_after(0, [(0, 800)]).1 == "A foot has to touch the hat first."
  expect words_after(0, [(900, 1400)]).1 == "Tuck at once, and aim for the middle of the green."
}

test "a low leap that a longer tuck would have won isn't called too low" {
  // This crouch was let go 10 ms before its deepest, and its tuck was half as long as it should be.
  expect words(landed(after_crouch(0, 2, crouch_time: 890), [(200, 450)]))
    == ("Kicked it, but fell!", tuck_longer)
}

test "each lesson is about something that really went wrong" {
  set_time_limit(2m)
  (crouch_time, rise) = each((400, 600), (600, 840), (750, 1020), (892, 1190), (900, 1200))
  (from, length) = (each(0, 200, 900), each(0, 250, 500, 650, 800))
  tucks: List<(Int, Int)> = if length == 0 { [] } else { [(from, from + length)] }
  dance = landed(after_crouch(0, 2, crouch_time: crouch_time), tucks)
  attempt = dance.last_leap else panic("he has landed")
  expect attempt.flight.path.rise == rise

  (part, degrees) = (attempt.first_touch?.part, attempt.flight.angle / 1000)
  is_upright = attempt.landing() == :upright
  is_true = match dance.lesson?.words else "None" {
    "None" => part == :foot and is_upright
    "A foot has to touch the hat first." => part == :other
    "That was too low. Hop more, and crouch deeper." =>
      rise < 1200 and (part is none or degrees < 320)
    "Tuck at once, and aim for the middle of the green." => part is none and is_upright
    "Tuck for longer, until the spark is in the green." => degrees < 320
    "Hold again in the air, to tuck." => length == 0
    "That tuck came too late. Start it sooner." => from == 900 and degrees < 320
    "That spun too far. Let go of the tuck sooner." => degrees >= 400 and not is_upright
    else => false
  }

  expect is_true
}

fn sum_after(hats: Int, tucks: [(Int, Int)], timing: Timing) -> Text {
  var contest = singles(hats)
  try_hat(edit contest, tucks, timing: timing)
  verdict(contest.trophies[hats].attempt, none, contest.trophies).detail
}

test "after a win, the coach adds up just the marks that it earned" {
  expect sum_after(0, [(200, 700)], :on_beat) == "Single 10, on beat 3, steady 3: 16 marks"
  expect sum_after(0, [(200, 728)], :early) == "Single 10: 10 marks"
  expect sum_after(1, [(200, 650), (850, 1755)], :late) == "Kick and turn 14, steady 3: 17 marks"
  expect sum_after(6, [(100, 990)], :on_beat) == "Double 18, on beat 3: 21 marks"
  expect sum_after(6, [(100, 990), (1120, 1765)], :on_beat)
    == "Triple 22, on beat 3, steady 3: 28 marks"
}

// The teacher dances up to the takeoff for a hat. The first is 0.
fn at_takeoff(round: Int) -> Dance {
  var dance = Dance()
  while dance.contest.round() < round or dance.phase is not :leaping(_) {
    teacher.perform(edit dance, 1)
  }

  dance
}

test "in a tuck, the coach calls the green while some is left on the pass, then the white, or too late" {
  set_time_limit(2m)
  (round, delay, earlier_tuck) = (each(0, 3, 6), each(0, 500, 900), each(0, 50, 300))
  var dance = at_takeoff(round)
  dance.press()
  dance.advance(earlier_tuck)
  dance.release()
  dance.advance(delay)
  dance.press()

  var calls = List<(Int, Text)>(), green_angles = List<Int>()
  var last_pass: Pass? = none, dial_green = List<Stretch>()
  while dance.phase is :leaping(attempt) {
    pass = dance.pass() else panic("he's tucked")
    if last_pass != pass { dial_green = forecast(pass) }
    last_pass = pass
    calls.push((attempt.flight.landing_angle(), advise(dance, dial_green).call))
    if is_spark_green(attempt) { green_angles.push(attempt.flight.landing_angle()) }
    dance.tick()
  }

  // He has been tucked all the way down, so these are all the angles that the spark could get to.
  last_angle = (dance.last_leap else panic("he has landed")).flight.angle
  for (angle, call) in calls {
    end_of_pass = angle + (40_000 - angle).floor_mod(360_000)
    is_left = green_angles.any(later => angle <= later <= end_of_pass)
    expect call
      == if last_angle < end_of_pass - 80_000 {
        "Too late!"
      } else if is_left {
        "Let go in the green!"
      } else {
        "Let go in the white, to land"
      }
  }
}

test "a tuck that gets him upright only as he lands isn't too late" {
  // 389 ms of tuck make up the 140 degrees that he needs. He takes off at 2400.
  (start, call) = each((1411, "Let go in the white, to land"), (1412, "Too late!"))
  var dance = at_takeoff(0)
  dance.advance(2400 + start - dance.time)
  dance.press()
  expect advise(dance, []).call == call
}

const too_low = "That was too low. Hop more, and crouch deeper."
const too_far = "That spun too far. Let go of the tuck sooner."
const no_tuck = "Hold again in the air, to tuck."
const tuck_longer = "Tuck for longer, until the spark is in the green."
const too_late = "That tuck came too late. Start it sooner."

// A takeoff for a hat, which the teacher has danced up to. The hops are the player's.
fn after_crouch(round: Int, hops: Int, crouch_time: Int = 900) -> Dance {
  var dance = Dance()
  while dance.contest.round() < round or dance.phase is not :standing(_) {
    teacher.perform(edit dance, 1)
  }

  hop(edit dance, hops)
  hold(edit dance, crouch_time)
  dance
}

fn hop(edit dance: Dance, count: Int) {
  for _ in 0..count {
    hold(edit dance, 150)
    dance.advance(450)
  }
}

fn hold(edit dance: Dance, time: Int) {
  dance.press()
  dance.advance(time)
  dance.release()
}

// Flies a leap from its takeoff to its landing, with the button held for each of `tucks`.
fn landed(take dance: Dance, tucks: [(Int, Int)]) -> Dance {
  takeoff = dance.time
  for (from, to) in tucks {
    dance.advance(takeoff + from - dance.time)
    hold(edit dance, to - from)
  }

  dance.advance(takeoff + 1800 - dance.time)
  dance
}

fn words(dance: Dance) -> (Text, Text) {
  advice = advise(dance, [])
  (advice.call, advice.detail)
}

// What the coach says after a leap that has the momentum for its hat, and a full crouch.
fn words_after(round: Int, tucks: [(Int, Int)]) -> (Text, Text) {
  words(landed(after_crouch(round, round + 2), tucks))
}

test "a Kick and turn that falls short needs a longer tuck" {
  var dance = landed(after_crouch(1, 3), [(200, 650), (850, 1600)])
  expect words(dance) == ("Kicked it, but fell!", tuck_longer)
  dance.advance(1800)
  expect words(dance) == ("Tap as each rose meets the ring", tuck_longer)
  expect words_after(1, [(200, 650), (850, 1700)])
    == ("The hat is down!", "Kick and turn 14: 14 marks")
}

test "so does a Double or a Triple, unless it's nearer to the turn before" {
  expect words_after(6, [(100, 900)]) == ("Kicked it, but fell!", tuck_longer)
  expect words_after(6, [(100, 990), (1120, 1600)]) == ("Kicked it, but fell!", tuck_longer)
  expect words_after(6, [(100, 990), (1120, 1300)]) == ("Kicked it, but fell!", too_far)
}

test "a leap that touched nothing was going for one turn, however far it spun" {
  expect words_after(0, [(200, each(900, 1300))]) == ("Ouch!", too_far)
}

test "a second tuck that's held to the floor and falls short came too late" {
  (start, detail) = each((1000, too_late), (1300, too_late), (1301, too_far))
  expect words_after(0, [(200, 700), (start, 1800)]) == ("Kicked it, but fell!", detail)
}

test "a short tuck is too late if its dial had no green, and otherwise should be longer" {
  (from, to, detail) = each((900, 1100, too_late), (700, 900, tuck_longer), (200, 500, tuck_longer))
  expect words_after(0, [(from, to)]).1 == detail
}

test "a leap with a hop too few is too low, though a foot brushed the hat" {
  expect words(landed(after_crouch(1, 2), [(200, 350)])) == ("Kicked it, but fell!", too_low)
}

test "a Single that kicks and spins on past a turn and a half is taken for two turns" {
  expect words_after(0, [(0, 1060)]) == ("Kicked it, but fell!", too_late)
}

test "a leap with no tuck needs one" { expect words_after(0, []) == ("Ouch!", no_tuck) }

// He has fallen on the beat for want of a longer tuck, and is back on his feet.
fn after_a_short_tuck() -> Dance {
  var dance = landed(after_crouch(0, 2, crouch_time: 1200), [(200, 500)])
  dance.advance(1800)
  dance
}

test "a lesson lasts until the next landing, whatever is pressed meanwhile" {
  (crouch_time, air_time, next) = each((150, 450, none), (400, 1800, some(Lesson.too_low)))
  var dance = after_a_short_tuck()
  hold(edit dance, crouch_time)
  hold(edit dance, air_time - 1)
  expect dance.lesson == :tuck_longer
  dance.tick()
  expect dance.lesson == next
}

test "an earlier leap's tuck doesn't count as this one's" {
  var dance = after_a_short_tuck()
  hop(edit dance, 2)
  hold(edit dance, 900)
  expect words(landed(dance, [])) == ("Ouch!", no_tuck)
}

test "a tuck that's dropped at the end of a pause is judged as if it was let go" {
  var dance = after_crouch(0, 2)
  dance.advance(200)
  dance.press()
  dance.advance(300)
  dance.relax()
  dance.advance(1300)
  expect words(dance).1 == tuck_longer
}

test "any press in a leap is a tuck, however brief" {
  expect words_after(0, [(200, 200)]).1 == tuck_longer
  expect words_after(0, [(200, 500), (1750, 1750)]).1 == too_late
}

test "the dial has no green for a tuck that would win only if it was held to the floor" {
  expect words_after(0, [(200, 700), (911, 1800)]).0 == "The hat is down!"
  expect words_after(0, [(200, 700), (911, 1700)]).1 == too_late
  expect words_after(0, [(200, 700), (910, 1700)]).1 == tuck_longer
}

// The advice after a fall, by README.md's list.
fn model_advice(fall: Attempt, has_tucked: Bool, was_green_ahead: Bool) -> Text {
  (angle, has_touched) = (fall.flight.angle, fall.first_touch is not none)
  is_low = fall.flight.path.rise < 10 * (fall.hat_height - 190)
  turn = if not has_touched or angle < 540_000 {
    360_000
  } else if angle < 900_000 {
    720_000
  } else {
    1_080_000
  }

  if not has_touched and is_low { return too_low }
  if angle > turn { return too_far }
  if not has_tucked { return no_tuck }
  if was_green_ahead { return tuck_longer }
  if angle < 360_000 and is_low { too_low } else { too_late }
}

// Whether any later release of a tuck that's held now would win the hat.
fn can_win_by_holding_on(take dance: Dance) -> Bool {
  hats = dance.contest.trophies.size
  while dance.phase is :leaping(attempt) {
    if attempt.landing() == :upright {
      var let_go = copy dance
      let_go.release()
      let_go.advance(attempt.flight.time_left())
      if let_go.contest.trophies.size > hats { return true }
    }

    dance.tick()
  }

  false
}

// Flies a leap, and if it ends in a fall, checks the advice by the list and by following it.
fn checked_advice(takeoff: Dance, tucks: [(Int, Int)]) -> Text? {
  var dance = copy takeoff
  for (from, to) in tucks {
    dance.release()
    dance.advance(takeoff.time + from - dance.time)
    dance.press()
    dance.advance(to - from)
  }

  // The last tuck is about to end, and this is the dial that the page shows.
  dial_green = dance.pass().map(forecast) else []
  after = landed(takeoff, tucks)
  fall = after.last_leap else panic("he has landed")
  if fall.outcome() != :fell { return none }

  advice = words(after).1
  if advice == tuck_longer {
    expect (tucks, can_win_by_holding_on(dance)) == (tucks, true)
  }

  was_green_ahead = dial_green.any(stretch => stretch.to > fall.flight.angle)
  expect (tucks, advice) == (tucks, model_advice(fall, not tucks.is_empty(), was_green_ahead))
  advice
}

type Round = Int where 0 <= it < 7
type Shortfall = Int where 0 <= it <= 100
type Wait = Int where 0 <= it <= 700
type Waits = List<(Wait, Wait)> where it.size <= 3

test "the advice after any fall is the first that fits, and a longer tuck would have won" (
  round: Round,
  is_a_hop_short: Bool,
  shortfall: Shortfall,
  waits: Waits,
) {
  set_time_limit(2m)
  var tucks = List<(Int, Int)>()
  for (gap, length) in waits {
    from = (tucks.last()?.1 else 0) + gap
    if from < 1800 { tucks.push((from, min(from + length, 1800))) }
  }

  hops = round + if is_a_hop_short { 1 } else { 2 }
  _ = checked_advice(after_crouch(round, hops, crouch_time: 900 - shortfall), tucks)
}

test "so it is over a sweep of tucks, which gets every piece of advice" {
  set_time_limit(2m)
  first_tucks: List<List<(Int, Int)>> = [[], [(200, 350)], [(100, 700)]]
  var heard = Set<Text>()
  for (round, hops) in [(0, 2), (1, 2), (6, 8)] {
    takeoff = after_crouch(round, hops)
    for earlier in first_tucks {
      heard.add(checked_advice(takeoff, earlier) else "")
      for from in (earlier.last()?.1 else 0)..1800 by 200 {
        for to in from + 100..=1800 by 200 {
          heard.add(checked_advice(takeoff, earlier + [(from, to)]) else "")
        }
      }
    }
  }

  expect [too_low, too_far, no_tuck, tuck_longer, too_late].all(advice => heard.has(advice))
}
