// Each lesson is read back in the words that the coach says.
import ./coach { advise }
import ./dance { Dance }
import ./green { forecast }
import ./helpers { at_takeoff, hold_for, hop, landed }

const too_low = "That was too low. Hop more, and crouch deeper."
const too_far = "That spun too far. Let go of the tuck sooner."
const no_tuck = "Hold again in the air, to tuck."
const tuck_longer = "Tuck for longer, until the spark is in the green."
const too_late = "That tuck came too late. Start it sooner."

fn words(dance: Dance) -> (Text, Text) {
  advice = advise(dance, [])
  (advice.call, advice.detail)
}

// What the coach says after a leap that has the momentum for its hat, and a full crouch.
fn words_after(round: Int, tucks: [(Int, Int)]) -> (Text, Text) {
  words(landed(at_takeoff(round, round + 2), tucks))
}

test "a foul and a late kick each get their own lesson" {
  expect words_after(0, [(0, 800)]).1 == "A foot has to touch the hat first."
  expect words_after(0, [(900, 1400)]).1 == "Tuck at once, and aim for the middle of the green."
}

test "a low leap that a longer tuck would have won isn't called too low" {
  // This crouch was let go 10 ms before its deepest, and its tuck was half as long as it should be.
  expect words(landed(at_takeoff(0, 2, crouch_time: 890), [(200, 450)]))
    == ("Kicked it, but fell!", tuck_longer)
}

test "each lesson is about something that really went wrong" {
  set_time_limit(2m)
  (crouch_time, rise) = each((400, 600), (600, 840), (750, 1020), (892, 1190), (900, 1200))
  (from, length) = (each(0, 200, 900), each(0, 250, 500, 650, 800))
  tucks: List<(Int, Int)> = if length == 0 { [] } else { [(from, from + length)] }
  dance = landed(at_takeoff(0, 2, crouch_time: crouch_time), tucks)
  attempt = dance.last_leap else panic("he has landed")
  expect attempt.flight.path.rise == rise

  (part, degrees) = (attempt.first_touch?.part, attempt.flight.angle / 1000)
  is_upright = attempt.landing() == :upright
  is_true = match dance.lesson?.words else "None" {
    "None" => part == :foot and is_upright
    "A foot has to touch the hat first." => part == :other
    "That was too low. Hop more, and crouch deeper." =>
      rise < 1200 and (part is none or degrees < 320)
    "Tuck at once, and aim for the middle of the green." => part is none and is_upright
    "Tuck for longer, until the spark is in the green." => degrees < 320
    "Hold again in the air, to tuck." => length == 0
    "That tuck came too late. Start it sooner." => from == 900 and degrees < 320
    "That spun too far. Let go of the tuck sooner." => degrees >= 400 and not is_upright
    else => false
  }

  expect is_true
}

test "a Kick and turn that falls short needs a longer tuck" {
  var dance = landed(at_takeoff(1, 3), [(200, 650), (850, 1600)])
  expect words(dance) == ("Kicked it, but fell!", tuck_longer)
  dance.advance(1800)
  expect words(dance) == ("Tap as each rose meets the ring", tuck_longer)
  expect words_after(1, [(200, 650), (850, 1700)])
    == ("The hat is down!", "Kick and turn 14: 14 marks")
}

test "a Double or a Triple that falls short needs a longer tuck, unless it's nearer the turn before" {
  expect words_after(6, [(100, 900)]) == ("Kicked it, but fell!", tuck_longer)
  expect words_after(6, [(100, 990), (1120, 1600)]) == ("Kicked it, but fell!", tuck_longer)
  expect words_after(6, [(100, 990), (1120, 1300)]) == ("Kicked it, but fell!", too_far)
}

test "a leap that touched nothing was going for one turn, however far it spun" {
  expect words_after(0, [(200, each(900, 1300))]) == ("Ouch!", too_far)
}

test "a second tuck that's held to the floor and falls short came too late" {
  (start, detail) = each((1000, too_late), (1300, too_late), (1301, too_far))
  expect words_after(0, [(200, 700), (start, 1800)]) == ("Kicked it, but fell!", detail)
}

test "a short tuck is too late if its dial had no green, and otherwise should be longer" {
  (from, to, detail) = each((900, 1100, too_late), (700, 900, tuck_longer), (200, 500, tuck_longer))
  expect words_after(0, [(from, to)]).1 == detail
}

test "a leap with a hop too few is too low, though a foot brushed the hat" {
  expect words(landed(at_takeoff(1, 2), [(200, 350)])) == ("Kicked it, but fell!", too_low)
}

test "a Single that kicks and spins on past a turn and a half is taken for two turns" {
  expect words_after(0, [(0, 1060)]) == ("Kicked it, but fell!", too_late)
}

test "a leap with no tuck needs one" { expect words_after(0, []) == ("Ouch!", no_tuck) }

// He has fallen on the beat for want of a longer tuck, and is back on his feet.
fn after_a_short_tuck() -> Dance {
  var dance = landed(at_takeoff(0, 2, crouch_time: 1200), [(200, 500)])
  dance.advance(1800)
  dance
}

test "a lesson lasts until the next landing, whatever is pressed meanwhile" {
  (crouch_time, air_time, next) = each((150, 450, none), (400, 1800, some(Lesson.too_low)))
  var dance = after_a_short_tuck()
  hold_for(edit dance, crouch_time)
  hold_for(edit dance, air_time - 1)
  expect dance.lesson == :tuck_longer
  dance.tick()
  expect dance.lesson == next
}

test "an earlier leap's tuck doesn't count as this one's" {
  var dance = after_a_short_tuck()
  hop(edit dance, 2)
  hold_for(edit dance, 900)
  expect words(landed(dance, [])) == ("Ouch!", no_tuck)
}

test "a tuck that's dropped at the end of a pause is judged as if it was let go" {
  var dance = at_takeoff(0, 2)
  dance.advance(200)
  dance.press()
  dance.advance(300)
  dance.relax()
  dance.advance(1300)
  expect words(dance).1 == tuck_longer
}

test "any press in a leap is a tuck, however brief" {
  expect words_after(0, [(200, 200)]).1 == tuck_longer
  expect words_after(0, [(200, 500), (1750, 1750)]).1 == too_late
}

test "the dial has no green for a tuck that would win only if it was held to the floor" {
  expect words_after(0, [(200, 700), (911, 1800)]).0 == "The hat is down!"
  expect words_after(0, [(200, 700), (911, 1700)]).1 == too_late
  expect words_after(0, [(200, 700), (910, 1700)]).1 == tuck_longer
}

// The advice after a fall, by README.md's list.
fn model_advice(fall: Attempt, has_tucked: Bool, was_green_ahead: Bool) -> Text {
  (angle, has_touched) = (fall.flight.angle, fall.first_touch is not none)
  is_low = fall.flight.path.rise < 10 * (fall.hat_height - 190)
  turn = if not has_touched or angle < 540_000 {
    360_000
  } else if angle < 900_000 {
    720_000
  } else {
    1_080_000
  }

  if not has_touched and is_low { return too_low }
  if angle > turn { return too_far }
  if not has_tucked { return no_tuck }
  if was_green_ahead { return tuck_longer }
  if angle < 360_000 and is_low { too_low } else { too_late }
}

// Whether any later release of a tuck that's held now would win the hat.
fn can_win_by_holding_on(take dance: Dance) -> Bool {
  hats = dance.contest.trophies.size
  while dance.phase is :leaping(attempt) {
    if attempt.landing() == :upright {
      var let_go = copy dance
      let_go.release()
      let_go.advance(attempt.flight.time_left())
      if let_go.contest.trophies.size > hats { return true }
    }

    dance.tick()
  }

  false
}

// Flies a leap, and if it ends in a fall, checks the advice by the list and by following it.
fn checked_advice(takeoff: Dance, tucks: [(Int, Int)]) -> Text? {
  var dance = copy takeoff
  for (from, to) in tucks {
    dance.release()
    dance.advance(takeoff.time + from - dance.time)
    dance.press()
    dance.advance(to - from)
  }

  // The last tuck is about to end, and this is the dial that the page shows.
  dial_green = dance.pass().map(forecast) else []
  after = landed(takeoff, tucks)
  fall = after.last_leap else panic("he has landed")
  if fall.outcome() != :fell { return none }

  advice = words(after).1
  if advice == tuck_longer {
    expect (tucks, can_win_by_holding_on(dance)) == (tucks, true)
  }

  was_green_ahead = dial_green.any(stretch => stretch.to > fall.flight.angle)
  expect (tucks, advice) == (tucks, model_advice(fall, not tucks.is_empty(), was_green_ahead))
  advice
}

type Round = Int where 0 <= it < 7
type Shortfall = Int where 0 <= it <= 100
type Wait = Int where 0 <= it <= 700
type Waits = List<(Wait, Wait)> where it.size <= 3

test "the advice after any fall is the first that fits, and a longer tuck would have won" (
  round: Round,
  is_a_hop_short: Bool,
  shortfall: Shortfall,
  waits: Waits,
) {
  set_time_limit(2m)
  var tucks = List<(Int, Int)>()
  for (gap, length) in waits {
    from = (tucks.last()?.1 else 0) + gap
    if from < 1800 { tucks.push((from, min(from + length, 1800))) }
  }

  hops = round + if is_a_hop_short { 1 } else { 2 }
  _ = checked_advice(at_takeoff(round, hops, crouch_time: 900 - shortfall), tucks)
}

test "over a sweep of tucks, each piece of advice is given, and is the first that fits" {
  set_time_limit(2m)
  first_tucks: List<List<(Int, Int)>> = [[], [(200, 350)], [(100, 700)]]
  var heard = Set<Text>()
  for (round, hops) in [(0, 2), (1, 2), (6, 8)] {
    takeoff = at_takeoff(round, hops)
    for earlier in first_tucks {
      heard.add(checked_advice(takeoff, earlier) else "")
      for from in (earlier.last()?.1 else 0)..1800 by 200 {
        for to in from + 100..=1800 by 200 {
          heard.add(checked_advice(takeoff, earlier + [(from, to)]) else "")
        }
      }
    }
  }

  expect [too_low, too_far, no_tuck, tuck_longer, too_late].all(advice => heard.has(advice))
}
