import ./attempt { Outcome, Part }
import ./body { Body }
import ./helpers { hold, hop }
import ./point { Point }

// Taps on the first few beats, and stops on the beat where the last hop lands.
fn after_hops(count: Int) -> Dance {
  var dance = Dance()
  hop(edit dance, count)
  dance
}

// The streak, the momentum and the hats.
fn counts(dance: Dance) -> (Int, Int, Int) {
  (dance.tally.streak, dance.tally.momentum, dance.contest.trophies.size)
}

test "taps on the beat build a streak and momentum" { expect counts(after_hops(3)) == (3, 3, 0) }

// Plays a new dance, in which each press is a time and a length, and lists its landings.
fn play(presses: [(Int, Int)]) -> (List<Int>, Dance) {
  var dance = Dance(), landings = List<Int>()
  end = presses.map(((at, length)) => at + length).max() else 0
  for time in 0..end + 2000 {
    for (at, length) in presses {
      if time == at { dance.press() }
      if time == at + length { dance.release() }
    }

    dance.tick()
    if dance.last_landing == dance.time { landings.push(dance.time) }
  }

  (landings, dance)
}

fn landings_and_streak(presses: List<(Int, Int)>) -> (List<Int>, Int) {
  (landings, dance) = play(presses)
  (landings, dance.tally.streak)
}

test "quick taps on the roses land on the roses, and build momentum" {
  (landings, dance) = play([(600, 40), (1200, 40), (1800, 40), (2400, 40)])
  expect landings == [1200, 1800, 2400, 3000] and counts(dance) == (4, 4, 0)
}

test "a quick tap lands a beat after it's pressed, and is judged there" {
  expect landings_and_streak([(570, 70), (1170, 70), (1770, 70), (2370, 70)])
    == ([1170, 1770, 2370, 2970], 4)
  expect landings_and_streak([(800, 40), (1400, 40)]) == ([1400, 2000], 0)
  expect [499, 500, 700, 701].map(at => landings_and_streak([(at, 10)]))
    == [([1099], 0), ([1100], 1), ([1300], 1), ([1301], 0)]
  expect [1099, 1301, 1400, 2000].map(beat.timing) == [:early, :late, :late, :late]
}

test "a quick tap in the air lands a beat later, but no sooner than 450 ms after the last landing" {
  expect landings_and_streak([(660, 40), (1170, 40)]) == ([1260, 1770], 2)
  expect landings_and_streak([(700, 40), (1100, 60)]) == ([1300, 1750], 2)
}

test "a longer press lands 450 ms after it's let go" {
  expect landings_and_streak([(600, 250)]) == ([1300], 1)
  expect landings_and_streak([(600, 251)]) == ([1301], 0)
}

// When the hops land, by README.md's words. None of the presses is long enough for a leap.
fn model_landings(presses: [(Int, Int)]) -> List<Int> {
  var landings = List<Int>()
  for (down, length) in presses {
    // A press takes the place of an earlier one whose hop hasn't begun.
    if landings.size >= 2 and down < landings[landings.size - 2] { _ = landings.pop() }
    (up, last) = (down + length, landings.last() else 0)
    if last - up > 150 { continue }
    landings.push(if length <= 150 { max(down + 600, last + 450) } else { max(up, last) + 450 })
  }

  landings
}

type Gap = Int where 0 <= it <= 700
type ShortPress = Int where 0 <= it < 400

test "any run of short presses lands when the rules say" (steps: [(Gap, ShortPress); 8]) {
  var presses = List<(Int, Int)>(), time = 0
  for (gap, length) in steps {
    presses.push((time + gap, length))
    time += gap + length
  }

  expect play(presses).0 == model_landings(presses)
}

test "a player who taps on every rose scores on every rose, however light the finger" {
  // The first tap may be early or late, so that the rest begin on the floor or in the air.
  (first, length) = (each(500, 600, 650, 700), each(0..=150))
  expect landings_and_streak([(first, 150), (1200, length), (1800, length)])
    == ([first + 600, 1800, 2400], 3)
}

test "a hop is judged by when it lands" {
  for (release, streak) in [(649, 0), (650, 2), (850, 2), (851, 0)] {
    var dance = Dance()
    hold(edit dance, 0, 150)
    hold(edit dance, 450, release)
    dance.advance(450)
    expect dance.tally.streak == streak
  }
}

test "a quick tap that's held across a landing, or the end of a recovery, is timed from its press" {
  expect landings_and_streak([(650, 40), (1200, 100)]) == ([1250, 1800], 2)
  expect landings_and_streak([(0, 650), (4200, 100)]) == ([2450, 4800], 2)
}

test "a tap that ends with over 150 ms of a recovery to go starts nothing, even on a rose" {
  // The leap lands at 2450, so the dancer is on his feet at 4250.
  expect play([(0, 650), (3000, 40)]).0 == [2450]
  expect play([(0, 650), (4060, 39)]).0 == [2450]
  expect play([(0, 650), (4060, 40)]).0 == [2450, 4700]
  expect play([(0, 650), (4200, 49)]).0 == [2450, 4800]
  expect play([(0, 650), (4200, 50)]).0 == [2450, 4800]
}

test "a tap that ends as a leap is about to land starts nothing" {
  expect play([(0, 650), (2400, 40)]).0 == [2450]
}

test "a quick tap on the third rose after a leap scores, wherever on the beat the leap landed" {
  (late, length) = (each(-100, 0, 1, 50, 100), each(0, 40, 99, 150))
  expect landings_and_streak([(0, 600 + late), (4200, length)]) == ([2400 + late, 4800], 2)
}

test "after a late hop, a tap on the next rose is held back, or is only a tuck" {
  // Each first tap lands 600 ms later, and the second is on the rose at 1200.
  expect [750, 751, 790, 791].map(late => play([(late, 40), (1200, 40)]).0)
    == [[1350, 1800], [1351, 1801], [1390, 1840], [1391]]
}

test "a tuck leaves the path of a quick tap's hop alone" {
  var open = Dance()
  hold(edit open, 600, 640)
  var tucked = copy open
  for time in 640..1200 {
    if time == 660 { tucked.press() }
    if time == 760 { tucked.release() }
    expect flight_in(tucked.phase)?.height() == flight_in(open.phase)?.height()
    open.tick()
    tucked.tick()
  }

  expect tucked.phase == :standing(1200) and open.phase == :standing(1200)
}

test "a press just before a landing goes on into the next crouch" {
  var dance = Dance()
  hold(edit dance, 0, 150)
  hold(edit dance, 500, 750)
  dance.advance(450)
  expect counts(dance) == (2, 2, 0)
}

test "a tap that ends just before a landing isn't lost, but an earlier one is only a tuck" {
  for (release, landing) in [(660, 1130), (500, 680)] {
    var dance = Dance()
    hold(edit dance, 0, 230)
    hold(edit dance, 450, release)
    dance.advance(2000)
    expect dance.last_landing == landing
  }
}

test "two hops, a crouch and a tuck win the first hat" {
  var dance = after_hops(2)
  hold(edit dance, 1200, 2400)
  hold(edit dance, 2600, 3100)
  dance.advance(1099)
  expect counts(dance) == (2, 2, 0)
  dance.tick()
  expect counts(dance) == (3, 0, 1)
}

// What first touches the hat at 3.10 m, and the angle at the end, in a leap that's tucked for a
// while. It looks at the body in each millisecond, and keeps no Attempt.
fn model_leap(from: Int, to: Int) -> (Part?, Int) {
  hat = Point { x: 26.0, y: 310.0 }
  var flight = Flight(Path { jump: :leap, rise: 1200 }), touches = List<Part>()
  for step in 0..1800 {
    flight.step(from <= step < to)
    if Body.in_leap(flight).other_part_touches(hat, 19.0) { touches.push(:other) }
    if Body.in_leap(flight).foot_touches(hat, 19.0) { touches.push(:foot) }
  }

  (touches.first(), flight.angle)
}

test "a hat is won by the leap that the button flew, and by no other" {
  var outcomes = Set<Outcome>()
  for from in [0, 200, 500, 900] {
    for length in [0, 250, 388, 389, 500, 611, 612, 800] {
      var dance = after_hops(2)
      hold(edit dance, 1200, 2400)
      hold(edit dance, 2400 + from, 2400 + from + length)
      dance.advance(4200 - dance.time)

      (part, angle) = model_leap(from, from + length)
      judged = dance.last_leap else panic("the leap has landed")
      expect (judged.first_touch?.part, judged.flight.angle) == (part, angle)
      expect dance.contest.trophies.map(trophy => trophy.attempt)
        == if part == :foot and 320_000 <= angle <= 400_000 { [judged] } else { [] }
      outcomes.add(judged.outcome())
    }
  }

  expect outcomes.size == Outcome.all.size
}

test "a leap is remembered until the next hop lands" {
  expect play([(0, 650)]).1.last_leap is not none
  expect play([(0, 650), (4800, 40)]).1.last_leap is none
}

test "a hat that's landed off the beat counts, and ends the streak" {
  var dance = after_hops(2)
  hold(edit dance, 1200, 2200)
  hold(edit dance, 2400, 2900)
  dance.advance(1100)
  expect counts(dance) == (0, 0, 1)
}

test "a fall on the beat is still a landing on the beat" {
  var dance = after_hops(2)
  hold(edit dance, 1200, 2400)
  dance.advance(1800)
  expect counts(dance) == (3, 0, 0)
}

test "momentum drains a beat at a time after three seconds of standing, but not in a crouch" {
  var dance = after_hops(4)
  dance.advance(2999)
  expect counts(dance) == (4, 4, 0)
  dance.advance(601)
  expect counts(dance) == (4, 2, 0)
  dance.press()
  dance.advance(9000)
  expect counts(dance) == (4, 2, 0)
}

test "the landing that's foretold is the one that comes" {
  var dance = after_hops(1)
  expect dance.next_landing() is none
  dance.press()
  dance.advance(each(0, 40, 150, 151, 399, 400, 1000))
  foretold = dance.next_landing()
  dance.release()
  dance.advance(100)
  expect dance.next_landing() == foretold
  dance.advance(2000)
  expect dance.last_landing == foretold
}

test "a crouch without the momentum for the hat can be waited out" {
  var dance = after_hops(1)
  hold(edit dance, 600, 2400)
  expect dance.phase is :standing(_) and counts(dance) == (1, 1, 0)
}

test "a crouch that's given up doesn't jump, even when the release comes later" {
  var dance = Dance()
  dance.press()
  dance.advance(500)
  dance.relax()
  dance.release()
  expect dance.phase is :standing(_)
}

test "the button can be pressed at any time at all" (gaps: [u8; 12]) {
  var dance = after_hops(2)
  for gap in gaps {
    dance.advance(3 * Int(gap))
    if dance.is_held { dance.release() } else { dance.press() }
    expect dance.tally.streak <= (dance.time + 100) / 600
  }
}

test "the tune stops once a lost dance is over" {
  var dance = after_hops(2)
  hold(edit dance, 1200, 2400)
  hold(edit dance, 2600, 3100)
  for start in [6000, 10_200, 14_400] { hold(edit dance, start, start + 600) }
  dance.advance(9000)
  expect dance.is_over() and dance.tune_time() == 18_600
}

// An event's time can be a little before the latest frame's.
test "the clock never goes back" {
  var dance = after_hops(1)
  dance.advance(-5)
  expect dance.time == 600
}
