import ./coach { Advice, follow_teacher }

fn after(figure: Figure, milliseconds: Int) -> Showing {
  var showing = Showing(figure)
  showing.advance(milliseconds)
  showing
}

test "the teacher wins each figure's hat with that figure, on the beat and steady" {
  (figure, height, marks) = each(
    (Figure.single, 310, 16),
    (Figure.kick_and_turn, 340, 20),
    (Figure.double, 460, 24),
    (Figure.triple, 490, 28),
  )
  showing = after(figure, 3000)
  trophies = showing.dance.contest.trophies
  expect trophies.size == Showing(figure).dance.contest.trophies.size + 1
  won = trophies[trophies.size - 1]
  expect (won.figure(), won.timing, won.is_steady(), won.marks()) == (figure, :on_beat, true, marks)
  expect (won.attempt.hat_height, showing.hat_height()) == (height, height)
}

test "the teacher starts on the floor with the momentum, and takes off two beats later" {
  for figure in Figure.all {
    start = Showing(figure).dance
    expect start.phase is :standing(_) and start.is_ready_to_leap()
    expect after(figure, 1200).dance.phase is :crouching(_)
    expect after(figure, 1201).dance.phase is :leaping(_)
  }
}

test "a showing is over 1.8 s after its landing, and he dances no more" {
  for figure in Figure.all {
    (nearly, over) = (after(figure, 4799), after(figure, 4800))
    expect over.dance.last_landing == over.dance.time - 1800
    expect not nearly.is_over() and over.is_over()
    expect after(figure, 20_000) == over
  }
}

// All that the coach says from the takeoff to the end, with each call's time after the takeoff.
fn calls(figure: Figure) -> List<(Int, Advice)> {
  var showing = after(figure, 1200), said = List<(Int, Advice)>()
  for time in 0..3600 {
    showing.advance(1)
    if showing.is_over() { break }
    advice = follow_teacher(showing.dance)
    if said.last()?.1 != advice { said.push((time, advice)) }
  }

  said
}

test "in the air the coach says just Hold and Let go, and then he gives the marks" {
  (figure, tucks, sum) = each(
    (Figure.single, 1, "Single 10, on beat 3, steady 3: 16 marks"),
    (Figure.kick_and_turn, 2, "Kick and turn 14, on beat 3, steady 3: 20 marks"),
    (Figure.double, 2, "Double 18, on beat 3, steady 3: 24 marks"),
    (Figure.triple, 2, "Triple 22, on beat 3, steady 3: 28 marks"),
  )
  var expected: List<Advice> = [Advice { call: "Let go" }]
  for _ in 0..tucks {
    expected += [Advice { call: "Hold" }, Advice { call: "Let go" }]
  }

  expected.push(Advice { call: "The hat is down!", detail: sum, tone: :good })
  expect calls(figure).map(((_, advice)) => advice) == expected
}

test "a player who does just what the coach says makes the teacher's leap, for the same marks" {
  for figure in Figure.all {
    var dance = Showing(figure).dance, elapsed = 0
    dance.press()
    dance.advance(1200)
    for (time, advice) in calls(figure) {
      dance.advance(time - elapsed)
      elapsed = time
      if advice.call == "Hold" { dance.press() } else { dance.release() }
    }

    dance.advance(1800 - elapsed)
    expect dance.contest == after(figure, 3000).dance.contest
  }
}
