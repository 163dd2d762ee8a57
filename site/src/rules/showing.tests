fn after(figure: Figure, milliseconds: Int) -> Showing {
  var showing = Showing(figure)
  showing.advance(milliseconds)
  showing
}

test "the teacher wins each figure's hat with that figure, on the beat and steady" {
  (figure, height, marks) = each(
    (Figure.single, 310, 16),
    (Figure.kick_and_turn, 340, 20),
    (Figure.double, 460, 24),
    (Figure.triple, 490, 28),
  )
  showing = after(figure, 3000)
  trophies = showing.dance.contest.trophies
  expect trophies.size == Showing(figure).dance.contest.trophies.size + 1
  won = trophies[trophies.size - 1]
  expect (won.figure(), won.timing, won.is_steady(), won.marks()) == (figure, :on_beat, true, marks)
  expect (won.attempt.hat_height, showing.hat_height()) == (height, height)
}

test "he starts on the floor with the momentum, and takes off two beats later" {
  for figure in Figure.all {
    start = Showing(figure).dance
    expect start.phase is :standing(_) and start.is_ready_to_leap()
    expect after(figure, 1200).dance.phase is :crouching(_)
    expect after(figure, 1201).dance.phase is :leaping(_)
  }
}

test "a showing is over 1.8 s after its landing, and he dances no more" {
  for figure in Figure.all {
    (nearly, over) = (after(figure, 4799), after(figure, 4800))
    expect over.dance.last_landing == over.dance.time - 1800
    expect not nearly.is_over() and over.is_over()
    expect after(figure, 20_000) == over
  }
}
