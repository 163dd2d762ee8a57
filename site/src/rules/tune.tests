test "the tune opens with an eighth and two sixteenths" {
  notes = notes_between(0, beat.length).map(note => (note.start, note.length, note.degree))
  expect notes == [(0, 300, 5), (300, 150, 8), (450, 150, 8)]
}

test "a note starts on every beat, through the repeat too, so that the foot stamps on each" {
  for count in 0..100 {
    expect notes_between(count * beat.length, count * beat.length + 1).size == 1
  }
}

test "no note is lost or played twice, wherever a frame ends" (first: u16, second: u16) {
  (middle, end) = (Int(first), Int(first) + second)
  expect notes_between(0, middle) + notes_between(middle, end) == notes_between(0, end)
}

expect [-2, 1, 5, 8].map(degree => hertz(degree).round()) == [220.0, 294.0, 440.0, 587.0]
