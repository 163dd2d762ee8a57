fn after_hops(on_beat: Int) -> Tally {
  var tally = Tally()
  for _ in 0..on_beat { tally.land_hop(true) }
  tally
}

test "the streak goes on counting when momentum is full" {
  tally = after_hops(11)
  expect (tally.streak, tally.momentum) == (11, 8)
}

test "a hop off the beat ends the streak, and halves the momentum" {
  var tally = after_hops(5)
  tally.land_hop(false)
  expect (tally.streak, tally.longest_streak, tally.momentum) == (0, 5, 2)
}

test "a leap that lands on the beat spends the momentum, and adds to the streak" {
  var tally = after_hops(3)
  tally.land_leap(true)
  expect (tally.streak, tally.momentum) == (4, 0)
}

test "cooling down stops at no momentum" {
  var tally = after_hops(1)
  for _ in 0..3 { tally.cool_down() }
  expect (tally.streak, tally.momentum) == (1, 0)
}
