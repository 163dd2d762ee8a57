const leap = Path { jump: :leap, rise: 1200 }

// The button is held from `from` until `to`, and the flight is stopped at `stop`.
fn tucked(from: Int, to: Int, stop: Int = leap_time) -> Flight {
  flown(leap, List.filled_by(stop, step => from <= step < to))
}

test "a leap is a parabola" {
  expect [0, 450, 900, 1350, 1800].map(time => leap.height_at(time)) == [0, 900, 1200, 900, 0]
}

test "a leap that's never tucked lands on its head" { expect tucked(0, 0).angle == 180 * degree }

test "half a second of tuck adds 180 degrees to a leap at the first hat" {
  expect tucked(200, 700).angle == 360 * degree
}

test "the landing angle is known as soon as the tuck ends" {
  expect tucked(200, 700, stop: 700).landing_angle() == 360 * degree
}

test "the leg kicks out only when a tuck is let go" {
  expect [tucked(0, 0, stop: 900), tucked(200, 900, stop: 900), tucked(200, 700, stop: 900)].map(
    flight => (flight.fold, flight.kick)
  ) == [(0, 0), (folding_time, 0), (0, folding_time)]
}

test "a hop stays upright, even in a tuck" {
  expect flown(Path { jump: :hop(600), rise: 300 }, List.filled(600, true)).angle == 0
}

test "each hat's leap spins faster in the tuck than the one before" {
  rise = 1200 + 300 * each(0..6)
  expect Path { jump: :leap, rise: rise + 300 }.spin(true) > Path { jump: :leap, rise }.spin(true)
}
