import ./contest { hat_height_in, rounds }
import ./helpers { leap }

test "the teacher wins every hat, and lands every jump on the beat" {
  var dance = Dance()
  perform(edit dance, 55_000)
  expect dance.is_over() and dance.contest.is_won()

  // There are 2 + 3 + … + 8 hops, and seven leaps.
  expect dance.tally.streak == 42

  // The tune plays on for a champion.
  expect dance.tune_time() == 55_000
}

test "the teacher dances a Single, four of Kick and turn, a Double and a Triple, all steady" {
  var dance = Dance()
  perform(edit dance, 55_000)
  expect dance.contest.trophies.map(trophy => trophy.figure())
    == [:single, :kick_and_turn, :kick_and_turn, :kick_and_turn, :kick_and_turn, :double, :triple]
  expect dance.contest.trophies.map(trophy => trophy.marks()) == [16, 20, 20, 20, 20, 24, 28]
}

// How much a player's tuck may vary in length, in milliseconds, and still win a round's hat.
fn room_for_error(round: Int, momentum_short_by: Int = 0, delay: Int = reaction_time) -> Int {
  hat = hat_height_in(round)
  momentum = crouch.momentum_for(hat) - momentum_short_by
  rise = crouch.spring(crouch.deepest_after, crouch.deepest_after, momentum, hat).rise
  var room = 0
  for length in 200..800 by 20 {
    if leap(rise, hat, delay, delay + length).outcome() == :won { room += 20 }
  }

  room
}

test "every hat leaves a person a tenth of a second to let go in" {
  expect room_for_error(each(0..rounds)) >= 100
}

test "the first hat leaves more, even for someone who is slow to tuck" {
  expect room_for_error(0, delay: each(200, 300, 400)) >= 140
}

test "one hop too few leaves a hat out of reach of a tuck that lands" {
  expect room_for_error(each(0..rounds), momentum_short_by: 1) == 0
}
