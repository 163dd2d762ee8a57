import ./helpers { leap, singles, try_hat }
import ./marks { medal_for, next_medal }

fn fall(edit contest: Contest) { contest.record(leap(600, contest.hat_height(), 0, 0), :late) }

test "the first hat can be missed any number of times" {
  var contest = Contest()
  for _ in 0..5 { fall(edit contest) }
  expect (contest.misses, contest.is_over(), contest.hat_height()) == (0, false, 310)
}

test "a won hat raises the next, and brings back all three tries" {
  var contest = Contest()
  contest.record(leap(1200, 310, 200, 700), :on_beat)
  for _ in 0..2 { fall(edit contest) }
  expect (contest.misses, contest.is_over(), contest.hat_height()) == (2, false, 340)

  contest.record(leap(1500, 340, 200, 650), :early)
  expect (contest.misses, contest.hat_height()) == (0, 370)
  expect contest.trophies.map(trophy => trophy.timing) == [:on_beat, :early]
}

test "three misses at one height end the dance" {
  var contest = Contest()
  contest.record(leap(1200, 310, 200, 700), :on_beat)
  for _ in 0..3 { fall(edit contest) }
  expect contest.is_over() and not contest.is_won()
}

// The figure and the marks of a leap at the hat after `hats`, if it wins.
fn judged(hats: Int, tucks: [(Int, Int)], timing: Timing = :on_beat) -> (Figure, Int)? {
  var contest = singles(hats)
  try_hat(edit contest, tucks, timing: timing)
  trophy = try contest.trophies.get(hats)
  expect contest.score() == 16 * hats + trophy.marks()
  (trophy.figure(), trophy.marks())
}

test "a Single is steady up to 10 degrees to either side" {
  (end, marks) = each((672, 13), (673, 16), (700, 16), (727, 16), (728, 13))
  expect judged(0, [(200, end)]) == some((:single, marks))
}

test "a second tuck after the kick makes Kick and turn, if it goes all the way round" {
  expect judged(1, [(200, 650), (850, 1755)]) == some((:kick_and_turn, 20))
  expect judged(1, [(200, 650), (850, 1755)], timing: :late) == some((:kick_and_turn, 17))
  expect judged(1, [(200, 600), (900, 950)]) == some((:single, 16))
}

test "a fall costs a try, and no marks" {
  var contest = singles(1)
  try_hat(edit contest, [(200, 650), (850, 1600)])
  expect (contest.score(), contest.misses) == (16, 1)
}

test "the seventh hat has time for a Double or a Triple, and misses before them cost nothing" {
  (misses, is_triple) = (each(0, 1, 2), each(false, true))
  var contest = singles(6)
  for _ in 0..misses { fall(edit contest) }
  try_hat(edit contest, if is_triple { [(100, 990), (1120, 1765)] } else { [(100, 990)] })
  trophy = contest.trophies[6]
  expect (trophy.figure(), trophy.attempt.flight.angle / 1000, contest.score() - 96)
    == if is_triple { (:triple, 1077, 28) } else { (:double, 700, 21) }
}

fn standing(contest: Contest) -> (Int, Text?, Int?) {
  score = contest.score()
  (score, medal_for(score).map(medal => Text(medal.name)), next_medal(score).map(next => next.1))
}

test "a medal goes by the score, however many hats were won" {
  expect standing(singles(7)) == (112, some("silver"), some(18))
  var (four, five) = (singles(4), singles(5))
  for _ in 0..3 {
    fall(edit four)
    fall(edit five)
  }

  expect standing(four) == (64, none, some(6))
  expect standing(five) == (80, some("bronze"), some(20))
}

test "seven of Kick and turn, on the beat and four of them steady, are gold" {
  var contest = Contest()
  for (first, second) in [
    (650, 1800), (650, 1755), (610, 1640), (580, 1545), (550, 1420), (530, 1350), (510, 1285),
  ] {
    try_hat(edit contest, [
      (if contest.trophies.is_empty() { 100 } else { 200 }, first),
      (first + 200, second),
    ])
  }

  expect contest.trophies.all(trophy => trophy.figure() == :kick_and_turn)
  expect contest.trophies.map(trophy => trophy.marks()) == [20, 20, 20, 20, 17, 17, 17]
  expect standing(contest) == (131, some("gold"), none)
}

expect [310, 400].map(in_meters) == ["3.10 m", "4.00 m"]
expect Trophy { attempt: leap(3000, 490, 0, 890), timing: :late }.remark() == "late"
