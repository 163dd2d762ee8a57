import ./helpers { leap }

fn fall(edit contest: Contest) { contest.record(leap(600, contest.hat_height(), 0, 0), :late) }

test "the first hat can be missed any number of times" {
  var contest = Contest()
  for _ in 0..5 { fall(edit contest) }
  expect (contest.misses, contest.is_over(), contest.hat_height()) == (0, false, 310)
}

test "a won hat raises the next, and brings back all three tries" {
  var contest = Contest()
  contest.record(leap(1200, 310, 200, 700), :on_beat)
  for _ in 0..2 { fall(edit contest) }
  expect (contest.misses, contest.is_over(), contest.hat_height()) == (2, false, 340)

  contest.record(leap(1500, 340, 200, 650), :early)
  expect (contest.misses, contest.hat_height()) == (0, 370)
  expect contest.trophies.map(trophy => trophy.timing) == [:on_beat, :early]
}

test "three misses at one height end the dance" {
  var contest = Contest()
  contest.record(leap(1200, 310, 200, 700), :on_beat)
  for _ in 0..3 { fall(edit contest) }
  expect contest.is_over() and not contest.is_won()
}

expect [310, 400].map(in_meters) == ["3.10 m", "4.00 m"]
expect Trophy { attempt: leap(3000, 490, 0, 890), timing: :late }.remark() == "late ×2"
