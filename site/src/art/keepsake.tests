import ../rules/helpers { singles, try_hat }

test "a saved picture's caption has the height, the timing, the figure and the marks" {
  var contest = singles(1)
  try_hat(edit contest, [(200, 650), (850, 1755)], timing: :late)
  expect contest.trophies.map(caption)
    == [("3.10 m, on beat", "Single, 16 marks"), ("3.40 m, late", "Kick and turn, 17 marks")]
}

expect [64, 80, 131].map(score_line)
  == ["64 marks", "80 marks, bronze medal", "131 marks, gold medal"]
