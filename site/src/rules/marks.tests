test "the second somersault begins at one full turn" {
  expect figure_for(359_999, 720_000) == :kick_and_turn
  expect figure_for(360_000, 720_000) == :double
}

test "somersaults are counted to the nearest turn, and three are a Triple wherever the kick comes" {
  expect [320_000, 400_000, 680_000, 760_000, 1_040_000].map(angle => figure_for(250_000, angle))
    == [:single, :single, :kick_and_turn, :kick_and_turn, :triple]
  expect figure_for(each(250_000, 610_000, 970_000), 1_120_000) == :triple
}

expect [349_999, 350_000, 730_000, 730_001].map(is_steady) == [false, true, true, false]
expect [69, 70, 99, 100].map(medal_for) == [none, some(:bronze), some(:bronze), some(:silver)]
expect [129, 130].map(next_medal) == [some((:gold, 1)), none]
