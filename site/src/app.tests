// The page as a whole. The other page tests are beside what they test, or in a file for their
// topic.
import test_tabs { css, role, wait }
import ./helpers { coach, hat, hop, score, start_dance, streak_and_momentum, win_hats }

with test_tabs

// This is README.md's example, whose command also uses the helpers that are imported here.
test "doing what the coach says wins the first hat" {
  tab = start_dance(frame_rate: 20)
  expect hat(tab) == ["Hat 1 of 7", "3.10 m", "Free tries"]
  expect coach(tab) == ["Tap as each rose meets the ring", "Land 2 more hops on the beat."]
  hop(tab, 2)
  tab.key_down("space")
  expect coach(tab)[0] == "Now hold for a deep crouch"
  wait(600ms)
  expect coach(tab)[0] == "Deeper…"
  wait(600ms)
  expect coach(tab)[0] == "Let go on a rose!"
  tab.key_up("space")
  expect coach(tab)[0] == "Hold to tuck!"
  wait(200ms)
  tab.key_down("space")
  expect coach(tab)[0] == "Let go in the green!"
  wait(500ms)
  tab.key_up("space")
  expect tab.texts(css(".coach.good strong")) == ["Stretch, and land"]
  wait(1200ms)
  expect tab.texts(role(:status)) == ["The hat is down! Single 10, on beat 3, steady 3: 16 marks"]
  expect coach(tab) == ["The hat is down!", "Single 10, on beat 3, steady 3: 16 marks"]
  expect score(tab) == ["Score", "16"]
  expect hat(tab) == ["Hat 2 of 7", "3.40 m", "3 tries left"]
  expect streak_and_momentum(tab) == ["3", "Momentum 0 of 8"]
}

test "all seven hats make a champion, even at four frames a second" {
  set_time_limit(2m)
  tab = start_dance(frame_rate: 4)
  win_hats(tab, 7)
  wait(500ms)
  expect tab.is_visible("Champion of the valley!")
  expect tab.texts(css(".result dd")) == ["7 of 7", "4.90 m", "42"]
}

test "nothing that's done at random breaks the page" {
  tab = start_dance(frame_rate: 4)
  tab.run_random_steps(40)
}
