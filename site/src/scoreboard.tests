// What the scoreboard and the coach say as a dance goes on.
import test_tabs { css, role, wait }
import ./helpers {
  captions, coach, hat, hold_space, hop, leap, recover, score, start_dance, streak,
  streak_and_momentum, win_hats,
}

with test_tabs

test "hops on the beat build the streak and momentum, and one that's off it breaks them" {
  tab = start_dance()
  expect streak_and_momentum(tab) == ["0", "Momentum 0 of 8"]
  hop(tab, 5)
  wait(300ms)
  expect streak_and_momentum(tab) == ["5", "Momentum 5 of 8"]
  hop(tab, 1)
  wait(100ms)
  expect streak_and_momentum(tab) == ["0", "Momentum 2 of 8"]
}

test "a second tuck earns more marks if it's landed, and costs only a try if it isn't" {
  set_time_limit(2m)
  (delay, end, detail, total, note) = each(
    (0ms, 1755, "Kick and turn 14, on beat 3, steady 3: 20 marks", "36", "3 tries left"),
    (200ms, 1755, "Kick and turn 14, steady 3: 17 marks", "33", "3 tries left"),
    (0ms, 1600, "Tuck for longer, until the spark is in the green.", "16", "2 tries left"),
  )
  tab = start_dance(frame_rate: 5)
  expect score(tab)[1] == "0"
  win_hats(tab, 1)
  hop(tab, 3)
  wait(delay)
  leap(tab, [(200, 650), (850, end)])
  wait(400ms)
  expect (coach(tab)[1], score(tab)[1], hat(tab)[2]) == (detail, total, note)
}

test "in a second tuck that can't get round in time, the coach says that it's too late" {
  tab = start_dance(frame_rate: 20)
  hop(tab, 2)
  hold_space(tab, 1200ms)
  wait(200ms)
  hold_space(tab, 500ms)
  wait(500ms)
  tab.key_down("space")
  wait(50ms)
  expect coach(tab)[0] == "Let go in the green!"
  wait(150ms)
  expect coach(tab)[0] == "Too late!"
  wait(500ms)
  expect coach(tab)[0] == "Kicked it, but fell!" and score(tab)[1] == "0"
}

test "Stretch, and land isn't green on a leap that will miss" {
  tab = start_dance()
  hop(tab, 2)
  hold_space(tab, 1200ms)
  wait(900ms)
  hold_space(tab, 500ms)
  expect tab.texts(css(".coach.plain strong")) == ["Stretch, and land"]
  wait(500ms)
  expect coach(tab)[0] == "Missed!"
}

test "each way of losing the hat is named, and its lesson stays up afterward" {
  (hops, end, call, lesson) = each(
    (2, 450, "Kicked it, but fell!", "Tuck for longer, until the spark is in the green."),
    (2, 950, "Ouch!", "That spun too far. Let go of the tuck sooner."),
    (0, 830, "Missed!", "That was too low. Hop more, and crouch deeper."),
  )
  tab = start_dance()
  hop(tab, hops)
  leap(tab, [(200, end)])
  wait(200ms)
  expect coach(tab) == [call, lesson]
  recover()
  expect coach(tab) == ["Tap as each rose meets the ring", lesson]
  expect hat(tab) == ["Hat 1 of 7", "3.10 m", "Free tries"]
}

test "a fall gets the same advice in the recovery, in the hops after it, and by a screen reader" {
  set_time_limit(2m)
  (tucks, call, lesson): (List<(Int, Int)>, Text, Text) = each(
    ([(700, 900)], "Kicked it, but fell!", "Tuck for longer, until the spark is in the green."),
    ([(900, 1100)], "Kicked it, but fell!", "That tuck came too late. Start it sooner."),
    ([], "Ouch!", "Hold again in the air, to tuck."),
  )
  tab = start_dance(frame_rate: 5)
  hop(tab, 2)
  leap(tab, tucks)
  wait(600ms)
  expect coach(tab) == [call, lesson] and tab.texts(role(:status)) == ["{call} {lesson}"]
  wait(1200ms)
  hold_space(tab, 150ms)
  wait(250ms)
  expect coach(tab) == ["Tap as each rose meets the ring", lesson]
  expect tab.texts(role(:status)) == ["{call} {lesson}"]
}

test "a crouch with too little momentum can be waited out, and costs no try" {
  tab = start_dance()
  win_hats(tab, 1)
  tab.key_down("space")
  wait(1s)
  expect coach(tab) == ["Not enough momentum", "Keep holding to stand up again."]
  wait(1s)
  tab.key_up("space")
  wait(2s)
  expect hat(tab)[2] == "3 tries left"
}

test "a Single that lands early gets no marks for the beat, says so, and ends the streak" {
  tab = start_dance()
  tab.resize(1000, 600)
  hop(tab, 1)
  wait(600ms)
  expect coach(tab)[1] == "Land 1 more hop on the beat."
  hop(tab, 1)
  leap(tab, [(200, 700)], crouch: 1s)
  wait(200ms)
  expect coach(tab)[1] == "Single 10, steady 3: 13 marks"
  expect captions(tab) == ["3.10 m early Single, 13 marks"] and streak(tab) == "0"
}

test "a foul is called, to a screen reader too, and costs no try at the first hat" {
  tab = start_dance()
  hop(tab, 2)
  leap(tab, [(0, 800)])
  wait(200ms)
  expect coach(tab) == ["Foul!", "A foot has to touch the hat first."]
  expect tab.texts(role(:status)) == ["Foul! A foot has to touch the hat first."]
  expect hat(tab)[2] == "Free tries"
}

test "a tuck that's held past the green is called too far, in the air and after the fall" {
  tab = start_dance()
  hop(tab, 2)
  hold_space(tab, 1200ms)
  wait(200ms)
  hold_space(tab, 700ms)
  wait(100ms)
  expect coach(tab)[0] == "Too far!"
  wait(1s)
  expect coach(tab) == ["Ouch!", "That spun too far. Let go of the tuck sooner."]
}
