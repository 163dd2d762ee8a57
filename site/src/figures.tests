import test_tabs { BrowserTab, css, in_row, open_tab, role, wait }
import ./helpers {
  coach, hold_space, hop, is_back_at, leap, open_figures, showing_label, stage, start_dance, streak,
  win_hats,
}
import ./rules/attempt { Attempt }
import ./rules/contest { Trophy, hat_height_in, rounds }

with test_tabs

fn cells(tab: BrowserTab, column: Int) -> List<Text> {
  tab.texts(css(".figures tbody tr > :nth-child({column}) > span"))
}

test "the title gives each figure, how to dance it and its marks, and Space there starts nothing" {
  tab = open_tab("/")
  tab.set_frame_rate(2)
  tab.click("Figures")
  expect cells(tab, 1) == ["Single", "Kick and turn", "Double", "Triple", "On the beat", "Steady"]
  expect cells(tab, 2)[0] == "One somersault. Tuck, and let go in the green."
  expect cells(tab, 3) == ["10", "14", "18", "22", "+3", "+3"]
  expect tab.is_visible("Bronze from 70. Silver from 100. Gold from 130.")
  tab.press("space")
  expect tab.count(role(:dialog)) == 0 and tab.is_visible("Start dancing")
  tab.press("space")
  expect tab.is_visible("Hat 1 of 7")
}

test "a pause gives the figures too, and goes on waiting when they're closed" {
  tab = start_dance()
  tab.click("Pause")
  tab.click("Figures")
  expect cells(tab, 1).size == 6
  if each(true, false) { tab.press("escape") } else { tab.click("Close") }
  expect tab.count(role(:dialog)) == 0 and tab.is_visible("The fiddler waits")
  tab.press("space")
  hop(tab, 2)
  wait(100ms)
  expect streak(tab) == "2"
}

test "the Double is let go an eighth of a turn past the bottom, which wins where half that misses" {
  set_time_limit(3m)
  (tucks, call, sum): (List<(Int, Int)>, Text, Text?) = each(
    ([(200, 941), (1091, 1338)], "The hat is down!", "Double 18, on beat 3, steady 3: 24 marks"),
    ([(200, 900), (1100, 1400)], "Missed!", none),
  )
  tab = open_figures(frame_rate: 2)
  expect cells(tab, 2)[2].contains("an eighth of a turn past the bottom")
  tab.click("Close")
  tab.press("space")
  win_hats(tab, 5)
  hop(tab, 7)
  leap(tab, tucks)
  wait(600ms)
  expect coach(tab)[0] == call
  if sum is not none { expect coach(tab)[1] == sum }
}

test "the four figures have a Show me, and the two bonuses don't" {
  tab = open_figures()
  expect tab.texts(css(".figures tbody tr > :first-child")) == [
    "Single Show me",
    "Kick and turn Show me",
    "Double Show me",
    "Triple Show me",
    "On the beat",
    "Steady",
  ]
  expect tab.name_of(in_row("Kick and turn", css("button"))) == "Show me the Kick and turn"
}

test "each figure is shown in turn, with its label, its calls and its marks" {
  set_time_limit(3m)
  tab = open_figures(frame_rate: 10)
  for (title, height, tucks, sum) in [
    ("Single", "3.10 m", 1, "Single 10, on beat 3, steady 3: 16 marks"),
    ("Kick and turn", "3.40 m", 2, "Kick and turn 14, on beat 3, steady 3: 20 marks"),
    ("Double", "4.60 m", 2, "Double 18, on beat 3, steady 3: 24 marks"),
    ("Triple", "4.90 m", 2, "Triple 22, on beat 3, steady 3: 28 marks"),
    ("Triple", "4.90 m", 2, "Triple 22, on beat 3, steady 3: 28 marks"),
  ] {
    tab.click("Show me the {title}")
    expect showing_label(tab) == ["Watch the {title}", height]
    expect tab.count(css("dialog, .panel, .scoreboard")) == 0

    // He takes off after 1.2 s, and lands after 3 s. The Triple's last call lasts only 50 ms.
    wait(1200ms)
    tab.set_frame_rate(25)
    wait(60ms)
    var calls = List<Text>()
    for _ in 0..46 {
      wait(40ms)
      words = Text(coach(tab).join(" ").trim())
      if calls.last() != words { calls.push(words) }
    }

    expect calls.join(", ") == "Let go, {"Hold, Let go, ".repeat(tucks)}The hat is down! {sum}"
    expect tab.texts(role(:status)) == ["The hat is down! {sum}"]
    tab.set_frame_rate(10)
    wait(1600ms)
    expect showing_label(tab) == ["Watch the {title}", height] and tab.count(role(:dialog)) == 0
    wait(200ms)
    expect is_back_at(tab, title)
  }

  // None of those hats was the player's.
  expect tab.count(css(".won, .your-best")) == 0 and tab.stored_keys(:local) == []
}

test "Space on a Show me that was reached by Tab shows the whole figure, and the focus comes back" {
  tab = open_figures()
  for _ in 0..6 {
    if not tab.is_focused("Show me the Triple") { tab.press("tab") }
  }

  hold_space(tab, 200ms)
  wait(4600ms)
  expect coach(tab) == ["The hat is down!", "Triple 22, on beat 3, steady 3: 28 marks"]
  wait(400ms)
  expect is_back_at(tab, "Triple")

  // The next time that the list is opened, it starts from its top again.
  tab.click("Close")
  tab.click("Figures")
  expect tab.is_focused("Close")
}

test "a dance that's paused in a tuck can still be won after a showing, and gains nothing by it" {
  set_time_limit(2m)
  tab = start_dance()
  win_hats(tab, 1)
  hop(tab, 3)
  hold_space(tab, 1200ms)
  wait(200ms)
  tab.key_down("space")
  wait(200ms)
  tab.press("escape")
  tab.key_up("space")
  tab.click("Figures")
  (screen, kept) = (tab.screen(), tab.stored_keys(:local).map(key => tab.stored(:local, key)))

  tab.click("Show me the Triple")
  wait(3200ms)
  expect coach(tab) == ["The hat is down!", "Triple 22, on beat 3, steady 3: 28 marks"]
  expect tab.count(css("dialog, .panel, .scoreboard")) == 0 and tab.count(css(".won")) == 1
  wait(1800ms)
  expect is_back_at(tab, "Triple") and tab.screen() == screen
  expect tab.stored_keys(:local).map(key => tab.stored(:local, key)) == kept

  tab.click("Close")
  hold_space(tab, 250ms)
  wait(1400ms)
  expect coach(tab) == ["The hat is down!", "Single 10, on beat 3, steady 3: 16 marks"]
  expect tab.texts(css(".score dd")) == ["32"]
}

fn show_double_in_the_air() -> BrowserTab {
  tab = open_figures()
  tab.click("Show me the Double")
  wait(1600ms)
  expect coach(tab).join("") == "Hold"
  tab
}

fn expect_only_the_list_came_back(tab: BrowserTab) {
  wait(400ms)
  expect is_back_at(tab, "Double")
  tab.click("Close")
  expect tab.count(role(:dialog)) == 0 and tab.is_visible("Start dancing")
}

test "Space or Escape ends a showing at once, and does nothing more, however long it's held" {
  set_time_limit(2m)
  (key, repeats) = (each("space", "escape"), each(0, 5))
  tab = show_double_in_the_air()
  tab.key_down(key)
  expect is_back_at(tab, "Double")
  for _ in 0..repeats {
    wait(200ms)
    tab.key_repeat(key)
  }

  tab.key_up(key)
  expect_only_the_list_came_back(tab)
}

test "a click or a touch only ends a showing, whatever part of the list comes up under it" {
  set_time_limit(3m)
  is_touch = each(false, true)
  tab = show_double_in_the_air()
  tab.press("escape")
  boxes = ["Close", "Show me the Single", css(".figures h2")].map(it => tab.bounding_box(it))

  // The last of these is outside the list, where a click would close it.
  points = boxes.map(box => (box.x + box.width / 2.0, box.y + box.height / 2.0)) + [(3.0, 200.0)]
  for (x, y) in points {
    for hold in [0ms, 1s] {
      tab.click("Show me the Double")
      wait(200ms)
      if is_touch {
        tab.finger_down(stage, x, y)
      } else {
        tab.point_at(stage, x, y)
        tab.pointer_down()
      }

      expect is_back_at(tab, "Double")
      wait(hold)
      if is_touch { tab.finger_up() } else { tab.pointer_up() }
      expect (x, y, hold, is_back_at(tab, "Double")) == (x, y, hold, true)
    }
  }

  expect_only_the_list_came_back(tab)
}

test "ending a showing doesn't end the pause that it was asked for from" {
  set_time_limit(2m)
  tab = start_dance(frame_rate: 5)
  tab.click("Pause")
  tab.click("Figures")
  for way in ["space", "escape", "touch"] {
    tab.tap("Show me the Single")
    wait(400ms)
    expect showing_label(tab)[0] == "Watch the Single"
    if way == "touch" { tab.tap(stage) } else { tab.press(way) }
    expect is_back_at(tab, "Single")
  }

  tab.click("Close")
  expect tab.is_visible("The fiddler waits")
}

// Any other words are too vague to follow.
table degrees_in(words: Str) -> Int? {
  "a twelfth of a turn" => 30
  "an eighth of a turn" => 45
  "a quarter of a turn" => 90
  else                  => none
}

// Tucks at once, lets go so many degrees past the bottom, and tucks again until the green.
fn double(round: Int, degrees: Int) -> Attempt {
  var attempt = Attempt(1200 + 300 * round, hat_height_in(round))
  for (delay, until) in [(200, 540 + degrees), (150, 700)] {
    for _ in 0..min(delay, attempt.flight.time_left()) { attempt.step(false) }
    while attempt.flight.time_left() > 0 and attempt.flight.landing_angle() < until * degree {
      attempt.step(true)
    }
  }

  while attempt.flight.time_left() > 0 { attempt.step(false) }
  attempt
}

test "a player who lets go where the Double's line says wins one, at any hat but the first" {
  (_, some(rest)) = steps(:double).cut_text("when the spark is ") else panic("it names no place")
  degrees = degrees_in(rest.cut_text(" past the bottom").0) else panic("it doesn't say how far")
  for round in 1..rounds {
    attempt = double(round, degrees)
    expect (round, attempt.outcome()) == (round, :won)
    expect Trophy { attempt, timing: :on_beat }.figure() == :double
  }
}
