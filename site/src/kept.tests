import test_tabs { BrowserTab, TestColor, css, open_blank_tab, open_tab, wait }
import ./helpers {
  captions, fall, hop, leap, lose_dance, seven_singles, start_dance, start_over, streak, win_hats,
}
import ./rules/helpers as model

with test_tabs

test "the best hats and the best streak are kept, even from different dances" {
  tab = start_dance(frame_rate: 5)
  win_hats(tab, 1)
  tab.reload()
  expect tab.texts(css(".your-best")) == ["Your best: 16 marks, 1 hat, and a streak of 3."]

  tab.press("space")
  hop(tab, 5)
  wait(200ms)
  tab.reload()
  expect tab.texts(css(".your-best")) == ["Your best: 16 marks, 1 hat, and a streak of 5."]
}

test "the teacher sets no record" {
  tab = open_tab("/")
  tab.set_frame_rate(2)
  wait(5s)
  expect tab.count(css(".won")) == 1
  tab.press("space")
  tab.reload()
  expect tab.count(css(".your-best")) == 0
}

test "the dance goes on when nothing can be saved" {
  tab = start_dance()
  tab.set_storage_full(true)
  hop(tab, 2)
  wait(100ms)
  expect streak(tab) == "2"
}

fn last_dance(tab: BrowserTab) -> List<Text> { tab.texts(css(".last-dance .won p")) }

// Some pixels from all over the strip's first picture.
fn first_picture(tab: BrowserTab) -> List<TestColor> {
  List.filled_by(20, index => {
    tab.color_at(
      css(".won:first-child canvas"),
      F64(5 + 10 * (index % 4)),
      F64(10 + 15 * (index / 4)),
    )
  })
}

// This tuck is longer than the one in win_hats, so its picture is different too.
fn win_first_hat_late(tab: BrowserTab) {
  hop(tab, 2)
  wait(200ms)
  leap(tab, [(200, 760)])
  wait(1s)
}

test "an unfinished dance's pictures outlast reloads, the teacher and a dance that wins nothing" {
  set_time_limit(2m)
  tab = start_dance(frame_rate: 2)
  win_hats(tab, 1)
  hop(tab, 3)
  wait(200ms)
  leap(tab, [(200, 650)])
  wait(1s)
  captions: List<Text> = ["3.10 m 16 marks", "3.40 m 13 marks"]
  picture = first_picture(tab)

  tab.reload()
  expect last_dance(tab) == captions
  wait(5s)
  expect tab.is_visible("The hat is down!")
  expect last_dance(tab) == captions and first_picture(tab) == picture

  tab.press("space")
  fall(tab)
  wait(1s)
  expect tab.texts(css(".hat > *")) == ["Hat 1 of 7", "3.10 m", "Free tries"]
  tab.reload()
  expect last_dance(tab) == captions
}

test "a new dance's first hat takes the place of the kept ones, with its own picture" {
  set_time_limit(2m)
  tab = start_dance(frame_rate: 2)
  win_hats(tab, 2)
  old_picture = first_picture(tab)
  start_over(tab)
  expect first_picture(tab) == old_picture
  win_first_hat_late(tab)
  expect captions(tab) == ["3.10 m 10 marks"] and not tab.is_visible("Last dance")
  new_picture = first_picture(tab)
  expect new_picture != old_picture
  tab.reload()
  wait(1s)
  expect last_dance(tab) == ["3.10 m 10 marks"] and first_picture(tab) == new_picture
}

test "the teacher's hats aren't kept" {
  tab = open_tab("/")
  tab.set_frame_rate(2)
  wait(5s)
  expect tab.count(css(".won")) == 1 and not tab.is_visible("Last dance")
  tab.press("space")
  expect tab.count(css(".won")) == 0
  tab.reload()
  expect tab.count(css(".won")) == 0
}

test "when nothing more can be saved, the latest strip lasts until a reload" {
  set_time_limit(2m)
  hats_saved = each(0, 2)
  tab = start_dance(frame_rate: 2)
  win_hats(tab, hats_saved)
  tab.set_storage_full(true)
  start_over(tab)
  win_first_hat_late(tab)
  start_over(tab)
  tab.hide()
  tab.show()
  tab.store(:local, "muted", none)
  wait(1s)
  expect last_dance(tab) == ["3.10 m 10 marks"]
  tab.reload()
  expect last_dance(tab).size == hats_saved
}

test "of two tabs that dance at once, the one that won a hat last has its strip kept" {
  set_time_limit(2m)
  (first, second) = (start_dance(frame_rate: 2), start_dance(frame_rate: 2))
  start_over(first)
  win_hats(first, 2)
  expect last_dance(second).size == 2
  start_over(second)
  win_first_hat_late(second)

  // The first goes on showing its own hats, and neither a miss nor starting over saves them again.
  fall(first)
  wait(1s)
  expect first.count(css(".won")) == 2 and first.is_visible("2 tries left")
  start_over(first)
  second.reload()
  expect last_dance(first) == ["3.10 m 10 marks"] and last_dance(second) == ["3.10 m 10 marks"]
}

fn one_hat() -> Contest {
  var contest = Contest()
  contest.record(model.leap(1200, 310, 200, 700), :early)
  contest
}

test "a kept strip reads back, but not once it's cut short or any of its bytes is changed" {
  text = sealed(one_hat())
  expect unsealed(text) == one_hat()
  for at in 0..text.size {
    other = if text[at] == '1' { "2" } else { "1" }
    expect unsealed(text[..at]) is none
    expect unsealed("{text[..at]}{other}{text[at + 1..]}") is none
  }
}

test "a kept strip with the right checksum doesn't read back if its hat wasn't won" {
  (from, to) = each((`"foot"`, `"other"`), (`"first_touch"`, `"gone"`), (":310,", ":490,"))
  text = json.encode(one_hat()).replace(from, to)
  expect unsealed("{crc.crc32(0, text)} {text}") is none
}

test "a damaged strip is left out, Your best stays, and the next hat is kept" {
  set_time_limit(2m)
  tab = start_dance(frame_rate: 2)
  win_hats(tab, 1)
  kept = tab.stored(:local, "strip") else panic("the hat was kept")
  damaged: Text = each("{kept[..200]}", kept.replace("on_beat", "early"))
  tab.store(:local, "strip", damaged)
  tab.reload()
  expect tab.count(css(".won")) == 0
  wait(5s)
  expect tab.count(css(".won")) == 1 and not tab.is_visible("Last dance")
  expect tab.texts(css(".your-best")) == ["Your best: 16 marks, 1 hat, and a streak of 3."]

  tab.press("space")
  win_first_hat_late(tab)
  tab.reload()
  expect last_dance(tab) == ["3.10 m 10 marks"]
}

fn your_best(tab: BrowserTab) -> Text { tab.texts(css(".your-best")).join("") }

fn kept_marks(tab: BrowserTab) -> List<Int> {
  best_dance = unsealed(tab.stored(:local, "best_dance") else "") else Contest()
  best_dance.trophies.map(trophy => trophy.marks())
}

test "another tab's lower score never replaces the best, and nor does the teacher's" {
  set_time_limit(3m)
  (first, second) = (start_dance(frame_rate: 2), start_dance(frame_rate: 2))
  start_over(first)
  win_hats(first, 2)
  start_over(second)
  win_hats(second, 1)
  first.reload()
  second.reload()
  for time in [0s, 55s] {
    wait(time)
    for tab in [first, second] {
      expect last_dance(tab) == ["3.10 m 16 marks"] and kept_marks(tab) == [16, 16]
      expect your_best(tab) == "Your best: 32 marks, 2 hats, and a streak of 7."
    }
  }
}

test "a best that this tab never heard of isn't replaced by a lower score or a tie" {
  set_time_limit(2m)
  var other = Contest()
  model.try_hat(edit other, [(200, 680)])
  if each(false, true) { model.try_hat(edit other, [(200, 650)]) }
  tab = start_dance(frame_rate: 2)
  tab.store(:local, "best_dance", sealed(other), is_heard: false)

  // A tab that's frozen is paused first. Even without that, a lower score is no new best.
  if other.score() == 16 { start_over(tab) }
  lose_dance(tab)
  wait(500ms)
  expect tab.stored(:local, "best_dance") == sealed(other)
  expect tab.texts(css(".total")) == ["16 marks"]
  expect your_best(tab).starts_with("Your best: {other.score()} marks,")
}

test "New best! goes once another tab does better, and isn't said of a tie" {
  set_time_limit(2m)
  tab = start_dance(frame_rate: 2)
  lose_dance(tab)
  wait(2s)
  expect tab.is_visible("New best!")
  if each(true, false) {
    tab.store(:local, "best_dance", sealed(model.singles(2)))
  } else {
    tab.press("space")
    lose_dance(tab)
    wait(500ms)
  }

  expect tab.texts(css(".total")) == ["16 marks"]
}

test "when nothing can be saved, the best lasts until a reload" {
  set_time_limit(2m)
  tab = start_dance(frame_rate: 2)
  tab.set_storage_full(true)
  win_hats(tab, 2)
  start_over(tab)
  lose_dance(tab)
  wait(500ms)
  expect your_best(tab).starts_with("Your best: 32 marks,") and not tab.is_visible("New best!")
  tab.reload()
  expect your_best(tab) == ""
}

test "a strip from before the marks gets them, and the last dance stands in for a lost best" {
  set_time_limit(2m)
  old_text = seven_singles.utf8_lossy()
  expect unsealed(old_text) == model.singles(7)
  tab = open_blank_tab()
  tab.store(:local, "strip", old_text)
  tab.store(:local, "best", `{"hats":7,"streak":42}`)
  tab.visit("/")
  tab.resize(360, 520)
  tab.set_frame_rate(2)
  expect tab.texts(css(".last-dance .marks")) == List<Text>.filled(7, "16 marks")
  expect your_best(tab) == "Your best: 112 marks (silver), 7 hats, and a streak of 42."

  tab.press("space")
  win_hats(tab, 1)
  tab.reload()
  expect last_dance(tab) == ["3.10 m 16 marks"] and tab.stored(:local, "best_dance") == old_text
  expect your_best(tab) == "Your best: 112 marks (silver), 7 hats, and a streak of 42."

  tab.click("Best dance")
  expect tab.texts(css(".best-dance .marks")) == List<Text>.filled(7, "16 marks")

  damaged: Text? = each(none, "{old_text[..200]}", old_text.replace("on_beat", "early"))
  tab.store(:local, "best_dance", damaged)
  tab.reload()
  expect your_best(tab) == "Your best: 16 marks, 7 hats, and a streak of 42."
  expect kept_marks(tab) == [16] and not tab.is_visible("Best dance")
}

test "with the record of hats and streak lost, the best has the kept dance's hats, and no streak" {
  set_time_limit(2m)
  tab = start_dance(frame_rate: 2)
  win_hats(tab, 2)
  tab.reload()
  expect your_best(tab) == "Your best: 32 marks, 2 hats, and a streak of 7."
  tab.store(:local, "best", none)
  tab.reload()
  expect your_best(tab) == "Your best: 32 marks and 2 hats."
}

// These are 13 marks each, so six of them score less than five on the beat.
fn late_singles(count: Int) -> Contest {
  var contest = Contest()
  for trophy in model.singles(count).trophies { contest.record(trophy.attempt, :late) }
  contest
}

test "whatever the browser has kept or lost, the best has the most hats of any of it" {
  set_time_limit(3m)
  (kept, hats, streak): (Text?, Int, Int) = each(
    (none, 0, 0),
    (`{"hats":`, 0, 0),
    (`{"hats":0,"streak":2}`, 0, 2),
    (`{"hats":1,"streak":0}`, 1, 0),
    (`{"hats":7,"streak":42}`, 7, 42),
  )
  (best_hats, last_hats, marks) = each(
    (0, 0, ""),
    (0, 1, "13 marks"),
    (2, 0, "32 marks"),
    (2, 1, "32 marks"),
    (5, 6, "80 marks (bronze)"),
  )
  tab = open_blank_tab()
  tab.store(:local, "best", kept)
  tab.store(:local, "best_dance", sealed(model.singles(best_hats)))
  tab.store(:local, "strip", sealed(late_singles(last_hats)))
  tab.visit("/")
  most = max(hats, max(best_hats, last_hats)).with_noun("hat", "hats")
  expect your_best(tab) == match (marks[..], streak) {
    ("", 0) => if hats == 0 { "" } else { "Your best: {most}." }
    ("", _) => "Your best: {most}, and a streak of {streak}."
    (_, 0) => "Your best: {marks} and {most}."
    else => "Your best: {marks}, {most}, and a streak of {streak}."
  }
}

test "Your best loses no hats when the last dance, which had the most, gives way to a new one" {
  set_time_limit(2m)
  tab = open_blank_tab()
  tab.store(:local, "best_dance", sealed(model.singles(5)))
  tab.store(:local, "strip", sealed(late_singles(6)))
  tab.visit("/")
  tab.resize(360, 520)
  tab.set_frame_rate(2)
  tab.press("space")
  win_hats(tab, 1)
  tab.reload()
  expect your_best(tab) == "Your best: 80 marks (bronze), 6 hats, and a streak of 3."
}
