import test_tabs { BrowserTab, TestColor, css, open_tab, wait }
import ./helpers { hop, leap, start_dance, win_hats }
import ./rules/helpers as model

with test_tabs

test "the best hats and the best streak are kept, even from different dances" {
  tab = start_dance(frame_rate: 5)
  win_hats(tab, 1)
  tab.reload()
  expect tab.texts(css(".record")) == ["Your best: 1 hat, and a streak of 3."]

  tab.press("space")
  hop(tab, 5)
  wait(200ms)
  tab.reload()
  expect tab.texts(css(".record")) == ["Your best: 1 hat, and a streak of 5."]
}

test "the teacher sets no record" {
  tab = open_tab("/")
  tab.set_frame_rate(2)
  wait(5s)
  expect tab.count(css(".won")) == 1
  tab.press("space")
  tab.reload()
  expect tab.count(css(".record")) == 0
}

test "the dance goes on when nothing can be saved" {
  tab = start_dance()
  tab.set_storage_full(true)
  hop(tab, 2)
  wait(100ms)
  expect tab.texts(css(".streak dd"))[0] == "2"
}

fn last_dance(tab: BrowserTab) -> List<Text> { tab.texts(css(".last-dance .won p")) }

// Some pixels from all over the strip's first picture.
fn first_picture(tab: BrowserTab) -> List<TestColor> {
  List.filled_by(20, index => {
    tab.color_at(
      css(".won:first-child canvas"),
      F64(5 + 10 * (index % 4)),
      F64(10 + 15 * (index / 4)),
    )
  })
}

// This tuck is longer than the one in win_hats, so its picture is different too.
fn win_first_hat_late(tab: BrowserTab) {
  hop(tab, 2)
  wait(200ms)
  leap(tab, 560ms)
  wait(1s)
}

fn start_over(tab: BrowserTab) {
  if not tab.is_visible("Start over") { tab.click("Pause") }
  tab.click("Start over")
}

test "an unfinished dance's pictures outlast reloads, the teacher and a dance that wins nothing" {
  set_time_limit(2m)
  tab = start_dance(frame_rate: 2)
  win_hats(tab, 1)
  hop(tab, 3)
  wait(200ms)
  leap(tab, 450ms)
  wait(1s)
  captions: List<Text> = ["3.10 m 16 marks", "3.40 m 13 marks"]
  picture = first_picture(tab)

  tab.reload()
  expect last_dance(tab) == captions
  wait(5s)
  expect tab.is_visible("The hat is down!")
  expect last_dance(tab) == captions and first_picture(tab) == picture

  tab.press("space")
  leap(tab, 100ms)
  wait(1s)
  expect tab.texts(css(".hat > *")) == ["Hat 1 of 7", "3.10 m", "Free tries"]
  tab.reload()
  expect last_dance(tab) == captions
}

test "a new dance's first hat takes the place of the kept ones, with its own picture" {
  set_time_limit(2m)
  tab = start_dance(frame_rate: 2)
  win_hats(tab, 2)
  old_picture = first_picture(tab)
  start_over(tab)
  expect first_picture(tab) == old_picture
  win_first_hat_late(tab)
  expect tab.texts(css(".won p")) == ["3.10 m 10 marks"] and not tab.is_visible("Last dance")
  new_picture = first_picture(tab)
  expect new_picture != old_picture
  tab.reload()
  wait(1s)
  expect last_dance(tab) == ["3.10 m 10 marks"] and first_picture(tab) == new_picture
}

test "the teacher's hats aren't kept" {
  tab = open_tab("/")
  tab.set_frame_rate(2)
  wait(5s)
  expect tab.count(css(".won")) == 1 and not tab.is_visible("Last dance")
  tab.press("space")
  expect tab.count(css(".won")) == 0
  tab.reload()
  expect tab.count(css(".won")) == 0
}

test "when nothing more can be saved, the latest strip lasts until a reload" {
  set_time_limit(2m)
  hats_saved = each(0, 2)
  tab = start_dance(frame_rate: 2)
  win_hats(tab, hats_saved)
  tab.set_storage_full(true)
  start_over(tab)
  win_first_hat_late(tab)
  start_over(tab)
  tab.hide()
  tab.show()
  tab.store(:local, "muted", none)
  wait(1s)
  expect last_dance(tab) == ["3.10 m 10 marks"]
  tab.reload()
  expect last_dance(tab).size == hats_saved
}

test "of two tabs that dance at once, the one that won a hat last has its strip kept" {
  set_time_limit(2m)
  (first, second) = (start_dance(frame_rate: 2), start_dance(frame_rate: 2))
  start_over(first)
  win_hats(first, 2)
  expect last_dance(second).size == 2
  start_over(second)
  win_first_hat_late(second)

  // The first goes on showing its own hats, and neither a miss nor starting over saves them again.
  leap(first, 100ms)
  wait(1s)
  expect first.count(css(".won")) == 2 and first.is_visible("2 tries left")
  start_over(first)
  second.reload()
  expect last_dance(first) == ["3.10 m 10 marks"] and last_dance(second) == ["3.10 m 10 marks"]
}

fn one_hat() -> Contest {
  var contest = Contest()
  contest.record(model.leap(1200, 310, 200, 700), :early)
  contest
}

test "a kept strip reads back, but not once it's cut short or any of its bytes is changed" {
  text = sealed(one_hat())
  expect unsealed(text) == one_hat()
  for at in 0..text.size {
    other = if text[at] == '1' { "2" } else { "1" }
    expect unsealed(text[..at]) is none
    expect unsealed("{text[..at]}{other}{text[at + 1..]}") is none
  }
}

test "nor does one with the right checksum, if its hat wasn't won" {
  (from, to) = each((`"foot"`, `"other"`), (`"first_touch"`, `"gone"`), (":310,", ":490,"))
  text = json.encode(one_hat()).replace(from, to)
  expect unsealed("{crc.crc32(0, text)} {text}") is none
}

test "a damaged strip is left out, the best figures stay, and the next hat is kept" {
  set_time_limit(2m)
  tab = start_dance(frame_rate: 2)
  win_hats(tab, 1)
  kept = tab.stored(:local, "strip") else panic("the hat was kept")
  damaged: Text = each("{kept[..200]}", kept.replace("on_beat", "early"))
  tab.store(:local, "strip", damaged)
  tab.reload()
  expect tab.count(css(".won")) == 0
  wait(5s)
  expect tab.count(css(".won")) == 1 and not tab.is_visible("Last dance")
  expect tab.texts(css(".record")) == ["Your best: 1 hat, and a streak of 3."]

  tab.press("space")
  win_first_hat_late(tab)
  tab.reload()
  expect last_dance(tab) == ["3.10 m 10 marks"]
}
