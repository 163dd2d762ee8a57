import test_tabs { BrowserTab, css, wait }
import ./helpers {
  fall_three_times, hop, leap, lose_dance, recover, seven_singles, stage, start_dance, win_hats,
}

with test_tabs

test "on a small phone that's held sideways, Sound isn't on top of Dance again" {
  set_time_limit(2m)
  tab = start_dance(frame_rate: 2)
  tab.resize(568, 320)
  lose_dance(tab)
  wait(500ms)
  expect not tab.bounding_box("Sound").overlaps(tab.bounding_box("Dance again"))
}

test "the result gives the score, any medal, and how far off the next one is" {
  set_time_limit(3m)
  hats = each(4, 5, 7)
  tab = start_dance(frame_rate: 2)
  if hats == 7 { win_hats(tab, hats) } else { lose_dance(tab, hats: hats) }
  wait(500ms)
  expect tab.texts(css(".award p")) == match hats {
    4 => ["64 marks New best!", "6 more for bronze"]
    5 => ["80 marks New best!", "Bronze medal", "20 more for silver"]
    else => ["112 marks New best!", "Silver medal", "18 more for gold"]
  }

  expect tab.count(css(".award canvas")) == if hats == 4 { 0 } else { 1 }
  if hats == 4 { return }

  // The medal is drawn at half its size here, and this is its face, just below the rose.
  tab.resize(1280, 800)
  face = tab.color_at(css(".award canvas"), 60.0, 96.0)
  expect (face.r, face.g, face.b) == if hats == 5 { (205, 129, 71) } else { (195, 204, 219) }
}

test "seven of Kick and turn, four of them steady, win gold, which has no next medal" {
  set_time_limit(3m)
  tab = start_dance(frame_rate: 2)
  for round, (from, to, end) in [
    (100, 650, 1799), (200, 650, 1755), (200, 610, 1640), (200, 580, 1545), (200, 550, 1420),
    (200, 530, 1350), (200, 510, 1285),
  ] {
    hop(tab, round + 2)
    leap(tab, [(from, to), (to + 200, end)])
    recover()
  }

  wait(500ms)
  expect tab.texts(css(".award p")) == ["131 marks New best!", "Gold medal"]
  expect tab.texts(css(".record")) == ["Your best: 131 marks (gold), 7 hats, and a streak of 42."]
}

fn expect_clear_buttons(tab: BrowserTab, count: Int) {
  for width in [320, 360, 480, 568, 640, 641, 740, 1024, 1440] {
    for height in [280, 300, 320, 360, 420, 568, 641, 900] {
      tab.resize(width, height)
      (canvas, buttons) = (tab.bounding_box(stage), tab.bounding_boxes(css("button")))
      expect buttons.size == count
      for index, button in buttons {
        is_whole = button.x >= 0.0
          and button.y >= 0.0
          and button.x + button.width <= canvas.width
          and button.y + button.height <= canvas.height
        is_covered = buttons[..index].any(other => other.overlaps(button))
        expect (width, height, index, is_whole, is_covered) == (width, height, index, true, false)
      }
    }
  }
}

test "in any window, no button of the pause, the result or the title is covered or cut off" {
  set_time_limit(3m)
  tab = start_dance(frame_rate: 2)
  tab.press("escape")
  expect_clear_buttons(tab, 4)

  tab.resize(360, 520)
  tab.press("escape")
  lose_dance(tab)
  wait(500ms)
  expect_clear_buttons(tab, 3)

  // The title now has a line for the record too, and with no strip kept, nothing to save.
  tab.store(:local, "strip", none)
  tab.store(:local, "best_dance", none)
  tab.reload()
  expect_clear_buttons(tab, 3)
}

test "nor is one of the pause or the title, when there's a strip to save" {
  set_time_limit(3m)
  tab = start_dance(frame_rate: 2)
  win_hats(tab, 1)
  tab.press("escape")
  expect_clear_buttons(tab, 5)
  tab.reload()
  expect_clear_buttons(tab, 4)
}

test "nor is a button of the champion's result, whose words take more lines" {
  set_time_limit(3m)
  tab = start_dance(frame_rate: 2)
  win_hats(tab, 7)
  wait(500ms)
  expect_clear_buttons(tab, 3)
}

test "nor is any, when the best dance is offered too" {
  set_time_limit(4m)
  tab = start_dance(frame_rate: 2)
  tab.store(:local, "best_dance", seven_singles.utf8_lossy())
  win_hats(tab, 6)
  tab.press("escape")
  expect_clear_buttons(tab, 6)

  tab.resize(360, 520)
  tab.press("escape")
  fall_three_times(tab)
  recover()
  wait(500ms)
  expect_clear_buttons(tab, 4)
  tab.reload()
  expect_clear_buttons(tab, 5)
}
