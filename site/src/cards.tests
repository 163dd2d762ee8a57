import test_tabs { css, wait }
import ./helpers { hop, leap, lose_dance, recover, start_dance, win_hats }

with test_tabs

test "the result gives the score, any medal, and how far off the next one is" {
  set_time_limit(3m)
  hats = each(4, 5, 7)
  tab = start_dance(frame_rate: 2)
  if hats == 7 { win_hats(tab, hats) } else { lose_dance(tab, hats: hats) }
  wait(500ms)
  expect tab.texts(css(".award p")) == match hats {
    4 => ["64 marks New best!", "6 more for bronze"]
    5 => ["80 marks New best!", "Bronze medal", "20 more for silver"]
    else => ["112 marks New best!", "Silver medal", "18 more for gold"]
  }

  expect tab.count(css(".award canvas")) == if hats == 4 { 0 } else { 1 }
  if hats == 4 { return }

  // The medal is drawn at half its size here, and this is its face, just below the rose.
  tab.resize(1280, 800)
  face = tab.color_at(css(".award canvas"), 60.0, 96.0)
  expect (face.r, face.g, face.b) == if hats == 5 { (205, 129, 71) } else { (195, 204, 219) }
}

test "seven of Kick and turn, four of them steady, win gold, which has no next medal" {
  set_time_limit(3m)
  tab = start_dance(frame_rate: 2)
  for round, (from, to, end) in [
    (100, 650, 1799), (200, 650, 1755), (200, 610, 1640), (200, 580, 1545), (200, 550, 1420),
    (200, 530, 1350), (200, 510, 1285),
  ] {
    hop(tab, round + 2)
    leap(tab, [(from, to), (to + 200, end)])
    recover()
  }

  wait(500ms)
  expect tab.texts(css(".award p")) == ["131 marks New best!", "Gold medal"]
  expect tab.texts(css(".your-best"))
    == ["Your best: 131 marks (gold), 7 hats, and a streak of 42."]
}
