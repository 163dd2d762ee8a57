import test_tabs { BrowserTab, becomes_true, css, open_tab, wait }
import ./helpers {
  captions, fall, hop, leap, lose_dance, recover, showing_label, start_dance, start_over, win_hats,
}

with test_tabs

test "the strip records each success, with its height and its marks, and no failure" {
  tab = start_dance(frame_rate: 5)
  expect captions(tab) == [] and tab.texts(css(".next p")) == ["3.10 m"]
  win_hats(tab, 1)
  hop(tab, 3)
  leap(tab, [(200, 400)])
  recover()
  expect captions(tab) == ["3.10 m 16 marks"]

  hop(tab, 3)
  wait(200ms)
  leap(tab, [(200, 650)])
  wait(200ms)
  expect captions(tab) == ["3.10 m 16 marks", "3.40 m 13 marks"]
  expect tab.texts(css(".waiting p")) == ["3.70 m", "4.00 m", "4.30 m", "4.60 m", "4.90 m"]

  tab.click("Pause")
  expect not tab.is_visible("Last dance")
  tab.click("Start over")
  expect captions(tab) == ["3.10 m 16 marks", "3.40 m 13 marks"] and tab.is_visible("Last dance")
  expect tab.count(css(".next")) == 0
}

test "a picture shows the kick: a red vest lying back, under a black hat" {
  tab = start_dance(frame_rate: 5)
  win_hats(tab, 1)

  // This makes the frame 164 pixels wide and 90 high, which is the whole picture.
  tab.resize(1250, 520)
  wait(200ms)
  (vest, hat) =
    (tab.color_at(css(".won canvas"), 78.0, 55.0), tab.color_at(css(".won canvas"), 89.0, 16.0))
  expect vest.r > 180 and vest.g < 90
  expect hat.r < 70 and hat.b < 70
}

test "a picture has two pale poses before the kick, and two after it" {
  tab = start_dance(frame_rate: 5)
  win_hats(tab, 1)
  tab.resize(1250, 520)
  wait(200ms)

  // The sky is the same all the way across, so the left edge shows what's behind each pose.
  for (x, y) in [(12.0, 62.0), (37.0, 50.0), (128.0, 50.0), (152.0, 62.0)] {
    (pose, sky) = (tab.color_at(css(".won canvas"), x, y), tab.color_at(css(".won canvas"), 2.0, y))
    expect (x, pose.g > sky.g + 40) == (x, true)
  }
}

test "the strip can be saved as a picture, with a frame for each hat" {
  tab = start_dance(frame_rate: 2)
  lose_dance(tab, hats: 2)
  wait(500ms)
  tab.click("Save the strip")
  expect becomes_true(5s, () => not tab.downloads().is_empty())
  [file] = tab.downloads() else panic("there's more than one download")

  // A PNG's header gives its width and height.
  expect file.name == "kick-down-the-hat.png"
  expect (file.body.be32(16), file.body.be32(20)) == (some(1032), some(540))
}

// Clicks the button, and gives the file that comes.
fn save(tab: BrowserTab) -> List<u8> {
  count = tab.downloads().size
  tab.click("Save the strip")
  expect becomes_true(5s, () => tab.downloads().size > count)
  tab.downloads()[count].body
}

test "the strip that's shown can be saved in a pause and on the title, and nothing starts" {
  set_time_limit(2m)
  tab = start_dance(frame_rate: 2)
  win_hats(tab, 2)
  tab.click("Pause")
  picture = save(tab)
  expect picture.be32(16) == 1032 and tab.is_visible("The fiddler waits")

  // By now the teacher has a hat of his own.
  tab.reload()
  wait(5s)
  expect save(tab) == picture and tab.is_visible("Start dancing")
}

test "on a first visit there's nothing to save, whatever the teacher wins" {
  tab = open_tab("/")
  tab.set_frame_rate(2)
  wait(5s)
  expect tab.count(css(".won")) == 1 and not tab.is_visible("Save the strip")
  tab.click("Start dancing")
  tab.click("Pause")
  expect tab.count(css(".won")) == 0 and not tab.is_visible("Save the strip")
}

test "seven hats outlast a player who goes on tapping Space to the tune" {
  set_time_limit(3m)
  tab = start_dance(frame_rate: 2)
  win_hats(tab, 7)
  won = captions(tab)
  hop(tab, 4)
  expect tab.is_visible("Hat 1 of 7")
  expect won.size == 7 and captions(tab) == won and tab.is_visible("Last dance")

  // Each picture takes 504 pixels of the file's width, and the margin 24.
  tab.click("Pause")
  expect save(tab).be32(16) == 3552
  tab.click("Dance on")
  wait(600ms)
  win_hats(tab, 1)
  expect captions(tab) == ["3.10 m 16 marks"] and not tab.is_visible("Last dance")
  tab.click("Pause")
  expect save(tab).be32(16) == 528
}

fn win_hat(tab: BrowserTab, hops: Int, tuck_end: Int, delay: Duration = 0ms) {
  hop(tab, hops)
  wait(delay)
  leap(tab, [(200, tuck_end)])
  wait(2400ms - delay)
}

test "Best dance shows and saves the older of two equal dances, until the newer does better" {
  set_time_limit(3m)
  tab = start_dance(frame_rate: 2)
  win_hat(tab, 2, 700)
  win_hat(tab, 3, 700)
  tab.click("Pause")
  first_picture = save(tab)
  expect not tab.is_visible("Best dance")
  tab.click("Start over")
  win_hat(tab, 2, 760)
  win_hat(tab, 3, 650)
  expect not tab.is_visible("Best dance")
  tab.click("Pause")
  second_pair: List<Text> = ["3.10 m 13 marks", "3.40 m 16 marks"]
  expect captions(tab) == second_pair and save(tab) != first_picture

  tab.click("Best dance")
  expect captions(tab) == ["3.10 m 16 marks", "3.40 m 13 marks"]
  expect tab.texts(css(".shelf h2")) == ["Best dance: 29 marks"] and save(tab) == first_picture
  tab.click("Best dance")
  expect captions(tab) == second_pair and tab.count(css(".shelf h2")) == 0
  tab.click("Best dance")
  tab.click("Dance on")
  expect captions(tab) == second_pair and tab.count(css(".shelf h2")) == 0

  win_hat(tab, 4, 650, delay: 200ms)
  tab.reload()
  expect tab.texts(css(".your-best"))[0].starts_with("Your best: 39 marks,")
  expect captions(tab) == second_pair + ["3.70 m 10 marks"] and tab.is_visible("Last dance")
  expect not tab.is_visible("Best dance")
}

type Exit = start_over | reload | reload_and_watch | reload_and_dance

fn leave(tab: BrowserTab, exit: Exit) {
  if exit != :start_over { tab.reload() }
  match exit {
    :start_over => {
      if tab.is_visible("Start dancing") { tab.click("Start dancing") }
      tab.click("Pause")
      tab.click("Start over")
    }
    :reload => {}
    :reload_and_watch => wait(5s)
    :reload_and_dance => {
      tab.press("space")
      fall(tab)
      recover()
    }
  }
}

test "no two ways of leaving a dance lose its hat" {
  set_time_limit(3m)
  tab = start_dance(frame_rate: 2)
  hop(tab, 2)
  wait(200ms)
  leap(tab, [(200, 700)])
  wait(500ms)
  for exit in [each(Exit.all), each(Exit.all)] {
    leave(tab, exit)
    expect captions(tab) == ["3.10 m 13 marks"] and tab.is_visible("Last dance")
  }
}

fn name_of_strip(tab: BrowserTab) -> Text { tab.name_of(css(".strip")) }

test "a screen reader hears whose hats are in the strip, and a showing leaves the best there" {
  set_time_limit(2m)
  tab = start_dance(frame_rate: 2)
  win_hats(tab, 2)
  expect name_of_strip(tab) == "Hats won"
  expect tab.name_of(css(".won:first-child canvas")) == "The kick at 3.10 m"
  start_over(tab)
  expect name_of_strip(tab) == "Hats won in the last dance"
  win_hats(tab, 1)
  tab.click("Pause")
  tab.click("Best dance")
  expect name_of_strip(tab) == "Hats won in the best dance"

  tab.click("Figures")
  tab.click("Show me the Single")
  for _ in 0..4 {
    wait(1s)
    expect showing_label(tab)[0] == "Watch the Single" and tab.count(css(".won canvas")) == 2
    expect tab.texts(css(".shelf h2")) == ["Best dance: 32 marks"]
  }

  wait(1500ms)
  tab.click("Close")
  expect tab.is_visible("The fiddler waits")
    and tab.attribute("Best dance", "aria-pressed") == "true"
  start_over(tab)
  expect tab.texts(css(".shelf h2")) == ["Last dance"] and tab.count(css(".won canvas")) == 1
}
