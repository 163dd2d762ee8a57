import test_tabs { css, open_tab, wait }

with test_tabs

test "a tap on the beat adds one to the streak" {
  tab = open_tab("/")
  tab.press("space")
  wait(600ms)
  tab.key_down("space")
  wait(150ms)
  tab.key_up("space")
  wait(500ms)
  expect tab.texts(css(".streak")) == ["1"]
}
