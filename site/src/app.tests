import test_tabs { css, open_tab }

with test_tabs

test "the page opens on an example whose lines are full" {
  tab = open_tab("/")
  expect tab.texts(css(".verdict h2")) == ["4 lines of 70 dots"]
  expect tab.texts(css(".verdict .size")) == ["210 × 144 mm"]
  expect tab.texts(css(".fill")) == ["Full", "Full", "Full", "Full"]
}
