import test_tabs { css, open_tab }

test "the first floor shows its word, its stairs and its furniture" with test_tabs {
  tab = open_tab("/")
  expect tab.texts(css(".letter")) == ["B", "E", "N", "C", "H"]
  expect tab.count(css(".hinge")) == 1
  expect tab.count(css(".stair")) == 5 and tab.count(css(".furniture")) == 4
}
