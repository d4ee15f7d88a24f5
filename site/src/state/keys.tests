import test_tabs
import ../helpers { across, at_the_corner, marks, open, places, press_all, spelling }

with test_tabs

test "each of the four swing keys turns its own end its own way" {
  (key, back, at, landing) = each(("[", "]", 0, (8, 8)), (",", ".", 4, (8, 4)))
  tab = at_the_corner("3 a {key}")
  expect places(tab)[at] == landing
  tab.press(back)
  expect places(tab) == across(6, 6)
}

test "the browser's own shortcuts don't change a letter" {
  tab = open("/")
  press_all(tab, "3 ctrl+a alt+a meta+a")
  expect spelling(tab) == "BENCH"
  tab.press("a")
  expect spelling(tab) == "BEACH"
}

test "a key that's held down takes the yardstick out, or marks it, just once" {
  tab = open("/")
  tab.press("3")
  for key in ["=", "/"] {
    tab.key_down(key)
    tab.key_repeat(key)
    tab.key_up(key)
  }

  expect tab.is_visible("Put it away") and marks(tab) == "3"
}
