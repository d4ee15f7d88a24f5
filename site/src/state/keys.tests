import test_tabs { css }
import ../helpers {
  across, at_the_corner, carry_beach_upstairs, marks, open, picked, places, press_all, spelling,
}

with test_tabs

test "each of the four swing keys turns its own end its own way" {
  (key, back, at, landing) = each(("[", "]", 0, (8, 8)), (",", ".", 4, (8, 4)))
  tab = at_the_corner("3 a {key}")
  expect places(tab)[at] == landing
  tab.press(back)
  expect places(tab) == across(6, 6)
}

test "the numbers reach every letter of the longest word" {
  tab = open("/?floor=5")
  for at, letter in "BEDDING".bytes {
    tab.press("{at + 1}")
    expect tab.texts(css(".letter:nth-of-type({at + 1}):has(.picked)")) == ["{Char(letter)}"]
  }
}

test "a letter stays picked while the yardstick comes and goes" {
  tab = open("/")
  press_all(tab, "= 3 escape")
  expect picked(tab) == 3
  press_all(tab, "= 2 escape")
  expect picked(tab) == 2
}

test "Start over and Carry it again let go of the picked letter" {
  tab = open("/")
  press_all(tab, "3 a")
  expect picked(tab) == 3
  button = each("Start over", "Carry it again")
  if button == "Carry it again" { carry_beach_upstairs(tab) }
  tab.click(button)
  expect spelling(tab) == "BENCH" and picked(tab) is none
}

test "the browser's own shortcuts don't change a letter" {
  tab = open("/")
  press_all(tab, "3 ctrl+a alt+a meta+a")
  expect spelling(tab) == "BENCH"
  tab.press("a")
  expect spelling(tab) == "BEACH"
}

test "a key that's held down takes the yardstick out, or marks it, just once" {
  tab = open("/")
  tab.press("3")
  for key in ["=", "/"] {
    tab.key_down(key)
    tab.key_repeat(key)
    tab.key_up(key)
  }

  expect tab.is_visible("Put it away") and marks(tab) == "3"
}
