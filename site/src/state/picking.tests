import test_tabs { css }
import ../helpers { carry_beach_upstairs, open, picked_letter, press_all, spelling }

with test_tabs

test "the numbers reach every letter of the longest word" {
  tab = open("/?floor=5")
  for at, letter in "BEDDING".bytes {
    tab.press("{at + 1}")
    expect tab.texts(css(".letter:nth-of-type({at + 1}):has(.picked)")) == ["{Char(letter)}"]
  }
}

test "a letter stays picked while the yardstick comes and goes" {
  tab = open("/")
  press_all(tab, "= 3 escape")
  expect picked_letter(tab) == 3
  press_all(tab, "= 2 escape")
  expect picked_letter(tab) == 2
}

test "Start over and Carry it again let go of the picked letter" {
  tab = open("/")
  press_all(tab, "3 a")
  expect picked_letter(tab) == 3
  button = each("Start over", "Carry it again")
  if button == "Carry it again" { carry_beach_upstairs(tab) }
  tab.click(button)
  expect spelling(tab) == "BENCH" and picked_letter(tab) is none
}
