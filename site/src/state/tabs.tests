// One game in several tabs, of which some may be asleep.
import test_tabs { css }
import ../helpers {
  across, ask_for_hint, carry_beach_upstairs, missed_stars, open, places, press_all, sleep_through,
  spelling, stars_in_house,
}

with test_tabs

test "two tabs keep each other's progress" {
  (first, second) = (open("/?floor=1"), open("/?floor=2"))
  first.click("BEACH")
  second.click("CLICK")
  carry_beach_upstairs(first)
  second.click("SLICK")
  second.reload()
  expect spelling(second) == "SLICK" and stars_in_house(second, 1) == 3
}

test "two tabs on one job carry the same word, and a hint in either loses no move" {
  (first, second) = (open("/"), open("/"))
  first.click("BUNCH")
  expect spelling(second) == "BUNCH"
  press_all(second, "2 e 3 e right")
  expect spelling(first) == "BEECH" and spelling(open("/")) == "BEECH"
  first.press("right")
  expect places(open("/")) == across(3, 6)

  second.click("BEACH")
  ask_for_hint(first)
  first.reload()
  expect spelling(first) == "BEACH" and places(first) == across(3, 6)
  carry_beach_upstairs(first)
  expect missed_stars(first).has("No hints") and missed_stars(second).has("No hints")
}

test "a key in a tab that was left open doesn't wipe out the journey made in another" {
  left_open = open("/")
  left_open.press("right")
  left_open.click("Start over")
  press_all(open("/"), "3 a right right right")
  left_open.press(each("left", "ctrl+z"))
  tab = open("/")
  expect spelling(tab) == "BEACH" and places(tab) == across(3, 6)
}

test "a hint in one tab costs its star in another" {
  (first, second) = (open("/"), open("/"))
  ask_for_hint(second)
  first.click("BEACH")
  carry_beach_upstairs(first)
  expect missed_stars(first) == ["No hints"] and stars_in_house(first, 1) == 2
}

test "a tab that slept through another's moves can't save over them" {
  tab = open("/")
  tab.press("right")
  sleep_through(tab, :respell("BUNCH"))
  tab.click(each("Slide right", "BEACH", "Undo", "Start over", "Hint"))
  expect spelling(tab) == "BUNCH" and places(tab) == across(1, 6)
  expect tab.count(css(".hinted")) == 0
  tab.reload()
  expect spelling(tab) == "BUNCH" and places(tab) == across(1, 6)
}
