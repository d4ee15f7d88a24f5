import test_tabs { BrowserTab, css }
import ../helpers {
  across, ask_for_hint, at_the_corner, carry_beach_upstairs, open, places, press_all, remark,
  settle,
}

with test_tabs

fn hint(tab: BrowserTab) -> Text {
  ask_for_hint(tab)
  remark(tab)
}

test "a hint names the next move and the next word, and moves nothing until it's followed" {
  tab = open("/")
  expect hint(tab) == "Zoe: Slide it right. The next word we'll want is BEACH."
  expect tab.name_of(css(".hinted")) == "Slide right" and places(tab) == across(1, 6)
  tab.click("Do it")
  expect places(tab) == across(2, 6) and tab.count(css(".hinted")) == 0
  tab.click("Undo")
  expect tab.is_visible("Hint")
}

test "a hint takes the place of a complaint" {
  tab = open("/")
  press_all(tab, "left left")
  expect tab.count(css(".bump")) == 1
  expect hint(tab).starts_with("Zoe: Slide it right.") and tab.count(css(".bump")) == 0
}

test "a hint starts from wherever the player has got to" {
  tab = at_the_corner("2 u")
  expect hint(tab) == "Zoe: Change it to BENCH." and tab.texts(css(".hinted")) == ["BENCH"]
  press_all(tab, "e 3 a ,")
  expect hint(tab)
    == "Zoe: Swing Alf's end counterclockwise around the A. The spelling is fine from here."
  expect tab.texts(css(".ghost-word text")) == ["B", "E"]
}

test "a hint that arrives after the word has moved is dropped" {
  tab = open("/")
  tab.click("Hint")
  tab.press("left")
  settle()
  expect tab.count(css(".hinted")) == 0
  expect hint(tab).starts_with("Zoe: Slide it right.")
}

test "a hint that's dropped costs no star" {
  tab = open("/")
  tab.click("Hint")
  tab.press("right")
  settle()
  tab.click("BEACH")
  carry_beach_upstairs(tab)
  expect tab.count(css(".receipt .earned")) == 3
}

test "a hint says when it's Zoe's own end that has to swing" {
  tab = at_the_corner("3 a [")
  expect hint(tab)
    == "Zoe: Swing my end counterclockwise around the A. The spelling is fine from here."
}

test "following the hints delivers a floor whose hinges have to move halfway, at par" {
  set_time_limit(120s)
  tab = open("/?floor=7")
  for _ in 0..40 {
    if tab.is_visible("Delivered") { break }
    _ = hint(tab)
    tab.click("Do it")
    settle()
  }

  expect tab.texts(css(".ladder li")) == ["BOOKS", "COOKS", "CORKS", "CORES"]
  expect tab.is_visible("Delivered")
}
