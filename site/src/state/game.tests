import test_tabs { BrowserTab, css, wait }
import ../helpers { across, at_the_corner, open, places, settle, spelling }

with test_tabs

// Unlike a visit, this keeps the page's vars. It doesn't wait for the hallway to be measured.
fn leave_for_second_floor(tab: BrowserTab) {
  tab.click("Floor 1. Choose a job")
  tab.click("Floor 2, CLOCK, 0 stars")
}

test "Undo can't bring a journey that was abandoned on one floor to another" {
  tab = open("/")
  tab.click("BEACH")
  tab.click("Start over")
  leave_for_second_floor(tab)
  settle()
  tab.press("ctrl+z")
  expect spelling(tab) == "CLOCK" and tab.is_disabled("Undo")
}

test "while a hallway is being measured, keys can't play the last job in its name" {
  tab = at_the_corner("3 a , [ up up up")
  leave_for_second_floor(tab)
  expect tab.is_visible("Measuring the hallway…")
  tab.press("up")
  expect spelling(tab) == "CLOCK" and places(tab) == across(3, 5)
  tab.click("Floor 2. Choose a job")
  expect tab.count(css(".storey")) == 12 and tab.count(css(".storey .earned")) == 0
}

test "moves that are still being drawn don't follow the player to another floor" {
  tab = at_the_corner("3 a , . , . , .")
  leave_for_second_floor(tab)
  always(() => tab.texts(css(".word .letter")).join("") is "" | "CLOCK", () => wait(2s))
  expect spelling(tab) == "CLOCK"
}

test "a delivery can't be undone while its last move is being drawn" {
  tab = at_the_corner("3 a , [ up up up")
  settle()
  tab.press("up")
  tab.click("Undo")
  settle()
  expect tab.is_visible("Delivered")
}
