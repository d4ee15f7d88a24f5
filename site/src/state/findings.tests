import test_tabs { BrowserTab, css }
import ../helpers { go_to_floor, mark, marks, open, places, press_all, settle, spelling, yardstick }

with test_tabs

fn nearest(tab: BrowserTab) -> Text { tab.texts(css(".nearest")).join("") }

fn marked(floor: Int, squares: [Int]) -> BrowserTab {
  tab = open("/?floor={floor}")
  tab.click("Measure up")
  for square in squares { mark(tab, square) }
  tab
}

test "the nearest words follow each marking, and its Undo" {
  tab = marked(1, [])
  expect nearest(tab) == ""
  mark(tab, 3)
  expect nearest(tab) == "1 change to BEACH or BEECH."
  press_all(tab, "ctrl+z 2 /")
  expect nearest(tab) == "BENCH already has those hinges."
  tab.click("Put it away")
  tab.click("Clear marks")
  expect nearest(tab) == ""
}

test "they follow the word through changes, Undo and Start over" {
  tab = marked(4, [4])
  tab.click("Put it away")
  expect nearest(tab) == "2 changes to DAMES or LIMES."
  tab.click("RAMPS")
  expect nearest(tab) == "2 changes to DAMES."
  tab.click("Undo")
  tab.click("LIMPS")
  expect nearest(tab) == "1 change to LIMES."
  tab.click("LIMES")
  expect nearest(tab) == "LIMES already has those hinges."
  tab.click("Start over")
  expect nearest(tab) == "2 changes to DAMES or LIMES."
}

test "three are named at most, and there may be none to reach" {
  tab = marked(3, [2, 4])
  expect nearest(tab) == "9 changes to BUSIER, HOLIER, PITIED or 1 more."
  go_to_floor(tab, 5)
  expect marks(tab) == "" and nearest(tab) == ""
  press_all(tab, "= 2 / 4 /")
  expect nearest(tab) == "No word with those hinges can be reached."
}

test "it's the word's bends that count, and a straightened word's number is given if it's fewer" {
  tab = open("/?floor=8")
  tab.click("Swing Zoe clockwise around letter 5, E")
  tab.click("Measure up")
  expect yardstick(tab) == places(tab) and yardstick(tab)[5] == (7, 2) and marks(tab) == "5"
  press_all(tab, "5 , / 4 /")
  expect nearest(tab) == "7 changes to SHOOED. It's 3 changes if you straighten PLATES."
  press_all(tab, "escape 5 ,")
  expect nearest(tab) == "3 changes to PLAITS."
}

test "only a straightened word may be able to get there" {
  tab = open("/?floor=9")
  press_all(tab, "4 . =")
  mark(tab, 3)
  expect marks(tab) == "3 4"
  press_all(tab, ", /")
  expect marks(tab) == "3" and spelling(tab) == "BOXES"
  expect nearest(tab)
    == "No word with those hinges can be reached as BOXES lies. It's 4 changes if you straighten BOXES."
}
