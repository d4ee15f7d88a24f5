import test_tabs { BrowserTab, css }
import ../helpers {
  carry_beach_upstairs, go_to_floor, mark, marks, open, places, press_all, settle, sleep_through,
  spelling, stars, way, yardstick,
}

with test_tabs

fn nearest(tab: BrowserTab) -> Text { tab.texts(css(".nearest")).join("") }

fn marked(floor: Int, squares: [Int]) -> BrowserTab {
  tab = open("/?floor={floor}")
  tab.click("Measure up")
  for square in squares { mark(tab, square) }
  tab
}

test "the nearest words follow each marking, and its Undo" {
  tab = marked(1, [])
  expect nearest(tab) == ""
  mark(tab, 3)
  expect nearest(tab) == "1 change to BEACH or BEECH."
  press_all(tab, "ctrl+z 2 /")
  expect nearest(tab) == "BENCH already has those hinges."
  tab.click("Put it away")
  tab.click("Clear marks")
  expect nearest(tab) == ""
}

test "the nearest words follow the word through changes, Undo and Start over" {
  tab = marked(4, [4])
  tab.click("Put it away")
  expect nearest(tab) == "2 changes to DAMES or LIMES."
  tab.click("RAMPS")
  expect nearest(tab) == "2 changes to DAMES."
  tab.click("Undo")
  tab.click("LIMPS")
  expect nearest(tab) == "1 change to LIMES."
  tab.click("LIMES")
  expect nearest(tab) == "LIMES already has those hinges." and not tab.is_visible("Show the way")
  tab.click("Start over")
  expect nearest(tab) == "2 changes to DAMES or LIMES."
}

test "three nearest words are named at most, and there may be none to reach" {
  tab = marked(3, [2, 4])
  expect nearest(tab) == "9 changes to BUSIER, HOLIER, PITIED or 1 more."
  go_to_floor(tab, 5)
  expect marks(tab) == "" and nearest(tab) == ""
  press_all(tab, "= 2 / 4 /")
  expect nearest(tab) == "No word with those hinges can be reached."
  expect not tab.is_visible("Show the way")
}

test "the nearest words go by the word's bends, and straightening is mentioned if it helps" {
  tab = open("/?floor=8")
  tab.click("Swing Zoe clockwise around letter 5, E")
  tab.click("Measure up")
  expect yardstick(tab) == places(tab) and yardstick(tab)[5] == (7, 2) and marks(tab) == "5"
  press_all(tab, "5 , / 4 /")
  expect nearest(tab) == "7 changes to SHOOED. It's 3 changes if you straighten PLATES."
  press_all(tab, "escape 5 ,")
  expect nearest(tab) == "3 changes to PLAITS."
}

test "the page says when only a straightened word can reach the marked hinges" {
  tab = open("/?floor=9")
  press_all(tab, "4 . =")
  mark(tab, 3)
  expect marks(tab) == "3 4"
  press_all(tab, ", /")
  expect marks(tab) == "3" and spelling(tab) == "BOXES"
  expect nearest(tab)
    == "No word with those hinges can be reached as BOXES lies. It's 4 changes if you straighten BOXES."
  expect not tab.is_visible("Show the way")
}

test "Show the way lists a ladder and changes no letter, and its star stays lost after a reload" {
  tab = marked(4, [4])
  tab.click("Put it away")
  tab.click("Show the way")
  expect way(tab) == "LAMPS DAMPS DAMES" and spelling(tab) == "LAMPS"
  tab.click("DAMPS")
  expect way(tab) == "LAMPS DAMPS DAMES" and tab.texts(css(".way [aria-current]")) == ["DAMPS"]
  tab.reload()
  expect spelling(tab) == "DAMPS" and way(tab) == "" and marks(tab) == ""
  tab.click("DAMES")
  press_all(tab, "2 [ left 4 , down down [ 2 , right right right right")
  settle()
  expect stars(tab) == ["Delivered", "At par"]
}

test "the shown way stays up while it's followed, and through slides and the yardstick's moves" {
  tab = marked(4, [4])
  tab.click("Show the way")
  for keys in "up,4 .,escape,up,ctrl+z,1 d,=,escape,4 x,e,up".split(',') {
    press_all(tab, keys)
    expect way(tab) == "LAMPS DAMPS DAMES"
  }

  expect spelling(tab) == "DAMES"
}

test "the shown way goes at any other change to the word or the marks, and doesn't come back" {
  tab = marked(4, [4])
  press_all(tab, "escape up")
  tab.click("Show the way")
  expect way(tab) == "LAMPS DAMPS DAMES"
  match each(0..7) {
    0 => tab.click("LIMPS")
    1 => press_all(tab, "2 [")
    2 => press_all(tab, "= 3 /")
    3 => tab.click("Clear marks")
    4 => tab.click("Start over")
    5 => press_all(tab, "1 d l")
    else => press_all(tab, "1 d ctrl+z")
  }

  expect way(tab) == ""
  tab.press("ctrl+z")
  expect way(tab) == "" and spelling(tab) is "LAMPS" | "DAMPS"
}

test "Show the way costs its star through Start over, Undo and other tabs, just as a hint does" {
  (tab, other) = (marked(1, [3]), open("/"))
  press_all(tab, "escape right")
  tab.click("Show the way")
  (carrier, is_forgotten) = match each(0..4) {
    0 => (other, false)
    1 => {
      tab.click("Undo")
      (tab, false)
    }
    2 => {
      tab.click("Start over")
      tab.click("Undo")
      (tab, false)
    }
    else => {
      other.click("Start over")
      expect way(tab) == ""
      (tab, true)
    }
  }

  carrier.click("BEACH")
  carry_beach_upstairs(carrier)
  expect stars(tab).has("Delivered") and stars(tab).has("No hints") == is_forgotten
}

test "a tab that slept through another's moves catches up, and shows no ladder for free" {
  tab = marked(1, [3])
  sleep_through(tab, :carry(:slide(:right)))
  tab.click("Show the way")
  expect yardstick(tab) == [] and places(tab)[0] == (2, 6) and way(tab) == ""
  tab.click("Show the way")
  expect way(tab) == "BENCH BEACH"
}
