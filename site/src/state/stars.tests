// Which stars a delivery earns, and how long a hint counts against it.
import test_tabs { css }
import ../helpers {
  ask_for_hint, carry_beach_upstairs, missed_stars, open, press_all, settle, spelling,
  stars_in_house,
}

with test_tabs

test "a floor keeps its best stars through a worse attempt" {
  tab = open("/")
  tab.click("BEACH")
  expect stars_in_house(tab, 1) == 0
  carry_beach_upstairs(tab)
  expect missed_stars(tab) == [] and stars_in_house(tab, 1) == 3

  tab.click("Carry it again")
  press_all(tab, "3 a 1 p")
  carry_beach_upstairs(tab)
  expect missed_stars(tab) == ["At par"]
  expect stars_in_house(tab, 1) == 3 and stars_in_house(tab, 2) == 0
}

test "a hint costs a star even after a reload, but not after starting over" {
  tab = open("/")
  ask_for_hint(tab)
  tab.reload()
  settle()
  tab.click("BEACH")
  carry_beach_upstairs(tab)
  expect missed_stars(tab) == ["No hints"] and stars_in_house(tab, 1) == 2

  tab.click("Carry it again")
  tab.click("BEACH")
  carry_beach_upstairs(tab)
  expect missed_stars(tab) == []
}

test "a hint still costs its star when Undo takes back Start over" {
  (is_hint_first, reloads) = (each(true, false), each(false, true))
  tab = open("/")
  tab.click("BEACH")
  if is_hint_first { ask_for_hint(tab) }
  tab.click("Start over")
  if not is_hint_first { ask_for_hint(tab) }
  tab.click("Undo")
  if reloads { tab.reload() }
  expect spelling(tab) == "BEACH"
  carry_beach_upstairs(tab)
  expect missed_stars(tab) == ["No hints"] and stars_in_house(tab, 1) == 2
}

test "a hint after Carry it again doesn't count against the delivery that Undo brings back" {
  tab = open("/")
  tab.click("BEACH")
  carry_beach_upstairs(tab)
  tab.click("Carry it again")
  ask_for_hint(tab)
  tab.click("Undo")
  expect missed_stars(tab) == []
}

test "a delivery's receipt never changes, whatever comes between Carry it again and Undo" {
  set_time_limit(120s)
  (tab, other) = (open("/"), open("/"))
  had_hint = each(false, true)
  if had_hint { ask_for_hint(tab) }
  tab.click("BEACH")
  carry_beach_upstairs(tab)
  receipt = tab.texts(css(".receipt"))
  expect missed_stars(tab).has("No hints") == had_hint

  tab.click("Carry it again")
  match each(0..4) {
    0 => ask_for_hint(tab)
    1 => ask_for_hint(other)
    2 => press_all(tab, "up 1 x")
    else => other.reload()
  }

  settle()
  tab.click("Undo")
  expect tab.texts(css(".receipt")) == receipt
  expect open("/").texts(css(".receipt")) == receipt
}

test "no star is lost for changes that are undone, or for a hint on another floor" {
  tab = open("/?floor=2")
  ask_for_hint(tab)
  tab.click("Floor 2. Choose a job")
  tab.click("Floor 1, BENCH, 0 stars")
  settle()
  press_all(tab, "2 u ctrl+z 3 a")
  tab.click("Start over")
  tab.click("Undo")
  carry_beach_upstairs(tab)
  expect missed_stars(tab) == [] and stars_in_house(tab, 1) == 3
}
