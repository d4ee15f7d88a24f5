import test_tabs { BrowserTab, css }
import ../helpers { open_sized, places, press_all, press_at, settle }

with test_tabs

test "a press on Alf's button swings Alf, where it shares a square with Zoe's" {
  set_time_limit(120s)
  (width, height, is_touch, point) =
    each((390, 750, true, (286.0, 347.0)), (1280, 800, false, (644.0, 661.0)))

  tab = open_sized("/?floor=1", width, height, is_touch)
  press_all(tab, "3 a right right right right right")
  settle()
  press_at(tab, point, is_touch)
  expect places(tab) == [(8, 8), (8, 7), (8, 6), (9, 6), (10, 6)]
}
