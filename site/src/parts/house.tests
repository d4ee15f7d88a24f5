import test_tabs { css, open_tab }
import ../helpers { carry_beach_upstairs, open, places, remark, settle, spelling }
import ../rules/odd_jobs

with test_tabs

test "the house lists its floors from the top, and each leads to its own hallway" {
  tab = open("/")
  tab.click("Floor 1. Choose a job")
  expect tab.texts(css(".window")).join(" ")
    == "LADDER HEATER BASKET BOXES PLATES BOOKS PLANTER BEDDING LAMPS CRATES CLOCK BENCH"
  tab.click("Floor 5, BEDDING, 0 stars")
  expect spelling(tab) == "BEDDING" and tab.title() == "Floor 5 · Carry the Word Ladder"
  expect not tab.is_visible(css(".house"))
  tab.back()
  expect spelling(tab) == "BENCH"
}

test "a delivery leads on to the next floor" {
  tab = open("/")
  tab.click("BEACH")
  carry_beach_upstairs(tab)
  tab.click("Next floor")
  expect spelling(tab) == "CLOCK" and tab.count(css(".word .picked")) == 0
}

test "the keys leave the word alone while the house is open" {
  tab = open("/")
  before = places(tab)
  tab.click("Floor 1. Choose a job")
  tab.press("right")
  tab.press("escape")
  expect places(tab) == before
}

test "an address that names no job opens the first floor" {
  tab = open(
    each("/?floor=13", "/?floor=x", "/?bulk=heavy", "/?bulk=huge&job=1", "/?bulk=small&job=0")
  )
  expect spelling(tab) == "BENCH"
}

test "each bulk's button takes a job of that bulk, and a new one every time" {
  set_time_limit(120s)
  (label, bulk, letters) =
    each(("Small", "small", 5), ("Heavy", "heavy", 7), ("Awkward", "awkward", 6))
  tab = open("/")
  var addresses = Set<Text>()
  for _ in 0..2 {
    tab.click(css(".masthead button[aria-haspopup]"))
    tab.click("{label} job")
    expect spelling(tab).size == letters and tab.address().starts_with("/?bulk={bulk}&job=")
    expect addresses.add(tab.address())
  }
}

test "an odd job is named in the page's title, and Alf says that its word won't go" {
  set_time_limit(120s)
  tab = open("/?bulk=small&job=1")
  expect tab.title() == "Small job 1 · Carry the Word Ladder"
  expect remark(tab) == "Alf: I've measured it. It'll go, but not as SWING."
}

test "an odd job's address gives a friend the same hallway" {
  set_time_limit(120s)
  tab = open("/")
  tab.click("Floor 1. Choose a job")
  tab.click("Small job")
  settle()
  friend = open_tab(tab.address(), browser: "friend")
  expect spelling(friend) == spelling(tab) and places(friend) == places(tab)

  serial = tab.address().strip_prefix("/?bulk=small&job=")?.to_int() else panic("no number")
  expect places(tab)
    == odd_jobs.make(:small, serial).start.squares.map(square => (square.x, square.y))
}

// The page runs the generator as JavaScript, and the tests in odd_jobs.tests don't.
test "an address that was shared when the game came out still opens its hallway" {
  set_time_limit(120s)
  (address, word, first_square, furniture, par) = each(
    ("/?bulk=small&job=1", "SWING", (1, 3), 0, 3),
    ("/?bulk=heavy&job=120", "PURRING", (3, 1), 0, 3),
    ("/?bulk=awkward&job=999999", "LACKED", (0, 7), 7, 5),
  )
  tab = open(address)
  expect spelling(tab) == word and places(tab)[0] == first_square
  expect tab.count(css(".furniture")) == furniture
  expect tab.texts(css(".totals")) == ["0 changes · par {par}"]
}

test "an odd job that's resumed from the bare address has its own address again, to share" {
  set_time_limit(120s)
  tab = open("/?bulk=small&job=1")
  tab.visit(each("/", "/?floor=13"))
  expect spelling(tab) == "SWING"
  expect spelling(open_tab(tab.address(), browser: "friend")) == "SWING"
}

test "Back returns to the floor that was opened at the bare address, even after a reload" {
  tab = open("/")
  tab.click("Floor 1. Choose a job")
  tab.click("Floor 2, CLOCK, 0 stars")
  settle()
  tab.reload()
  tab.back()
  expect spelling(tab) == "BENCH"
}

test "however a job was reached, the tab's address is that job's and no other's" {
  set_time_limit(120s)
  (earlier, word) = each(("/", "BENCH"), ("/?floor=5", "BEDDING"), ("/?bulk=small&job=1", "SWING"))
  open(earlier).close()
  tab = open(each(Text(earlier), "/", "/?floor=13", "/?bulk=heavy"))
  expect spelling(tab) == word
  expect spelling(open_tab(tab.address(), browser: "friend")) == word

  expect spelling(open("/?floor=2")) == "CLOCK"
  tab.reload()
  expect spelling(tab) == word
}
