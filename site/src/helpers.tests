import json
import test_tabs { BoundingBox, BrowserTab, css, open_blank_tab, open_tab, wait }
import ./rules/load { Move }
import ./rules/logbook { Attempt, Logbook }

// This isn't taken from the page, since a page that changed its key would lose every saved game.
pub const storage_key = "carry-the-word-ladder"

pub fn open(address: Str) -> BrowserTab {
  tab = open_tab(address)
  settle()
  tab
}

pub fn open_sized(address: Str, width: Int, height: Int, has_touch: Bool) -> BrowserTab {
  tab = open_blank_tab()
  if has_touch { tab.add_touch_screen() }
  tab.resize(width, height)
  tab.visit(address)
  settle()
  tab
}

pub fn open_saved(text: Str, address: Str = "/?floor=1") -> BrowserTab {
  tab = open_blank_tab()
  store_game(tab, text)
  tab.visit(address)
  settle()
  tab
}

// Long enough for a hallway to be checked, and for every move to be played out.
pub fn settle() { wait(1s) }

pub fn spelling(tab: BrowserTab) -> Text {
  settle()
  tab.texts(css(".word .letter")).join("")
}

// The squares that the letters are drawn on, as (x, y).
pub fn places(tab: BrowserTab) -> List<(Int, Int)> { places_of(tab, ".word .letter") }

// This is empty while the yardstick is away.
pub fn yardstick(tab: BrowserTab) -> List<(Int, Int)> { places_of(tab, ".yardstick .yard") }

fn places_of(tab: BrowserTab, selector: Str) -> List<(Int, Int)> {
  settle()
  List.filled_by(
    tab.count(css(selector)),
    at => place_of(tab, css("{selector}:nth-of-type({at + 1})")),
  )
}

// Which letter is picked, counting from 1.
pub fn picked_letter(tab: BrowserTab) -> Int? {
  List
    .filled_by(7, at => at + 1)
    .first_where(number => tab.count(css(".letter:nth-of-type({number}) .picked")) > 0)
}

// The marked squares, counted from 1, as in "2 4".
pub fn marks(tab: BrowserTab) -> Text { tab.texts(css(".marks [aria-pressed=true]")).join(" ") }

// Presses one of the squares beside the hallway, counting from 1.
pub fn mark(tab: BrowserTab, square: Int) { tab.click("Hinge at square {square}") }

// Unlike a visit, this keeps the page's vars.
pub fn go_to_floor(tab: BrowserTab, number: Int) {
  tab.click(css(".masthead button[aria-haspopup]"))
  tab.click(css(".storey:nth-last-child({number})"))
  settle()
}

// Reads a transform such as "translate(60 120)". A square is 60 units wide.
pub fn place_of(tab: BrowserTab, target: Str) -> (Int, Int) {
  transform = tab.attribute(target, "transform") else panic("it has no transform")
  (x, y) = transform.replace("translate(", "").replace(")", "").cut(' ')
  (squares(x), squares(y else ""))
}

fn squares(units: Str) -> Int {
  ((units.to_float() else panic("that's no number")) / 60.0).round().to_int_clamped(-9, 99)
}

// Five letters from left to right.
pub fn across(x: Int, y: Int) -> List<(Int, Int)> { List.filled_by(5, at => (x + at, y)) }

pub fn remark(tab: BrowserTab) -> Text { tab.texts(css(".speech p")).join("") }

pub fn way(tab: BrowserTab) -> Text { tab.texts(css(".way li")).join(" ") }

pub fn stars(tab: BrowserTab) -> List<Text> { tab.texts(css(".receipt li:has(.earned)")) }

pub fn missed_stars(tab: BrowserTab) -> List<Text> {
  expect tab.count(css(".receipt .star")) == 3
  tab.texts(css(".missed")).map(text => text.replace("Not earned:", "").trim())
}

pub fn stars_in_house(tab: BrowserTab, floor: Int) -> Int {
  tab.click(css(".masthead button[aria-haspopup]"))
  stars = tab.count(css(".storey:nth-last-child({floor}) .earned"))
  tab.click("Close")
  stars
}

pub fn saved_game(tab: BrowserTab) -> Text? { tab.stored(:local, storage_key) }

pub fn saved_logbook(tab: BrowserTab) -> Logbook {
  json.decode<Logbook>(saved_game(tab) else panic("nothing is saved"))
}

// The text of a saved game that has just these journeys.
pub fn game_with(attempts: [Attempt]) -> Text { json.encode(Logbook { attempts }) }

// An open page takes this as another tab's save. One that's asleep doesn't hear of it.
pub fn store_game(tab: BrowserTab, text: Str?, is_heard: Bool = true) {
  tab.store(:local, storage_key, text, is_heard: is_heard)
}

// Another tab makes this move on the first floor, from the start, while this one is asleep.
pub fn sleep_through(tab: BrowserTab, move: Move) {
  store_game(tab, game_with([Attempt { job: :floor(1), moves: [move] }]), is_heard: false)
}

pub fn press_all(tab: BrowserTab, keys: Str) {
  for key in keys.words() { tab.press(key) }
}

pub fn ask_for_hint(tab: BrowserTab) {
  tab.click("Hint")
  settle()
}

pub fn middle(box: BoundingBox) -> (F64, F64) {
  (box.x + box.width / 2.0, box.y + box.height / 2.0)
}

// Presses whatever is at a point of the window.
pub fn press_at(tab: BrowserTab, point: (F64, F64), is_touch: Bool) {
  front = css(if tab.count(css("dialog")) > 0 { "dialog" } else { ".page" })
  box = tab.bounding_box(front)
  (x, y) = (point.0 - box.x, point.1 - box.y)
  if is_touch {
    tab.finger_down(front, x, y)
    tab.finger_up()
  } else {
    tab.point_at(front, x, y)
    tab.pointer_down()
    tab.pointer_up()
  }
}

// On the first floor, this leaves the middle letter under the stairs.
pub fn slide_to_corner(tab: BrowserTab) { press_all(tab, "right ".repeat(5)) }

// Opens the first floor, slides BENCH to the corner, and presses these keys. The moves are still
// being drawn when it returns.
pub fn at_the_corner(keys: Str = "") -> BrowserTab {
  tab = open("/")
  slide_to_corner(tab)
  press_all(tab, keys)
  tab
}

// Takes a straight word that's hinged in the middle up the first floor's stairs. From the start,
// that's 11 moves.
pub fn carry_beach_upstairs(tab: BrowserTab) {
  slide_to_corner(tab)

  // Pressing a picked letter's number would let go of it.
  if picked_letter(tab) != 3 { tab.press("3") }
  press_all(tab, ", [ up up up up")
  settle()
}
