import random
import test_tabs { BrowserTab, css, open_blank_tab }
import ../helpers {
  across, carry_beach_upstairs, game_with, open, open_saved, places, press_all, saved_game, settle,
  sleep_through, spelling, stars_in_house, store_game,
}
import ../rules/assignment { Serial }
import ../rules/logbook { Attempt, Logbook }

with test_tabs

fn missed_stars(tab: BrowserTab) -> List<Text> {
  expect tab.count(css(".receipt .star")) == 3
  tab.texts(css(".missed")).map(text => text.replace("Not earned:", "").trim())
}

test "a journey survives a reload, and can still be undone" {
  tab = open("/")
  press_all(tab, "right 2 u right")
  tab.reload()
  expect spelling(tab) == "BUNCH" and places(tab) == across(3, 6)
  press_all(tab, "ctrl+z ctrl+z")
  expect spelling(tab) == "BENCH" and places(tab) == across(2, 6)
}

test "each floor keeps its own journey, and the bare address opens the latest" {
  tab = open("/?floor=1")
  tab.click("BUNCH")
  tab.visit("/?floor=2")
  settle()
  tab.click("CLICK")
  tab.visit("/")
  expect spelling(tab) == "CLICK"
  tab.visit("/?floor=1")
  expect spelling(tab) == "BUNCH"
}

// A saved game with this journey, and then a move in each of nineteen odd jobs.
fn with_nineteen_more(oldest: Attempt) -> Text {
  later = List.filled_by(19, i => Attempt {
    job: :odd_job(:small, Serial(100 + i)),
    moves: [:carry(:slide(:up))],
  })

  game_with([oldest] + later)
}

test "looking at a job doesn't cost another its journey" {
  game = with_nineteen_more(Attempt { job: :odd_job(:small, 1), moves: [:respell("STING")] })
  tab = open_saved(game, address: "/?bulk=small&job=2")
  tab.visit("/?bulk=small&job=1")
  expect spelling(tab) == "STING"
}

test "playing odd jobs doesn't cost a floor its journey" {
  game = with_nineteen_more(Attempt { job: :floor(1), moves: [:respell("BUNCH")] })
  tab = open_saved(game, address: "/?bulk=small&job=1")
  tab.click("STING")
  tab.visit("/?floor=1")
  expect spelling(tab) == "BUNCH"
}

test "a floor keeps its best stars through a worse attempt" {
  tab = open("/")
  tab.click("BEACH")
  expect stars_in_house(tab, 1) == 0
  carry_beach_upstairs(tab)
  expect missed_stars(tab) == [] and stars_in_house(tab, 1) == 3

  tab.click("Carry it again")
  press_all(tab, "3 a 1 p")
  carry_beach_upstairs(tab)
  expect missed_stars(tab) == ["At par"]
  expect stars_in_house(tab, 1) == 3 and stars_in_house(tab, 2) == 0
}

test "a hint costs a star even after a reload, but not after starting over" {
  tab = open("/")
  ask_for_hint(tab)
  tab.reload()
  settle()
  tab.click("BEACH")
  carry_beach_upstairs(tab)
  expect missed_stars(tab) == ["No hints"] and stars_in_house(tab, 1) == 2

  tab.click("Carry it again")
  tab.click("BEACH")
  carry_beach_upstairs(tab)
  expect missed_stars(tab) == []
}

fn ask_for_hint(tab: BrowserTab) {
  tab.click("Hint")
  settle()
}

test "a hint still costs its star when Undo takes back Start over" {
  (is_hint_first, reloads) = (each(true, false), each(false, true))
  tab = open("/")
  tab.click("BEACH")
  if is_hint_first { ask_for_hint(tab) }
  tab.click("Start over")
  if not is_hint_first { ask_for_hint(tab) }
  tab.click("Undo")
  if reloads { tab.reload() }
  expect spelling(tab) == "BEACH"
  carry_beach_upstairs(tab)
  expect missed_stars(tab) == ["No hints"] and stars_in_house(tab, 1) == 2
}

test "a hint after Carry it again doesn't count against the delivery that Undo brings back" {
  tab = open("/")
  tab.click("BEACH")
  carry_beach_upstairs(tab)
  tab.click("Carry it again")
  ask_for_hint(tab)
  tab.click("Undo")
  expect missed_stars(tab) == []
}

test "a delivery's receipt never changes, whatever comes between Carry it again and Undo" {
  set_time_limit(120s)
  (tab, other) = (open("/"), open("/"))
  had_hint = each(false, true)
  if had_hint { ask_for_hint(tab) }
  tab.click("BEACH")
  carry_beach_upstairs(tab)
  receipt = tab.texts(css(".receipt"))
  expect missed_stars(tab).has("No hints") == had_hint

  tab.click("Carry it again")
  match each(0..4) {
    0 => ask_for_hint(tab)
    1 => ask_for_hint(other)
    2 => press_all(tab, "up 1 x")
    else => other.reload()
  }

  settle()
  tab.click("Undo")
  expect tab.texts(css(".receipt")) == receipt
  expect open("/").texts(css(".receipt")) == receipt
}

test "no star is lost for changes that are undone, or for a hint on another floor" {
  tab = open("/?floor=2")
  ask_for_hint(tab)
  tab.click("Floor 2. Choose a job")
  tab.click("Floor 1, BENCH, 0 stars")
  settle()
  press_all(tab, "2 u ctrl+z 3 a")
  tab.click("Start over")
  tab.click("Undo")
  carry_beach_upstairs(tab)
  expect missed_stars(tab) == [] and stars_in_house(tab, 1) == 3
}

type Act = slide | change | hint | undo | start_over | reload

// What README.md says of a go at the first floor. A change is from BENCH to BUNCH, or back.
data Go { moves: List<Act> = [], had_hint: Bool = false }

fn Go.count(self, wanted: Act) -> Int { @moves.count(act => act == wanted) }

fn Go.word(self) -> Str {
  if @count(:change) % 2 == 0 { "BENCH" } else { "BUNCH" }
}

// There's one go, however many tabs it's played in. Only the tab that started over can undo that.
fn play_against_model(tabs: [BrowserTab], seed: Int) {
  var rng = random.new(seed), go = Go {}, abandoned: Go? = none, abandoned_in = tabs[0]
  for _ in 0..12 {
    act = Act.all[rng.below(Act.all.size)]
    tab = tabs[if tabs.size == 1 { 0 } else { rng.below(tabs.size) }]
    match act {
      :slide | :change => {
        if act == :slide {
          tab.press("right")
        } else {
          tab.click(if go.word() == "BENCH" { "BUNCH" } else { "BENCH" })
        }

        // The sixth slide meets a wall.
        if act == :change or go.count(:slide) < 5 {
          go.moves.push(act)
          abandoned = none
        }
      }
      :hint => {
        if not tab.is_visible("Do it") { ask_for_hint(tab) }
        go.had_hint = true
      }
      :undo => {
        tab.press("ctrl+z")
        if tab == abandoned_in and abandoned.take() is some(earlier) {
          go = Go { ..earlier, had_hint: earlier.had_hint or go.had_hint }
        } else {
          _ = go.moves.pop()
        }
      }
      :start_over => if not go.moves.is_empty() {
        tab.click("Start over")
        abandoned = replace(edit go, Go {})
        abandoned_in = tab
      }
      :reload => {
        tab.reload()
        if tab == abandoned_in { abandoned = none }
      }
    }

    for shown in tabs {
      expect spelling(shown) == go.word() and places(shown) == across(1 + go.count(:slide), 6)
      can_bring_back = abandoned is not none and shown == abandoned_in
      expect shown.is_disabled("Undo") == (go.moves.is_empty() and not can_bring_back)
    }
  }

  tab = tabs[0]
  if go.word() == "BUNCH" { press_all(tab, "2 e") }
  tab.click("BEACH")
  carry_beach_upstairs(tab)
  missed = missed_stars(tab)
  expect missed.has("At par") == (go.count(:change) > 0) and missed.has("No hints") == go.had_hint
  expect stars_in_house(tab, 1) == 3 - missed.size
}

test "the journey and its stars agree with a plain model, whatever the player does" {
  set_time_limit(120s)
  play_against_model([open("/")], each(1..=16))
}

test "they agree with it too when the player goes back and forth between two tabs" {
  set_time_limit(120s)
  play_against_model([open("/"), open("/")], each(1..=8))
}

test "two tabs keep each other's progress" {
  (first, second) = (open("/?floor=1"), open("/?floor=2"))
  first.click("BEACH")
  second.click("CLICK")
  carry_beach_upstairs(first)
  second.click("SLICK")
  second.reload()
  expect spelling(second) == "SLICK" and stars_in_house(second, 1) == 3
}

test "two tabs on one job carry the same word, and a hint in either loses no move" {
  (first, second) = (open("/"), open("/"))
  first.click("BUNCH")
  expect spelling(second) == "BUNCH"
  press_all(second, "2 e 3 e right")
  expect spelling(first) == "BEECH" and spelling(open("/")) == "BEECH"
  first.press("right")
  expect places(open("/")) == across(3, 6)

  second.click("BEACH")
  ask_for_hint(first)
  first.reload()
  expect spelling(first) == "BEACH" and places(first) == across(3, 6)
  carry_beach_upstairs(first)
  expect missed_stars(first).has("No hints") and missed_stars(second).has("No hints")
}

test "the game goes on when nothing can be saved, or what was saved is erased" {
  is_full = each(true, false)
  tab = open("/")
  tab.press("right")
  if is_full { tab.set_storage_full(true) } else { store_game(tab, none) }

  tab.press("right")
  tab.click("BEACH")
  expect spelling(tab) == "BEACH" and places(tab) == across(3, 6)
  carry_beach_upstairs(tab)
  expect missed_stars(tab) == []
}

test "a key in a tab that was left open doesn't wipe out the journey made in another" {
  left_open = open("/")
  left_open.press("right")
  left_open.click("Start over")
  press_all(open("/"), "3 a right right right")
  left_open.press(each("left", "ctrl+z"))
  tab = open("/")
  expect spelling(tab) == "BEACH" and places(tab) == across(3, 6)
}

test "a hint in one tab costs its star in another" {
  (first, second) = (open("/"), open("/"))
  ask_for_hint(second)
  first.click("BEACH")
  carry_beach_upstairs(first)
  expect missed_stars(first) == ["No hints"] and stars_in_house(first, 1) == 2
}

test "a tab that slept through another's moves can't save over them" {
  tab = open("/")
  tab.press("right")
  sleep_through(tab, :respell("BUNCH"))
  tab.click(each("Slide right", "BEACH", "Undo", "Start over", "Hint"))
  expect spelling(tab) == "BUNCH" and places(tab) == across(1, 6)
  expect tab.count(css(".hinted")) == 0
  tab.reload()
  expect spelling(tab) == "BUNCH" and places(tab) == across(1, 6)
}

test "a saved game that's damaged or breaks the rules can't put the word anywhere illegal" {
  text = each(
    "nonsense",
    `{"attempts":[{"job":{"floor":99}}]}`,
    `{"attempts":[{"job":{"floor":1},"moves":[{"respell":"PIANO"}]}]}`,
    `{"attempts":[{"job":{"floor":1},"moves":[{"carry":{"swing":{"hinge":77,"end":"last","turn":"clockwise"}}}]}]}`,
  )
  tab = open("/")
  store_game(tab, text)
  tab.visit("/")
  expect spelling(tab) == "BENCH" and places(tab) == across(1, 6)
}

// This is in the form that the game saved when it came out. Don't bring it up to date.
const first_edition = `{"best":[[1,3],[4,2]],"attempts":[`
  + `{"job":{"floor":1},"moves":[{"respell":"BUNCH"},{"carry":{"slide":"right"}}],"had_hint":false},`
  + `{"job":{"odd_job":["small",1]},"moves":[{"carry":{"slide":"up"}},{"carry":{"slide":"up"}},`
  + `{"carry":{"slide":"up"}},{"carry":{"slide":"left"}},`
  + `{"carry":{"swing":{"hinge":2,"end":"first","turn":"clockwise"}}},{"respell":"STING"}],`
  + `"had_hint":true}]}`

test "a game that was saved by the first edition resumes where it was left" {
  tab = open("/")
  store_game(tab, first_edition)
  tab.visit("/")
  expect spelling(tab) == "STING" and places(tab) == [(2, 2), (1, 2), (0, 2), (0, 3), (0, 4)]
  expect stars_in_house(tab, 1) == 3 and stars_in_house(tab, 4) == 2
  tab.visit("/?floor=1")
  expect spelling(tab) == "BUNCH" and places(tab) == across(2, 6)
  expect saved_game(tab)?.contains(`"had_hint":true`) == true
}
