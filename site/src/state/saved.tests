import test_tabs
import ../helpers {
  across, carry_beach_upstairs, game_with, missed_stars, open, open_saved, places, press_all,
  saved_game, settle, spelling, stars_in_house, store_game,
}
import ../rules/assignment { Serial }
import ../rules/logbook { Attempt }

with test_tabs

test "a journey survives a reload, and can still be undone" {
  tab = open("/")
  press_all(tab, "right 2 u right")
  tab.reload()
  expect spelling(tab) == "BUNCH" and places(tab) == across(3, 6)
  press_all(tab, "ctrl+z ctrl+z")
  expect spelling(tab) == "BENCH" and places(tab) == across(2, 6)
}

test "each floor keeps its own journey, and the bare address opens the latest" {
  tab = open("/?floor=1")
  tab.click("BUNCH")
  tab.visit("/?floor=2")
  settle()
  tab.click("CLICK")
  tab.visit("/")
  expect spelling(tab) == "CLICK"
  tab.visit("/?floor=1")
  expect spelling(tab) == "BUNCH"
}

// A saved game with this journey, and then a move in each of nineteen odd jobs.
fn with_nineteen_more(oldest: Attempt) -> Text {
  later = List.filled_by(19, i => Attempt {
    job: :odd_job(:small, Serial(100 + i)),
    moves: [:carry(:slide(:up))],
  })

  game_with([oldest] + later)
}

test "looking at a job doesn't cost another its journey" {
  game = with_nineteen_more(Attempt { job: :odd_job(:small, 1), moves: [:respell("STING")] })
  tab = open_saved(game, address: "/?bulk=small&job=2")
  tab.visit("/?bulk=small&job=1")
  expect spelling(tab) == "STING"
}

test "playing odd jobs doesn't cost a floor its journey" {
  game = with_nineteen_more(Attempt { job: :floor(1), moves: [:respell("BUNCH")] })
  tab = open_saved(game, address: "/?bulk=small&job=1")
  tab.click("STING")
  tab.visit("/?floor=1")
  expect spelling(tab) == "BUNCH"
}

test "the game goes on when nothing can be saved, or what was saved is erased" {
  is_full = each(true, false)
  tab = open("/")
  tab.press("right")
  if is_full { tab.set_storage_full(true) } else { store_game(tab, none) }

  tab.press("right")
  tab.click("BEACH")
  expect spelling(tab) == "BEACH" and places(tab) == across(3, 6)
  carry_beach_upstairs(tab)
  expect missed_stars(tab) == []
}

// This is in the form that the game saved when it came out. Don't bring it up to date.
const first_edition = `{"best":[[1,3],[4,2]],"attempts":[`
  + `{"job":{"floor":1},"moves":[{"respell":"BUNCH"},{"carry":{"slide":"right"}}],"had_hint":false},`
  + `{"job":{"odd_job":["small",1]},"moves":[{"carry":{"slide":"up"}},{"carry":{"slide":"up"}},`
  + `{"carry":{"slide":"up"}},{"carry":{"slide":"left"}},`
  + `{"carry":{"swing":{"hinge":2,"end":"first","turn":"clockwise"}}},{"respell":"STING"}],`
  + `"had_hint":true}]}`

test "a game that was saved by the first edition resumes where it was left" {
  tab = open("/")
  store_game(tab, first_edition)
  tab.visit("/")
  expect spelling(tab) == "STING" and places(tab) == [(2, 2), (1, 2), (0, 2), (0, 3), (0, 4)]
  expect stars_in_house(tab, 1) == 3 and stars_in_house(tab, 4) == 2
  tab.visit("/?floor=1")
  expect spelling(tab) == "BUNCH" and places(tab) == across(2, 6)
  expect saved_game(tab)?.contains(`"had_hint":true`) == true
}
