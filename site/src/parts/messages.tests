import test_tabs { BrowserTab, css, open_blank_tab, role }
import ../helpers { across, go_to_floor, places, settle, spelling, stars_in_house }

with test_tabs

const key = "carry-the-word-ladder"
const bunch = `{"job":{"floor":1},"moves":[{"respell":"BUNCH"}],"had_hint":false}`

fn game_text(attempts: Str, latest_floor: Int) -> Text {
  `{"best":[[1,3],[4,2]],"attempts":[` + attempts + `],"latest":{"floor":` + "{latest_floor}" + `}}`
}

fn open_saved(text: Str, address: Str = "/?floor=1") -> BrowserTab {
  tab = open_blank_tab()
  tab.store(:local, key, text)
  tab.visit(address)
  settle()
  tab
}

fn tells_of_damage(tab: BrowserTab) -> Bool {
  tab.texts(role(:alert)).any(text => text.contains("saved game couldn't be read"))
}

test "a latest job that can't be read costs no star and no journey, and is told of once" {
  latest_floor = each(44, 1)
  text = game_text(bunch, latest_floor)
  tab = open_saved(text)
  expect spelling(tab) == "BUNCH" and stars_in_house(tab, 1) == 3 and stars_in_house(tab, 4) == 2
  expect tells_of_damage(tab) == (latest_floor == 44)
  expect tab.stored(:local, "{key}.unread") == if latest_floor == 44 { some(text) } else { none }

  tab.press("right")
  tab.reload()
  expect spelling(tab) == "BUNCH" and places(tab) == across(2, 6) and not tells_of_damage(tab)
  expect stars_in_house(tab, 1) == 3 and stars_in_house(tab, 4) == 2
}

test "a journey that can't be read costs only itself" {
  tab = open_saved(game_text(bunch + `,{"job":{"floor":4},"moves":"x"}`, 1), address: "/")
  expect spelling(tab) == "BUNCH" and tells_of_damage(tab)
  go_to_floor(tab, 4)
  expect spelling(tab) == "LAMPS" and stars_in_house(tab, 4) == 2
}

test "if nothing can be read, the game starts afresh and says so" {
  tab = open_saved("nonsense", address: "/")
  expect spelling(tab) == "BENCH" and tells_of_damage(tab)
  expect tab.stored(:local, "{key}.unread") == "nonsense"
  tab.click("Floor 1. Choose a job")
  expect tab.count(css(".storey")) == 12 and tab.count(css(".storey .earned")) == 0
}
