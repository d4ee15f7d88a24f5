// What the page keeps of a saved game that it can't read whole, and what it tells the player.
import random
import test_tabs { BrowserTab, css, open_blank_tab, role }
import ../helpers {
  across, ask_for_hint, go_to_floor, open, open_saved, places, press_all, saved_game, saved_logbook,
  settle, spelling, stars_in_house, storage_key, store_game,
}
import ../rules/assignment { Assignment }
import ../rules/logbook { Attempt, Logbook }

with test_tabs

const bunch = `{"job":{"floor":1},"moves":[{"respell":"BUNCH"}],"had_hint":false}`

fn game_text(attempts: Str, latest_floor: Int) -> Text {
  `{"best":[[1,3],[4,2]],"attempts":[` + attempts + `],"latest":{"floor":` + "{latest_floor}" + `}}`
}

fn tells_of_damage(tab: BrowserTab) -> Bool {
  tab.texts(role(:alert)).any(text => text.contains("saved game couldn't be read"))
}

test "a latest job that can't be read costs no star and no journey, and is told of once" {
  latest_floor = each(44, 1)
  text = game_text(bunch, latest_floor)
  tab = open_saved(text)
  expect spelling(tab) == "BUNCH" and stars_in_house(tab, 1) == 3 and stars_in_house(tab, 4) == 2
  expect tells_of_damage(tab) == (latest_floor == 44)
  expect tab.stored(:local, "{storage_key}.unread")
    == if latest_floor == 44 { some(text) } else { none }

  tab.press("right")
  tab.reload()
  expect spelling(tab) == "BUNCH" and places(tab) == across(2, 6) and not tells_of_damage(tab)
  expect stars_in_house(tab, 1) == 3 and stars_in_house(tab, 4) == 2
}

test "a journey that can't be read costs only itself" {
  tab = open_saved(game_text(bunch + `,{"job":{"floor":4},"moves":"x"}`, 1), address: "/")
  expect spelling(tab) == "BUNCH" and tells_of_damage(tab)
  go_to_floor(tab, 4)
  expect spelling(tab) == "LAMPS" and stars_in_house(tab, 4) == 2
}

test "if nothing of a saved game can be read, the game starts afresh and says so" {
  tab = open_saved("nonsense", address: "/")
  expect spelling(tab) == "BENCH" and tells_of_damage(tab)
  expect tab.stored(:local, "{storage_key}.unread") == "nonsense"
  tab.click("Floor 1. Choose a job")
  expect tab.count(css(".storey")) == 12 and tab.count(css(".storey .earned")) == 0
}

test "a second damaged game is kept aside too, and doesn't replace the first" {
  tab = open_saved("nonsense")
  tab.press("right")
  store_game(tab, "rubbish", is_heard: each(true, false))
  tab.reload()
  settle()
  tab.press("right")
  expect tells_of_damage(tab) and spelling(tab) == "BENCH" and places(tab) == across(2, 6)
  expect tab.stored(:local, "{storage_key}.unread") == "nonsense"
  expect tab.stored(:local, "{storage_key}.unread.2") == "rubbish"
}

const junk: List<Text> = [`"x"`, `44`, `-1`, `1.5`, `1e999`, `[[]]`, `{"a":1,"a":2}`, `"\ud800"`]

// One time in four, this writes junk in place of the JSON, or of one of these values in it.
fn maybe_damage(sound: Str, values: [Text], edit rng: random.Rng) -> Text {
  if rng.below(4) > 0 { return sound }
  spoiled: Str = if rng.below(3) == 0 { sound } else { values[rng.below(values.size)] }
  sound.replace(spoiled, junk[rng.below(junk.size)])
}

// A saved game with any number of bad parts, the logbook of the rest, and whether that's all of it.
fn damaged_game(seed: Int) -> (Text, Logbook, Bool) {
  var rng = random.new(seed), rest = Logbook {}, best = List<Text>(), attempts = List<Text>()
  for (floor, stars) in [(4, 2), (9, 3), (5, 1)] {
    sound = "[{floor},{stars}]"
    best.push(maybe_damage(sound, ["{floor}", "{stars}"], edit rng))
    if best.last() == sound { rest.best[floor] = stars }
  }

  moves = `[{"carry":{"slide":"up"}},{"respell":"STING"}]`
  for (job, name) in [
    (Assignment.floor(4), `{"floor":4}`),
    (Assignment.odd_job(:small, 7), `{"odd_job":["small",7]}`),
    (Assignment.floor(2), `{"floor":2}`),
  ] {
    sound = `{"job":` + name + `,"moves":` + moves + `,"had_hint":true}`
    attempts.push(maybe_damage(sound, [name, moves, `"up"`, "true"], edit rng))
    attempt = Attempt { job, moves: [:carry(:slide(:up)), :respell("STING")], had_hint: true }
    if attempts.last() == sound { rest.attempts.push(attempt) }
  }

  latest = maybe_damage(`{"floor":3}`, ["3"], edit rng)
  if latest == `{"floor":3}` { rest.latest = :floor(3) }
  text = `{"best":[`
    + best.join(",")
    + `],"attempts":[`
    + attempts.join(",")
    + `],"latest":`
    + latest
    + `}`
  (text, rest, rest.best.size == 3 and rest.attempts.size == 3 and rest.latest is not none)
}

type Timing = before_opening | while_open | while_asleep

test "whichever parts are damaged, and whenever, the rest are kept and the player is told" {
  set_time_limit(120s)
  (timing, seed) = (each(Timing.all), each(1..=12))
  (text, rest, is_whole) = damaged_game(seed * 3 + Int(timing))
  tab = open_saved(if timing == :before_opening { text } else { "\{}" })
  if timing != :before_opening { store_game(tab, text, is_heard: timing == :while_open) }

  settle()
  if timing != :while_asleep {
    expect tells_of_damage(tab) == not is_whole
    expect stars_in_house(tab, 9) == rest.stars_on(9)
  }

  tab.press("right")
  kept = saved_logbook(tab)
  played = Attempt { job: :floor(1), moves: [:carry(:slide(:right))] }
  expect kept.attempts == rest.attempts + [played]
  expect every floor in 1..=12 { kept.stars_on(floor) == rest.stars_on(floor) }
  expect tells_of_damage(tab) == not is_whole
  expect tab.stored(:local, "{storage_key}.unread") == if is_whole { none } else { some(text) }
}

test "the bare address opens the latest job, whatever else is damaged" {
  (text, rest, _) = damaged_game(each(1..=8))
  job = rest.latest else rest.attempts.last()?.job else :floor(1)
  expect open_saved(text, address: "/").address() == "{job.address()}"
}

test "a damaged game that there's no room to keep aside is left as it is, and can be played" {
  text = game_text(bunch, 44)
  tab = open_blank_tab()
  store_game(tab, text)
  tab.set_storage_full(true)
  tab.visit("/?floor=1")
  settle()
  press_all(tab, "right right")
  expect spelling(tab) == "BUNCH" and places(tab) == across(3, 6) and stars_in_house(tab, 4) == 2
  expect tells_of_damage(tab) and tab.count(role(:alert)) == 2 and saved_game(tab) == text
}

test "a tab that was open before the damage puts back what it knew, but not over a newer part" {
  tab = open_saved(game_text(bunch, 1))
  newer = game_text(bunch.replace("BUNCH", "BELCH"), 1).replace("[4,2]", `[4,"x"],[5,1]`)
  store_game(tab, newer, is_heard: each(true, false))
  ask_for_hint(tab)
  expect spelling(tab) == "BELCH" and tells_of_damage(tab)
  tab.reload()
  expect spelling(tab) == "BELCH" and not tells_of_damage(tab)
  expect stars_in_house(tab, 4) == 2 and stars_in_house(tab, 5) == 1
}

test "a saved game that's damaged or breaks the rules can't put the word anywhere illegal" {
  text = each(
    "nonsense",
    `{"attempts":[{"job":{"floor":99}}]}`,
    `{"attempts":[{"job":{"floor":1},"moves":[{"respell":"PIANO"}]}]}`,
    `{"attempts":[{"job":{"floor":1},"moves":[{"carry":{"swing":{"hinge":77,"end":"last","turn":"clockwise"}}}]}]}`,
  )
  tab = open("/")
  store_game(tab, text)
  tab.visit("/")
  expect spelling(tab) == "BENCH" and places(tab) == across(1, 6)
}
