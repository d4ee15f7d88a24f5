import test_tabs { BrowserTab, becomes_true, css, open_blank_tab, wait }
import ../helpers {
  across, at_the_corner, carry_beach_upstairs, game_with, open, places, press_all, settle,
  slide_to_corner, spelling, stars, store_game,
}
import ../rules/load { Move }
import ../rules/logbook { Attempt, Logbook }
import ../rules/words

with test_tabs

fn delivered_by_way_of(ladder: [Str]) -> BrowserTab {
  tab = open("/")
  for word in ladder {
    tab.click(word)
    settle()
  }

  carry_beach_upstairs(tab)
  tab
}

fn current_rung(tab: BrowserTab) -> List<Text> { tab.texts(css(".ladder [aria-current]")) }

test "the ladder and the count follow each change, and each undo" {
  tab = open("/")
  expect tab.texts(css(".totals")) == ["0 changes · par 1"]
  press_all(tab, "2 u right 1 l")
  expect tab.texts(css(".ladder li")) == ["BENCH", "BUNCH", "LUNCH"]
  expect tab.texts(css(".ladder .changed")) == ["U", "L"]
  expect tab.texts(css(".totals")) == ["2 changes · par 1"]
  tab.click("Undo")
  expect tab.texts(css(".ladder li")) == ["BENCH", "BUNCH"]
  expect tab.texts(css(".totals")) == ["1 change · par 1"]
}

test "the word is delivered only once all of it is on the stairs" {
  tab = at_the_corner("3 a , [ up up up")
  expect places(tab)[0] == (8, 5) and not tab.is_visible("Delivered")
  tab.press("up")
  settle()
  expect tab.is_visible("Delivered")
}

test "the receipt has the totals, and the list has every word" {
  tab = delivered_by_way_of(["BEACH", "PEACH"])
  expect tab.is_visible("They ordered BENCH. They signed for PEACH.")
  expect tab.texts(css(".totals")) == ["2 changes · par 1 · 13 moves"]
  expect tab.texts(css(".ladder li")) == ["BENCH", "BEACH", "PEACH"]
}

test "the receipt remarks on a word that arrives as it was ordered" {
  tab = at_the_corner("3 a , [ n up up up up")
  settle()
  expect tab.is_visible("They ordered BENCH, and somehow that's what they got.")
  expect tab.texts(css(".totals")) == ["2 changes · par 1 · 13 moves"]
  expect tab.texts(css(".ladder li")) == ["BENCH", "BEACH", "BENCH"]
  expect stars(tab) == ["Delivered", "No hints"]
}

test "the replay runs to the end by itself, and Play starts it again" {
  tab = delivered_by_way_of(["BEACH", "PEACH"])
  expect tab.is_visible("Pause")
  wait(5s)
  expect tab.is_visible("Move 13 of 13") and current_rung(tab) == ["PEACH"]
  expect places(tab) == [(8, 4), (8, 3), (8, 2), (8, 1), (8, 0)]

  tab.click("Play")
  wait(1s)
  tab.click("Pause")
  wait(2s)
  expect tab.is_visible("Move 1 of 13") and current_rung(tab) == ["BEACH"]
}

test "a long journey's replay is hurried, to take twenty seconds" {
  set_time_limit(120s)
  tab = open("/")
  press_all(tab, "left right ".repeat(100))
  slide_to_corner(tab)
  press_all(tab, "3 a , [ up up up up")

  // The replay begins once the drawing has caught up with the keys.
  expect becomes_true(10s, () => tab.is_visible("Delivered"))
  wait(19s)
  expect tab.is_visible("Pause") and not tab.is_visible("Move 212 of 212")
  wait(2s)
  expect tab.is_visible("Play") and tab.is_visible("Move 212 of 212")
}

test "the list of words always marks the one that the replay is showing" {
  tab = delivered_by_way_of(["BEACH", "PEACH", "REACH"])
  tab.click("Go to word 1, BENCH")
  always(
    () => current_rung(tab) == [tab.texts(css(".word .letter")).join("")],
    () => {
      tab.click("Play")
      wait(3s)
    },
  )
  expect current_rung(tab) == ["REACH"]
}

test "the slider and the list each move the replay" {
  tab = delivered_by_way_of(["BEACH", "PEACH"])
  tab.type("Move", "8")
  expect places(tab) == [(6, 6), (7, 6), (8, 6), (8, 5), (8, 4)]
  expect spelling(tab) == "PEACH" and current_rung(tab) == ["PEACH"]

  // Alf has walked from the second square of his row to the seventh.
  trail = tab.attribute(css(".trail.first"), "d") else ""
  expect trail.starts_with("M 60 360 ") and trail.ends_with(" L 360 360")

  // Zoe has swung from the end of the row up into the stairwell.
  expect (tab.attribute(css(".trail:not(.first)"), "d") else "").ends_with(" L 480 240")

  tab.click("Go to word 2, BEACH")
  expect spelling(tab) == "BEACH" and places(tab) == across(1, 6) and tab.is_visible("Move 1 of 13")
}

// Whether all of it is in the window, and clear of the buttons that lead on.
fn can_be_seen(tab: BrowserTab, target: Str, window_height: Int) -> Bool {
  box = tab.bounding_box(target)
  box.y >= 0.0
    and box.y + box.height <= F64(window_height)
    and not box.overlaps(tab.bounding_box(css(".onward")))
}

test "a phone on its side shows the delivered word in the list, beside the replay" {
  set_time_limit(120s)
  tab = delivered_by_way_of(["BEACH"])
  tab.resize(844, 390)
  tab.type("Move", "0")
  tab.type("Move", "12")
  expect current_rung(tab) == ["BEACH"] and can_be_seen(tab, css(".ladder [aria-current]"), 390)
  expect can_be_seen(tab, css(".receipt"), 390)
}

test "the replay and the word that it has reached show together, on any screen, however long the list" {
  set_time_limit(120s)
  (width, height) = each((1280, 800), (1024, 520), (390, 750), (340, 600), (844, 390), (667, 330))
  job = Assignment.floor(12).job() else panic("it can't be offered")
  there_and_back = [Move.respell(words.neighbors(job.start.word)[0]), :respell(job.start.word)]
  moves = List.filled_by(12, i => there_and_back[i % 2]) + job.solution
  tab = open_blank_tab()
  tab.resize(width, height)
  tab.set_reduced_motion(true)
  store_game(tab, game_with([Attempt { job: :floor(12), moves }]))
  tab.visit("/")
  settle()
  rung = css(".ladder [aria-current]")
  for moves_made in [0, 1, 11, moves.size, 5, 0] {
    tab.type("Move", "{moves_made}")
    wait(100ms)
    expect can_be_seen(tab, css(".board"), height) and can_be_seen(tab, rung, height)

    // Nor is it scrolled out of anything that holds it.
    box = tab.bounding_box(rung)
    for holder in [tab.bounding_box(css(".ladder")), tab.bounding_box(css(".clipboard"))] {
      expect holder.y <= box.y and box.y + box.height <= holder.y + holder.height
    }
  }
}

test "keys can't disturb a delivered word, and it can be carried again" {
  tab = delivered_by_way_of(["BEACH"])
  press_all(tab, "down ctrl+z 1 p")
  settle()
  expect tab.texts(css(".totals")) == ["1 change · par 1 · 12 moves"]
  tab.click("Carry it again")
  expect spelling(tab) == "BENCH" and places(tab) == across(1, 6)
}

test "a second delivery's replay starts from its own beginning" {
  tab = delivered_by_way_of(["BEACH"])
  tab.type("Move", "7")
  tab.click("Carry it again")
  tab.click("BEACH")
  carry_beach_upstairs(tab)
  expect tab.is_visible("Pause") and tab.is_visible("Move 0 of 12")
}

test "a delivery that arrives from another tab is replayed from its own beginning to its own end" {
  tab = delivered_by_way_of(["BEACH", "PEACH", "REACH"])
  wait(2s)
  moves = Assignment.floor(1).job()?.solution else panic("it can't be offered")
  store_game(tab, game_with([Attempt { job: :floor(1), moves }]))
  wait(50ms)
  expect tab.is_visible("Move 0 of 12")
  wait(5s)
  expect tab.is_visible("Move 12 of 12") and tab.is_visible("Play")
}

test "the top floor leads on to an odd job, and an odd job to another of its bulk" {
  set_time_limit(120s)
  (job, onward, address) = each(
    (Assignment.floor(12), "Take an odd job", "/?bulk=awkward&job="),
    (Assignment.odd_job(:small, 1), "Another job", "/?bulk=small&job="),
  )
  moves = job.job()?.solution else panic("it can't be offered")
  tab = open("/")
  store_game(tab, game_with([Attempt { job, moves }]))
  tab.visit("/")
  settle()
  expect tab.count(css(".receipt .earned")) == 3
  tab.click(onward)
  settle()
  expect tab.address().starts_with(address) and not tab.is_visible("Delivered")
}
