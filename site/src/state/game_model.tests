// Random play, compared with a plain model that shares no code with the game.
import random
import test_tabs { BrowserTab }
import ../helpers {
  across, ask_for_hint, carry_beach_upstairs, missed_stars, open, places, press_all, spelling,
  stars_in_house,
}

with test_tabs

type Act = slide | change | hint | undo | start_over | reload

// What README.md says of a go at the first floor. A change is from BENCH to BUNCH, or back.
data Go { moves: List<Act> = [], had_hint: Bool = false }

fn Go.count(self, wanted: Act) -> Int { @moves.count(act => act == wanted) }

fn Go.word(self) -> Str {
  if @count(:change) % 2 == 0 { "BENCH" } else { "BUNCH" }
}

// There's one go, however many tabs it's played in. Only the tab that started over can undo that.
fn play_against_model(tabs: [BrowserTab], seed: Int) {
  var rng = random.new(seed), go = Go {}, abandoned: Go? = none, abandoned_in = tabs[0]
  for _ in 0..12 {
    act = Act.all[rng.below(Act.all.size)]
    tab = tabs[if tabs.size == 1 { 0 } else { rng.below(tabs.size) }]
    match act {
      :slide | :change => {
        if act == :slide {
          tab.press("right")
        } else {
          tab.click(if go.word() == "BENCH" { "BUNCH" } else { "BENCH" })
        }

        // The sixth slide meets a wall.
        if act == :change or go.count(:slide) < 5 {
          go.moves.push(act)
          abandoned = none
        }
      }
      :hint => {
        if not tab.is_visible("Do it") { ask_for_hint(tab) }
        go.had_hint = true
      }
      :undo => {
        tab.press("ctrl+z")
        if tab == abandoned_in and abandoned.take() is some(earlier) {
          go = Go { ..earlier, had_hint: earlier.had_hint or go.had_hint }
        } else {
          _ = go.moves.pop()
        }
      }
      :start_over => if not go.moves.is_empty() {
        tab.click("Start over")
        abandoned = replace(edit go, Go {})
        abandoned_in = tab
      }
      :reload => {
        tab.reload()
        if tab == abandoned_in { abandoned = none }
      }
    }

    for shown in tabs {
      expect spelling(shown) == go.word() and places(shown) == across(1 + go.count(:slide), 6)
      can_bring_back = abandoned is not none and shown == abandoned_in
      expect shown.is_disabled("Undo") == (go.moves.is_empty() and not can_bring_back)
    }
  }

  tab = tabs[0]
  if go.word() == "BUNCH" { press_all(tab, "2 e") }
  tab.click("BEACH")
  carry_beach_upstairs(tab)
  missed = missed_stars(tab)
  expect missed.has("At par") == (go.count(:change) > 0) and missed.has("No hints") == go.had_hint
  expect stars_in_house(tab, 1) == 3 - missed.size
}

test "the journey and its stars agree with a plain model, whatever the player does" {
  set_time_limit(120s)
  play_against_model([open("/")], each(1..=16))
}

test "the journey and its stars agree with a plain model, as the player goes between two tabs" {
  set_time_limit(120s)
  play_against_model([open("/"), open("/")], each(1..=8))
}
