import test_tabs { BrowserTab, css }
import ../helpers { across, at_the_corner, open, places, press_all, remark, spelling }

with test_tabs

fn listed(tab: BrowserTab, effect: Str) -> List<Text> { tab.texts(css(".{effect} .option")) }

test "the words on offer are sorted by what they do to the hinges" {
  tab = open("/")
  expect listed(tab, "adds_hinge") == ["BEACH", "BEECH"]
  expect listed(tab, "removes_hinge") == []
  expect listed(tab, "keeps_hinges") == ["BUNCH", "BELCH"]
  expect tab.texts(css(".option .changed")) == ["A", "E", "U", "L"]

  tab.click("BEACH")
  expect spelling(tab) == "BEACH" and places(tab) == across(1, 6)
  expect tab.texts(css(".letter:has(.hinge)")) == ["E", "A"]
  expect listed(tab, "adds_hinge") == []
  expect listed(tab, "removes_hinge") == ["BELCH", "BENCH"]
  expect listed(tab, "keeps_hinges") == ["LEACH", "PEACH", "REACH", "TEACH", "BEECH"]
}

test "when no change adds a hinge, the list says so, and gives no advice" {
  tab = open("/")
  expect tab.texts(css(".adds_hinge p")) == []
  tab.click("BEACH")
  expect tab.texts(css(".adds_hinge p")) == ["None from this word."]
}

test "a double click on a word in the list of changes makes one change" {
  tab = open("/")
  tab.double_click("BUNCH")
  expect spelling(tab) == "BUNCH"
}

test "a number picks a letter, and typing replaces it" {
  tab = open("/")
  press_all(tab, "a 7 a")
  expect spelling(tab) == "BENCH"
    and remark(tab) == "Alf: Which letter? Click one, or press its number."
  press_all(tab, "3 x")
  expect spelling(tab) == "BENCH"
    and remark(tab) == "Zoe: That's not one of our words. Try one from the list."
  tab.press("a")
  expect spelling(tab) == "BEACH"
}

test "the words that change the picked letter are ringed, until it's let go" {
  tab = open("/")
  tab.press("3")
  expect tab.texts(css(".option.picked")) == ["BEACH", "BEECH", "BELCH"]
  tab.press("2")
  expect tab.texts(css(".option.picked")) == ["BUNCH"]
  expect tab.texts(css(".letter:has(.picked)")) == ["E"]
  tab.press("2")
  expect tab.count(css(".option.picked")) == 0 and tab.count(css(".word .picked")) == 0
}

test "the word won't bend at a consonant" {
  tab = at_the_corner("3 ,")
  expect places(tab) == across(6, 6)
  expect remark(tab) == "Zoe: N is a consonant. It only bends at a vowel."
}

test "the word won't swing from a vowel on its end" {
  tab = open("/")
  press_all(tab, "3 a 1 p 5 e")
  expect spelling(tab) == "PEACE" and tab.texts(css(".totals")) == ["3 changes · par 1"]
  tab.press("[")
  expect remark(tab) == "Alf: That E is on the end, so there's nothing to swing from it."
  expect places(tab) == across(1, 6)
}

test "the word won't fold onto itself" {
  tab = at_the_corner("3 a , ,")
  expect remark(tab) == "Zoe: It won't fold onto itself."
  expect places(tab) == [(6, 6), (7, 6), (8, 6), (8, 5), (8, 4)]
}

test "a bent vowel can be swapped for a vowel, and for a consonant only once it's straight" {
  tab = at_the_corner("3 a ,")
  expect places(tab) == [(6, 6), (7, 6), (8, 6), (8, 5), (8, 4)]
  expect tab.texts(css(".locked")) == ["BELCH", "BENCH"]

  tab.click("BENCH, locked by a bend")
  expect spelling(tab) == "BEACH"
  expect remark(tab) == "Zoe: It's bent at that A. Straighten it before you put in a consonant."
  tab.click("BEECH")
  tab.press(".")
  tab.click("BENCH")
  expect spelling(tab) == "BENCH" and places(tab) == across(6, 6)
}
