import test_tabs { css }
import ../helpers { open, place_of }

with test_tabs

test "the floor and the furniture are drawn on the squares that the plan gives them" {
  tab = open("/?floor=3")
  floor = tab.attribute(css(".floor"), "d") else ""
  drawn = floor.split('M').list()[1..].map(square => square.words().list()[..2].join(" "))
  var expected = List<Text>()
  for y in 0..8 {
    for x in 0..3 { expected.push("{x * 60} {y * 60}") }
  }

  expect drawn.sorted() == expected.sorted()
  expect place_of(tab, css(".furniture")) == (0, 7)
}

test "the stairs are marked UP at the end that's away from the floor" {
  (floor, top) = each((1, (8, 0)), (3, (8, 5)), (7, (0, 1)))
  expect place_of(open("/?floor={floor}"), css(".up")) == top
}

test "the stairs are drawn on the squares that deliver the word, from the bottom up" {
  tab = open("/?floor=7")
  expect tab.count(css(".stair")) == 5
  for nth in 0..5 {
    stair = css(".stair:nth-child({nth + 1} of .stair)")
    expect tab.attribute(stair, "transform") == "translate({(4 - nth) * 60} 60) rotate(180)"
  }
}
