import random

test "the nearest words are in alphabetical order, whatever other vowels they have" {
  expect find(Lexicon(5), "BENCH", [], [2])
    == Nearest { words: ["BEACH", "BEECH"], way: ["BENCH", "BEACH"] }
  expect find(Lexicon(5), "LAMPS", [], [3])
    == Nearest { words: ["DAMES", "LIMES"], way: ["LAMPS", "DAMPS", "DAMES"] }
}

test "a word that has the hinges is nearest to itself" {
  expect Finding.of(Lexicon(5), "LIMES", each([], [1]), [3])
    == Finding { as_it_lies: Nearest { words: ["LIMES"], way: ["LIMES"] }, if_straightened: none }
}

test "some hinges can't be reached, bent or straight" {
  expect Finding.of(Lexicon(7), "BEDDING", each([], [4]), [1, 3])
    == Finding { as_it_lies: none, if_straightened: none }
}

test "straightening is mentioned just when it would help" {
  plates = Finding.of(Lexicon(6), "PLATES", [4], [3])
  expect plates.as_it_lies?.changes() == 7 and plates.if_straightened == 3
  expect Finding.of(Lexicon(5), "BOXES", [3], [2])
    == Finding { as_it_lies: none, if_straightened: 4 }
  bench = Finding.of(Lexicon(5), "BENCH", [1], [2])
  expect bench.as_it_lies?.changes() == 1 and bench.if_straightened is none
}

// The ticket's rule for one change, in its own words.
fn is_allowed(before: Str, after: Str, bends: [Int]) -> Bool {
  var differences = 0
  for at in 0..before.size {
    if before[at] == after[at] { continue }
    if differences > 0 or (bends.has(at) and not "AEIOU".has(after[at])) { return false }
    differences += 1
  }

  differences == 1
}

// A plain version, which compares every pair of words. It goes out a ring at a time, strikes out
// the words that lead nowhere, and takes the first that's left at each step.
fn slowly_find(word: Str, bends: [Int], marks: [Int]) -> Nearest? {
  var rest = words.of_size(word.size).filter(other => other != word).sorted()
  var rings: List<List<Text>> = [], ring: List<Text> = [word]
  while not ring.any(found => marks.all(at => "AEIOU".has(found[at]))) {
    if ring.is_empty() { return none }
    rings.push(ring)
    ring = rest.filter(other => ring.any(found => is_allowed(found, other, bends)))
    rest.retain(other => not ring.has(other))
  }

  nearest = ring.filter(found => marks.all(at => "AEIOU".has(found[at])))
  rings.push(nearest)
  for i in reverse 1..rings.size {
    rings[i - 1] = rings[i - 1].filter(from => rings[i].any(to => is_allowed(from, to, bends)))
  }

  var way: List<Text> = [word]
  for i in 1..rings.size {
    way.push(rings[i].first_where(to => is_allowed(way[i - 1], to, bends)) else panic("dead end"))
  }

  Nearest { words: nearest, way }
}

test "the nearest words, their ladder and both numbers agree with a slow, plain search" {
  set_time_limit(120s)
  var rng = random.new(each(1..=150))
  size = 5 + rng.below(3)
  word = rng.choice(words.of_size(size)) else panic("there are no words of this size")
  bends = words.hinges(word).filter(_ => rng.chance(0.4))
  marks = List.filled_by(size - 2, i => i + 1).filter(_ => rng.chance(0.35))

  (bent, straight) = (slowly_find(word, bends, marks), slowly_find(word, [], marks))
  finding = Finding.of(Lexicon(size), word, bends, marks)
  expect finding.as_it_lies == bent
  expect finding.if_straightened
    == if straight?.changes() == bent?.changes() { none } else { straight?.changes() }
}
