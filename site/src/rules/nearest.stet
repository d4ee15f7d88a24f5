// The fewest spelling changes that give a word a hinge at every mark. A change moves no letter, so
// all that matters of how the word lies is where it's bent.
import ./hallway { Hallway }
import ./lexicon { Lexicon }
import ./load { Load }
import ./words

// `words` is in alphabetical order. `way` is the first, alphabetically, of the shortest ladders to
// any of them, and begins with the present word.
pub data Nearest { words: List<Text>, way: List<Text> }

pub fn Nearest.changes(self) -> Int { @way.size - 1 }

// A ladder to each word that a search has reached. They're in order of length, and then in
// alphabetical order.
type Ways = Map<Text, List<Text>>

// Returns none if no such word can be reached.
pub fn find(index: Lexicon, word: Str, bends: [Int], marks: [Int]) -> Nearest? {
  require index.size == word.size

  // That many changes reach each word that's named, and each has the hinges.
  claim if result is some(found) {
    every named in found.words {
      has_hinges(named, marks) and any ladder: List<Text> {
        ladder.size == found.changes() + 1 and leads(ladder, word, named, bends)
      }
    }
  }

  // No fewer reach any word that has them, and no word that's as near is left out.
  claim every ladder: List<Text> {
    every end: Text {
      if leads(ladder, word, end, bends) and has_hinges(end, marks) {
        result is some(found)
          and (ladder.size > found.way.size
            or (ladder.size == found.way.size and found.words.has(end)))
      }
    }
  }

  claim if result is some(found) {
    any named in found.words { leads(found.way, word, named, bends) }
  }

  claim if result is some(found) {
    every i in 1..found.words.size { found.words[i - 1] < found.words[i] }
  }

  var ways: Ways = Map(), length = 1
  ways[word] = [word]
  loop {
    invariant length >= 1 and ways.get(word)?.size == 1
    invariant are_ladders(ways, word, bends, length) and is_explored(ways, bends, length)
    invariant every reached, way in ways { way.size == length or not has_hinges(reached, marks) }

    prove every ladder: List<Text> {
      every end: Text {
        if leads(ladder, word, end, bends) { is_not_missed(ways, length, ladder, end) }
      }
    } by {
      no_ladder_is_missed(ways, word, bends, length, ladder, end)
    }

    farthest = ways.keys().filter(reached => ways[reached].size == length)
    prove every reached, way in ways { way.size < length or farthest.has(reached) }
    if farthest.is_empty() { return none }

    if farthest.first_where(reached => has_hinges(reached, marks)) is some(first) {
      return Nearest { words: hinged_words(ways, marks), way: ways[first] }
    }

    grow(edit ways, index, word, bends, farthest, length)
    length += 1
  }
}

// Goes one change further, from the words whose ladders are the longest.
fn grow(edit ways: Ways, index: Lexicon, from: Str, bends: [Int], farthest: [Text], length: Int) {
  proved require index.size == from.size
  proved require are_ladders(ways, from, bends, length) and is_explored(ways, bends, length)
  proved require every word: Text { farthest.has(word) == (ways.get(word)?.size == length) }
  claim only_adds(old ways, ways, length + 1) and are_ladders(ways, from, bends, length + 1)
  claim is_explored(ways, bends, length + 1)

  for done, word in farthest {
    invariant only_adds(old ways, ways, length + 1) and are_ladders(ways, from, bends, length + 1)
    invariant every explored in farthest[..done] { has_changes(ways, explored, bends, length + 1) }

    add_changes(edit ways, index, word, bends)
  }

  prove every word, way in old ways { has_changes(ways, word, bends, way.size + 1) }
}

fn add_changes(edit ways: Ways, index: Lexicon, word: Str, bends: [Int]) {
  require ways.has(word) and index.size == word.size
  spec way = (old ways)[word]
  claim every next: Text {
    ways.get(next)
      == if not (old ways).has(next) and is_change(word, next, bends) {
        some(way + [next])
      } else {
        (old ways).get(next)
      }
  }

  ladder = copy ways[word]
  unseen =
    index.near(word).filter(next => not ways.has(next) and is_change(word, next, bends)).sorted()
  prove every next: Text {
    unseen.has(next) == (not ways.has(next) and is_change(word, next, bends))
  }

  for done, next in unseen {
    invariant every other: Text {
      ways.get(other)
        == if unseen[..done].has(other) { some(way + [other]) } else { (old ways).get(other) }
    }

    ways[next] = ladder + [next]
  }
}

fn hinged_words(ways: Ways, marks: [Int]) -> List<Text> {
  claim every word: Text {
    result.has(word) == (ways.has(word) and has_hinges(word, marks))
  }

  claim every i in 1..result.size { result[i - 1] < result[i] }

  ways.filter((word, _) => has_hinges(word, marks)).keys().sorted()
}

fn is_change(word: Str, next: Str, bends: [Int]) -> Bool {
  words.changed_position(word, next) is not none and words.is_word(next) and has_hinges(next, bends)
}

fn has_hinges(word: Str, wanted: [Int]) -> Bool { wanted.all(at => words.is_hinge(word, at)) }

// `if_straightened` is only given if a straight word would need fewer changes, or if only a
// straight one could get there.
pub data Finding { as_it_lies: Nearest?, if_straightened: Int? }

pub fn Finding.of(index: Lexicon, word: Str, bends: [Int], marks: [Int]) -> Finding {
  require index.size == word.size
  claim result.as_it_lies == find(index, word, bends, marks)
  claim result.if_straightened == match (result.as_it_lies, find(index, word, [], marks)) {
    (none, some(straight)) => some(straight.changes())
    (some(bent), some(straight)) if straight.changes() < bent.changes() => some(straight.changes())
    else => none
  }

  as_it_lies = find(index, word, bends, marks)
  straight = if bends.is_empty() { none } else { find(index, word, [], marks)?.changes() }
  is_fewer = straight is some(changes) and as_it_lies.map(bent => changes < bent.changes()) != false
  Finding { as_it_lies, if_straightened: if is_fewer { straight } else { none } }
}

// The search allows just the changes that the game does, and they leave the bends where they were.
pub proof fn changes_are_the_games_own(load: Load, hallway: Hallway, next: Text) {
  claim is_change(load.word, next, load.bends())
    == (load.after(hallway, :respell(next)) is not none)
  claim if load.after(hallway, :respell(next)) is some(changed) { changed.bends() == load.bends() }
}

// The ladder goes from one word to another by changes that these bends allow.
spec fn leads(ladder: [Text], from: Str, to: Str, bends: [Int]) -> Bool {
  ladder.size > 0
    and ladder[0] == from
    and ladder[ladder.size - 1] == to
    and every i in 1..ladder.size { is_change(ladder[i - 1], ladder[i], bends) }
}

spec fn are_ladders(ways: Ways, from: Str, bends: [Int], longest: Int) -> Bool {
  every to, way in ways {
    leads(way, from, to, bends) and way.size <= longest and to.size == from.size
  }
}

spec fn only_adds(before: Ways, after: Ways, length: Int) -> Bool {
  (every word, way in before { after.get(word) == way })
    and every word, way in after { before.has(word) or way.size == length }
}

// Every change from this word has been reached, by a ladder that's no longer than `longest`.
spec fn has_changes(ways: Ways, word: Str, bends: [Int], longest: Int) -> Bool {
  every next: Text {
    if is_change(word, next, bends) { ways.has(next) and ways[next].size <= longest }
  }
}

spec fn is_explored(ways: Ways, bends: [Int], length: Int) -> Bool {
  every word, way in ways {
    way.size >= length or has_changes(ways, word, bends, way.size + 1)
  }
}

// The search has a ladder that's as short as this one, unless it has yet to get that far.
spec fn is_not_missed(ways: Ways, length: Int, ladder: [Text], end: Str) -> Bool {
  (ways.has(end) and ways[end].size <= ladder.size)
    or (ladder.size > length and any _, way in ways { way.size >= length })
}

proof fn no_ladder_is_missed(
  ways: Ways,
  word: Str,
  bends: [Int],
  length: Int,
  ladder: [Text],
  end: Str,
) {
  require ways.get(word)?.size == 1 and is_explored(ways, bends, length)
  claim if leads(ladder, word, end, bends) { is_not_missed(ways, length, ladder, end) }

  if ladder.size > 1 {
    no_ladder_is_missed(
      ways,
      word,
      bends,
      length,
      ladder[..ladder.size - 1],
      ladder[ladder.size - 2],
    )
  }
}
