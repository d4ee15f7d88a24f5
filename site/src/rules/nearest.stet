// The fewest spelling changes that give a word a hinge at every mark. A change moves no letter, so
// all that matters of how the word lies is where it's bent.
import ./lexicon { Lexicon }
import ./words

// `words` is in alphabetical order. `way` is the first, alphabetically, of the shortest ladders to
// any of them, and begins with the present word.
pub data Nearest { words: List<Text>, way: List<Text> }

pub fn Nearest.changes(self) -> Int { @way.size - 1 }

// Returns none if no such word can be reached.
pub fn find(index: Lexicon, word: Str, bends: [Int], marks: [Int]) -> Nearest? {
  // This has a ladder to each word that's been reached. The ladders are in order of length, and
  // then in alphabetical order.
  var ways = Map<Text, List<Text>>(), length = 1
  ways[word] = [word]
  loop {
    farthest = ways.keys().filter(reached => ways[reached].size == length)
    if farthest.is_empty() { return none }
    hinged = farthest.filter(reached => has_hinges(reached, marks))
    if hinged.first() is some(first) { return Nearest { words: hinged.sorted(), way: ways[first] } }
    for reached in farthest { add_changes(edit ways, index, reached, bends) }
    length += 1
  }
}

fn add_changes(edit ways: Map<Text, List<Text>>, index: Lexicon, word: Str, bends: [Int]) {
  way = copy ways[word]
  unseen = index.near(word).filter(next => not ways.has(next) and has_hinges(next, bends))
  for next in unseen.sorted() { ways[next] = way + [next] }
}

fn has_hinges(word: Str, wanted: [Int]) -> Bool { wanted.all(at => words.is_hinge(word, at)) }

// `if_straightened` is only given if a straight word would need fewer changes, or if only a
// straight one could get there.
pub data Finding { as_it_lies: Nearest?, if_straightened: Int? }

pub fn Finding.of(index: Lexicon, word: Str, bends: [Int], marks: [Int]) -> Finding {
  as_it_lies = find(index, word, bends, marks)
  straight = if bends.is_empty() { none } else { find(index, word, [], marks)?.changes() }
  is_fewer = straight is some(changes) and as_it_lies.map(bent => changes < bent.changes()) != false
  Finding { as_it_lies, if_straightened: if is_fewer { straight } else { none } }
}
