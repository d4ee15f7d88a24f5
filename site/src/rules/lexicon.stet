// An index of the built-in words of one size. words.neighbors tries every letter in every place,
// which is too slow for a search that may meet two thousand words between two frames.
import ./words

// Each word is filed under every way of leaving out one letter, as LAMPS is under "LA?PS".
pub type Lexicon { pub readonly size: Int, by_gap: Map<Text, List<Text>> }

pub fn Lexicon.new(size: Int) -> Lexicon {
  var by_gap = Map<Text, List<Text>>()
  for word in words.of_size(size) {
    for at in 0..size { by_gap.get_or_insert(with_gap(word, at), []).push(word) }
  }

  Lexicon { size, by_gap }
}

// The built-in words that match this one in all but one letter, or in all.
pub fn Lexicon.near(self, word: Str) -> List<Text> {
  var found = List<Text>()
  for at in 0..word.size {
    if @by_gap.get(with_gap(word, at)) is some(filed) { found.extend(filed) }
  }

  found
}

fn with_gap(word: Str, at: Int) -> Text { words.with_letter(word, at, '?') }
