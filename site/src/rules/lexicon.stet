// An index of the built-in words of one size. words.neighbors tries every letter in every place,
// which is too slow for a search that may meet two thousand words between two frames.
import ./words

// Each word is filed under every way of leaving out one letter, as LAMPS is under "LA?PS".
type Files = Map<Text, List<Text>>

pub type Lexicon { pub readonly size: Int, files: Files }
  claim every word: Text {
    if words.is_word(word) and word.size == @size { is_filed(@files, word, @size) }
  }

pub fn Lexicon.new(size: Int) -> Lexicon {
  claim result.size == size

  var files: Files = Map()
  all = words.of_size(size)
  for done, word in all {
    invariant every earlier in all[..done] { is_filed(files, earlier, size) }

    file(edit files, word)
  }

  Lexicon { size, files }
}

fn file(edit files: Files, word: Str) {
  claim is_filed(files, word, word.size) and keeps(old files, files)

  for at in 0..word.size {
    invariant is_filed(files, word, at) and keeps(old files, files)

    files.get_or_insert(with_gap(word, at), []).push(word)
  }
}

// The built-in words that match this one in all but one letter, or in all.
pub fn Lexicon.near(self, word: Str) -> List<Text> {
  require word.size == @size
  claim every other: Text {
    if words.is_word(other) and words.changed_position(word, other) is not none {
      result.has(other)
    }
  }

  var found = List<Text>()
  for at in 0..word.size {
    invariant every other: Text {
      if words.is_word(other)
          and words.changed_position(word, other) is some(changed)
          and changed < at {
        found.has(other)
      }
    }

    prove every other: Text {
      if words.differ_only_at(word, other, at) { with_gap(other, at) == with_gap(word, at) }
    }

    if @files.get(with_gap(word, at)) is some(filed) { found.extend(filed) }
  }

  found
}

fn with_gap(word: Str, at: Int) -> Text { words.with_letter(word, at, '?') }

// The word is filed under each of its first `gaps` gaps.
spec fn is_filed(files: Files, word: Str, gaps: Int) -> Bool {
  every at in 0..gaps {
    files.get(with_gap(word, at)) is some(filed) and filed.has(word)
  }
}

spec fn keeps(before: Files, after: Files) -> Bool {
  every gap, filed in before {
    after.has(gap) and every word in filed { after[gap].has(word) }
  }
}
