// The built-in words, and the ways to change one into another.

const word_list: Str = embed "words.txt"
const dictionary = Set.of(word_list.words().map(word => Text(word)))
const alphabet = "ABCDEFGHIJKLMNOPQRSTUVWXYZ"

pub const shortest = 5
pub const longest = 7

pub fn is_vowel(letter: u8) -> Bool { letter is 'A' | 'E' | 'I' | 'O' | 'U' }

claim every letter: u8 { is_vowel(letter) == "AEIOU".bytes.has(letter) }

pub fn is_word(text: Str) -> Bool { dictionary.has(text) }

pub fn of_size(size: Int) -> List<Text> { dictionary.keys().filter(word => word.size == size) }

// Returns the position of the letter in which two words differ, if there is exactly one.
pub fn changed_position(before: Str, after: Str) -> Int? {
  claim if result is some(at) { differ_only_at(before, after, at) }
  claim every at in 0..before.size {
    if differ_only_at(before, after, at) { result == at }
  }

  if before.size != after.size { return none }
  var found: Int? = none
  for at in 0..before.size {
    invariant every i in 0..at { (before[i] != after[i]) == (found == i) }

    if before[at] == after[at] { continue }
    if found is not none { return none }
    found = at
  }

  found
}

pub spec fn differ_only_at(before: Str, after: Str, at: Int) -> Bool {
  before.size == after.size
    and 0 <= at < before.size
    and every i in 0..before.size { (before[i] != after[i]) == (i == at) }
}

pub fn with_letter(word: Str, at: Int, letter: u8) -> Text {
  "{word[..at]}{Char(letter)}{word[at + 1..]}"
}

// The other built-in words that a new letter at one position makes, in alphabetical order.
pub fn neighbors_at(word: Str, at: Int) -> List<Text> {
  alphabet.bytes
    .map(letter => with_letter(word, at, letter))
    .filter(other => other != word and is_word(other))
}

pub fn neighbors(word: Str) -> List<Text> {
  var found = List<Text>()
  for at in 0..word.size { found.append(neighbors_at(word, at)) }
  found
}

// A vowel at either end has nothing beyond it to swing, so it isn't a hinge.
pub fn is_hinge(word: Str, at: Int) -> Bool { 0 < at < word.size - 1 and is_vowel(word[at]) }

pub fn hinges(word: Str) -> List<Int> {
  claim every at: Int { result.has(at) == is_hinge(word, at) }

  var found = List<Int>()
  for at in 0..word.size {
    invariant every i: Int { found.has(i) == (i < at and is_hinge(word, i)) }

    if is_hinge(word, at) { found.push(at) }
  }

  found
}
