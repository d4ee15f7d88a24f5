// The ladder that Show the way lists, and how long it stays up.

// `reached` is the word that the player has got to. The ladder is only good for these bends and
// marks.
pub data Way { words: List<Text>, reached: Int = 0, bends: List<Int>, marks: List<Int> }

// Returns none unless the word has stayed on its rung or gone up one, with the same bends and
// marks.
pub fn Way.followed_to(self, word: Str, bends: [Int], marks: [Int]) -> Way? {
  if bends != @bends or marks != @marks { return none }
  if @words.get(@reached) == word { return copy self }
  if @words.get(@reached + 1) == word { Way { ..self, reached: @reached + 1 } } else { none }
}
