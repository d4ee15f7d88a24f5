import ./fingerprint

test "every built-in word is five to seven capitals, and can be changed into another" {
  for word in dictionary {
    expect shortest <= word.size <= longest
    expect word.bytes.all(letter => letter is 'A'..='Z')
    expect not neighbors(word).is_empty()
  }
}

// Adding, removing or moving a word changes the hallways behind odd jobs' addresses, and can cut a
// saved journey short. See odd_jobs.tests before you change this.
test "the words are those that the game came out with, in the same order" {
  expect (dictionary.size, fingerprint.of(dictionary.keys())) == (4957, "e1e9a9a7d15acb55")
}

test "a word's neighbors are all the built-in words that differ in one letter" {
  word = each("PLANK", "BELTED", "COATING")
  expected = dictionary.keys().filter(other => changed_position(word, other) is not none)
  expect neighbors(word).sorted() == expected.sorted()
}

expect neighbors_at("PLANK", 3) == []
expect neighbors_at("PLANK", 0) == ["BLANK", "CLANK", "FLANK"]

expect changed_position("BELTED", "BOLTED") == 1
expect changed_position("BELTED", "BELTED") is none
expect changed_position("BELTED", "BOOTED") is none
expect changed_position("BELTED", "BELTS") is none

expect is_hinge("ALONE", 2)
expect not is_hinge("ALONE", 0) and not is_hinge("ALONE", 1) and not is_hinge("ALONE", 4)
expect not is_hinge("STYLED", 2)
expect hinges("BOATED") == [1, 2, 4]
