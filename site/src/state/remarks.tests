import ../rules/grid { Square }

test "for every word that lacks the middle hinge, Alf's advice can be followed" {
  for word in words.of_size(5).filter(word => not words.is_hinge(word, 2)) {
    load = Load.of(word, List.filled_by(5, at => Square { x: 1 + at, y: 6 }))
      else panic("any word can lie straight")
    can_add_hinge =
      words.neighbors(word).any(other => words.hinges(other).size > words.hinges(word).size)
    expect (word, coaching(load).contains("adds a hinge")) == (word, can_add_hinge)
    expect (word, coaching(load).contains("Undo")) == (word, not can_add_hinge)
  }
}
