// The spelling changes on offer, sorted by what they'd do to the hinges.
import ./load { Load }
import ./words

pub table Effect | title: Str {
  adds_hinge     | "Add a hinge"
  removes_hinge  | "Remove a hinge"
  keeps_hinges   | "Keep the same hinges"
}

// `at` is the letter that changes. A locked change would put a consonant in a bend.
pub data Option { key word: Text, at: Int, effect: Effect, is_locked: Bool }

pub fn for_load(load: Load) -> List<Option> {
  var all = List<Option>()
  for at in 0..load.word.size {
    for word in words.neighbors_at(load.word, at) {
      effect = effect_of(words.is_hinge(load.word, at), words.is_hinge(word, at))
      all.push(Option { word, at, effect, is_locked: load.spelling_refusal(word) is not none })
    }
  }

  all
}

table effect_of(was_hinge: Bool, is_hinge: Bool) -> Effect {
  false | true  => :adds_hinge
  true  | false => :removes_hinge
  _     | _     => :keeps_hinges
}
