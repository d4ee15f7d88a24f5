// What the marks say about the spelling.
import ../rules/lexicon { Lexicon }
import ../rules/nearest { Finding }
import ../rules/way { Way }
import ./game
import ./measuring

var latest_way: Way? = none

// The index is made when it's first needed, and kept until the size changes.
live size = @word.size
live index = Lexicon(@size)

// The search waits for one of these to change, so a slide doesn't run it again.
live word: Text = game.trip?.load().word else ""
live bends: List<Int> = game.trip?.load().bends() else []

// This is none unless there are marks.
pub live finding: Finding? = if measuring.marks.is_empty() {
  none
} else {
  Finding.of(@index, @word, @bends, measuring.marks)
}

pub live can_show_way = (@finding?.as_it_lies?.changes() else 0) > 0

// The ladder is a hint, so it goes when Start over forgets those, in this tab or another.
pub live shown_way: Way? = if game.had_hint {
  @latest_way?.followed_to(@word, @bends, measuring.marks)
} else {
  none
}

// A ladder that has gone doesn't come back with Undo.
task keep_up {
  restart on @shown_way

  @latest_way = @shown_way
}

pub fn show_way() {
  found = copy @finding?.as_it_lies else return
  if game.note_hint() {
    @latest_way = Way { words: found.way, bends: @bends, marks: measuring.marks }
  }
}
