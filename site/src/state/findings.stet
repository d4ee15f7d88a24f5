// What the marks say about the spelling.
import ../rules/nearest { Finding }
import ./game
import ./measuring

// The search waits for one of these to change, so a slide doesn't run it again.
live word: Text = game.trip?.load().word else ""
live bends: List<Int> = game.trip?.load().bends() else []

// This is none unless there are marks.
pub live finding: Finding? = if measuring.marks.is_empty() {
  none
} else {
  Finding.of(@word, @bends, measuring.marks)
}
