// Plays a delivered journey again.
import ../rules/journey { Journey }
import ../rules/load { Move }
import ./game

// A long journey is hurried, so that its replay takes no more than this.
const longest_replay = 20_000.0

// How many moves have been shown, with a fraction for the one that's under way.
pub var playhead = 0.0
pub var is_playing = false

pub live moves_shown = @playhead.floor().to_int_clamped(0, game.trip?.moves.size else 0)

// A letter flips halfway through its change, so that's when the list moves on too.
pub live moves_half_shown = @playhead.round().to_int_clamped(0, game.trip?.moves.size else 0)

pub fn begin() {
  @playhead = 0.0
  @is_playing = not Window.matches_media("(prefers-reduced-motion: reduce)")
}

pub fn toggle() {
  if @moves_shown == game.trip?.moves.size { @playhead = 0.0 }
  @is_playing = not @is_playing
}

pub fn go_to(moves_made: Int) {
  @playhead = F64(moves_made)
  @is_playing = false
}

table milliseconds_for(move: Move) -> F64 {
  :carry(:slide(_)) => 190.0
  :carry(:swing(_)) => 560.0
  :respell(_)       => 800.0
}

// The view that shows the replay runs this for as long as it's playing.
pub fn play(trip: Journey) {
  haste = max(1.0, trip.moves.sum(milliseconds_for) / longest_replay)
  var last_frame = await Window.next_frame()
  while trip.moves.get(@moves_shown) is some(move) {
    now = await Window.next_frame()

    // A hidden tab gets no frames, so a long gap counts as a short one.
    elapsed = min(now - last_frame, 50.0)
    @playhead = min(@playhead + elapsed * haste / milliseconds_for(move), F64(trip.moves.size))
    last_frame = now
  }

  @is_playing = false
}
