// Plays moves out on the screen. The game never waits for this, so it may be a few moves behind.
import ../picture/motion { Sprite }
import ../rules/journey { Step }
import ../rules/load { Move }

data Glide { before: Sprite, move: Move, is_backward: Bool }

var waiting = List<Glide>()
var progress = 0.0

pub live is_still = @waiting.is_empty()

// This is none once the picture has caught up.
pub live sprite: Sprite? = @waiting.first().map(
  glide => motion.partway(
    glide.before,
    glide.move,
    if glide.is_backward { 1.0 - @progress } else { @progress },
  )
)

pub fn play(step: Step, is_backward: Bool = false) {
  play_from(motion.at_rest(step.before), step.move, is_backward: is_backward)
}

pub fn play_from(before: Sprite, move: Move, is_backward: Bool = false) {
  if Window.matches_media("(prefers-reduced-motion: reduce)") { return }
  @waiting.push(Glide { before, move, is_backward })
}

pub fn clear() {
  @waiting.clear()
  @progress = 0.0
}

table milliseconds_for(move: Move) -> F64 {
  :carry(:slide(_)) => 110.0
  :carry(:swing(_)) => 300.0
  :respell(_)       => 20.0
}

task animate {
  run while not @is_still

  var last_frame = await Window.next_frame()
  loop {
    now = await Window.next_frame()
    glide = @waiting.first() else return

    // The more moves are waiting, the faster they go.
    @progress += (now - last_frame) * F64(@waiting.size) / milliseconds_for(glide.move)
    last_frame = now
    if @progress >= 1.0 {
      @progress = 0.0
      _ = @waiting.remove(0)
    }
  }
}
