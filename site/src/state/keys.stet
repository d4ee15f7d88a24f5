// The keyboard. One list of commands serves both the keys and the help sheet.
import widgets/shortcuts { Command }
import ../rules/grid { Direction, Turn }
import ../rules/pose { End }
import ./game
import ./hands
import ./measuring

pub type Action = slide(Direction) | swing(End, Turn) | undo | measure | mark | put_away

pub const commands: List<Command<Action>> = [
  Command { id: :slide(:left), label: "Slide left", keys: "left" },
  Command { id: :slide(:right), label: "Slide right", keys: "right" },
  Command { id: :slide(:up), label: "Slide up", keys: "up" },
  Command { id: :slide(:down), label: "Slide down", keys: "down" },
  Command {
    id: :swing(:first, :counterclockwise),
    label: "Swing Alf's end counterclockwise",
    keys: "[",
  },
  Command { id: :swing(:first, :clockwise), label: "Swing Alf's end clockwise", keys: "]" },
  Command {
    id: :swing(:last, :counterclockwise),
    label: "Swing Zoe's end counterclockwise",
    keys: ",",
  },
  Command { id: :swing(:last, :clockwise), label: "Swing Zoe's end clockwise", keys: "." },
  Command { id: :undo, label: "Undo", keys: "mod+z" },
  Command { id: :measure, label: "Measure up", keys: "=" },
  Command { id: :mark, label: "Mark or unmark the yardstick's picked square", keys: "/" },
  Command { id: :put_away, label: "Put the yardstick away", keys: "escape" },
]

var listener = shortcuts.Listener()

pub fn press(event: KeyEvent) {
  // After the delivery, the arrow keys belong to the replay's slider.
  if not game.is_under_way { return }
  match @listener.press(event, commands) else return type_character(event) {
    :slide(direction) => hands.carry(:slide(direction))
    :swing(end, turn) => hands.swing_at_picked(end, turn)
    :undo => hands.undo()
    :measure => if not event.repeat { measuring.take_out_or_put_away() }
    :mark => if not event.repeat { hands.mark_picked() }
    :put_away => measuring.put_away()
  }
}

// A digit picks a letter of the word, and a letter replaces the one that's picked.
fn type_character(event: KeyEvent) {
  if event.ctrl or event.meta or event.alt or event.repeat { return }
  [character] = event.key.upper_ascii().bytes else return
  match character {
    '1'..='9' => hands.pick(Int(character - '1'))
    'A'..='Z' => hands.type_letter(character)
    else => return
  }

  event.prevent_default()
}
