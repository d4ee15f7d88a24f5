// The keyboard. One list of commands serves both the keys and the help sheet.
import widgets/shortcuts { Command }
import ../rules/grid { Direction }
import ./game

pub type Action = slide(Direction) | undo

pub const commands: List<Command<Action>> = [
  Command { id: :slide(:left), label: "Slide left", keys: "left" },
  Command { id: :slide(:right), label: "Slide right", keys: "right" },
  Command { id: :slide(:up), label: "Slide up", keys: "up" },
  Command { id: :slide(:down), label: "Slide down", keys: "down" },
  Command { id: :undo, label: "Undo", keys: "mod+z" },
]

var listener = shortcuts.Listener()

pub fn press(event: KeyEvent) {
  match @listener.press(event, commands) else return {
    :slide(direction) => game.attempt(:carry(:slide(direction)))
    :undo => game.undo()
  }
}
