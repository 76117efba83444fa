// The keyboard's shortcuts.
import widgets/shortcuts { Command }
import ./aim
import ./cursor { Heading }
import ./game
import ./hinting
import ./moves { Tool }
import ./opening
import ./press

pub type Action = go(Heading) | mark(Tool) | hint | undo | redo | cancel

pub const commands: List<Command<Action>> = [
  Command { id: :go(:left), label: "Wall to the left", keys: "left" },
  Command { id: :go(:right), label: "Wall to the right", keys: "right" },
  Command { id: :go(:up), label: "Wall above", keys: "up" },
  Command { id: :go(:down), label: "Wall below", keys: "down" },
  Command { id: :mark(:pop), label: "Pop that wall", keys: "p" },
  Command { id: :mark(:keep), label: "Keep that wall", keys: "k" },
  Command { id: :hint, label: "Hint", keys: "h" },
  Command { id: :cancel, label: "Drop a drag, or leave the walls", keys: "escape" },
  Command { id: :undo, label: "Undo", keys: "mod+z" },
  Command { id: :redo, label: "Redo", keys: "mod+shift+z" },
]

pub fn perform(action: Action, is_repeat: Bool) {
  // A key that's held a moment too long mustn't give the whole foam away, or take its own mark
  // back.
  if is_repeat and action is :hint | :mark(_) { return }
  match action {
    :go(heading) => aim.at_wall(cursor.next_wall(opening.level.foam, aim.wall, heading))
    :mark(tool) => press.tap_aimed_wall(tool)
    :hint => hinting.ask()
    :undo => game.undo()
    :redo => game.redo()
    :cancel => {
      press.drop()
      aim.at_wall(none)
    }
  }
}
