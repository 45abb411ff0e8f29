// The keys that play the game, which the help also lists.
import widgets/shortcuts { Command }
import ./game { play }
import ./rules/grid { Shift }

pub type Move = step(Shift) | undo | start_over | hint

pub const commands: List<Command<Move>> = [
  Command { id: :step(Shift(0, -1)), label: "Up", keys: "up" },
  Command { id: :step(Shift(0, 1)), label: "Down", keys: "down" },
  Command { id: :step(Shift(-1, 0)), label: "Left", keys: "left" },
  Command { id: :step(Shift(1, 0)), label: "Right", keys: "right" },
  Command { id: :step(Shift(-1, -1)), label: "Up and left", keys: "q" },
  Command { id: :step(Shift(1, -1)), label: "Up and right", keys: "e" },
  Command { id: :step(Shift(-1, 1)), label: "Down and left", keys: "z" },
  Command { id: :step(Shift(1, 1)), label: "Down and right", keys: "c" },
  Command { id: :undo, label: "Undo", keys: "mod+z" },
  Command { id: :start_over, label: "Start over", keys: "r" },
  Command { id: :hint, label: "Hint", keys: "h" },
]

pub fn run(move: Move, game: play) {
  match move {
    :step(shift) => game.step(shift)
    :undo => game.take_back()
    :start_over => game.start_over()
    :hint => game.hint()
  }

  // Space reaches the pen only while the board has the focus.
  if not game.is_solved { Window.focus("board") }
}
