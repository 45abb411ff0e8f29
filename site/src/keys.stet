// The keys that play the game, which the help also lists.
import browser
import widgets/shortcuts { Command }
import ./game { play }
import ./rules/grid { Shift }

type Shortcut = step(Shift) | toggle_pen | undo | rub_out_strays | start_over | hint

// Space isn't among these, since they work even while a button has the focus.
pub const commands: List<Command<Shortcut>> = [
  Command { id: :step(Shift(0, -1)), label: "Up", keys: "up" },
  Command { id: :step(Shift(0, 1)), label: "Down", keys: "down" },
  Command { id: :step(Shift(-1, 0)), label: "Left", keys: "left" },
  Command { id: :step(Shift(1, 0)), label: "Right", keys: "right" },
  Command { id: :step(Shift(-1, -1)), label: "Up and left", keys: "q" },
  Command { id: :step(Shift(1, -1)), label: "Up and right", keys: "e" },
  Command { id: :step(Shift(-1, 1)), label: "Down and left", keys: "z" },
  Command { id: :step(Shift(1, 1)), label: "Down and right", keys: "c" },
  Command { id: :undo, label: "Undo", keys: "mod+z" },
  Command { id: :rub_out_strays, label: "Rub out strays", keys: "o" },
  Command { id: :start_over, label: "Start over", keys: "r" },
  Command { id: :hint, label: "Hint", keys: "h" },
]

// It listens to the whole document, since the focus may be in the header, or nowhere.
pub view Keys(game: play) {
  var listener = shortcuts.Listener()

  task listen { document.on_keydown(event => hear(event)) }

  fn hear(event: KeyboardEvent) {
    if page_has("dialog[open]") { return }
    key = KeyEvent {
      key: event.key,
      code: event.code,
      shift: event.shift_key,
      ctrl: event.ctrl_key,
      alt: event.alt_key,
      meta: event.meta_key,
      repeat: event.repeat,
    }

    if key.key == " " and not page_has("button:focus") {
      event.prevent_default()
      if not key.repeat { run(:toggle_pen, game) }
    } else if @listener.press(key, commands) is some(shortcut) {
      event.prevent_default()
      run(shortcut, game)
    }
  }
}

// A key gives the board the focus, unless it had nothing to rub out, or the figure is now solved.
fn run(shortcut: Shortcut, game: play) {
  match shortcut {
    :step(shift) => game.step(shift)
    :toggle_pen => game.toggle_pen()
    :undo => game.take_back()
    :rub_out_strays => if not game.rub_out_strays() { return }
    :start_over => game.start_over()
    :hint => game.hint()
  }

  if not game.is_solved { focus_board() }
}

// A button that has the focus keeps Space for itself.
pub fn focus_board() { Window.focus("board") }

fn page_has(selector: Str) -> Bool { not Window.find(selector, "id").is_empty() }
