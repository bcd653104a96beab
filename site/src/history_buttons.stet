// Undo and Redo, by button and by key.
import icons { Icon }
import widgets/shortcuts { Command }
import ./desk

type Move = undo | redo

const commands = [
  Command { id: Move.undo, label: "Undo", keys: "mod+z" },
  Command { id: Move.redo, label: "Redo", keys: "mod+shift+z" },
  Command { id: Move.redo, label: "Redo", keys: "mod+y" },
]

var listener = shortcuts.Listener()

pub fn press(key: KeyEvent) {
  match @listener.press(key, commands) else return {
    :undo => desk.undo()
    :redo => desk.redo()
  }
}

pub view HistoryButtons() {
  <button
    class="ghost icon"
    aria-label="Undo"
    data-tip="Undo"
    disabled={not desk.can_undo}
    on.click={desk.undo()}
  >
    <Icon name={icons.undo_2}/>
  </button>
  <button
    class="ghost icon"
    aria-label="Redo"
    data-tip="Redo"
    disabled={not desk.can_redo}
    on.click={desk.redo()}
  >
    <Icon name={icons.redo_2}/>
  </button>
}
