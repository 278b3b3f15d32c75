// The commands that act on the whole sheet, with their buttons and keys.
import icons { Icon }
import widgets/shortcuts { Command, Listener }
import ./planner
import ./sheet { Sheet }

type Shortcut = undo | redo

const shortcut_keys: List<Command<Shortcut>> = [
  Command { id: :undo, label: "Undo", keys: "mod+z" },
  Command { id: :redo, label: "Redo", keys: "mod+shift+z" },
  Command { id: :redo, label: "Redo", keys: "mod+y" },
]

var listener = Listener()

pub fn press(key: KeyEvent) {
  shortcut = @listener.press(key, shortcut_keys) else return
  match shortcut {
    :undo => planner.undo()
    :redo => planner.redo()
  }
}

pub view CommandButtons() {
  <IconButton label="Undo" aria-disabled={not planner.can_undo} on.click={planner.undo()}>
    <Icon name={icons.undo_2}/>
  </IconButton>
  <IconButton label="Redo" aria-disabled={not planner.can_redo} on.click={planner.redo()}>
    <Icon name={icons.redo_2}/>
  </IconButton>
  <IconButton
    label="Start over"
    aria-disabled={planner.current == Sheet.original()}
    on.click={planner.start_over()}
  >
    <Icon name={icons.eraser}/>
  </IconButton>
  <IconButton label="Print the sheet" on.click={Window.print()}>
    <Icon name={icons.printer}/>
  </IconButton>
}

pub view IconButton(label: Str, children: view(), ...button) {
  <button class="ghost icon small" aria-label={label} data-tip={label} ...>children()</button>
}
