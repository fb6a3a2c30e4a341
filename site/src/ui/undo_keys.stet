// The keys for Undo and Redo, which the page and Export share, since a key never leaves a dialog.
import widgets/shortcuts { Command }
import ./editor

pub type Action = undo | redo

const commands: List<Command<Action>> = [
  Command { id: Action.undo, label: "Undo", keys: "mod+z" },
  Command { id: Action.redo, label: "Redo", keys: "mod+shift+z" },
]

var listener = shortcuts.Listener()

// This takes the keys even in a field, where the browser's own undo would erase a finished entry.
pub fn action_for(event: KeyEvent) -> Action? {
  @listener.press(KeyEvent { ..event, in_text_field: false }, commands)
}

pub fn run(action: Action) {
  match action {
    :undo => editor.step_back()
    :redo => editor.step_forward()
  }
}
