// The keys for Undo and Redo, which the page and Export share, since a key never leaves a dialog.
import browser
import widgets/shortcuts { Command }
import ./editor

pub type Action = undo | redo

const commands: List<Command<Action>> = [
  Command { id: Action.undo, label: "Undo", keys: "mod+z" },
  Command { id: Action.redo, label: "Redo", keys: "mod+shift+z" },
]

var listener = shortcuts.Listener()

pub fn action_for(event: KeyEvent) -> Action? { @listener.press(event, commands) }

// This takes the keys even in a field, where the browser's own undo would erase a finished entry.
pub fn take_action(event: KeyboardEvent) -> Action? {
  // A key comes twice if the button that had the focus has been disabled.
  if event.default_prevented or event.is_composing { return none }
  action = try action_for(KeyEvent {
    key: event.key,
    code: event.code,
    ctrl: event.ctrl_key,
    meta: event.meta_key,
    shift: event.shift_key,
    alt: event.alt_key,
  })

  event.prevent_default()
  event.stop_propagation()
  action
}

pub fn run(action: Action) {
  match action {
    :undo => editor.step_back()
    :redo => editor.step_forward()
  }
}
