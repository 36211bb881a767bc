// The keys for Undo and Redo.
import widgets/shortcuts { Command }
import ./workshop

type Shortcut = undo | redo

const commands = [
  Command { id: Shortcut.undo, label: "Undo", keys: "mod+z" },
  Command { id: Shortcut.redo, label: "Redo", keys: "mod+shift+z" },
]

var listener = shortcuts.Listener()

// In a text field, the keys are left to the browser.
pub fn press(event: KeyEvent) {
  pressed = @listener.press(event, commands) else return
  match pressed {
    :undo => workshop.go_back()
    :redo => workshop.go_forward()
  }
}
