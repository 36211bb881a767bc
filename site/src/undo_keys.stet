// The keys for Undo and Redo.
import widgets/shortcuts { Command }
import ./workshop

type Shortcut = undo | redo

const commands = [
  Command { id: Shortcut.undo, label: "Undo", keys: "mod+z" },
  Command { id: Shortcut.redo, label: "Redo", keys: "mod+shift+z" },
]

var listener = shortcuts.Listener()

// The listener ignores a key that's pressed in a text field, where the browser undoes the typing.
pub fn press(event: KeyEvent) {
  pressed = @listener.press(event, commands) else return
  match pressed {
    :undo => workshop.go_back()
    :redo => workshop.go_forward()
  }
}

// A field with nothing typed in it has no typing to undo, so its keys count as pressed outside it.
pub fn press_with_nothing_typed(event: KeyEvent) {
  press(KeyEvent { ..event, in_text_field: false })
}
