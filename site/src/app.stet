import widgets/shortcuts
import widgets/tooltips
import ./sketch
import ./studio
import ./views/workshop { Workshop }

type Shortcut = undo | redo

const drawing_shortcuts = [
  shortcuts.Command { id: Shortcut.undo, label: "Undo", keys: "mod+z" },
  shortcuts.Command { id: Shortcut.redo, label: "Redo", keys: "mod+shift+z" },
]

var listener = shortcuts.Listener()

fn press(key: KeyEvent) {
  if studio.mode != :write { return }
  shortcut = @listener.press(key, drawing_shortcuts) else return
  match shortcut {
    :undo => sketch.undo()
    :redo => sketch.redo()
  }
}

view Page() {
  <div class="dark page" on.keydown={press(event)}>
    <Workshop/>
    <tooltips.Tooltips/>
  </div>
}
