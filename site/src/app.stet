import site
import unicode
import widgets/shortcuts
import widgets/toasts
import widgets/tooltips
import ./device { BrowserDevice, Device }
import ./editing
import ./showing
import ./views/homecoming { Homecoming, LostLink }
import ./views/workshop { Workshop }

// The page has no other addresses, so it can be served from any folder.
const config = site.Config { base: "./" }

with Device = BrowserDevice {}

// A greeting and a draft stay in the browser.
claim never uses network

type Shortcut = undo | redo

const drawing_shortcuts = [
  shortcuts.Command { id: Shortcut.undo, label: "Undo", keys: "mod+z" },
  shortcuts.Command { id: Shortcut.redo, label: "Redo", keys: "mod+shift+z" },
]

var listener = shortcuts.Listener()

fn press(key: KeyEvent) {
  if not showing.code.is_empty() { return }
  shortcut = @listener.press(key, drawing_shortcuts) else return
  match shortcut {
    :undo => editing.undo()
    :redo => editing.redo()
  }
}

view Page() {
  <div class="dark page" on.keydown={press(event)}>
    if showing.code.is_empty() {
      <Workshop/>
    } else if showing.received is some(greeting) and showing.flight is some(flight) {
      <Homecoming key={showing.code} flight={flight} sender={unicode.trim(greeting.sender)}/>
    } else {
      <LostLink/>
    }
    <toasts.ToastList/>
    <tooltips.Tooltips/>
  </div>
}
