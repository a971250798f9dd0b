// Which history a request for Undo or Redo goes to. In Message it's the typing, and anywhere else
// on the author's screen it's the revisions.
import browser
import widgets/shortcuts
import ../draft
import ../studio
import ./editor { Step }
import ./typing

const outside_message = [
  shortcuts.Command { id: Step.undo, label: "Undo", keys: "mod+z" },
  shortcuts.Command { id: Step.redo, label: "Redo", keys: "mod+shift+z" },
]

// It leaves these keys to a text field that has the focus.
var listener = shortcuts.Listener()

pub fn press_on_page(key: KeyEvent) {
  if studio.is_at_link { return }
  draft.make(:step_revisions(@listener.press(key, outside_message) else return))
}

pub fn press_in_message(key: KeyEvent) {
  match shortcuts.keys_of(key) else "" {
    "mod+z" => step_typing(:undo)
    "mod+shift+z" | "mod+y" => step_typing(:redo)
    else => return
  }

  key.prevent_default()
}

// The browser's own Undo and Redo never change Message. They can come from its menus, or from a key
// that's pressed anywhere else, even in a dialog.
pub fn take_over_history(change: TextEvent) {
  step = step_asked_for(change) else return
  change.prevent_default()
  if document.active_element?.id == "message" { step_typing(step) }
}

pub fn step_asked_for(change: TextEvent) -> Step? {
  match change.input_type {
    "historyUndo" => :undo
    "historyRedo" => :redo
    else => none
  }
}

fn step_typing(step: Step) {
  before = draft.chosen_scene.message
  draft.make(:step_typing(step))
  after = draft.chosen_scene.message
  if after != before {
    Window.place_caret("message", typing.up_to_caret(before, after))
  }
}
