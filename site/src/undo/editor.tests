import ../greetings { telling }

// Types in the second of three scenes, does something else, and then asks Message to undo.
fn can_undo_typing_after(something: fn(edit Editor, edit Scenes)) -> Bool {
  var editor = Editor(1), scenes: Scenes = telling(["A", "B", "C"]).scenes
  expect editor.make(edit scenes, :set_message("Bo"))
  something(edit editor, edit scenes)
  editor.make(edit scenes, :step_typing(:undo))
}

test "typing is forgotten when another scene is chosen, even if the first is chosen again" {
  expect can_undo_typing_after((editor, _) => editor.choose(1))
  expect not can_undo_typing_after((editor, _) => for place in [0, 1] { editor.choose(place) })
}

// The move leaves the same place chosen, with another scene in it.
test "typing is forgotten when a scene is added, removed or moved, and not when one is drawn in" {
  (wanted, is_kept) = each(
    (Edit.add_stroke(Stroke { x: 5, y: 5 }), true),
    (Edit.erase, true),
    (Edit.add_scene, false),
    (Edit.remove_scene, false),
    (Edit.move_scene(0, 1), false),
  )
  edits: List<Edit> = [wanted, :step_revisions(:undo), :step_revisions(:redo)]
  count = each(1..=3)
  expect is_kept == can_undo_typing_after((editor, scenes) => {
    for next in edits[..count] { expect editor.make(edit scenes, next) }
  })
}

test "an edit that can't be made changes nothing, and leaves nothing to undo" {
  (count, wanted) = each(
    (4, Edit.add_scene),
    (1, Edit.remove_scene),
    (2, Edit.move_scene(1, 1)),
    (2, Edit.move_scene(0, 2)),
    (1, Edit.step_revisions(:undo)),
    (1, Edit.step_typing(:redo)),
  )
  before = telling(["A", "B", "C", "D"][..count]).scenes
  var editor = Editor(0), scenes: Scenes = copy before
  expect not editor.make(edit scenes, wanted)
  expect scenes == before and not editor.revisions.can_undo()
}
