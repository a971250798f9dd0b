// The edits that the author makes to the scenes, and Undo's rules for them. There are two
// histories. Revisions has the drawings and the order of the scenes, and Typing has the chosen
// scene's words.
import ../drawing { Stroke }
import ../greeting { Message, Scene, Scenes, longest_message, most_scenes }
import ./revisions { Change, Revisions }
import ./typing { Typing }

pub type Step = undo | redo

// An edit is to the chosen scene, unless it names its places or steps through the revisions.
pub type Edit =
  | set_message(Text)
  | add_to_message(Text)
  | step_typing(Step)
  | add_stroke(Stroke)
  | erase
  | add_scene
  | remove_scene
  | move_scene(from: Int, to: Int)
  | step_revisions(Step)

pub fn Edit.is_typing(self) -> Bool {
  self is :set_message(_) | :add_to_message(_) | :step_typing(_)
}

pub type Editor { place: Int, pub readonly revisions: Revisions, typing: Typing }

// It has nothing to undo, and has chosen the scene at this place in the greeting.
pub fn Editor.new(place: Int) -> Editor {
  Editor { place, revisions: Revisions(), typing: Typing() }
}

// Another tab may have left fewer scenes than there were.
pub fn Editor.chosen_place(self, scenes: Scenes) -> Int { min(@place, scenes.size - 1) }

// Typing is forgotten whenever the chosen scene may be a different one, so that Undo can't bring in
// another scene's words.
pub fn Editor.choose(edit self, place: Int, have_scenes_moved: Bool = false) {
  if place != @place or have_scenes_moved { @typing = Typing() }
  @place = place
}

// Returns false if there was nothing to do.
pub fn Editor.make(edit self, edit scenes: Scenes, wanted: Edit) -> Bool {
  place = @chosen_place(scenes)
  match wanted {
    :set_message(typed) => @set_message(edit scenes, typed)
    :add_to_message(symbol) => @set_message(edit scenes, scenes[place].message + symbol)
    :step_typing(step) => return @step_typing(edit scenes[place].message, step)
    :add_stroke(stroke) => @revise(edit scenes, :redraw(place, scenes[place].drawing + [stroke]))
    :erase => @revise(edit scenes, :redraw(place, []))
    :add_scene if scenes.size < most_scenes =>
      @revise(edit scenes, :insert(place + 1, Scene { smoke: scenes[place].smoke }))
    :remove_scene if scenes.size > 1 => @revise(edit scenes, :remove(place))
    :move_scene(from, to) if from != to and max(from, to) < scenes.size =>
      @revise(edit scenes, :move(from, to))
    :add_scene | :remove_scene | :move_scene(_, _) => return false
    :step_revisions(step) => return @step_revisions(edit scenes, step)
  }

  true
}

fn Editor.set_message(edit self, edit scenes: Scenes, typed: Str) {
  place = @chosen_place(scenes)
  message = greeting.shortened(typed, longest_message)
  @typing.record(scenes[place].message, message)
  scenes[place].message = message
}

fn Editor.step_typing(edit self, edit message: Message, step: Step) -> Bool {
  if step == :undo { @typing.undo(edit message) } else { @typing.redo(edit message) }
}

fn Editor.revise(edit self, edit scenes: Scenes, change: Change) {
  place = @revisions.make(edit scenes, change)
  @show(place, @revisions.latest)
}

fn Editor.step_revisions(edit self, edit scenes: Scenes, step: Step) -> Bool {
  if step == :undo {
    undone = @revisions.latest
    @show(@revisions.undo(edit scenes) else return false, undone)
  } else {
    @show(@revisions.redo(edit scenes) else return false, @revisions.latest)
  }

  true
}

// A change shows its scene, whether it's made, undone or redone.
fn Editor.show(edit self, place: Int, change: Change?) {
  @choose(place, have_scenes_moved: change is not some(:redraw(_, _)))
}
