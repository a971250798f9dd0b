// The changes to a greeting's scenes that Undo covers. Typing and colors aren't among them, so Undo
// can't just bring back an earlier copy. It takes from that copy only what the change took away.
import extra/undo
import ../greeting { Drawing, Scene, Scenes }

// Each says which place in the greeting it's about.
pub type Change = redraw(Int, Drawing) | insert(Int, Scene) | remove(Int) | move(Int, Int)

// Returns the place of the scene to show.
fn Change.apply(self, edit scenes: Scenes) -> Int {
  claim 0 <= result < scenes.size

  // No change loses or alters anyone's words or color, apart from a scene that it removes.
  spec before = old scenes.map(typed_in)
  claim match self {
    :redraw(_, _) => scenes.map(typed_in) == before
    :insert(place, scene) =>
      scenes.map(typed_in) == before[..place] + [typed_in(scene)] + before[place..]
    :remove(place) => scenes.map(typed_in) == before[..place] + before[place + 1..]
    :move(from, to) => {
      rest = before[..from] + before[from + 1..]
      scenes.map(typed_in) == rest[..to] + [before[from]] + rest[to..]
    }
  }

  match self {
    :redraw(place, drawing) => {
      scenes[place].drawing = drawing
      place
    }
    :insert(place, scene) => {
      scenes.insert(place, scene)
      place
    }
    :remove(place) => {
      _ = scenes.remove(place)
      max(place - 1, 0)
    }
    :move(from, to) => {
      rest = scenes[..from] + scenes[from + 1..]
      scenes = rest[..to] + [copy scenes[from]] + rest[to..]
      to
    }
  }
}

spec fn typed_in(scene: Scene) -> Scene { Scene { ..scene, drawing: [] } }

// `before` has the scenes as they were when the change was last made.
fn Change.undone(self, before: [Scene]) -> Change {
  match self {
    :redraw(place, _) => :redraw(place, before[place].drawing)
    :insert(place, _) => :remove(place)
    :remove(place) => :insert(place, before[place])
    :move(from, to) => :move(to, from)
  }
}

// `after` has the scenes as they were when the change was undone.
fn Change.redone(self, after: [Scene]) -> Change {
  if self is :insert(place, _) { :insert(place, after[place]) } else { self }
}

// The scenes as they were left, and the change that had led to them.
data Version { scenes: Scenes, change: Change? }

// Its methods return the place of the scene to show, or none if there was nothing to do.
pub type Revisions {
  versions: undo.History<Version> = undo.History<Version>.new(100),
  // The change that led to the scenes as they are now.
  pub readonly latest: Change? = none,
}

pub fn Revisions.new() -> Revisions { Revisions {} }
pub fn Revisions.can_undo(self) -> Bool { @versions.can_undo() }
pub fn Revisions.can_redo(self) -> Bool { @versions.can_redo() }

// A new drawing either has one more stroke, or has been erased.
pub fn Revisions.can_undo_stroke(self) -> Bool {
  @can_undo() and @latest is some(:redraw(_, drawing)) and not drawing.is_empty()
}

pub fn Revisions.make(edit self, edit scenes: Scenes, change: Change) -> Int {
  @versions.record(Version { scenes, change: @latest })
  @latest = change
  change.apply(edit scenes)
}

pub fn Revisions.undo(edit self, edit scenes: Scenes) -> Int? {
  change = try @latest
  var version = Version { scenes, change }
  if not @versions.undo(edit version) { return none }
  @latest = version.change
  change.undone(version.scenes).apply(edit scenes)
}

pub fn Revisions.redo(edit self, edit scenes: Scenes) -> Int? {
  var version = Version { scenes, change: @latest }
  if not @versions.redo(edit version) { return none }
  @latest = version.change
  (try version.change).redone(version.scenes).apply(edit scenes)
}
