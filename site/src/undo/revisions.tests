import ../colors { Smoke }
import ../drawing { Stroke }

type Act = add | remove | move | draw | erase | write | color | undo | redo

// A plain model, in which each scene has a number that it keeps. Undo brings back the order and the
// drawings, and what's typed is kept apart from them. `changed` is the scene that led to this
// state.
data State {
  order: List<Int> = [0],
  drawings: Map<Int, Drawing> = Map(),
  changed: Int = 0,
  is_from_stroke: Bool = false,
}

data Model { states: List<State> = [State {}], now: Int = 0, typed: List<Scene> = [Scene {}] }

fn Model.scenes(self) -> List<Scene> {
  state = @states[@now]
  state.order.map(id => Scene { ..@typed[id], drawing: state.drawings.get(id) else [] })
}

test "any edits, undone and redone in any order, match a plain model" (acts: [(Act, u8, u8)]) {
  var model = Model {}, revisions = Revisions(), scenes: Scenes = [Scene {}]
  for turn, (act, a, b) in acts[..min(acts.size, 60)] {
    (place, other) = (Int(a) % scenes.size, Int(b) % scenes.size)
    var next = model.states[model.now], change: Change? = none, shown: (Int?, Int)? = none
    id = next.order[place]
    (next.changed, next.is_from_stroke) = (id, act == :draw)
    match act {
      :add => if scenes.size < 4 {
        next.changed = model.typed.size
        next.order.insert(place + 1, model.typed.size)
        model.typed.push(Scene {})
        change = :insert(place + 1, Scene {})
      }
      :remove => if scenes.size > 1 {
        next.order.retain(it => it != id)
        change = :remove(place)
      }
      :move => {
        next.order.retain(it => it != id)
        next.order.insert(other, id)
        change = :move(place, other)
      }
      :draw | :erase => {
        strokes: Drawing = if act == :erase {
          []
        } else {
          scenes[place].drawing + [Stroke { x: turn, y: 0 }]
        }

        next.drawings[id] = strokes
        change = :redraw(place, strokes)
      }
      :write => (scenes[place].message, model.typed[id].message) = ("{turn}", "{turn}")
      :color => (scenes[place].smoke, model.typed[id].smoke) = (Smoke.all[b % 4], Smoke.all[b % 4])
      :undo => if model.now == 0 {
        expect revisions.undo(edit scenes) is none
      } else {
        shown = (revisions.undo(edit scenes), model.states[model.now].changed)
        model.now -= 1
      }
      :redo => if model.now == model.states.size - 1 {
        expect revisions.redo(edit scenes) is none
      } else {
        model.now += 1
        shown = (revisions.redo(edit scenes), model.states[model.now].changed)
      }
    }

    if change is some(made) {
      shown = (revisions.make(edit scenes, made), next.changed)
      model.states = model.states[..model.now + 1] + [next]
      model.now += 1
    }

    expect scenes == model.scenes()
    expect revisions.can_undo() == (model.now > 0)
    expect revisions.can_redo() == (model.now < model.states.size - 1)
    expect revisions.can_undo_stroke() == model.states[model.now].is_from_stroke
    if shown is some((at, changed)) and model.states[model.now].order.has(changed) {
      expect at == model.states[model.now].order.find(changed)
    }
  }
}

test "a scene comes back with the words and color that it left with, each time that it leaves" {
  var revisions = Revisions(), scenes: Scenes = [Scene { message: "A" }]
  expect revisions.make(edit scenes, :insert(1, Scene {})) == 1
  for typed in [Scene { message: "B", smoke: :gold }, Scene { message: "BB", smoke: :rose }] {
    scenes[1] = typed
    expect revisions.undo(edit scenes) == 0 and scenes.size == 1
    scenes[0].message = "A{typed.message}"
    expect revisions.redo(edit scenes) == 1
    expect scenes == [Scene { message: "A{typed.message}" }, typed]
  }
}

test "only the last hundred changes can be undone" {
  var revisions = Revisions(), scenes: Scenes = [Scene {}], undone = 0
  for x in 0..102 {
    _ = revisions.make(edit scenes, :redraw(0, [Stroke { x, y: 0 }]))
  }

  while revisions.undo(edit scenes) is not none { undone += 1 }
  expect undone == 100 and scenes[0].drawing == [Stroke { x: 1, y: 0 }]
  expect not revisions.can_undo_stroke()
}
