// The tools under the sky while a greeting is being written.
import icons { Icon }
import ../draft
import ../drawing { tank_size }
import ../showing
import ../sketch

pub view Desk() {
  live share_left = F64(draft.smoke_left - (sketch.wet_stroke?.cost() else 0)) / F64(tank_size)

  <div class="bar">
    <p class="hint" role="status">
      if not draft.has_room {
        "The smoke tank is empty. {way_to_free_smoke()} to draw more."
      } else if showing.flight is none {
        "The sky is empty. Draw inside the frame, or type a message."
      } else if showing.chosen_in_flight is none {
        "This scene is empty, so it won't be flown. Draw inside the frame, or type a message."
      } else {
        "Draw inside the frame to add to it. Dotted lines are turns with the smoke off."
      }
    </p>
    <label class="tank">"Smoke left" <meter value={@share_left}></meter></label>
    <div class="tools">
      <button
        class="ghost icon"
        aria-label="Undo"
        data-tip="Undo"
        disabled={not draft.can_undo}
        on.click={draft.make(:step_revisions(:undo))}
      >
        <Icon name={icons.undo_2}/>
      </button>
      <button
        class="ghost icon"
        aria-label="Redo"
        data-tip="Redo"
        disabled={not draft.can_redo}
        on.click={draft.make(:step_revisions(:redo))}
      >
        <Icon name={icons.redo_2}/>
      </button>
      <button
        class="ghost icon"
        aria-label="Erase the drawing"
        data-tip="Erase the drawing"
        disabled={draft.chosen_scene.drawing.is_empty()}
        on.click={draft.make(:erase)}
      >
        <Icon name={icons.eraser}/>
      </button>
    </div>
  </div>
}

fn way_to_free_smoke() -> Text {
  if draft.can_undo_stroke { return "Undo a stroke" }
  first_drawn = draft.value.scenes.find_where(scene => not scene.drawing.is_empty())
    else panic("the smoke has gone somewhere")
  place = if draft.chosen_scene.drawing.is_empty() { first_drawn } else { draft.chosen_place }
  "Erase the drawing in scene {place + 1}"
}
