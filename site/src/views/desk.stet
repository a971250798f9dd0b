// The tools under the sky while a greeting is being written.
import icons { Icon }
import ../draft
import ../showing
import ../sketch
import ../tank

pub view Desk() {
  live smoke = draft.value.tank()

  <div class="bar">
    <p class="hint" role="status">
      if not @smoke.has_room() {
        "The smoke tank is empty. {describe_remedy()} to draw more."
      } else if showing.flight is none {
        "The sky is empty. Draw inside the frame, or type a message."
      } else if showing.chosen_in_flight is none {
        "This scene is empty, so it won't be flown. Draw inside the frame, or type a message."
      } else {
        "Draw inside the frame to add to it. Dotted lines are turns with the smoke off."
      }
    </p>
    <label class="tank">"Smoke left" <meter value={@smoke.level(sketch.wet_stroke)}></meter></label>
    <div class="tools">
      <button
        class="ghost icon"
        aria-label="Undo"
        data-tip="Undo"
        disabled={not draft.can_undo}
        on.click={draft.make(:step_revisions(:undo))}
      >
        <Icon name={icons.undo_2}/>
      </button>
      <button
        class="ghost icon"
        aria-label="Redo"
        data-tip="Redo"
        disabled={not draft.can_redo}
        on.click={draft.make(:step_revisions(:redo))}
      >
        <Icon name={icons.redo_2}/>
      </button>
      <button
        class="ghost icon"
        aria-label="Erase the drawing"
        data-tip="Erase the drawing"
        disabled={draft.chosen_scene.drawing.is_empty()}
        on.click={draft.make(:erase)}
      >
        <Icon name={icons.eraser}/>
      </button>
    </div>
  </div>
}

fn describe_remedy() -> Text {
  drawings = draft.value.scenes.map(scene => scene.drawing)
  match tank.way_to_free_smoke(drawings, draft.chosen_place, draft.can_undo_stroke) {
    :undo_stroke => "Undo a stroke"
    :erase(place) => "Erase the drawing in scene {place + 1}"
  }
}
