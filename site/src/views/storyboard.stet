// The greeting's scenes, to choose from, add to, remove and put in order.
import icons { Icon }
import unicode
import extra/sortable { Move, Sortable }
import ../draft
import ../greeting { Scene, most_scenes }

data Row { id: Int, place: Int, scene: Scene }

fn Row.summary(self) -> Text {
  words = unicode.trim(@scene.message)
  if not words.is_empty() { return words }
  if @scene.drawing.is_empty() { "Empty" } else { "A drawing" }
}

fn Row.name(self) -> Text { "Scene {@place + 1}: {@summary()}" }

pub view Storyboard() {
  // A row takes its id along when it's moved, so that it keeps the focus.
  var ids = List.filled_by(most_scenes, i => i)

  live scenes = draft.value.scenes
  live rows = List.filled_by(@scenes.size, i => Row { id: @ids[i], place: i, scene: @scenes[i] })

  fn move(made: Move<Int>) {
    // `made.apply` would put the last row's id after the spare ones.
    id = @ids.remove(made.from.index)
    @ids.insert(made.to.index, id)
    draft.make(:move_scene(made.from.index, made.to.index))
  }

  // A button that has just been disabled can't keep the focus.
  fn add() {
    draft.make(:add_scene)
    if @scenes.size == most_scenes { Window.focus("chosen-scene") }
  }

  fn remove() {
    draft.make(:remove_scene)
    if @scenes.size == 1 { Window.focus("chosen-scene") }
  }

  <div class="storyboard">
    <span aria-hidden="true">"Scenes"</span>
    <button
      class="ghost small"
      aria-label="Add a scene"
      disabled={@scenes.size == most_scenes}
      on.click={add()}
    >
      <Icon name={icons.plus}/>"Add"
    </button>
    <button
      class="ghost small"
      aria-label="Remove scene {draft.chosen_place + 1}"
      disabled={@scenes.size == 1}
      on.click={remove()}
    >
      <Icon name={icons.trash_2}/>"Remove"
    </button>
    <Sortable
      items={@rows}
      id={row => row.id}
      name={row => row.summary()}
      label="Scenes"
      flow={:across}
      on.move={move(value)}
    >
      view row(row) {
        <button
          id={if row.place == draft.chosen_place { "chosen-scene" } else { none }}
          class="plain scene"
          aria-label={row.name()}
          aria-pressed={row.place == draft.chosen_place}
          on.click={draft.choose(row.place)}
        >
          <b class="swatch smoke-{row.scene.smoke.name}">{row.place + 1}</b>
          <span>{row.summary()}</span>
        </button>
      }
    </Sortable>
  </div>
}
