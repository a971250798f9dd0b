// The panel where a greeting is typed, and its weather and plane are chosen.
import icons { Icon }
import ../colors { Sky, Smoke }
import ../draft
import ../flight { Flight }
import ../greeting { Breeze, longest_message }
import ../pace { Pace }
import ../player
import ../showing
import ../studio
import ../timeline
import ../undo/keys
import ./share { Share }
import ./storyboard { Storyboard }

const symbols = [("♥", "heart"), ("★", "star"), ("☺", "smile")]

pub view Composer() {
  var is_sharing = false

  <aside class="composer" aria-label="Your greeting">
    <header>
      <h1>"Welcome in Skywriting"</h1>
      <p class="muted">
        "Write to someone who's coming home. A small plane works out how to fly it."
      </p>
    </header>
    <Storyboard/>
    <MessageField/>
    <Colors/>
    <Flying/>
    if showing.flight is some(flight) { <Figures flight={flight}/> }
    <footer>
      <button class="primary" disabled={showing.flight is none} on.click={fly()}>
        <Icon name={icons.plane}/>
        "Fly it"
      </button>
      <button disabled={showing.flight is none} on.click={@is_sharing = true}>
        <Icon name={icons.send}/>
        "Send it"
      </button>
    </footer>
  </aside>
  if @is_sharing { <Share on.close={@is_sharing = false}/> }
}

// On a phone, the sky may have scrolled away by the time that these are pressed.
fn fly() {
  player.fly_draft()
  Window.scroll_into_view("sky")
}

fn begin_drawing() {
  studio.write()
  Window.scroll_into_view("sky")
}

view MessageField() {
  live message = draft.chosen_scene.message
  live lettering = showing.letterings[draft.chosen_place]

  // This counts as `maxlength` does, where most emoji are two. A saved draft can be longer.
  live room = max(longest_message - @message.utf16_size(), 0)

  <div class="message">
    <label>
      "Message"
      <textarea
        id="message"
        rows="2"
        maxlength={longest_message}
        placeholder="Welcome home, Sam"
        value={@message}
        on.keydown={keys.press_in_message(event)}
        on.beforeinput={keys.take_over_history(event)}
        on.input={if keys.step_asked_for(event) is none { draft.make(:set_message(value)) }}
      ></textarea>
    </label>
    <div class="symbols">
      for (symbol, name) in symbols key name {
        <button
          class="ghost small"
          aria-label="Add a {name}"
          disabled={@room == 0}
          on.click={draft.make(:add_to_message(symbol))}
        >
          {symbol}
        </button>
      }
      <button class="ghost small draw" on.click={begin_drawing()}>
        <Icon name={icons.pencil}/>"Draw"
      </button>
      <small class="room muted">"{@room} left"</small>
    </div>
    <div role="status">
      if not @lettering.left_out.is_empty() {
        <p class="warning">
          "The plane can't spell {@lettering.left_out.join(" ")}, so it leaves that out."
        </p>
      }
      if @lettering.is_cramped() {
        <p class="warning">
          "These letters are small enough to blur. Try shorter words or fewer lines."
        </p>
      }
    </div>
  </div>
}

view Colors() {
  <div class="choice" role="group" aria-label="Sky">
    <span aria-hidden="true">"Sky"</span>
    for sky in Sky.all {
      <button
        class="plain swatch"
        style.--top={sky.zenith}
        style.--bottom={sky.horizon}
        aria-label={sky.label}
        data-tip={sky.label}
        aria-pressed={sky == draft.value.sky}
        on.click={draft.set_sky(sky)}
      ></button>
    }
  </div>
  <div class="choice" role="group" aria-label="Smoke">
    <span aria-hidden="true">"Smoke"</span>
    for smoke in Smoke.all {
      <button
        class="plain swatch smoke-{smoke.name}"
        aria-label={smoke.label}
        data-tip={smoke.label}
        aria-pressed={smoke == draft.chosen_scene.smoke}
        on.click={draft.set_smoke(smoke)}
      ></button>
    }
  </div>
}

view Flying() {
  live wind = describe_wind(draft.value.breeze)
  live turn = "{draft.value.limit} m radius"

  <div class="slider">
    <label for="wind">"Wind"</label>
    <span class="muted">{@wind}</span>
    <input
      id="wind"
      type="range"
      min="-5"
      max="5"
      aria-valuetext={@wind}
      value={draft.value.breeze}
      on.input={draft.set_breeze(value)}
    />
  </div>
  <div class="slider">
    <label for="limit">"Tightest turn"</label>
    <span class="muted">{@turn}</span>
    <input
      id="limit"
      type="range"
      min="15"
      max="60"
      aria-valuetext={@turn}
      value={draft.value.limit}
      on.input={draft.set_limit(value)}
    />
  </div>
  <div class="choice" role="group" aria-label="Pace">
    <span aria-hidden="true">"Pace"</span>
    <div class="segmented">
      for pace in Pace.all {
        <button aria-pressed={pace == draft.value.pace} on.click={draft.set_pace(pace)}>
          {pace.label}
        </button>
      }
    </div>
  </div>
}

fn describe_wind(breeze: Breeze) -> Text {
  if breeze == 0 { return "Calm" }
  strength = ["Faint", "Light", "Gentle", "Fresh", "Strong"][breeze.abs() - 1]
  "{strength}, from the {if breeze > 0 { "left" } else { "right" }}"
}

view Figures(flight: Flight) {
  schedule = showing.schedule else return

  <dl class="figures">
    if showing.chosen_in_flight is some(scene) {
      <div><dt>"Passes"</dt><dd>{flight.scenes[scene].burns.size}</dd></div>
      <div><dt>"Lines up at"</dt><dd>{pace.clock(schedule.waited_at_lineup(scene))}</dd></div>
      <div><dt>"Starts upwind"</dt><dd>"{flight.head_start(scene).to_fixed(0)} m"</dd></div>
    }
    <div><dt>"Whole show"</dt><dd>{pace.clock(schedule.waited_at_end())}</dd></div>
  </dl>
}
