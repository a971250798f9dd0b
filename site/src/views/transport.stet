// The controls under the sky while a flight is being watched.
import icons { Icon }
import ../flight { Flight }
import ../player
import ../showing
import ../timeline
import ./stage
import ../pace

pub view Transport(flight: Flight) {
  live action_name = if player.is_playing {
    "Pause"
  } else if player.is_over {
    "Watch again"
  } else {
    "Play"
  }

  live icon = if player.is_playing {
    icons.pause
  } else if player.is_over {
    icons.rotate_ccw
  } else {
    icons.play
  }

  live current = timeline.current(flight, player.seconds_flown)
  live lineups = timeline.lineups_by(flight, player.seconds_flown)

  schedule = showing.schedule else return

  <div class="bar">
    <button id="play" class="icon round" aria-label={@action_name} on.click={player.toggle()}>
      <Icon name={@icon}/>
    </button>
    <div class="progress">
      <p class="caption">
        if flight.scenes.size > 1 { <span>{title(flight, @current)}</span> }
        {describe(flight, player.seconds_flown)}
      </p>
      <p class="clock number muted">
        "{pace.clock(player.seconds_waited)} / {pace.clock(player.waited_at_end)}"
      </p>
      <div class="marks" aria-hidden="true">
        for scene in 0..flight.scenes.size {
          share = schedule.waited_at_lineup(scene) / player.waited_at_end.ceil()
          <span style.left="{share * 100.0}%"></span>
        }
      </div>
      <input
        type="range"
        aria-label="Time"
        aria-valuetext={pace.clock(player.seconds_waited)}
        min="0"
        max={player.waited_at_end.ceil()}
        step="0.1"
        value={player.seconds_waited}
        on.input={player.pause_at(schedule.snapped(value))}
      />
    </div>
    // A scene doesn't stay for long, so a screen reader says its words without being asked.
    <p class="sr-only lined-up" role="status">
      if @lineups > 0 {
        if flight.scenes.size > 1 { {title(flight, @lineups - 1)} }
        {showing.contents(@lineups - 1)}
      }
    </p>
    <div class="tools">
      <button
        class="ghost speed"
        aria-label="Speed {player.speed.label}"
        data-tip="Speed"
        on.click={player.next_speed()}
      >
        {player.speed.label}
      </button>
      <button
        class="ghost icon"
        aria-label="Skip to the message"
        data-tip="Skip to the message"
        on.click={player.pause_at(schedule.waited_at_next_lineup(player.seconds_waited))}
      >
        <Icon name={icons.skip_forward}/>
      </button>
      <button
        class="ghost icon"
        aria-label="Show the route"
        data-tip="Show the route"
        aria-pressed={player.shows_route}
        on.click={player.toggle_route()}
      >
        <Icon name={icons.route}/>
      </button>
      <button
        class="ghost icon"
        aria-label="Save a picture"
        data-tip="Save a picture"
        on.click={stage.save_picture()}
      >
        <Icon name={icons.camera}/>
      </button>
    </div>
  </div>
}

fn title(flight: Flight, scene: Int) -> Text { "Scene {scene + 1} of {flight.scenes.size} · " }

fn describe(flight: Flight, seconds_flown: F64) -> Text {
  passes = flight.scenes[timeline.current(flight, seconds_flown)].burns.size
  match timeline.phase(flight, seconds_flown) {
    :arriving => "Here comes the plane"
    :smoking(pass) => "Pass {pass} of {passes} · smoke on"
    :turning(pass) => "Pass {pass} of {passes} · turning"
    :lined_up => "All lined up"
    :softening => "Softening into clouds"
    :clouds => "Only clouds now"
  }
}
