// The controls under the sky while a flight is being watched.
import icons { Icon }
import ../flight { Flight }
import ../player
import ../timeline
import ./stage

pub view Transport(flight: Flight) {
  live action_name = if player.is_playing {
    "Pause"
  } else if player.is_over {
    "Watch again"
  } else {
    "Play"
  }

  live icon = if player.is_playing {
    icons.pause
  } else if player.is_over {
    icons.rotate_ccw
  } else {
    icons.play
  }

  <div class="bar">
    <button id="play" class="icon round" aria-label={@action_name} on.click={player.toggle()}>
      <Icon name={@icon}/>
    </button>
    <div class="progress">
      <p class="caption">{describe(flight, player.seconds)}</p>
      <p class="clock number muted">
        "{timeline.clock(player.seconds)} / {timeline.clock(player.length)}"
      </p>
      <input
        type="range"
        aria-label="Time"
        aria-valuetext={timeline.clock(player.seconds)}
        min="0"
        max={player.length.ceil()}
        step="0.1"
        value={player.seconds}
        on.input={player.pause_at(value)}
      />
    </div>
    <div class="tools">
      <button
        class="ghost speed"
        aria-label="Speed {player.speed.label}"
        data-tip="Speed"
        on.click={player.next_speed()}
      >
        {player.speed.label}
      </button>
      <button
        class="ghost icon"
        aria-label="Skip to the message"
        data-tip="Skip to the message"
        on.click={player.pause_at(timeline.lineup(flight, 0))}
      >
        <Icon name={icons.skip_forward}/>
      </button>
      <button
        class="ghost icon"
        aria-label="Show the route"
        data-tip="Show the route"
        aria-pressed={player.shows_route}
        on.click={player.toggle_route()}
      >
        <Icon name={icons.route}/>
      </button>
      <button
        class="ghost icon"
        aria-label="Save a picture"
        data-tip="Save a picture"
        on.click={stage.save_picture()}
      >
        <Icon name={icons.camera}/>
      </button>
    </div>
  </div>
}

fn describe(flight: Flight, seconds: F64) -> Text {
  match timeline.phase(flight, seconds) {
    :arriving => "Here comes the plane"
    :smoking(pass) => "Pass {pass} of {flight.scenes[0].burns.size} · smoke on"
    :turning(pass) => "Pass {pass} of {flight.scenes[0].burns.size} · turning"
    :lined_up => "All lined up"
    :softening => "Softening into clouds"
    :clouds => "Only clouds now"
  }
}
