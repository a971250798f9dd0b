// The screens for the friend who opens a link.
import icons { Icon }
import ../flight { Flight }
import ../player
import ../showing
import ../timeline
import ./stage { Stage }
import ./transport { Transport }

pub view Homecoming(flight: Flight, sender: Str) {
  var has_looked_up = false

  live is_written = player.seconds_flown >= timeline.flown_at_last_lineup(flight)

  task wait_for_friend { player.reset() }

  fn look_up() {
    @has_looked_up = true
    player.play_from(0.0)
    Window.focus("play")
  }

  <main class="theater" style.background-color={showing.look.sky.ground}>
    <div class="stage">
      <Stage is_writing={false}/>
      if not @has_looked_up {
        <div class="invitation">
          <h1>"{if sender.is_empty() { "Someone" } else { sender }} sent you a little plane"</h1>
          <p>"It has something to tell you."</p>
          <button class="primary" autofocus on.click={look_up()}>
            <Icon name={icons.plane}/>"Look up"
          </button>
        </div>
      } else if @is_written {
        <div class="signature">
          if not sender.is_empty() { <p>"from {sender}"</p> }
          <a href="#">"Write one back"</a>
        </div>
      }
    </div>
    if @has_looked_up { <Transport flight={flight}/> } else { <div class="bar"></div> }
  </main>
}

pub view LostLink() {
  <main class="lost">
    <div class="invitation">
      <h1>"This greeting got lost on the way"</h1>
      <p>"Part of the link may be missing. Ask whoever sent it to send it again."</p>
      <a class="button primary" href="#">"Write your own"</a>
    </div>
  </main>
}
