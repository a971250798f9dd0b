import widgets/tooltips
import ./player
import ./showing
import ./views/stage { Stage }
import ./views/transport { Transport }

task begin { player.play_from(0.0) }

view Page() {
  <div class="dark page">
    <main class="theater">
      <div class="stage"><Stage/></div>
      if showing.flight is some(flight) { <Transport flight={flight}/> }
    </main>
    <tooltips.Tooltips/>
  </div>
}
