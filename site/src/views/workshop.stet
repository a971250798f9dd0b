// The screen for whoever is making a greeting.
import widgets/tabs
import ../player
import ../showing
import ../studio { Mode }
import ./composer { Composer }
import ./desk { Desk }
import ./stage { Stage }
import ./transport { Transport }

pub view Workshop() {
  task begin { player.open_draft() }

  <div class="workshop">
    <Composer/>
    <main>
      <tabs.Tabs
        id="modes"
        aria-label="Mode"
        items={Mode.all}
        selected={studio.mode}
        disabled={if showing.flight is none { [Int(Mode.watch)] } else { List<Int>() }}
        on.select={
          if value == :write { studio.write() } else if studio.mode == :write { player.fly_draft() }
        }
      >
        view label(mode) { {mode.label} }
      </tabs.Tabs>
      <tabs.Panel id="modes" class="theater">
        <div class="stage"><Stage is_writing={studio.mode == :write}/></div>
        if studio.mode == :watch and showing.flight is some(flight) {
          <Transport flight={flight}/>
        } else {
          <Desk/>
        }
      </tabs.Panel>
    </main>
  </div>
}
