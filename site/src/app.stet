import ./lettering
import ./paint/scene { Look }
import ./planner
import ./stage { Stage }

live plan = planner.plan(lettering.set("Welcome home, Sam ♥").strokes, 30, -75)
var seconds = 0.0

task play {
  start = await Window.next_frame()
  loop { @seconds = (await Window.next_frame() - start) / 1000.0 }
}

view Page() {
  <main class="stage">
    if @plan is some(plan) {
      <Stage look={Look { sky: :sunset, smoke: :white }} flight={plan.flight} seconds={@seconds}/>
    }
  </main>
}
