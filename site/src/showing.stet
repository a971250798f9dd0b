// The greeting that's in the sky, and what's worked out from it.
import router
import ./camera { Framing }
import ./link
import ./studio
import ./lettering as typesetting
import ./paint/picture { Ink, Look }
import ./planner
import ./player
import ./smoke

// What follows the "#" in the address, which is empty unless someone was sent here.
pub live code = router.fragment()
pub live received = link.decode(@code)

pub live shown = @received else studio.draft

pub live look = Look {
  sky: @shown.sky,
  inks: @places.map(place => Ink {
    smoke: @shown.scenes[place].smoke,
    thickness: smoke.thickness_for(@letterings[place].letter_height),
  }),
  wind: @wind,
  has_guide: player.shows_route,
}

// These are apart from the rest of the greeting so that a new color doesn't plan the flight again.
live messages = @shown.scenes.map(scene => scene.message)
live drawings = @shown.scenes.map(scene => scene.drawing)
live limit = @shown.limit
live wind = @shown.wind()

pub live letterings = @messages.map(message => typesetting.set(message))

live strokes = List.filled_by(@drawings.size, place => {
  @letterings[place].strokes + @drawings[place].map(stroke => stroke.points())
})

live plan = planner.plan(@strokes, @limit, @wind)
pub live flight = @plan?.flight

// Each of the flight's scenes has a place in the greeting, which may have empty ones too.
pub live places: List<Int> = @plan?.places else []

// Which of the flight's scenes the author has chosen, unless theirs has nothing to fly.
pub live chosen = @places.find(studio.chosen)

pub live framing = @flight.map(it => Framing.of(it))

// What a screen reader is told of one of the flight's scenes.
pub fn contents(scene: Int) -> Text {
  place = @places[scene]
  words = @letterings[place].lines.join(" ")
  if words.is_empty() { return "a drawing" }
  if @drawings[place].is_empty() { words } else { "{words}, and a drawing" }
}

// After every event of a page test, a link's plane has that link's limit and wind.
tested claim if @received is some(sent) and @flight is some(flown) {
  flown.track.limit == sent.limit and flown.wind == sent.wind()
}
