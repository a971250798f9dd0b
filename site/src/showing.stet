// The greeting that's in the sky, and what's worked out from it.
import router
import ./camera { Framing }
import ./link
import ./studio
import ./lettering as typesetting
import ./paint/picture { Look }
import ./planner
import ./player
import ./smoke

// What follows the "#" in the address, which is empty unless someone was sent here.
pub live code = router.fragment()
pub live received = link.decode(@code)

pub live shown = @received else studio.draft

pub live look = Look {
  sky: @shown.sky,
  smoke: @shown.scenes[0].smoke,
  thickness: smoke.thickness_for(@lettering.letter_height),
  wind: @wind,
  has_guide: player.shows_route,
}

// These are apart from the rest of the greeting so that a new color doesn't plan the flight again.
live message = @shown.scenes[0].message
live drawing = @shown.scenes[0].drawing
live limit = @shown.limit
live wind = @shown.wind()

pub live lettering = typesetting.set(@message)
live strokes = @lettering.strokes + @drawing.map(stroke => stroke.points())
pub live flight = planner.plan([@strokes], @limit, @wind)?.flight
pub live framing = @flight.map(it => Framing.of(it))

// After every event of a page test, a link's plane has that link's limit and wind.
tested claim if @received is some(sent) and @flight is some(flown) {
  flown.track.limit == sent.limit and flown.wind == sent.wind()
}
