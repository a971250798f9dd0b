// The greeting that's in the sky, and what's worked out from it.
import ./draft
import ./framing { Framing }
import ./greeting { Drawing }
import ./link
import ./lettering as typesetting
import ./pace { Schedule }
import ./paint/picture { Ink, Look }
import ./planner
import ./smoke
import ./studio

pub live received = link.decode(studio.link_code)
pub live shown = @received else draft.value

pub live look = Look {
  sky: @shown.sky,
  inks: @places.map(place => Ink {
    smoke: @shown.scenes[place].smoke,
    thickness: smoke.thickness_for(@letterings[place].letter_height),
  }),
  wind: @wind,
}

// These are apart from the rest of the greeting so that a new color doesn't plan the flight again.
live limit = @shown.limit
live wind = @shown.wind()
live pace = @shown.pace

// Laying a scene out is slow, so each place keeps its own while the author works on another.
helper scene_at(place: Int) {
  live message: Text = @shown.scenes.get(place)?.message else ""
  live drawing: Drawing = @shown.scenes.get(place)?.drawing else []

  pub live lettering = typesetting.set(@message)
  live strokes = @lettering.strokes + @drawing.map(stroke => stroke.points())
  pub live layout = planner.lay_out(@strokes, @limit)
}

expect greeting.most_scenes == 4
live first = scene_at(0)
live second = scene_at(1)
live third = scene_at(2)
live fourth = scene_at(3)

pub live letterings = [@first.lettering, @second.lettering, @third.lettering, @fourth.lettering]
live layouts = [@first.layout, @second.layout, @third.layout, @fourth.layout]
live plan = planner.join(@layouts, @limit, @wind)
pub live flight = @plan?.flight

// A scene's number counts only those that are flown. Its place is where it is in the greeting,
// which may have empty ones too.
pub live places: List<Int> = @plan?.places else []

// Which of the flight's scenes is at the author's chosen place, unless that has nothing to fly.
pub live chosen_in_flight = @places.find(draft.chosen_place)

pub live schedule = @flight.map(it => Schedule.of(it, @pace))
pub live framing = @flight.map(it => Framing.of(it, @pace))

// What a screen reader is told of one of the flight's scenes.
pub fn contents(scene: Int) -> Text {
  place = @places[scene]
  words = @letterings[place].lines.join(" ")
  if words.is_empty() { return "a drawing" }
  if @shown.scenes[place].drawing.is_empty() { words } else { "{words}, and a drawing" }
}

// After every event of a page test, a link's plane has that link's limit, wind and pace.
tested claim if @received is some(sent) and @flight is some(flown) {
  flown.track.limit == sent.limit and flown.wind == sent.wind() and @schedule?.pace == sent.pace
}
