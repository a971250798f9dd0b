// The greeting that's being made, and whether its author is writing it or watching it.
import storage
import ./colors { Sky, Smoke }
import ./editing
import ./greeting { Breeze, Greeting, Message, Scene, Scenes }
import ./pace { Pace }
import ./plane { Limit }
import ./player
import ./showing
import ./sketch
import ./typing { Typing }

pub table Mode | label: Str {
  write        | "Write"
  watch        | "Watch"
}

live saved = storage.slot("draft", greeting.sample, on.outside_change: start_afresh())
pub live draft = @saved.value

// The place of the scene that's being written. Another tab may have left fewer than there were.
var last_chosen = 0
pub live chosen = min(@last_chosen, @draft.scenes.size - 1)
pub live scene = @draft.scenes[@chosen]

// What the chosen scene has said. It's forgotten whenever another scene may have taken its place.
var typed_history = Typing()

pub var mode = Mode.watch

// The page opens part of the way through a flight, so that there's something to see at once.
pub fn open() {
  schedule = showing.schedule else return write()
  @mode = :watch
  if Window.matches_media("(prefers-reduced-motion: reduce)") {
    player.pause_at(schedule.lineup(0))
  } else {
    player.play_from(schedule.lineup(0) * 0.6)
  }
}

pub fn write() {
  @mode = :write
  player.pause_at(0.0)
}

// Any stroke in progress is dropped, since it was for another scene, or there may no longer be
// smoke enough for it.
pub fn choose(place: Int) {
  sketch.drop_stroke()
  if place != @chosen { forget_typing() }
  @last_chosen = place
  write()
}

pub fn fly() {
  if showing.flight is none { return }
  @mode = :watch
  player.play_from(0.0)
}

// New colors or a new name don't change the flight, so it carries on.
pub fn set_sky(sky: Sky) { @saved.change(it => it.sky = sky) }
pub fn set_smoke(smoke: Smoke) { change_scene(it => it.smoke = smoke) }

pub fn set_sender(typed: Str) {
  sender = greeting.shortened(typed, greeting.longest_name)
  @saved.change(it => it.sender = copy sender)
}

pub fn set_message(typed: Str) {
  catch_up()
  message = greeting.shortened(typed, greeting.longest_message)
  @typed_history.record(@scene.message, message)
  show_message(message)
}

pub fn add_to_message(symbol: Str) {
  catch_up()
  set_message(@scene.message + symbol)
}

pub fn undo_typing() {
  catch_up()
  var message: Message = copy @scene.message
  if @typed_history.undo(edit message) { show_message(message) }
}

pub fn redo_typing() {
  catch_up()
  var message: Message = copy @scene.message
  if @typed_history.redo(edit message) { show_message(message) }
}

pub fn forget_typing() { @typed_history = Typing() }

fn show_message(message: Message) {
  change_scene(it => it.message = copy message)
  write()
}

pub fn set_scenes(scenes: Scenes, place_to_show: Int) {
  @saved.change(it => it.scenes = copy scenes)
  choose(place_to_show)
}

pub fn set_breeze(breeze: Breeze) { replan(it => it.breeze = breeze) }
pub fn set_limit(limit: Limit) { replan(it => it.limit = limit) }

pub fn set_pace(pace: Pace) {
  catch_up()
  if pace != @draft.pace { replan(it => it.pace = pace) }
}

fn replan(change: pure fn(edit Greeting)) {
  @saved.change(change)
  write()
}

fn change_scene(change: pure fn(edit Scene)) {
  place = @last_chosen
  @saved.change(it => change(edit it.scenes[min(place, it.scenes.size - 1)]))
}

// A tab that was frozen may have missed another's save. So call this before working out a change
// from `draft`.
pub fn catch_up() { @saved.read_again() }

// Another tab has changed the draft, and Undo here mustn't erase what was done there.
fn start_afresh() {
  sketch.drop_stroke()
  editing.forget()
  forget_typing()
  @last_chosen = @chosen
  if showing.code.is_empty() { write() }
}
